import ./sounds

test "a file that's written by hand is read" {
  file: List<u8> = [
    'S', 'T', 'R', 'G', 0x44, 0xac, 0, 0, 1, 0, 0xff, 0xff, 0, 0x80, 0xff, 0x7f, 0x34, 0x12,
  ]
  expect read_header(file) == Header { rate: 44_100, sample_count: 5 }
  expect read_samples(file, skipped: 0) == [1, -1, -32_768, 32_767, 0x1234]
  expect read_samples(file, skipped: 3) == [32_767, 0x1234]
  expect read_samples(file, skipped: each(5, 6)).is_empty()
}

test "every sample reads back" {
  samples = List.filled_by(65_536, i => i16(i - 32_768))
  expect read_samples(sounds.file_of(8_000, samples), skipped: 0) == samples
}

test "a malformed file is refused, with the reason" {
  expect read_header(each("", "STRG", "STRG123", "RIFF1234").bytes) fails :bad_header
  expect read_header(
    sounds.file_of(each(0, 7_999, 192_001, 0xffff_ffff), [])
  ) fails :bad_sample_rate
  expect read_header(sounds.file_of(8_000, [1]) + [0]) fails :partial_sample
}

test "each skip from 0 to 10000 is read, and only in plain digits" {
  for ms in 0..=10_000 { expect read_skip_ms("{ms}") == ms }
  odd = each("10001", "-1", "-0", "+300", "00", " 300", "300\n", "3e2", "1_000", "0x10", "３", "")
  expect read_skip_ms(odd) is none
  expect read_skip_ms("18446744073709551916") is none  // It's 300 more than 2 to the 64th.
}
