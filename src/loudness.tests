import ./sounds { Tone, sine }

fn zeros(count: Size) -> List<i16> { List.filled(count, 0) }

expect after_silence([0, 0, 5, 0, 7], 2) == [5, 0, 7]
expect after_silence([0, 0, 0, 0, 7], 2) == [0, 7]
expect after_silence([0, 0, 0], 2) == [0, 0]

// At 8,000 Hz, an edge is 200 samples.
fn tone(count: Size) -> List<i16> {
  Tone { ..sine(200.0), rate: 8_000 }.sound().first(count).samples()
}

test "a tone is found between silences, whatever their offset, and its edges are left out" {
  offset: i16 = each(0, -9_000)
  sound = (zeros(4_000) + tone(8_000) + zeros(4_000)).map(sample => sample + offset)
  found = sounding(sound, 8_000, 80, 280)
  expect 4_200 <= found.from <= 4_210 and 11_750 <= found.to <= 11_800
}

test "a tone that's too short to search in full keeps its edges" {
  found = sounding(zeros(4_000) + tone(280), 8_000, 80, 280)
  expect 4_000 <= found.from <= 4_005 and found.to >= 4_275
}

test "the ends go by energy, so neither is in the silence" {
  [first, last] =
    ends(zeros(20_000) + tone(8_000) + zeros(20_000), 8_000, 280) else panic("there are two")
  expect 20_000 < first.from < first.to < 21_300 and 26_700 < last.from < last.to < 28_000
}

test "any sound has a sounding stretch and ends that are long enough" (
  start: [i16; 3],
  rest: List<i16>,
) {
  sound = start[..] + rest
  for found in ends(sound, 8_000, 3) + [sounding(sound, 8_000, 3, 10)] {
    expect found.of(sound).size >= 3
  }
}
