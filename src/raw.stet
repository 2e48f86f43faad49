// The service's raw format: the four letters STRG, the sample rate in hertz as an unsigned 32-bit
// little-endian number, and then signed 16-bit little-endian mono samples.
must not panic

pub const header_size = 8

// From a telephone's rate to a studio's highest.
pub type SampleRate = Int where 8_000 <= it <= 192_000

pub data Header { rate: SampleRate, sample_count: Size }

// How many milliseconds at the start of a recording are left out of its analysis.
pub type SkipMs = Int where 0 <= it <= 10_000

// Takes only plain digits, with no leading zero.
pub fn read_skip_ms(text: Str) -> SkipMs? {
  skip_ms = try SkipMs.of(try text.to_int())
  if "{skip_ms}" == text { skip_ms } else { none }
}

// A skip may be longer than its recording, which leaves no samples.
pub fn samples_in(skip_ms: SkipMs, rate: SampleRate) -> Size { rate * skip_ms / 1_000 }

pub type FormatError = bad_header | bad_sample_rate | partial_sample

// Checks a whole file's layout, without reading its samples.
pub fn read_header(file: [u8]) -> Header {
  claim succeeds == is_well_formed(file)
  claim if succeeds {
    result.rate == stated_rate(file) and 8 + 2 * result.sample_count == file.size
  }

  if not file.starts_with("STRG") { fail FormatError.bad_header }
  stated = file.le32(4) else fail FormatError.bad_header
  rate = SampleRate.of(Int(stated)) else fail FormatError.bad_sample_rate
  if (file.size - header_size) % 2 != 0 { fail FormatError.partial_sample }
  Header { rate, sample_count: (file.size - header_size) / 2 }
}

// Returns the samples that follow the header, apart from the first `skipped`.
pub fn read_samples(file: [u8], skipped: Size) -> List<i16> {
  proved require file.size >= header_size
  claim are_samples_of(result, file, skipped)

  var samples = List<i16>()
  for i in skipped..(file.size - header_size) / 2 {
    samples.push(decode_sample(file[header_size + 2 * i], file[header_size + 2 * i + 1]))
  }

  samples
}

fn decode_sample(low: u8, high: u8) -> i16 {
  claim result == encoded_by(low, high)

  i16.wrap((u16(high) << 8) | u16(low))
}

pub spec fn is_well_formed(file: [u8]) -> Bool {
  file.size >= 8
    and file.starts_with("STRG")
    and 8_000 <= stated_rate(file) <= 192_000
    and file.size % 2 == 0
}

pub spec fn stated_rate(file: [u8]) -> Int {
  if file.size < 8 { return 0 }
  Int(file[4]) + 256 * Int(file[5]) + 65_536 * Int(file[6]) + 16_777_216 * Int(file[7])
}

// The file's rate times `skip_ms` / 1000, rounded down.
pub spec fn skipped_count(file: [u8], skip_ms: Int) -> Int { stated_rate(file) * skip_ms / 1_000 }

pub spec fn kept_count(file: [u8], skip_ms: Int) -> Int {
  max((file.size - 8) / 2 - skipped_count(file, skip_ms), 0)
}

// There's one sample for each pair of bytes after the header and the `skipped` pairs, and it's the
// number that they encode.
pub spec fn are_samples_of(samples: [i16], file: [u8], skipped: Int) -> Bool {
  file.size >= 8
    and skipped >= 0
    and samples.size == max((file.size - 8) / 2 - skipped, 0)
    and every k in 0..samples.size {
      samples[k] == encoded_by(file[8 + 2 * (skipped + k)], file[9 + 2 * (skipped + k)])
    }
}

// In two's complement the top bit counts for -32,768, and the others for their usual powers of two.
spec fn encoded_by(low: u8, high: u8) -> Int {
  Int(low) + 256 * (Int(high) % 128) - 32_768 * (Int(high) / 128)
}
