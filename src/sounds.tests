// Recordings for the tests.

pub fn file_of(rate: Int, samples: [i16]) -> List<u8> {
  var file = copy "STRG".bytes
  file.put_le32(u32(rate))
  for sample in samples { file.put_le16(u16.wrap(sample)) }
  file
}
