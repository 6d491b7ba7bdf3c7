// Builds WAV files for tests.

pub fn chunk(name: Str, contents: [u8]) -> List<u8> {
  padding: List<u8> = if contents.size % 2 == 1 { [0] } else { [] }
  concat([name, u32(contents.size).le_bytes(), contents, padding])
}

pub fn format_fields(tag: u16, bits: u16, channels: u16 = 1, rate: u32 = 8000) -> List<u8> {
  block_size = channels * bits / 8
  var fields = List<u8>()
  fields.put_le16(tag)
  fields.put_le16(channels)
  fields.put_le32(rate)
  fields.put_le32(rate * block_size)
  fields.put_le16(block_size)
  fields.put_le16(bits)
  fields
}

pub fn riff(chunks: [u8]) -> List<u8> { chunk("RIFF", concat(["WAVE", chunks])) }

pub fn wav_file(format: [u8], samples: [u8]) -> List<u8> {
  riff(chunk("fmt ", format) + chunk("data", samples))
}
