import ./wav_files { chunk, format_fields, riff, wav_file }

fn mono(tag: u16, bits: u16, samples: [u8]) -> List<F32> {
  decode(wav_file(format_fields(tag, bits), samples)).channels[0]
}

test "every encoding has the same full scale" {
  expected: List<F32> = [-1.0, 0.5]
  expect mono(1, 8, [0, 0xC0]) == expected
  expect mono(1, 16, [0, 0x80, 0, 0x40]) == expected
  expect mono(1, 24, [0, 0, 0x80, 0, 0, 0x40]) == expected
  expect mono(1, 32, [0, 0, 0, 0x80, 0, 0, 0, 0x40]) == expected
  expect mono(3, 32, [0, 0, 0x80, 0xBF, 0, 0, 0, 0x3F]) == expected
  expect mono(3, 64, [0, 0, 0, 0, 0, 0, 0xF0, 0xBF, 0, 0, 0, 0, 0, 0, 0xE0, 0x3F]) == expected
}

test "the low bytes of a negative 24-bit sample count" {
  expect mono(1, 24, [0xFF, 0xFF, 0xFF])[0] == -1.0 / 8_388_608.0
}

test "channels are taken apart" {
  recording = decode(wav_file(format_fields(1, 8, channels: 2, rate: 4), [0, 128, 64, 192]))
  expect recording == Recording { rate: 4, channels: [[-1.0, -0.5], [0.0, 0.5]] }
  expect recording.size() == 2
}

test "other chunks are skipped, with their padding" {
  file = riff(chunk("LIST", "odd") + chunk("fmt ", format_fields(1, 8)) + chunk("data", [64]))
  expect decode(file).channels == [[-0.5]]
}

test "an extensible header gives its tag further on" {
  extension: List<u8> = [22, 0, 8, 0, 4, 0, 0, 0, 1, 0]
  format = format_fields(0xFFFE, 8) + extension + List.filled(14, u8(0))
  expect decode(wav_file(format, [64])).channels == [[-0.5]]
}

test "data of unknown size runs to the end of the file" {
  file = riff(concat([chunk("fmt ", format_fields(1, 8)), "data", [255, 255, 255, 255, 0, 64]]))
  expect decode(file).channels == [[-1.0, -0.5]]
}

test "each kind of bad file is named" {
  expect decode("") fails :not_wav
  expect decode("RIFF....AVI LIST") fails :not_wav
  expect decode(riff(chunk("fmt ", format_fields(1, 8)))) fails :cut_short
  expect decode(wav_file(format_fields(1, 8), [1, 2, 3, 4])[..46]) fails :cut_short
  expect mono(1, 16, [1, 2, 3]) fails :cut_short
  expect mono(2, 8, []) fails :unsupported
  expect mono(3, 32, F32.nan().bits().le_bytes()) fails :bad_sample
  expect mono(3, 64, F64.max_value().bits().le_bytes()) fails :bad_sample
  expect decode(wav_file([1, 0], [])) fails :bad_header
  expect decode(wav_file(format_fields(1, 8, channels: 0), [])) fails :bad_header
  expect decode(wav_file(format_fields(1, 8, rate: 0), [])) fails :bad_header
}

test "a damaged file is read or refused, and never panics" (position: u8, new_byte: u8?) {
  var file = wav_file(format_fields(1, 24, channels: 2), List.filled(12, u8(7)))
  at = Int(position) % file.size
  if new_byte is some(byte) { file[at] = byte } else { file.truncate(at) }
  _ = decode(file) catch _ { return }
}
