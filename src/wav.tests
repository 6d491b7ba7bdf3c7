import ./wav_files { chunk, format_fields, riff, wav_file }

fn mono(tag: u16, bits: u16, samples: [u8]) -> List<F32> {
  decode(wav_file(format_fields(tag, bits), samples)).channels[0]
}

test "every encoding has the same full scale" {
  expected: List<F32> = [-1.0, 0.5]
  expect mono(1, 8, [0, 0xC0]) == expected
  expect mono(1, 16, [0, 0x80, 0, 0x40]) == expected
  expect mono(1, 24, [0, 0, 0x80, 0, 0, 0x40]) == expected
  expect mono(1, 32, [0, 0, 0, 0x80, 0, 0, 0, 0x40]) == expected
  expect mono(3, 32, [0, 0, 0x80, 0xBF, 0, 0, 0, 0x3F]) == expected
  expect mono(3, 64, [0, 0, 0, 0, 0, 0, 0xF0, 0xBF, 0, 0, 0, 0, 0, 0, 0xE0, 0x3F]) == expected
}

test "the low bytes of a negative 24-bit sample count" {
  expect mono(1, 24, [0xFF, 0xFF, 0xFF])[0] == -1.0 / 8_388_608.0
}

test "channels are taken apart" {
  recording = decode(wav_file(format_fields(1, 8, channels: 2, rate: 4), [0, 128, 64, 192]))
  expect recording == Recording { rate: 4, channels: [[-1.0, -0.5], [0.0, 0.5]] }
  expect recording.size() == 2
}

// Writes a sample that's from -1 up to 1, and that this encoding can hold exactly.
fn encoded(sample: F64, tag: u16, bits: u16) -> List<u8> {
  if tag == 3 and bits == 32 { return copy F32(sample).bits().le_bytes()[..] }
  if tag == 3 { return copy sample.bits().le_bytes()[..] }
  steps = (sample * 2.0.powi(bits - 1)).to_int() else panic("a sample is finite")
  copy u32.wrap(if bits == 8 { steps + 128 } else { steps }).le_bytes()[..bits / 8]
}

type ChannelCount = u16 where 1 <= it <= 6

test "what's written is read back, in any encoding, channels and rate" (
  numbers: List<i32>,
  channel_count: ChannelCount,
) {
  (tag, bits): (u16, u16) = each((1, 8), (1, 16), (1, 24), (1, 32), (3, 32), (3, 64))
  rate: u32 = each(8000, 192_000)

  // An F32 holds 24 bits.
  kept_bits = min(Int(bits), 24)
  var channels = List.filled(channel_count, List<F32>()), samples = List<u8>()
  for number in numbers {
    for at, edit channel in channels {
      steps = i32.wrap(Int(number) * (2 * at + 1)) >> (32 - kept_bits)
      sample = F64(steps) / 2.0.powi(kept_bits - 1)
      channel.push(F32(sample))
      samples.append(encoded(sample, tag, bits))
    }
  }

  file = wav_file(format_fields(tag, bits, channel_count, rate), samples)
  if numbers.is_empty() {
    expect decode(file) fails :cut_short
  } else {
    expect decode(file) == Recording { rate, channels }
  }
}

test "other chunks are skipped, with their padding" {
  file = riff(chunk("LIST", "odd") + chunk("fmt ", format_fields(1, 8)) + chunk("data", [64]))
  expect decode(file).channels == [[-0.5]]
}

test "an extensible header gives its tag further on" {
  extension: List<u8> = [22, 0, 8, 0, 4, 0, 0, 0, 1, 0]
  format = format_fields(0xFFFE, 8) + extension + List.filled(14, u8(0))
  expect decode(wav_file(format, [64])).channels == [[-0.5]]

  var floats = format_fields(0xFFFE, 32) + extension + List.filled(14, u8(0))
  floats[24] = 3
  expect decode(wav_file(floats, [0, 0, 0, 0x3F])).channels == [[0.5]]
  expect decode(wav_file(floats[..24], [0, 0, 0, 0x3F])) fails :bad_header
}

test "data of unknown size runs to the end of the file" {
  file = riff(concat([chunk("fmt ", format_fields(1, 8)), "data", [255, 255, 255, 255, 0, 64]]))
  expect decode(file).channels == [[-1.0, -0.5]]
  expect decode(file[..file.size - 2]) fails :cut_short
}

test "each kind of bad file is named" {
  expect decode("") fails :not_wav
  expect decode("RIFF....AVI LIST") fails :not_wav
  expect decode(riff(chunk("fmt ", format_fields(1, 8)))) fails :cut_short
  expect decode(wav_file(format_fields(1, 8), [1, 2, 3, 4])[..46]) fails :cut_short
  expect mono(1, 16, [1, 2, 3]) fails :cut_short
  expect mono(2, 8, [0]) fails :unsupported
  expect mono(3, 32, F32.nan().bits().le_bytes()) fails :bad_sample
  expect mono(3, 64, F64.max_value().bits().le_bytes()) fails :bad_sample
  expect decode(wav_file([1, 0], [0])) fails :bad_header
  expect decode(wav_file(format_fields(1, 8, channels: 0), [0])) fails :bad_header
  expect decode(wav_file(format_fields(1, 8, rate: 0), [0])) fails :bad_header
}

test "a big-endian file, a padded sample or a fault in a later channel isn't misread" {
  var big_endian = wav_file(format_fields(1, 16), [0, 1])
  big_endian[3] = 'X'
  expect decode(big_endian) fails :not_wav

  var padded = format_fields(1, 24)
  padded[12] = 4
  expect decode(wav_file(padded, List.filled(12, u8(0)))) fails :bad_header

  expect decode(wav_file(format_fields(1, 16, channels: 2), [0, 1, 0, 1, 0, 1])) fails :cut_short
  infinite: List<u8> = [0, 0, 0, 0, 0, 0, 0x80, 0x7F]
  expect decode(wav_file(format_fields(3, 32, channels: 2), infinite)) fails :bad_sample
}

test "a damaged file is read or refused, and never panics" (position: u8, new_byte: u8?) {
  var file = wav_file(format_fields(1, 24, channels: 2), List.filled(12, u8(7)))
  at = Int(position) % file.size
  if new_byte is some(byte) { file[at] = byte } else { file.truncate(at) }
  _ = decode(file) catch _ { return }
}
