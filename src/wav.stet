// Reads uncompressed WAV files.
import cursor

pub type SampleRate = Int where 1 <= it < 1 << 32  // This is what a WAV header can hold.

// Full scale is from -1 to 1.
pub data Recording { rate: SampleRate, channels: List<List<F32>> }
  where channels.size >= 1, every channel in channels { channel.size == channels[0].size }

// Returns the number of samples in each channel.
pub fn Recording.size(self) -> Size { @channels[0].size }

pub table Problem | message: Str {
  not_wav         | "this isn't a WAV file"
  cut_short       | "the file is cut short"
  bad_header      | "the WAV header is damaged"
  unsupported     | "the samples have to be integers of 8, 16, 24 or 32 bits, or floats of 32 or 64"
  bad_sample      | "a sample is infinite, far too large or not a number"
}

table Encoding | size: Int {
  unsigned8    | 1
  signed16     | 2
  signed24     | 3
  signed32     | 4
  float32      | 4
  float64      | 8
}

// Format tag 1 means integers, and 3 means floats.
table encoding_of(format_tag: u16, bits: u16) -> Encoding? {
  1 | 8  => :unsigned8
  1 | 16 => :signed16
  1 | 24 => :signed24
  1 | 32 => :signed32
  3 | 32 => :float32
  3 | 64 => :float64
  _ | _  => none
}

const extensible_tag = 0xFFFE     // The real tag is then further on in the header.
const unknown_size = 0xFFFF_FFFF  // Some programs give this as the data's size in a pipe.

type Format { encoding: Encoding, channel_count: Int, rate: SampleRate } where channel_count >= 1

// Returns the number of bytes that hold one sample of each channel.
fn Format.block_size(self) -> Int { @channel_count * @encoding.size }

fn read_format(chunk: [u8]) -> Format {
  if chunk.size < 16 { fail Problem.bad_header }
  var tag = chunk.load_le16(0)
  if tag == extensible_tag { tag = chunk.le16(24) else fail Problem.bad_header }
  encoding = encoding_of(tag, chunk.load_le16(14)) else fail Problem.unsupported

  channel_count = chunk.load_le16(2)
  if channel_count == 0 { fail Problem.bad_header }
  rate = SampleRate.of(chunk.load_le32(4)) else fail Problem.bad_header
  format = Format { encoding, channel_count, rate }
  if chunk.load_le16(12) != format.block_size() { fail Problem.bad_header }
  format
}

fn sample_at(samples: [u8], at: Int, encoding: Encoding) -> F32 {
  match encoding {
    :unsigned8 => F32(Int(samples[at]) - 128) / 128.0
    :signed16 => F32(i16.wrap(samples.load_le16(at))) / 32_768.0
    :signed24 => {
      high = Int(i8.wrap(samples[at + 2]))
      F32(high * 65_536 + samples.load_le16(at)) / 8_388_608.0
    }
    :signed32 => F32(i32.wrap(samples.load_le32(at))) / 2_147_483_648.0
    :float32 => F32.from_bits(samples.load_le32(at))
    :float64 => F32(F64.from_bits(samples.load_le64(at)))
  }
}

fn read_samples(samples: [u8], format: Format) -> Recording {
  block_size = format.block_size()
  if samples.size % block_size != 0 { fail Problem.cut_short }

  var channels = List<List<F32>>()
  for first in 0..format.channel_count {
    channel = List.filled_by(samples.size / block_size, block => {
      sample_at(samples, block * block_size + first * format.encoding.size, format.encoding)
    })

    if not channel.all(sample => sample.is_finite()) { fail Problem.bad_sample }
    channels.push(channel)
  }

  Recording { rate: format.rate, channels }
}

// Returns the contents of the first chunk with this name.
fn find_chunk(chunks: [u8], name: Str) -> [u8] {
  var input = cursor.new(chunks)
  loop {
    is_wanted = input.bytes(4) == name.bytes
    size = input.le32()
    if is_wanted {
      return if size == unknown_size { input.rest } else { input.bytes(size) }
    }

    _ = input.bytes(Int(size).round_up(2))  // Chunks are padded to an even size.
  }
}

pub fn decode(file: [u8]) -> Recording {
  // No setting could analyze a file that gives no samples, so the fault has to be named here.
  claim if succeeds { result.size() >= 1 }

  if file.size < 12 or not file.starts_with("RIFF") or not file[8..].starts_with("WAVE") {
    fail Problem.not_wav
  }

  format = find_chunk(file[12..], "fmt ") catch _ { fail Problem.cut_short }
  samples = find_chunk(file[12..], "data") catch _ { fail Problem.cut_short }
  if samples.is_empty() { fail Problem.cut_short }
  read_samples(samples, read_format(format))
}
