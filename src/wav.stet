// WAV files.

must not panic

import cursor

// Frames per second. Tapes are read in fixed point, which this range leaves room for.
pub type Rate = Int where 1000 <= it <= 1_000_000

// A sound, as one channel of 16-bit samples.
pub data Recording { rate: Rate, samples: List<i16> }

pub table Unreadable | message: Str {
  not_wav            | "it isn't a WAV file"
  truncated          | "the WAV file is incomplete"
  bad_header         | "the WAV file's header is damaged"
  unsupported        | "its samples aren't 16, 24 or 32-bit integers, or 32-bit floats"
  bad_rate           | "its sample rate isn't from 1,000 to 1,000,000 Hz"
  bad_sample         | "one of its samples isn't a number"
  empty              | "it has no samples"
}

pub Unreadable is Shown {
  fn text(self) -> Text { @message }
}

table Encoding | size: Int {
  int16        | 2
  int24        | 3
  int32        | 4
  float32      | 4
}

type Format { encoding: Encoding, channels: u16, rate: Rate } where channels > 0

const integer_tag = 1
const float_tag = 3
const extensible_tag = 0xfffe

pub fn decode(file: [u8]) -> Recording fails Unreadable {
  if not (file.size >= 12 and file.starts_with("RIFF") and file[8..].starts_with("WAVE")) {
    fail :not_wav
  }

  format = decode_format(find_chunk(file[12..], "fmt "))
  Recording { rate: format.rate, samples: decode_frames(find_chunk(file[12..], "data"), format) }
}

fn find_chunk(chunks: [u8], wanted: [u8]) -> [u8] fails Unreadable {
  var reader = cursor.new(chunks)
  loop {
    {
      name = reader.bytes(4)
      body = reader.bytes(reader.le32())
      if name == wanted { return body }
      _ = reader.bytes(body.size % 2)  // Each chunk is padded to an even size.
    } catch _ {
      fail :truncated
    }
  }
}

fn decode_format(chunk: [u8]) -> Format fails Unreadable {
  if chunk.size < 16 { fail :bad_header }
  var tag = chunk.load_le16(0)
  if tag == extensible_tag { tag = chunk.le16(24) else fail :bad_header }

  encoding = encoding_of(tag, chunk.load_le16(14)) else fail :unsupported
  channels = chunk.load_le16(2)
  rate = Rate.of(chunk.load_le32(4)) else fail :bad_rate
  frame_size = Int(chunk.load_le16(12))
  if channels == 0 or frame_size != encoding.size * channels { fail :bad_header }
  Format { encoding, channels, rate }
}

table encoding_of(tag: u16, bits: u16) -> Encoding? {
  wav.integer_tag | 16 => :int16
  wav.integer_tag | 24 => :int24
  wav.integer_tag | 32 => :int32
  wav.float_tag   | 32 => :float32
  _               | _  => none
}

// A strip has one track, so each frame becomes the average of its channels.
fn decode_frames(chunk: [u8], format: Format) -> List<i16> fails Unreadable {
  size = format.encoding.size
  frame_size = size * format.channels
  if chunk.is_empty() { fail :empty }
  if chunk.size % frame_size != 0 { fail :truncated }

  var samples = List<i16>()
  for frame in 0..chunk.size / frame_size {
    var total = 0
    for channel in 0..Int(format.channels) {
      total += decode_sample(chunk[frame * frame_size + channel * size..], format.encoding)
    }

    samples.push(i16(total / format.channels))
  }

  samples
}

fn decode_sample(bytes: [u8], encoding: Encoding) -> i16 fails Unreadable {
  require bytes.size >= encoding.size

  if encoding is not :float32 { return i16.wrap(bytes.load_le16(encoding.size - 2)) }
  level = F64(F32.from_bits(bytes.load_le32(0)))
  if level.is_nan() { fail :bad_sample }

  // A float can be louder than full scale, and then saturates the tape.
  i16((level * 32_768.0).round().to_int_clamped(-32_768, 32_767))
}

const header_size = 44

// The start of a mono, 16-bit file. Its samples follow, in little-endian order.
pub fn header(rate: Rate, frames: Size) -> List<u8> {
  require header_size + 2 * frames < 1 << 32

  var bytes = copy "RIFF".bytes
  bytes.put_le32(u32(header_size - 8 + 2 * frames))
  bytes.extend("WAVEfmt ")
  bytes.put_le32(16)
  bytes.put_le16(integer_tag)
  bytes.put_le16(1)  // Channels
  bytes.put_le32(u32(rate))
  bytes.put_le32(u32(2 * rate))  // Bytes per second
  bytes.put_le16(2)              // Bytes per frame
  bytes.put_le16(16)             // Bits per sample
  bytes.extend("data")
  bytes.put_le32(u32(2 * frames))
  bytes
}
