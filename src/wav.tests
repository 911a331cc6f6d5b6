import ./sketches { wav_file }

// A file at 8,000 Hz, with an odd-sized chunk before the ones that matter.
fn file_with(tag: u16, channels: u16, bits: u16, frames: [u8], extension: [u8] = []) -> List<u8> {
  var file = concat(["RIFF", [0, 0, 0, 0], "WAVELIST", [1, 0, 0, 0, 7, 0], "fmt "])
  file.put_le32(u32(16 + extension.size))
  for field in [tag, channels, 8000, 0, 0, 0, channels * bits / 8, bits] { file.put_le16(field) }
  file.extend(extension)
  file.extend("data")
  file.put_le32(u32(frames.size))
  file + frames
}

test "what's written reads back the same" (rate: Rate, first: i16, rest: List<i16>) {
  samples = [first] + rest
  expect decode(wav_file(rate, samples)) == Recording { rate, samples }
}

test "channels are averaged, and wide samples keep their top 16 bits" {
  expect decode(file_with(1, 2, 16, [10, 0, 20, 0, 0, 0x80, 0, 0x80])).samples == [15, -32_768]
  expect decode(file_with(1, 1, 24, [9, 0x34, 0x12, 0, 0xff, 0xff])).samples == [0x1234, -1]
  expect decode(file_with(1, 1, 32, [9, 9, 0x34, 0x12])).samples == [0x1234]
}

test "floats, in a plain header and an extensible one" {
  half_and_minus_two = [u8(0), 0, 0, 0x3f, 0, 0, 0, 0xc0]
  extension = [u8(22), 0, 32, 0, 4, 0, 0, 0, 3, 0]
  expect decode(file_with(3, 1, 32, half_and_minus_two)).samples == [16_384, -32_768]
  expect decode(file_with(0xfffe, 1, 32, half_and_minus_two, extension)).samples
    == [16_384, -32_768]
}

test "a file that can't be used says why" {
  expect decode("0 1 C4 E4 G4 B4") fails :not_wav
  expect decode(file_with(1, 0, 16, [0, 0])) fails :bad_header
  expect decode(file_with(1, 1, 8, [0, 0])) fails :unsupported
  expect decode(file_with(3, 1, 32, [0, 0, 0xc0, 0x7f])) fails :bad_sample
  expect decode(file_with(1, 1, 16, [])) fails :empty
  expect decode(file_with(1, 2, 16, [0, 0])) fails :truncated

  var file = wav_file(8000, [1, 2, 3])
  for size in 12..file.size { expect decode(file[..size]) fails :truncated }
  file.store_le32(24, 0)
  expect decode(file) fails :bad_rate
}
