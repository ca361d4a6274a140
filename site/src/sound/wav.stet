// Writes a recording as a WAV file of 16-bit stereo samples.
import ./mix { Recording, sample_rate }

const channel_count = 2
const bytes_per_frame = 4
const header_size = 44

pub fn wav_bytes(recording: Recording) -> List<u8> {
  claim result.size == header_size + recording.left.size * bytes_per_frame
  claim every at, left in recording.left {
    result.le16(header_size + 4 * at) == quantized(left)
      and result.le16(header_size + 4 * at + 2) == quantized(recording.right[at])
  }

  data_size = recording.left.size * bytes_per_frame
  var bytes = List<u8>()
  bytes.extend("RIFF")
  bytes.put_le32(u32(header_size - 8 + data_size))
  bytes.extend("WAVE")
  put_format(edit bytes)
  bytes.extend("data")
  bytes.put_le32(u32(data_size))
  for at, left in recording.left {
    bytes.put_le16(quantized(left))
    bytes.put_le16(quantized(recording.right[at]))
  }

  bytes
}

fn put_format(edit bytes: List<u8>) {
  bytes.extend("fmt ")
  bytes.put_le32(16)  // The size of the rest of this chunk.
  bytes.put_le16(1)   // The samples are plain integers.
  bytes.put_le16(channel_count)
  bytes.put_le32(sample_rate)
  bytes.put_le32(sample_rate * bytes_per_frame)
  bytes.put_le16(bytes_per_frame)
  bytes.put_le16(16)  // The bits in a sample.
}

fn quantized(sample: F32) -> u16 {
  u16.wrap((F64(sample) * 32767.0).round().to_int_clamped(-32767, 32767))
}

test "a file has the usual header, and then the left and right samples in turn" {
  bytes = wav_bytes(Recording { left: [0.0, -1.0], right: [1.0, 0.25] })
  expect bytes[..16] == concat(["RIFF", [44, 0, 0, 0], "WAVEfmt "])
  expect bytes[16..36] == [16, 0, 0, 0, 1, 0, 2, 0, 0x44, 0xac, 0, 0, 0x10, 0xb1, 2, 0, 4, 0, 16, 0]
  expect bytes[36..44] == concat(["data", [8, 0, 0, 0]])
  expect bytes[44..] == [0, 0, 0xff, 0x7f, 0x01, 0x80, 0, 0x20]
}
