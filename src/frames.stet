// Every data file is a run of frames. A frame is the length of its body as a varint, the body, and
// a CRC-32C of both. That starts from a seed, so a frame reads back only with the same one.
import crc
import leb128

const checksum_size = 4

// This many bytes are enough to tell a frame's size.
pub const max_header_size = leb128.max_size

pub fn put(edit out: List<u8>, body: [u8], seed: u32) {
  start = out.size
  leb128.put(edit out, u64(body.size))
  out.extend(body)
  out.put_le32(crc.crc32c(seed, out[start..]))
}

// The bytes that `put` adds for a body of this size.
pub fn size_for(body_size: Size) -> Int {
  var header_size = 1, rest = body_size >> 7
  while rest > 0 { (header_size, rest) = (header_size + 1, rest >> 7) }
  header_size + body_size + checksum_size
}

// The size of the frame that `bytes` begins, or none if it wouldn't fit in `room`.
pub fn size_of_first(bytes: [u8], room: Int) -> Size? {
  claim if result is some(size) { 0 < size <= room }

  var header_size = 0
  body_size = try Size.of(try leb128.read(bytes, edit header_size))
  size = try Size.of(header_size + body_size + checksum_size)
  if size <= room { size } else { none }
}

// The body of one whole frame, or none if it's damaged.
pub fn body_of(frame: [u8], seed: u32) -> [u8]? {
  var header_size = 0
  _ = try leb128.read(frame, edit header_size)
  end = frame.size - checksum_size
  body = try frame.slice(header_size, end)
  if frame.le32(end) == crc.crc32c(seed, frame[..end]) { body } else { none }
}
