fn framed(body: [u8]) -> List<u8> {
  var out = List<u8>()
  put(edit out, body)
  out
}

test "a frame reads back, whatever follows it" (body: List<u8>, rest: List<u8>) {
  frame = framed(body)
  expect size_of_first(frame + rest, frame.size + rest.size) == frame.size
  expect size_of_first(frame, frame.size - 1) is none
  expect body_of(frame) is some(found) and found == body
}

test "a frame's size is known beforehand" {
  size = each(0, 1, 127, 128, 16_383, 16_384)
  expect framed(List.filled(size, u8(7))).size == size_for(size)
}

test "a changed bit is noticed" (body: List<u8>, position: u16) {
  var frame = framed(body)
  frame[Int(position) / 8 % frame.size] ^= u8(1 << (Int(position) % 8))
  expect body_of(frame) is none
}

expect body_of([0, 0, 0, 0, 0]) is none  // A power cut can leave zeros.
