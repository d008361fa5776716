fn framed(body: [u8], seed: u32) -> List<u8> {
  var out = List<u8>()
  put(edit out, body, seed)
  out
}

test "a frame reads back, whatever follows it" (body: List<u8>, rest: List<u8>, seed: u32) {
  frame = framed(body, seed)
  expect size_of_first(frame + rest, frame.size + rest.size) == frame.size
  expect size_of_first(frame, frame.size - 1) is none
  expect body_of(frame, seed) is some(found) and found == body
}

test "a frame's size is known beforehand" {
  size = each(0, 1, 127, 128, 16_383, 16_384)
  expect framed(List.filled(size, u8(7)), 0).size == size_for(size)
}

test "a changed bit is noticed" (body: List<u8>, position: u16, seed: u32) {
  var frame = framed(body, seed)
  frame[Int(position) / 8 % frame.size] ^= u8(1 << (Int(position) % 8))
  expect body_of(frame, seed) is none
}

test "a frame reads back only with its own seed" (body: List<u8>, seed: u32, other: u32) {
  expect (body_of(framed(body, seed), other) is not none) == (other == seed)
}

expect body_of([0, 0, 0, 0, 0], 0) is none  // A power cut can leave zeros.
