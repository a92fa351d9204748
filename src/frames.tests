const home = Address { generation: 3, offset: 100 }

test "a frame reads back, whatever follows it" (payload: List<u8>, rest: List<u8>, at: Address) {
  input = seal(payload, at) + rest
  expect unseal(input, at) is some(found) and found == payload
}

test "a frame that's cut short or has a wrong bit is refused" {
  var frame = seal("payload", home)
  at = each(0..23)
  expect unseal(frame[..at], home) is none
  frame[at] ^= u8(1) << each(0..8)
  expect unseal(frame, home) is none
}

test "a frame from somewhere else is refused" {
  frame = seal("payload", home)
  expect unseal(frame, Address { ..home, generation: 2 }) is none
  expect unseal(frame, Address { ..home, offset: 0 }) is none
}

test "the zeros that a power cut leaves aren't a frame" {
  expect unseal(List.filled(64, u8(0)), Address { generation: each(0..3), offset: 0 }) is none
}
