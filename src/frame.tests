test "a frame reads back, whatever follows it" (payload: List<u8>, rest: List<u8>) {
  bytes = wrap(payload) + rest
  expect first(bytes) is some(frame) and frame.payload == payload
  expect (unwrap(bytes) is not none) == rest.is_empty()
}

test "any flipped bit is noticed" {
  var bytes = wrap("move a".bytes)
  bytes[each(0..22)] ^= u8(1) << each(0..8)
  expect first(bytes) is none
}

test "a frame that's cut short, or zeroed, is refused" {
  expect first(wrap("move a".bytes)[..each(0..22)]) is none
  expect first(List.filled(64, u8(0))) is none
}
