const tag: u32 = 0x0403_0201

test "the layout, worked by hand" {
  before_checksum: List<u8> = [1, 2, 3, 4, 2, 0, 0, 0, 0, 0, 0, 0, 'h', 'i']
  expect seal(tag, "hi") == concat([before_checksum, crc.crc32c(0, before_checksum).le_bytes()])
}

test "what was sealed opens" (body: List<u8>) { expect open(tag, seal(tag, body)) == body }

test "a refusal says what's wrong" {
  sealed = seal(tag, "some cards")
  for size in 0..sealed.size { expect open(tag, sealed[..size]) fails :truncated }
  expect open(tag + 1, sealed) fails :wrong_format
  expect open(tag, sealed + [0]) fails :damaged
  for at in header_size..sealed.size {
    var changed = copy sealed
    changed[at] ^= 1
    expect open(tag, changed) fails :damaged
  }
}
