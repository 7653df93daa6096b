// Seals, forges and damages stored bytes. This shares no code with the package.
import cardpack { Model }
import crc
import leb128

pub fn sealed(tag: Str, body: [u8]) -> List<u8> {
  bytes = concat([tag, u64(body.size).le_bytes(), body])
  concat([bytes, crc.crc32c(0, bytes).le_bytes()])
}

pub fn body_of(bytes: [u8]) -> List<u8> { copy bytes[12..bytes.size - 4] }

// A batch with the right checksum and fingerprint, whatever its counts and its stack.
pub fn forged_batch(
  model: Model,
  collections: u64,
  cards: u64,
  stack: [u8],
  tag: Str = "CPB1",
) -> List<u8> {
  var body = List<u8>()
  body.put_le64(model.fingerprint)
  leb128.put(edit body, collections)
  leb128.put(edit body, cards)
  body.extend(stack)
  sealed(tag, body)
}

pub fn flipped(bytes: [u8], bit: Size) -> List<u8> {
  var changed = copy bytes
  changed[bit / 8] ^= u8(1) << (bit % 8)
  changed
}
