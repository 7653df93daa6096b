// The wrapping that shows whether stored bytes are whole. Its numbers are little-endian.
//
//   4 bytes  a tag, which says what the body is and in which version of the format
//   8 bytes  the size of the body
//   …        the body
//   4 bytes  the CRC-32C of everything before it
import crc
import ./refusal { Refusal }

must only panic explicitly

const header_size = 12
const checksum_size = 4

pub fn seal(tag: u32, body: [u8]) -> List<u8> {
  claim is_sealed(result, tag) and body_of(result) == body
  claim result == sealed(tag, body)

  var bytes = List<u8>()
  bytes.reserve_exact(header_size + body.size + checksum_size)
  bytes.put_le32(tag)
  bytes.put_le64(u64(body.size))
  bytes.extend(body)
  bytes.put_le32(crc.crc32c(0, bytes))
  bytes
}

// Returns the body.
pub fn open(tag: u32, bytes: [u8]) -> [u8] fails Refusal {
  claim succeeds == is_sealed(bytes, tag)
  claim if succeeds { result == body_of(bytes) }
  claim if fails reason { reason is :truncated | :wrong_format | :damaged }

  if bytes.le32(0) is some(found) and found != tag { fail :wrong_format }
  end = bytes.size - checksum_size
  if end < header_size { fail :truncated }

  stated_size = bytes.load_le64(4)
  body = bytes[header_size..end]
  if stated_size > u64(body.size) { fail :truncated }
  if stated_size < u64(body.size) { fail :damaged }
  if bytes.load_le32(end) != crc.crc32c(0, bytes[..end]) { fail :damaged }
  body
}

// The rest of this file is only for the proofs.

pub spec fn sealed(tag: u32, body: [u8]) -> [u8] {
  opaque

  claim result.size == body.size + 16

  checked = tag.le_bytes() + u64(min(body.size, 1 << 56)).le_bytes() + body
  checked + crc.crc32c_of(0, checked).le_bytes()
}

pub proof fn sealing_works(tag: u32, body: [u8]) {
  require body.size <= 1 << 56

  claim is_sealed(sealed(tag, body), tag) and body_of(sealed(tag, body)) == body
}

pub spec fn is_sealed(bytes: [u8], tag: u32) -> Bool {
  bytes.size >= 16
    and bytes.load_le32(0) == tag
    and bytes.load_le64(4) == bytes.size - 16
    and bytes.load_le32(bytes.size - 4) == crc.crc32c_of(0, bytes[..bytes.size - 4])
}

pub spec fn body_of(bytes: [u8]) -> [u8] {
  if bytes.size >= 16 { bytes[12..bytes.size - 4] } else { [] }
}

pub proof fn changing_a_byte_breaks_the_seal(bytes: [u8], tag: u32, at: Int, byte: u8) {
  require is_sealed(bytes, tag), 0 <= at < bytes.size, byte != bytes[at]

  claim every any_tag: u32 { not is_sealed(bytes.with_item_at(at, byte), any_tag) }

  end = bytes.size - 4
  if at < end { crc.crc32c_shows_change(0, bytes[..end], at, byte) }
}
