// Bytes followed by their CRC-32C, for the small values that are saved whole.
import crc

pub fn wrap(payload: [u8]) -> List<u8> {
  claim unwrap(result) == payload

  var wrapped = copy payload
  wrapped.put_be32(crc.crc32c(0, payload))
  wrapped
}

// Returns none if the bytes aren't what was wrapped.
pub fn unwrap(wrapped: [u8]) -> [u8]? {
  checksum = try wrapped.be32(wrapped.size - 4)
  payload = wrapped[..wrapped.size - 4]
  if crc.crc32c(0, payload) == checksum { payload } else { none }
}

test "a changed bit is noticed" {
  var wrapped = wrap("abc")
  expect unwrap(wrapped) == "abc".bytes
  wrapped[each(0..7)] ^= u8(1) << each(0..8)
  expect unwrap(wrapped) is none
}

expect unwrap("abc") is none
