// The first and last bytes of a saved table, which say what it is and show that it's whole.
// README.md gives their layout.

import crc
import ./modules { BadLoad }

const mark: [u8; 4] = ['R', 'M', 'A', 'P']
const version: u8 = 1
const version_at = 4
const length_at = 5
const body_at = 13
const checksum_size = 4

// What lies between the header and the checksum, if they're both right.
pub spec fn body_of(bytes: [u8]) -> [u8]? {
  opaque

  end = bytes.size - 4
  is_whole = end >= 13
    and bytes[..5] == ['R', 'M', 'A', 'P', 1]
    and little_endian(bytes[5..13]) == bytes.size
    and little_endian(bytes[end..]) == crc.crc32_of(0, bytes[..end])
  if is_whole { bytes[13..end] } else { none }
}

// Bytes that were cut short, were added to, or had any one byte changed, have no body.
pub proof fn damage_shows(bytes: [u8], more: [u8], at: Int, byte: u8) {
  require body_of(bytes) is not none, 0 <= at < bytes.size
  claim body_of(bytes[..at]) is none
  claim more.is_empty() or body_of(bytes + more) is none
  claim byte == bytes[at] or body_of(bytes.with_item_at(at, byte)) is none

  // The length shows the first two, and the checksum the third.
  end = bytes.size - 4
  if at < end { crc.crc32_shows_change(0, bytes[..end], at, byte) }
}

// Returns the body, with a header before it and a checksum after it.
pub fn seal(body: [u8]) -> List<u8> {
  claim body_of(result) == body

  var bytes = List<u8>()
  bytes.extend(mark)
  bytes.push(version)
  bytes.put_le64(u64(body_at + body.size + checksum_size))
  bytes.extend(body)
  bytes.put_le32(crc.crc32(0, bytes))
  bytes
}

// Returns the body that `seal` was given.
pub fn unseal(bytes: [u8]) -> [u8] fails BadLoad {
  claim if not bytes.starts_with("RMAP") {
    fails :no_mark
  } else if bytes.size > 4 and bytes[4] != 1 {
    fails :unknown_version(found) and found == bytes[4]
  } else if body_of(bytes) is some(body) {
    succeeds and result == body
  } else {
    fails :damaged
  }

  claim never panics

  if not bytes.starts_with(mark) { fail :no_mark }
  if bytes.get(version_at) is some(found) and found != version { fail :unknown_version(found) }

  end = bytes.size - checksum_size
  if end < body_at or bytes.load_le64(length_at) != u64(bytes.size) { fail :damaged }
  if bytes.load_le32(end) != crc.crc32(0, bytes[..end]) { fail :damaged }
  bytes[body_at..end]
}
