// The first and last bytes of a saved table, which say what it is and show that it's whole.
// README.md gives their layout.

import crc
import ./modules { BadLoad }

const mark: [u8; 4] = ['R', 'M', 'A', 'P']
const version: u8 = 1
const version_at = 4
const length_at = 5
const body_at = 13
const checksum_size = 4

// Returns the body, with a header before it and a checksum after it.
pub fn seal(body: [u8]) -> List<u8> {
  var bytes = List<u8>()
  bytes.extend(mark)
  bytes.push(version)
  bytes.put_le64(u64(body_at + body.size + checksum_size))
  bytes.extend(body)
  bytes.put_le32(crc.crc32(0, bytes))
  bytes
}

// Returns the body that `seal` was given.
pub fn unseal(bytes: [u8]) -> [u8] fails BadLoad {
  if not bytes.starts_with(mark) { fail :no_mark }
  if bytes.get(version_at) is some(found) and found != version { fail :unknown_version(found) }

  end = bytes.size - checksum_size
  if end < body_at or bytes.load_le64(length_at) != u64(bytes.size) { fail :damaged }
  if bytes.load_le32(end) != crc.crc32(0, bytes[..end]) { fail :damaged }
  bytes[body_at..end]
}
