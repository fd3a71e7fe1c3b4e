// Lists of numbers as bytes. Each list is its count and then its numbers, all in LEB128.

import leb128

pub fn to_bytes(lists: [List<u64>]) -> List<u8> {
  var bytes = List<u8>()
  for list in lists {
    leb128.put(edit bytes, u64(list.size))
    for number in list { leb128.put(edit bytes, number) }
  }

  bytes
}
