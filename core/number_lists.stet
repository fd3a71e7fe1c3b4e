// Lists of numbers as bytes. Each list is its count and then its numbers, all in LEB128.

import leb128

pub fn to_bytes(lists: [List<u64>]) -> List<u8> {
  var bytes = List<u8>()
  for list in lists {
    leb128.put(edit bytes, u64(list.size))
    for number in list { leb128.put(edit bytes, number) }
  }

  bytes
}

// Returns none if a number is cut short or is too large.
pub fn numbers_in(bytes: [u8]) -> List<u64>? {
  var numbers = List<u64>(), at = 0
  numbers.reserve(bytes.size)
  while at < bytes.size { numbers.push(try leb128.read(bytes, edit at)) }
  numbers
}

// Divides the numbers into their lists. Returns none if the last is cut short.
pub fn split(numbers: [u64]) -> List<[u64]>? {
  var lists = List<[u64]>(), at = 0
  while at < numbers.size {
    if numbers[at] >= u64(numbers.size - at) { return none }
    end = at + 1 + Int(numbers[at])
    lists.push(numbers[at + 1..end])
    at = end
  }

  lists
}
