// Lists of numbers as bytes. Each list is its count and then its numbers, all in LEB128.

part proofs/number_lists

import leb128

// The lists that some bytes spell, if they end where a list does.
pub spec fn lists_in(bytes: [u8]) -> [[u64]]? { divided(try read_all(bytes)) }

pub fn to_bytes(lists: [List<u64>]) -> List<u8> {
  claim lists_in(result) == lists

  var numbers = List<u64>(), bytes = List<u8>()
  for done, list in lists {
    invariant numbers == joined(lists[..done])

    numbers.push(u64(list.size))
    numbers.extend(list)
  }

  for done, number in numbers {
    invariant bytes == spelled(numbers[..done])

    leb128.put(edit bytes, number)
  }

  proof numbers_read_back(numbers)
  proof lists_read_back(lists)
  bytes
}

// Returns none if a number is cut short or is too large.
pub fn numbers_in(bytes: [u8]) -> List<u64>? {
  claim result == read_all(bytes)
  claim never panics
  claim terminates

  var numbers = List<u64>(), at = 0
  numbers.reserve(bytes.size)
  while at < bytes.size { numbers.push(try leb128.read(bytes, edit at)) }
  numbers
}

// Divides the numbers into their lists. Returns none if the last is cut short.
pub fn split(numbers: [u64]) -> List<[u64]>? {
  claim result == divided(numbers)
  claim never panics
  claim terminates

  var lists = List<[u64]>(), at = 0
  while at < numbers.size {
    if numbers[at] >= u64(numbers.size - at) { return none }
    end = at + 1 + Int(numbers[at])
    lists.push(numbers[at + 1..end])
    at = end
  }

  lists
}
