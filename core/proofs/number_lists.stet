// Why lists read back as they were written.

part of number_lists

pub spec fn read_all(bytes: [u8]) -> [u64]? {
  if bytes.is_empty() { return [] }
  end = leb128.end(bytes, 0)
  if end == 0 { return none }
  [leb128.first(bytes)] + try read_all(bytes[end..])
}

pub spec fn divided(numbers: [u64]) -> [[u64]]? {
  count = numbers.first() else return []
  if count >= numbers.size { return none }
  [numbers[1..1 + count]] + try divided(numbers[1 + count..])
}

spec fn spelled(numbers: [u64]) -> [u8] { numbers.flat_map(number => leb128.encoding(number)) }

spec fn joined(lists: [[u64]]) -> [u64] { lists.flat_map(list => [u64.wrap(list.size)] + list) }

proof fn numbers_read_back(numbers: [u64]) {
  claim read_all(spelled(numbers)) == numbers

  if numbers.first() is some(first) {
    prove spelled(numbers) == leb128.encoding(first) + spelled(numbers[1..])
    numbers_read_back(numbers[1..])
  }
}

proof fn lists_read_back(lists: [[u64]]) {
  require every list in lists { list.size <= u64.max_value() }
  claim divided(joined(lists)) == lists

  if lists.first() is some(first) {
    prove joined(lists) == [u64(first.size)] + first + joined(lists[1..])
    lists_read_back(lists[1..])
  }
}
