test "an object's fields start as 0, and keep what's stored" {
  var heap = CopyingHeap.new(10)
  object = heap.allocate(references: 1, numbers: 2)
  expect heap.used_words() == 4 and heap.load(object + each(0, 8, 16)) == 0
  heap.store(object, object)
  heap.store(object + 16, u64.max_value())
  expect [object, object + 8, object + 16].map(at => heap.load(at)) == [object, 0, u64.max_value()]
}

test "a heap can be filled exactly, and no further" {
  var heap = CopyingHeap.new(4)
  expect heap.allocate(1 << 56, 1 << 56) fails HeapFull { free_words: 4, .. }
  _ = heap.allocate(numbers: 2)
  expect heap.allocate(numbers: 1) fails HeapFull { needed_words: 2, free_words: 1 }
  empty = heap.allocate()
  expect heap.has_object(empty) and heap.used_words() == 4
}

test "only objects' starts are references, and only their fields can be used" {
  var heap = CopyingHeap.new(10)
  first = heap.allocate(references: 1, numbers: 1)
  empty = heap.allocate()
  last = heap.allocate(numbers: 1)
  nearby = List.filled_by(100, offset => first - 24 + u64(offset))
  for address in nearby + [1, u64.max_value()] {
    if [first, empty, last].has(address) {
      heap.store(first, address)
    } else {
      expect heap.store(first, address) fails :not_an_object(_)
    }

    if [first, first + 8, last].has(address) {
      heap.store(address, 0)
      expect heap.load(address) == 0
    } else {
      expect heap.store(address, 0) fails :not_a_field(_)
      expect heap.load(address) fails :not_a_field(_)
    }
  }
}
