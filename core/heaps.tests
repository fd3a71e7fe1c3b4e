import ./fixtures { table_of, table_with, thread_of }
import ./frames { Derived, Frame, Saved }

test "an object's fields start as 0, and keep what's stored" {
  var heap = CopyingHeap.new(10)
  object = heap.allocate(references: 1, numbers: 2)
  expect heap.used_words() == 4 and heap.load(object + each(0, 8, 16)) == 0
  heap.store(object, object)
  heap.store(object + 16, u64.max_value())
  expect [object, object + 8, object + 16].map(at => heap.load(at)) == [object, 0, u64.max_value()]
}

test "a heap can be filled exactly, and no further" {
  var heap = CopyingHeap.new(4)
  expect heap.allocate(1 << 56, 1 << 56) fails HeapFull { free_words: 4, .. }
  _ = heap.allocate(numbers: 2)
  expect heap.allocate(numbers: 1) fails HeapFull { needed_words: 2, free_words: 1 }
  empty = heap.allocate()
  expect heap.has_object(empty) and heap.used_words() == 4
}

test "only objects' starts and odd words are references, and only fields can be used" {
  var heap = CopyingHeap.new(10)
  first = heap.allocate(references: 1, numbers: 1)
  empty = heap.allocate()
  last = heap.allocate(numbers: 1)
  nearby = List.filled_by(100, offset => first - 24 + u64(offset))
  for address in nearby + [1, 2, u64.max_value() - 1, u64.max_value()] {
    expect heap.has_object(address) == [first, empty, last].has(address)
    if [first, empty, last].has(address) or address % 2 == 1 {
      heap.store(first, address)
      expect heap.load(first) == address
    } else {
      expect heap.store(first, address) fails :not_an_object(_)
    }

    if [first, first + 8, last].has(address) {
      heap.store(address, 0)
      expect heap.load(address) == 0
    } else {
      expect heap.store(address, 0) fails :not_a_field(_)
      expect heap.load(address) fails :not_a_field(_)
    }
  }
}

test "the newest object is checked like any other, and is forgotten when it moves" {
  var newest = CopyingHeap.new(10), threads = List<Thread>()
  object = newest.allocate(references: each(0..3), numbers: each(0..3))
  newest.globals = [object]
  var older = copy newest
  _ = older.allocate()
  for address in object - 16..object + 48 {
    for word in [0, 1, 2, object] {
      expect is_stored(edit newest, address, word) == is_stored(edit older, address, word)
    }
  }

  newest.collect(table_of([]), edit threads)
  expect newest.store(object, 0) fails :not_a_field(_)
}

fn is_stored(edit heap: CopyingHeap, address: u64, word: u64) -> Bool {
  heap.store(address, word) catch _ { return false }
  expect heap.load(address) == word
  true
}

fn one_reference() -> Table { table_of([Frame { size: 1, references: [:slot(0)] }]) }

test "a collection keeps cycles and sharing, and frees the rest" {
  var heap = CopyingHeap.new(100)
  garbage = heap.allocate(references: 1)
  first = heap.allocate(references: 1, numbers: 1)
  second = heap.allocate(references: 2)
  heap.store(garbage, first)
  heap.store(first, second)
  heap.store(first + 8, garbage)  // This is a number, so it keeps nothing alive.
  heap.store(second, first)
  heap.globals = [0, second]
  var threads = [thread_of([], [[first]]), thread_of([], [[first]])]
  for _ in 0..3 {
    heap.collect(one_reference(), edit threads)
    moved = threads[0].stack[0]
    expect heap.used_words() == 6 and threads[1] == threads[0]
    expect heap.globals == [0, heap.load(moved)] and heap.load(moved + 8) == garbage
    expect heap.load(heap.globals[1]) == moved and heap.load(heap.globals[1] + 8) == 0
    expect not heap.has_object(first) and not heap.has_object(second)
  }
}

test "a derived pointer that lands on another object doesn't follow it or keep it" {
  var heap = CopyingHeap.new(100)
  before = heap.allocate(numbers: 3)
  base = heap.allocate()
  derived = Derived { pointer: :slot(1), base: :slot(0) }
  table = table_of([Frame { size: 2, references: [:slot(0)], derived: [derived] }])
  var threads = [thread_of([], [[base, before]])]
  heap.collect(table, edit threads)
  moved = threads[0].stack[0]
  expect moved != base and threads[0].stack[1] == moved - 32 and heap.used_words() == 1
}

test "a saved register is only a root if the caller's frame is there to list it" {
  table = table_with([
    (0x10, Frame { size: 1, saved: [Saved { register: 0, slot: 0 }] }),
    (0x20, Frame { size: 0, references: [:register(0)] }),
  ])

  var heap = CopyingHeap.new(100)
  x = heap.allocate(numbers: 1)
  heap.store(x, 42)
  var other_heap = copy heap

  var whole = [Thread { registers: [6], stack: [0x20, x, 0x10] }]
  heap.collect(table, edit whole)
  moved = whole[0].stack[1]
  expect whole[0] == Thread { registers: [6], stack: [0x20, moved, 0x10] }
  expect moved != x and heap.load(moved) == 42 and heap.used_words() == 2

  var cut = [Thread { registers: [6], stack: [x, 0x10] }]
  other_heap.collect(table, edit cut)
  expect cut[0] == Thread { registers: [6], stack: [x, 0x10] } and other_heap.used_words() == 0
}

test "a collection makes room in a full heap" {
  var heap = CopyingHeap.new(2), threads = List<Thread>()
  stale = heap.allocate(numbers: 1)
  expect heap.allocate() fails _
  heap.collect(table_of([]), edit threads)
  expect heap.allocate(numbers: 1) != stale
  expect heap.load(stale) fails :not_a_field(_)
}

test "a bad stack or a bad root stops the collection before anything moves" {
  var heap = CopyingHeap.new(100)
  object = heap.allocate(numbers: 2)
  var threads = [thread_of([], [[object]]), Thread { stack: [7, object, 1] }]
  expect refusal(edit heap, edit threads)
    == "return address 0x7, at word 0 of thread 1, isn't in the table"

  threads[1] = thread_of([], [[object + 8]])
  expect refusal(edit heap, edit threads)
    == "stack word 0 of thread 1 follows 0x10000010, which isn't an object"

  threads[1] = Thread {}
  heap.globals = [object, 2]
  expect refusal(edit heap, edit threads) == "global 1 isn't null or an object"
}

// Returns why a collection failed, and expects that it changed nothing.
fn refusal(edit heap: CopyingHeap, edit threads: [Thread]) -> Text {
  before = (copy heap, copy threads)
  heap.collect(one_reference(), edit threads) catch problem {
    expect heap == before.0 and threads == before.1
    return "{problem}"
  }

  "it succeeded"
}
