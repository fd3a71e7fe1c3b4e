// Small integers in the places where a reference could be.

import rootmaps { BadReference, CopyingHeap, Derived, Frame, Root, Saved, Table, TableBuilder }
import rootmaps { Thread }

const largest = u64.max_value()

fn frames() -> Table {
  var builder = TableBuilder.new()
  builder.add(0x10, Frame { size: 3, references: [:slot(0), :slot(1)] })
  builder.add(0x20, Frame { size: 1, references: [:register(3)] })
  builder.add(0x30, Frame {
    size: 2,
    references: [:slot(1), :register(3)],
    saved: [Saved { register: 3, slot: 0 }],
  })

  builder.add(0x40, Frame {
    size: 2,
    references: [:slot(0)],
    derived: [Derived { pointer: :slot(1), base: :slot(0) }],
  })

  builder.build()
}

// Returns a heap with one object, which holds 42, and that object.
fn new_heap() -> (CopyingHeap, u64) {
  var heap = CopyingHeap.new(100)
  x = heap.allocate(numbers: 1)
  heap.store(x, 42)
  (heap, x)
}

fn collected(edit heap: CopyingHeap, stack: [u64], registers: [u64] = []) -> Thread {
  var threads = [Thread { registers, stack }]
  heap.collect(frames(), edit threads)
  threads[0]
}

test "a small integer in a slot stays as it is, while the object beside it moves" {
  var (heap, x) = new_heap()
  stack = collected(edit heap, [x, 85, 7, 0x10]).stack
  expect stack[0] != x and stack[1..] == [85, 7, 0x10]
  expect heap.load(stack[0]) == 42 and heap.used_words() == 2
}

test "the smallest and largest are accepted, even by a heap that has never had an object" {
  var heap = each(new_heap().0, CopyingHeap.new(100))
  expect collected(edit heap, [1, largest, 7, 0x10]).stack == [1, largest, 7, 0x10]
  expect heap.used_words() == 0
}

test "a small integer in a register stays as it is, and the saved object moves" {
  var (heap, x) = new_heap()
  thread = collected(edit heap, [9, 0x20, x, 11, 0x30], [0, 0, 0, 85])
  moved = thread.stack[2]
  expect thread == Thread { registers: [0, 0, 0, 85], stack: [9, 0x20, moved, 11, 0x30] }
  expect moved != x and heap.load(moved) == 42
}

test "a saved small integer stays as it is, and the object in the register moves" {
  var (heap, x) = new_heap()
  thread = collected(edit heap, [9, 0x20, 85, 11, 0x30], [0, 0, 0, x])
  moved = thread.registers[3]
  expect thread == Thread { registers: [0, 0, 0, moved], stack: [9, 0x20, 85, 11, 0x30] }
  expect moved != x and heap.load(moved) == 42
}

test "a root or a global that's next to an object neither follows it nor keeps it" {
  var (heap, x) = new_heap()
  near = x - 17 + 2 * u64(each(0..26))
  kept = each(0, x)
  heap.globals = [near]
  stack = collected(edit heap, [kept, near, 7, 0x10]).stack
  expect stack[1] == near and heap.globals == [near]
  expect heap.used_words() == if kept == x { 2 } else { 0 }
}

test "a reference field takes a small integer, which isn't an object or a field" {
  var (heap, x) = new_heap()
  y = heap.allocate(references: 1)
  for word in [1, largest, x + 1] {
    heap.store(y, word)
    expect heap.load(y) == word
  }

  bad = each(2, x + 8)
  expect heap.store(y, bad) fails :not_an_object(_)
  expect heap.load(y) == x + 1 and not heap.has_object(x + 1)
  expect heap.load(x + 1) fails :not_a_field(_)
}

test "a list of small integers survives, and they take no room" {
  var (heap, _) = new_heap()
  var head = u64(1), threads = List<Thread>()
  for word in [u64(7), 5, 3] {
    cell = heap.allocate(references: 2)
    heap.store(cell, word)
    heap.store(cell + 8, head)
    head = cell
  }

  heap.globals = [head, 9, 0]
  for _ in 0..3 {
    heap.collect(frames(), edit threads)
    var at = heap.globals[0]
    for word in [u64(3), 5, 7] {
      expect heap.load(at) == word
      at = heap.load(at + 8)
    }

    expect at == 1 and heap.globals[1..] == [9, 0] and heap.used_words() == 9
  }
}

test "one more than an object's address keeps nothing alive, in a slot, a global or a field" {
  var (heap, x) = new_heap()
  y = heap.allocate(references: 1)
  heap.store(y, x + 1)
  heap.globals = [x + 1]
  stack = collected(edit heap, [y, x + 1, 7, 0x10]).stack
  expect stack[1] == x + 1 and heap.globals == [x + 1] and heap.load(stack[0]) == x + 1
  expect not heap.has_object(x) and heap.used_words() == 2
}

test "an odd derived pointer follows its object, and one from a small integer stays" (
  distance: u64,
) {
  var (heap, x) = new_heap()
  odd = distance | 1
  stack = collected(edit heap, [x, x +% odd, 0x40, x + 1, x +% distance, 0x40]).stack
  expect stack == [stack[0], stack[0] +% odd, 0x40, x + 1, x +% distance, 0x40]
  expect stack[0] != x and heap.load(stack[0]) == 42
}

test "a refusal names the even word, and never a small integer before it" {
  var (heap, x) = new_heap()
  expect refusal(edit heap, [85, 84, 7, 0x10])
    == :in_thread(Root { thread: 0, place: :stack(1), base: 84 })

  heap.globals = [85, 84]
  expect refusal(edit heap, [x, 85, 7, 0x10]) == :in_global(1)
}

// Returns why a collection failed, and expects that nothing moved.
fn refusal(edit heap: CopyingHeap, stack: [u64]) -> BadReference? {
  before = copy heap
  var threads = [Thread { stack }]
  heap.collect(frames(), edit threads) catch BadReference(problem) {
    expect heap == before and threads[0] == Thread { stack }
    return problem
  }

  none
}

test "a collector of my own is asked about a small integer like any other root" {
  (_, x) = new_heap()
  var threads = [Thread { stack: [x, 85, 7, 0x10] }]
  expect rootmaps.find_roots(frames(), threads).map(root => root.base) == [x, 85]
  rootmaps.update_roots(frames(), edit threads, base => base + 16)
  expect threads[0].stack == [x + 16, 101, 7, 0x10]
}
