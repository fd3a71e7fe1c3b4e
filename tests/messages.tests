// The exact words of the refusals, since programs show them to people.

import rootmaps { CopyingHeap, Derived, Frame, Saved, TableBuilder, Thread }
import ../core/fixtures { failure_of, table_with }

fn failure_to_add(frame: Frame) -> Text {
  var builder = TableBuilder.new()
  failure_of(() => builder.add(0x10, frame))
}

test "an add that's refused" {
  start = "can't add the call that returns to 0x10: "
  derived = [Derived { pointer: :slot(1), base: :slot(0) }]
  expect failure_to_add(Frame { size: 2, derived })
    == "{start}slot 0 is a base, but isn't listed as a reference"

  expect failure_to_add(Frame { size: 2, references: [:slot(0), :slot(1)], derived })
    == "{start}slot 1 is described in two different ways"

  saved = [Saved { register: 7, slot: 0 }, Saved { register: 7, slot: 1 }]
  expect failure_to_add(Frame { size: 2, saved }) == "{start}register 7 is saved in two slots"

  var builder = TableBuilder.new()
  builder.add(0x10, Frame { size: 1 })
  expect failure_of(() => builder.add(0x10, Frame { size: 2 }))
    == "{start}it already has a different description"
}

test "an allocation, a store or a read that's refused" {
  var heap = CopyingHeap.new(4)
  object = heap.allocate(references: 1)
  expect object == 0x1000_0008
  expect failure_of(() => { _ = heap.allocate(numbers: 2) })
    == "the object needs 3 words, and the heap's capacity leaves 2"

  expect failure_of(() => heap.store(object, 2)) == "no object starts at 0x2"
  expect failure_of(() => { _ = heap.load(0x1000_0010) }) == "no object has a field at 0x10000010"
}

// Collects one thread, and expects that none of its words changes. The call at 0x10 has a reference
// in its one slot, and derives register 0 from that without saving it.
fn failure_to_collect(stack: [u64], registers: [u64] = [9]) -> Text {
  derived = [Derived { pointer: :register(0), base: :slot(0) }]
  table = table_with([(0x10, Frame { size: 1, references: [:slot(0)], derived })])
  var heap = CopyingHeap.new(10), threads = [Thread { registers, stack }]
  failure = failure_of(() => heap.collect(table, edit threads))
  expect threads[0] == Thread { registers, stack }
  failure
}

test "a collection that's refused" {
  expect failure_to_collect([5, 0x10, 5, 0x10]) == "it succeeded"
  expect failure_to_collect([5, 0x10, 7, 0x10])
    == "return address 0x10, at word 1 of thread 0, disagrees with an inner frame about register 0"

  expect failure_to_collect([5, 0x10], registers: [])
    == "return address 0x10, at word 1 of thread 0, names register 0, which the thread doesn't have"

  expect failure_to_collect([0x10])
    == "return address 0x10, at word 0 of thread 0, has a frame that's larger than the rest of the stack"
}
