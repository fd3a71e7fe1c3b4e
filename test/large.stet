// Runs the package on large programs of several shapes. Anything quadratic would take hours here,
// and anything recursive would run out of stack.

import rootmaps { BadStack, CopyingHeap, Derived, Frame, TableBuilder, Thread }
import ../bench/collecting
import ../bench/deep_stack
import ../bench/modules
import ./helpers { check }

const million = 1_000_000

// Half of the frame's slots are references, and the rest are derived from them.
fn one_huge_frame() {
  var heap = CopyingHeap.new(million), frame = Frame { size: million }, slots = List<u64>()
  for slot in u32(0)..million by 2 {
    object = heap.allocate(numbers: 1)
    heap.store(object, slot)
    slots.extend([object - u64(slot), object])
    frame.references.push(:slot(slot + 1))
    frame.derived.push(Derived { pointer: :slot(slot), base: :slot(slot + 1) })
  }

  var builder = TableBuilder.new(), threads = [Thread {}]
  builder.add(1, frame)
  threads[0].push_frame(slots, 1)
  heap.collect(builder.build(), edit threads)
  for slot in 0..million by 2 {
    object = threads[0].stack[slot + 1]
    check(heap.load(object) == u64(slot), "a huge frame's objects survive")
    check(threads[0].stack[slot] == object - u64(slot), "its pointers keep their distances")
  }
}

fn many_threads_sharing_a_long_list() {
  var heap = CopyingHeap.new(2 * million), head = u64(0)
  for _ in 0..million {
    node = heap.allocate(references: 1)
    heap.store(node, head)
    head = node
  }

  var builder = TableBuilder.new()
  builder.add(1, Frame { size: 0, references: [:register(0)] })
  var threads = List.filled(100_000, Thread { registers: [head], stack: [1] })
  heap.collect(builder.build(), edit threads)
  check(threads.all(thread => thread == threads[0]), "every thread follows the same list")

  var at = threads[0].registers[0], length = 0
  while at != 0 {
    at = heap.load(at)
    length += 1
  }

  check(length == million, "the whole list survives")
}

// Every plain number here is a return address, so the cores guess wrongly where frames end. The
// threads also have more registers than a frame can name.
fn unknown_addresses_among_decoys() {
  var builder = TableBuilder.new(), heap = CopyingHeap.new(10)
  builder.add(1, Frame { size: 4, references: [:slot(0)] })
  builder.add(2, Frame { size: 0, references: [:register(255)] })
  (table, object) = (builder.build(), heap.allocate())
  sound = List.filled(4, decoy_thread(object, object))

  // The last thread's fault is the quickest to find, but an earlier thread's has to be named.
  for position in [4, 50_004, 99_999] {
    var threads = copy sound
    (threads[1].stack[position], threads[3].stack[100_000]) = (3, 3)
    damaged = copy threads
    heap.collect(table, edit threads) catch BadStack(problem) {
      first = BadStack { thread: 1, position, return_address: 3, problem: :unknown_return_address }
      check(problem == first, "the first fault is named")
      check(threads == damaged and heap.has_object(object), "a refusal moves nothing")
      continue
    }

    check(false, "an unknown return address is refused")
  }

  var threads = copy sound
  heap.collect(table, edit threads)
  moved = threads[0].stack[0]
  check(moved != object and heap.has_object(moved), "the object moves")
  check(threads == List.filled(4, decoy_thread(moved, object)), "only the references change")
}

fn decoy_thread(reference: u64, number: u64) -> Thread {
  var thread = Thread { registers: List.filled(300, number) }
  thread.registers[255] = reference
  for _ in 0..20_000 { thread.push_frame([reference, 2, 1, 1], 1) }
  thread.push_frame([], 2)
  thread
}

// These checksums came from the plain walk and collector, which ran on one core. A test's parallel
// loops run in order, so it's here that the cores really work at the same time.
fn the_same_addresses_as_the_plain_version() {
  checksums: List<(collecting.Shape, u64, u64)> = [
    (:usual, 0x7864_d362_2dbe_e6be, 0x8076_7e7f_ebf3_99ae),
    (:unusual, 0x3425_dccd_c21f_a501, 0xcdf6_1e74_6153_a09b),
    (:tiny, 0x19ee_668b_f8cf_fdb9, 0x5283_9e2a_a561_af90),
  ]

  for (shape, collected, updated) in checksums {
    check(
      collecting.run(shape, 3) == (collected, updated),
      "the {shape.name} shape has its checksums",
    )
  }
}

fn main() {
  the_same_addresses_as_the_plain_version()
  deep_stack.run(20_000)
  modules.run(0.6)
  one_huge_frame()
  many_threads_sharing_a_long_list()
  unknown_addresses_among_decoys()
}
