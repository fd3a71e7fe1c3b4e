// Runs the package on large programs of several shapes. Anything quadratic would take hours here,
// and anything recursive would run out of stack.

import rootmaps { CopyingHeap, Derived, Frame, TableBuilder, Thread }
import ../bench/load
import ../bench/main as bench

const million = 1_000_000

fn check(holds: Bool) {
  if not holds { panic("a large collection gave a wrong answer") }
}

// Half of the frame's slots are references, and the rest are derived from them.
fn one_huge_frame() {
  var heap = CopyingHeap.new(million), frame = Frame { size: million }, slots = List<u64>()
  for slot in u32(0)..million by 2 {
    object = heap.allocate(numbers: 1)
    heap.store(object, slot)
    slots.extend([object - u64(slot), object])
    frame.references.push(:slot(slot + 1))
    frame.derived.push(Derived { pointer: :slot(slot), base: :slot(slot + 1) })
  }

  var builder = TableBuilder.new(), threads = [Thread {}]
  builder.add(1, frame)
  threads[0].push_frame(slots, 1)
  heap.collect(builder.build(), edit threads)
  for slot in 0..million by 2 {
    object = threads[0].stack[slot + 1]
    check(heap.load(object) == u64(slot) and threads[0].stack[slot] == object - u64(slot))
  }
}

fn many_threads_sharing_a_long_list() {
  var heap = CopyingHeap.new(2 * million), head = u64(0)
  for _ in 0..million {
    node = heap.allocate(references: 1)
    heap.store(node, head)
    head = node
  }

  var builder = TableBuilder.new()
  builder.add(1, Frame { size: 0, references: [:register(0)] })
  var threads = List.filled(100_000, Thread { registers: [head], stack: [1] })
  heap.collect(builder.build(), edit threads)
  check(threads.all(thread => thread == threads[0]))

  var at = threads[0].registers[0], length = 0
  while at != 0 {
    at = heap.load(at)
    length += 1
  }

  check(length == million)
}

// These checksums came from the plain walk and collector, which ran on one core. A test's parallel
// loops run in order, so it's here that the cores really work at the same time.
fn the_same_addresses_as_the_plain_version() {
  check(load.run(:usual, 3) == (0x7864_d362_2dbe_e6be, 0x8076_7e7f_ebf3_99ae))
  check(load.run(:unusual, 3) == (0x3425_dccd_c21f_a501, 0xcdf6_1e74_6153_a09b))
  check(load.run(:tiny, 3) == (0x19ee_668b_f8cf_fdb9, 0x5283_9e2a_a561_af90))
}

fn main() {
  the_same_addresses_as_the_plain_version()
  bench.run(20_000)
  one_huge_frame()
  many_threads_sharing_a_long_list()
}
