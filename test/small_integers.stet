// Collects 200,000 frames that are full of small integers, which is enough to use every core.
// one_core.sh runs it again on just one.

import rootmaps { CopyingHeap, Frame, TableBuilder, Thread }
import ./helpers { check }

const thread_count = 200
const depth = 1_000

fn main() {
  var builder = TableBuilder.new(), heap = CopyingHeap.new(1_000_000)
  builder.add(0x10, Frame { size: 3, references: [:slot(0), :slot(1)] })
  x = heap.allocate(numbers: 1)
  heap.store(x, 42)

  var threads = List.filled(thread_count, Thread {})
  for i in 0..thread_count * depth {
    (object, integer) = (heap.allocate(references: 2), u64(2 * i + 1))
    heap.store(object, integer)
    heap.store(object + 8, x)
    threads[i / depth].push_frame([object, integer, 7], 0x10)
  }

  heap.collect(builder.build(), edit threads)
  moved = heap.load(threads[0].stack[0] + 8)
  check(moved != x and heap.load(moved) == 42, "the shared object moves")
  check(heap.used_words() == 600_002, "small integers take no room")
  for i in 0..thread_count * depth {
    (frame, integer) = (threads[i / depth].stack[4 * (i % depth)..][..4], u64(2 * i + 1))
    check(frame[1..] == [integer, 7, 0x10], "a frame's small integer and number don't change")
    check(heap.load(frame[0]) == integer, "a field's small integer doesn't change")
    check(heap.load(frame[0] + 8) == moved, "a field follows its object")
  }
}
