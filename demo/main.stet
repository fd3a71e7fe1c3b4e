// Collects the heap of a small stopped program, and prints its words before and after.
//
// `outer` keeps an array in register 0, and has a number that happens to equal the array's address.
// It calls `sum`, which saves register 0 and then uses it for the end of a loop over the array.

import rootmaps { CopyingHeap, Derived, Frame, Saved, Table, TableBuilder, Thread }

const in_outer = 0x40_1010
const in_sum = 0x40_2024

// This is the compiler's part: one description for each call.
fn compile() -> Table {
  var builder = TableBuilder.new()
  builder.add(in_outer, Frame { size: 1, references: [:register(0)] })
  builder.add(in_sum, Frame {
    size: 2,
    references: [:slot(1)],
    derived: [Derived { pointer: :register(0), base: :slot(1) }],
    saved: [Saved { register: 0, slot: 0 }],
  })

  builder.build()
}

fn print_state(title: Str, heap: CopyingHeap, thread: Thread) {
  Console.print("{title}, the heap uses {heap.used_words()} words")
  Console.print("  outer's number          0x{thread.stack[0].hex(8)}")
  Console.print("  outer's saved register  0x{thread.stack[2].hex(8)}")
  Console.print("  sum's array             0x{thread.stack[3].hex(8)}")
  Console.print("  sum's end pointer       0x{thread.registers[0].hex(8)}")
  Console.print("  the array's last item   {heap.load(thread.registers[0] - 8)}")
}

fn main() {
  table = compile()
  var heap = CopyingHeap.new(1_000)
  _ = heap.allocate(numbers: 20)  // Nothing refers to this one.
  array = heap.allocate(numbers: 3)
  heap.store(array + 16, 42)

  var threads = [Thread { registers: [array + 24] }]
  threads[0].push_frame([array], in_outer)
  threads[0].push_frame([array, array], in_sum)

  print_state("Before", heap, threads[0])
  heap.collect(table, edit threads)
  print_state("After", heap, threads[0])

  // The compiler never described this call.
  threads[0].push_frame([], 0x40_3000)
  heap.collect(table, edit threads) catch problem {
    Console.print("Nothing moved, because {problem}")
  }
}
