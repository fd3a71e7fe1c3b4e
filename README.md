# rootmaps
Precise stack root maps, for compilers that want a moving collector. You describe each function's frame at each call. The package packs the descriptions into one small table, walks simulated stacks with it, and updates every root as objects move, using its copying collector or yours.

Add it to a program with `stet add DIR gc/rootmaps`, where DIR is this folder.

```stet
import gc/rootmaps { CopyingHeap, Derived, Frame, TableBuilder, Thread }

fn main() {
  // At the call that returns to 0x401000, slot 0 is a reference, slot 1 was computed from it, and
  // slot 2 is a plain number.
  var builder = TableBuilder.new()
  builder.add(0x40_1000, Frame {
    size: 3,
    references: [:slot(0)],
    derived: [Derived { pointer: :slot(1), base: :slot(0) }],
  })

  table = builder.build()

  var heap = CopyingHeap.new(1_000), threads = [Thread {}]
  array = heap.allocate(numbers: 4)
  heap.store(array, 42)
  threads[0].push_frame([array, array + 800, array], 0x40_1000)

  heap.collect(table, edit threads)
  stack = threads[0].stack
  Console.print("{stack[0] != array} {heap.load(stack[0])}")  // true 42: the array has moved.
  Console.print("{stack[1] - stack[0]} {stack[2] == array}")  // 800 true
}
```

demo/main.stet adds a saved register and an unknown return address. Build it with `stet build demo/main.stet -o tmp/demo`.

## Frames and stacks
A `Thread` is its `registers` and its `stack`, which are lists of 64-bit words. The stack grows at its end. Each frame is its slots, followed by the return address of the call that it's making, so the last word is where the call to the collector returns.

A `Frame` says what one function holds during one call. A location is `:slot(n)` or `:register(n)`, and whatever isn't listed is a plain number.

| Field | What it says |
|-|-|
| `size` | How many slots the frame has, not counting the return address. |
| `references` | These locations hold an object's address, or 0 for null. |
| `derived` | `Derived { pointer, base }`: `pointer` was computed from the reference in `base`, and may be outside the object. |
| `saved` | `Saved { register, slot }`: the function has put its caller's value of that register in that slot. |

A function doesn't need to know what its caller had in a saved register. If the caller lists `:register(3)`, the walk finds that value in the slot of the nearest callee that saved it, or in the register itself if none did. So a function that overwrites a register has to say where it saved it.

## Calls
| Call | What it does |
|-|-|
| `builder.add(return_address, frame)` | Describes a call. It fails with `BadCall` if the frame is unsound, or the address already has a different one. |
| `builder.build()` | Returns the `Table`. |
| `table.has(address)`, `table.describe(address)` | Look up a return address. |
| `table.call_count()`, `table.description_count`, `table.byte_size()` | Say how much was shared. |
| `CopyingHeap.new(capacity)` | Makes a heap of at most that many words. An object takes one more word than it has fields. |
| `heap.allocate(references, numbers)` | Returns a new object's address. Field `i` is at that plus `8 * i`, and its references come first. It fails with `HeapFull`, and then you can collect and try again. |
| `heap.load(address)`, `heap.store(address, word)` | Read and write a field. They fail with `BadAccess` for any other address, or for a reference that isn't null or an object. |
| `heap.globals` | A list of your references that aren't in any thread. |
| `heap.collect(table, edit threads)` | Moves all that can be reached, and frees the rest. Pass every thread. It fails with `BadStack` or `BadReference`. |
| `rootmaps.find_roots(table, threads)` | Lists each root's thread, place and base, and changes nothing. |
| `rootmaps.update_roots(table, edit threads, move)` | Updates the roots for a collector of your own. `move` is given a root's old base, and returns the new one. Several roots may share an object, so it has to remember what it has moved. |

`CopyingHeap` moves every live object in every collection, and never uses an address twice. So if a description leaves out a reference, its next use fails, and doesn't read some other object.

## Size and speed
Equal descriptions are stored once, at about a byte for each location. Return addresses go in a perfect hash table, so a lookup reads two places in memory however many calls there are.

To measure it, run `stet build bench/main.stet -o tmp/bench && tmp/bench 10000`. For those 10,000 functions and 100,000 calls, one machine built a table of 6.3 bytes a call in 30 ms, and took 5 ns for a lookup. It collected a stack of 500,000 frames, picked at random, in 65 ms. A table that outgrows the processor's cache is slower, at 24 ns a lookup for a million calls. A collection keeps a list of the roots while it runs.

## What's proved
- `collect` only succeeds if every stack is made of whole frames whose return addresses the table finds. If it fails, the heap and the threads are exactly as they were.
- `collect` changes no word of a thread except the roots that `find_roots` lists.
- The step that updates roots handles each one in its list once, and keeps its exact distance from its base.
- Searching the table's index for an address can't panic.
- `allocate` fails exactly when the object doesn't fit. A failed `allocate`, `store` or `add` changes nothing.

## What's only tested
- That the table finds just the descriptions that were added, and that exactly the unsound ones are refused. Both are compared with plain versions.
- That the list of roots is right: it has every described root, none twice and no plain number, each with the right base.
- That a collection of sound stacks succeeds, gives that step each object's new address, keeps the contents of all that can be reached, and frees the rest.
- `update_roots`, which uses the same walk and the same update as `collect`.

tests/machine.tests checks collections by running random programs on a simulated machine, against a model that never walks a stack. test/large.stet runs a million frames, a frame of a million slots and 100,000 threads. Most indexes in the walk and the collector are checked at run time.
