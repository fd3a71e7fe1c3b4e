# rootmaps
This package tells a moving collector exactly where the references on a stack are. It's for compiler writers. You describe each function's frame at each call, and the package packs those descriptions into one small table. It then walks simulated stacks with that table, and updates every root as objects move. You can use its copying collector or your own.

## A first collection
Run `stet add DIR gc/rootmaps` in your program's folder, where DIR is this folder. Then put this in src/main.stet, and run `stet run src/main.stet`.

```stet
import gc/rootmaps { CopyingHeap, Derived, Frame, TableBuilder, Thread }

fn main() {
  // At the call that returns to 0x401000, slot 0 is a reference, slot 1 was computed from it, and
  // slot 2 is a plain number.
  var builder = TableBuilder.new()
  builder.add(0x40_1000, Frame {
    size: 3,
    references: [:slot(0)],
    derived: [Derived { pointer: :slot(1), base: :slot(0) }],
  })

  table = builder.build()

  var heap = CopyingHeap.new(1_000), threads = [Thread {}]
  array = heap.allocate(numbers: 4)
  heap.store(array, 42)
  threads[0].push_frame([array, array + 800, array], 0x40_1000)

  heap.collect(table, edit threads)
  stack = threads[0].stack
  Console.print("{stack[0] != array} {heap.load(stack[0])}")  // true 42: the array has moved.
  Console.print("{stack[1] - stack[0]} {stack[2] == array}")  // 800 true
}
```

In this folder, `stet run demo/main.stet` shows a saved register and an unknown return address too. To work on the package itself, start with ARCHITECTURE.md. NOTES.md has its rules.

## Frames and stacks
A `Thread` is its `registers` and its `stack`, which are lists of 64-bit words. The stack grows at its end. Each frame is its slots, followed by the return address of the call that it's making, so the last word is where the call to the collector returns.

A `Frame` says what one function holds during one call. A location is `:slot(n)` or `:register(n)`, and whatever isn't listed is a plain number.

| Field | What it says |
|-|-|
| `size` | How many slots the frame has, not counting the return address. |
| `references` | These locations hold an object's address, 0 for null, or a small integer. |
| `derived` | `Derived { pointer, base }`: `pointer` was computed from the reference in `base`, and may be outside the object. |
| `saved` | `Saved { register, slot }`: the function has put its caller's value of that register in that slot. |

A function doesn't need to know what its caller had in a saved register. If the caller lists `:register(3)`, the walk finds that value in the slot of the nearest callee that saved it, or in the register itself if none did. So a function that overwrites a register has to say where it saved it. Otherwise it shares that value with its caller, and the value is updated if either of them lists it.

## Calls
| Call | What it does |
|-|-|
| `builder.add(return_address, frame)` | Describes a call. It fails with `BadCall` if the frame is unsound, or the address already has a different one. |
| `builder.load(bytes, base)` | Adds each call of a saved table, at `base` plus its address. An address that already has the same description is still one call. It fails with `BadLoad`, and then nothing has changed. |
| `builder.remove(first, last)` | Removes every call from one address to another, both included, and returns how many. |
| `builder.build()` | Returns the `Table`, which never changes. It only has the descriptions that its calls use. |
| `table.has(address)`, `table.describe(address)` | Look up a return address. |
| `table.call_count()`, `table.description_count`, `table.byte_size()` | Say how much was shared. |
| `table.save()` | Returns the table as bytes, which depend only on which addresses have which descriptions. |
| `CopyingHeap.new(capacity)` | Makes a heap of at most that many words. An object takes one more word than it has fields. |
| `heap.allocate(references, numbers)` | Returns a new object's address. Field `i` is at that plus `8 * i`, and its references come first. It fails with `HeapFull`, and then you can collect and try again. |
| `heap.load(address)`, `heap.store(address, word)` | Read and write a field. They fail with `BadAccess` for any other address, or for a reference that isn't null, a small integer or an object. |
| `heap.globals` | A list of your references that aren't in any thread. |
| `heap.collect(table, edit threads)` | Moves all that can be reached, and frees the rest. Pass every thread. It fails with `BadStack` or `BadReference`. |
| `rootmaps.find_roots(table, threads)` | Lists each root's thread, place and base, and changes nothing. |
| `rootmaps.update_roots(table, edit threads, move)` | Updates the roots for a collector of your own. `move` is given a root's old base, and returns the new one. Several roots may share an object, so it has to remember what it has moved. |

`CopyingHeap` moves every live object in every collection, and never uses an address twice. So if a description leaves out a reference, its next use fails, and doesn't read some other object.

## Small integers
Objects are never at odd addresses, so `CopyingHeap` takes any odd word in a reference as a small integer. Store n as 2n + 1, in a reference field, a global, or a location that a frame lists in `references`. A collection leaves that word as it is, and it keeps no object alive and takes no room.

```stet
import gc/rootmaps { CopyingHeap, Frame, TableBuilder, Thread }

fn main() {
  // The compiler can't tell which these slots will hold, so it lists both as references.
  var builder = TableBuilder.new()
  builder.add(0x10, Frame { size: 2, references: [:slot(0), :slot(1)] })

  var heap = CopyingHeap.new(1_000), threads = [Thread {}]
  cell = heap.allocate(references: 1)
  heap.store(cell, 2 * 7 + 1)
  threads[0].push_frame([cell, 2 * 42 + 1], 0x10)

  heap.collect(builder.build(), edit threads)
  stack = threads[0].stack
  Console.print("{heap.load(stack[0]) >> 1} {stack[1] >> 1} {heap.used_words()}")  // 7 42 2
}
```

- An object's address plus 1 is a small integer too, and doesn't follow the object. List such a pointer in `derived`, where it follows its base whether it's odd or even. One that's derived from a small integer isn't changed.
- `find_roots` and `update_roots` know nothing of this mark, since your collector may have its own. They treat an odd word like any other base, so have your `move` return a small integer as it is.

## From compiler to runtime
A compiler describes a module's calls by their offsets, and saves that table with the module's code. The runtime loads it wherever the code is placed, and removes its calls when it unloads the code.

This runtime builds a table only just before a collection, and only if something has changed, because every `build` takes time for all the calls.

```stet
import gc/rootmaps { CopyingHeap, Frame, Table, TableBuilder, Thread }

// The compiler writes these bytes into the plugin's file.
fn compile_plugin() -> List<u8> {
  var builder = TableBuilder.new()
  builder.add(0x10, Frame { size: 1, references: [:slot(0)] })
  builder.add(0x24, Frame { size: 2 })
  builder.build().save()
}

// The runtime keeps one builder for all its modules. Loading and unloading don't build a table.
type Runtime {
  builder: TableBuilder = TableBuilder.new(),
  table: Table = TableBuilder.new().build(),
  has_changed: Bool = false,
  heap: CopyingHeap = CopyingHeap.new(1_000),
  threads: List<Thread> = [Thread {}],
}

fn Runtime.load(edit self, saved: [u8], base: u64) {
  @builder.load(saved, base)
  @has_changed = true
}

fn Runtime.unload(edit self, base: u64, code_size: u64) {
  if @builder.remove(base, base + code_size - 1) > 0 { @has_changed = true }
}

fn Runtime.collect(edit self) {
  if @has_changed {
    @table = @builder.build()
    @has_changed = false
  }

  @heap.collect(@table, edit @threads)
}

fn main() {
  base: u64 = 0x7f00_0000_0000
  var runtime = Runtime {}
  runtime.load(compile_plugin(), base)

  object = runtime.heap.allocate(numbers: 1)
  runtime.heap.store(object, 42)
  runtime.threads[0].push_frame([object], base + 0x10)
  runtime.collect()
  Console.print("{runtime.heap.load(runtime.threads[0].stack[0])}")  // 42

  // Once no thread is in the plugin, the runtime can forget it.
  runtime.threads[0].stack.clear()
  runtime.unload(base, 0x1000)
  runtime.collect()
  Console.print("{runtime.table.has(base + 0x10)}")  // false
}
```

A `BadLoad` is the first of these that applies:

| `BadLoad` | Why |
|-|-|
| `:no_mark`, `:unknown_version(n)` | The bytes aren't a saved table that this version can read. |
| `:damaged` | They were cut short, added to or changed, or they break the layout below, hold an unsound frame or give an address twice. |
| `:too_high` | A call would land above 2^64 - 1. |
| `:described_twice(address)` | This is the lowest address that already has a different description. |

## The saved bytes
This is version 1, which later versions will still load.

| Bytes | What they hold |
|-|-|
| 4 | The mark, `RMAP` in ASCII. |
| 1 | The version, 1. |
| 8 | How many bytes there are in all, from the mark to the checksum, lowest byte first. |
| any | The lists below. |
| 4 | The CRC-32 of all the bytes before it, lowest byte first. It's the CRC of zlib, gzip and PNG, and shows accidents but not forgery. |

A list is a count, and then that many numbers. Counts and numbers are unsigned LEB128: seven bits to a byte, lowest first, with the top bit set in every byte but the last. Each is below 2^64, and takes at most 10 bytes. The first two lists have a number for each call, in rising order of address:

1. Its address, less that of the call before it. The first is just the address, and only it may be 0.
2. Which frame it has, counting from 0.

The rest are the frames, with four lists for each. In these, slot n is written as the location 2n, and register n as 2n + 1.

1. The frame's size. Then a mask below 2^16, in which bit n is set if register n is saved. Then the slot of each of those registers, from the lowest register up.
2. For each other saved register, its number and then its slot.
3. The location of each reference.
4. For each derived pointer, its location and then its base's.

`save` writes each number in as few bytes as it can, and each different frame once, in the order that the calls first use them. It gives registers 0 to 15 in the mask. It sorts the other three lists by register, location and pointer, without repeats or a reference that's derived from itself. Your tool needn't do any of that. It may even repeat a frame, or write one that no call uses. Such a frame isn't kept, but it still has to be sound.

This is a table with one call, at 0x40, whose frame has 1 slot and a reference in register 3:

    52 4d 41 50  01  1c 00 00 00 00 00 00 00  01 40  01 00  02 01 00  00  01 07  00  98 68 91 13

## Size and speed
Equal descriptions are stored once, at 7 bytes and about one more for each location. A lookup reads two places in memory, however many calls there are. On four cores, a table of 210,000 calls takes 3.8 MB and 90 ms to make, and collecting 201 threads and 50,000 objects takes about 5 ms. bench/README.md has more times, and says how to measure them.

A large collection uses several cores, and gives the same answers on any number of them. Your `move` is always called on your own core, in the order of `find_roots`.

## Limits
**Mistakes that nothing catches**
- If your `move` gives one base two answers, nothing fails, and a derived pointer loses its distance.
- Every heap starts at the same address, so one can't tell another's references from its own.

**Memory**
- A collection keeps a list of the roots while it runs, and the heap keeps room for a second copy of its live objects. Set `STET_CORES=1` to use one core, which takes less memory.
- On several cores, memory can creep up over many collections, so leave room for that if you set a memory limit. One program whose live objects kept changing in number and size stayed at 28 MB on one core. On four, it took 30 MB after 100 collections, 59 MB after 100,000 and 69 MB after 800,000. The rise slows, but no bound is known.

**Time**
- A frame is slower to walk if it has over 239 slots, or names a register beyond the first 16.
- A `build` takes time for every call in the builder, however few have changed. Building after each of 10,000 small loads takes about 20 s, where building after every hundredth takes 0.2 s.
- Loading modules of 1,000 calls or more and building once takes about as long as adding their calls singly and building, or less, in any order. Modules of 100 calls take hardly longer than that, those of 10 about 1.3 times as long, and those of one call twice as long or a little more.
- Removing is quick on average, but a single `remove` may pause. It first puts in order the calls that have come since the last one, and now and then it drops the descriptions that are no longer used. With 400,000 new calls, that takes about 25 ms, or 160 ms if each has a description of its own.
- After a removal, a `build` takes longer, since it has to find which descriptions are still used. Adding single calls at random among the older ones takes up to about two and a half times as long as before, and loading small modules there up to about twice as long.
- `build` doesn't stay quick for addresses that were worked out against the table's hash. 20,000 of those took 1.5 to 3 s, where ordinary ones take 2 ms, and that's no upper bound. A compiler wouldn't produce them, but a module that you don't trust could. Its `load` is still quick, but each `build` may be slow until it's removed.

## What's proved
These rules hold for input of any size, on any number of cores. They trust your descriptions, so a reference that you leave out isn't updated and keeps nothing alive. They don't rule out a panic or an endless loop unless they say so, and none covers running out of memory.

**Tables and modules**
- A table finds each call that was added or loaded and not removed, with a description that means the same as the one that was given. It finds no other address, and `has` can't panic.
- `add` accepts a new address exactly when its frame is sound, and `remove` takes exactly its range. No add or load replaces a description, and a refused one changes nothing.
- `save` writes the table's calls and no others, in the layout above. Loading them puts each at exactly the base plus its address, and succeeds if all of those are free and below 2^64.
- `load` refuses bytes as unreadable or damaged exactly when they break the layout or hold an unsound frame, so every frame in a table is sound. Otherwise it refuses them as too high exactly when a call would land above 2^64 - 1. Bytes that were cut short, were added to or had any one byte changed always break the layout. No bytes can make it panic or loop for ever while it reads them.
- If a load is refused for a clash, one of its calls would land on the address that it names, that address is taken, and no lower one clashes.

**Roots**
- `find_roots` and `update_roots` succeed exactly when every stack is sound: it's made of whole frames with known return addresses, which name only registers that the thread has, and agree about those that they share.
- `find_roots` lists each reference and derived pointer once, even in a register that a callee saved. It leaves out those whose base is null, and lists no other word.
- `update_roots` asks once for each root's new base, in that order. Each root ends up as far from its new base as it was from its old one, and no other word changes. If it fails, it has asked nothing and changed nothing. This is only proved for the `move` functions that this project passes to it, and not for yours.

**The heap**
- `allocate` adds an object of zeros at an even address, exactly when it fits the capacity. `load` and `store` accept exactly the objects' fields, and a reference field takes exactly null, a small integer or an object. None of these changes another field, and a failed one changes nothing. No address can make `load`, `store` or `has_object` panic.
- `collect` succeeds exactly when every stack is sound, and each global and each reference in a frame is null, a small integer or an object. If it fails, nothing has changed.
- After `collect`, each reference and global that led to an object leads to its new address. All that they can reach has kept its contents, objects that were distinct still are, and no other object is left. No old address ever leads to an object or a field of that heap again.
- Each derived pointer keeps its exact distance from its base. A small integer never changes if it's in a frame's `references`, a global or an object that survives. Nor does a word of a thread that no frame lists as a reference or a derived pointer.
- The step in which `collect` moves the objects and the roots can't fail or panic, and nor can the one in which `update_roots` stores the roots. Each comes last, so a panic comes before anything has moved. That order is plain from the code, but no claim says it.

## What's only tested
A few things are checked on every call, and a failed check panics. Those are that the perfect hash table gives each address its own entry, that the heap hasn't used up all 2^64 addresses, and most indexes and sums. The rest is left to tests:

- Those checks pass, for sound and damaged input alike, and every call ends. That includes a load's steps after it has read its bytes.
- Equal descriptions are stored once, and a call may be added or loaded again with the same one. So a load only clashes where two descriptions really differ.
- `call_count`, `description_count`, `byte_size` and the count that `remove` returns are right.
- The same calls always save to the same bytes, and those are as few as NOTES.md says.
- A table keeps no description that only removed calls had, and a builder doesn't keep growing. A load's time and memory are in proportion to its bytes, and a removal's time to its calls.
- Each time that `update_roots` asks for a base, it calls `move` exactly once.
- A description's lists, the roots and the new addresses come in a fixed order. A failure names the first fault, and never a small integer.

That a lookup takes no more steps in a larger table is neither proved nor tested. `has` has no loop, and a benchmark times it.

The tests give random programs, both sound and damaged, to the package and to plain models of it, and compare every answer. They also load bytes that version 1 saved, collect a million frames on real cores, measure time and memory as modules come and go, and run the examples above.
