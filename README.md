# rootmaps
Precise stack root maps, for compilers that want a moving collector. You describe each function's frame at each call. The package packs the descriptions into one small table, walks simulated stacks with it, and updates every root as objects move, using its copying collector or yours. A table can be saved, and loaded at any address.

Add it to a program with `stet add DIR gc/rootmaps`, where DIR is this folder.

```stet
import gc/rootmaps { CopyingHeap, Derived, Frame, TableBuilder, Thread }

fn main() {
  // At the call that returns to 0x401000, slot 0 is a reference, slot 1 was computed from it, and
  // slot 2 is a plain number.
  var builder = TableBuilder.new()
  builder.add(0x40_1000, Frame {
    size: 3,
    references: [:slot(0)],
    derived: [Derived { pointer: :slot(1), base: :slot(0) }],
  })

  table = builder.build()

  var heap = CopyingHeap.new(1_000), threads = [Thread {}]
  array = heap.allocate(numbers: 4)
  heap.store(array, 42)
  threads[0].push_frame([array, array + 800, array], 0x40_1000)

  heap.collect(table, edit threads)
  stack = threads[0].stack
  Console.print("{stack[0] != array} {heap.load(stack[0])}")  // true 42: the array has moved.
  Console.print("{stack[1] - stack[0]} {stack[2] == array}")  // 800 true
}
```

demo/main.stet adds a saved register and an unknown return address. Build it with `stet build demo/main.stet -o tmp/demo`.

## From compiler to runtime
A compiler describes a module's calls by their offsets, and saves that table with the module's code. The runtime loads it wherever the code is placed, and removes its calls when it unloads the code.

**Build only when you need a table,** such as just before a collection, and only if something has changed. A `build` takes time for every call in the builder, however few have changed. So building after each of 10,000 small loads takes about 20 s, where building after every hundredth takes 0.2 s.

```stet
import gc/rootmaps { CopyingHeap, Frame, Table, TableBuilder, Thread }

// The compiler writes these bytes into the plugin's file.
fn compile_plugin() -> List<u8> {
  var builder = TableBuilder.new()
  builder.add(0x10, Frame { size: 1, references: [:slot(0)] })
  builder.add(0x24, Frame { size: 2 })
  builder.build().save()
}

// The runtime keeps one builder for all its modules. Loading and unloading don't build a table.
type Runtime {
  builder: TableBuilder = TableBuilder.new(),
  table: Table = TableBuilder.new().build(),
  has_changed: Bool = false,
  heap: CopyingHeap = CopyingHeap.new(1_000),
  threads: List<Thread> = [Thread {}],
}

fn Runtime.load(edit self, saved: [u8], base: u64) {
  @builder.load(saved, base)
  @has_changed = true
}

fn Runtime.unload(edit self, base: u64, code_size: u64) {
  if @builder.remove(base, base + code_size - 1) > 0 { @has_changed = true }
}

fn Runtime.collect(edit self) {
  if @has_changed {
    @table = @builder.build()
    @has_changed = false
  }

  @heap.collect(@table, edit @threads)
}

fn main() {
  base: u64 = 0x7f00_0000_0000
  var runtime = Runtime {}
  runtime.load(compile_plugin(), base)

  object = runtime.heap.allocate(numbers: 1)
  runtime.heap.store(object, 42)
  runtime.threads[0].push_frame([object], base + 0x10)
  runtime.collect()
  Console.print("{runtime.heap.load(runtime.threads[0].stack[0])}")  // 42

  // Once no thread is in the plugin, the runtime can forget it.
  runtime.threads[0].stack.clear()
  runtime.unload(base, 0x1000)
  runtime.collect()
  Console.print("{runtime.table.has(base + 0x10)}")  // false
}
```

## Frames and stacks
A `Thread` is its `registers` and its `stack`, which are lists of 64-bit words. The stack grows at its end. Each frame is its slots, followed by the return address of the call that it's making, so the last word is where the call to the collector returns.

A `Frame` says what one function holds during one call. A location is `:slot(n)` or `:register(n)`, and whatever isn't listed is a plain number.

| Field | What it says |
|-|-|
| `size` | How many slots the frame has, not counting the return address. |
| `references` | These locations hold an object's address, 0 for null, or a small integer. |
| `derived` | `Derived { pointer, base }`: `pointer` was computed from the reference in `base`, and may be outside the object. |
| `saved` | `Saved { register, slot }`: the function has put its caller's value of that register in that slot. |

A function doesn't need to know what its caller had in a saved register. If the caller lists `:register(3)`, the walk finds that value in the slot of the nearest callee that saved it, or in the register itself if none did. So a function that overwrites a register has to say where it saved it. Otherwise it shares that value with its caller, and the value is updated if either of them lists it.

## Calls
| Call | What it does |
|-|-|
| `builder.add(return_address, frame)` | Describes a call. It fails with `BadCall` if the frame is unsound, or the address already has a different one. |
| `builder.load(bytes, base)` | Adds each call of a saved table, at `base` plus its address. An address that already has the same description is still one call. It fails with `BadLoad`, and then nothing has changed. |
| `builder.remove(first, last)` | Removes every call from one address to another, both included, and returns how many. |
| `builder.build()` | Returns the `Table`, which never changes. It only has the descriptions that its calls use. It takes time for every call in the builder. |
| `table.has(address)`, `table.describe(address)` | Look up a return address. |
| `table.call_count()`, `table.description_count`, `table.byte_size()` | Say how much was shared. |
| `table.save()` | Returns the table as bytes, which depend only on which addresses have which descriptions. |
| `CopyingHeap.new(capacity)` | Makes a heap of at most that many words. An object takes one more word than it has fields. |
| `heap.allocate(references, numbers)` | Returns a new object's address. Field `i` is at that plus `8 * i`, and its references come first. It fails with `HeapFull`, and then you can collect and try again. |
| `heap.load(address)`, `heap.store(address, word)` | Read and write a field. They fail with `BadAccess` for any other address, or for a reference that isn't null, a small integer or an object. |
| `heap.globals` | A list of your references that aren't in any thread. |
| `heap.collect(table, edit threads)` | Moves all that can be reached, and frees the rest. Pass every thread. It fails with `BadStack` or `BadReference`. |
| `rootmaps.find_roots(table, threads)` | Lists each root's thread, place and base, and changes nothing. |
| `rootmaps.update_roots(table, edit threads, move)` | Updates the roots for a collector of your own. `move` is given a root's old base, and returns the new one. Several roots may share an object, so it has to remember what it has moved. If it gives one base two answers, nothing fails, and a derived pointer loses its distance. |

A `BadLoad` is the first of these that applies:

| `BadLoad` | Why |
|-|-|
| `:no_mark`, `:unknown_version(n)` | The bytes aren't a saved table that this version can read. |
| `:damaged` | They were cut short, added to or changed, or they break the layout below, hold an unsound frame or give an address twice. |
| `:too_high` | A call would land above 2^64 - 1. |
| `:described_twice(address)` | This is the lowest address that already has a different description. |

`CopyingHeap` moves every live object in every collection, and never uses an address twice. So if a description leaves out a reference, its next use fails, and doesn't read some other object. But every heap starts at the same address, so one can't tell another's references from its own.

## Small integers
Objects are never at odd addresses, so `CopyingHeap` takes any odd word in a reference as a small integer. Store n as 2n + 1, in a reference field, a global, or a slot or register that a frame lists in `references`, saved or not. There's nothing to switch on. A collection leaves the word exactly as it is, and it keeps no object alive and takes no room.

```stet
import gc/rootmaps { CopyingHeap, Frame, TableBuilder, Thread }

fn main() {
  // The compiler can't tell which these slots will hold, so it lists both as references.
  var builder = TableBuilder.new()
  builder.add(0x10, Frame { size: 2, references: [:slot(0), :slot(1)] })

  var heap = CopyingHeap.new(1_000), threads = [Thread {}]
  cell = heap.allocate(references: 1)
  heap.store(cell, 2 * 7 + 1)
  threads[0].push_frame([cell, 2 * 42 + 1], 0x10)

  heap.collect(builder.build(), edit threads)
  stack = threads[0].stack
  Console.print("{heap.load(stack[0]) >> 1} {stack[1] >> 1} {heap.used_words()}")  // 7 42 2
}
```

- An object's address plus 1 is a small integer too, and doesn't follow the object. List such a pointer in `derived`, where it follows its base whether it's odd or even. One that's derived from a small integer isn't changed.
- `find_roots` and `update_roots` know nothing of this mark, since your collector may have its own. They treat an odd word like any other base, so have your `move` return a small integer as it is.

## The saved bytes
This is version 1, which later versions will still load.

| Bytes | What they hold |
|-|-|
| 4 | The mark, `RMAP` in ASCII. |
| 1 | The version, 1. |
| 8 | How many bytes there are in all, from the mark to the checksum, lowest byte first. |
| any | The lists below. |
| 4 | The CRC-32 of all the bytes before it, lowest byte first. It's the CRC of zlib, gzip and PNG, and shows accidents but not forgery. |

A list is a count, and then that many numbers. Counts and numbers are unsigned LEB128: seven bits to a byte, lowest first, with the top bit set in every byte but the last. Each is below 2^64, and takes at most 10 bytes. The first two lists have a number for each call, in rising order of address:

1. Its address, less that of the call before it. The first is just the address, and only it may be 0.
2. Which frame it has, counting from 0.

The rest are the frames, with four lists for each. In these, slot n is written as the location 2n, and register n as 2n + 1.

1. The frame's size. Then a mask below 2^16, in which bit n is set if register n is saved. Then the slot of each of those registers, from the lowest register up.
2. For each other saved register, its number and then its slot.
3. The location of each reference.
4. For each derived pointer, its location and then its base's.

`save` writes each number in as few bytes as it can, and each different frame once, in the order that the calls first use them. It gives registers 0 to 15 in the mask. It sorts the other three lists by register, location and pointer, without repeats or a reference that's derived from itself. Your tool needn't do any of that, and a frame that's repeated or that no call uses isn't kept. But every frame has to be sound, even one that no call uses.

This is a table with one call, at 0x40, whose frame has 1 slot and a reference in register 3:

    52 4d 41 50  01  1c 00 00 00 00 00 00 00  01 40  01 00  02 01 00  00  01 07  00  98 68 91 13

## Size and speed
Equal descriptions are stored once, at 7 bytes and about one more for each location. Return addresses go in a perfect hash table, so a lookup reads two places in memory however many calls there are. A frame is quickest to walk if it has up to 239 slots, and names only the first 16 registers.

A large collection uses several cores, and gives the same answers on any number of them. Your `move` is always called on your own core, in the order of `find_roots`. Set `STET_CORES=1` to use one core, which takes less memory. A collection keeps a list of the roots while it runs, and the heap keeps room for a second copy of its live objects.

**On several cores, memory can creep up over many collections,** so leave room for that if you set a memory limit. One program replaced its globals before each collection by 4,096 to 64,095 new objects of 0 to 2 numbers, but gave one of them, at random, 500,000. On one core it stayed at 28 MB through 100,000 collections. On four, its peak was 30 MB after 100 collections, 59 MB after 100,000 and 69 MB after 800,000. The rise slows, but no bound is known.

To measure it, run `stet build bench/collecting.stet -o tmp/collecting && tmp/collecting 200`. That builds a table of 210,000 calls and looks up a million addresses. Then it collects 201 threads and 50,000 live objects, 200 times with `CopyingHeap` and 200 times with a collector of its own. On one machine with four cores:

| Job | Time |
|-|-|
| Adding the calls and building the table, which has 3.8 MB | 90 ms |
| `has` | 35 ns |
| `describe` | 250 ns |
| `collect` | 4.6 ms |
| `update_roots`, with all of the caller's collector | 6.7 ms |
| The whole run | 3.9 s, in 41 MB |
| The whole run on one core | 5.6 s, in 32 MB |

`tmp/collecting 200000 tiny` times a stack of five frames, which `collect` handles in 2 us. `tmp/collecting 100 unusual` times large frames and objects, and bench/deep_stack.stet one very deep stack.

bench/modules.stet times 200 modules of 1,000 calls. Loading them and building takes about 25 ms if they have 9,000 descriptions, and 65 ms if they have 160,000. For modules of 1,000 calls or more, in any order, that's about as long as adding the calls singly and building, or less. Saving the whole table takes 15 to 55 ms.

Smaller modules cost more to load than to add singly, since each load has some work of its own. Loading modules of one call and building takes about twice as long as adding their calls and building, or a little more: about 100 ms against 48 ms for the benchmark's 200,000. Modules of 10 calls take about 1.3 times as long, and those of 100 hardly longer.

Averaged over many removals, one takes time for the calls that it removes, and hardly more because many others stay. Unloading 40,000 modules of 10 calls one at a time takes 30 to 90 ms in all, in any order. A single `remove` may take longer, since it first puts in order the calls that have come since the last one, and now and then it drops the descriptions that are no longer used. With 400,000 new calls, that takes about 25 ms, or 160 ms if each has a description of its own. After a removal, a `build` also has to find which descriptions are still used, so it takes longer. So does adding single calls at random among the older ones, by up to about two and a half times.

`build` doesn't stay quick for addresses that were worked out against the table's hash. 20,000 of those took 1.5 to 3 s, where ordinary ones take 2 ms, and that's no upper bound. A compiler wouldn't produce them, but a module that you don't trust could have them. Its `load` is still quick, and it's each `build` while the builder has its calls that may be slow.

## What's proved
These rules hold for input of any size, on any number of cores. They share three gaps:
- A rule doesn't say that a call won't panic or run for ever, unless it mentions that. None covers running out of memory.
- The rules trust your descriptions. A reference that you leave out isn't updated, and keeps nothing alive.
- The rules about `update_roots` are only proved for the `move` functions that this project passes to it, and not for yours.

core/frames.stet defines a sound frame, core/stacks.stet says what a table means for a stack, core/proofs/modules.stet says what saved bytes mean, and core/rules.stet has the other terms that the claims use.

**The table**
- `add` accepts a new address exactly when its frame is sound. It never loses or replaces a call's description, and a failed `add` changes nothing.
- `has` and `describe` find each address that was added or loaded and hasn't been removed, with a description that means the same as the one that was given. They find no other address, and `has` can't panic.

**Modules**
- `save` writes the table's calls and no others, in the layout above.
- Loading those bytes puts each call at exactly the base plus its address, with a description that means the same. It succeeds if every call lands on a free address below 2^64.
- `load` refuses bytes for their mark, their version or damage exactly when they break the layout or hold an unsound frame. Otherwise it refuses them as too high exactly when a call would land above 2^64 - 1. Bytes that were cut short, were added to or had any one byte changed always break the layout.
- A load never loses or replaces a description, and adds only the module's calls. A refused one changes nothing, and every frame in a table is sound.
- If a load fails with `:described_twice(address)`, one of its calls would land there, that address is taken, and no lower one clashes. That the two descriptions really differ is only tested.
- No bytes can make `load` panic or loop for ever while it reads them and looks for damage. For the later steps, which add the base, look for clashes and put the calls in the builder, that's only tested.
- After `remove`, the addresses in its range have no description, and every other has the one that it had.

**The roots**
- `find_roots` and `update_roots` succeed exactly when every stack is sound: it's made of whole frames with known return addresses, which name only registers that the thread has, and agree about those that they share.
- `find_roots` lists each reference and derived pointer once, with its base, even if it's in a register that a callee saved. A reference is its own base. It leaves out those whose base is null, and lists no other word.
- `update_roots` asks for a new base once for each of those roots, in that order. That each question is exactly one call of `move` is only tested.
- Each root ends up as far from its new base as it was from its old one, and no other word changes. If `update_roots` fails, it has asked nothing and changed no thread.

**The heap**
- `allocate` fails exactly when the object doesn't fit, and otherwise adds an object of zeros. No object is at an odd address, and the objects never take more words than the heap's capacity.
- `load` and `store` accept exactly the objects' fields, and a reference field takes exactly null, a small integer or an object.
- Neither `allocate` nor `store` changes any other field, and a failed one changes nothing.
- No address can make `load`, `store` or `has_object` panic.

**A collection**
- `collect` succeeds exactly when every stack is sound, and each global and each reference in a frame is null, a small integer or an object. A derived pointer may hold any word. If it fails, the heap and the threads are exactly as they were.
- After `collect`, each reference and global that led to an object leads to its new address. All that they can reach has kept its contents, and objects that were distinct still are. No other object is left, so a small integer keeps none alive.
- Each derived pointer keeps its exact distance from its base. So an odd word that a frame lists in `derived` moves with its base, and isn't kept as a small integer.
- A small integer never changes if it's in a frame's `references`, a global or a field of an object that survives. Nor does a pointer that's derived from one.
- A word of a thread never changes unless some frame lists it as a reference or a derived pointer.
- An address that an object or a field had before a collection never leads to either again in that heap.

**No collection is left half done**
- The step in which `collect` moves the objects and the roots can't fail or panic, and nor can the one in which `update_roots` stores the roots.
- Each is its function's last step, and the only one that changes an object, a global or a thread. So a panic in your `move`, or in one of the checks below, comes before anything has moved. That order is plain from the code, but no claim says it.

## What's checked at run time
A call panics if one of these fails.
- That no two addresses share an entry of the perfect hash table. The search for it isn't proved, so `build` checks its answer every time.
- Most indexes and sums in adding, loading and removing calls, building and saving a table, reading a description, walking the stacks and finding what can be reached.
- That the heap hasn't used up all 2^64 addresses.

## What's only tested
- That those checks pass, for sound and damaged stacks alike, and that every call ends.
- That equal descriptions are stored once, and that a call may be added or loaded again with the same one. So are `call_count`, `description_count`, `byte_size` and the count that `remove` returns.
- That the same calls always save to the same bytes, and how many bytes those are.
- That a table keeps no description that only removed calls had, that a builder doesn't keep growing, and that a load's time and memory are in proportion to its bytes.
- That removing takes time about in proportion to the calls that are removed.
- The order of a description's lists, of the roots and of the new addresses, and which fault a failure names, including that it's never a small integer.

That a lookup takes no more steps in a larger table is neither proved nor tested. `has` has no loop, and bench/collecting.stet times it.

tests/comparing.tests gives sound and damaged programs to the package and to the plain walk and heap in tests/plain.tests, and compares every answer. tests/machine.tests checks collections by running random programs on a simulated machine, against a model that never walks a stack. test/large.stet runs the benchmark on real cores, and also a million frames, a frame of a million slots, 100,000 threads, and unknown return addresses among numbers that look like known ones. tests/modules.tests compares a builder with a plain Map as modules come and go, and keeps bytes that version 1 saved. test/modules.stet measures memory as a million modules come and go, and loads large and awkward bytes. test/unloading.stet times removals among 400,000 calls, in many orders. tests/small_integers.tests puts small integers in each place that takes one, and test/small_integers.stet collects 200,000 frames of them, on several cores and on one. test/importing.sh runs the examples above in a program of their own.
