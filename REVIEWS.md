# Reviews
The owner has since settled all nine points below. README.md and NOTES.md say what holds now.

## 2027-01-07, after small integers
I found no bug.

### What I tried
All of it ran in built programs that import the package.
- About 6,000 collections of random programs, on 1, 3 and 4 cores, each compared word for word with tests/plain.tests, along with `find_roots` and `update_roots`. They had stacks of up to 200,000 words, up to 3,000 threads, 0 to 256 registers, frames on both sides of 239 slots, numbers that are return addresses, small integers next to objects, and damaged stacks.
- 60,000 loads, removals and saves, compared with a reader and writer that I wrote separately, in Python. The modules had repeats, padded numbers, unused frames, clashes, addresses near 2^64, and damage under a right checksum.
- Times for `build` with strides at every power of two and with 30 million calls, and for `collect` with 5 million frames, lists and levels of 5 million objects, an object of 50 million fields, and 3 million threads. None was out of proportion.
- Four tasks collecting their own heaps with one table, and a release of a program that passes its own `move`.

### For the owner to decide
README.md or NOTES.md names each of these but the last, so I don't count them as bugs. The worst is first.

1. **Unloading many small modules takes minutes.** Load 40,000 modules of 10 calls, 2^16 bytes apart, in falling or shuffled order, as a JIT might with a module for each function. Removing each as one range, as README.md advises, took 95 to 116 s in all, or 7 s if they were loaded in rising order. 20,000 modules took 18 to 20 s, and loading those and building takes under 0.1 s. Should a `remove` take time only for the calls that it removes?
2. **A small integer in a derived location is changed.** With slot 1 derived from slot 0, the stack [X, 85, 0x10] collects to [X + 16, 101, 0x10], so 42 becomes 50 with no warning. The ticket says that a small integer may be in "any slot or register that a frame describes", and NOTES.md lets rule 3 outrank that. The two can't both hold, and I'd keep it as it is.
3. **Two small integers can stop a collection.** Describe 0x20 as one slot, a reference, with register 0 derived from it and not saved. The stack [5, 0x20, 7, 0x20], with the registers [9], is refused as a conflict, though nothing in it would move.
4. **Crafted addresses can cost more than README.md's figure,** which it says is no upper bound. With three colliding addresses for each seed in turn, a module of 20,000 calls (171 KB) took 11 s to load, build and save, and one of 100,000 (800 KB) took 124 s. You've already ruled that this needn't be quick.
5. **Four mistakes of a caller's give wrong answers with no warning.** I saw each, and you've already kept each as a rule. A reference that's given to the wrong heap reads that heap's object. An object that only the outermost frame's saved register refers to is freed. A caller's number moves if a callee lists its register without saving it. A `move` that gives one base two answers took a derived pointer from 8 bytes away to 1,008.
6. **Tiny modules load more slowly than their calls are added.** NOTES.md says that loading takes about as long or less, whatever the modules' size. 200,000 modules of one call took 110 to 150 ms, against 40 to 60 ms, and modules of 10 calls about 1.6 times as long. At the ticket's 1,000 calls, loading is the quicker. Should the rule name a size?

## 2027-01-07, a second look
I found no bug. The review above tried single collections, so I tried long lives and other builds.

### What I tried
All of it ran in programs that import the package.
- About 1,000 random lives of one builder and one heap, with 10,000 collections in all, compared with a model that I wrote in Python. They mixed adding, removing, saving and loading with full heaps, refused stores, stale addresses and refused collections, and went on after each. They had up to 1,000 registers, objects with no fields and return addresses of 0 and 2^64 - 1. Every word, and the text of every refused access or collection, agreed.
- Most of those lives again, as plain, `--dev` and `--min` builds with `STET_CORES` at 1, 2, 4 and 64, as Wasm, and from six Python threads at once. 200 also ran as JavaScript.
- Collections inside a parallel loop and inside `tasks.isolated`, and a `move` that sleeps and calls `update_roots` itself.
- A frame of 2.2 billion slots, saved, loaded and collected. Stacks of 2^32 words or more have code of their own, which I couldn't try, since this machine refused the memory.
- A builder's memory over 200,000 modules that come and go at random, and the speed of a builder and a heap that had once been huge.
- `build` for 3,000 grids of addresses, and NOTES.md's bound on a saved table's size, with frames chosen to break it.

### For the owner to decide
These are new, and the six points above are still open. None breaks a rule that's written down. The worst is first.

1. **Building after every load takes time by the square of the modules.** README.md's example says that a runtime "builds again when they change", and a JIT has to before it can collect in new code. With modules of 10 calls, 2^16 bytes apart and rising, 4,000 took 4 to 7 s in all, and 10,000 took 30 to 50 s. The ticket only asks for speed when building once. Should a `build` take time only for what has changed, or should README.md advise building just before a collection?
2. **On several cores, memory creeps up over many collections.** Before each, replace the globals by 4,096 to 64,095 new objects of 0 to 2 numbers, but give one, at random, 500,000. On four cores the process's peak was 31 MB after 100 collections, 48 MB after 10,000, 62 MB after 50,000 and 68 MB after 110,000. It rose ever more slowly, but I didn't see it stop. On one core it stayed at 31 MB from 20,000 to 40,000. README.md only says that one core takes less. Should a heap's memory have a bound?
3. **Registers that only the innermost frame lists slow a deep stack.** Take 3 million frames, each with a reference and a pointer derived from it, under one frame that lists some registers as references. On four cores, `collect` took 0.12 s with no registers, 0.28 s with 32 and 1.3 s with 256. I'd leave it, since few machines have so many.
