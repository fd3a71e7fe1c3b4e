# Reviews

## 2027-01-07, after small integers
I found no bug.

### What I tried
All of it ran in built programs that import the package.
- About 6,000 collections of random programs, on 1, 3 and 4 cores, each compared word for word with tests/plain.tests, along with `find_roots` and `update_roots`. They had stacks of up to 200,000 words, up to 3,000 threads, 0 to 256 registers, frames on both sides of 239 slots, numbers that are return addresses, small integers next to objects, and damaged stacks.
- 60,000 loads, removals and saves, compared with a reader and writer that I wrote separately, in Python. The modules had repeats, padded numbers, unused frames, clashes, addresses near 2^64, and damage under a right checksum.
- Times for `build` with strides at every power of two and with 30 million calls, and for `collect` with 5 million frames, lists and levels of 5 million objects, an object of 50 million fields, and 3 million threads. None was out of proportion.
- Four tasks collecting their own heaps with one table, and a release of a program that passes its own `move`.

### For the owner to decide
README.md or NOTES.md names each of these but the last, so I don't count them as bugs. The worst is first.

1. **Unloading many small modules takes minutes.** Load 40,000 modules of 10 calls, 2^16 bytes apart, in falling or shuffled order, as a JIT might with a module for each function. Removing each as one range, as README.md advises, took 95 to 116 s in all, or 7 s if they were loaded in rising order. 20,000 modules took 18 to 20 s, and loading those and building takes under 0.1 s. Should a `remove` take time only for the calls that it removes?
2. **A small integer in a derived location is changed.** With slot 1 derived from slot 0, the stack [X, 85, 0x10] collects to [X + 16, 101, 0x10], so 42 becomes 50 with no warning. The ticket says that a small integer may be in "any slot or register that a frame describes", and NOTES.md lets rule 3 outrank that. The two can't both hold, and I'd keep it as it is.
3. **Two small integers can stop a collection.** Describe 0x20 as one slot, a reference, with register 0 derived from it and not saved. The stack [5, 0x20, 7, 0x20], with the registers [9], is refused as a conflict, though nothing in it would move.
4. **Crafted addresses can cost more than README.md's figure,** which it says is no upper bound. With three colliding addresses for each seed in turn, a module of 20,000 calls (171 KB) took 11 s to load, build and save, and one of 100,000 (800 KB) took 124 s. You've already ruled that this needn't be quick.
5. **Four mistakes of a caller's give wrong answers with no warning.** I saw each, and you've already kept each as a rule. A reference that's given to the wrong heap reads that heap's object. An object that only the outermost frame's saved register refers to is freed. A caller's number moves if a callee lists its register without saving it. A `move` that gives one base two answers took a derived pointer from 8 bytes away to 1,008.
6. **Tiny modules load more slowly than their calls are added.** NOTES.md says that loading takes about as long or less, whatever the modules' size. 200,000 modules of one call took 110 to 150 ms, against 40 to 60 ms, and modules of 10 calls about 1.6 times as long. At the ticket's 1,000 calls, loading is the quicker. Should the rule name a size?
