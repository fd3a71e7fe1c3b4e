# Notes

## Open questions about the spec
None.

## Rules that must always hold
Comments in the code cite these by number.

1. A return address finds exactly the description that I added or loaded for it, until I remove it, and any other address finds none. A loaded call is at exactly its base plus its saved address. Loading and removing change no other call, and no table that was built earlier.
2. Every object that a reference of mine can reach survives a collection with the same contents, whatever small integers lie around it. The reference still leads to it, even if a callee saved it from a register.
3. A derived pointer keeps its exact distance from its base, even when it points outside the object.
4. A slot or a register that holds a plain number never changes, even if it looks like an address.
5. Each root is updated once, however many times it's described.
6. A collection is never left half done. If it fails or panics, nothing has moved, and it always fails if any stack has an unknown return address.
7. A description that repeats is stored once, and finding one doesn't take more steps as the program grows, however many modules come and go.
8. A collection never changes a small integer, and never takes one for an object, however close it is to an object's address.
9. A heap never uses an address again, so a stale reference can't read another object.
10. A refused load changes nothing. No bytes can put an unsound frame in a table, or make a load panic, hang, or take memory out of proportion to their length.
11. A table's bytes depend only on which addresses have which descriptions, and bytes that any version saved load in every later one.
12. A table keeps no description that only removed calls had, and a builder that loads and unloads modules without end doesn't keep growing.
13. Averaged over many removals, in any order, one takes time about in proportion to the calls that it removes, and hardly more because many others stay. That holds whether they were loaded or added singly, and for a range that holds none.

## Other rules
These are the ones that neither SPEC.md nor README.md gives.

- A frame is unsound if it names a slot outside itself, gives a location two roles, saves a register in two slots, or has a base that it doesn't list as a reference. So a pointer that's computed from a derived pointer has to name the original base.
- Repeats and order in a frame's lists don't matter, and a reference may be listed as derived from itself.
- Registers are numbered from 0 to 255, and a frame has fewer than 2^32 slots.
- A stack is unsound if it has an unknown return address, a frame that's larger than what's left of it, or a frame that names a register that the thread doesn't have. It's also unsound if two frames that share a register's value tie it to bases that hold different words, even if those words are null or small integers.
- A stack has no mark at its bottom, so one that has lost whole outer frames is accepted. What its outermost frame saved belongs to no described frame, so it's never changed, and a reference there keeps nothing alive.
- A pointer that's derived from null isn't changed. A distance wraps around at 2^64, as addresses do.
- A heap's capacity isn't reserved, so an object that fits it but not the machine runs out of memory, and doesn't fail with `HeapFull`.
- Bytes that end inside the mark lack it. Bytes that have the mark and end before the version are damaged.
- A builder doesn't remember which module a call came from. So if two modules share a call, removing the range of either removes it.
- A table whose frames have up to 20 slots, and whose calls are 5 to 90 bytes apart, saves to no more bytes than its `byte_size`.
