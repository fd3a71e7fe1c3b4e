# Notes

## Open questions about the spec
None.

## Rules that must always hold
1. A return address finds exactly the description that I gave for it, unless I've removed it, and any other address finds none.
2. Every object that a reference of mine can reach survives a collection with the same contents, whatever small integers lie around it. The reference still leads to it, even if a callee saved it from a register.
3. A derived pointer keeps its exact distance from its base, even when it points outside the object.
4. A slot or a register that holds a plain number never changes, even if it looks like an address.
5. Each root is updated once, however many times it's described.
6. An unknown return address, on any stack, stops the collection before anything moves.
7. A description that repeats is stored once, and finding one doesn't take more steps as the program grows, however many modules come and go.
8. A collection is never left half done. If it fails or panics, nothing has moved.
9. A heap never uses an address again, so a stale reference can't read another object.
10. A loaded call has exactly the description that was saved, at exactly its base plus its address, until I remove it. Loading and removing change no other call, and no table that was built earlier.
11. A refused load changes nothing, and no bytes can put an unsound frame in a table.
12. No bytes can make a load panic, hang, or take memory out of proportion to their length.
13. A table's bytes depend only on which addresses have which descriptions, and bytes that any version saved load in every later one.
14. A table keeps no description that only removed calls had, and a builder that loads and unloads modules without end doesn't keep growing.
15. A collection never changes a small integer, and never takes one for an object, however close it is to an object's address.
16. Unloading modules one at a time takes time about in proportion to their calls, in any order.

## Other rules
- To the package's heap, any odd word in a reference field, a global or a location that a frame lists as a reference is a small integer. It keeps nothing alive and takes no room. An even word there has to be null or an object, and a refusal never names a small integer.
- A derived pointer isn't a small integer, even if it's odd, so it follows its base as rule 3 says.
- `find_roots` and `update_roots` treat an odd base like any other, since my own collector may have marks of its own.
- A stack is a list of 64-bit words that grows at its end, and each frame is its slots followed by the return address of the call that it's making.
- Saved registers are callee-saved ones: a frame says where it put its caller's registers, and only the caller's description says whether they hold references.
- A frame has no list of numbers, and can only leave a register out. So if a callee lists a register that it hasn't saved, the value moves, even if its caller meant it as a number.
- `update_roots` asks once for each root, and not once for each object. So rule 3 only holds if `move` gives a base the same answer every time, and nothing checks that.
- All heaps start at the same address, so a reference that's given to the wrong heap may read one of that heap's objects.
- A stack has no mark at its bottom. So one that has lost whole outer frames is accepted, and a reference in a register that its outermost frame saved isn't kept or updated.
- A frame is unsound if it names a slot outside itself, gives a location two roles, saves a register in two slots, or has a base that it doesn't list as a reference. So a pointer that's computed from a derived pointer has to name the original base.
- Repeats and order in a frame's lists don't matter, a reference may be listed as derived from itself, and a call may be added again with the same description.
- A frame may name a register that it hasn't saved, and then shares that value with its caller. If the two tie it to bases that hold different words, the stack is refused, even if those words are null or small integers.
- A collection is also refused if a frame is larger than what's left of its stack, or names a register that the thread doesn't have.
- A pointer that's derived from null isn't changed, and `collect` doesn't change one that's derived from a small integer. A distance wraps around at 2^64, as addresses do.
- What the outermost frame saved belongs to no described frame, so it's never changed.
- A heap's capacity isn't reserved, so an object that fits it but not the machine runs out of memory, and doesn't fail with `HeapFull`.
- Registers are numbered from 0 to 255, and a frame has fewer than 2^32 slots.
- A load is refused for the first of these that applies: no mark or an unknown version, damage, a call above 2^64 - 1, and an address that has a different description, of which the lowest is named.
- Bytes that end inside the mark lack it. Bytes that have the mark and end before the version are damaged.
- A builder doesn't remember which module a call came from. So if two modules share a call, removing the range of either removes it.
- Averaged over many removals, one takes time for the calls that it removes, and hardly more because many others stay. That holds whether they were loaded or added singly, and for a range that holds none.
- Loading modules of 1,000 calls or more and building once takes about as long as adding their calls singly and building, or less, in any order. A table whose frames have up to 20 slots, and whose calls are 5 to 90 bytes apart, saves to no more bytes than its `byte_size`.
- `build` needn't stay quick for addresses that were chosen to slow it.
- Bytes from another tool may repeat a frame, or have one that no call uses. Such a frame isn't kept, but the bytes are damaged if it's unsound.
