# Notes

## Open questions about the spec
- SPEC.md doesn't say how a stack is laid out. Here it's a list of 64-bit words that grows at its end, and each frame is its slots followed by the return address of the call that it's making.
- "Saved registers" is taken to mean callee-saved ones: a frame says where it put its caller's registers, and only the caller's description says whether they hold references.
- SPEC.md doesn't ask for a table to be written to a file, so tables are only built and used in memory.
- Should a frame be able to say that a register holds a number? Now it can only leave the register out, as it does one that it never uses. So if a callee lists a register that it hasn't saved, the value moves, even if its caller meant it as a number. With a list of numbers, that could be refused.
- Should `update_roots` ask once for each object? It asks once for each root, so rule 3 only holds if `move` gives a base the same answer every time, and nothing checks that. Remembering the answers would cost a lookup for each root.
- Should two heaps have different addresses? All start at the same one, so a reference that's given to the wrong heap may read one of that heap's objects. `CopyingHeap.new` could take a first address.
- Should a stack mark its bottom? Now one that has lost whole outer frames is accepted, and a reference in a register that its outermost frame saved isn't kept or updated.

## Rules that must always hold
1. A return address finds exactly the description that I gave for it, and any other address finds none.
2. Every reference that I described still leads to the same object after a collection, with the same contents, even if a callee saved it from a register.
3. A derived pointer keeps its exact distance from its base, even when it points outside the object.
4. A slot or a register that holds a plain number never changes, even if it looks like an address.
5. Each root is updated once, however many times it's described.
6. An unknown return address, on any stack, stops the collection before anything moves.
7. A description that repeats is stored once, and finding one doesn't take more steps as the program grows.
8. A collection is never left half done. If it fails or panics, nothing has moved.
9. A heap never uses an address again, so a stale reference can't read another object.

## Other rules
- A frame is unsound if it names a slot outside itself, gives a location two roles, saves a register in two slots, or has a base that it doesn't list as a reference. So a pointer that's computed from a derived pointer has to name the original base.
- Repeats and order in a frame's lists don't matter, a reference may be listed as derived from itself, and a call may be added again with the same description.
- A frame may name a register that it hasn't saved, and then shares that value with its caller. If the two tie it to different objects, the collection is refused.
- A collection is also refused if a frame is larger than what's left of its stack, or names a register that the thread doesn't have.
- A pointer that's derived from null isn't changed. A distance wraps around at 2^64, as addresses do.
- What the outermost frame saved belongs to no described frame, so it's never changed.
- A heap's capacity isn't reserved, so an object that fits it but not the machine runs out of memory, and doesn't fail with `HeapFull`.
- Registers are numbered from 0 to 255, and a frame has fewer than 2^32 slots.
