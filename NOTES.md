# Notes

## Open questions about the spec
- SPEC.md doesn't say how a stack is laid out. Here it's a list of 64-bit words that grows at its end, and each frame is its slots followed by the return address of the call that it's making.
- "Saved registers" is taken to mean callee-saved ones: a frame says where it put its caller's registers, and only the caller's description says whether they hold references.
- SPEC.md doesn't ask for a table to be written to a file, so tables are only built and used in memory.

## Rules that must always hold
1. A return address finds exactly the description that I gave for it, and any other address finds none.
2. Every reference that I described still leads to the same object after a collection, with the same contents, even if a callee saved it from a register.
3. A derived pointer keeps its exact distance from its base, even when it points outside the object.
4. A slot or a register that holds a plain number never changes, even if it looks like an address.
5. Each root is updated once, however many times it's described.
6. An unknown return address, on any stack, stops the collection before anything moves.
7. A description that repeats is stored once, and finding one doesn't take more steps as the program grows.
