// Changes roots to follow the objects that a collector has moved.

import ./threads { Thread }
import ./walking { Root }

// `move` is given each root's base, and returns where that object is now. The bases were all read
// during the walk, so it doesn't matter whether a derived pointer comes before or after its base.
pub inline fn update(edit threads: [Thread], roots: [Root], move: fn(u64) -> u64) {
  claim only_roots_differ(old threads, threads, roots)

  // Each root is followed once, in order.
  claim follow.calls.size == roots.size
  claim before follow(_, followed, _) { roots.get(follow.calls.size) == followed }

  for root in roots { follow(edit threads[root.thread], root, move(root.base)) }
}

// Addresses wrap around, as they do on a processor, so a pointer can be any distance from its base.
inline fn follow(edit thread: Thread, root: Root, new_base: u64) {
  claim thread.word(root.place) -% new_base == (old thread).word(root.place) -% root.base

  thread.set_word(root.place, thread.word(root.place) +% (new_base -% root.base))
}

// Whether the threads have kept their sizes, and every word that isn't one of the roots.
pub spec fn only_roots_differ(before: [Thread], after: [Thread], roots: [Root]) -> Bool {
  after.size == before.size and every t, thread in before {
    after[t].stack.size == thread.stack.size
      and after[t].registers.size == thread.registers.size
      and (every i, word in thread.stack {
        after[t].stack[i] == word
          or any root in roots { root.thread == t and root.place is :stack(n) and n == i }
      })
      and every i, word in thread.registers {
        after[t].registers[i] == word
          or any root in roots { root.thread == t and root.place is :register(n) and n == i }
      }
  }
}
