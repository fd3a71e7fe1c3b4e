// Changes roots to follow the objects that a collector has moved.

import ./threads { Thread }
import ./walking { Root }

// `move` is given each root's base, and returns where that object is now. The bases were all read
// during the walk, so it doesn't matter whether a derived pointer comes before or after its base.
pub fn update(edit threads: [Thread], roots: [Root], move: fn(u64) -> u64) {
  for root in roots {
    edit thread = threads[root.thread]
    thread.set_word(root.place, rebased(thread.word(root.place), root.base, move(root.base)))
  }
}

// Addresses wrap around, as they do on a processor, so a pointer can be any distance from its base.
fn rebased(pointer: u64, old_base: u64, new_base: u64) -> u64 {
  claim result -% new_base == pointer -% old_base

  pointer +% (new_base -% old_base)
}
