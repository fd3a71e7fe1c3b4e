// What a table says about a stack. This is the rule that the walk is proved against.

part proofs/stacks

import ./frames { Frame, Location }
import ./tables { Table }
import ./threads { View }

pub const max_registers = 256

// The frame whose return address is just below `end`, if the table has it and the stack has room.
pub spec fn frame_below(table: Table, stack: [u64], end: Int) -> Frame? {
  if end <= 0 or end > stack.size { return none }
  frame = try table.frame_for(stack[end - 1])
  if frame.size < end { frame } else { none }
}

// Whether a stack is made of whole frames, each with a return address that's in the table. It says
// less than `is_sound`, and is kept apart from that so that each checks the other.
pub spec fn is_known(table: Table, stack: [u64]) -> Bool {
  return_address = stack.last() else return true
  size = table.frame_for(return_address)?.size else return false
  size < stack.size and is_known(table, stack[..stack.size - 1 - size])
}

// Some frame says that the word at `position` follows the reference at `base`. For a reference,
// those are the same. See `View` for what a position is.
pub spec data Mention { position: Int, base: Int }

// All that the frames above `end` have said.
pub spec data Progress {
  end: Int,
  // The position where the next frame finds each register.
  homes: List<Int>,
  mentions: List<Mention> = [],
  // Whether the thread has every register that they named.
  has_registers: Bool = true,
}

internal spec fn at_top(thread: View) -> Progress {
  Progress {
    end: thread.stack.size,
    homes: range_list(0, max_registers).map(number => thread.stack.size + number),
  }
}

// Where the next frame finds one of its locations.
pub spec fn Progress.position_of(self, frame: Frame, location: Location) -> Int {
  match location {
    :slot(number) => @end - 1 - frame.size + number
    :register(number) => @homes.get(number) else 0
  }
}

pub spec fn Progress.mentions_in(self, frame: Frame) -> [Mention] {
  opaque

  claim result.size == frame.references.size + frame.derived.size
  claim every i, location in frame.references {
    result[i]
      == Mention { position: @position_of(frame, location), base: @position_of(frame, location) }
  }

  claim every i, entry in frame.derived {
    result[frame.references.size + i] == Mention {
      position: @position_of(frame, entry.pointer),
      base: @position_of(frame, entry.base),
    }
  }

  frame.references.map(location => Mention {
    position: @position_of(frame, location),
    base: @position_of(frame, location),
  })
    + frame.derived.map(entry => Mention {
      position: @position_of(frame, entry.pointer),
      base: @position_of(frame, entry.base),
    })
}

// The next frame's caller finds a register in the slot where that frame saved it, if it did.
pub spec fn Progress.homes_after(self, frame: Frame) -> [Int] {
  opaque

  claim result.size == max_registers

  range_list(0, max_registers).map(number => {
    if frame.saved.first_where(entry => entry.register == number) is some(saved) {
      @position_of(frame, :slot(saved.slot))
    } else {
      @homes.get(number) else 0
    }
  })
}

pub spec fn names_only(frame: Frame, register_count: Int) -> Bool {
  opaque
  (every location in frame.references { is_present(location, register_count) })
    and (every entry in frame.derived {
      is_present(entry.pointer, register_count) and is_present(entry.base, register_count)
    })
    and every entry in frame.saved { entry.register < register_count }
}

pub spec fn is_present(location: Location, register_count: Int) -> Bool {
  if location is :register(number) { number < register_count } else { true }
}

pub spec fn Progress.after(self, frame: Frame, register_count: Int) -> Progress {
  Progress {
    end: @end - 1 - frame.size,
    homes: @homes_after(frame),
    mentions: @mentions + @mentions_in(frame),
    has_registers: @has_registers and names_only(frame, register_count),
  }
}

// Goes on to the bottom of the stack, or to a return address that has no frame.
internal spec fn Progress.finished(self, table: Table, thread: View) -> Progress {
  opaque

  decreases @end

  frame = frame_below(table, thread.stack, @end) else return self
  @after(frame, thread.registers.size).finished(table, thread)
}

internal spec fn described(table: Table, thread: View) -> Progress {
  at_top(thread).finished(table, thread)
}

// Whether a collection has to accept the thread. NOTES.md says in words when a stack is unsound.
internal spec fn is_sound(table: Table, thread: View) -> Bool {
  opaque
  all = described(table, thread)
  all.end == 0 and all.has_registers and agree(all.mentions, thread)
}

// Frames that share a word have to tie it to the same object.
internal spec fn agree(mentions: [Mention], thread: View) -> Bool {
  every a in mentions {
    every b in mentions {
      a.position != b.position or thread.word(a.base) == thread.word(b.base)
    }
  }
}

// Whether the roots have each word that's mentioned, just once, and no other word.
internal spec fn are_roots(roots: [Mention], table: Table, thread: View) -> Bool {
  opaque
  mentions = described(table, thread).mentions
  are_distinct(roots)
    and (every root in roots { mentions.has(root) })
    and every mention in mentions { has_position(roots, mention.position) }
}

pub spec fn are_distinct(roots: [Mention]) -> Bool {
  every j in 0..roots.size {
    every i in 0..j { roots[i].position != roots[j].position }
  }
}

// Whether each root, and its base, is one of a thread's `size` words.
pub spec fn are_inside(roots: [Mention], size: Int) -> Bool {
  every root in roots { 0 <= root.position < size and 0 <= root.base < size }
}

pub spec fn has_position(roots: [Mention], position: Int) -> Bool {
  any root in roots { root.position == position }
}
