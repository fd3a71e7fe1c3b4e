// What follows from the rule itself, whatever the code does.

part of stacks

// Each frame is below all that its callees have said, and no two registers are in one place.
internal spec fn Progress.is_orderly(self, thread: View) -> Bool {
  opaque

  claim if result {
    0 <= @end <= thread.stack.size and @homes.size == max_registers
  }

  size = thread.stack.size
  limit = size
    + if @has_registers { min(thread.registers.size, max_registers) } else { max_registers }
  0 <= @end <= size
    and @homes.size == max_registers
    and (every number, home in @homes { home == size + number or @end <= home < size })
    and (every b in 0..max_registers {
      every a in 0..b { @homes[a] != @homes[b] }
    })
    and every mention in @mentions {
      @end <= mention.position < limit and @end <= mention.base < limit
    }
}

pub spec fn is_saved(frame: Frame, number: Int) -> Bool {
  any entry in frame.saved { entry.register == number }
}

pub proof fn saves_move_homes(progress: Progress, frame: Frame) {
  spec homes = progress.homes_after(frame)

  require frame.is_sound(), progress.homes.size == max_registers

  claim every entry in frame.saved {
    homes[entry.register] == progress.end - 1 - frame.size + entry.slot
  }

  claim every number in 0..max_registers {
    is_saved(frame, number) or homes[number] == progress.homes[number]
  }
}

// The location that a frame's mention is about, and that of its base.
pub spec fn nth_root(frame: Frame, i: Int) -> (Location, Location) {
  require 0 <= i < frame.references.size + frame.derived.size

  if i < frame.references.size { return (frame.references[i], frame.references[i]) }
  entry = frame.derived[i - frame.references.size]
  (entry.pointer, entry.base)
}

pub proof fn mentions_are_roots(progress: Progress, frame: Frame) {
  require frame.is_sound()
  claim every i, mention in progress.mentions_in(frame) {
    (location, base) = nth_root(frame, i)
    mention == Mention {
      position: progress.position_of(frame, location),
      base: progress.position_of(frame, base),
    }
      and frame.contains(location)
      and frame.contains(base)
      and frame.is_root(location)
  }
}

// No frame mentions a word twice, and only a register can have been mentioned before.
internal proof fn mentions_are_new(progress: Progress, thread: View, frame: Frame) {
  spec added = progress.mentions_in(frame)

  require progress.is_orderly(thread), frame.is_tidy(), frame.size < progress.end

  claim are_distinct(added)
  claim every i, mention in added {
    match nth_root(frame, i).0 {
      :slot(_) =>
        mention.position < progress.end and not has_position(progress.mentions, mention.position)
      :register(number) => mention.position == progress.homes[number]
    }
  }

  claim every entry in frame.saved {
    not has_position(progress.mentions + added, progress.end - 1 - frame.size + entry.slot)
  }
}

internal proof fn a_frame_keeps_order(progress: Progress, thread: View, frame: Frame) {
  spec next = progress.after(frame, thread.registers.size)

  require progress.is_orderly(thread), frame.is_sound(), frame.size < progress.end

  claim next.is_orderly(thread)

  mentions_are_roots(progress, frame)
}

// The rest of a stack only adds to what has been said.
internal proof fn finishing_adds(progress: Progress, table: Table, thread: View) {
  spec all = progress.finished(table, thread)

  require progress.is_orderly(thread)
  decreases progress.end

  claim all.is_orderly(thread) and (progress.has_registers or not all.has_registers)
  claim every mention in progress.mentions { all.mentions.has(mention) }
  claim (all.end == 0) == is_known(table, thread.stack[..progress.end])

  if frame_below(table, thread.stack, progress.end) is some(frame) {
    a_frame_keeps_order(progress, thread, frame)
    next = progress.after(frame, thread.registers.size)
    finishing_adds(next, table, thread)
  }
}

internal proof fn roots_are_inside(roots: [Mention], table: Table, thread: View) {
  require is_sound(table, thread), are_roots(roots, table, thread)
  claim are_distinct(roots) and are_inside(roots, thread.size())

  sound_is_known(table, thread)
}

internal proof fn sound_is_known(table: Table, thread: View) {
  claim described(table, thread).is_orderly(thread)
  claim if is_sound(table, thread) { is_known(table, thread.stack) }

  finishing_adds(at_top(thread), table, thread)
}

// Whether frames that share a word would agree about it, whatever the registers held.
internal spec fn agree_for_any_registers(mentions: [Mention], thread: View) -> Bool {
  every a in mentions {
    every b in mentions {
      a.position != b.position
        or a.base == b.base
        or (max(a.base, b.base) < thread.stack.size and thread.word(a.base) == thread.word(b.base))
    }
  }
}

pub spec fn has_its_bases(mentions: [Mention]) -> Bool {
  every mention in mentions {
    mentions.has(Mention { position: mention.base, base: mention.base })
  }
}

proof fn a_frame_has_its_bases(progress: Progress, frame: Frame) {
  spec added = progress.mentions_in(frame)

  require frame.is_sound()

  claim has_its_bases(added)
}

// Every base is also described as a reference.
internal proof fn bases_are_references(progress: Progress, table: Table, thread: View) {
  require has_its_bases(progress.mentions)
  decreases progress.end
  claim has_its_bases(progress.finished(table, thread).mentions)

  if frame_below(table, thread.stack, progress.end) is some(frame) {
    a_frame_has_its_bases(progress, frame)
    bases_are_references(progress.after(frame, thread.registers.size), table, thread)
  }
}
