// Why a walk finds the roots that the rule in stacks.stet describes, one frame at a time.

part of walking

spec fn RegisterSet.flags(self) -> [Bool] {
  opaque

  claim result.size == max_registers

  range_list(0, max_registers).map(number => has_bit(@bits[number / 64], number % 64))
}

// What a walk has noted about one thread so far.
spec data Notes {
  roots: List<Mention>,
  described: List<Bool>,
  derived: List<FullRoot>,
  has_read_register: Bool,
}

spec fn Walk.notes(self) -> Notes {
  Notes {
    roots: @roots.open(),
    described: @described.flags(),
    derived: @derived,
    has_read_register: @has_read_register,
  }
}

spec fn Walk.has_homes(self, thread: View) -> Bool {
  count = thread.registers.size.clamp(short_registers, max_registers)
  @end == @progress.end
    and @positions.size >= count
    and @progress.homes.size == max_registers
    and every number in 0..count { @positions[number] == @progress.homes[number] }
}

spec fn Walk.is_on_track(self, table: Table, thread: View) -> Bool {
  @has_homes(thread) and @notes().are_on_track(@progress, table, thread)
}

spec fn Walk.has_only_noted_since(self, before: Walk) -> Bool {
  @end == before.end
    and @positions == before.positions
    and @frame == before.frame
    and @progress == before.progress
    and @roots.ended() == before.roots.ended()
}

spec fn Notes.are_on_track(self, progress: Progress, table: Table, thread: View) -> Bool {
  progress.is_orderly(thread)
    and progress.has_registers
    and progress.finished(table, thread) == stacks.described(table, thread)
    and @cover(progress.mentions, thread)
    and @know(progress.homes, progress.end, thread)
}

// Whether each mention has one root, which follows the same object.
spec fn Notes.cover(self, mentions: [Mention], thread: View) -> Bool {
  opaque
  stacks.are_distinct(@roots)
    and (every root in @roots { mentions.has(root) })
    and every mention in mentions {
      any root in @roots {
        root.position == mention.position and @are_alike(root.base, mention.base, thread)
      }
    }
}

spec fn Notes.are_alike(self, a: Int, b: Int, thread: View) -> Bool {
  a == b
    or (thread.word(a) == thread.word(b) and (@has_read_register or max(a, b) < thread.stack.size))
}

// Whether it's known which registers' values are roots, and what their bases are.
spec fn Notes.know(self, homes: [Int], end: Int, thread: View) -> Bool {
  opaque

  claim if result {
    homes.size == max_registers
      and @described.size == max_registers
      and @derived.size >= min(thread.registers.size, max_registers)
  }

  count = min(thread.registers.size, max_registers)
  homes.size == max_registers
    and @described.size == max_registers
    and @derived.size >= count
    and every number in 0..count { @knows(number, homes[number], end) }
}

spec fn Notes.knows(self, number: Int, home: Int, end: Int) -> Bool {
  require 0 <= number < min(@described.size, @derived.size)

  @derived[number].position >= end
    and if @described[number] {
      @roots.has(Mention { position: home, base: @base_of(number, home) })
    } else {
      @base_of(number, home) == home and not stacks.has_position(@roots, home)
    }
}

spec fn Notes.base_of(self, number: Int, home: Int) -> Int {
  if @derived.get(number) is some(root) and root.position == home { root.base } else { home }
}

// Whether the first `count` roots of the next frame have been visited.
spec fn Notes.have_seen(self, progress: Progress, thread: View, frame: Frame, count: Int) -> Bool {
  0 <= count <= progress.mentions_in(frame).size
    and @cover(progress.mentions + progress.mentions_in(frame)[..count], thread)
    and @know(progress.homes, progress.end, thread)
    and are_present(frame, count, thread)
}

spec fn are_present(frame: Frame, count: Int, thread: View) -> Bool {
  opaque
  count <= frame.references.size + frame.derived.size and every i in 0..count {
    stacks.is_present(stacks.nth_root(frame, i).0, thread.registers.size)
      and stacks.is_present(stacks.nth_root(frame, i).1, thread.registers.size)
  }
}

spec fn is_refused(progress: Progress, thread: View, frame: Frame) -> Bool {
  not stacks.names_only(frame, thread.registers.size)
    or not do_agree(progress.mentions + progress.mentions_in(frame), thread)
}

spec fn do_agree(mentions: [Mention], thread: View) -> Bool {
  opaque
  stacks.agree(mentions, thread)
}

proof fn setting_the_low_bits(word: u64, low: u16) {
  claim every k in 0..64 {
    has_bit((word & ~u64(0xffff)) | low, k)
      == if k < 16 { has_bit(low, k) } else { has_bit(word, k) }
  } by bits
}

proof fn the_top_is_on_track(notes: Notes, table: Table, thread: View) {
  spec count = min(thread.registers.size, max_registers)

  require notes.roots.is_empty(),
    notes.described == RegisterSet {}.flags(),
    notes.derived.size >= count
  require every n in 0..count {
    notes.derived[n].position == thread.stack.size + n
      and notes.derived[n].base == thread.stack.size + n
  }

  claim notes.are_on_track(stacks.at_top(thread), table, thread)
}

proof fn the_next_frame(progress: Progress, table: Table, thread: View, frames: [Size]) {
  spec frame = encoding.frame_at(table.descriptions.bytes, frames[0])

  require frames.size > 0, frames == unwinding.descriptions_below(table, thread.stack, progress.end)

  claim stacks.frame_below(table, thread.stack, progress.end) == frame
    and encoding.has_frame_at(table.descriptions.bytes, frames[0])
  claim frames[1..]
    == unwinding.descriptions_below(table, thread.stack, progress.end - 1 - frame.size)
}

proof fn the_last_frame(walk: Walk, table: Table, thread: View) {
  require walk.is_on_track(table, thread),
    unwinding.descriptions_below(table, thread.stack, walk.end).is_empty()
  claim stacks.is_sound(table, thread) == (walk.end == 0)
  claim stacks.are_roots(walk.roots.open(), table, thread)
    and walk.ends_as(table, thread, walk.roots.open())

  (progress, notes) = (walk.progress, walk.notes())
  prove stacks.described(table, thread) == progress
  prove stacks.agree(progress.mentions, thread)
    and (notes.has_read_register or stacks.agree_for_any_registers(progress.mentions, thread))
}

proof fn entering_a_frame(
  progress: Progress,
  notes: Notes,
  table: Table,
  thread: View,
  frame: Frame,
) {
  require notes.are_on_track(progress, table, thread),
    stacks.frame_below(table, thread.stack, progress.end) == frame
  claim frame.is_tidy() and notes.have_seen(progress, thread, frame, 0)
  claim if is_refused(progress, thread, frame) { not stacks.is_sound(table, thread) }

  next = progress.after(frame, thread.registers.size)
  stacks.a_frame_keeps_order(progress, thread, frame)
  stacks.finishing_adds(next, table, thread)
  unfold do_agree(next.mentions, thread)
}

proof fn checking_a_root(progress: Progress, notes: Notes, thread: View, frame: Frame, n: Int) {
  spec location = stacks.nth_root(frame, n).0
  spec base = stacks.nth_root(frame, n).1
  spec mention = progress.mentions_in(frame)[n]

  require progress.is_orderly(thread),
    frame.is_tidy(),
    0 <= n < frame.references.size + frame.derived.size
  require notes.have_seen(progress, thread, frame, n)

  claim mention == Mention {
    position: progress.position_of(frame, location),
    base: progress.position_of(frame, base),
  }

  claim (stacks.is_present(location, thread.registers.size)
      and stacks.is_present(base, thread.registers.size))
    or is_refused(progress, thread, frame)
  claim if location is :register(number)
      and number < thread.registers.size
      and notes.described[number] {
    thread.word(notes.base_of(number, mention.position)) == thread.word(mention.base)
      or is_refused(progress, thread, frame)
  }
}

proof fn a_repeated_root(
  progress: Progress,
  before: Notes,
  after: Notes,
  thread: View,
  frame: Frame,
  n: Int,
) {
  spec location = stacks.nth_root(frame, n).0
  spec base = stacks.nth_root(frame, n).1
  spec mention = progress.mentions_in(frame)[n]

  require progress.is_orderly(thread),
    frame.is_tidy(),
    0 <= n < frame.references.size + frame.derived.size
  require before.have_seen(progress, thread, frame, n),
    stacks.is_present(base, thread.registers.size)
  require after == Notes { ..before, has_read_register: after.has_read_register },
    after.has_read_register or not before.has_read_register
  require location is :register(number)
    and number < thread.registers.size
    and before.described[number]
    and after.are_alike(before.base_of(number, mention.position), mention.base, thread)

  claim after.have_seen(progress, thread, frame, n + 1)
}

proof fn a_new_root(
  progress: Progress,
  before: Notes,
  after: Notes,
  thread: View,
  frame: Frame,
  n: Int,
) {
  spec location = stacks.nth_root(frame, n).0
  spec base = stacks.nth_root(frame, n).1
  spec mention = progress.mentions_in(frame)[n]

  require progress.is_orderly(thread),
    frame.is_tidy(),
    frame.size < progress.end,
    0 <= n < frame.references.size + frame.derived.size
  require before.have_seen(progress, thread, frame, n)
  require stacks.is_present(location, thread.registers.size),
    stacks.is_present(base, thread.registers.size)
  require after.roots == before.roots + [mention],
    after.has_read_register == before.has_read_register
  require after.described.size == max_registers, after.derived.size == before.derived.size
  require if location is :register(number) { not before.described[number] } else { true }
  require every number in u8(0)..=255 {
    after.described[number] == (before.described[number] or location == :register(number))
  }

  require every number, root in after.derived {
    if location is :register(named) and named == number and location != base {
      root.position == mention.position and root.base == mention.base
    } else {
      root == before.derived[number]
    }
  }

  claim after.have_seen(progress, thread, frame, n + 1)
}

proof fn leaving_a_frame(
  progress: Progress,
  before: Notes,
  after: Notes,
  table: Table,
  thread: View,
  frame: Frame,
) {
  spec next = progress.after(frame, thread.registers.size)

  require progress.is_orderly(thread),
    progress.has_registers,
    progress.finished(table, thread) == stacks.described(table, thread)
  require frame.is_tidy(), stacks.frame_below(table, thread.stack, progress.end) == frame
  require before.have_seen(progress, thread, frame, frame.references.size + frame.derived.size)
  require every entry in frame.saved { entry.register < thread.registers.size }
  require after == Notes { ..before, described: after.described },
    after.described.size == max_registers
  require every number, flag in after.described {
    flag == (before.described[number] and not stacks.is_saved(frame, number))
  }

  claim after.are_on_track(next, table, thread)

  stacks.a_frame_keeps_order(progress, thread, frame)
  prove stacks.names_only(frame, thread.registers.size)

  prove after.cover(next.mentions, thread)

  prove every entry in frame.saved {
    not stacks.has_position(before.roots, next.end + entry.slot)
  } by {
    stacks.mentions_are_new(progress, thread, frame)
  }

  stacks.saves_move_homes(progress, frame)
  unfold before.know(progress.homes, progress.end, thread)
}
