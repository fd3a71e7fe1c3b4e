// Why the vector code does for a whole frame what `visit_frame` does a root at a time.

part of walking

spec fn Rows.home(self, number: Int) -> u32 {
  require 0 <= number < short_registers

  if number < 8 { @low[number] } else { @high[number - 8] }
}

spec fn Rows.position_for(self, code: u8) -> u32 {
  if code < short_registers { @home(code) } else { @end -% short_registers +% u32(code) }
}

spec fn Rows.are_at(self, progress: Progress) -> Bool {
  @end == progress.end
    and @end < roots.position_limit
    and progress.homes.size == max_registers
    and every number in 0..short_registers {
      @home(number) == progress.homes[number] and @home(number) < roots.position_limit
    }
}

spec fn Rows.stand_for(self, progress: Progress, notes: Notes, thread: View) -> Bool {
  @are_at(progress)
    and notes.described.size == max_registers
    and every number in 0..short_registers {
      is_missing = number >= thread.registers.size
      has_bit(@barred, number) == (is_missing or notes.described[number])
        and has_bit(@barred, short_registers + number) == is_missing
    }
}

// Whether the frame names only short registers, and none that's barred.
spec fn Rows.allow(self, frame: Frame) -> Bool {
  (every number: u8 {
    if frame.is_root(:register(number)) {
      number < short_registers and not has_bit(@barred, number)
    }
  })
    and every entry in frame.saved {
      entry.register < short_registers and not has_bit(@barred, short_registers + entry.register)
    }
}

// Whether these are the rows after a frame.
spec fn Rows.follow(self, before: Rows, progress: Progress, frame: Frame) -> Bool {
  @end == before.end - 1 - frame.size
    and (every number in 0..short_registers {
      @home(number) == progress.homes_after(frame)[number]
    })
    and every number in u8(0)..short_registers {
      has_bit(@barred, number)
          == ((has_bit(before.barred, number) or frame.is_root(:register(number)))
            and not stacks.is_saved(frame, number))
        and has_bit(@barred, short_registers + number)
          == has_bit(before.barred, short_registers + number)
    }
}

spec fn keep_long_registers(
  first: Progress,
  first_notes: Notes,
  progress: Progress,
  notes: Notes,
) -> Bool {
  every number in short_registers..max_registers {
    progress.homes.get(number) == first.homes.get(number)
      and notes.described.get(number) == first_notes.described.get(number)
  }
}

spec fn with_roots_of(described: [Bool], frame: Frame) -> [Bool] {
  opaque

  claim result.size == max_registers
  claim every number in u8(0)..=255 {
    result[number] == (described.get(number) == true or frame.is_root(:register(number)))
  }

  range_list(0, max_registers)
    .map(number => described.get(number) == true or frame.is_root(:register(u8(number))))
}

spec fn described_after(described: [Bool], frame: Frame) -> [Bool] {
  opaque

  claim result.size == max_registers
  claim every number, flag in result {
    flag == (with_roots_of(described, frame)[number] and not stacks.is_saved(frame, number))
  }

  range_list(0, max_registers)
    .map(number => with_roots_of(described, frame)[number] and not stacks.is_saved(frame, number))
}

// Whether each of a frame's first few derived pointers that's in a register has been noted there.
spec fn are_noted(
  before: [FullRoot],
  after: [FullRoot],
  progress: Progress,
  frame: Frame,
  count: Int,
) -> Bool {
  after.size == before.size
    and 0 <= count <= frame.derived.size
    and (every i in 0..count {
      if frame.derived[i].pointer is :register(number) {
        number < after.size
          and after[number].position
            == progress.mentions_in(frame)[frame.references.size + i].position
          and after[number].base == progress.mentions_in(frame)[frame.references.size + i].base
      }
    })
    and every number, root in after {
      root == before[number] or any i in 0..count {
        frame.derived[i].pointer is :register(named) and named == number
      }
    }
}

proof fn noting_a_pointer(
  first: [FullRoot],
  before: [FullRoot],
  after: [FullRoot],
  progress: Progress,
  frame: Frame,
  i: Int,
  root: FullRoot,
) {
  require frame.is_tidy(), 0 <= i < frame.derived.size, are_noted(first, before, progress, frame, i)
  require progress.mentions_in(frame)[frame.references.size + i]
    == Mention { position: root.position, base: root.base }
  require if frame.derived[i].pointer is :register(number) {
    number < before.size and after == before.with_item_at(number, root)
  } else {
    after == before
  }

  claim are_noted(first, after, progress, frame, i + 1)
}

proof fn a_code_has_a_position(
  before: Rows,
  rows: Rows,
  progress: Progress,
  frame: Frame,
  code: u8,
) {
  require before.are_at(progress),
    rows.low == before.low,
    rows.high == before.high,
    rows.end == before.end - 1 - frame.size
  claim if frame.contains(encoding.location_with_short_code(code)) {
    rows.position_for(code) == progress.position_of(frame, encoding.location_with_short_code(code))
      and rows.position_for(code) < roots.position_limit
  }
}

proof fn barring(barred: u32, found: u16, saved: u16) {
  spec after = (barred | found) & ~u32(saved)

  require ((u32(saved) << 16) | found) & barred == 0

  claim every k in 0..16 { not (has_bit(found, k) and has_bit(barred, k)) } by bits
  claim every k in 0..16 { not (has_bit(saved, k) and has_bit(barred, 16 + k)) } by bits
  claim every k in 0..16 {
    has_bit(after, k) == ((has_bit(barred, k) or has_bit(found, k)) and not has_bit(saved, k))
  } by bits

  claim every k in 0..16 { has_bit(after, 16 + k) == has_bit(barred, 16 + k) } by bits
}

spec fn rank_in(set: u8, k: Int) -> Int {
  require 0 <= k < 8
  claim 0 <= result < 8 by bits

  (set & ((u8(1) << k) - 1)).count_ones()
}

spec fn are_saved(before: Row, after: Row, set: u8, slots: Row, start: u32) -> Bool {
  every k in 0..8 {
    after[k] == if has_bit(set, k) { start +% slots[rank_in(set, k)] } else { before[k] }
  }
}

fn are_ranks(rows: [[u8; 8]]) -> Bool {
  claim if result {
    rows.size == 256 and every set in 0..256 {
      every k in 0..8 {
        rows[set][k] == if has_bit(u8(set), k) { rank_in(u8(set), k) } else { 8 }
      }
    }
  }

  rows.size == 256 and every set in 0..256 {
    every k in 0..8 {
      rows[set][k]
        == if (u64(set) >> k) & 1 == 1 { (u8(set) & ((u8(1) << k) - 1)).count_ones() } else { 8 }
    }
  }
}

// A proof can't work out a table, so the build does.
const has_right_ranks: Bool = are_ranks(ranks)

proof fn the_ranks_are_right(set: u8) {
  claim ranks.size == 256 and every k in 0..8 {
    ranks[set][k] == if has_bit(set, k) { rank_in(set, k) } else { 8 }
  }

  prove has_right_ranks
}

proof fn halves_have_ranks(registers: u16) {
  spec (low, high) = (u8.wrap(registers), u8(registers >> 8))
  claim every k in 0..8 {
    has_bit(low, k) == has_bit(registers, k) and has_bit(high, k) == has_bit(registers, 8 + k)
  } by bits

  claim every k in 0..8 { encoding.rank_of(registers, k) == rank_in(low, k) } by bits
  claim every k in 0..8 {
    encoding.rank_of(registers, 8 + k) == low.count_ones() + rank_in(high, k)
  } by bits
}

proof fn saving_in_rows(
  before: Rows,
  after: Rows,
  progress: Progress,
  frame: Frame,
  registers: u16,
  slots: [u8],
  low_slots: Row,
  high_slots: Row,
) {
  spec low = u8.wrap(registers)

  require before.are_at(progress), frame.is_sound(), after.end == before.end - 1 - frame.size
  require encoding.are_saves(frame, registers, slots), low.count_ones() + 8 <= slots.size
  require every k in 0..8 {
    low_slots[k] == slots[k] and high_slots[k] == slots[low.count_ones() + k]
  }

  require are_saved(before.low, after.low, low, low_slots, after.end)
  require are_saved(before.high, after.high, u8(registers >> 8), high_slots, after.end)

  claim every number in 0..short_registers {
    after.home(number) == progress.homes_after(frame)[number]
  }

  halves_have_ranks(registers)
  stacks.saves_move_homes(progress, frame)
  prove every number in 0..short_registers {
    after.home(number) == progress.homes_after(frame)[number]
  } by {
    k = number % 8
    prove has_bit(registers, number)
      == if number < 8 { has_bit(low, k) } else { has_bit(u8(registers >> 8), k) }
  }
}

proof fn entering_rows(walk: Walk, table: Table, thread: View, missing: u32, rows: Rows) {
  require walk.is_on_track(table, thread),
    thread.stack.size + short_registers <= roots.position_limit
  require missing == u32(u16.wrap(u32(0xffff) << min(thread.registers.size, short_registers)))
  require rows.barred == (missing << 16) | missing | walk.described.short_ones(),
    rows.end == walk.end
  require every k in 0..8 {
    rows.low[k] == walk.positions[k] and rows.high[k] == walk.positions[8 + k]
  }

  claim rows.stand_for(walk.progress, walk.notes(), thread)

  unfold walk.described.flags()
}

proof fn leaving_rows(
  before: Walk,
  after: Walk,
  notes: Notes,
  table: Table,
  thread: View,
  missing: u32,
  rows: Rows,
) {
  spec progress = after.progress

  require before.has_homes(thread),
    notes.are_on_track(progress, table, thread),
    rows.stand_for(progress, notes, thread)
  require keep_long_registers(before.progress, before.notes(), progress, notes)
  require missing == u32(u16.wrap(u32(0xffff) << min(thread.registers.size, short_registers)))
  require after.end == rows.end,
    after.notes() == Notes { ..notes, described: after.described.flags() }
  require after.positions.size == before.positions.size,
    every number in short_registers..after.positions.size {
      after.positions[number] == before.positions[number]
    }

  require every k in 0..8 {
    after.positions[k] == rows.low[k] and after.positions[8 + k] == rows.high[k]
  }

  require every number, flag in after.described.flags() {
    flag
      == if number < short_registers {
        has_bit(u16.wrap(rows.barred & ~missing), number)
      } else {
        before.described.flags()[number]
      }
  }

  claim after.is_on_track(table, thread)

  prove after.has_homes(thread)
  prove every number in 0..min(thread.registers.size, max_registers) {
    after.described.flags()[number] == notes.described[number]
  }

  prove after.notes().cover(progress.mentions, thread)
}

proof fn a_root_is_present(frame: Frame, location: Location, count: Int) {
  require frame.is_root(location),
    every number in u8(0)..=255 { not has_root_in(frame, number) or number < count }
  claim stacks.is_present(location, count)

  if location is :register(number) { unfold has_root_in(frame, number) }
}

spec fn has_root_in(frame: Frame, number: u8) -> Bool {
  opaque
  frame.is_root(:register(number))
}

proof fn all_are_present(frame: Frame, thread: View) {
  spec count = frame.references.size + frame.derived.size

  require frame.is_sound(),
    every number in u8(0)..=255 {
      not has_root_in(frame, number) or number < thread.registers.size
    }

  claim are_present(frame, count, thread)

  prove every location in frame.references {
    stacks.is_present(location, thread.registers.size)
  } by {
    a_root_is_present(frame, location, thread.registers.size)
  }

  prove every entry in frame.derived {
    stacks.is_present(entry.pointer, thread.registers.size)
  } by {
    a_root_is_present(frame, entry.pointer, thread.registers.size)
  }
}

// Adding all of a frame's roots at once is right if none of its registers was described before.
proof fn all_new_roots(
  progress: Progress,
  before: Notes,
  after: Notes,
  thread: View,
  frame: Frame,
) {
  spec added = progress.mentions_in(frame)

  require progress.is_orderly(thread), frame.is_tidy(), frame.size < progress.end
  require before.cover(progress.mentions, thread), before.know(progress.homes, progress.end, thread)
  require every number: u8 {
    if frame.is_root(:register(number)) {
      number < thread.registers.size and not before.described[number]
    }
  }

  require after.roots == before.roots + added, after.has_read_register == before.has_read_register
  require after.described == with_roots_of(before.described, frame)
  require are_noted(before.derived, after.derived, progress, frame, frame.derived.size)

  claim after.have_seen(progress, thread, frame, added.size)

  stacks.mentions_are_roots(progress, frame)

  all_are_present(frame, thread)
  prove stacks.are_distinct(added) by { stacks.mentions_are_new(progress, thread, frame) }
  prove every i, mention in added { not stacks.has_position(before.roots, mention.position) } by {
    if stacks.nth_root(frame, i).0 is :slot(_) { stacks.mentions_are_new(progress, thread, frame) }
  }

  prove every number in 0..min(thread.registers.size, max_registers) {
    after.knows(number, progress.homes[number], progress.end)
  } by {
    prove before.knows(number, progress.homes[number], progress.end)
  }
}

proof fn a_short_frame(
  progress: Progress,
  before: Notes,
  after: Notes,
  table: Table,
  thread: View,
  frame: Frame,
  rows: Rows,
  next_rows: Rows,
) {
  spec next = progress.after(frame, thread.registers.size)

  require before.are_on_track(progress, table, thread),
    stacks.frame_below(table, thread.stack, progress.end) == frame
  require rows.stand_for(progress, before, thread),
    rows.allow(frame),
    next_rows.follow(rows, progress, frame)
  require after.roots == before.roots + progress.mentions_in(frame),
    after.has_read_register == before.has_read_register
  require after.described == described_after(before.described, frame)
  require are_noted(before.derived, after.derived, progress, frame, frame.derived.size)

  claim after.are_on_track(next, table, thread) and next_rows.stand_for(next, after, thread)
  claim keep_long_registers(progress, before, next, after)

  unsaved = Notes { ..after, described: with_roots_of(before.described, frame) }
  all_new_roots(progress, before, unsaved, thread, frame)
  leaving_a_frame(progress, unsaved, after, table, thread, frame)
  stacks.saves_move_homes(progress, frame)
  prove next_rows.are_at(next)
}
