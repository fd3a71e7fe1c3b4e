// Walks frames that have the short form, with vector code.

part of walking

type Row = [u32; 8]

// What the vector code keeps in the processor's registers.
type Rows {
  // The positions of the first 8 registers, and of the next 8.
  low: Row,
  high: Row,
  // The low half has the registers that can't be roots, and the high half those that can't be
  // saved.
  barred: u32,
  end: u32,
}

// Does what `visit_frame` would for as many frames as it can, and returns how many that was. It
// stops at one that's long, or names a register that's missing or already described.
simd fn Walk.visit_short_frames(edit self, table: Table, thread: View, frames: [Size]) -> Size {
  proved require @is_on_track(table, thread)
    and thread.stack.size + short_registers <= roots.position_limit
  proved require frames == unwinding.descriptions_below(table, thread.stack, @end)
  claim @is_on_track(table, thread) and @has_read_register == old @has_read_register
  claim @roots.ended() == old @roots.ended()
  claim result <= frames.size
    and frames[result..] == unwinding.descriptions_below(table, thread.stack, @end)

  descriptions = table.descriptions.bytes[..]
  missing = u32(u16.wrap(u32(0xffff) << min(thread.registers.size, short_registers)))
  edit positions = @positions[..short_registers]
  var rows = Rows {
    low: narrowed(positions[..8]),
    high: narrowed(positions[8..]),
    barred: (missing << 16) | missing | @described.short_ones(),
    end: u32(@end),
  }

  spec var progress = @progress
  spec var notes = (old self).notes()
  proof entering_rows(old self, table, thread, missing, rows)
  var done: Size = 0
  while done < frames.size {
    invariant done <= frames.size
      and frames[done..] == unwinding.descriptions_below(table, thread.stack, rows.end)
    invariant notes.roots == @roots.open()
      and notes.derived == @derived
      and @roots.ended() == old @roots.ended()
    invariant notes.has_read_register == old @has_read_register
      and keep_long_registers((old self).progress, (old self).notes(), progress, notes)

    if frames.get(done + lookahead) is some(later) {
      descriptions.prefetch(later)
      descriptions.prefetch(later + 24)
    }

    spec frame = encoding.frame_at(descriptions, frames[done])
    spec before = rows

    // This step makes the proof quicker.
    proof the_next_frame(progress, table, thread, frames[done..])
    if not rows.visit(
      descriptions,
      frames[done],
      edit @roots,
      edit @derived,
      proof_only(progress),
    ) {
      break
    }

    spec next = Notes {
      ..notes,
      roots: @roots.open(),
      derived: @derived,
      described: described_after(notes.described, frame),
    }

    proof a_short_frame(progress, notes, next, table, thread, frame, before, rows)
    spec progress = progress.after(frame, thread.registers.size)
    spec notes = next
    done += 1
  }

  for k in 0..8 {
    invariant every j in 0..k {
      positions[j] == rows.low[j] and positions[8 + j] == rows.high[j]
    }

    (positions[k], positions[8 + k]) = (rows.low[k], rows.high[k])
  }

  @described.set_short_ones(u16.wrap(rows.barred & ~missing))
  @end = rows.end
  @progress = proof_only(progress)
  proof leaving_rows(old self, self, notes, table, thread, missing, rows)
  done
}

inline fn narrowed(positions: [Size]) -> Row {
  claim every k in 0..8 { k < positions.size and result[k] == positions[k] }

  var row = [u32(0); 8]
  for k in 0..8 { row[k] = u32(positions[k]) }
  row
}

// Visits the frame that's described at `start`, or returns false if it's long or barred.
//
// The number of roots in a frame can't be predicted, so this takes no branch on it. It works out
// 16 positions at once, and keeps those that it needs.
inline fn Rows.visit(
  edit self,
  descriptions: [u8],
  start: Size,
  edit found: Roots,
  edit derived: [FullRoot],
  progress: ProofOnly<Progress>,
) -> Bool {
  spec frame = encoding.frame_at(descriptions, start)
  proved require encoding.has_frame_at(descriptions, start)
    and frame.size < @end
    and @are_at(progress)
  claim found.ended() == (old found).ended()
  claim result
    or (self == old self and derived == old derived and found.open() == (old found).open())
  claim if result {
    (old self).allow(frame)
      and @follow(old self, progress, frame)
      and found.open() == (old found).open() + progress.mentions_in(frame)
      and are_noted(old derived, derived, progress, frame, frame.derived.size)
  }

  bytes = descriptions[start..start + encoding.padding]
  header = Header.at(bytes, 0)
  named = (u32(header.saved_registers) << 16) | header.root_registers
  if encoding.is_long(header.size) or named & @barred != 0 { return false }

  proof encoding.reading_the_short_form(descriptions, start, bytes, header)
  proof barring(@barred, header.root_registers, header.saved_registers)
  spec added = progress.mentions_in(frame)
  spec count = frame.references.size
  @end -= u32(header.size) + 1

  @add_references(bytes, 0, header.references, edit found, proof_only(added))
  var at: Size = 16
  while at < header.references {
    invariant found.ended() == (old found).ended()
      and found.open() == (old found).open() + added[..min(at, count)]

    @add_references(bytes, at, header.references, edit found, proof_only(added))
    at += 16
  }

  saves = header_size + Int(header.references)
  if header.derived > 0 {
    pairs = start + saves + header.saved_registers.count_ones()
    for i in 0..Int(header.derived) {
      invariant found.ended() == (old found).ended()
        and found.open() == (old found).open() + added[..count + i]
      invariant are_noted(old derived, derived, progress, frame, i)

      pair = row_at(descriptions, pairs + 2 * i)
      positions = @positions_of(pair)
      root = FullRoot { position: positions[0], base: positions[1] }
      proof {
        a_code_has_a_position(old self, self, progress, frame, descriptions[pairs + 2 * i])
        a_code_has_a_position(old self, self, progress, frame, descriptions[pairs + 2 * i + 1])
      }

      prove added[count + i] == Mention { position: root.position, base: root.base }
      found.add_full(root)
      spec noted = derived
      if pair[0] < short_registers { derived[pair[0]] = root }
      proof noting_a_pointer(old derived, noted, derived, progress, frame, i, root)
    }
  }

  low_saves = u8.wrap(header.saved_registers)
  low_slots = row_at(bytes, saves)
  high_slots = row_at(bytes, saves + low_saves.count_ones())
  save(edit @low, low_saves, low_slots, @end)
  save(edit @high, u8(header.saved_registers >> 8), high_slots, @end)
  @barred = (@barred | header.root_registers) & ~u32(header.saved_registers)
  proof saving_in_rows(
    old self,
    self,
    progress,
    frame,
    header.saved_registers,
    bytes[saves..],
    low_slots,
    high_slots,
  )
  true
}

// Adds up to 16 of a frame's `count` references, from the one numbered `at`.
inline fn Rows.add_references(
  self,
  bytes: [u8],
  at: Size,
  count: u8,
  edit found: Roots,
  added: ProofOnly<List<Mention>>,
) {
  proved require at <= count <= added.size and header_size + count <= bytes.size
  proved require every i in 0..count {
    @position_for(bytes[header_size + i]) == added[i].position
      and added[i].base == added[i].position
      and added[i].position < roots.position_limit
  }

  claim found.ended() == (old found).ended()
    and found.open() == (old found).open() + added[at..min(at + 16, count)]

  first = @positions_of(row_at(bytes, header_size + at))
  second = @positions_of(row_at(bytes, header_size + at + 8))

  found.add_references(first, second, min(Int(count) - at, 16))
}

inline fn row_at(bytes: [u8], at: Size) -> Row {
  claim at + 8 <= bytes.size and every k in 0..8 { result[k] == bytes[at + k] }

  part = bytes[at..at + 8]
  var row = [u32(0); 8]
  for k in 0..8 { row[k] = part[k] }
  row
}

// Returns the position of each short code, in the frame that starts at `@end`. Lanes past the end
// of a list hold any bytes at all, so their sums may wrap.
inline fn Rows.positions_of(self, codes: Row) -> Row {
  claim every k in 0..8 { codes[k] > 255 or result[k] == @position_for(u8(codes[k])) }

  var row = [u32(0); 8]
  for k in 0..8 {
    lane = Int(codes[k] & 7)
    in_register = if i32.wrap(codes[k]) > 7 { @high[lane] } else { @low[lane] }
    in_slot = @end -% short_registers +% codes[k]
    row[k] = if i32.wrap(codes[k]) >= short_registers { in_slot } else { in_register }
  }

  row
}

// For each set of 8 registers, which of the set's members each one is, or 8 if it isn't in the set.
const ranks: List<[u8; 8]> = List.filled_by(256, set => {
  var row = [u8(8); 8]
  for k in 0..8 {
    if (set >> k) & 1 == 1 { row[k] = u8((set % (1 << k)).count_ones()) }
  }

  row
})

// Moves each register in the set to its slot. `slots` has those of the set's members, in order.
inline fn save(edit positions: Row, set: u8, slots: Row, start: u32) {
  claim are_saved(old positions, positions, set, slots, start)

  rank = row_at(ranks[set], 0)
  proof the_ranks_are_right(set)
  for k in 0..8 {
    positions[k] = if rank[k] == 8 { positions[k] } else { start +% slots[Int(rank[k] & 7)] }
  }
}
