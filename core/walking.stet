// Finds the roots of stopped threads, without changing anything.

import ./encoding { Header, header_size, short_registers }
import ./frames { Frame, Location }
import ./stacks
import ./tables { Table }
import ./roots { Listed, Roots }
import ./threads { View }
import ./unwinding { Guesses }

pub type StackProblem =
  | unknown_return_address
  // The frame has more slots than there are words below its return address.
  | truncated_frame
  | missing_register(u8)
  // Two frames share one value of a register, and tie it to different objects.
  | conflicting_register(u8)

// `position` is where the frame's return address is in the thread's stack.
pub data BadStack { thread: Size, position: Size, return_address: u64, problem: StackProblem }

BadStack is Shown {
  fn text(self) -> Text {
    reason = match @problem {
      :unknown_return_address => "isn't in the table"
      :truncated_frame => "has a frame that's larger than the rest of the stack"
      :missing_register(number) => "names register {number}, which the thread doesn't have"
      :conflicting_register(number) => "disagrees with an inner frame about register {number}"
    }

    "return address 0x{@return_address.hex(1)}, at word {@position} of thread {@thread}, {reason}"
  }
}

// How many frames ahead a description is fetched.
const lookahead = 24

// A failure numbers the threads from `first`.
pub fn walk(table: Table, threads: [View], first: Size) -> Walk fails BadStack {
  tested claim if succeeds {
    every thread in threads { stacks.is_known(table, thread.stack) }
  }

  guesses = Guesses.new(table, threads)
  var state = Walk { roots: Roots.with_room(threads.sum(thread => thread.stack.size)) }
  var frames = List<Size>()
  for index, thread in threads {
    guesses.unwind(table, index, thread.stack, edit frames)
    state.visit_thread(table, thread, frames) catch problem {
      position = state.end - 1
      fail BadStack {
        thread: first + index,
        position,
        return_address: thread.stack[position],
        problem,
      }
    }
  }

  state
}

type RegisterSet { bits: [u64; 4] = [0; 4] }

inline fn RegisterSet.has(self, number: u8) -> Bool {
  (@bits[number / 64] >> Int(number % 64)) & 1 == 1
}

inline fn RegisterSet.add(edit self, number: u8) {
  @bits[number / 64] |= u64(1) << Int(number % 64)
}

inline fn RegisterSet.remove(edit self, number: u8) {
  @bits[number / 64] &= ~(u64(1) << Int(number % 64))
}

inline fn RegisterSet.short_ones(self) -> u16 { u16.wrap(@bits[0]) }

inline fn RegisterSet.set_short_ones(edit self, registers: u16) {
  @bits[0] = (@bits[0] & ~u64(0xffff)) | registers
}

pub type Walk {
  pub readonly roots: Roots,
  // Where the next frame to visit ends.
  end: Size = 0,
  // For each register, the position where that frame finds it: in the nearest callee that saved it,
  // or in the register itself if none did.
  positions: List<Size> = [],
  // The registers whose values an inner frame has already described.
  described: RegisterSet = RegisterSet {},
  // The last derived pointer that was seen in each register. It's still there if its position is.
  derived: List<Listed> = [],
  // Whether two frames' bases had to be compared, for which a register itself had to be read.
  pub readonly has_read_register: Bool = false,
  // This is only kept for its memory.
  frame: Frame = Frame { size: 0 },
}

pub fn Walk.into_roots(take self) -> Roots { take @roots }

// Where a caller of the last frame would find a register, and whether that value is described.
pub fn Walk.register(self, number: u8) -> (Size, Bool) {
  (@positions[number], @described.has(number))
}

// `frames` has where each description starts, as far out as the stack could be unwound.
fn Walk.visit_thread(edit self, table: Table, thread: View, frames: [Size]) fails StackProblem {
  @end = thread.stack.size
  @described = RegisterSet {}
  register_count = thread.registers.size.clamp(short_registers, 256)
  @positions.grow_to(register_count, 0)
  @derived.grow_to(register_count, Listed { position: 0, base: 0 })
  for number in 0..register_count {
    position = thread.stack.size + number
    (@positions[number], @derived[number]) = (position, Listed { position, base: position })
  }

  descriptions = table.descriptions.bytes[..]
  has_short_positions = thread.stack.size + short_registers <= roots.listed
  var done = 0
  while done < frames.size {
    if has_short_positions and not encoding.is_long(descriptions[frames[done]]) {
      done += @visit_short_frames(descriptions, thread, frames[done..])
      if done == frames.size { break }
    }

    descriptions.prefetch(frames[min(done + lookahead, frames.size - 1)])
    _ = table.descriptions.decode(frames[done], edit @frame)
    @visit_frame(thread)
    done += 1
  }

  if @end > 0 {
    fail if table.has(thread.stack[@end - 1]) { :truncated_frame } else { :unknown_return_address }
  }

  @roots.end_thread()
}

// Visits `@frame`, which may be any frame at all.
inline fn Walk.visit_frame(edit self, thread: View) fails StackProblem {
  start = @end - 1 - @frame.size
  for i in 0..@frame.references.size {
    location = @frame.references[i]
    position = @position_of(thread, location, start)
    if location is :register(number) and @is_repeat(thread, number, position) { continue }
    @roots.add_reference(position)
  }

  for i in 0..@frame.derived.size {
    derived = @frame.derived[i]
    base = @position_of(thread, derived.base, start)
    root = Listed { position: @position_of(thread, derived.pointer, start), base }
    if derived.pointer is :register(number) {
      if @is_repeat(thread, number, base) { continue }
      @derived[number] = root
    }

    @roots.add_listed(root)
  }

  // This comes last, since the saves only affect where this frame's callers find their registers.
  for saved in @frame.saved {
    if saved.register >= thread.registers.size { fail :missing_register(saved.register) }
    @positions[saved.register] = start + saved.slot
    @described.remove(saved.register)
  }

  @end = start
}

inline fn Walk.position_of(self, thread: View, location: Location, start: Size) -> Size
    fails StackProblem {
  match location {
    :slot(number) => start + number
    :register(number) if number < thread.registers.size => @positions[number]
    :register(number) => fail :missing_register(number)
  }
}

// A slot belongs to one frame, but a register that no callee saves is seen by several. This notes
// that one of them ties it to the base at a position, and returns whether an inner one already has.
inline fn Walk.is_repeat(edit self, thread: View, number: u8, base: Size) -> Bool
    fails StackProblem {
  if not @described.has(number) {
    @described.add(number)
    return false
  }

  position = @positions[number]
  earlier = if @derived[number].position == position { @derived[number].base } else { position }
  if earlier == base { return true }

  @has_read_register |= max(earlier, base) >= thread.stack.size
  if thread.word_at(earlier) != thread.word_at(base) { fail :conflicting_register(number) }
  true
}

type Row = [u32; 8]

// Does what `visit_frame` would for as many frames as it can, and returns how many that was. It
// stops at one that's long, or names a register that's missing or already described.
//
// The number of roots in a frame can't be predicted, so this takes no branch on it. It works out
// 16 positions at once, and keeps those that it needs.
simd fn Walk.visit_short_frames(
  edit self,
  descriptions: [u8],
  thread: View,
  frames: [Size],
) -> Size {
  var low = [u32(0); 8], high = [u32(0); 8]
  edit positions = @positions[..short_registers]
  for k in 0..8 {
    (low[k], high[k]) = (u32(positions[k]), u32(positions[8 + k]))
  }

  // The low half has the registers that can't be roots, and the high half those that can't be
  // saved.
  missing = u32(u16.wrap(u32(0xffff) << min(thread.registers.size, short_registers)))
  var barred = (missing << 16) | missing | @described.short_ones()
  var end = u32(@end), done: Size = 0
  while done < frames.size {
    if frames.get(done + lookahead) is some(later) {
      descriptions.prefetch(later)
      descriptions.prefetch(later + 24)
    }

    bytes = descriptions[frames[done]..frames[done] + encoding.padding]
    header = Header.at(bytes, 0)
    named = (u32(header.saved_registers) << 16) | header.root_registers
    if encoding.is_long(header.size) or named & barred != 0 { break }

    end -= u32(header.size) + 1
    add_references(edit @roots, bytes, 0, header.references, low, high, end)
    if header.references > 16 {
      for at in 16..Int(header.references) by 16 {
        add_references(edit @roots, bytes, at, header.references, low, high, end)
      }
    }

    saves = header_size + Int(header.references)
    if header.derived > 0 {
      pairs = frames[done] + saves + header.saved_registers.count_ones()
      for i in 0..Int(header.derived) {
        pair = row_at(descriptions, pairs + 2 * i)
        found = positions_of(pair, low, high, end)
        root = Listed { position: found[0], base: found[1] }
        @roots.add_listed(root)
        if pair[0] < short_registers { @derived[pair[0]] = root }
      }
    }

    low_saves = u8.wrap(header.saved_registers)
    save(edit low, low_saves, row_at(bytes, saves), end)
    save(
      edit high,
      u8(header.saved_registers >> 8),
      row_at(bytes, saves + low_saves.count_ones()),
      end,
    )
    barred = (barred | header.root_registers) & ~u32(header.saved_registers)
    done += 1
  }

  for k in 0..8 { (positions[k], positions[8 + k]) = (low[k], high[k]) }
  @described.set_short_ones(u16.wrap(barred & ~missing))
  @end = end
  done
}

inline fn add_references(
  edit found: Roots,
  bytes: [u8],
  at: Size,
  count: u8,
  low: Row,
  high: Row,
  end: u32,
) {
  first = positions_of(row_at(bytes, header_size + at), low, high, end)
  second = positions_of(row_at(bytes, header_size + at + 8), low, high, end)
  found.add_references(first, second, min(count - at, 16))
}

inline fn row_at(bytes: [u8], at: Size) -> Row {
  part = bytes[at..at + 8]
  var row = [u32(0); 8]
  for k in 0..8 { row[k] = part[k] }
  row
}

// Returns the position of each short code. `low` and `high` have those of the registers. Lanes past
// the end of a list hold any bytes at all, so their sums may wrap.
inline fn positions_of(codes: Row, low: Row, high: Row, start: u32) -> Row {
  var row = [u32(0); 8]
  for k in 0..8 {
    lane = Int(codes[k] & 7)
    in_register = if i32.wrap(codes[k]) > 7 { high[lane] } else { low[lane] }
    in_slot = start -% short_registers +% codes[k]
    row[k] = if i32.wrap(codes[k]) >= short_registers { in_slot } else { in_register }
  }

  row
}

// For each set of 8 registers, which of the set's members each one is, or 8 if it isn't in the set.
const ranks: List<[u8; 8]> = List.filled_by(256, set => {
  var row = [u8(8); 8]
  for k in 0..8 {
    if (set >> k) & 1 == 1 { row[k] = u8((set % (1 << k)).count_ones()) }
  }

  row
})

// Moves each register in the set to its slot. `slots` has those of the set's members, in order.
inline fn save(edit positions: Row, set: u8, slots: Row, start: u32) {
  rank = row_at(ranks[set], 0)
  for k in 0..8 {
    positions[k] = if rank[k] == 8 { positions[k] } else { start +% slots[Int(rank[k] & 7)] }
  }
}
