// Finds the roots of stopped threads, without changing anything.

part short_frames, proofs/walking, proofs/short_frames

import ./bits
import ./encoding { Header, header_size, short_registers }
import ./frames { Frame, Location }
import ./stacks { Mention, Progress, max_registers }
import ./tables { Table }
import ./roots { FullRoot, Roots }
import ./threads { View }
import ./unwinding { Guesses }

pub type StackProblem =
  | unknown_return_address
  // The frame has more slots than there are words below its return address.
  | truncated_frame
  | missing_register(u8)
  // Two frames share one value of a register, and tie it to different objects.
  | conflicting_register(u8)

// `position` is where the frame's return address is in the thread's stack.
pub data BadStack { thread: Size, position: Size, return_address: u64, problem: StackProblem }

BadStack is Shown {
  fn text(self) -> Text {
    reason = match @problem {
      :unknown_return_address => "isn't in the table"
      :truncated_frame => "has a frame that's larger than the rest of the stack"
      :missing_register(number) => "names register {number}, which the thread doesn't have"
      :conflicting_register(number) => "disagrees with an inner frame about register {number}"
    }

    "return address 0x{@return_address.hex(1)}, at word {@position} of thread {@thread}, {reason}"
  }
}

// How many frames ahead a description is fetched.
const lookahead = 24

// A failure numbers the threads from `first`.
pub fn walk(table: Table, threads: [View], first: Size) -> Walk fails BadStack {
  claim succeeds == every thread in threads { stacks.is_sound(table, thread) }
  claim if succeeds { result.has_walked(table, threads) }

  guesses = Guesses.new(table, threads)
  var state = Walk { roots: Roots.with_room(threads.sum(thread => thread.stack.size)) }
  var frames = List<Size>()
  for index, thread in threads {
    guesses.unwind(table, index, thread.stack, edit frames)
    state.visit_thread(table, thread, frames) catch problem {
      position = state.end - 1
      fail BadStack {
        thread: first + index,
        position,
        return_address: thread.stack[position],
        problem,
      }
    }
  }

  state
}

pub spec fn Walk.has_walked(self, table: Table, threads: [View]) -> Bool {
  @roots.open().is_empty()
    and @roots.ended().size == threads.size
    and (every t, thread in threads { stacks.are_roots(@roots.ended()[t], table, thread) })
    and if threads.last() is some(thread) {
      @ends_as(table, thread, @roots.ended()[threads.size - 1])
    } else {
      true
    }
}

// What a walk knows when it has reached the bottom of a stack and found these roots.
pub spec fn Walk.ends_as(self, table: Table, thread: View, found: [Mention]) -> Bool {
  opaque
  all = stacks.described(table, thread)
  (@has_read_register or stacks.agree_for_any_registers(all.mentions, thread))
    and every number in 0..min(thread.registers.size, max_registers) {
      (home, is_described) = @sees(number)
      all.homes.get(number) == home and is_described == stacks.has_position(found, home)
    }
}

type RegisterSet { bits: [u64; 4] = [0; 4] }

inline fn RegisterSet.has(self, number: u8) -> Bool {
  claim result == @flags()[number]

  (@bits[number / 64] >> Int(number % 64)) & 1 == 1
}

inline fn RegisterSet.add(edit self, number: u8) {
  claim @flags() == (old self).flags().with_item_at(number, true)

  @bits[number / 64] |= u64(1) << Int(number % 64)
}

inline fn RegisterSet.remove(edit self, number: u8) {
  claim @flags() == (old self).flags().with_item_at(number, false)

  @bits[number / 64] &= ~(u64(1) << Int(number % 64))
}

inline fn RegisterSet.short_ones(self) -> u16 { u16.wrap(@bits[0]) }

inline fn RegisterSet.set_short_ones(edit self, registers: u16) {
  claim every number, flag in @flags() {
    flag
      == if number < short_registers {
        has_bit(registers, number)
      } else {
        (old self).flags()[number]
      }
  }

  proof setting_the_low_bits(@bits[0], registers)
  @bits[0] = (@bits[0] & ~u64(0xffff)) | registers
}

pub type Walk {
  pub readonly roots: Roots,
  // Where the next frame to visit ends.
  end: Size = 0,
  // For each register, the position where that frame finds it: in the nearest callee that saved it,
  // or in the register itself if none did.
  positions: List<Size> = [],
  // The registers whose values an inner frame has already described.
  described: RegisterSet = RegisterSet {},
  // The last derived pointer that was seen in each register. It's still there if its position is.
  derived: List<FullRoot> = [],
  // Whether two frames' bases had to be compared, for which a register itself had to be read.
  pub readonly has_read_register: Bool = false,
  // This is only kept for its memory.
  frame: Frame = Frame { size: 0 },
  progress: ProofOnly<Progress> = proof_only(Progress { end: 0, homes: [] }),
}

pub spec fn Walk.sees(self, number: Int) -> (Int, Bool) {
  (Int(@positions.get(number) else 0), @described.flags().get(number) == true)
}

pub fn Walk.into_roots(take self) -> Roots {
  claim result == old @roots

  take @roots
}

// Where a caller of the last frame would find a register, and whether that value is described.
pub fn Walk.register(self, number: u8) -> (Size, Bool) {
  claim result.0 == @sees(number).0 and result.1 == @sees(number).1

  (@positions[number], @described.has(number))
}

// `frames` has where each description starts, as far out as the stack could be unwound.
fn Walk.visit_thread(edit self, table: Table, thread: View, frames: [Size]) fails StackProblem {
  proved require @roots.open().is_empty()
  proved require frames == unwinding.descriptions_below(table, thread.stack, thread.stack.size)
  claim succeeds == stacks.is_sound(table, thread)
  claim if succeeds {
    count = (old self).roots.ended().size
    @roots.open().is_empty()
      and @roots.ended().size == count + 1
      and @roots.ended()[..count] == (old self).roots.ended()
      and stacks.are_roots(@roots.ended()[count], table, thread)
      and @ends_as(table, thread, @roots.ended()[count])
  }

  @start_thread(table, thread)
  descriptions = table.descriptions.bytes[..]
  has_short_positions = thread.stack.size + short_registers <= roots.position_limit
  var done = 0
  while done < frames.size {
    invariant @is_on_track(table, thread) and @roots.ended() == old @roots.ended()

    if has_short_positions and not encoding.is_long(descriptions[frames[done]]) {
      done += @visit_short_frames(table, thread, frames[done..])
      if done == frames.size { break }
    }

    descriptions.prefetch(frames[min(done + lookahead, frames.size - 1)])
    _ = table.descriptions.decode(frames[done], edit @frame)
    @visit_frame(table, thread)
    done += 1
  }

  proof the_last_frame(self, table, thread)
  if @end > 0 {
    fail if table.has(thread.stack[@end - 1]) { :truncated_frame } else { :unknown_return_address }
  }

  @roots.end_thread()
}

inline fn Walk.start_thread(edit self, _table: Table, thread: View) {
  proved require @roots.open().is_empty()
  claim @is_on_track(_table, thread) and @end == thread.stack.size and @roots == old @roots

  @end = thread.stack.size
  @described = RegisterSet {}
  register_count = thread.registers.size.clamp(short_registers, 256)
  @positions.grow_to(register_count, 0)
  @derived.grow_to(register_count, FullRoot { position: 0, base: 0 })
  for number in 0..register_count {
    position = thread.stack.size + number
    (@positions[number], @derived[number]) = (position, FullRoot { position, base: position })
  }

  @progress = proof_only(stacks.at_top(thread))
  proof the_top_is_on_track(@notes(), _table, thread)
}

// Visits `@frame`, which may be any frame at all.
inline fn Walk.visit_frame(edit self, _table: Table, thread: View) fails StackProblem {
  proved require @is_on_track(_table, thread)
    and stacks.frame_below(_table, thread.stack, @end) == @frame
  claim if fails { not stacks.is_sound(_table, thread) }
  claim if succeeds {
    @is_on_track(_table, thread)
      and @end == old @end - 1 - old @frame.size
      and @roots.ended() == old @roots.ended()
  }

  spec (progress, frame) = (@progress, @frame)
  spec next = progress.after(frame, thread.registers.size)
  proof entering_a_frame(progress, @notes(), _table, thread, frame)
  start = @end - 1 - @frame.size
  for i in 0..@frame.references.size {
    location = @frame.references[i]
    @visit_root(thread, location, location, start, proof_only(i))
  }

  for i in 0..@frame.derived.size {
    invariant @has_only_noted_since(old self)
      and @notes().have_seen(progress, thread, frame, frame.references.size + i)

    derived = @frame.derived[i]
    @visit_root(thread, derived.pointer, derived.base, start, proof_only(frame.references.size + i))
  }

  // This comes last, since the saves only affect where this frame's callers find their registers.
  spec notes = @notes()
  proof stacks.saves_move_homes(progress, frame)
  for done, saved in @frame.saved {
    invariant @positions.size == old @positions.size and every number, position in @positions {
      if any entry in frame.saved[..done] { entry.register == number } {
        position == next.homes[number]
      } else {
        position == (old @positions)[number]
      }
    }

    if saved.register >= thread.registers.size { fail :missing_register(saved.register) }
    @positions[saved.register] = start + saved.slot
    @described.remove(saved.register)
  }

  @end = start
  @progress = proof_only(next)
  proof leaving_a_frame(progress, notes, @notes(), _table, thread, frame)
}

// Visits the frame's root that's numbered `_n`. A reference is its own base.
inline fn Walk.visit_root(
  edit self,
  thread: View,
  location: Location,
  base_location: Location,
  start: Size,
  _n: ProofOnly<Int>,
) fails StackProblem {
  spec progress = old @progress
  spec frame = old @frame
  proved require @has_homes(thread)
    and progress.is_orderly(thread)
    and frame.is_tidy()
    and start == progress.end - 1 - frame.size
  proved require 0 <= _n < frame.references.size + frame.derived.size
    and stacks.nth_root(frame, _n) == (location, base_location)
  proved require @notes().have_seen(progress, thread, frame, _n)
  claim if fails { is_refused(progress, thread, frame) }
  claim if succeeds {
    @has_only_noted_since(old self) and @notes().have_seen(progress, thread, frame, _n + 1)
  }

  proof checking_a_root(progress, @notes(), thread, frame, _n)
  base = @position_of(thread, base_location, start)
  position = @position_of(thread, location, start)
  if location is :register(number) and @is_repeat(thread, number, base) {
    proof a_repeated_root(progress, (old self).notes(), @notes(), thread, frame, _n)
    return
  }

  if location == base_location {
    @roots.add_reference(position)
  } else {
    if location is :register(number) { @derived[number] = FullRoot { position, base } }
    @roots.add_full(FullRoot { position, base })
  }

  proof a_new_root(progress, (old self).notes(), @notes(), thread, frame, _n)
}

inline fn Walk.position_of(self, thread: View, location: Location, start: Size) -> Size
    fails StackProblem {
  match location {
    :slot(number) => start + number
    :register(number) if number < thread.registers.size => @positions[number]
    :register(number) => fail :missing_register(number)
  }
}

// A slot belongs to one frame, but a register that no callee saves is seen by several. This notes
// that one of them ties it to the base at a position, and returns whether an inner one already has.
inline fn Walk.is_repeat(edit self, thread: View, number: u8, base: Size) -> Bool
    fails StackProblem {
  if not @described.has(number) {
    @described.add(number)
    return false
  }

  position = @positions[number]
  earlier = if @derived[number].position == position { @derived[number].base } else { position }
  if earlier == base { return true }

  @has_read_register |= max(earlier, base) >= thread.stack.size
  if thread.word_at(earlier) != thread.word_at(base) { fail :conflicting_register(number) }
  true
}
