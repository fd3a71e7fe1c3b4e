// Finds the roots of stopped threads, without changing anything.

import ./frames { Frame, Location }
import ./tables { Table }
import ./threads { Place, Thread }

// A word that has to follow the object at `base`. For a reference, the word is `base` itself.
pub data Root { thread: Size, place: Place, base: u64 }

pub type StackProblem =
  | unknown_return_address
  // The frame has more slots than there are words below its return address.
  | truncated_frame
  | missing_register(u8)
  // Two frames share one value of a register, and tie it to different objects.
  | conflicting_register(u8)

// `position` is where the frame's return address is in the thread's stack.
pub data BadStack { thread: Size, position: Size, return_address: u64, problem: StackProblem }

BadStack is Shown {
  fn text(self) -> Text {
    reason = match @problem {
      :unknown_return_address => "isn't in the table"
      :truncated_frame => "has a frame that's larger than the rest of the stack"
      :missing_register(number) => "names register {number}, which the thread doesn't have"
      :conflicting_register(number) => "disagrees with an inner frame about register {number}"
    }

    "return address 0x{@return_address.hex(1)}, at word {@position} of thread {@thread}, {reason}"
  }
}

// What's known about one register, as the frame that's being visited sees it.
type Register {
  // Where the nearest callee saved it, or the register itself if none did.
  place: Place,
  // The base that it was tied to, if a frame has already described this same value.
  base: u64? = none,
}

type Walk { roots: List<Root> = [], thread_index: Size = 0, registers: List<Register> = [] }

pub fn find_roots(table: Table, threads: [Thread]) -> List<Root> fails BadStack {
  tested claim if succeeds {
    every thread in threads { is_known(table, thread.stack) }
  }

  var walk = Walk {}
  for index, thread in threads { walk.visit_thread(table, index, thread) }
  take walk.roots
}

fn Walk.visit_thread(edit self, table: Table, index: Size, thread: Thread) fails BadStack {
  tested claim if succeeds { is_known(table, thread.stack) }

  @thread_index = index
  @registers.clear()
  for number in 0..min(thread.registers.size, 256) {
    @registers.push(Register { place: :register(u8(number)) })
  }

  var end = thread.stack.size, frame = Frame { size: 0 }
  while end > 0 {
    position = end - 1
    end = @visit_frame(table, thread, position, edit frame) catch problem {
      fail BadStack { thread: index, position, return_address: thread.stack[position], problem }
    }
  }
}

// Visits the frame whose return address is at `position`, and returns where that frame starts.
inline fn Walk.visit_frame(
  edit self,
  table: Table,
  thread: Thread,
  position: Size,
  edit frame: Frame,
) -> Size fails StackProblem {
  if not table.describe_into(thread.stack[position], edit frame) { fail :unknown_return_address }
  start = Size.of(position - frame.size) else fail :truncated_frame
  for location in frame.references {
    @add_root(location, start, thread.word(@place_of(location, start)))
  }

  for derived in frame.derived {
    @add_root(derived.pointer, start, thread.word(@place_of(derived.base, start)))
  }

  // This comes last, since the saves only affect where this frame's callers find their registers.
  for saved in frame.saved {
    edit register = @registers.get(saved.register) else fail :missing_register(saved.register)
    register = Register { place: :stack(start + saved.slot) }
  }

  start
}

inline fn Walk.place_of(self, location: Location, start: Size) -> Place fails StackProblem {
  match location {
    :slot(number) => :stack(start + number)
    :register(number) => @registers.get(number)?.place else fail :missing_register(number)
  }
}

inline fn Walk.add_root(edit self, location: Location, start: Size, base: u64) fails StackProblem {
  place = @place_of(location, start)

  // A slot belongs to one frame, but a register that no callee saves is seen by several.
  if location is :register(number) {
    if @registers[number].base is some(earlier) {
      if earlier != base { fail :conflicting_register(number) }
      return
    }

    @registers[number].base = base
  }

  if base != 0 { @roots.push(Root { thread: @thread_index, place, base }) }
}

// Whether a stack is made of whole frames, each with a return address that's in the table.
pub spec fn is_known(table: Table, stack: [u64]) -> Bool {
  return_address = stack.last() else return true
  size = table.frame_size(return_address) else return false
  0 <= size < stack.size and is_known(table, stack[..stack.size - 1 - size])
}
