// The roots that a walk has found, at about four bytes each, and the step that updates them.

import ./threads { View }

// In place of a position, this stands for the next root in `Roots.listed`.
pub const listed = 0xffff_ffff

// How many roots ahead a stack word is fetched.
const lookahead = 64

// The positions of a root and of the reference that it follows.
pub data Listed { position: Size, base: Size }

// It also has the null references, and the pointers derived from them.
pub type Roots {
  // Most roots are references, and only their positions are needed.
  positions: List<u32> = [],
  // The others are derived pointers, and those whose positions are too large.
  listed: List<Listed> = [],
  ends: List<Ends> = [],
}

// Where one thread's roots end in each list.
data Ends { positions: Size = 0, listed: Size = 0 }

pub fn Roots.new() -> Roots { Roots {} }

// Has room for the roots that stacks of this size usually have.
pub fn Roots.with_room(stack_words: Int) -> Roots {
  var roots = Roots {}
  roots.positions.reserve(stack_words * 3 / 8 + 32)
  roots
}

pub inline fn Roots.add_reference(edit self, position: Size) {
  if position < listed {
    @positions.push(u32(position))
  } else {
    @add_listed(Listed { position, base: position })
  }
}

// `row_from(i)` returns 8 positions from the one numbered `i`. It may be asked for 16 more than
// `count`, and those that are kept have to be below `listed`.
pub inline fn Roots.add_references(edit self, count: u8, row_from: fn(Size) -> [u32; 8]) {
  size = @positions.size + count
  (first, second) = (row_from(0), row_from(8))
  @positions.extend(first)
  @positions.extend(second)
  if count > 16 {
    for at in 16..Int(count) by 8 { @positions.extend(row_from(at)) }
  }

  @positions.truncate(size)
}

pub inline fn Roots.add_listed(edit self, root: Listed) {
  @positions.push(listed)
  @listed.push(root)
}

pub fn Roots.end_thread(edit self) {
  @ends.push(Ends { positions: @positions.size, listed: @listed.size })
}

pub fn Roots.count(self) -> Size { @positions.size }

pub fn Roots.has(self, position: Size) -> Bool {
  (position < listed and @positions.has(u32(position)))
    or @listed.any(root => root.position == position)
}

// The roots of one thread, and how many come before them.
pub type ThreadRoots { positions: [u32], listed: [Listed], before: Size }

pub inline fn Roots.of_thread(self, thread: Size) -> ThreadRoots {
  (from, to) = (if thread == 0 { Ends {} } else { @ends[thread - 1] }, @ends[thread])
  ThreadRoots {
    positions: @positions[from.positions..to.positions],
    listed: @listed[from.listed..to.listed],
    before: from.positions,
  }
}

// Calls `visit` with each root's position and base, in order.
pub inline fn ThreadRoots.each(self, thread: View, visit: fn(Size, u64)) {
  var next = 0
  stack = thread.stack.first_items(listed)
  for i, position in @positions {
    if @positions.get(i + lookahead) is some(later) { stack.prefetch(later) }
    if position < stack.size {
      visit(position, stack[position])
    } else if position == listed {
      visit(@listed[next].position, thread.word_at(@listed[next].base))
      next += 1
    } else {
      visit(position, thread.word_at(position))
    }
  }
}

// `move` is given each root's number and base, and returns where that object is now. It has to
// return null for null.
pub inline fn ThreadRoots.update(
  self,
  edit stack: [u64],
  edit registers: [u64],
  move: fn(Size, u64) -> u64,
) {
  // These are read first, since a base is updated before the pointers that are derived from it.
  bases = @listed.map(root => View { stack, registers }.word_at(root.base))

  var next = 0
  near = min(stack.size, listed)
  for i, position in @positions {
    if @positions.get(i + lookahead) is some(later) { stack.prefetch(later) }
    if position < near {
      stack[position] = move(@before + i, stack[position])
    } else if position == listed {
      (pointer, base) = (@listed[next].position, bases[next])
      word = follow(View { stack, registers }.word_at(pointer), base, move(@before + i, base))
      threads.set_word(edit stack, edit registers, pointer, word)
      next += 1
    } else {
      edit register = registers[position - stack.size]
      register = move(@before + i, register)
    }
  }
}

// Addresses wrap around, as they do on a processor, so a pointer can be any distance from its base.
inline fn follow(pointer: u64, base: u64, new_base: u64) -> u64 {
  claim result -% new_base == pointer -% base

  pointer +% (new_base -% base)
}
