// The roots that a walk has found, at about four bytes each, and the step that updates them.

import ./threads { Place, Thread }

// A word that has to follow the object at `base`. For a reference, the word is `base` itself.
pub data Root { thread: Size, place: Place, base: u64 }

// In place of a position, this stands for the next root in `Roots.listed`.
pub const listed = 0xffff_ffff

// How many roots ahead a stack word is fetched.
const lookahead = 64

type Listed { position: Size, base: u64 }

// It also has the null references, and the pointers derived from them.
pub type Roots {
  // Most roots are references, and only their positions are needed.
  positions: List<u32> = [],
  // The others are derived pointers, and those whose positions are too large. Their bases were all
  // read during the walk, so it doesn't matter that a pointer is updated after its base.
  listed: List<Listed> = [],
  // Where each thread's roots end in `positions`.
  ends: List<Size> = [],
}

pub fn Roots.new() -> Roots { Roots {} }

pub inline fn Roots.add_reference(edit self, thread: Thread, position: Size) {
  if position < listed {
    @positions.push(u32(position))
  } else {
    @add_listed(position, thread.word_at(position))
  }
}

// Adds the first `count` of 16 positions, which have to be below `listed`.
pub inline fn Roots.add_references(edit self, first: [u32; 8], second: [u32; 8], count: Size) {
  size = @positions.size + count
  @positions.extend(first)
  @positions.extend(second)
  @positions.truncate(size)
}

pub inline fn Roots.add_listed(edit self, position: Size, base: u64) {
  @positions.push(listed)
  @listed.push(Listed { position, base })
}

pub fn Roots.end_thread(edit self) { @ends.push(@positions.size) }

inline fn Roots.positions_in(self, thread: Size) -> [u32] {
  @positions[if thread == 0 { 0 } else { @ends[thread - 1] }..@ends[thread]]
}

// Calls `visit` with each root's thread, position and base, in order.
inline fn Roots.each(self, threads: [Thread], visit: fn(Size, Size, u64)) {
  var next_listed = 0
  for index, thread in threads {
    positions = @positions_in(index)
    stack = thread.stack.first_items(listed)
    for i, position in positions {
      stack.prefetch(positions[min(i + lookahead, positions.size - 1)])
      if position < stack.size {
        visit(index, position, stack[position])
      } else if position == listed {
        visit(index, @listed[next_listed].position, @listed[next_listed].base)
        next_listed += 1
      } else {
        visit(index, position, thread.word_at(position))
      }
    }
  }
}

pub inline fn Roots.each_base(self, threads: [Thread], visit: fn(u64)) {
  @each(threads, (_, _, base) => visit(base))
}

// Leaves out those whose base is null.
pub fn Roots.list(self, threads: [Thread]) -> List<Root> {
  var found = List<Root>()
  found.reserve_exact(@positions.size)
  @each(threads, (thread, position, base) => {
    if base != 0 {
      found.push(Root { thread, place: threads[thread].place_at(position), base })
    }
  })

  found
}

// `move` is given each root's base unless that's null, and returns where the object is now.
pub inline fn Roots.update(self, edit threads: [Thread], move: fn(u64) -> u64) {
  var next_listed = 0
  for index, edit thread in threads {
    positions = @positions_in(index)
    for i, position in positions {
      thread.stack.prefetch(positions[min(i + lookahead, positions.size - 1)])
      if position == listed {
        root = @listed[next_listed]
        next_listed += 1
        if root.base != 0 {
          follow(edit thread.word_at(root.position), root.base, move(root.base))
        }
      } else {
        edit word = thread.word_at(position)
        if word != 0 { word = move(word) }
      }
    }
  }
}

// Addresses wrap around, as they do on a processor, so a pointer can be any distance from its base.
inline fn follow(edit word: u64, base: u64, new_base: u64) {
  claim word -% new_base == (old word) -% base

  word +%= new_base -% base
}

// Whether the threads have kept their sizes, and every word that isn't one of the roots.
pub spec fn only_roots_differ(before: [Thread], after: [Thread], roots: [Root]) -> Bool {
  after.size == before.size and every t, thread in before {
    after[t].stack.size == thread.stack.size
      and after[t].registers.size == thread.registers.size
      and (every i, word in thread.stack {
        after[t].stack[i] == word
          or any root in roots { root.thread == t and root.place is :stack(n) and n == i }
      })
      and every i, word in thread.registers {
        after[t].registers[i] == word
          or any root in roots { root.thread == t and root.place is :register(n) and n == i }
      }
  }
}
