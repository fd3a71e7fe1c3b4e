// The roots that a walk has found, at about four bytes each, and the step that updates them.

import ./threads { Place, Thread }

// A word that has to follow the object at `base`. For a reference, the word is `base` itself.
pub data Root { thread: Size, place: Place, base: u64 }

// In place of a position, this stands for the next root in `Roots.listed`.
pub const listed = 0xffff_ffff

// How many roots ahead a stack word is fetched.
const lookahead = 64

// The positions of a root and of the reference that it follows.
pub data Listed { position: Size, base: Size }

// It also has the null references, and the pointers derived from them.
pub type Roots {
  // Most roots are references, and only their positions are needed.
  positions: List<u32> = [],
  // The others are derived pointers, and those whose positions are too large.
  listed: List<Listed> = [],
  ends: List<Ends> = [],
}

// Where one thread's roots end in each list.
data Ends { positions: Size = 0, listed: Size = 0 }

pub fn Roots.new() -> Roots { Roots {} }

pub inline fn Roots.add_reference(edit self, position: Size) {
  if position < listed {
    @positions.push(u32(position))
  } else {
    @add_listed(Listed { position, base: position })
  }
}

// `row_from(i)` returns 8 positions from the one numbered `i`. It may be asked for 16 more than
// `count`, and those that are kept have to be below `listed`.
pub inline fn Roots.add_references(edit self, count: u8, row_from: fn(Size) -> [u32; 8]) {
  size = @positions.size + count
  (first, second) = (row_from(0), row_from(8))
  @positions.extend(first)
  @positions.extend(second)
  if count > 16 {
    for at in 16..Int(count) by 8 { @positions.extend(row_from(at)) }
  }

  @positions.truncate(size)
}

pub inline fn Roots.add_listed(edit self, root: Listed) {
  @positions.push(listed)
  @listed.push(root)
}

pub fn Roots.end_thread(edit self) {
  @ends.push(Ends { positions: @positions.size, listed: @listed.size })
}

inline fn Roots.of_thread(self, thread: Size) -> ([u32], [Listed]) {
  (from, to) = (if thread == 0 { Ends {} } else { @ends[thread - 1] }, @ends[thread])
  (@positions[from.positions..to.positions], @listed[from.listed..to.listed])
}

// Calls `visit` with each root's thread, position and base, in order.
inline fn Roots.each(self, threads: [Thread], visit: fn(Size, Size, u64)) {
  var next_listed = 0
  for index, thread in threads {
    positions = @of_thread(index).0
    stack = thread.stack.first_items(listed)
    for i, position in positions {
      stack.prefetch(positions[min(i + lookahead, positions.size - 1)])
      if position < stack.size {
        visit(index, position, stack[position])
      } else if position == listed {
        visit(index, @listed[next_listed].position, thread.word_at(@listed[next_listed].base))
        next_listed += 1
      } else {
        visit(index, position, thread.word_at(position))
      }
    }
  }
}

pub inline fn Roots.each_base(self, threads: [Thread], visit: fn(u64)) {
  @each(threads, (_, _, base) => visit(base))
}

// Leaves out those whose base is null.
pub fn Roots.list(self, threads: [Thread]) -> List<Root> {
  var found = List<Root>()
  found.reserve_exact(@positions.size)
  @each(threads, (thread, position, base) => {
    if base != 0 {
      found.push(Root { thread, place: threads[thread].place_at(position), base })
    }
  })

  found
}

// `move` is given each root's base unless that's null, and returns where the object is now.
pub inline fn Roots.update(self, edit threads: [Thread], move: fn(u64) -> u64) {
  var bases = List<u64>()
  for index, edit thread in threads {
    (positions, others) = @of_thread(index)

    // These are read first, since a base is updated before the pointers that are derived from it.
    bases.clear()
    for root in others { bases.push(thread.word_at(root.base)) }

    var next = 0
    for i, position in positions {
      thread.stack.prefetch(positions[min(i + lookahead, positions.size - 1)])
      if position == listed {
        base = bases[next]
        if base != 0 {
          follow(edit thread.word_at(others[next].position), base, move(base))
        }

        next += 1
      } else {
        edit word = thread.word_at(position)
        if word != 0 { word = move(word) }
      }
    }
  }
}

// Addresses wrap around, as they do on a processor, so a pointer can be any distance from its base.
inline fn follow(edit word: u64, base: u64, new_base: u64) {
  claim word -% new_base == (old word) -% base

  word +%= new_base -% base
}

// Whether the threads have kept their sizes, and every word that isn't one of the roots.
pub spec fn only_roots_differ(before: [Thread], after: [Thread], roots: [Root]) -> Bool {
  after.size == before.size and every t, thread in before {
    after[t].stack.size == thread.stack.size
      and after[t].registers.size == thread.registers.size
      and (every i, word in thread.stack {
        after[t].stack[i] == word
          or any root in roots { root.thread == t and root.place is :stack(n) and n == i }
      })
      and every i, word in thread.registers {
        after[t].registers[i] == word
          or any root in roots { root.thread == t and root.place is :register(n) and n == i }
      }
  }
}
