// The roots that a walk has found, at about four bytes each, and the step that updates them.

part proofs/roots

import ./stacks { Mention }
import ./threads { View }

// In place of a position, this stands for the next root in `Roots.full`.
const full_marker = 0xffff_ffff

// Only a position below this fits in four bytes, and can't be taken for the marker.
pub const position_limit = full_marker

// A root's number is a Size.
pub const max_roots = 1 << 56

// How many roots ahead a stack word is fetched.
const lookahead = 64

// A root that's written in full: its own position, and that of the reference that it follows.
pub data FullRoot { position: Size, base: Size }

// It also has the null references, and the pointers derived from them.
pub type Roots {
  // Most roots are references, and only their positions are needed.
  positions: List<u32> = [],
  // The others are derived pointers, and those whose positions are too large.
  full: List<FullRoot> = [],
  ends: List<Ends> = [],
}
  claim are_bounds(@ends, @positions, @full)

// Where one thread's roots end in each list.
data Ends { positions: Size = 0, full: Size = 0 }

// The roots of each thread that has been walked.
pub spec fn Roots.ended(self) -> [List<Mention>] {
  opaque

  claim result.size == @ends.size

  range_list(0, @ends.size)
    .map(thread => @between(start_in(@ends, thread), start_in(@ends, thread + 1)))
}

// The roots so far of the thread that's being walked.
pub spec fn Roots.open(self) -> [Mention] {
  opaque
  @between(start_in(@ends, @ends.size), Ends { positions: @positions.size, full: @full.size })
}

// How many roots the first few threads have.
pub spec fn count_in(lists: [List<Mention>], threads: Int) -> Int {
  claim result >= 0

  if threads <= 0 or threads > lists.size {
    0
  } else {
    count_in(lists, threads - 1) + lists[threads - 1].size
  }
}

// Has room for the roots that stacks of this size usually have.
pub fn Roots.with_room(stack_words: Int) -> Roots {
  claim result.ended().is_empty() and result.open().is_empty()

  var roots = Roots {}
  roots.positions.reserve(stack_words * 3 / 8 + 32)
  roots
}

pub inline fn Roots.add_reference(edit self, position: Size) {
  claim @ended() == (old self).ended()
  claim @open() == (old self).open() + [Mention { position, base: position }]

  if position < position_limit {
    @positions.push(u32(position))
  } else {
    @add_full(FullRoot { position, base: position })
  }
}

// Adds references at the first `count` of 16 positions.
internal inline fn Roots.add_references(edit self, first: [u32; 8], second: [u32; 8], count: Size) {
  spec kept = (first[..] + second[..])[..count]
  proved require count <= 16 and every position in kept { position != full_marker }
  claim @ended() == (old self).ended()
  claim @open() == (old self).open() + kept.map(position => Mention { position, base: position })

  size = @positions.size + count
  @positions.extend(first)
  @positions.extend(second)
  @positions.truncate(size)
  proof adding_references(old self, self, kept)
}

pub inline fn Roots.add_full(edit self, root: FullRoot) {
  claim @ended() == (old self).ended()
  claim @open() == (old self).open() + [Mention { position: root.position, base: root.base }]

  @positions.push(full_marker)
  @full.push(root)
  proof adding_a_full_root(old self, self, root)
}

pub fn Roots.end_thread(edit self) {
  claim @ended() == (old self).ended() + [(old self).open()] and @open().is_empty()

  @ends.push(Ends { positions: @positions.size, full: @full.size })
}

pub fn Roots.count(self) -> Size {
  claim result == count_in(@ended(), @ended().size) + @open().size

  proof counts_match(self, @ends.size)
  @positions.size
}

pub fn Roots.has(self, position: Size) -> Bool {
  claim result or every found in @ended() { not stacks.has_position(found, position) }

  proof unfold @ended()
  (position < position_limit and @positions.has(u32(position)))
    or @full.any(root => root.position == position)
}

// The roots of one thread, and how many come before them.
pub type ThreadRoots { positions: [u32], full: [FullRoot], before: Size }
  claim @positions.count_of(full_marker) == @full.size

pub spec fn ThreadRoots.all(self) -> [Mention] { expanded(@positions, @full) }

pub spec fn ThreadRoots.first_number(self) -> Int { @before }

internal inline fn Roots.of_thread(self, thread: Size) -> ThreadRoots {
  proved require thread < @ended().size
  claim result.all() == @ended()[thread] and result.first_number() == count_in(@ended(), thread)
  claim never panics

  proof unfold @ended()
  proof counts_match(self, thread)
  (from, to) = (if thread == 0 { Ends {} } else { @ends[thread - 1] }, @ends[thread])
  ThreadRoots {
    positions: @positions[from.positions..to.positions],
    full: @full[from.full..to.full],
    before: from.positions,
  }
}

// Gives each root's position and base, in order.
pub type Reader { roots: ThreadRoots, thread: View, near: [u64], at: Size = 0, next: Size = 0 }
  claim @at <= @roots.positions.size and @next == @roots.positions[..@at].count_of(full_marker)
  claim @near == @thread.stack[..min(@thread.stack.size, position_limit)]

pub inline fn ThreadRoots.read(self, thread: View) -> Reader {
  claim result.remaining().size == @all().size
  claim every k, root in @all() {
    result.remaining()[k].0 == root.position and result.remaining()[k].1 == thread.word(root.base)
  }

  Reader { roots: self, thread, near: thread.stack.first_items(position_limit) }
}

pub spec fn Reader.remaining(self) -> [(Int, u64)] {
  @roots.all()[@at..].map(root => (root.position, @thread.word(root.base)))
}

pub Reader is Iterator {
  inline fn next(edit self) -> (Size, u64)? {
    claim if result is some(root) {
      (old self).remaining() == [(Int(root.0), root.1)] + @remaining()
    } else {
      (old self).remaining().is_empty() and @remaining().is_empty()
    }

    position = try @roots.positions.get(@at)
    if @roots.positions.get(@at + lookahead) is some(later) { @near.prefetch(later) }
    @at += 1
    if position < @near.size { return (position, @near[position]) }
    if position != full_marker { return (position, @thread.word_at(position)) }

    root = @roots.full[@next]
    @next += 1
    (root.position, @thread.word_at(root.base))
  }
}

// Says where objects are now. Several cores may ask at once.
pub trait Mover {
  pure new_base(self, number: Size, base: u64) -> u64
    claim result == @answer_for(number, base)

  spec answer_for(self, number: Int, base: u64) -> u64

  // Whether it can be asked about each number below `count`.
  spec has_answers(self, count: Int) -> Bool
}

// Where each root's object was, and where it's going, by the root's number.
pub spec data Relocation { from: List<u64>, to: List<u64> }

pub spec fn Relocation.is_kept_by(self, mover: any Mover) -> Bool {
  mover.has_answers(@from.size)
    and every n, base in @from { @to.get(n) == mover.answer_for(n, base) }
}

// Whether it has these roots, which are numbered from `first`, and they're among `size` words.
pub spec fn Relocation.covers(self, size: Int, found: [Mention], first: Int) -> Bool {
  0 <= first and first + found.size <= @from.size <= max_roots and stacks.are_inside(found, size)
}

// Whether they also have the bases that it expects.
internal spec fn Relocation.starts_from(self, thread: View, found: [Mention], first: Int) -> Bool {
  @covers(thread.size(), found, first)
    and @to.size == @from.size
    and every k, root in found { @from[first + k] == thread.word(root.base) }
}

// Whether each root is as far from its new base as it was from its old one, and no other word has
// changed. A reference is at a distance of 0.
internal spec fn is_updated(
  before: View,
  after: View,
  found: [Mention],
  new_bases: [u64],
  first: Int,
) -> Bool {
  opaque

  claim if result {
    after.stack.size == before.stack.size and after.registers.size == before.registers.size
  }

  after.stack.size == before.stack.size
    and after.registers.size == before.registers.size
    and 0 <= first <= new_bases.size - found.size
    and (every k, root in found {
      after.word(root.position) -% new_bases[first + k]
        == before.word(root.position) -% before.word(root.base)
    })
    and every position in 0..before.size() {
      after.word(position) == before.word(position) or stacks.has_position(found, position)
    }
}

// The roots of these threads are numbered from `first`.
internal inline fn ThreadRoots.update(
  self,
  edit stack: [u64],
  edit registers: [u64],
  first: Size,
  mover: any Mover,
  _plan: ProofOnly<Relocation>,
) {
  spec before = View { stack: old stack, registers: old registers }
  spec start = first + @first_number()
  spec is_ready = stacks.are_distinct(@all()) and _plan.starts_from(before, @all(), start)
  proved require _plan.is_kept_by(mover)
  proved require _plan.covers(stack.size + registers.size, @all(), start)
  claim if is_ready {
    is_updated(before, View { stack, registers }, @all(), _plan.to, start)
  }

  claim never panics

  proof full_roots_are_inside(self, before.size())

  // These are read first, since a base is updated before the pointers that are derived from it.
  bases = @full.map(root => View { stack, registers }.word_at(root.base))

  var next = 0
  near = min(stack.size, position_limit)
  number = first + @before
  for i, position in @positions {
    invariant next == @positions[..i].count_of(full_marker)
    invariant if is_ready {
      is_updated(before, View { stack, registers }, @all()[..i], _plan.to, start)
    }

    spec now = View { stack, registers }
    proof if is_ready { a_root_is_untouched(before, now, @all(), _plan.to, start, i) }
    if @positions.get(i + lookahead) is some(later) { stack.prefetch(later) }
    if position < near {
      stack[position] = mover.new_base(number + i, stack[position])
    } else if position == full_marker {
      (pointer, base) = (@full[next].position, bases[next])
      word =
        follow(View { stack, registers }.word_at(pointer), base, mover.new_base(number + i, base))
      threads.set_word(edit stack, edit registers, pointer, word)
      next += 1
    } else {
      edit register = registers[position - stack.size]
      register = mover.new_base(number + i, register)
    }
  }
}

// Addresses wrap around, as they do on a processor, so a pointer can be any distance from its base.
inline fn follow(pointer: u64, base: u64, new_base: u64) -> u64 {
  claim result -% new_base == pointer -% base

  pointer +% (new_base -% base)
}
