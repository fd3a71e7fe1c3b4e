// A deep stack is cut into sections, so that several cores can share it.
//
// Each section is walked as if it were a thread of its own, and its registers stand for the values
// that its innermost frame sees. Where those really are is worked out afterward, from the top down.

part proofs/sections, proofs/updating_sections

import ./frames { Frame }
import ./roots { Relocation }
import ./stacks { Mention, Progress, max_registers }
import ./tables { Table }
import ./threads { Thread, View }
import ./unwinding
import ./walking { Walk }

pub data Section {
  bottom: Size,
  top: Size,
  // Each register's position in the whole thread, and the word that's there.
  homes: List<Size> = [],
  registers: List<u64> = [],
}

// Whether the sections cover a stack of this size, from the top down.
pub spec fn cover(sections: [Section], size: Int) -> Bool {
  sections.size > 0
    and sections[0].top == size
    and sections[sections.size - 1].bottom == 0
    and every i in 1..sections.size { sections[i].top == sections[i - 1].bottom }
}

// Cuts a stack into at most `count` sections, from the top down. The cuts are only guesses.
pub fn cut(table: Table, stack: [u64], count: Size) -> List<Section> {
  require count > 0

  var sections = List<Section>(), top = stack.size
  size = stack.size / count
  for i in reverse 1..count {
    bottom = unwinding.guess_cut(table, stack, (i - 1) * size, min(i * size, top - 1)) else continue
    sections.push(Section { bottom, top })
    top = bottom
  }

  sections.push(Section { bottom: 0, top })
  sections
}

// Returns none if the section isn't made of sound, whole frames, or can't be judged by itself. So
// if a section and all those above it have walks, its cuts were right.
pub fn Section.walk(self, table: Table, thread: Thread) -> Walk? {
  claim if result is some(walk) { @has_walk(table, thread.view(), walk) }

  view = View { stack: thread.stack[@bottom..@top], registers: thread.registers }
  walk = walking.walk(table, [view], 0) catch _ { return none }
  if walk.has_read_register { none } else { walk }
}

// Fills in the sections' registers. Returns false if they don't cover the stack, or two describe
// the same value of a register.
internal fn join(_table: Table, thread: View, edit sections: [Section], walks: [Walk]) -> Bool {
  spec lists = walks.map(walk => roots_of(walk))
  proved require walks.size == sections.size
  proved require every i, section in sections { section.has_walk(_table, thread, walks[i]) }
  claim if result {
    cover(sections, thread.stack.size)
      and (every i, section in sections { section.fits(thread, lists[i]) })
      and stacks.is_sound(_table, thread)
      and stacks.are_roots(joined(sections, lists, sections.size), _table, thread)
  }

  if not are_end_to_end(sections, thread.stack.size) { return false }

  var homes =
    List.filled_by(min(thread.registers.size, 256), number => Size(thread.stack.size + number))
  var is_described = List.filled(homes.size, false)
  spec var above = Above { progress: stacks.at_top(thread), roots: [] }
  for i in 0..sections.size {
    invariant every k in 0..i { sections[k].fits(thread, lists[k]) }

    // The sections so far add up to a true walk, and `homes` is where it has left the registers.
    invariant above.is_right(_table, thread) and above.is_seen_as(homes, is_described, thread)
    invariant above.progress.end == if i == 0 { thread.stack.size } else { sections[i - 1].bottom }
    invariant above.roots == joined(sections, lists, i)

    spec before = sections
    spec was_described = is_described
    sections[i].homes = homes
    sections[i].registers = homes.map(home => thread.word_at(home))
    if not sections[i].pass_on(walks[i], edit homes, edit is_described) { return false }

    proof {
      one_more_section(
        above,
        _table,
        thread,
        sections[i],
        walks[i],
        was_described,
        homes,
        is_described,
      )
      joined_ignores_the_rest(before, sections, lists, i)
    }

    spec above = above.with_section(_table, thread, sections[i], lists[i])
  }

  proof everything_is_above(above, _table, thread)
  true
}

fn are_end_to_end(sections: [Section], size: Size) -> Bool {
  claim if result { cover(sections, size) }

  var top = size
  for done, section in sections {
    invariant if done == 0 {
      top == size
    } else {
      sections[0].top == size and top == sections[done - 1].bottom
    }

    if section.top != top { return false }
    top = section.bottom
  }

  top == 0 and not sections.is_empty()
}

// Turns what the section sees of the registers into what the one below it does. Returns false if it
// describes a value that has been described already.
inline fn Section.pass_on(self, walk: Walk, edit homes: [Size], edit is_described: [Bool]) -> Bool {
  proved require is_described.size == homes.size <= max_registers and walk.roots.ended().size == 1
  claim if result {
    every number in 0..homes.size {
      @passes_on(
        walk,
        number,
        (old homes)[number],
        (old is_described)[number],
        homes[number],
        is_described[number],
      )
    }
  }

  size = @top - @bottom
  for number in 0..homes.size {
    if is_described[number] and walk.roots.has(size + number) { return false }

    (position, describes) = walk.register(u8(number))
    is_described[number] = describes or (is_described[number] and position >= size)
    if position < size { homes[number] = @bottom + position }
  }

  true
}

pub inline fn Section.view(self, thread: Thread) -> View {
  View { stack: thread.stack[@bottom..@top], registers: @registers }
}

// Turns a position in the section into one in its thread.
pub inline fn Section.position_in_thread(self, position: Size) -> Size {
  claim result == @place(position)

  if position < @top - @bottom { @bottom + position } else { @homes[position - (@top - @bottom)] }
}

// Stores the registers that an update has changed. Other sections may see the same ones, but only
// one has each as a root.
internal fn Section.store_registers(
  self,
  edit thread: Thread,
  updated: [u64],
  _wanted: ProofOnly<List<u64>>,
) {
  proved require @only_wants(updated, _wanted) and _wanted.size == thread.view().size()
  claim is_closer((old thread).view(), thread.view(), _wanted)
    and @has_stored(thread.view(), updated, _wanted)
  claim never panics

  for number, word in updated {
    if word != @registers[number] {
      threads.set_word(edit thread.stack, edit thread.registers, @homes[number], word)
    }
  }
}
