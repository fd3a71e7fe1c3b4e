// A deep stack is cut into sections, so that several cores can share it.
//
// Each section is walked as if it were a thread of its own, and its registers stand for the values
// that its innermost frame sees. Where those really are is worked out afterward, from the top down.

import ./tables { Table }
import ./threads { Thread, View }
import ./unwinding
import ./walking { Walk }

pub data Section {
  bottom: Size,
  top: Size,
  // Each register's position in the whole thread, and the word that's there.
  homes: List<Size> = [],
  registers: List<u64> = [],
}

// Cuts a stack into at most `count` sections, from the top down. The cuts are only guesses.
pub fn cut(table: Table, stack: [u64], count: Size) -> List<Section> {
  require count > 0

  var sections = List<Section>(), top = stack.size
  size = stack.size / count
  for i in reverse 1..count {
    bottom = unwinding.guess_cut(table, stack, (i - 1) * size, min(i * size, top - 1)) else continue
    sections.push(Section { bottom, top })
    top = bottom
  }

  sections.push(Section { bottom: 0, top })
  sections
}

// Returns none if the section isn't made of sound, whole frames, or can't be judged by itself. So
// if a section and all those above it have walks, its cuts were right.
pub fn Section.walk(self, table: Table, thread: Thread) -> Walk? {
  view = View { stack: thread.stack[@bottom..@top], registers: thread.registers }
  walk = walking.walk(table, [view], 0) catch _ { return none }
  if walk.has_read_register { none } else { walk }
}

// Fills in the sections' registers. Returns false if two sections describe the same value of one.
pub fn join(thread: Thread, edit sections: [Section], walks: [Walk]) -> Bool {
  var homes =
    List.filled_by(min(thread.registers.size, 256), number => Size(thread.stack.size + number))
  var is_described = List.filled(homes.size, false)
  for i, edit section in sections {
    section.homes = homes
    section.registers = homes.map(home => thread.view().word_at(home))
    size = section.top - section.bottom
    for number in 0..homes.size {
      if is_described[number] and walks[i].roots.has(size + number) { return false }

      (position, describes) = walks[i].register(u8(number))
      is_described[number] = describes or (is_described[number] and position >= size)
      if position < size { homes[number] = section.bottom + position }
    }
  }

  true
}

pub inline fn Section.view(self, thread: Thread) -> View {
  View { stack: thread.stack[@bottom..@top], registers: @registers }
}

// Turns a position in the section into one in its thread.
pub inline fn Section.position_in_thread(self, position: Size) -> Size {
  if position < @top - @bottom { @bottom + position } else { @homes[position - (@top - @bottom)] }
}

// Stores the registers that an update has changed. Other sections may see the same ones, but only
// one has each as a root.
pub fn Section.store_registers(self, edit thread: Thread, updated: [u64]) {
  for number, word in updated {
    if word != @registers[number] {
      threads.set_word(edit thread.stack, edit thread.registers, @homes[number], word)
    }
  }
}
