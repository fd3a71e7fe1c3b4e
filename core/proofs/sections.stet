// Why the sections' walks add up to a walk of the whole stack.

part of sections

pub spec fn roots_of(walk: Walk) -> [Mention] { walk.roots.ended().first() else [] }

spec fn part_of(thread: View, bottom: Int, top: Int) -> View {
  require 0 <= bottom <= top <= thread.stack.size

  View { stack: thread.stack[bottom..top], registers: thread.registers }
}

pub spec fn Section.has_walk(self, table: Table, thread: View, walk: Walk) -> Bool {
  @bottom <= @top <= thread.stack.size
    and not walk.has_read_register
    and walk.roots.ended().size == 1
    and walk.roots.open().is_empty()
    and stacks.is_sound(table, part_of(thread, @bottom, @top))
    and stacks.are_roots(roots_of(walk), table, part_of(thread, @bottom, @top))
    and walk.ends_as(table, part_of(thread, @bottom, @top), roots_of(walk))
}

pub spec fn Section.place(self, position: Int) -> Int {
  size = @top - @bottom
  if position < size { @bottom + position } else { Int(@homes.get(position - size) else 0) }
}

// The same roots, at their positions in the whole thread.
pub spec fn Section.placed(self, found: [Mention]) -> [Mention] {
  opaque

  claim result.size == found.size
  claim every k, root in found {
    result[k] == Mention { position: @place(root.position), base: @place(root.base) }
  }

  found.map(root => Mention { position: @place(root.position), base: @place(root.base) })
}

// Whether the section's registers have the words at their homes, and its roots are inside it.
pub spec fn Section.fits(self, thread: View, found: [Mention]) -> Bool {
  opaque

  claim if result {
    @bottom <= @top <= thread.stack.size and @registers.size == @homes.size
  }

  limit = @top - @bottom + @homes.size
  @bottom <= @top <= thread.stack.size
    and @registers.size == @homes.size
    and (every number, home in @homes {
      home < thread.size() and @registers[number] == thread.word(home)
    })
    and every root in found { 0 <= root.position < limit and 0 <= root.base < limit }
}

// The roots of the first few sections.
pub spec fn joined(sections: [Section], lists: [List<Mention>], count: Int) -> [Mention] {
  if count <= 0 or count > min(sections.size, lists.size) { return [] }
  joined(sections, lists, count - 1) + sections[count - 1].placed(lists[count - 1])
}

proof fn joined_ignores_the_rest(a: [Section], b: [Section], lists: [List<Mention>], count: Int) {
  require 0 <= count <= a.size == b.size, every k in 0..count { a[k] == b[k] }
  claim joined(a, lists, count) == joined(b, lists, count)

  if count > 0 { joined_ignores_the_rest(a, b, lists, count - 1) }
}

spec fn Section.passes_on(
  self,
  walk: Walk,
  number: Int,
  home: Int,
  was_described: Bool,
  next_home: Int,
  is_described: Bool,
) -> Bool {
  size = @top - @bottom
  (position, describes) = walk.sees(number)
  not (was_described and stacks.has_position(roots_of(walk), size + number))
    and is_described == (describes or (was_described and position >= size))
    and next_home == if position < size { @bottom + position } else { home }
}

// Where a position is in the thread, for a section that lies between `bottom` and `outer.end`.
spec fn lifted(outer: Progress, bottom: Int, position: Int) -> Int {
  size = outer.end - bottom
  if position < size { bottom + position } else { outer.homes.get(position - size) else 0 }
}

spec fn all_lifted(outer: Progress, bottom: Int, mentions: [Mention]) -> [Mention] {
  opaque

  claim result.size == mentions.size
  claim every k, mention in mentions {
    result[k] == Mention {
      position: lifted(outer, bottom, mention.position),
      base: lifted(outer, bottom, mention.base),
    }
  }

  mentions.map(mention => Mention {
    position: lifted(outer, bottom, mention.position),
    base: lifted(outer, bottom, mention.base),
  })
}

// The progress through the whole thread, given that down to a section and that inside it.
spec fn continued(outer: Progress, bottom: Int, inner: Progress) -> Progress {
  Progress {
    end: bottom + inner.end,
    homes: inner.homes.map(home => lifted(outer, bottom, home)),
    mentions: outer.mentions + all_lifted(outer, bottom, inner.mentions),
    has_registers: outer.has_registers and inner.has_registers,
  }
}

proof fn a_frame_continues(
  outer: Progress,
  bottom: Int,
  inner: Progress,
  frame: Frame,
  register_count: Int,
) {
  spec whole = continued(outer, bottom, inner)
  spec next = inner.after(frame, register_count)

  require frame.is_sound(),
    frame.size < inner.end <= outer.end - bottom,
    inner.homes.size == max_registers

  claim whole.after(frame, register_count) == continued(outer, bottom, next)

  prove whole.homes_after(frame) == next.homes.map(home => lifted(outer, bottom, home))
}

proof fn a_section_continues(
  outer: Progress,
  bottom: Int,
  inner: Progress,
  table: Table,
  thread: View,
) {
  spec part = part_of(thread, bottom, outer.end)
  spec last = continued(outer, bottom, inner.finished(table, part))

  require 0 <= bottom <= outer.end <= thread.stack.size
  require inner.is_orderly(part), continued(outer, bottom, inner).is_orderly(thread)
  decreases inner.end

  claim last.is_orderly(thread)
    and last.finished(table, thread) == continued(outer, bottom, inner).finished(table, thread)

  if stacks.frame_below(table, part.stack, inner.end) is some(frame) {
    a_frame_continues(outer, bottom, inner, frame, thread.registers.size)
    stacks.a_frame_keeps_order(inner, part, frame)
    a_section_continues(outer, bottom, inner.after(frame, thread.registers.size), table, thread)
  }
}

// What the sections above some point have found.
spec data Above { progress: Progress, roots: List<Mention> }

spec fn Above.is_right(self, table: Table, thread: View) -> Bool {
  @progress.is_orderly(thread)
    and @progress.has_registers
    and @progress.finished(table, thread) == stacks.described(table, thread)
    and stand_for(@roots, @progress.mentions, thread)
}

spec fn stand_for(found: [Mention], mentions: [Mention], thread: View) -> Bool {
  opaque
  stacks.are_distinct(found)
    and (every root in found { mentions.has(root) })
    and (every mention in mentions { stacks.has_position(found, mention.position) })
    and stacks.agree(mentions, thread)
}

spec fn Above.is_seen_as(self, homes: [Size], is_described: [Bool], thread: View) -> Bool {
  homes.size == is_described.size == min(thread.registers.size, max_registers)
    and every number, home in homes {
      @progress.homes.get(number) == home
        and (is_described[number] or not stacks.has_position(@roots, home))
    }
}

spec fn Above.with_section(
  self,
  table: Table,
  thread: View,
  section: Section,
  found: [Mention],
) -> Above {
  if not (section.bottom <= section.top <= thread.stack.size) { return self }
  inner = stacks.described(table, part_of(thread, section.bottom, section.top))
  Above {
    progress: continued(@progress, section.bottom, inner),
    roots: @roots + section.placed(found),
  }
}

proof fn everything_is_above(above: Above, table: Table, thread: View) {
  require above.is_right(table, thread), above.progress.end == 0
  claim stacks.is_sound(table, thread) and stacks.are_roots(above.roots, table, thread)
}

proof fn lifting_roots(
  outer: Progress,
  bottom: Int,
  found: [Mention],
  mentions: [Mention],
  thread: View,
) {
  spec limit = outer.end - bottom + max_registers
  spec (new_roots, new_mentions) =
    (all_lifted(outer, bottom, found), all_lifted(outer, bottom, mentions))

  require outer.is_orderly(thread), 0 <= bottom <= outer.end
  require every mention in mentions { 0 <= mention.position < limit and 0 <= mention.base < limit }
  require stacks.are_distinct(found), every root in found { mentions.has(root) }
  require every mention in mentions { stacks.has_position(found, mention.position) }
  require stacks.agree_for_any_registers(mentions, part_of(thread, bottom, outer.end))

  claim stand_for(new_roots, new_mentions, thread)
}

proof fn joining_roots(
  found: [Mention],
  mentions: [Mention],
  more_roots: [Mention],
  more: [Mention],
  thread: View,
) {
  require stand_for(found, mentions, thread), stand_for(more_roots, more, thread)
  require every root in more_roots { not stacks.has_position(found, root.position) }
  claim stand_for(found + more_roots, mentions + more, thread)
}

proof fn roots_are_inside(found: [Mention], table: Table, thread: View) {
  spec all = stacks.described(table, thread)
  spec limit = thread.stack.size + min(thread.registers.size, max_registers)

  require stacks.is_sound(table, thread), stacks.are_roots(found, table, thread)

  claim all.end == 0 and all.has_registers and all.homes.size == max_registers
  claim every number, home in all.homes {
    home == thread.stack.size + number or 0 <= home < thread.stack.size
  }

  claim every mention in all.mentions {
    0 <= mention.position < limit and 0 <= mention.base < limit
  }

  claim every root in found { 0 <= root.position < limit and 0 <= root.base < limit }

  stacks.sound_is_known(table, thread)
}

proof fn one_more_section(
  above: Above,
  table: Table,
  thread: View,
  section: Section,
  walk: Walk,
  was_described: [Bool],
  homes: [Size],
  is_described: [Bool],
) {
  spec next = above.with_section(table, thread, section, roots_of(walk))

  require above.is_right(table, thread), above.is_seen_as(section.homes, was_described, thread)
  require above.progress.end == section.top, section.has_walk(table, thread, walk)
  require section.registers.size == section.homes.size,
    every number, home in section.homes { section.registers[number] == thread.word(home) }
  require homes.size == is_described.size == section.homes.size
  require every number in 0..homes.size {
    section.passes_on(
      walk,
      number,
      section.homes[number],
      was_described[number],
      homes[number],
      is_described[number],
    )
  }

  claim next.is_right(table, thread) and next.progress.end == section.bottom
  claim next.is_seen_as(homes, is_described, thread) and section.fits(thread, roots_of(walk))

  (outer, bottom, size, found) =
    (above.progress, section.bottom, section.top - section.bottom, roots_of(walk))
  part = part_of(thread, bottom, section.top)
  inner = stacks.described(table, part)
  added = all_lifted(outer, bottom, found)
  roots_are_inside(found, table, part)

  prove section.placed(found) == added
  prove next.progress.is_orderly(thread)
      and next.progress.finished(table, thread) == outer.finished(table, thread) by {
    prove continued(outer, bottom, stacks.at_top(part)).homes == outer.homes
    a_section_continues(outer, bottom, stacks.at_top(part), table, thread)
  }

  prove stand_for(added, all_lifted(outer, bottom, inner.mentions), thread) by {
    unfold walk.ends_as(table, part, found)
    lifting_roots(outer, bottom, found, inner.mentions, thread)
  }

  prove every root in above.roots { root.position >= section.top } by {
    unfold stand_for(above.roots, outer.mentions, thread)
  }

  prove every k, root in added { not stacks.has_position(above.roots, root.position) } by {
    number = found[k].position - size
    if number >= 0 {
      prove not was_described[number] and section.homes[number] == root.position
    }
  }

  joining_roots(
    above.roots,
    outer.mentions,
    added,
    all_lifted(outer, bottom, inner.mentions),
    thread,
  )
  prove every number, home in homes {
    next.progress.homes.get(number) == home
      and (is_described[number] or not stacks.has_position(next.roots, home))
  } by {
    (position, describes) = walk.sees(number)

    prove home == lifted(outer, bottom, position)
  }
}

pub proof fn a_section_is_a_slice(sections: [Section], lists: [List<Mention>], i: Int, count: Int) {
  spec (from, to) = (joined(sections, lists, i).size, joined(sections, lists, i + 1).size)

  require 0 <= i < count <= sections.size == lists.size

  claim from <= to <= joined(sections, lists, count).size
  claim joined(sections, lists, count)[from..to] == sections[i].placed(lists[i])

  if count > i + 1 { a_section_is_a_slice(sections, lists, i, count - 1) }
}
