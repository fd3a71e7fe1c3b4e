// Why the two lists of a Roots stand for the roots that were added, in order.

part of roots

// Each marker among the positions stands for the next of the other roots.
spec fn expanded(positions: [u32], others: [FullRoot]) -> [Mention] {
  opaque

  claim result.size == positions.size
  claim every i, position in positions {
    result[i] == mention_for(position, others.get(positions[..i].count_of(full_marker)))
  }

  range_list(0, positions.size)
    .map(i => mention_for(positions[i], others.get(positions[..i].count_of(full_marker))))
}

spec fn mention_for(position: u32, other: FullRoot?) -> Mention {
  if position != full_marker { return Mention { position, base: position } }
  root = other else return Mention { position: -1, base: -1 }
  Mention { position: root.position, base: root.base }
}

spec fn start_in(ends: [Ends], thread: Int) -> Ends { ends.get(thread - 1) else Ends {} }

spec fn are_bounds(ends: [Ends], positions: [u32], others: [FullRoot]) -> Bool {
  (every t, end in ends {
    start_in(ends, t).positions <= end.positions <= positions.size
      and start_in(ends, t).full <= end.full <= others.size
      and positions[start_in(ends, t).positions..end.positions].count_of(full_marker)
        == end.full - start_in(ends, t).full
  })
    and positions[start_in(ends, ends.size).positions..].count_of(full_marker)
      == others.size - start_in(ends, ends.size).full
}

spec fn Roots.between(self, from: Ends, to: Ends) -> [Mention] {
  if from.positions <= to.positions <= @positions.size and from.full <= to.full <= @full.size {
    expanded(@positions[from.positions..to.positions], @full[from.full..to.full])
  } else {
    []
  }
}

proof fn expanding_more(
  positions: [u32],
  others: [FullRoot],
  more: [u32],
  more_others: [FullRoot],
) {
  require positions.count_of(full_marker) == others.size
  claim expanded(positions + more, others + more_others)
    == expanded(positions, others) + expanded(more, more_others)

  prove every i, position in positions {
    position != full_marker or positions[..i].count_of(full_marker) < others.size
  }
}

proof fn adding(before: Roots, after: Roots, more: [u32], more_others: [FullRoot]) {
  require after.ends == before.ends,
    after.positions == before.positions + more,
    after.full == before.full + more_others
  claim after.ended() == before.ended()
    and after.open() == before.open() + expanded(more, more_others)

  start = start_in(before.ends, before.ends.size)
  prove every t, to in before.ends {
    after.between(start_in(before.ends, t), to) == before.between(start_in(before.ends, t), to)
  } by {
    from = start_in(before.ends, t)
    prove after.positions[from.positions..to.positions]
      == before.positions[from.positions..to.positions]
    prove after.full[from.full..to.full] == before.full[from.full..to.full]
  }

  unfold before.ended()
  expanding_more(before.positions[start.positions..], before.full[start.full..], more, more_others)
}

proof fn adding_references(before: Roots, after: Roots, more: [u32]) {
  require after.ends == before.ends,
    after.positions == before.positions + more,
    after.full == before.full
  require every position in more { position != full_marker }
  claim after.ended() == before.ended()
  claim after.open() == before.open() + more.map(position => Mention { position, base: position })
}

proof fn adding_a_full_root(before: Roots, after: Roots, root: FullRoot) {
  require after.ends == before.ends,
    after.positions == before.positions + [full_marker],
    after.full == before.full + [root]
  claim after.ended() == before.ended()
  claim after.open() == before.open() + [Mention { position: root.position, base: root.base }]

  adding(before, after, [full_marker], [root])
}

proof fn counts_match(roots: Roots, thread: Int) {
  require 0 <= thread <= roots.ends.size
  claim count_in(roots.ended(), thread) == start_in(roots.ends, thread).positions

  if thread > 0 { counts_match(roots, thread - 1) }
}

// Where the marker numbered `k` is.
spec fn marker_at(positions: [u32], k: Int) -> Int {
  require 0 <= k < positions.count_of(full_marker)
  claim 0 <= result < positions.size
    and positions[result] == full_marker
    and positions[..result].count_of(full_marker) == k

  others = positions[..positions.size - 1]
  if k < others.count_of(full_marker) { marker_at(others, k) } else { others.size }
}

proof fn full_roots_are_inside(found: ThreadRoots, size: Int) {
  require stacks.are_inside(found.all(), size)
  claim every k, root in found.full { root.base < size } by {
    prove found.all()[marker_at(found.positions, k)].base == root.base
  }
}

proof fn a_root_is_untouched(
  before: View,
  now: View,
  found: [Mention],
  new_bases: [u64],
  first: Int,
  i: Int,
) {
  require 0 <= i < found.size,
    stacks.are_distinct(found),
    is_updated(before, now, found[..i], new_bases, first)
  claim now.word(found[i].position) == before.word(found[i].position)
}
