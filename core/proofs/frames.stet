// Why sorting a frame's lists finds all that could make it unsound.

part of frames

spec fn is_in_order<T: Exact>(items: [T], key: fn(T) -> Int) -> Bool {
  (every j in 0..items.size {
    every i in 0..j { key(items[i]) <= key(items[j]) }
  }) and every i in 1..items.size { not identical(items[i - 1], items[i]) }
}

// Each location, once for every role that the frame gives it.
spec fn roles_in(frame: Frame) -> [Location] {
  frame.references
    + frame.derived.map(entry => entry.pointer)
    + frame.saved.map(entry => Location.slot(entry.slot))
}

internal proof fn soundness_is_shared(frame: Frame, given: Frame) {
  require frame.means(given), every entry in given.derived { given.references.has(entry.base) }
  claim frame.is_sound() == given.is_sound()
}

proof fn sorted_is_tidy(frame: Frame) {
  require frame.is_sound(), every entry in frame.derived { entry.pointer != entry.base }
  require is_in_order(frame.references, location => location.code())
  require is_in_order(frame.derived, entry => entry.pointer.code())
  require is_in_order(frame.saved, entry => Int(entry.register))
  claim frame.is_tidy()
}

proof fn roles_decide(frame: Frame) {
  spec roles = roles_in(frame)

  require every entry in frame.derived { frame.references.has(entry.base) }
  require every a in frame.saved {
    every b in frame.saved { a.register != b.register or a == b }
  }

  claim frame.is_tidy()
    == (has_no_repeats(roles) and every location in roles { frame.contains(location) })
}
