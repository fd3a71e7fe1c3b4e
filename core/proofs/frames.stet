// Why sorting a frame's lists finds all that could make it unsound.

part of frames

spec fn is_in_order<T: Exact>(items: [T], key: fn(T) -> Int) -> Bool {
  (every j in 0..items.size {
    every i in 0..j { key(items[i]) <= key(items[j]) }
  }) and every i in 1..items.size { not identical(items[i - 1], items[i]) }
}

proof fn deduped_is_in_order<T: Equal>(items: [T], key: fn(T) -> Int) {
  require every j in 0..items.size {
    every i in 0..j { key(items[i]) <= key(items[j]) }
  }

  claim every item in items { items.deduped().has(item) }
  claim every item in items.deduped() { items.has(item) }
  claim is_in_order(items.deduped(), key)
}

// Each location, once for every role that the frame gives it.
spec fn roles_in(frame: Frame) -> [Location] {
  frame.references
    + frame.derived.map(entry => entry.pointer)
    + frame.saved.map(entry => Location.slot(entry.slot))
}

proof fn repeats_survive_sorting(a: [Location], b: [Location]) {
  require is_permutation(a, b)
  claim has_no_repeats(a) == has_no_repeats(b)

  permutation_distinct(a, b, location => location)
}

internal proof fn soundness_is_shared(frame: Frame, given: Frame) {
  require frame.means(given), every entry in given.derived { given.references.has(entry.base) }
  claim frame.is_sound() == given.is_sound()
}

proof fn sorted_is_tidy(frame: Frame) {
  require frame.is_sound(), every entry in frame.derived { entry.pointer != entry.base }
  require is_in_order(frame.references, location => location.code())
  require is_in_order(frame.derived, entry => entry.pointer.code())
  require is_in_order(frame.saved, entry => Int(entry.register))
  claim frame.is_tidy()

  prove every i in 1..frame.references.size {
    frame.references[i - 1].code() < frame.references[i].code()
  }

  prove every i in 1..frame.derived.size {
    frame.derived[i - 1].pointer.code() < frame.derived[i].pointer.code()
  }

  prove every i in 1..frame.saved.size { frame.saved[i - 1].register < frame.saved[i].register }
}

proof fn roles_decide(frame: Frame) {
  spec roles = roles_in(frame)

  require every entry in frame.derived { frame.references.has(entry.base) }
  require every a in frame.saved {
    every b in frame.saved { a.register != b.register or a == b }
  }

  claim frame.is_tidy()
    == (has_no_repeats(roles) and every location in roles { frame.contains(location) })

  (pointers, slots) = (frame.references.size, frame.references.size + frame.derived.size)
  prove every i, location in frame.references { roles[i] == location }
  prove every i, entry in frame.derived { roles[pointers + i] == entry.pointer }
  prove every i, entry in frame.saved { roles[slots + i] == :slot(entry.slot) }
  prove if frame.is_tidy() { has_no_repeats(roles) }
  prove if frame.is_tidy() {
    every location in roles { frame.contains(location) }
  }

  if has_no_repeats(roles) and every location in roles { frame.contains(location) } {
    prove every entry in frame.derived { not frame.references.has(entry.pointer) }
    prove every entry in frame.saved { not frame.is_root(:slot(entry.slot)) }
    prove frame.is_sound()
  }
}

internal proof fn adding_a_new_item<T: Exact>(items: [T], item: T) {
  require has_no_repeats(items), every other in items { not identical(other, item) }
  claim has_no_repeats(items + [item])
}
