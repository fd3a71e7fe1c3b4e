// What a compiler says about one function's frame at one call.

part proofs/frames

// Slots are 64-bit words, and are numbered from the start of the frame.
pub type Location = slot(u32) | register(u8)

// An address that was computed from the object that `base` refers to. It may lie outside it.
pub data Derived { pointer: Location, base: Location }

// The function has put its caller's value of a register in one of its own slots. Only the caller's
// description says whether that value is a root.
pub data Saved { register: u8, slot: u32 }

// Whatever isn't listed holds a plain number. The lists may be in any order, and may have repeats.
pub data Frame {
  // How many slots the frame has, not counting the return address.
  size: u32,
  // Each of these holds an object's address, 0 for null, or a small integer.
  references: List<Location> = [],
  derived: List<Derived> = [],
  saved: List<Saved> = [],
}

pub type FrameProblem =
  // The collector would change a word of another frame.
  | outside_frame(Location)
  // The location would be updated twice, or in two different ways.
  | two_roles(Location)
  // The base would be left behind while the pointer moved.
  | base_is_not_a_reference(Location)
  // Only one of the two copies could be updated.
  | saved_twice(u8)

Location is Shown {
  fn text(self) -> Text {
    match self {
      :slot(number) => "slot {number}"
      :register(number) => "register {number}"
    }
  }
}

FrameProblem is Shown {
  fn text(self) -> Text {
    match self {
      :outside_frame(location) => "{location} is outside the frame"
      :two_roles(location) => "{location} is described in two different ways"
      :base_is_not_a_reference(location) => "{location} is a base, but isn't listed as a reference"
      :saved_twice(register) => "register {register} is saved in two slots"
    }
  }
}

// Whether a collector can safely follow the frame. NOTES.md says in words when one is unsound.
internal spec fn Frame.is_sound(self) -> Bool {
  (every location in @references { @contains(location) })
    and (every entry in @derived {
      @contains(entry.pointer)
        and @references.has(entry.base)
        and (entry.pointer == entry.base or not @references.has(entry.pointer))
    })
    and (every a in @derived {
      every b in @derived { a.pointer != b.pointer or a.base == b.base }
    })
    and (every entry in @saved { entry.slot < @size and not @is_root(:slot(entry.slot)) })
    and every a in @saved {
      every b in @saved { (a.register == b.register) == (a.slot == b.slot) }
    }
}

internal spec fn Frame.contains(self, location: Location) -> Bool {
  if location is :slot(number) { number < @size } else { true }
}

internal spec fn Frame.is_root(self, location: Location) -> Bool {
  @references.has(location) or any entry in @derived { entry.pointer == location }
}

// Whether the frame is sound, and says nothing twice.
internal spec fn Frame.is_tidy(self) -> Bool {
  @is_sound()
    and (every entry in @derived { entry.pointer != entry.base })
    and has_no_repeats(@references)
    and has_no_repeats(@derived)
    and has_no_repeats(@saved)
}

internal spec fn has_no_repeats<T: Exact>(items: [T]) -> Bool {
  every j in 0..items.size {
    every i in 0..j { not identical(items[i], items[j]) }
  }
}

// Whether it says all that another frame says and no more, whatever their order and repeats.
internal spec fn Frame.means(self, given: Frame) -> Bool {
  @size == given.size
    and (every location in @references { given.references.has(location) })
    and (every location in given.references { @references.has(location) })
    and (every entry in @derived { given.derived.has(entry) })
    and (every entry in given.derived { entry.pointer == entry.base or @derived.has(entry) })
    and (every entry in @saved { given.saved.has(entry) })
    and every entry in given.saved { @saved.has(entry) }
}

// A number for each location, which is small for low slots and low registers alike. It isn't the
// "short code" of encoding.stet.
//
// Saved tables depend on this, so it can never change. They hold these numbers, and list locations
// in their order, which is also the order of a frame's roots.
internal fn Location.code(self) -> Int {
  match self {
    :slot(number) => 2 * Int(number)
    :register(number) => 2 * Int(number) + 1
  }
}

// Returns the location that has a code, if any does.
internal inline fn Location.from_code(code: u64) -> Location? {
  if code % 2 == 0 { :slot(try u32.of(code / 2)) } else { :register(try u8.of(code / 2)) }
}

// Returns the frame with its lists sorted and their repeats dropped, so that two descriptions that
// mean the same are equal. Fails if no collector could safely follow it.
internal fn Frame.normalized(self) -> Frame fails FrameProblem {
  claim fails == not @is_sound()
  claim if succeeds { result.is_tidy() and result.means(self) }

  references = in_order(@references, location => location.code())
  for entry in @derived {
    if not has_sorted(references, entry.base) { fail :base_is_not_a_reference(entry.base) }
  }

  // Some compilers list each reference as derived from itself, which says nothing more.
  others = @derived.filter(entry => entry.pointer != entry.base)
  derived = in_order(others, entry => entry.pointer.code())
  saved = in_order(@saved, entry => Int(entry.register))
  frame = Frame { size: @size, references, derived, saved }
  proof soundness_is_shared(frame, self)
  prove if frame.is_sound() { frame.is_tidy() } by { sorted_is_tidy(frame) }
  check_saved(frame.saved)
  proof roles_decide(frame)
  check_locations(frame)
  frame
}

// Sorts by a key, and drops each item that's the same as the one before.
inline fn in_order<T: Copy + Equal>(items: [T], key: fn(T) -> Int) -> List<T> {
  claim every item in items { result.has(item) }
  claim every item in result { items.has(item) }
  claim is_in_order(result, key)

  var sorted = items.sorted_by(key)
  sorted.dedup()
  sorted
}

fn check_saved(saved: [Saved]) fails FrameProblem {
  proved require is_in_order(saved, entry => Int(entry.register))
  claim succeeds == every a in saved {
    every b in saved { a.register != b.register or a == b }
  }

  claim if succeeds { has_no_repeats(saved) }

  for i in 1..saved.size {
    if saved[i].register == saved[i - 1].register { fail :saved_twice(saved[i].register) }
  }
}

fn has_sorted(locations: [Location], wanted: Location) -> Bool {
  proved require is_in_order(locations, location => location.code())
  claim result == locations.has(wanted)

  at = locations.partition_point(location => location.code() < wanted.code())
  at < locations.size and locations[at] == wanted
}

// Checks that each location with a role is inside the frame, and has no other role.
fn check_locations(frame: Frame) fails FrameProblem {
  claim succeeds
    == (has_no_repeats(roles_in(frame))
      and every location in roles_in(frame) { frame.contains(location) })

  var used = copy frame.references
  for done, entry in frame.derived {
    // The prover can find this by itself, but more slowly.
    invariant used == frame.references + frame.derived[..done].map(other => other.pointer)

    used.push(entry.pointer)
  }

  for entry in frame.saved { used.push(:slot(entry.slot)) }

  prove used == roles_in(frame)
  used.sort_by(location => location.code())
  for i, location in used {
    // The prover can find the first of these by itself, but more slowly.
    invariant every a in 0..i { frame.contains(used[a]) }
    invariant every b in 0..i {
      every a in 0..b { used[a].code() < used[b].code() }
    }

    if location is :slot(number) and number >= frame.size { fail :outside_frame(location) }
    if i > 0 and used[i - 1] == location { fail :two_roles(location) }
  }
}
