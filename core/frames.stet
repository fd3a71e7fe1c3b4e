// What a compiler says about one function's frame at one call.

// Slots are 64-bit words, and are numbered from the start of the frame.
pub type Location = slot(u32) | register(u8)

// An address that was computed from the object that `base` refers to. It may lie outside it.
pub data Derived { pointer: Location, base: Location }

// The function has put its caller's value of a register in one of its own slots. Only the caller's
// description says whether that value is a root.
pub data Saved { register: u8, slot: u32 }

// Whatever isn't listed holds a plain number. The lists may be in any order, and may have repeats.
pub data Frame {
  // How many slots the frame has, not counting the return address.
  size: u32,
  // Each of these holds an object's address, or 0 for null.
  references: List<Location> = [],
  derived: List<Derived> = [],
  saved: List<Saved> = [],
}

pub type FrameProblem =
  // The collector would change a word of another frame.
  | outside_frame(Location)
  // The location would be updated twice, or in two different ways.
  | two_roles(Location)
  // The base would be left behind while the pointer moved.
  | base_is_not_a_reference(Location)
  // Only one of the two copies could be updated.
  | saved_twice(u8)

Location is Shown {
  fn text(self) -> Text {
    match self {
      :slot(number) => "slot {number}"
      :register(number) => "register {number}"
    }
  }
}

FrameProblem is Shown {
  fn text(self) -> Text {
    match self {
      :outside_frame(location) => "{location} is outside the frame"
      :two_roles(location) => "{location} is described in two different ways"
      :base_is_not_a_reference(location) => "{location} is a base, but isn't listed as a reference"
      :saved_twice(register) => "register {register} is saved in two slots"
    }
  }
}

// A number for each location, which is small for low slots and low registers alike.
internal fn Location.code(self) -> Int {
  match self {
    :slot(number) => 2 * Int(number)
    :register(number) => 2 * Int(number) + 1
  }
}

// Returns the frame with its lists sorted and their repeats dropped, so that two descriptions that
// mean the same are equal. Fails if no collector could safely follow it.
internal fn Frame.normalized(self) -> Frame fails FrameProblem {
  var references = @references.sorted_by(location => location.code())
  references.dedup()
  for entry in @derived {
    if not has_sorted(references, entry.base) { fail :base_is_not_a_reference(entry.base) }
  }

  // Some compilers list each reference as derived from itself, which says nothing more.
  var derived = @derived.filter(entry => entry.pointer != entry.base)
  derived.sort_by(entry => entry.pointer.code())
  derived.dedup()

  var saved = @saved.sorted_by(entry => entry.register)
  saved.dedup()
  for i in 1..saved.size {
    if saved[i].register == saved[i - 1].register { fail :saved_twice(saved[i].register) }
  }

  frame = Frame { size: @size, references, derived, saved }
  check_locations(frame)
  frame
}

fn has_sorted(locations: [Location], wanted: Location) -> Bool {
  at = locations.partition_point(location => location.code() < wanted.code())
  at < locations.size and locations[at] == wanted
}

// Checks that each location with a role is inside the frame, and has no other role.
fn check_locations(frame: Frame) fails FrameProblem {
  var used = copy frame.references
  for entry in frame.derived { used.push(entry.pointer) }
  for entry in frame.saved { used.push(:slot(entry.slot)) }
  used.sort_by(location => location.code())
  for i, location in used {
    if location is :slot(number) and number >= frame.size { fail :outside_frame(location) }
    if i > 0 and used[i - 1] == location { fail :two_roles(location) }
  }
}
