test "order and repeats don't matter" {
  end = Derived { pointer: :slot(2), base: :slot(0) }
  itself = Derived { pointer: :slot(0), base: :slot(0) }
  first = Saved { register: 1, slot: 4 }
  second = Saved { register: 2, slot: 3 }
  untidy = Frame {
    size: 5,
    references: [:register(1), :slot(0), :register(1)],
    derived: [end, itself, end],
    saved: [second, first, second],
  }

  expect untidy.normalized() == Frame {
    size: 5,
    references: [:slot(0), :register(1)],
    derived: [end],
    saved: [first, second],
  }
}

test "a slot has to be inside its frame" {
  past_end = Derived { pointer: :slot(2), base: :slot(0) }
  frame = each(
    Frame { size: 2, references: [:slot(2)] },
    Frame { size: 2, references: [:slot(0)], derived: [past_end] },
    Frame { size: 2, saved: [Saved { register: 0, slot: 2 }] },
  )

  expect frame.normalized() fails :outside_frame(:slot(2))
}

test "a location has only one role" {
  from_0 = Derived { pointer: :slot(2), base: :slot(0) }
  from_1 = Derived { pointer: :slot(2), base: :slot(1) }
  saved = Saved { register: 0, slot: 2 }
  frame = each(
    Frame { size: 3, references: [:slot(0), :slot(2)], derived: [from_0] },
    Frame { size: 3, references: [:slot(0), :slot(1)], derived: [from_0, from_1] },
    Frame { size: 3, references: [:slot(2)], saved: [saved] },
    Frame { size: 3, references: [:slot(0)], derived: [from_0], saved: [saved] },
    Frame { size: 3, saved: [saved, Saved { register: 1, slot: 2 }] },
  )

  expect frame.normalized() fails :two_roles(:slot(2))
}

test "a base has to be a reference" {
  derived = Derived { pointer: :slot(1), base: :slot(0) }
  frame = Frame { size: 2, references: [:register(0)], derived: [derived] }
  expect frame.normalized() fails :base_is_not_a_reference(:slot(0))
}

test "a register is saved in one slot" {
  frame = Frame { size: 2, saved: [Saved { register: 7, slot: 0 }, Saved { register: 7, slot: 1 }] }
  expect frame.normalized() fails :saved_twice(7)
}

// With so few numbers, generated entries often name the same location.
type Few = u8 where it < 3
type Spot = slot(Few) | register(Few)
type Entry = reference(Spot) | derived(Spot, Spot) | saved(Few, Few)

fn Spot.location(self) -> Location {
  match self {
    :slot(number) => :slot(number)
    :register(number) => :register(number)
  }
}

fn frame_of(size: u32, entries: [Entry]) -> Frame {
  var frame = Frame { size }
  for entry in entries {
    match entry {
      :reference(spot) => frame.references.push(spot.location())
      :derived(pointer, base) =>
        frame.derived.push(Derived { pointer: pointer.location(), base: base.location() })
      :saved(register, slot) => frame.saved.push(Saved { register, slot })
    }
  }

  frame
}

// The plain version gathers all that's said about each location, with no sorting.
fn roles(frame: Frame) -> Set<(Location, Text)> {
  var found = Set<(Location, Text)>()
  for location in frame.references { found.add((location, "follows {location}")) }
  for entry in frame.derived { found.add((entry.pointer, "follows {entry.base}")) }
  for entry in frame.saved { found.add((:slot(entry.slot), "saves {entry.register}")) }
  found
}

fn is_sound(frame: Frame) -> Bool {
  locations = roles(frame).keys().map(role => role.0)
  Set.of(locations).size == locations.size
    and not locations.any(location => location is :slot(number) and number >= frame.size)
    and frame.derived.all(entry => frame.references.has(entry.base))
    and frame.saved.all(a => frame.saved.all(b => a.register != b.register or a.slot == b.slot))
}

test "exactly the sound frames are accepted, with their meaning kept" (
  size: Few,
  entries: [Entry],
) {
  for count in 0..=entries.size {
    frame = frame_of(u32(size) + 1, entries[..count])
    if not is_sound(frame) {
      expect frame.normalized() fails _
      continue
    }

    tidy = frame.normalized()
    expect roles(tidy) == roles(frame)
    expect tidy.references.size + tidy.derived.size + tidy.saved.size == roles(frame).size
    expect frame_of(frame.size, entries[..count].reversed()).normalized() == tidy
  }
}
