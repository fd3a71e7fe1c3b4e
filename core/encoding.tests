fn encoded(frame: Frame) -> List<u8> { encode(frame).bytes }

test "both forms, worked by hand" {
  frame = Frame {
    size: 300,
    references: [:slot(1), :register(3)],
    derived: [Derived { pointer: :slot(64), base: :register(3) }],
    saved: [Saved { register: 3, slot: 0 }],
  }

  expect encoded(frame) == [255, 0xac, 0x02, 2, 2, 7, 1, 0x80, 0x01, 7, 1, 3, 0]
  expect encoded(Frame { ..frame, size: 239 }) == [239, 2, 1, 8, 0, 8, 0, 17, 3, 0, 80, 3]
}

test "the largest short frame, with every location a reference" {
  var frame = Frame { size: each(239, 240) }
  for slot in 0..frame.size { frame.references.push(:slot(slot)) }
  for register in u8(0)..each(u8(16), 17) { frame.references.push(:register(register)) }
  var decoded = Frame { size: 0 }
  _ = encode(frame).decode(0, edit decoded)
  expect decoded == frame.normalized()
  expect is_long(encoded(frame)[0]) == (frame.references.size > 255)
}

test "any frame reads back the same from the long form, among other bytes" (
  before: [u8],
  frame: Frame,
  after: [u8],
  other: Frame,
) {
  var long = List<u8>(), decoded = copy other
  encode_long(frame, edit long)
  all = Encoded { bytes: concat([before, long, after]) }
  expect all.decode(before.size, edit decoded) == all.bytes.size - after.size
  expect decoded == frame and all.frame_size(before.size) == frame.size
}

// With so few numbers, generated entries often name the same location, or one just out of range.
type Few = Int where 0 <= it < 5
type Spot = slot(Few) | register(Few)
type Entry = reference(Spot) | derived(Spot, Spot) | saved(Few, Few)

fn register_at(choice: Few) -> u8 { [u8(0), 1, 8, 15, 16][choice] }

fn slot_at(choice: Few, size: u32) -> u32 { [u32(0), 1, size / 2, size - 1, size][choice] }

fn Spot.location(self, size: u32) -> Location {
  match self {
    :slot(choice) => :slot(slot_at(choice, size))
    :register(choice) => :register(register_at(choice))
  }
}

test "a frame is refused or tidied just as `normalized` does it" (choice: Few, entries: [Entry]) {
  size = [u32(2), 5, 70, 239, 240][choice]
  var frame = Frame { size }, decoded = Frame { size }
  for entry in entries {
    var next = copy frame
    match entry {
      :reference(spot) => next.references.push(spot.location(size))
      :derived(pointer, base) =>
        next.derived.push(Derived { pointer: pointer.location(size), base: base.location(size) })
      :saved(register, slot) =>
        next.saved.push(Saved { register: register_at(register), slot: slot_at(slot, size) })
    }

    tidy = next.normalized() catch problem {
      _ = encode(next) catch refusal {
        expect refusal == problem
        continue
      }

      panic("an unsound frame was accepted")
    }

    frame = next
    all = Encoded { bytes: concat([[7], encoded(frame), [7]]) }
    expect all.decode(1, edit decoded) == all.bytes.size - 1 and decoded == tidy
    expect all.end_of(1) == all.bytes.size - 1
    expect encoded(tidy) == encoded(frame) and all.frame_size(1) == size
  }
}
