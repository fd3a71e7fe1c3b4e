// A frame as four lists of numbers, which README.md describes. Saved tables have to load in later
// versions, so this doesn't use the forms in encoding.stet, which are free to change for speed.
// But it does depend on `Location.code`, and on the order of a normalized frame's lists, so those
// have to stay as they are.

part proofs/saved_frames

import ./encoding
import ./frames { Derived, Frame, Location, Saved }

pub const lists_per_frame = 4

// The saved registers below this are given as a mask. Pairs would take twice the room that they do
// in a table, and a table mustn't grow when it's saved.
const masked_registers = 16

// The frame's lists are kept in their order.
pub fn to_lists(frame: Frame) -> List<List<u64>> {
  claim result.size == lists_per_frame
  claim if frame.is_sound() { is_frame(result) and frame_in(result).means(frame) }

  others = frame.saved.filter(entry => entry.register >= masked_registers)
  lists: List<List<u64>> = [
    head_of(frame),
    in_pairs(others, entry => entry.register, entry => entry.slot),
    frame.references.map(location => u64(location.code())),
    in_pairs(frame.derived, entry => u64(entry.pointer.code()), entry => u64(entry.base.code())),
  ]

  prove frame_in(lists).references == frame.references
  prove frame_in(lists).derived == frame.derived
  prove listed_saves(lists[1]) == others
  lists
}

// Returns the frame's size, its mask of saved registers, and their slots.
fn head_of(frame: Frame) -> List<u64> {
  claim is_head(result) and result[0] == frame.size
  claim every entry in masked_saves(result) { frame.saved.has(entry) }
  claim if frame.is_sound() {
    every entry in frame.saved {
      entry.register >= masked_registers or masked_saves(result).has(entry)
    }
  }

  var mask = u16(0), slots = [u32(0); masked_registers]
  for done, entry in frame.saved {
    invariant every register in u8(0)..masked_registers {
      not has_bit(mask, register) or frame.saved.has(Saved { register, slot: slots[register] })
    }

    invariant every other in frame.saved[..done] {
      other.register >= masked_registers or has_bit(mask, other.register)
    }

    if entry.register < masked_registers {
      mask |= u16(1) << entry.register
      slots[entry.register] = entry.slot
    }
  }

  proof encoding.registers_in_order(mask)
  var head: List<u64> = [u64(frame.size), u64(mask)], rest = mask
  for done in 0..mask.count_ones() {
    invariant rest == encoding.without_lowest(mask, done)
    invariant head.size == 2 + done and head[0] == frame.size and head[1] == mask
    invariant every i in 0..done { head[2 + i] == slots[encoding.nth_register(mask, i)] }

    head.push(slots[encoding.take_lowest(edit rest)])
  }

  prove every register in u8(0)..masked_registers {
    if has_bit(mask, register) {
      masked_saves(head)[encoding.rank_of(mask, register)]
        == Saved { register, slot: slots[register] }
    }
  }

  head
}

inline fn in_pairs<T>(items: [T], first: fn(T) -> u64, second: fn(T) -> u64) -> List<u64> {
  List.filled_by(2 * items.size, i => if i % 2 == 0 {
    first(items[i / 2])
  } else {
    second(items[i / 2])
  })
}

// Replaces `frame` by what the lists say, reusing its memory. It may be unsound. Returns false if
// they aren't a frame at all.
pub fn from_lists(lists: [[u64]], edit frame: Frame) -> Bool {
  claim result == is_frame(lists)
  claim if result { frame == frame_in(lists) }
  claim never panics

  [head, others, references, derived] = lists else return false
  if head.size < 2 or others.size % 2 != 0 or derived.size % 2 != 0 { return false }
  frame.size = u32.of(head[0]) else return false
  mask = u16.of(head[1]) else return false
  if head.size != 2 + mask.count_ones() { return false }

  var rest = mask
  frame.saved.clear()
  for i in 0..mask.count_ones() {
    invariant rest == encoding.without_lowest(mask, i) and frame.saved == masked_saves(head)[..i]
    invariant every k in 0..i { head[2 + k] <= u32.max_value() }

    slot = u32.of(head[2 + i]) else return false
    frame.saved.push(Saved { register: encoding.take_lowest(edit rest), slot })
  }

  for i in 0..others.size / 2 {
    invariant frame.saved == masked_saves(head) + listed_saves(others)[..i]

    register = u8.of(others[2 * i]) else return false
    frame.saved.push(Saved { register, slot: u32.of(others[2 * i + 1]) else return false })
  }

  frame.references.clear()
  for done, code in references {
    invariant frame.references == references[..done].map(other => location_for(other))
    invariant every k in 0..done { is_location(references[k]) }

    frame.references.push(Location.from_code(code) else return false)
  }

  frame.derived.clear()
  for i in 0..derived.size / 2 {
    invariant frame.derived == pointers_in(derived)[..i]
    invariant every k in 0..2 * i { is_location(derived[k]) }

    pointer = Location.from_code(derived[2 * i]) else return false
    frame.derived.push(Derived {
      pointer,
      base: Location.from_code(derived[2 * i + 1]) else return false,
    })
  }

  true
}
