// A frame as four lists of numbers, which README.md describes. Saved tables have to load in later
// versions, so this doesn't use the forms in encoding.stet, which are free to change for speed.

import ./encoding
import ./frames { Derived, Frame, Location, Saved }

pub const lists_per_frame = 4

// The saved registers below this are given as a mask. Pairs would take twice the room that they do
// in a table, and a table mustn't grow when it's saved.
const masked_registers = 16

// The frame's lists are kept in their order.
pub fn to_lists(frame: Frame) -> List<List<u64>> {
  var mask = u16(0), slots = [u32(0); masked_registers]
  for entry in frame.saved {
    if entry.register < masked_registers {
      mask |= u16(1) << entry.register
      slots[entry.register] = entry.slot
    }
  }

  var head: List<u64> = [u64(frame.size), u64(mask)]
  for _ in 0..mask.count_ones() { head.push(slots[encoding.take_lowest(edit mask)]) }
  others = frame.saved.filter(entry => entry.register >= masked_registers)
  [
    head,
    in_pairs(others, entry => entry.register, entry => entry.slot),
    frame.references.map(location => u64(location.code())),
    in_pairs(frame.derived, entry => u64(entry.pointer.code()), entry => u64(entry.base.code())),
  ]
}

inline fn in_pairs<T>(items: [T], first: fn(T) -> u64, second: fn(T) -> u64) -> List<u64> {
  List.filled_by(2 * items.size, i => if i % 2 == 0 {
    first(items[i / 2])
  } else {
    second(items[i / 2])
  })
}

// Replaces `frame` by what the lists say, reusing its memory. It may be unsound. Returns false if
// they aren't a frame at all.
pub fn from_lists(lists: [[u64]], edit frame: Frame) -> Bool {
  [head, others, references, derived] = lists else return false
  if head.size < 2 or others.size % 2 != 0 or derived.size % 2 != 0 { return false }
  frame.size = u32.of(head[0]) else return false
  var mask = u16.of(head[1]) else return false
  if head.size != 2 + mask.count_ones() { return false }

  frame.saved.clear()
  for number in head[2..] {
    slot = u32.of(number) else return false
    frame.saved.push(Saved { register: encoding.take_lowest(edit mask), slot })
  }

  for i in 0..others.size / 2 {
    register = u8.of(others[2 * i]) else return false
    frame.saved.push(Saved { register, slot: u32.of(others[2 * i + 1]) else return false })
  }

  frame.references.clear()
  for code in references { frame.references.push(location_of(code) else return false) }

  frame.derived.clear()
  for i in 0..derived.size / 2 {
    pointer = location_of(derived[2 * i]) else return false
    frame.derived.push(Derived { pointer, base: location_of(derived[2 * i + 1]) else return false })
  }

  true
}

inline fn location_of(code: u64) -> Location? {
  if code % 2 == 0 { :slot(try u32.of(code / 2)) } else { :register(try u8.of(code / 2)) }
}
