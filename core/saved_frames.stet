// A frame as four lists of numbers, which README.md describes. Saved tables have to load in later
// versions, so this doesn't use the forms in encoding.stet, which are free to change for speed.

import ./encoding
import ./frames { Frame }

// The saved registers below this are given as a mask. Pairs would take twice the room that they do
// in a table, and a table mustn't grow when it's saved.
const masked_registers = 16

// The frame's lists are kept in their order.
pub fn to_lists(frame: Frame) -> List<List<u64>> {
  var mask = u16(0), slots = [u32(0); masked_registers]
  for entry in frame.saved {
    if entry.register < masked_registers {
      mask |= u16(1) << entry.register
      slots[entry.register] = entry.slot
    }
  }

  var head: List<u64> = [u64(frame.size), u64(mask)]
  for _ in 0..mask.count_ones() { head.push(slots[encoding.take_lowest(edit mask)]) }
  others = frame.saved.filter(entry => entry.register >= masked_registers)
  [
    head,
    in_pairs(others, entry => entry.register, entry => entry.slot),
    frame.references.map(location => u64(location.code())),
    in_pairs(frame.derived, entry => u64(entry.pointer.code()), entry => u64(entry.base.code())),
  ]
}

inline fn in_pairs<T>(items: [T], first: fn(T) -> u64, second: fn(T) -> u64) -> List<u64> {
  List.filled_by(2 * items.size, i => if i % 2 == 0 {
    first(items[i / 2])
  } else {
    second(items[i / 2])
  })
}
