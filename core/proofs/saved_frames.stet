// What a frame's four lists mean, as README.md says it.

part of saved_frames

pub spec fn is_frame(lists: [[u64]]) -> Bool {
  [head, others, references, derived] = lists else return false
  (every list in lists { list.size <= Size.max_items() })
    and is_head(head)
    and others.size % 2 == 0
    and (every i in 0..others.size / 2 {
      others[2 * i] <= 255 and others[2 * i + 1] <= u32.max_value()
    })
    and (every code in references { is_location(code) })
    and derived.size % 2 == 0
    and every code in derived { is_location(code) }
}

pub spec fn frame_in(lists: [[u64]]) -> Frame {
  require is_frame(lists)

  Frame {
    size: u32(lists[0][0]),
    references: lists[2].map(code => location_for(code)),
    derived: pointers_in(lists[3]),
    saved: masked_saves(lists[0]) + listed_saves(lists[1]),
  }
}

spec fn is_head(head: [u64]) -> Bool {
  head.size >= 2
    and head[0] <= u32.max_value()
    and head[1] <= u16.max_value()
    and head.size == 2 + u16(head[1]).count_ones()
    and every i in 0..head.size - 2 { head[2 + i] <= u32.max_value() }
}

spec fn masked_saves(head: [u64]) -> [Saved] {
  require head.size >= 2

  range_list(0, head.size - 2).map(i => Saved {
    register: encoding.nth_register(u16.wrap(head[1]), i),
    slot: u32.wrap(head[2 + i]),
  })
}

spec fn listed_saves(pairs: [u64]) -> [Saved] {
  range_list(0, pairs.size / 2)
    .map(i => Saved { register: u8.wrap(pairs[2 * i]), slot: u32.wrap(pairs[2 * i + 1]) })
}

spec fn pointers_in(pairs: [u64]) -> [Derived] {
  range_list(0, pairs.size / 2)
    .map(i => Derived { pointer: location_for(pairs[2 * i]), base: location_for(pairs[2 * i + 1]) })
}

spec fn is_location(code: u64) -> Bool {
  code < if code % 2 == 0 { 1 << 33 } else { 512 }
}

spec fn location_for(code: u64) -> Location {
  if code % 2 == 0 { :slot(u32.wrap(code / 2)) } else { :register(u8.wrap(code / 2)) }
}
