// What each form's bytes mean. These give some frame for any bytes at all.

part of encoding

pub spec fn byte_at(bytes: [u8], at: Int) -> u8 {
  if 0 <= at < bytes.size { bytes[at] } else { 0 }
}

pub spec fn registers_at(bytes: [u8], at: Int) -> u16 {
  u16(byte_at(bytes, at)) | (u16(byte_at(bytes, at + 1)) << 8)
}

pub spec fn saves_at(bytes: [u8], start: Int) -> Int {
  start + header_size + byte_at(bytes, start + 1)
}

pub spec fn pairs_at(bytes: [u8], start: Int) -> Int {
  saves_at(bytes, start) + registers_at(bytes, start + 5).count_ones()
}

pub spec fn without_lowest(registers: u16, count: Int) -> u16 {
  if count <= 0 { return registers }
  rest = without_lowest(registers, count - 1)
  rest & (rest -% 1)
}

pub spec fn nth_register(registers: u16, n: Int) -> u8 {
  u8(without_lowest(registers, n).trailing_zeros())
}

spec fn short_frame_at(bytes: [u8], start: Int) -> Frame {
  (saves, pairs) = (saves_at(bytes, start), pairs_at(bytes, start))
  saved = registers_at(bytes, start + 5)
  Frame {
    size: byte_at(bytes, start),
    references: range_list(0, byte_at(bytes, start + 1))
      .map(i => location_with_short_code(byte_at(bytes, start + header_size + i))),
    derived: range_list(0, byte_at(bytes, start + 2)).map(i => Derived {
      pointer: location_with_short_code(byte_at(bytes, pairs + 2 * i)),
      base: location_with_short_code(byte_at(bytes, pairs + 2 * i + 1)),
    }),
    saved: range_list(0, saved.count_ones())
      .map(i => Saved { register: nth_register(saved, i), slot: byte_at(bytes, saves + i) }),
  }
}

spec fn number_at(bytes: [u8], at: Int) -> u64 {
  opaque
  if 0 <= at <= bytes.size { leb128.first(bytes[at..]) } else { 0 }
}

spec fn after_number(bytes: [u8], at: Int) -> Int {
  opaque
  if 0 <= at <= bytes.size { at + leb128.end(bytes[at..], 0) } else { at }
}

spec fn after_numbers(bytes: [u8], first: Int, count: Int) -> Int {
  if count <= 0 { first } else { after_number(bytes, after_numbers(bytes, first, count - 1)) }
}

spec fn nth_number(bytes: [u8], first: Int, n: Int) -> u64 {
  number_at(bytes, after_numbers(bytes, first, n))
}

spec fn location_with_code(code: u64) -> Location {
  if code % 2 == 0 { :slot(u32.wrap(code / 2)) } else { :register(u8.wrap(code / 2)) }
}

spec fn location_at(bytes: [u8], first: Int, n: Int) -> Location {
  location_with_code(nth_number(bytes, first, n))
}

spec fn derived_at(bytes: [u8], first: Int, n: Int) -> Derived {
  Derived { pointer: location_at(bytes, first, n), base: location_at(bytes, first, n + 1) }
}

spec fn saved_at(bytes: [u8], first: Int, n: Int) -> Saved {
  Saved {
    register: u8.wrap(nth_number(bytes, first, n)),
    slot: u32.wrap(nth_number(bytes, first, n + 1)),
  }
}

// No list has more than 2^48 items.
spec fn count_at(bytes: [u8], first: Int, n: Int) -> Int {
  min(Int(nth_number(bytes, first, n)), 1 << 48)
}

spec fn long_frame_at(bytes: [u8], first: Int) -> Frame {
  pairs = 3 + count_at(bytes, first, 1)
  saves = pairs + 2 * count_at(bytes, first, pairs - 1) + 1
  Frame {
    size: u32.wrap(nth_number(bytes, first, 0)),
    references: range_list(0, count_at(bytes, first, 1)).map(i => location_at(bytes, first, 2 + i)),
    derived: range_list(0, count_at(bytes, first, pairs - 1))
      .map(i => derived_at(bytes, first, pairs + 2 * i)),
    saved: range_list(0, count_at(bytes, first, saves - 1))
      .map(i => saved_at(bytes, first, saves + 2 * i)),
  }
}

spec fn end_at(bytes: [u8], start: Int) -> Int {
  if is_long(byte_at(bytes, start)) {
    after_numbers(bytes, start + 1, numbers_of(long_frame_at(bytes, start + 1)).size)
  } else {
    pairs_at(bytes, start) + 2 * byte_at(bytes, start + 2)
  }
}

proof fn short_numbers(bytes: [u8], at: Int) {
  claim if 0 <= at < bytes.size and bytes[at] < 128 {
    number_at(bytes, at) == bytes[at] and after_number(bytes, at) == at + 1
  }

  claim if 0 <= at < bytes.size - 1 and bytes[at] >= 128 and bytes[at + 1] < 128 {
    number_at(bytes, at) == Int(bytes[at]) - 128 + 128 * Int(bytes[at + 1])
      and after_number(bytes, at) == at + 2
  }
}
