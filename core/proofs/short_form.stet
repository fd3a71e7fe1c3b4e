// Why the short form reads back as the frame that was written, wherever its bytes are.

part of encoding

spec fn is_short(location: Location, frame_size: u8) -> Bool {
  match location {
    :slot(number) => number < frame_size
    :register(number) => number < short_registers
  }
}

spec fn Locations.contains(self, location: Location) -> Bool {
  opaque
  location.code() < 512 and has_bit(@bits[location.code() / 64], location.code() % 64)
}

spec fn Locations.are_listed_in(self, codes: [u8]) -> Bool {
  frames.has_no_repeats(codes)
    and every code: u8 { codes.has(code) == @contains(location_with_short_code(code)) }
}

spec fn Saves.are(self, saved: [Saved]) -> Bool {
  (every entry in saved {
    entry.register < short_registers
      and has_bit(@registers, entry.register)
      and @slots[entry.register] == entry.slot
  })
    and every register in u8(0)..short_registers {
      not has_bit(@registers, register) or any entry in saved { entry.register == register }
    }
}

spec fn Saves.are_listed_at(self, bytes: [u8], at: Int) -> Bool {
  every i in 0..@registers.count_ones() {
    nth_register(@registers, i) < short_registers
      and byte_at(bytes, at + i) == @slots[nth_register(@registers, i)]
  }
}

// Whether the saves each take a slot of their own that wasn't used before.
spec fn take_slots(saved: [Saved], frame_size: u8, before: Locations, after: Locations) -> Bool {
  (every entry in saved {
    entry.slot < frame_size
      and not before.contains(:slot(entry.slot))
      and after.contains(:slot(entry.slot))
  })
    and (every a in saved {
      every b in saved { a.slot != b.slot or a.register == b.register }
    })
    and every location: Location { not before.contains(location) or after.contains(location) }
}

spec fn short_code_of(location: Location) -> u8 {
  match location {
    :slot(number) => u8.wrap(Int(number) + short_registers)
    :register(number) => number
  }
}

spec fn Pointers.are(self, derived: [Derived]) -> Bool {
  (every entry in derived {
    entry.pointer == entry.base
      or (@set.contains(entry.pointer)
        and location_with_short_code(@bases[short_code_of(entry.pointer)]) == entry.base
        and location_with_short_code(short_code_of(entry.pointer)) == entry.pointer)
  })
    and every location: Location {
      not @set.contains(location)
        or any entry in derived { entry.pointer == location and entry.base != location }
    }
}

spec fn Pointers.are_listed_at(self, bytes: [u8], at: Int, codes: [u8]) -> Bool {
  every i, code in codes {
    byte_at(bytes, at + 2 * i) == code and byte_at(bytes, at + 2 * i + 1) == @bases[code]
  }
}

spec fn are_free(
  derived: [Derived],
  frame_size: u8,
  references: Locations,
  used: Locations,
) -> Bool {
  every entry in derived {
    is_short(entry.pointer, frame_size)
      and references.contains(entry.base)
      and (entry.pointer == entry.base or not used.contains(entry.pointer))
  }
}

proof fn member_at(set: Locations, frame_size: u8, number: Int, code: u8) {
  require code == (number >> 1) + short_registers * (1 - (number & 1))
  require frame_size <= max_short_size,
    0 <= number < 512,
    has_bit(set.bits[number / 64], number % 64)
  require every location: Location { not set.contains(location) or is_short(location, frame_size) }
  claim location_with_short_code(code).code() == number
    and set.contains(location_with_short_code(code))
  claim every other: u8 {
    location_with_short_code(other).code() != number or other == code
  }
}

// How many of a set's registers are below this one.
pub spec fn rank_of(registers: u16, number: Int) -> Int {
  require 0 <= number < short_registers

  (registers & ((u16(1) << number) - 1)).count_ones()
}

spec fn is_tail_of(registers: u16, rest: u16, dropped: Int) -> Bool {
  rest.count_ones() == registers.count_ones() - dropped
    and (rest == 0 or (registers >> rest.trailing_zeros()) <<% rest.trailing_zeros() == rest)
}

proof fn tail_steps(registers: u16, rest: u16, dropped: Int) {
  require 0 <= dropped < registers.count_ones(), is_tail_of(registers, rest, dropped)
  claim is_tail_of(registers, rest & (rest -% 1), dropped + 1) by bits
  claim rest != 0
    and rest.trailing_zeros() < 16
    and has_bit(registers, rest.trailing_zeros()) by bits
  claim if rest.trailing_zeros() < 16 {
    rank_of(registers, rest.trailing_zeros()) == dropped
  } by bits
}

proof fn tails(registers: u16, dropped: Int) {
  require 0 <= dropped <= registers.count_ones()
  claim is_tail_of(registers, without_lowest(registers, dropped), dropped)

  if dropped > 0 {
    tails(registers, dropped - 1)
    tail_steps(registers, without_lowest(registers, dropped - 1), dropped - 1)
  }
}

proof fn ranks_differ(registers: u16, a: Int, b: Int) {
  require 0 <= a < 16, 0 <= b < 16, has_bit(registers, a), has_bit(registers, b)
  claim 0 <= rank_of(registers, a) < registers.count_ones() by bits
  claim a == b or rank_of(registers, a) != rank_of(registers, b) by bits
}

// `nth_register` and `rank_of` undo each other.
pub proof fn registers_in_order(registers: u16) {
  claim every i in 0..registers.count_ones() {
    number = nth_register(registers, i)
    number < short_registers and has_bit(registers, number) and rank_of(registers, number) == i
  } by {
    tails(registers, i)
    tail_steps(registers, without_lowest(registers, i), i)
  }

  claim every number in 0..short_registers {
    if has_bit(registers, number) {
      0 <= rank_of(registers, number) < registers.count_ones()
        and nth_register(registers, rank_of(registers, number)) == number
    }
  } by {
    i = rank_of(registers, number)
    ranks_differ(registers, number, number)
    ranks_differ(registers, number, nth_register(registers, i))
  }
}

// Whether a list has each of another's items once, and no others.
spec fn lists_once<T: Exact + Equal>(found: [T], given: [T]) -> Bool {
  frames.has_no_repeats(found)
    and (every item in found { given.has(item) })
    and every item in given { found.has(item) }
}

proof fn references_read_back(bytes: [u8], frame: Frame, set: Locations, codes: [u8]) {
  require frame.size <= max_short_size, set.are_listed_in(codes)
  require every location: Location { set.contains(location) == frame.references.has(location) }
  require every location in frame.references { is_short(location, u8(frame.size)) }
  require byte_at(bytes, 1) == codes.size,
    every i, code in codes { byte_at(bytes, header_size + i) == code }
  claim lists_once(short_frame_at(bytes, 0).references, frame.references)

  prove short_frame_at(bytes, 0).references == codes.map(code => location_with_short_code(code))
  prove every code in codes {
    codes.has(code) and frame.references.has(location_with_short_code(code))
  }

  prove every location in frame.references {
    location_with_short_code(short_code_of(location)) == location
      and codes.has(short_code_of(location))
  }
}

proof fn saves_read_back(bytes: [u8], frame: Frame, saves: Saves) {
  require saves.are(frame.saved), registers_at(bytes, 5) == saves.registers
  require saves.are_listed_at(bytes, saves_at(bytes, 0))
  claim lists_once(short_frame_at(bytes, 0).saved, frame.saved)

  registers_in_order(saves.registers)
  prove every entry in frame.saved {
    short_frame_at(bytes, 0).saved[rank_of(saves.registers, entry.register)] == entry
  }
}

proof fn pointers_read_back(bytes: [u8], frame: Frame, pointers: Pointers, codes: [u8]) {
  spec found = short_frame_at(bytes, 0).derived

  require pointers.are(frame.derived), pointers.set.are_listed_in(codes)
  require byte_at(bytes, 2) == codes.size, pointers.are_listed_at(bytes, pairs_at(bytes, 0), codes)

  claim frames.has_no_repeats(found)
  claim every entry in found { entry.pointer != entry.base and frame.derived.has(entry) }
  claim every entry in frame.derived { entry.pointer == entry.base or found.has(entry) }

  prove every code in codes {
    short_code_of(location_with_short_code(code)) == code
      and pointers.set.contains(location_with_short_code(code))
  }

  prove every entry in frame.derived {
    entry.pointer == entry.base or codes.has(short_code_of(entry.pointer))
  }
}

// Whether the description is all there, and its header has a bit for each register that's a root.
pub spec fn is_short_form_at(bytes: [u8], start: Int, frame: Frame) -> Bool {
  0 <= start
    and pairs_at(bytes, start) + 2 * byte_at(bytes, start + 2) <= bytes.size
    and every number in u8(0)..short_registers {
      has_bit(registers_at(bytes, start + 3), number) == frame.is_root(:register(number))
    }
}

proof fn short_form_reads_back(bytes: [u8], frame: Frame) {
  spec found = short_frame_at(bytes, 0)

  require frame.is_sound(), frame.size <= max_short_size, byte_at(bytes, 0) == frame.size
  require lists_once(found.references, frame.references), lists_once(found.saved, frame.saved)
  require frames.has_no_repeats(found.derived)
  require every entry in found.derived { entry.pointer != entry.base and frame.derived.has(entry) }
  require every entry in frame.derived { entry.pointer == entry.base or found.derived.has(entry) }
  require is_short_form_at(bytes, 0, frame)

  claim has_frame_at(bytes, 0) and frame_at(bytes, 0).means(frame)

  frames.soundness_is_shared(found, frame)
  prove every number in u8(0)..short_registers {
    found.is_root(:register(number)) == frame.is_root(:register(number))
  }
}

// A description means the same wherever it's copied to.
pub proof fn moving_a_description(from: [u8], start: Int, to: [u8], offset: Int) {
  require has_frame_at(from, start), appears_at(to, from, offset)
  claim has_frame_at(to, offset + start) and frame_at(to, offset + start) == frame_at(from, start)
  claim 0 <= start < from.size

  (frame, at) = (frame_at(from, start), offset + start)
  unfold has_frame_at(from, start)
  if is_long(byte_at(from, start)) {
    prove is_long_form_at(to, at, frame)
    long_form_reads_back(to, at, frame)
  } else {
    prove every i in 0..from.size { byte_at(to, offset + i) == byte_at(from, i) }
    prove registers_at(to, at + 3) == registers_at(from, start + 3)
      and registers_at(to, at + 5) == registers_at(from, start + 5)
    prove short_frame_at(to, at).references == short_frame_at(from, start).references
    prove short_frame_at(to, at).derived == short_frame_at(from, start).derived
    prove short_frame_at(to, at).saved == short_frame_at(from, start).saved
    unfold frame_at(from, start)
    unfold frame_at(to, at)
  }

  unfold has_frame_at(to, at)
}

proof fn cutting_out_a_description(from: [u8], start: Int, to: [u8]) {
  require has_frame_at(from, start), appears_at(from, to, start)
  require start + to.size == end_at(from, start)
  claim has_frame_at(to, 0) and frame_at(to, 0) == frame_at(from, start)

  frame = frame_at(from, start)
  unfold has_frame_at(from, start)
  unfold frame_at(from, start)
  if is_long(byte_at(from, start)) {
    numbers_read_back(from, start, numbers_of(frame), numbers_of(frame).size)
    prove is_long_form_at(to, 0, frame)
    long_form_reads_back(to, 0, frame)
  } else {
    prove every i in 0..to.size { byte_at(from, start + i) == byte_at(to, i) }
    prove registers_at(to, 3) == registers_at(from, start + 3)
      and registers_at(to, 5) == registers_at(from, start + 5)
    prove short_frame_at(to, 0).references == short_frame_at(from, start).references
    prove short_frame_at(to, 0).derived == short_frame_at(from, start).derived
    prove short_frame_at(to, 0).saved == short_frame_at(from, start).saved
    unfold frame_at(to, 0)
  }

  unfold has_frame_at(to, 0)
}

pub proof fn moving_descriptions(from: [u8], to: [u8]) {
  require appears_at(to, from, 0)
  claim every start: Size {
    if has_frame_at(from, start) {
      has_frame_at(to, start) and frame_at(to, start) == frame_at(from, start)
    }
  } by {
    moving_a_description(from, start, to, 0)
  }
}

pub proof fn first_byte_is_size(bytes: [u8], start: Int) {
  claim is_long(byte_at(bytes, start)) or frame_at(bytes, start).size == byte_at(bytes, start)
}

// What vector code finds when it reads a short description for itself, from a slice at its start.
pub proof fn reading_the_short_form(all: [u8], start: Size, bytes: [u8], header: Header) {
  spec frame = frame_at(all, start)
  spec saves = header_size + Int(header.references)
  spec pairs = start + saves + header.saved_registers.count_ones()

  require has_frame_at(all, start),
    start + padding <= all.size,
    bytes == all[start..start + padding]
  require header == Header.at(bytes, 0), not is_long(header.size)

  claim frame.is_tidy() and frame.size == header.size
  claim frame.references.size == header.references and frame.derived.size == header.derived
  claim pairs + 2 * frame.derived.size <= all.size
  claim every i, location in frame.references {
    location == location_with_short_code(bytes[header_size + i])
  }

  claim every i, entry in frame.derived {
    entry.pointer == location_with_short_code(all[pairs + 2 * i])
      and entry.base == location_with_short_code(all[pairs + 2 * i + 1])
  }

  claim every number in u8(0)..short_registers {
    has_bit(header.root_registers, number) == frame.is_root(:register(number))
  }

  claim are_saves(frame, header.saved_registers, bytes[saves..])

  unfold has_frame_at(all, start)
  unfold frame_at(all, start)
  prove header.root_registers == registers_at(all, start + 3) by {
    loads_16(bytes[0..header_size], 3)
  }

  prove header.saved_registers == registers_at(all, start + 5) by {
    loads_16(bytes[0..header_size], 5)
  }

  registers_in_order(header.saved_registers)
  prove header.saved_registers.count_ones() <= 16
  prove every i, entry in frame.saved {
    entry == Saved { register: nth_register(header.saved_registers, i), slot: bytes[saves..][i] }
  }
}

// Whether a set has just the frame's saved registers, and `slots` starts with theirs, in order.
pub spec fn are_saves(frame: Frame, registers: u16, slots: [u8]) -> Bool {
  (every entry in frame.saved {
    entry.register < short_registers
      and has_bit(registers, entry.register)
      and slots.get(rank_of(registers, entry.register)) is some(slot)
      and slot == entry.slot
  })
    and every number in 0..short_registers {
      not has_bit(registers, number) or any entry in frame.saved { entry.register == number }
    }
}
