// Checks a frame and writes its short form, with sets of bits in place of sorting.

part of encoding

// Returns false if the frame is too large or is unsound, and also if it repeats a saved register or
// a derived pointer.
fn encode_short(frame: Frame, edit bytes: List<u8>) -> Bool {
  claim if result {
    frame.is_sound() and has_frame_at(bytes, 0) and frame_at(bytes, 0).means(frame)
  }

  if frame.size > max_short_size { return false }
  size = u8(frame.size)

  var references = Locations {}, saves = Saves {}, pointers = Pointers {}
  if not references.add_all(frame.references, size) { return false }
  var used = copy references
  if not saves.add_all(frame.saved, size, edit used) { return false }
  if not pointers.add_all(frame.derived, size, references, edit used) { return false }
  prove frame.is_sound()

  bytes.clear()
  bytes.extend([size, 0, 0, 0, 0, u8.wrap(saves.registers), u8(saves.registers >> 8)])
  var root_registers = references.put_codes(size, edit bytes)
  spec reference_codes = bytes[header_size..]
  reference_count = u8(bytes.size - header_size)
  saves.put_slots(edit bytes)

  var codes = List<u8>()
  pointer_registers = pointers.set.put_codes(size, edit codes)
  root_registers |= pointer_registers
  pointers.put_pairs(codes, edit bytes)
  (bytes[1], bytes[2]) = (reference_count, u8(codes.size))
  (bytes[3], bytes[4]) = (u8.wrap(root_registers), u8(root_registers >> 8))
  proof {
    references_read_back(bytes, frame, references, reference_codes)
    saves_read_back(bytes, frame, saves)
    pointers_read_back(bytes, frame, pointers, codes)
    short_form_reads_back(bytes, frame)
  }

  true
}

// Returns a location's short code, if it has one and is inside the frame.
inline fn short_code(location: Location, frame_size: u8) -> u8? {
  proved require frame_size <= max_short_size
  claim if result is some(code) {
    is_short(location, frame_size) and location_with_short_code(code) == location
  }

  code = location.code()
  (number, is_register) = (code >> 1, code & 1)
  if number >= (if is_register == 1 { short_registers } else { Int(frame_size) }) { return none }
  u8(number + short_registers * (1 - is_register))
}

// A set of locations that have short codes, with a bit for each in the order of `Location.code`.
type Locations { bits: [u64; 8] = [0; 8] }

inline fn Locations.has(self, location: Location) -> Bool {
  claim result == @contains(location)

  (@bits[location.code() >> 6] >> (location.code() & 63)) & 1 == 1
}

inline fn Locations.add(edit self, location: Location) {
  claim every other: Location {
    @contains(other) == (other == location or (old self).contains(other))
  }

  @bits[location.code() >> 6] |= u64(1) << (location.code() & 63)
}

// Returns false if one has no short code.
inline fn Locations.add_all(edit self, locations: [Location], frame_size: u8) -> Bool {
  proved require frame_size <= max_short_size
  claim if result {
    every location in locations { is_short(location, frame_size) }
  }

  claim if result {
    every other: Location {
      @contains(other) == (locations.has(other) or (old self).contains(other))
    }
  }

  for location in locations {
    if short_code(location, frame_size) is none { return false }
    @add(location)
  }

  true
}

// Adds each member's short code to a list, and returns which registers are among them.
inline fn Locations.put_codes(self, frame_size: u8, edit codes: List<u8>) -> u16 {
  proved require frame_size <= max_short_size
  proved require every location: Location {
    not @contains(location) or is_short(location, frame_size)
  }

  claim old codes.size <= codes.size and codes[..old codes.size] == old codes
  claim @are_listed_in(codes[old codes.size..]) and codes.size - old codes.size <= 255
  claim every number in u8(0)..short_registers {
    has_bit(result, number) == @contains(:register(number))
  }

  var registers = u16(0)
  spec var added = List<u8>()
  for word in 0..Int(frame_size) / 32 + 1 {
    invariant every number in u8(0)..short_registers {
      has_bit(registers, number) == added.has(number)
    }

    var rest = @bits[word]

    while rest != 0 {
      invariant codes == old codes + added and frames.has_no_repeats(added)
      invariant every code: u8 {
        added.has(code)
          == (@contains(location_with_short_code(code))
            and bits.is_passed(location_with_short_code(code).code(), word, rest))
      }

      number = 64 * word + rest.trailing_zeros()
      proof bits.clearing_the_lowest_bit(rest)
      prove @contains(location_with_code(u64(number)))
      code = u8((number >> 1) + short_registers * (1 - (number & 1)))
      proof member_at(self, frame_size, number, code)
      prove not added.has(code)
      codes.push(code)
      spec added += [code]
      registers |= register_bit(code)
      rest &= rest - 1
    }
  }

  proof pigeonhole_in_range(added, code => Int(code), 0, 255)
  registers
}

// It's 0 for a slot.
inline fn register_bit(short_code: u8) -> u16 {
  u16(short_code < short_registers) << Int(short_code % short_registers)
}

// Which registers are saved, and where.
type Saves { registers: u16 = 0, slots: [u8; short_registers] = [0; short_registers] }

// Returns false if a register has no short code or is repeated, or its slot can't be used.
inline fn Saves.add_all(edit self, saved: [Saved], frame_size: u8, edit used: Locations) -> Bool {
  proved require @registers == 0
  claim if result {
    @are(saved) and take_slots(saved, frame_size, old used, used)
  }

  for entry in saved {
    if entry.register >= short_registers or entry.slot >= frame_size { return false }
    bit = register_bit(entry.register)
    if @registers & bit != 0 or used.has(:slot(entry.slot)) { return false }
    @registers |= bit
    used.add(:slot(entry.slot))
    @slots[entry.register] = u8(entry.slot)
  }

  true
}

// Adds the slots to a list, in the order of their registers.
inline fn Saves.put_slots(self, edit bytes: List<u8>) {
  claim bytes.size == old bytes.size + @registers.count_ones()
    and bytes[..old bytes.size] == old bytes
  claim @are_listed_at(bytes, old bytes.size)

  proof registers_in_order(@registers)
  var rest = @registers
  for done in 0..@registers.count_ones() {
    invariant bytes.size == old bytes.size + done and bytes[..old bytes.size] == old bytes
    invariant rest == without_lowest(@registers, done)

    bytes.push(@slots[take_lowest(edit rest)])
  }
}

// The derived pointers, and for each one's short code, that of its base.
type Pointers { set: Locations = Locations {}, bases: [u8; 256] = [0; 256] }

// Returns false if a base isn't a reference, or a pointer has no short code or can't be used.
inline fn Pointers.add_all(
  edit self,
  derived: [Derived],
  frame_size: u8,
  references: Locations,
  edit used: Locations,
) -> Bool {
  proved require frame_size <= max_short_size
  proved require every location: Location { not @set.contains(location) }
  claim if result {
    @are(derived) and are_free(derived, frame_size, references, old used)
  }

  for entry in derived {
    invariant every location: Location {
      used.contains(location) == ((old used).contains(location) or @set.contains(location))
    }

    pointer = short_code(entry.pointer, frame_size) else return false
    base = short_code(entry.base, frame_size) else return false
    if not references.has(entry.base) { return false }
    if pointer == base { continue }
    if used.has(entry.pointer) { return false }
    used.add(entry.pointer)
    @set.add(entry.pointer)
    @bases[pointer] = base
  }

  true
}

// Adds each of these pointers' codes to a list, followed by its base's.
inline fn Pointers.put_pairs(self, codes: [u8], edit bytes: List<u8>) {
  claim bytes.size == old bytes.size + 2 * codes.size and bytes[..old bytes.size] == old bytes
  claim @are_listed_at(bytes, old bytes.size, codes)

  for code in codes { bytes.extend([code, @bases[code]]) }
}
