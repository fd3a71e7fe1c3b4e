// The bytes that stand for one normalized frame. There are two forms, and a frame that fits the
// short one always has it, so equal frames have equal bytes.
//
// The short form is laid out for vector code. It's for a frame of up to 239 slots that names only
// the first 16 registers. A location's "short code" is a register's number, or 16 plus a slot's.
//
//   a byte each for the frame's size, its count of references, and its count of derived pointers
//   two bytes with a bit for each register that's a root, and two for each that's saved
//   the short code of each reference
//   the slot of each saved register
//   the short codes of each derived pointer and its base
//
// The long form is the byte 255, and then a run of LEB128 numbers:
//
//   the frame's size
//   how many references it has, and then the code of each one's location
//   how many derived pointers it has, and then the codes of each one's location and base
//   how many registers it has saved, and then each one's number and slot

part proofs/decoding, proofs/long_form

import leb128
import ./frames { Derived, Frame, FrameProblem, Location, Saved }

pub const short_registers = 16
pub const header_size = 7
const max_short_size = 255 - short_registers
const long_marker = 255

// Vector code reads past the end of a description. This many bytes follow the last one, so that a
// single bounds check covers the header, references and saved registers of any.
pub const padding = header_size + 255 + 24

// The start of a description. Only `size` means anything in a long one.
pub data Header { size: u8, references: u8, derived: u8, root_registers: u16, saved_registers: u16 }

pub inline fn Header.at(bytes: [u8], start: Size) -> Header {
  header = bytes[start..start + header_size]
  Header {
    size: header[0],
    references: header[1],
    derived: header[2],
    root_registers: header.load_le16(3),
    saved_registers: header.load_le16(5),
  }
}

pub inline fn is_long(first_byte: u8) -> Bool { first_byte == long_marker }

// Descriptions, end to end. Only `encode` makes one, so what reads them needn't check their format.
pub type Encoded { pub readonly bytes: List<u8> = [] }

pub fn Encoded.new() -> Encoded { Encoded {} }

// The frame that the bytes at `start` stand for.
pub spec fn frame_at(bytes: [u8], start: Int) -> Frame {
  opaque
  if is_long(byte_at(bytes, start)) {
    long_frame_at(bytes, start + 1)
  } else {
    short_frame_at(bytes, start)
  }
}

pub inline fn Encoded.extend(edit self, other: Encoded) { @bytes.extend(other.bytes) }

// Returns a copy that vector code can read.
pub fn Encoded.padded(self) -> Encoded {
  var bytes = List<u8>()
  bytes.reserve_exact(@bytes.size + padding)
  bytes.extend(@bytes)
  bytes.grow_by(padding, 0)
  Encoded { bytes }
}

// Returns the description of a frame, whose lists may be untidy.
pub fn encode(frame: Frame) -> Encoded fails FrameProblem {
  var bytes = List<u8>()
  bytes.reserve(64)

  // Most frames need no sorting or copying to be found sound and short.
  if not encode_short(frame, edit bytes) {
    normalized = frame.normalized()
    if not encode_short(normalized, edit bytes) { encode_long(normalized, edit bytes) }
  }

  Encoded { bytes }
}

// Returns a location's short code, if it has one and is inside the frame.
inline fn short_code(location: Location, frame_size: u8) -> u8? {
  code = location.code()
  (number, is_register) = (code >> 1, code & 1)
  if number >= (if is_register == 1 { short_registers } else { Int(frame_size) }) { return none }
  u8(number + short_registers * (1 - is_register))
}

pub inline fn location_of(short_code: u8) -> Location {
  if short_code < short_registers { return :register(short_code) }
  :slot(short_code - short_registers)
}

// A set of locations that have short codes, with a bit for each in the order of `Location.code`.
type Locations { bits: [u64; 8] = [0; 8] }

inline fn Locations.has(self, location: Location) -> Bool {
  (@bits[location.code() >> 6] >> (location.code() & 63)) & 1 == 1
}

inline fn Locations.add(edit self, location: Location) {
  @bits[location.code() >> 6] |= u64(1) << (location.code() & 63)
}

inline fn Locations.each_short_code(self, frame_size: u8, visit: fn(u8)) {
  for word in 0..=Int(frame_size) / 32 {
    var rest = @bits[word]
    while rest != 0 {
      code = 64 * word + rest.trailing_zeros()
      visit(u8((code >> 1) + short_registers * (1 - (code & 1))))
      rest &= rest - 1
    }
  }
}

// Returns false if the frame is too large or is unsound, and also if it repeats a saved register or
// a derived pointer.
fn encode_short(frame: Frame, edit bytes: List<u8>) -> Bool {
  if frame.size > max_short_size { return false }
  size = u8(frame.size)

  var references = Locations {}, root_registers = u16(0)
  for location in frame.references {
    code = short_code(location, size) else return false
    references.add(location)
    root_registers |= register_bit(code)
  }

  var used = copy references, saved_registers = u16(0), slots = [u8(0); short_registers]
  for entry in frame.saved {
    if entry.register >= short_registers or entry.slot >= size { return false }
    bit = u16(1) << Int(entry.register)
    if saved_registers & bit != 0 or used.has(:slot(entry.slot)) { return false }
    saved_registers |= bit
    used.add(:slot(entry.slot))
    slots[entry.register] = u8(entry.slot)
  }

  bytes.clear()
  bytes.extend([size, 0, 0])
  bytes.put_le16(root_registers)
  bytes.put_le16(saved_registers)
  references.each_short_code(size, code => bytes.push(code))
  bytes[1] = u8(bytes.size - header_size)
  each_register(saved_registers, register => bytes.push(slots[register]))
  if frame.derived.is_empty() { return true }

  var pointers = Locations {}, bases = [u8(0); 256]
  for entry in frame.derived {
    pointer = short_code(entry.pointer, size) else return false
    base = short_code(entry.base, size) else return false
    if not references.has(entry.base) { return false }
    if pointer == base { continue }
    if used.has(entry.pointer) { return false }
    used.add(entry.pointer)
    pointers.add(entry.pointer)
    bases[pointer] = base
    bytes[2] += 1
    root_registers |= register_bit(pointer)
  }

  bytes.store_le16(3, root_registers)
  pointers.each_short_code(size, pointer => bytes.extend([pointer, bases[pointer]]))
  true
}

// It's 0 for a slot.
inline fn register_bit(short_code: u8) -> u16 {
  u16(short_code < short_registers) << Int(short_code % short_registers)
}

// Removes a set's lowest register, and returns its number.
inline fn take_lowest(edit registers: u16) -> u8 {
  number = u8(registers.trailing_zeros())
  registers &= registers -% 1
  number
}

inline fn each_register(registers: u16, visit: fn(u8)) {
  var rest = registers
  while rest != 0 {
    visit(u8(rest.trailing_zeros()))
    rest &= rest - 1
  }
}

fn encode_long(frame: Frame, edit bytes: List<u8>) {
  claim is_long_form_at(bytes, 0, frame) and frame_at(bytes, 0) == frame

  spec numbers = numbers_of(frame)
  spec pairs = 3 + frame.references.size
  spec saves = pairs + 2 * frame.derived.size + 1
  bytes.clear()
  bytes.push(long_marker)
  proof unfold spelled(numbers, 2) 3
  leb128.put(edit bytes, frame.size)
  leb128.put(edit bytes, u64(frame.references.size))
  for done, location in frame.references {
    invariant bytes == spelled(numbers, 2 + done)

    leb128.put(edit bytes, u64(location.code()))
  }

  leb128.put(edit bytes, u64(frame.derived.size))
  for done, entry in frame.derived {
    invariant bytes == spelled(numbers, pairs + 2 * done)

    proof unfold spelled(numbers, pairs + 2 * done + 2) 2
    leb128.put(edit bytes, u64(entry.pointer.code()))
    leb128.put(edit bytes, u64(entry.base.code()))
  }

  leb128.put(edit bytes, u64(frame.saved.size))
  for done, entry in frame.saved {
    invariant bytes == spelled(numbers, saves + 2 * done)

    proof unfold spelled(numbers, saves + 2 * done + 2) 2
    leb128.put(edit bytes, entry.register)
    leb128.put(edit bytes, entry.slot)
  }

  proof long_form_reads_back(bytes, 0, frame)
}

// Replaces `frame` by the description at `start`, reusing its lists, and returns where that ends.
pub fn Encoded.decode(self, start: Size, edit frame: Frame) -> Size {
  claim frame == frame_at(@bytes, start)

  proof unfold frame_at(@bytes, start)
  bytes = @bytes[..]
  frame.references.clear()
  frame.derived.clear()
  frame.saved.clear()
  if is_long(bytes[start]) { return decode_long(bytes, start, edit frame) }
  decode_short(bytes, start, edit frame)
}

inline fn decode_short(bytes: [u8], start: Size, edit frame: Frame) -> Size {
  proved require frame.references.is_empty() and frame.derived.is_empty() and frame.saved.is_empty()
  claim frame == short_frame_at(bytes, start)

  spec wanted = short_frame_at(bytes, start)
  header = Header.at(bytes, start)
  var at = start + header_size
  frame.size = header.size
  frame.references.reserve(header.references)
  for done, code in bytes[at..at + header.references] {
    invariant frame.references == wanted.references[..done]

    frame.references.push(location_of(code))
  }

  at += header.references

  var rest = header.saved_registers
  frame.saved.reserve(rest.count_ones())
  for done in 0..header.saved_registers.count_ones() {
    invariant frame.saved == wanted.saved[..done] and at == saves_at(bytes, start) + done
    invariant rest == without_lowest(header.saved_registers, done)

    frame.saved.push(Saved { register: take_lowest(edit rest), slot: bytes[at] })
    at += 1
  }

  for done in 0..Int(header.derived) {
    invariant frame.derived == wanted.derived[..done] and at == pairs_at(bytes, start) + 2 * done

    frame.derived.push(Derived {
      pointer: location_of(bytes[at]),
      base: location_of(bytes[at + 1]),
    })

    at += 2
  }

  at
}

fn decode_long(bytes: [u8], start: Size, edit frame: Frame) -> Size {
  proved require frame.references.is_empty() and frame.derived.is_empty() and frame.saved.is_empty()
  claim frame == long_frame_at(bytes, start + 1)

  spec first = start + 1
  var reader = Reader { bytes, at: start + 1 }
  proof unfold after_numbers(bytes, first, 2) 3
  frame.size = u32(reader.number())
  count = reader.number()
  frame.references.reserve(count)
  for done in 0..count {
    invariant reader.bytes == bytes and reader.at == after_numbers(bytes, first, 2 + done)
    invariant frame.references.size == done
      and every i in 0..done { frame.references[i] == location_at(bytes, first, 2 + i) }

    frame.references.push(reader.location())
  }

  spec pairs = 3 + count
  derived_count = reader.number()
  for done in 0..derived_count {
    invariant reader.bytes == bytes and reader.at == after_numbers(bytes, first, pairs + 2 * done)
    invariant frame.derived.size == done
      and every i in 0..done { frame.derived[i] == derived_at(bytes, first, pairs + 2 * i) }

    proof unfold after_numbers(bytes, first, pairs + 2 * done + 2) 2
    pointer = reader.location()
    frame.derived.push(Derived { pointer, base: reader.location() })
  }

  spec saves = pairs + 2 * derived_count + 1
  for done in 0..reader.number() {
    invariant reader.bytes == bytes and reader.at == after_numbers(bytes, first, saves + 2 * done)
    invariant frame.saved.size == done
      and every i in 0..done { frame.saved[i] == saved_at(bytes, first, saves + 2 * i) }

    proof unfold after_numbers(bytes, first, saves + 2 * done + 2) 2
    register = u8(reader.number())
    frame.saved.push(Saved { register, slot: u32(reader.number()) })
  }

  reader.at
}

// Returns where the description at `start` ends.
pub fn Encoded.end_of(self, start: Size) -> Size {
  if is_long(@bytes[start]) {
    var frame = Frame { size: 0 }
    return decode_long(@bytes, start, edit frame)
  }

  header = Header.at(@bytes, start)
  saved = header.saved_registers.count_ones()
  start + header_size + header.references + saved + 2 * Int(header.derived)
}

// Returns the size of the frame that's described at `start`.
pub fn Encoded.frame_size(self, start: Size) -> u32 {
  claim result == frame_at(@bytes, start).size

  proof unfold frame_at(@bytes, start)
  if not is_long(@bytes[start]) { return @bytes[start] }
  var reader = Reader { bytes: @bytes, at: start + 1 }
  u32(reader.number())
}

type Reader { bytes: [u8], at: Int }

inline fn Reader.number(edit self) -> Size {
  claim @bytes == old @bytes and @at == after_number(@bytes, old @at)
  claim result == number_at(@bytes, old @at)

  proof short_numbers(@bytes, @at)
  first = @bytes[@at]
  if first < 128 {
    @at += 1
    return first
  }

  second = @bytes[@at + 1]
  if second < 128 {
    @at += 2
    return Int(first) - 128 + 128 * Int(second)
  }

  Int(leb128.read(@bytes, edit @at) else panic("a table's numbers come from encode"))
}

inline fn Reader.location(edit self) -> Location {
  claim @bytes == old @bytes and @at == after_number(@bytes, old @at)
  claim result == location_with_code(number_at(@bytes, old @at))

  code = @number()
  if code % 2 == 0 { :slot(u32(code / 2)) } else { :register(u8(code / 2)) }
}
