// The bytes that stand for one normalized frame. There are two forms, and a frame that fits the
// short one always has it, so equal frames have equal bytes.
//
// The short form is laid out for vector code. It's for a frame of up to 239 slots that names only
// the first 16 registers. A location's "short code" is a register's number, or 16 plus a slot's.
//
//   a byte each for the frame's size, its count of references, and its count of derived pointers
//   two bytes with a bit for each register that's a root, and two for each that's saved
//   the short code of each reference
//   the slot of each saved register
//   the short codes of each derived pointer and its base
//
// The long form is the byte 255, and then a run of LEB128 numbers. A location's code there is
// `Location.code`, and not its short code.
//
//   the frame's size
//   how many references it has, and then the code of each one's location
//   how many derived pointers it has, and then the codes of each one's location and base
//   how many registers it has saved, and then each one's number and slot

part short_form, proofs/decoding, proofs/long_form, proofs/short_form

import leb128
import ./bits
import ./frames { Derived, Frame, FrameProblem, Location, Saved }

pub const short_registers = 16
pub const header_size = 7
const max_short_size = 255 - short_registers
const long_marker = 255

// Vector code reads past the end of a description. This many bytes follow the last one, so that a
// single bounds check covers the header, references and saved registers of any.
pub const padding = header_size + 255 + 24

// The start of a description. Only `size` means anything in a long one.
pub data Header { size: u8, references: u8, derived: u8, root_registers: u16, saved_registers: u16 }

pub inline fn Header.at(bytes: [u8], start: Size) -> Header {
  header = bytes[start..start + header_size]
  Header {
    size: header[0],
    references: header[1],
    derived: header[2],
    root_registers: header.load_le16(3),
    saved_registers: header.load_le16(5),
  }
}

pub inline fn is_long(first_byte: u8) -> Bool { first_byte == long_marker }

// Descriptions, end to end. Only `encode` makes one, so what reads them needn't check their format.
pub type Encoded { pub readonly bytes: List<u8> = [] }

pub fn Encoded.new() -> Encoded { Encoded {} }

// The frame that the bytes at `start` stand for.
pub spec fn frame_at(bytes: [u8], start: Int) -> Frame {
  opaque
  if is_long(byte_at(bytes, start)) {
    long_frame_at(bytes, start + 1)
  } else {
    short_frame_at(bytes, start)
  }
}

// Whether a whole description of a tidy frame starts there.
pub spec fn has_frame_at(bytes: [u8], start: Int) -> Bool {
  opaque
  frame = frame_at(bytes, start)
  frame.is_tidy()
    and if is_long(byte_at(bytes, start)) {
      is_long_form_at(bytes, start, frame)
    } else {
      is_short_form_at(bytes, start, frame)
    }
}

pub inline fn Encoded.extend(edit self, other: Encoded) { @bytes.extend(other.bytes) }

// Returns a copy that vector code can read.
pub fn Encoded.padded(self) -> Encoded {
  claim appears_at(result.bytes, @bytes, 0)

  var bytes = List<u8>()
  bytes.reserve_exact(@bytes.size + padding)
  bytes.extend(@bytes)
  bytes.grow_by(padding, 0)
  Encoded { bytes }
}

// Returns the description of a frame, whose lists may be untidy.
pub fn encode(frame: Frame) -> Encoded fails FrameProblem {
  claim fails == not frame.is_sound()
  claim if succeeds {
    has_frame_at(result.bytes, 0) and frame_at(result.bytes, 0).means(frame)
  }

  var bytes = List<u8>()
  bytes.reserve(64)

  // Most frames need no sorting or copying to be found sound and short.
  if not encode_short(frame, edit bytes) {
    normalized = frame.normalized()
    if not encode_short(normalized, edit bytes) { encode_long(normalized, edit bytes) }
  }

  Encoded { bytes }
}

pub inline fn location_with_short_code(short_code: u8) -> Location {
  if short_code < short_registers { return :register(short_code) }
  :slot(short_code - short_registers)
}

// Removes a set's lowest register, and returns its number.
pub inline fn take_lowest(edit registers: u16) -> u8 {
  number = u8(registers.trailing_zeros())
  registers &= registers -% 1
  number
}

fn encode_long(frame: Frame, edit bytes: List<u8>) {
  claim is_long_form_at(bytes, 0, frame) and frame_at(bytes, 0) == frame

  spec numbers = numbers_of(frame)
  spec pairs = 3 + frame.references.size
  spec saves = pairs + 2 * frame.derived.size + 1
  bytes.clear()
  bytes.push(long_marker)
  leb128.put(edit bytes, frame.size)
  leb128.put(edit bytes, u64(frame.references.size))
  for done, location in frame.references {
    invariant bytes == spelled(numbers, 2 + done)

    leb128.put(edit bytes, u64(location.code()))
  }

  leb128.put(edit bytes, u64(frame.derived.size))
  for done, entry in frame.derived {
    invariant bytes == spelled(numbers, pairs + 2 * done)

    leb128.put(edit bytes, u64(entry.pointer.code()))
    leb128.put(edit bytes, u64(entry.base.code()))
  }

  leb128.put(edit bytes, u64(frame.saved.size))
  for done, entry in frame.saved {
    invariant bytes == spelled(numbers, saves + 2 * done)

    leb128.put(edit bytes, entry.register)
    leb128.put(edit bytes, entry.slot)
  }

  proof long_form_reads_back(bytes, 0, frame)
}

// Replaces `frame` by the description at `start`, reusing its lists, and returns where that ends.
pub fn Encoded.decode(self, start: Size, edit frame: Frame) -> Size {
  claim frame == frame_at(@bytes, start)

  bytes = @bytes[..]
  frame.references.clear()
  frame.derived.clear()
  frame.saved.clear()
  if is_long(bytes[start]) { return decode_long(bytes, start, edit frame) }
  decode_short(bytes, start, edit frame)
}

inline fn decode_short(bytes: [u8], start: Size, edit frame: Frame) -> Size {
  proved require frame.references.is_empty() and frame.derived.is_empty() and frame.saved.is_empty()
  claim frame == short_frame_at(bytes, start)

  spec wanted = short_frame_at(bytes, start)
  header = Header.at(bytes, start)
  var at = start + header_size
  frame.size = header.size
  frame.references.reserve(header.references)
  for done, code in bytes[at..at + header.references] {
    invariant frame.references == wanted.references[..done]

    frame.references.push(location_with_short_code(code))
  }

  at += header.references

  var rest = header.saved_registers
  frame.saved.reserve(rest.count_ones())
  for done in 0..header.saved_registers.count_ones() {
    invariant frame.saved == wanted.saved[..done] and at == saves_at(bytes, start) + done
    invariant rest == without_lowest(header.saved_registers, done)

    frame.saved.push(Saved { register: take_lowest(edit rest), slot: bytes[at] })
    at += 1
  }

  for done in 0..Int(header.derived) {
    invariant frame.derived == wanted.derived[..done] and at == pairs_at(bytes, start) + 2 * done

    frame.derived.push(Derived {
      pointer: location_with_short_code(bytes[at]),
      base: location_with_short_code(bytes[at + 1]),
    })

    at += 2
  }

  at
}

fn decode_long(bytes: [u8], start: Size, edit frame: Frame) -> Size {
  proved require frame.references.is_empty() and frame.derived.is_empty() and frame.saved.is_empty()
  claim frame == long_frame_at(bytes, start + 1)
  claim result == after_numbers(bytes, start + 1, numbers_of(frame).size)

  spec first = start + 1
  var reader = Reader { bytes, at: start + 1 }
  proof unfold after_numbers(bytes, first, 2) 3
  frame.size = u32(reader.number())
  count = reader.number()
  frame.references.reserve(count)
  for done in 0..count {
    invariant reader.bytes == bytes and reader.at == after_numbers(bytes, first, 2 + done)
    invariant frame.references.size == done
      and every i in 0..done { frame.references[i] == location_at(bytes, first, 2 + i) }

    frame.references.push(reader.location())
  }

  spec pairs = 3 + count
  derived_count = reader.number()
  for done in 0..derived_count {
    invariant reader.bytes == bytes and reader.at == after_numbers(bytes, first, pairs + 2 * done)
    invariant frame.derived.size == done
      and every i in 0..done { frame.derived[i] == derived_at(bytes, first, pairs + 2 * i) }

    proof unfold after_numbers(bytes, first, pairs + 2 * done + 2) 2
    pointer = reader.location()
    frame.derived.push(Derived { pointer, base: reader.location() })
  }

  spec saves = pairs + 2 * derived_count + 1
  for done in 0..reader.number() {
    invariant reader.bytes == bytes and reader.at == after_numbers(bytes, first, saves + 2 * done)
    invariant frame.saved.size == done
      and every i in 0..done { frame.saved[i] == saved_at(bytes, first, saves + 2 * i) }

    proof unfold after_numbers(bytes, first, saves + 2 * done + 2) 2
    register = u8(reader.number())
    frame.saved.push(Saved { register, slot: u32(reader.number()) })
  }

  reader.at
}

// Returns where the description at `start` ends.
pub fn Encoded.end_of(self, start: Size) -> Size {
  claim result == end_at(@bytes, start)

  if is_long(@bytes[start]) {
    var frame = Frame { size: 0 }
    return decode_long(@bytes, start, edit frame)
  }

  header = Header.at(@bytes, start)
  saved = header.saved_registers.count_ones()
  start + header_size + header.references + saved + 2 * Int(header.derived)
}

// Returns a copy of the description at `start`.
pub fn Encoded.one_at(self, start: Size) -> Encoded {
  claim if has_frame_at(@bytes, start) {
    has_frame_at(result.bytes, 0) and frame_at(result.bytes, 0) == frame_at(@bytes, start)
  } by {
    cutting_out_a_description(@bytes, start, result.bytes)
  }

  Encoded { bytes: @bytes[start..@end_of(start)] }
}

// Returns the size of the frame that's described at `start`.
pub fn Encoded.frame_size(self, start: Size) -> u32 {
  claim result == frame_at(@bytes, start).size

  if not is_long(@bytes[start]) { return @bytes[start] }
  var reader = Reader { bytes: @bytes, at: start + 1 }
  u32(reader.number())
}

type Reader { bytes: [u8], at: Int }

inline fn Reader.number(edit self) -> Size {
  claim @bytes == old @bytes and @at == after_number(@bytes, old @at)
  claim result == number_at(@bytes, old @at)

  proof short_numbers(@bytes, @at)
  first = @bytes[@at]
  if first < 128 {
    @at += 1
    return first
  }

  second = @bytes[@at + 1]
  if second < 128 {
    @at += 2
    return Int(first) - 128 + 128 * Int(second)
  }

  Int(leb128.read(@bytes, edit @at) else panic("a table's numbers come from encode"))
}

inline fn Reader.location(edit self) -> Location {
  claim @bytes == old @bytes and @at == after_number(@bytes, old @at)
  claim result == location_with_code(number_at(@bytes, old @at))

  code = @number()
  if code % 2 == 0 { :slot(u32(code / 2)) } else { :register(u8(code / 2)) }
}
