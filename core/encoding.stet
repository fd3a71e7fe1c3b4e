// The bytes that stand for one normalized frame. They're a run of LEB128 numbers:
//
//   the frame's size
//   how many references it has, and then the code of each one's location
//   how many derived pointers it has, and then the codes of each one's location and base
//   how many registers it has saved, and then each one's number and slot
//
// A number under 128 takes one byte, which covers any of the first 64 slots or registers.

import leb128
import ./frames { Derived, Frame, Location, Saved }

pub fn encode(frame: Frame) -> List<u8> {
  var bytes = List<u8>()
  leb128.put(edit bytes, frame.size)
  leb128.put(edit bytes, u64(frame.references.size))
  for location in frame.references { leb128.put(edit bytes, u64(location.code())) }

  leb128.put(edit bytes, u64(frame.derived.size))
  for entry in frame.derived {
    leb128.put(edit bytes, u64(entry.pointer.code()))
    leb128.put(edit bytes, u64(entry.base.code()))
  }

  leb128.put(edit bytes, u64(frame.saved.size))
  for entry in frame.saved {
    leb128.put(edit bytes, entry.register)
    leb128.put(edit bytes, entry.slot)
  }

  bytes
}

// Reads a description's parts in place, in the order above. It's only given what `encode` wrote, so
// bytes that don't fit the format are a bug, and cause a panic.
pub type Reader { bytes: [u8], at: Int }

pub inline fn Reader.new(bytes: [u8], at: Size) -> Reader { Reader { bytes, at } }

pub inline fn Reader.number(edit self) -> Size {
  claim result == leb128.first(@bytes[old @at..])

  first = @bytes[@at]
  if first < 128 {
    @at += 1
    return first
  }

  Int(leb128.read(@bytes, edit @at) else panic("a table's numbers come from encode"))
}

pub inline fn Reader.location(edit self) -> Location {
  code = @number()
  if code % 2 == 0 { :slot(u32(code / 2)) } else { :register(u8(code / 2)) }
}

pub inline fn Reader.derived(edit self) -> Derived {
  pointer = @location()
  Derived { pointer, base: @location() }
}

pub inline fn Reader.saved(edit self) -> Saved {
  register = u8(@number())
  Saved { register, slot: u32(@number()) }
}

pub fn Reader.frame(edit self) -> Frame {
  var frame = Frame { size: u32(@number()) }
  for _ in 0..@number() { frame.references.push(@location()) }
  for _ in 0..@number() { frame.derived.push(@derived()) }
  for _ in 0..@number() { frame.saved.push(@saved()) }
  frame
}
