// Why the long form reads back as the frame that was written, wherever its bytes are.

part of encoding

spec fn numbers_of(frame: Frame) -> [u64] {
  opaque
  spec pairs = 3 + frame.references.size
  spec saves = pairs + 2 * frame.derived.size + 1
  claim result.size == saves + 2 * frame.saved.size
  claim result[0] == frame.size and result[1] == frame.references.size
  claim result[pairs - 1] == frame.derived.size and result[saves - 1] == frame.saved.size
  claim every i, location in frame.references { result[2 + i] == location.code() }
  claim every i, entry in frame.derived {
    result[pairs + 2 * i] == entry.pointer.code() and result[pairs + 2 * i + 1] == entry.base.code()
  }

  claim every i, entry in frame.saved {
    result[saves + 2 * i] == entry.register and result[saves + 2 * i + 1] == entry.slot
  }

  [u64(frame.size), u64(frame.references.size)]
    + frame.references.map(location => u64(location.code()))
    + [u64(frame.derived.size)]
    + in_turns(
      frame.derived.map(entry => u64(entry.pointer.code())),
      frame.derived.map(entry => u64(entry.base.code())),
    )
    + [u64(frame.saved.size)]
    + in_turns(
      frame.saved.map(entry => u64(entry.register)),
      frame.saved.map(entry => u64(entry.slot)),
    )
}

spec fn in_turns(firsts: [u64], seconds: [u64]) -> [u64] {
  opaque

  require firsts.size == seconds.size
  claim result.size == 2 * firsts.size
  claim every i in 0..firsts.size {
    result[2 * i] == firsts[i] and result[2 * i + 1] == seconds[i]
  }

  range_list(0, 2 * firsts.size).map(i => if i % 2 == 0 { firsts[i / 2] } else { seconds[i / 2] })
}

// The marker, and the first few numbers.
spec fn spelled(numbers: [u64], count: Int) -> [u8] {
  claim result.size > 0 and result[0] == long_marker

  if count <= 0 or count > numbers.size { return [long_marker] }
  spelled(numbers, count - 1) + leb128.encoding(Int(numbers[count - 1]))
}

spec fn is_long_form_at(bytes: [u8], start: Int, frame: Frame) -> Bool {
  appears_at(bytes, spelled(numbers_of(frame), numbers_of(frame).size), start)
}

proof fn numbers_read_back(bytes: [u8], start: Int, numbers: [u64], count: Int) {
  require 0 <= count <= numbers.size, appears_at(bytes, spelled(numbers, count), start)
  claim after_numbers(bytes, start + 1, count) == start + spelled(numbers, count).size
  claim every n in 0..count { nth_number(bytes, start + 1, n) == numbers[n] }

  if count > 0 { numbers_read_back(bytes, start, numbers, count - 1) }
}

proof fn long_form_reads_back(bytes: [u8], start: Int, frame: Frame) {
  require is_long_form_at(bytes, start, frame)
  claim is_long(byte_at(bytes, start)) and frame_at(bytes, start) == frame

  numbers_read_back(bytes, start, numbers_of(frame), numbers_of(frame).size)
  found = long_frame_at(bytes, start + 1)
  prove found.references == frame.references
}
