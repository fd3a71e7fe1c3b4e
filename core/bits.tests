fn members(bits: Bits, from: Size, to: Size) -> List<Size> {
  var found = List<Size>()
  var ones = bits.ones(from, to)
  while ones.next() is some(index) { found.push(index) }
  found
}

test "it behaves like a list of Bools" (ranges: [(u8, u8)], from: u8, to: u8, count: u8) {
  var bits = Bits.new(510), plain = List.filled(510, false)
  for (start, size) in ranges.first_items(4) {
    bits.add_range(start, size)
    plain[start..Int(start) + size].fill(true)
    expect bits.add(size) != replace(edit plain[size], true)
  }

  var moved = Bits.new(Int(to) + count)
  moved.add_from(to, count, bits, from)
  wanted = List.filled_by(count, i => Int(from) + i).filter(index => plain[index])
  expect members(bits, from, Int(from) + count) == wanted
  expect members(moved, 0, Int(to) + count + 1) == wanted.map(index => index - from + to)
  for index, is_set in plain { expect bits.has(index) == is_set }
}
