import ./frames { Frame }

test "descriptions that were chosen to collide are still stored once" {
  // Each of these belongs in the first 64th of the slots.
  colliding = List
    .filled_by(40_000, size => encoding.encode(Frame { size: u32(size) }))
    .filter(description => hash_of(description.bytes) >> 58 == 0)

  var descriptions = Descriptions.new()
  starts = colliding.map(description => descriptions.add(description))
  expect descriptions.crowded.size > colliding.size / 2
  expect colliding.map(description => descriptions.add(description)) == starts
  expect descriptions.count == colliding.size
  for i, description in colliding { expect descriptions.is_at(starts[i], description) }
}

test "calls are found whether they came in order, out of order or since a removal" {
  var calls = Calls.new()
  for address in [u64(10), 50, 30, 20] { calls.add(address, Size(address)) }
  calls.remove(40, 50)
  for address in [u64(25), 15] { calls.add(address, Size(address)) }
  for address in [u64(10), 15, 20, 25, 30] { expect calls.get(address) == Size(address) }
  expect calls.count() == 5 and calls.get(each(5, 40, 50)) is none
}
