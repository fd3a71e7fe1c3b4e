import ./frames { Frame }

test "descriptions that were chosen to collide are still stored once" {
  // Each of these belongs in the first 64th of the slots.
  colliding = List
    .filled_by(40_000, size => encoding.encode(Frame { size: u32(size) }))
    .filter(description => hash_of(description.bytes) >> 58 == 0)

  var descriptions = Descriptions.new()
  starts = colliding.map(description => descriptions.add(description))
  expect descriptions.crowded.size > colliding.size / 2
  expect colliding.map(description => descriptions.add(description)) == starts
  expect descriptions.count == colliding.size
  for i, description in colliding { expect descriptions.is_at(starts[i], description) }
}
