import ./moves { Moves }

// Returns the space after a collection, and each root's new address.
fn collected(
  take space: Space,
  roots: [u64],
  edit spare: List<Copies>,
  piece_objects: Size,
) -> (Space, List<u64>) {
  var reached = Reached.new(space)
  for root in roots { reached.add_root(space, root) }
  expect reached.are_objects(space)
  pieces = reached.copy_all(space, spare, piece_objects)
  moves = Moves.new(space, reached, pieces)
  space.replace_objects(pieces, moves)
  spare = spaces.emptied(pieces)
  (space, roots.map(root => moves.new_address(root)))
}

type Few = Int where 1 <= it <= 4

test "it makes no difference how the copying is divided, or what its pieces last held" (
  objects: [(List<u8>, u8)],
  roots: [u8],
  piece_objects: Few,
) {
  var space = Space { start: 64 }
  var addresses = objects.map(((links, numbers)) => space.add_object(links.size, numbers % 70))
  addresses.extend([0, space.address_of(1) + 1])  // These are null and a small integer.
  for i, (links, _) in objects {
    for field, link in links {
      space.words[space.header_of(addresses[i]) + 1 + field] = addresses[link % addresses.size]
    }
  }

  starts = roots.map(root => addresses[root % addresses.size])
  var spare = List<Copies>()
  expected = collected(space, starts, edit spare, 1 << 30)
  spare.clear()
  expect collected(space, starts, edit spare, piece_objects) == expected
  _ = collected(space, addresses.reversed(), edit spare, piece_objects)
  expect collected(space, starts, edit spare, piece_objects) == expected
}

test "a large object's memory is only kept in the last piece that it was in" {
  var space = Space { start: 64 }, spare = List<Copies>()
  roots = List.filled_by(8, i => space.add_object(0, if i == 0 { 500 } else { 1 }))
  for turn in 0..roots.size {
    _ = collected(space, roots[turn..] + roots[..turn], edit spare, 1)
    expect spare.count(piece => piece.peak_words() > 500) == 1
  }
}
