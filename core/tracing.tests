// Returns the space after a collection, and each root's new address.
fn collected(take space: Space, roots: [u64], piece_objects: Size) -> (Space, List<u64>) {
  var reached = Reached.new(space)
  for root in roots { reached.add_root(space, root) }
  expect reached.are_objects(space)
  pieces = reached.copy_all(space, piece_objects)
  moves = Moves.new(space, reached, pieces)
  space.replace_objects(pieces, address => moves.new_address(address))
  (space, roots.map(root => moves.new_address(root)))
}

type Few = Int where 1 <= it <= 4

test "it makes no difference how the copying is divided" (
  objects: [(List<u8>, u8)],
  roots: [u8],
  piece_objects: Few,
) {
  var space = Space { start: 64 }
  addresses = objects.map(((links, numbers)) => space.add_object(links.size, numbers % 70)) + [0]
  for i, (links, _) in objects {
    for field, link in links {
      space.words[space.header_of(addresses[i]) + 1 + field] = addresses[link % addresses.size]
    }
  }

  starts = roots.map(root => addresses[root % addresses.size])
  expect collected(space, starts, piece_objects) == collected(space, starts, 1 << 30)
}
