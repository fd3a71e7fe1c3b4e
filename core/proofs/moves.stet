// Why each object that was reached finds its own new address, null finds null, and a small integer
// stays as it is.

part of moves

spec fn Block.after(self) -> Int { @before + @is_reached.count_ones() }

spec fn ones_below(word: u64, at: Int) -> Int {
  require 0 <= at < 64

  (word & ((u64(1) << at) - 1)).count_ones()
}

spec fn rank_in(blocks: [Block], header: Int) -> Int {
  opaque
  if header < 0 { return -1 }
  block = blocks.get(header / 64) else return -1
  block.before + ones_below(block.is_reached, header % 64)
}

// Whether no two set bits have the same rank.
spec fn have_ranks(blocks: [Block], set: Bits) -> Bool {
  opaque
  every a: Int {
    every b: Int {
      if a < b and set.contains(a) and set.contains(b) { rank_in(blocks, a) < rank_in(blocks, b) }
    }
  }
}

proof fn counting_one_more(word: u64, at: Int) {
  require 0 <= at < 64
  claim (if at < 63 { ones_below(word, at + 1) } else { word.count_ones() })
    == ones_below(word, at) + Int(has_bit(word, at)) by bits
}

proof fn counts_rise(word: u64, a: Int, b: Int) {
  require 0 <= a < b <= 64, has_bit(word, a)
  claim ones_below(word, a) < if b < 64 { ones_below(word, b) } else { word.count_ones() }

  counting_one_more(word, b - 1)
  if b > a + 1 { counts_rise(word, a, b - 1) }
}

proof fn ranks_rise(blocks: [Block], set: Bits) {
  require blocks.size == set.words.size,
    every k, block in blocks { block.is_reached == set.words[k] }
  require every k in 0..blocks.size {
    every j in 0..k { blocks[j].after() <= blocks[k].before }
  }

  claim have_ranks(blocks, set)

  prove every a: Int {
    every b: Int {
      if a < b and set.contains(a) and set.contains(b) { rank_in(blocks, a) < rank_in(blocks, b) }
    }
  } by {
    counts_rise(set.words[a / 64], a % 64, if a / 64 == b / 64 { b % 64 } else { 64 })
  }
}

// Whether every word up to `last` has a rank below `count`, so that any address can be looked up.
spec fn have_room(blocks: [Block], last: Int, count: Int) -> Bool {
  opaque
  last / 64 < blocks.size and every header in 0..last + 1 { rank_in(blocks, header) < count }
}

proof fn counts_never_fall(word: u64, a: Int, b: Int) {
  require 0 <= a <= b < 64
  claim ones_below(word, a) <= ones_below(word, b) <= word.count_ones() by bits
}

proof fn ranks_have_room(blocks: [Block], set: Bits, last: Size, count: Int) {
  require blocks.size == set.words.size
  require every k, block in blocks { block.is_reached == set.words[k] and block.after() <= count }
  require every k in 0..blocks.size {
    every j in 0..k { blocks[j].after() <= blocks[k].before }
  }

  claim not set.contains(last) or have_room(blocks, last, count)

  if set.contains(last) {
    counts_rise(set.words[last / 64], last % 64, 64)
    prove every header in 0..last + 1 { rank_in(blocks, header) < count } by {
      limit = if header / 64 == last / 64 { last % 64 } else { 63 }
      counts_never_fall(set.words[header / 64], header % 64, limit)
    }
  }
}

// Whether the table has the `done` objects among the first `end` words of the copies.
spec fn are_filled(
  new_addresses: [u64],
  space: Space,
  blocks: [Block],
  sources: [Int],
  end: Int,
  done: Int,
) -> Bool {
  opaque

  claim if result { 0 <= end <= sources.size }

  0 <= end <= sources.size
    and done == space.headers_among(sources[..end]).size
    and (new_addresses.get(rank_in(blocks, space.used)) else 0) == 0
    and every i in 0..end {
      not space.headers.contains(sources[i])
        or (new_addresses.get(rank_in(blocks, sources[i])) else 0) == space.address_after_moving(i)
    }
}

proof fn skipping_fields(
  new_addresses: [u64],
  space: Space,
  blocks: [Block],
  sources: [Int],
  from: Int,
  to: Int,
  done: Int,
) {
  require are_filled(new_addresses, space, blocks, sources, from, done), from <= to <= sources.size
  require every i in from..to { not space.headers.contains(sources[i]) }
  claim are_filled(new_addresses, space, blocks, sources, to, done)
}

proof fn the_next_object(
  new_addresses: [u64],
  space: Space,
  blocks: [Block],
  sources: [Int],
  headers: [Size],
  i: Int,
  done: Int,
) {
  require are_filled(new_addresses, space, blocks, sources, i, done),
    i < sources.size,
    space.headers.contains(sources[i])
  require space.headers_among(sources) == headers
  claim 0 <= done < headers.size and headers[done] == sources[i]

  prove sources == sources[..i] + [sources[i]] + sources[i + 1..]
}

proof fn one_more_address(
  before: [u64],
  after: [u64],
  space: Space,
  set: Bits,
  blocks: [Block],
  sources: [Int],
  i: Int,
  done: Int,
) {
  spec slot = rank_in(blocks, sources[i])

  require are_filled(before, space, blocks, sources, i, done),
    i < sources.size,
    space.headers.contains(sources[i])
  require have_ranks(blocks, set), space.are_whole(sources), set.contains(space.used)
  require every source in sources { set.contains(source) or not space.headers.contains(source) }
  require 0 <= slot < before.size,
    after.size == before.size,
    after[slot] == space.address_after_moving(i)
  require every k, address in after { k == slot or address == before[k] }

  claim are_filled(after, space, blocks, sources, i + 1, done + 1)
}

proof fn all_have_addresses(moves: Moves, space: Space, sources: [Int], done: Int) {
  require space.is_valid(), moves.first == space.start + word_size, moves.used == space.used
  require are_filled(moves.new_addresses, space, moves.blocks, sources, sources.size, done)
  require space.are_whole(sources), space.keeps_what_is_referred_to(sources)
  claim space.can_move(sources, moves)
}
