// The table of new addresses.

part proofs/moves

import ./bits { Bits }
import ./roots { Mover }
import ./spaces { Copies, Space, word_size }
import ./tracing { Reached }

// Where each object that was reached has moved to.
pub type Moves {
  // The first object's old address, and how many words the old space used.
  first: u64,
  used: Size,
  blocks: List<Block>,
  // These are in the order of the old addresses, and the last is null's.
  new_addresses: List<u64>,
}
  claim have_room(@blocks, @used, @new_addresses.size)

// Which of 64 words are headers that were reached, and how many of those come before them.
data Block { is_reached: u64, before: Size }

internal fn Moves.new(space: Space, reached: Reached, pieces: [Copies]) -> Moves {
  spec sources = spaces.sources_in(pieces, pieces.size)
  proved require space.is_valid()
    and reached.is_sound(space)
    and reached.has_copied(space, pieces, reached.headers.size)
  claim space.can_move(sources, result) and space.has_room_to_move(sources.size)

  proof tracing.what_was_copied(reached, space, pieces)
  (blocks, count) = blocks_of(reached.is_reached)
  var new_addresses = List.filled(count, u64(0)), done: Size = 0, start: Size = 0
  for i, piece in pieces {
    invariant start == spaces.sources_in(pieces, i).size
      and are_filled(new_addresses, space, blocks, sources, start, done)

    proof spaces.a_piece_is_a_slice(space, pieces, i)
    var ones = piece.headers.ones(0, piece.words.size)
    loop {
      spec from = start + ones.at
      next = ones.next()
      proof skipping_fields(
        new_addresses,
        space,
        blocks,
        sources,
        from,
        start + (next else piece.words.size),
        done,
      )
      header = next else break
      spec before = new_addresses
      proof the_next_object(before, space, blocks, sources, reached.headers, start + header, done)
      new_addresses[rank(blocks, reached.headers[done])] =
        space.address_of(space.used + 1 + start + header)
      proof one_more_address(
        before,
        new_addresses,
        space,
        reached.is_reached,
        blocks,
        sources,
        start + header,
        done,
      )
      done += 1
    }

    start += piece.words.size
  }

  // This panics if the addresses have run out, before anything has moved.
  _ = space.address_of(space.used + start)
  moves = Moves { first: space.address_of(1), used: space.used, blocks, new_addresses }
  proof all_have_addresses(moves, space, sources, done)
  moves
}

// Also returns how many bits are set.
inline fn blocks_of(is_reached: Bits) -> (List<Block>, Size) {
  claim have_ranks(result.0, is_reached)
  claim every last: Size {
    not is_reached.contains(last) or have_room(result.0, last, result.1)
  }

  var blocks = List.filled(is_reached.words.size, Block { is_reached: 0, before: 0 })
  var count: Size = 0
  for i, word in is_reached.words {
    invariant every k in 0..i {
      blocks[k].is_reached == is_reached.words[k] and blocks[k].after() <= count
    }

    invariant every k in 0..i {
      every j in 0..k { blocks[j].after() <= blocks[k].before }
    }

    blocks[i] = Block { is_reached: word, before: count }
    count += word.count_ones()
  }

  proof ranks_rise(blocks, is_reached)
  prove every last: Size {
    not is_reached.contains(last) or have_room(blocks, last, count)
  } by {
    ranks_have_room(blocks, is_reached, last, count)
  }

  (blocks, count)
}

inline fn rank(blocks: [Block], header: Size) -> Size {
  claim result == rank_in(blocks, header)

  proof unfold rank_in(blocks, header)
  block = blocks[header / 64]
  block.before + (block.is_reached & ((u64(1) << (header % 64)) - 1)).count_ones()
}

// The address has to be null, a small integer, or that of an object that was reached.
pub inline fn Moves.new_address(self, address: u64) -> u64 {
  claim result == @address_for(address)
  claim never panics

  // Whether it's a small integer can't be predicted, so the table is read either way.
  found = @new_addresses[rank(@blocks, Int(min((address -% @first) / word_size, u64(@used))))]
  if spaces.has_integer_mark(address) { address } else { found }
}

pub spec fn Moves.address_for(self, address: u64) -> u64 {
  opaque
  if spaces.is_small_integer(address) { return address }
  @address_at(Int(min((address -% @first) / word_size, u64(@used))))
}

// The new address of the object that has this header.
pub spec fn Moves.address_at(self, header: Int) -> u64 {
  @new_addresses.get(rank_in(@blocks, header)) else 0
}

pub Moves is Mover {
  inline fn new_base(self, _number: Size, base: u64) -> u64 { @new_address(base) }

  spec fn answer_for(self, _number: Int, base: u64) -> u64 { @address_for(base) }

  spec fn has_answers(self, _count: Int) -> Bool { true }
}
