// The table of new addresses.

import ./roots { Mover }
import ./spaces { Copies, Space, word_size }
import ./tracing { Reached }

// Where each object that was reached has moved to.
pub type Moves {
  // The first object's old address, and how many words the old space used.
  first: u64,
  used: Size,
  blocks: List<Block>,
  // These are in the order of the old addresses, and the last is null's.
  new_addresses: List<u64>,
}

// Which of 64 words are headers that were reached, and how many of those come before them.
data Block { is_reached: u64, before: Size }

pub fn Moves.new(space: Space, reached: Reached, pieces: [Copies]) -> Moves {
  var count: Size = 0, done: Size = 0
  blocks = reached.is_reached.words.map(is_reached => {
    Block { is_reached, before: replace(edit count, count + is_reached.count_ones()) }
  })

  var new_addresses = List.filled(count, u64(0)), start = space.used + 1
  for piece in pieces {
    var ones = piece.headers.ones(0, piece.words.size)
    while ones.next() is some(header) {
      new_addresses[rank(blocks, reached.headers[done])] = space.address_of(start + header)
      done += 1
    }

    start += piece.words.size
  }

  Moves { first: space.address_of(1), used: space.used, blocks, new_addresses }
}

inline fn rank(blocks: [Block], header: Size) -> Size {
  block = blocks[header / 64]
  block.before + (block.is_reached & ((u64(1) << (header % 64)) - 1)).count_ones()
}

// The address has to be null, or that of an object that was reached.
pub inline fn Moves.new_address(self, address: u64) -> u64 {
  claim result == @address_for(address)

  proof unfold @address_for(address)
  @new_addresses[rank(@blocks, Int(min((address -% @first) / word_size, u64(@used))))]
}

pub spec fn Moves.address_for(self, address: u64) -> u64 {
  opaque
  header = Int(min((address -% @first) / word_size, u64(@used)))
  block = @blocks.get(header / 64) else return 0
  @new_addresses.get(
    block.before + (block.is_reached & ((u64(1) << (header % 64)) - 1)).count_ones()
  ) else 0
}

pub Moves is Mover {
  inline fn new_base(self, _number: Size, base: u64) -> u64 { @new_address(base) }

  spec fn answer_for(self, _number: Int, base: u64) -> u64 { @address_for(base) }
}
