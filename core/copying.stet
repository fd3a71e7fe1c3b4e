// Copies objects out of a space, and puts the copies back in place of all that it had.

part of spaces

// Objects that have been copied out of a space. Their references still lead back to it.
pub type Copies {
  pub readonly words: List<u64> = [],
  pub readonly headers: Bits = Bits {},
  pub readonly references: Bits = Bits {},
  // The most words that its memory has held in earlier collections.
  most_words: Size = 0,
  // Which of the space's words each one is a copy of.
  pub readonly sources: ProofOnly<List<Int>> = proof_only([]),
}
  claim @headers.has_room_for(@words.size) and @references.has_room_for(@words.size)

pub fn Copies.new() -> Copies { Copies {} }

pub fn Copies.peak_words(self) -> Size { @most_words }

// A proof-only field has no `==`, and without this a heap wouldn't have one either.
pub Copies is Equal {
  fn equals(self, other: Copies) -> Bool {
    @words == other.words
      and @headers == other.headers
      and @references == other.references
      and @most_words == other.most_words
  }
}

// Returns empty pieces for the next collection to pop, so that each gets the same turn again.
pub fn emptied(take pieces: List<Copies>) -> List<Copies> {
  claim every piece in result { piece.is_blank() }

  // Otherwise a large object could leave its size behind in every piece that it had been in.
  pieces.retain(piece => 2 * piece.words.size >= piece.most_words)
  for edit piece in pieces { piece.clear() }

  pieces.reverse()
  pieces
}

inline fn Copies.clear(edit self) {
  claim @is_blank()

  @most_words = max(@most_words, @words.size)
  @words.clear()
  @headers.clear()
  @references.clear()
  @sources = proof_only([])
}

internal inline fn next_piece(edit spare: List<Copies>) -> Copies {
  proved require every piece in spare { piece.is_blank() }
  claim result.is_blank() and every piece in spare { piece.is_blank() }

  spare.pop() else Copies {}
}

// Copies the objects with these headers to the end of `copies`.
internal fn Space.copy_objects(self, headers: [Size], edit copies: Copies) {
  proved require @is_valid() and @are_headers(headers)
  claim copies.sources == old copies.sources + @words_of(headers)
  claim if (old copies).mirror(self) { copies.mirror(self) }

  // This short loop also fetches the objects, many at a time.
  total = headers.sum(header => 1 + Int(@words[header]))
  copies.words.reserve(total + short_copy)
  copies.headers.grow_to(copies.words.size + total)
  copies.references.grow_to(copies.words.size + total)

  for done, header in headers {
    invariant copies.words.size
      == old copies.words.size + headers[..done].sum(other => 1 + Int(@words[other]))

    spec before = copies
    (at, size) = (copies.words.size, 1 + Int(@words[header]))

    // The bitmaps have room for this object, since it's part of the total.
    prove at + size <= old copies.words.size + total
    if size <= 1 + short_copy {
      copies.words.extend(@words[header..header + 1 + short_copy])
      copies.words.truncate(at + size)
    } else {
      copies.words.extend(@words[header..header + size])
    }

    copies.headers.add(at)
    copies.references.add_from(at, size, @references, header)
    copies.sources = proof_only(copies.sources + range_list(header, header + size))
    proof if before.mirror(self) { copying_an_object(self, before, copies, header) }
  }
}

// Whether this many words of copies fit in its memory, and in the addresses that follow its own.
pub spec fn Space.has_room_to_move(self, count: Int) -> Bool {
  count <= @used and @start + word_size * (@used + count) <= u64.max_value()
}

// Replaces every object by the copies, at the addresses that follow this space's.
internal inline fn Space.replace_objects(edit self, pieces: [Copies], moves: Moves) {
  spec sources = sources_in(pieces, pieces.size)
  proved require @is_valid() and @has_room_to_move(sources.size)
  proved require every piece in pieces { piece.mirror(self) }
  claim @is_image_of(old self, sources, moves)
  claim never panics

  spec before = self
  bounds = bounds_of(pieces, proof_only(before))
  used = bounds[pieces.size]
  (@start, @used, @newest) = (@address_of(@used), used, Object {})
  @words.truncate(used)
  move_all(pieces, bounds, edit @words, moves, proof_only(before))

  @headers.clear()
  @references.clear()
  @make_room()
  for i, piece in pieces {
    invariant every index: Int {
      @headers.contains(index)
        == (0 <= index < bounds[i] and before.headers.contains(sources[index]))
    }

    invariant every index: Int {
      @references.contains(index)
        == (0 <= index < bounds[i] and before.references.contains(sources[index]))
    }

    proof a_piece_is_a_slice(before, pieces, i)
    @headers.add_from(bounds[i], piece.words.size, piece.headers, 0)
    @references.add_from(bounds[i], piece.words.size, piece.references, 0)
  }
}

// Piece i will be the words `bounds[i]..bounds[i + 1]`.
inline fn bounds_of(pieces: [Copies], _space: ProofOnly<Space>) -> List<Int> {
  proved require every piece in pieces { piece.mirror(_space) }
  proved require sources_in(pieces, pieces.size).size <= _space.used
  claim result.size == pieces.size + 1
    and every i, bound in result { bound == sources_in(pieces, i).size }
  claim every i in 1..result.size { result[i - 1] <= result[i] <= result[pieces.size] }
  claim never panics

  var bounds: List<Int> = [0]
  for i, piece in pieces {
    invariant bounds.size == i + 1
      and every k, bound in bounds { bound == sources_in(pieces, k).size }

    proof a_piece_is_a_slice(_space, pieces, i)
    bounds.push(bounds[i] + piece.words.size)
  }

  prove every i in 1..bounds.size { bounds[i - 1] <= bounds[i] <= bounds[pieces.size] } by {
    a_piece_is_a_slice(_space, pieces, i - 1)
  }

  bounds
}

inline fn move_all(
  pieces: [Copies],
  bounds: [Int],
  edit words: [u64],
  moves: Moves,
  _space: ProofOnly<Space>,
) {
  spec sources = sources_in(pieces, pieces.size)
  proved require every piece in pieces { piece.mirror(_space) }
  proved require bounds.size == pieces.size + 1
    and every i, bound in bounds { bound == sources_in(pieces, i).size }
  proved require words.size == sources.size
    and every i in 1..bounds.size { bounds[i - 1] <= bounds[i] <= words.size }
  claim every index, word in words { word == _space.moved_word(sources[index], moves) }
  claim never panics

  if pieces.size == 1 {
    pieces[0].move_to(edit words, moves)
    return
  }

  parallel.parts(edit words, bounds, (i, edit part) => {
    proof a_piece_is_a_slice(_space, pieces, i)
    pieces[i].move_to(edit part, moves)
  })
}

inline fn Copies.move_to(self, edit words: [u64], moves: Moves) {
  require words.size <= @words.size
  claim every index, word in words { word == @moved_word(index, moves) }
  claim never panics

  // Each block is still in the cache when its references are updated.
  var from: Size = 0
  while from < words.size {
    invariant from <= words.size and every index in 0..from {
      index < @words.size and words[index] == @moved_word(index, moves)
    }

    to = min(from + 512, words.size)
    words[from..to].copy_from(@words[from..to])
    var ones = @references.ones(from, to)
    while ones.next() is some(index) {
      invariant ones.bits == @references and ones.to == to and from <= ones.at <= to
      invariant every i in 0..to {
        i < @words.size and words[i] == if i < ones.at { @moved_word(i, moves) } else { @words[i] }
      }

      words[index] = moves.new_address(words[index])
    }

    from = to
  }
}
