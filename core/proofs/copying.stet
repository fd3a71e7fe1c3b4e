// Why the pieces hold the objects word for word, and so does the space that they then make.

part of spaces

pub spec fn Space.are_headers(self, headers: [Size]) -> Bool {
  every header in headers { header < @used and @headers.contains(header) }
}

// All the words of the objects with these headers.
pub spec fn Space.words_of(self, headers: [Size]) -> [Int] {
  header = headers.last() else return []
  @words_of(headers[..headers.size - 1]) + range_list(header, header + 1 + @word(header))
}

pub proof fn words_of_both(space: Space, a: [Size], b: [Size]) {
  claim space.words_of(a + b) == space.words_of(a) + space.words_of(b)

  if b.size > 0 { words_of_both(space, a, b[..b.size - 1]) }
}

pub spec fn Copies.is_blank(self) -> Bool {
  opaque
  @words.is_empty() and @sources.is_empty() and @headers.is_empty() and @references.is_empty()
}

// Whether each word is the same as its source, and of the same kind.
pub spec fn Copies.mirror(self, space: Space) -> Bool {
  opaque

  claim if result { @words.size == @sources.size }

  @words.size == @sources.size
    and (every i, word in @words { word == space.word(@sources[i]) })
    and (every i: Int {
      @headers.contains(i) == (0 <= i < @sources.size and space.headers.contains(@sources[i]))
    })
    and every i: Int {
      @references.contains(i) == (0 <= i < @sources.size and space.references.contains(@sources[i]))
    }
}

proof fn copying_an_object(space: Space, before: Copies, after: Copies, header: Int) {
  spec (at, size) = (before.words.size, 1 + space.word(header))

  require space.is_valid(),
    0 <= header < space.used,
    space.headers.contains(header),
    before.mirror(space)
  require header + size <= space.words.size,
    after.words == before.words + space.words[header..header + size]
  require after.sources == before.sources + range_list(header, header + size)
  require every i: Int {
    after.headers.contains(i) == (i == at or before.headers.contains(i))
  }

  require every i: Int {
    after.references.contains(i)
      == ((at <= i < at + size and space.references.contains(header + i - at))
        or before.references.contains(i))
  }

  claim after.mirror(space)
}

// The sources of the first few pieces, end to end.
pub spec fn sources_in(pieces: [Copies], count: Int) -> [Int] {
  if count <= 0 or count > pieces.size {
    []
  } else {
    sources_in(pieces, count - 1) + pieces[count - 1].sources
  }
}

proof fn sources_are_slices(pieces: [Copies], i: Int, count: Int) {
  spec (from, to) = (sources_in(pieces, i).size, sources_in(pieces, i + 1).size)

  require 0 <= i < count <= pieces.size

  claim from <= to <= sources_in(pieces, count).size
    and sources_in(pieces, count)[from..to] == pieces[i].sources

  if count > i + 1 { sources_are_slices(pieces, i, count - 1) }
}

pub proof fn a_piece_is_a_slice(space: Space, pieces: [Copies], i: Int) {
  spec (piece, sources) = (pieces[i], sources_in(pieces, pieces.size))
  spec (from, to) = (sources_in(pieces, i).size, sources_in(pieces, i + 1).size)

  require 0 <= i < pieces.size, pieces[i].mirror(space)

  claim from + piece.words.size == to <= sources.size
  claim every index in from..to {
    piece.words[index - from] == space.word(sources[index])
      and piece.headers.contains(index - from) == space.headers.contains(sources[index])
      and piece.references.contains(index - from) == space.references.contains(sources[index])
  }

  sources_are_slices(pieces, i, pieces.size)
}

spec fn Space.moved_word(self, index: Int, moves: Moves) -> u64 {
  if @references.contains(index) { moves.address_for(@word(index)) } else { @word(index) }
}

spec fn Copies.moved_word(self, index: Int, moves: Moves) -> u64 {
  word = @words.get(index) else 0
  if @references.contains(index) { moves.address_for(word) } else { word }
}

// Whether a space has just these words of an earlier one, with their references updated.
pub spec fn Space.is_image_of(self, before: Space, sources: [Int], moves: Moves) -> Bool {
  opaque
  @start == before.start + word_size * before.used
    and @used == sources.size
    and @newest.fields == 0
    and @has_addresses()
    and @has_room()
    and (every index, word in @words {
      word == if index < @used { before.moved_word(sources[index], moves) } else { 0 }
    })
    and (every index: Int {
      @headers.contains(index) == (0 <= index < @used and before.headers.contains(sources[index]))
    })
    and every index: Int {
      @references.contains(index)
        == (0 <= index < @used and before.references.contains(sources[index]))
    }
}
