// Why tracing copies each object that can be reached, once.

part of tracing

// Whether the list and the bits say the same, for a space that has used this many words.
pub spec fn Reached.is_valid(self, used: Int) -> Bool {
  opaque

  claim if result {
    @is_reached.words.size == used / 64 + 2 and @is_reached.contains(used)
  }

  @is_reached.words.size == used / 64 + 2
    and frames.has_no_repeats(@headers)
    and @is_reached.contains(used)
    and (every header in @headers { header < used and @is_reached.contains(header) })
    and every index: Int {
      index == used or not @is_reached.contains(index) or any header in @headers { header == index }
    }
}

pub spec fn Reached.is_clean(self, space: Space) -> Bool {
  not @has_stray and every header in @headers { space.headers.contains(header) }
}

pub spec fn Reached.is_sound(self, space: Space) -> Bool {
  @is_valid(space.used) and @is_clean(space)
}

pub spec fn Reached.reaches(self, space: Space, address: u64) -> Bool {
  @is_reached.contains(space.header_for(address))
}

pub spec fn Reached.includes(self, other: Reached) -> Bool {
  every index: Int {
    @is_reached.contains(index) or not other.is_reached.contains(index)
  }
}

spec fn Reached.has_one_more(self, before: Reached, header: Size) -> Bool {
  @has_stray == before.has_stray
    and @headers
      == (if before.is_reached.contains(header) {
        before.headers[..]
      } else {
        before.headers + [header]
      })
    and every index: Int {
      @is_reached.contains(index) == (index == header or before.is_reached.contains(index))
    }
}

pub spec fn Reached.has_added(self, before: Reached, space: Space, address: u64) -> Bool {
  @includes(before)
    and @reaches(space, address)
    and (every header in @headers {
      before.headers.has(header) or header == space.header_for(address)
    })
    and @is_clean(space) == (before.is_clean(space) and space.is_reference(address))
}

// Whether it has just started from the roots that are numbered `from..to`.
pub spec fn Reached.has_roots(self, space: Space, roots: [Entry], from: Int, to: Int) -> Bool {
  opaque

  claim if result { @is_valid(space.used) and 0 <= from <= to }

  @is_valid(space.used)
    and 0 <= from <= to
    and (every n in from..min(to, roots.size) { @reaches(space, roots[n].base) })
    and (every header in @headers {
      any n in from..min(to, roots.size) { header == space.header_for(roots[n].base) }
    })
    and @is_clean(space)
      == every n in from..min(to, roots.size) { space.is_reference(roots[n].base) }
}

proof fn one_more_root(
  before: Reached,
  after: Reached,
  space: Space,
  roots: [Entry],
  from: Int,
  n: Int,
) {
  require before.has_roots(space, roots, from, n), n < roots.size
  require after.is_valid(space.used), after.has_added(before, space, roots[n].base)
  claim after.has_roots(space, roots, from, n + 1)
}

spec fn Reached.is_union_of(self, a: Reached, b: Reached) -> Bool {
  @includes(a)
    and @includes(b)
    and @has_stray == (a.has_stray or b.has_stray)
    and (every header in @headers { a.headers.has(header) or b.headers.has(header) })
    and (every header in a.headers { @headers.has(header) })
    and every header in b.headers { @headers.has(header) }
}

proof fn merging_roots(
  a: Reached,
  b: Reached,
  both: Reached,
  space: Space,
  roots: [Entry],
  middle: Int,
  to: Int,
) {
  require a.has_roots(space, roots, 0, middle),
    b.has_roots(space, roots, middle, to),
    both.is_valid(space.used),
    both.is_union_of(a, b)
  claim both.has_roots(space, roots, 0, to)
}

// Whether the set has all of its objects, and all that those refer to, however indirectly.
pub spec fn Reached.is_inside(self, space: Space, live: SpecSet<u64>) -> Bool {
  opaque
  space.is_closed(live) and every header in @headers { space.is_live(live, header) }
}

// Whether its objects lead to the one with this header, so that no such set can leave that out.
spec fn Reached.leads_to(self, space: Space, header: Int) -> Bool {
  opaque
  every live: SpecSet<u64> { not @is_inside(space, live) or space.is_live(live, header) }
}

spec fn Reached.leads_to_references(self, space: Space, piece: Copies) -> Bool {
  every index, word in piece.words {
    not piece.references.contains(index) or @leads_to(space, space.header_for(word))
  }
}

proof fn references_can_be_reached(
  reached: Reached,
  space: Space,
  piece: Copies,
  first: Int,
  end: Int,
) {
  require space.is_valid(), reached.is_sound(space), 0 <= first <= end <= reached.headers.size
  require piece.mirror(space), piece.sources == space.words_of(reached.headers[first..end])
  claim reached.leads_to_references(space, piece)

  prove every index, word in piece.words {
    if piece.references.contains(index) { reached.leads_to(space, space.header_for(word)) }
  } by {
    prove every live: SpecSet<u64> {
      if reached.is_inside(space, live) { space.is_live(live, space.header_for(word)) }
    } by {
      spaces.what_is_referred_to_is_live(space, live, reached.headers[first..end])
    }
  }
}

// Whether it's sound, and has only gained objects that it already led to.
pub spec fn Reached.extends(self, before: Reached, space: Space) -> Bool {
  opaque

  claim if result { @is_sound(space) and before.headers.size <= @headers.size }

  @is_sound(space)
    and @includes(before)
    and before.headers.is_prefix_of(@headers)
    and every live: SpecSet<u64> { not before.is_inside(space, live) or @is_inside(space, live) }
}

proof fn it_still_leads_there(before: Reached, after: Reached, space: Space, headers: [Size]) {
  require after.extends(before, space), every header in headers { before.leads_to(space, header) }
  claim every header in headers { after.leads_to(space, header) }
}

proof fn reaching_an_object(
  first: Reached,
  before: Reached,
  after: Reached,
  space: Space,
  header: Size,
) {
  require before.extends(first, space),
    after.is_valid(space.used),
    after.has_one_more(before, header)
  require header == space.used or space.headers.contains(header), first.leads_to(space, header)
  claim after.extends(first, space)
}

spec fn refers_to_objects(piece: Copies, space: Space) -> Bool {
  every index, word in piece.words {
    not piece.references.contains(index)
      or space.header_for(word) == space.used
      or space.is_object(word)
  }
}

proof fn copied_references_are_sound(space: Space, piece: Copies) {
  require space.is_valid(), piece.mirror(space)
  claim refers_to_objects(piece, space)
}

// Whether it has reached what a piece's words `from..to` refer to.
spec fn Reached.follows(self, space: Space, piece: Copies, from: Int, to: Int) -> Bool {
  every index in max(from, 0)..min(to, piece.words.size) {
    not piece.references.contains(index) or @reaches(space, piece.words[index])
  }
}

spec fn Reached.would_follow(self, space: Space, piece: Copies, others: [Size], to: Int) -> Bool {
  every index in 0..min(to, piece.words.size) {
    not piece.references.contains(index)
      or @reaches(space, piece.words[index])
      or any header in others { header == space.header_for(piece.words[index]) }
  }
}

// Whether it has reached what any of these words of the space refer to.
pub spec fn Reached.is_closed_over(self, space: Space, sources: [Int]) -> Bool {
  every source in sources {
    not space.references.contains(source) or @reaches(space, space.word(source))
  }
}

// Whether the piece has the objects `first..end`, and all that they refer to has been reached.
spec fn Reached.has_piece(self, space: Space, piece: Copies, first: Int, end: Int) -> Bool {
  opaque

  claim if result { 0 <= first <= end <= @headers.size and piece.mirror(space) }

  0 <= first <= end <= @headers.size
    and piece.mirror(space)
    and piece.sources == space.words_of(@headers[first..end])
    and @is_closed_over(space, piece.sources)
}

// The same, once `others` have been added.
spec fn Reached.has_wide_piece(
  self,
  space: Space,
  piece: Copies,
  others: [Size],
  first: Int,
  end: Int,
) -> Bool {
  opaque

  claim if result {
    space.are_headers(others) and every header in others { @leads_to(space, header) }
  }

  0 <= first <= end <= @headers.size
    and piece.mirror(space)
    and piece.sources == space.words_of(@headers[first..end])
    and space.are_headers(others)
    and (every header in others { @leads_to(space, header) })
    and @would_follow(space, piece, others, piece.words.size)
}

// Whether the pieces have the first few objects, and all that those refer to has been reached.
pub spec fn Reached.has_copied(self, space: Space, pieces: [Copies], count: Int) -> Bool {
  opaque

  claim if result { 0 <= count <= @headers.size }

  sources = spaces.sources_in(pieces, pieces.size)
  0 <= count <= @headers.size
    and (every piece in pieces { piece.mirror(space) })
    and sources == space.words_of(@headers[..count])
    and @is_closed_over(space, sources)
}

proof fn a_level_can_be_reached(
  reached: Reached,
  space: Space,
  shorter: Copies,
  piece: Copies,
  first: Int,
  middle: Int,
) {
  require space.is_valid(),
    reached.is_sound(space),
    reached.has_piece(space, shorter, first, middle)
  require piece.mirror(space),
    piece.sources == shorter.sources + space.words_of(reached.headers[middle..])
  claim reached.leads_to_references(space, piece)

  references_can_be_reached(reached, space, piece, first, reached.headers.size)
}

proof fn copying_a_level(
  before: Reached,
  after: Reached,
  space: Space,
  shorter: Copies,
  piece: Copies,
  first: Int,
  middle: Int,
) {
  spec end = before.headers.size

  require before.has_piece(space, shorter, first, middle),
    after.extends(before, space),
    piece.mirror(space)
  require piece.sources == shorter.sources + space.words_of(before.headers[middle..])
  require after.follows(space, piece, shorter.words.size, piece.words.size)

  claim after.has_piece(space, piece, first, end)

  spaces.words_of_both(space, before.headers[first..middle], before.headers[middle..])
}

proof fn a_wide_piece_is_followed(
  before: Reached,
  after: Reached,
  space: Space,
  piece: Copies,
  others: [Size],
  first: Int,
  end: Int,
) {
  require before.has_wide_piece(space, piece, others, first, end), after.extends(before, space)
  require every header in others { after.is_reached.contains(header) }
  claim after.has_piece(space, piece, first, end)
}

proof fn copying_a_piece(
  before: Reached,
  after: Reached,
  space: Space,
  pieces: [Copies],
  piece: Copies,
  first: Int,
  end: Int,
) {
  require before.has_copied(space, pieces, first),
    after.extends(before, space),
    after.has_piece(space, piece, first, end)
  claim after.has_copied(space, pieces + [piece], end)

  spaces.words_of_both(space, before.headers[..first], after.headers[first..end])
}

pub proof fn what_was_copied(reached: Reached, space: Space, pieces: [Copies]) {
  spec sources = spaces.sources_in(pieces, pieces.size)

  require space.is_valid(),
    reached.is_sound(space),
    reached.has_copied(space, pieces, reached.headers.size)

  claim sources.size <= space.used and every piece in pieces { piece.mirror(space) }
  claim space.are_whole(sources)
    and space.headers_among(sources) == reached.headers
    and space.keeps_what_is_referred_to(sources)
  claim every source in sources {
    reached.is_reached.contains(source) or not space.headers.contains(source)
  }

  claim every address: u64 {
    if space.is_reference(address) and reached.reaches(space, address) {
      space.keeps(sources, address)
    }
  }

  unfold reached.has_copied(space, pieces, reached.headers.size)
  spaces.objects_are_whole(space, reached.headers)
  spaces.copies_fit(space, reached.headers)
}

pub proof fn what_is_kept_is_live(
  first: Reached,
  last: Reached,
  space: Space,
  sources: [Int],
  live: SpecSet<u64>,
) {
  require space.is_valid(), last.extends(first, space), first.is_inside(space, live)
  require space.headers_among(sources) == last.headers
  claim every address: u64 {
    if not spaces.leads_nowhere(address) and space.keeps(sources, address) { live.has(address) }
  } by {
    spaces.a_header_has_one_address(space, address)
  }
}
