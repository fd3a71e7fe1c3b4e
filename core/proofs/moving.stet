// Why copies of whole objects, with their references updated, make a valid space like the old one.

part of spaces

pub spec fn Space.headers_among(self, sources: [Int]) -> [Int] {
  sources.filter(source => @headers.contains(source))
}

// Whether these are the words of whole objects, in a row, and no object comes twice.
pub spec fn Space.are_whole(self, sources: [Int]) -> Bool {
  opaque
  (sources.is_empty() or @headers.contains(sources[0]))
    and (every source in sources { 0 <= source < @used })
    and (every i in 0..sources.size {
      not @headers.contains(sources[i]) or @is_whole_at(sources, i)
    })
    and every i in 0..sources.size {
      every j in 0..i {
        not @headers.contains(sources[i]) or sources[j] != sources[i]
      }
    }
}

spec fn Space.is_whole_at(self, sources: [Int], i: Int) -> Bool {
  require 0 <= i < sources.size

  end = i + 1 + @word(sources[i])
  end <= sources.size
    and (end == sources.size or @headers.contains(sources[end]))
    and every j in i + 1..end { sources[j] == sources[i] + j - i }
}

proof fn one_more_is_whole(space: Space, sources: [Int], header: Int) {
  spec added = range_list(header, header + 1 + space.word(header))
  spec all = sources + added

  require space.is_valid(),
    0 <= header < space.used,
    space.headers.contains(header),
    space.are_whole(sources),
    not sources.has(header)

  claim space.are_whole(all) and space.headers_among(all) == space.headers_among(sources) + [header]

  prove space.headers_among(added) == [header] by {
    prove space.headers_among(added[1..]).is_empty()
  }
}

pub proof fn objects_are_whole(space: Space, headers: [Size]) {
  spec sources = space.words_of(headers)

  require space.is_valid(), space.are_headers(headers), frames.has_no_repeats(headers)

  claim space.are_whole(sources) and space.headers_among(sources) == headers

  if headers.last() is some(header) {
    others = headers[..headers.size - 1]
    objects_are_whole(space, others)
    one_more_is_whole(space, space.words_of(others), header)
  }
}

proof fn objects_are_apart(space: Space, headers: [Size]) {
  spec sources = space.words_of(headers)

  require space.is_valid(), space.are_headers(headers), frames.has_no_repeats(headers)

  claim frames.has_no_repeats(sources)
  claim every source in sources {
    0 <= source < space.used
      and any header in headers { header <= source <= header + space.word(header) }
  }

  if headers.last() is some(last) {
    others = headers[..headers.size - 1]
    objects_are_apart(space, others)
  }
}

pub proof fn copies_fit(space: Space, headers: [Size]) {
  require space.is_valid(), space.are_headers(headers), frames.has_no_repeats(headers)
  claim space.words_of(headers).size <= space.used

  objects_are_apart(space, headers)
  pigeonhole_in_range(space.words_of(headers), source => source, 0, space.used)
}

// The address of the object that has this header.
pub spec fn Space.object_at(self, header: Int) -> u64 {
  u64.wrap(@start + word_size * (header + 1))
}

// Whether the set has the object with this header, or it's the one that stands for no object.
pub spec fn Space.is_live(self, live: SpecSet<u64>, header: Int) -> Bool {
  header == @used or live.has(@object_at(header))
}

pub proof fn a_header_has_one_address(space: Space, address: u64) {
  require space.is_valid()
  claim not space.is_object(address) or space.object_at(space.header_for(address)) == address
}

proof fn a_field_is_live(space: Space, live: SpecSet<u64>, header: Int, index: Int) {
  require space.is_valid(), space.is_closed(live), space.is_live(live, header)
  require 0 <= header < space.used, space.headers.contains(header)
  require header <= index <= header + space.word(header), space.references.contains(index)
  claim space.is_live(live, space.header_for(space.word(index)))

  (object, i) = (space.object_at(header), index - header - 1)
  prove space.index_for(object + word_size * i) == index
}

pub proof fn what_is_referred_to_is_live(space: Space, live: SpecSet<u64>, headers: [Size]) {
  require space.is_valid(), space.is_closed(live), space.are_headers(headers)
  require every header in headers { space.is_live(live, header) }
  claim every source in space.words_of(headers) {
    not space.references.contains(source)
      or space.is_live(live, space.header_for(space.word(source)))
  }

  if headers.last() is some(last) {
    what_is_referred_to_is_live(space, live, headers[..headers.size - 1])
    prove every source in range_list(last, last + 1 + space.word(last)) {
      if space.references.contains(source) {
        space.is_live(live, space.header_for(space.word(source)))
      }
    } by {
      a_field_is_live(space, live, last, source)
    }
  }
}

// Whether an address is null, a small integer, or that of an object whose words are among these.
pub spec fn Space.keeps(self, sources: [Int], address: u64) -> Bool {
  leads_nowhere(address) or (@is_object(address) and sources.has(@header_for(address)))
}

pub spec fn Space.keeps_what_is_referred_to(self, sources: [Int]) -> Bool {
  opaque
  every source in sources {
    not @references.contains(source) or @keeps(sources, @word(source))
  }
}

// Where an object will be, if its header is the copies' word numbered `i`.
pub spec fn Space.address_after_moving(self, i: Int) -> Int { @start + word_size * (@used + 1 + i) }

pub spec fn Space.can_move(self, sources: [Int], moves: Moves) -> Bool {
  opaque
  @are_whole(sources)
    and @keeps_what_is_referred_to(sources)
    and moves.address_at(@used) == 0
    and (every address: u64 {
      not @is_reference(address)
        or moves.address_for(address)
          == if is_small_integer(address) {
            address
          } else {
            moves.address_at(@header_for(address))
          }
    })
    and every i, source in sources {
      not @headers.contains(source) or moves.address_at(source) == @address_after_moving(i)
    }
}

// Where an object's header is among the copies.
spec fn Space.copy_of(self, sources: [Int], address: u64) -> Int {
  sources.find(@header_for(address)) else 0
}

proof fn where_it_goes(before: Space, after: Space, sources: [Int], moves: Moves, address: u64) {
  spec i = before.copy_of(sources, address)
  spec to = moves.address_for(address)

  require before.is_valid(),
    before.can_move(sources, moves),
    after.is_image_of(before, sources, moves),
    before.keeps(sources, address)

  claim if leads_nowhere(address) {
    to == address
  } else {
    0 <= i < sources.size
      and sources[i] == before.header_for(address)
      and to == after.start + word_size * (i + 1)
      and after.header_for(to) == i
      and after.is_object(to)
  }
}

proof fn the_image_is_valid(before: Space, after: Space, sources: [Int], moves: Moves) {
  require before.is_valid(),
    before.can_move(sources, moves),
    after.is_image_of(before, sources, moves)
  claim after.is_valid()

  prove every index in 0..after.used {
    not after.references.contains(index) or after.is_reference(after.word(index))
  } by {
    prove before.keeps(sources, before.word(sources[index]))
  }

  prove every header in 0..after.used {
    end = header + 1 + after.word(header)
    if after.headers.contains(header) {
      not after.references.contains(header)
        and (end == after.used or (end < after.used and after.headers.contains(end)))
        and every index in header + 1..end { not after.headers.contains(index) }
    }
  }
}

// The old and new address of each object whose header is among the first few sources, and of null.
pub spec fn Space.forwarding(self, sources: [Int], moves: Moves, count: Int) -> SpecMap<u64, u64> {
  opaque

  require 0 <= count <= sources.size

  if count == 0 {
    return SpecMap<u64, u64>().with_entry(0, moves.address_for(0))
  }

  (others, header) = (@forwarding(sources, moves, count - 1), sources[count - 1])
  address = @object_at(header)
  if @is_object(address) and @header_for(address) == header {
    others.with_entry(address, moves.address_for(address))
  } else {
    others
  }
}

pub proof fn what_is_forwarded(space: Space, sources: [Int], moves: Moves, count: Int) {
  spec moved = space.forwarding(sources, moves, count)

  require space.has_addresses(), 0 <= count <= sources.size

  claim every address: u64 {
    if space.keeps(sources[..count], address) and not is_small_integer(address) {
      moved.get(address) == moves.address_for(address)
    } else {
      not moved.has(address)
    }
  }

  if count > 0 { what_is_forwarded(space, sources, moves, count - 1) }
}

proof fn an_object_is_copied(
  before: Space,
  after: Space,
  sources: [Int],
  moves: Moves,
  moved: SpecMap<u64, u64>,
  from: u64,
) {
  spec to = moves.address_for(from)

  require before.is_valid(),
    before.can_move(sources, moves),
    after.is_image_of(before, sources, moves),
    before.keeps(sources, from),
    not leads_nowhere(from)
  require every address: u64 {
    not before.keeps(sources, address) or after_moving(address, moved) == moves.address_for(address)
  }

  claim after.has_copy_of(before, from, to, moved)

  where_it_goes(before, after, sources, moves, from)
  prove before.are_whole(sources) and before.keeps_what_is_referred_to(sources)
}

proof fn an_object_is_a_copy(before: Space, after: Space, sources: [Int], moves: Moves, to: u64) {
  spec from = before.object_at(sources.get(after.header_for(to)) else 0)

  require before.is_valid(),
    before.can_move(sources, moves),
    after.is_image_of(before, sources, moves),
    after.is_object(to)

  claim before.keeps(sources, from) and not is_small_integer(from) and moves.address_for(from) == to
}

pub proof fn everything_has_moved(before: Space, after: Space, sources: [Int], moves: Moves) {
  spec moved = before.forwarding(sources, moves, sources.size)

  require before.is_valid(),
    before.can_move(sources, moves),
    after.is_image_of(before, sources, moves)

  claim after.is_valid() and after.has_moved(before, moved) and moves.address_for(0) == 0
  claim every address: u64 {
    not before.keeps(sources, address) or after_moving(address, moved) == moves.address_for(address)
  }

  claim every from, _ in moved { before.keeps(sources, from) and not is_small_integer(from) }

  the_image_is_valid(before, after, sources, moves)
  what_is_forwarded(before, sources, moves, sources.size)
  prove every from, to in moved {
    before.keeps(sources, from) and not is_small_integer(from) and to == moves.address_for(from)
  }

  prove every from, to in moved { from == 0 or after.has_copy_of(before, from, to, moved) } by {
    an_object_is_copied(before, after, sources, moves, moved, from)
  }

  prove every a, new_a in moved {
    every b, new_b in moved { a == b or new_a != new_b }
  } by {
    where_it_goes(before, after, sources, moves, a)
    where_it_goes(before, after, sources, moves, b)
  }

  prove every address: u64 {
    if after.is_object(address) {
      any _, to in moved { to == address }
    }
  } by {
    an_object_is_a_copy(before, after, sources, moves, address)
  }
}
