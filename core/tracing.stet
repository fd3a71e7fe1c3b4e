// Finds the objects that can be reached, and works out where each will go.
//
// They go in the order of Cheney's algorithm: as the roots reach them, and then breadth first. But
// their new addresses aren't left in the old objects. There are many more references than objects,
// and a table of its own is small enough to stay in the cache while they're all updated.

part proofs/tracing

import parallel
import ./bits { Bits }
import ./frames
import ./scanning { Entry, Scan }
import ./spaces { Copies, Space }
import ./threads { Thread }

// Each part of the roots needs its own bitmap, and more parts would have more objects in common.
const max_root_parts = 4

// How many objects one core copies at a time.
const usual_piece_objects = 2_048

// Objects in the order that they were first reached. Each is known by the index of its header.
pub type Reached {
  pub readonly headers: List<Size> = [],
  // It also has `Space.used`, which stands for null and small integers, so they need no branch.
  pub readonly is_reached: Bits,
  // Whether any address wasn't null, a small integer or a word's.
  has_stray: Bool = false,
}

fn Reached.new(space: Space) -> Reached {
  claim result.is_valid(space.used) and result.is_clean(space) and result.headers.is_empty()

  var reached = Reached { is_reached: Bits.new(space.used) }
  reached.is_reached.add(space.used)
  reached.headers.reserve(64)
  reached
}

// Starts from the roots of the threads.
internal fn Reached.from_roots(space: Space, threads: [Thread], scan: Scan) -> Reached {
  spec all = scan.entries(threads)
  proved require space.is_valid() and scan.is_laid_out(threads)
  claim result.has_roots(space, all, 0, all.size)

  jobs = scan.job_count()
  if jobs <= 1 { return Reached.from_jobs(space, threads, scan, 0, jobs) }

  count = min(jobs, max_root_parts)
  var starts = List.filled_by(count, part => Size(part * jobs / count))
  starts.push(jobs)
  var parts = Reached.from_parts(space, threads, scan, starts)
  var reached = parts.remove(0)
  for done, part in parts {
    spec before = reached
    reached.add_all(part, proof_only(space.used))
    proof merging_roots(
      before,
      part,
      reached,
      space,
      all,
      scan.number_of(starts[done + 1]),
      scan.number_of(starts[done + 2]),
    )
  }

  reached
}

// Part i has the roots of the jobs `starts[i]..starts[i + 1]`.
inline fn Reached.from_parts(
  space: Space,
  threads: [Thread],
  scan: Scan,
  starts: [Size],
) -> List<Reached> {
  proved require space.is_valid() and scan.is_laid_out(threads)
  claim result.size == starts.size - 1 and every i, part in result {
    part.has_roots(
      space,
      scan.entries(threads),
      scan.number_of(starts[i]),
      scan.number_of(starts[i + 1]),
    )
  }

  parallel.filled_by(
    starts.size - 1,
    i => Reached.from_jobs(space, threads, scan, starts[i], starts[i + 1]),
  )
}

fn Reached.from_jobs(
  space: Space,
  threads: [Thread],
  scan: Scan,
  first: Size,
  end: Size,
) -> Reached {
  spec all = scan.entries(threads)
  spec from = scan.number_of(first)
  require first <= end <= scan.job_count()
  proved require space.is_valid() and scan.is_laid_out(threads)
  claim result.has_roots(space, all, from, scan.number_of(end))

  var reached = Reached.new(space)

  for job in first..end {
    (first_thread, end_thread) = scan.threads_of(job, threads)
    for index in first_thread..end_thread {
      for k, (_, base) in scan.read(threads, job, index) {
        spec before = reached
        reached.add_root(space, base)
        proof one_more_root(before, reached, space, all, from, scan.number_at(job, index) + k)
      }
    }
  }

  reached
}

fn Reached.add_all(edit self, other: Reached, _used: ProofOnly<Int>) {
  proved require @is_valid(_used) and other.is_valid(_used)
  claim @is_valid(_used) and @is_union_of(old self, other)

  for done, header in other.headers {
    invariant frames.has_no_repeats(@headers)
    invariant every index: Size {
      @headers.has(index) == ((old @headers).has(index) or other.headers[..done].has(index))
    }

    push_if(edit @headers, header, not @is_reached.has(header))
  }

  @is_reached.add_all(other.is_reached)
  @has_stray |= other.has_stray
}

// The address may be anything at all, until `are_objects` has said otherwise.
internal inline fn Reached.add_root(edit self, space: Space, address: u64) {
  proved require space.is_valid() and @is_valid(space.used)
  claim @is_valid(space.used) and @has_added(old self, space, address)

  header = space.header_of(address)
  @add(header, proof_only(space.used))
  @has_stray |= (header == space.used) & spaces.needs_object(address)
}

inline fn Reached.add(edit self, header: Size, _used: ProofOnly<Int>) {
  proved require @is_valid(_used) and header <= _used
  claim @is_valid(_used) and @has_one_more(old self, header)

  push_if(edit @headers, header, @is_reached.add(header))
}

// Whether an object is new can't be predicted, so this takes no branch on it.
inline fn push_if(edit headers: List<Size>, header: Size, is_new: Bool) {
  claim headers == if is_new { old headers + [header] } else { old headers }

  size = headers.size + Int(is_new)
  headers.push(header)
  headers.truncate(size)
}

// Whether every root was null, a small integer or an object.
internal fn Reached.are_objects(self, space: Space) -> Bool {
  proved require space.is_valid() and @is_valid(space.used)
  claim result == @is_clean(space)

  not @has_stray and @is_reached.is_within(space.headers, space.used)
}

// Adds all that the objects can reach, and returns copies of them all, in pieces. The list is also
// the queue of work, so a long chain of objects needs no stack. `spare` has empty pieces to use.
internal fn Reached.copy_all(
  edit self,
  space: Space,
  take spare: List<Copies>,
  piece_objects: Size = usual_piece_objects,
) -> List<Copies> {
  proved require space.is_valid() and @is_sound(space) and every piece in spare { piece.is_blank() }
  claim @extends(old self, space) and @has_copied(space, result, @headers.size)

  var pieces = List<Copies>(), done: Size = 0
  while done < @headers.size {
    // The first `done` objects have been copied, and all that they refer to is in the queue.
    invariant @extends(old self, space) and @has_copied(space, pieces, done)

    spec start = self
    spec narrow = done
    var piece = spaces.next_piece(edit spare)
    done = @copy_narrow_levels(space, done, edit piece, 2 * piece_objects)
    proof copying_a_piece(start, self, space, pieces, piece, narrow, done)

    pieces.push(piece)
    if done == @headers.size { break }

    done = @copy_wide_level(space, done, edit pieces, edit spare, piece_objects)
  }

  pieces
}

// Copies levels of fewer than `limit` objects from the one numbered `first`, and returns the number
// of the next object.
inline fn Reached.copy_narrow_levels(
  edit self,
  space: Space,
  first: Size,
  edit piece: Copies,
  limit: Int,
) -> Size {
  proved require space.is_valid()
    and @is_sound(space)
    and first <= @headers.size
    and piece.is_blank()
  claim @extends(old self, space) and @has_piece(space, piece, first, result)

  var done = first
  while 0 < @headers.size - done < limit {
    spec (start, before, from_object) = (self, piece, done)
    from = piece.words.size
    space.copy_objects(@headers[done..], edit piece)
    done = @headers.size
    proof a_level_can_be_reached(self, space, before, piece, first, from_object)

    @add_references(space, piece, from)
    proof copying_a_level(start, self, space, before, piece, first, from_object)
  }

  done
}

// Adds the objects that a piece refers to, from its word numbered `from`.
inline fn Reached.add_references(edit self, space: Space, piece: Copies, from: Size) {
  proved require space.is_valid() and @is_sound(space) and refers_to_objects(piece, space)
  proved require @leads_to_references(space, piece)
  claim @extends(old self, space) and @follows(space, piece, from, piece.words.size)

  var ones = piece.references.ones(from, piece.words.size)
  while ones.next() is some(index) {
    invariant @extends(old self, space) and @follows(space, piece, from, ones.at)

    @add(space.header_of(piece.words[index]), proof_only(space.used))
  }
}

// Copies the objects from the one numbered `first` on several cores, and returns where they end.
inline fn Reached.copy_wide_level(
  edit self,
  space: Space,
  first: Size,
  edit pieces: List<Copies>,
  edit spare: List<Copies>,
  piece_objects: Size,
) -> Size {
  require first < @headers.size
  proved require space.is_valid()
    and @is_sound(space)
    and @has_copied(space, pieces, first)
    and every piece in spare { piece.is_blank() }
  claim @extends(old self, space)
    and @has_copied(space, pieces, result)
    and every piece in spare { piece.is_blank() }

  end = @headers.size
  var starts =
    List.filled_by((end - first).ceil_div(piece_objects), i => Size(first + i * piece_objects))
  starts.push(end)
  var copied = @copy_pieces(space, starts, edit spare)
  for i, (piece, others) in take copied {
    proof it_still_leads_there(old self, self, space, others)
    spec start = self
    @add_headers(others, proof_only(space))
    proof {
      a_wide_piece_is_followed(old self, self, space, piece, others, starts[i], starts[i + 1])
      copying_a_piece(start, self, space, pieces, piece, starts[i], starts[i + 1])
    }

    pieces.push(piece)
  }

  end
}

inline fn Reached.add_headers(edit self, headers: [Size], _space: ProofOnly<Space>) {
  proved require @is_sound(_space) and _space.are_headers(headers)
  proved require every header in headers { @leads_to(_space, header) }
  claim @extends(old self, _space) and every header in headers { @is_reached.contains(header) }

  for header in headers {
    spec before = self
    @add(header, proof_only(_space.used))
    proof reaching_an_object(old self, before, self, _space, header)
  }
}

// Piece i has the objects `starts[i]..starts[i + 1]`.
inline fn Reached.copy_pieces(
  self,
  space: Space,
  starts: [Size],
  edit spare: List<Copies>,
) -> List<(Copies, List<Size>)> {
  require starts.size > 0
  proved require space.is_valid() and @is_sound(space) and every piece in spare { piece.is_blank() }
  claim every piece in spare { piece.is_blank() }
  claim result.size == starts.size - 1 and every i, part in result {
    @has_wide_piece(space, part.0, part.1, starts[i], starts[i + 1])
  }

  var copied = List<(Copies, List<Size>)>()
  copied.reserve(starts.size)
  for done in 0..starts.size - 1 {
    invariant copied.size == done
      and (every part in copied { part.0.is_blank() })
      and every piece in spare { piece.is_blank() }

    copied.push((spaces.next_piece(edit spare), []))
  }

  copied.parallel_each((i, edit part) => {
    part.1 = @copy_piece(space, starts[i], starts[i + 1], edit part.0)
  })

  copied
}

// Copies the objects `first..end`, and returns those that they refer to that aren't reached yet.
fn Reached.copy_piece(
  self,
  space: Space,
  first: Size,
  end: Size,
  edit copies: Copies,
) -> List<Size> {
  require first <= end <= @headers.size
  proved require space.is_valid() and @is_sound(space)
  claim if (old copies).is_blank() { @has_wide_piece(space, copies, result, first, end) }

  // Neighbouring pieces share a cache line, so each is filled on this core's own stack.
  var piece = replace(edit copies, Copies.new()), others = List<Size>()
  spec is_ready = piece.is_blank()

  space.copy_objects(@headers[first..end], edit piece)
  proof if is_ready {
    copied_references_are_sound(space, piece)
    references_can_be_reached(self, space, piece, first, end)
  }

  var ones = piece.references.ones(0, piece.words.size)
  while ones.next() is some(index) {
    invariant if is_ready {
      space.are_headers(others)
        and @would_follow(space, piece, others, ones.at)
        and every other in others { @leads_to(space, other) }
    }

    header = space.header_of(piece.words[index])
    push_if(edit others, header, not @is_reached.has(header))
  }

  copies = piece
  others
}
