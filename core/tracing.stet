// Finds the objects that can be reached, and works out where each will go.
//
// They go in the order of Cheney's algorithm: as the roots reach them, and then breadth first. But
// their new addresses aren't left in the old objects. There are many more references than objects,
// and a table of its own is small enough to stay in the cache while they're all updated.

import parallel
import ./bits { Bits }
import ./scanning { Scan }
import ./spaces { Copies, Space }
import ./threads { Thread }

// Each part of the roots needs its own bitmap, and more parts would have more objects in common.
const max_root_parts = 4

// How many objects one core copies at a time.
const usual_piece_objects = 2_048

// Objects in the order that they were first reached. Each is known by the index of its header.
pub type Reached {
  pub readonly headers: List<Size> = [],
  // It also has `Space.used`, which stands for null, so that null needs no branch.
  pub readonly is_reached: Bits,
  // Whether any address was neither null nor a word's.
  has_stray: Bool = false,
}

fn Reached.new(space: Space) -> Reached {
  var is_reached = Bits.new(space.used)
  is_reached.add(space.used)
  Reached { is_reached }
}

pub fn Reached.from_roots(space: Space, threads: [Thread], scan: Scan) -> Reached {
  proved require scan.is_laid_out(threads)

  jobs = scan.job_count()
  if jobs <= 1 { return Reached.from_jobs(space, threads, scan, 0, jobs) }

  count = min(jobs, max_root_parts)
  var parts = parallel.filled_by(count, part => {
    Reached.from_jobs(space, threads, scan, part * jobs / count, (part + 1) * jobs / count)
  })

  var all = parts.remove(0)
  for part in parts { all.add_all(part) }
  all
}

fn Reached.from_jobs(
  space: Space,
  threads: [Thread],
  scan: Scan,
  first: Size,
  end: Size,
) -> Reached {
  proved require scan.is_laid_out(threads)

  var reached = Reached.new(space)
  reached.headers.reserve(64)
  for job in first..end {
    (first_thread, end_thread) = scan.threads_of(job, threads)
    for index in first_thread..end_thread {
      for (_, base) in scan.read(threads, job, index) { reached.add_root(space, base) }
    }
  }

  reached
}

fn Reached.add_all(edit self, other: Reached) {
  for header in other.headers { push_if(edit @headers, header, not @is_reached.has(header)) }
  @is_reached.add_all(other.is_reached)
  @has_stray |= other.has_stray
}

// The address may be anything at all, until `are_objects` has said otherwise.
pub inline fn Reached.add_root(edit self, space: Space, address: u64) {
  header = space.header_of(address)
  @has_stray |= (header == space.used) & (address != 0)
  @add(header)
}

inline fn Reached.add(edit self, header: Size) {
  push_if(edit @headers, header, @is_reached.add(header))
}

// Whether an object is new can't be predicted, so this takes no branch on it.
inline fn push_if(edit headers: List<Size>, header: Size, is_new: Bool) {
  size = headers.size + Int(is_new)
  headers.push(header)
  headers.truncate(size)
}

// Whether every root was null or an object.
pub fn Reached.are_objects(self, space: Space) -> Bool {
  var others = 0
  for i, word in @is_reached.words { others += (word & ~space.headers.words[i]).count_ones() }
  not @has_stray and others == 1
}

// Adds all that the objects can reach, and returns copies of them all, in pieces. The list is also
// the queue of work, so a long chain of objects needs no stack. `spare` has empty pieces to use.
pub fn Reached.copy_all(
  edit self,
  space: Space,
  take spare: List<Copies>,
  piece_objects: Size = usual_piece_objects,
) -> List<Copies> {
  var pieces = List<Copies>(), done: Size = 0
  while done < @headers.size {
    var piece = spare.pop() else Copies.new()
    while 0 < @headers.size - done < 2 * piece_objects {
      from = piece.words.size
      space.copy_objects(@headers[done..], edit piece)
      done = @headers.size
      var ones = piece.references.ones(from, piece.words.size)
      while ones.next() is some(index) { @add(space.header_of(piece.words[index])) }
    }

    pieces.push(piece)
    if done == @headers.size { break }

    level = @headers[done..].chunks(piece_objects).list()
    var copied = level.map(_ => (spare.pop() else Copies.new(), List<Size>()))
    copied.parallel_each((i, edit part) => {
      part = @copy_piece(space, level[i], replace(edit part.0, Copies.new()))
    })

    done = @headers.size
    for (copies, others) in take copied {
      pieces.push(copies)
      for header in others { @add(header) }
    }
  }

  pieces
}

// Returns the piece with copies of some objects, and those they refer to that aren't reached yet.
fn Reached.copy_piece(
  self,
  space: Space,
  headers: [Size],
  take piece: Copies,
) -> (Copies, List<Size>) {
  var others = List<Size>()
  space.copy_objects(headers, edit piece)
  var ones = piece.references.ones(0, piece.words.size)
  while ones.next() is some(index) {
    header = space.header_of(piece.words[index])
    push_if(edit others, header, not @is_reached.has(header))
  }

  (piece, others)
}
