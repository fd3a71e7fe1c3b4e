// The roots of all the stopped threads, which are found and updated on several cores.

import parallel
import ./roots { Roots }
import ./tables { Table }
import ./threads { Place, Thread }
import ./unwinding
import ./walking { BadStack }

// A word that has to follow the object at `base`. For a reference, the word is `base` itself.
pub data Root { thread: Size, place: Place, base: u64 }

// There are enough jobs to keep a few cores evenly busy, unless they'd be too small to pay.
const wanted_jobs = 16
const usual_least_job_words = 16_384

// The roots of the threads in `first..end`.
type Job { first: Size, end: Size, roots: Roots }

// The jobs are in the order of their roots.
pub type Scan { jobs: List<Job> }

pub fn Scan.new(
  table: Table,
  threads: [Thread],
  least_job_words: Size = usual_least_job_words,
) -> Scan fails BadStack {
  tested claim if succeeds {
    every thread in threads { unwinding.is_known(table, thread.stack) }
  }

  job_words = max(threads.sum(cost) / wanted_jobs, least_job_words)
  var bounds: List<Size> = [0], words = 0
  for index, thread in threads {
    words += cost(thread)
    if words >= job_words or index == threads.size - 1 {
      bounds.push(index + 1)
      words = 0
    }
  }

  jobs = parallel.filled_by(bounds.size - 1, job => {
    (first, end) = (bounds[job], bounds[job + 1])
    views = threads[first..end].map(thread => thread.view())
    Job { first, end, roots: walking.walk(table, views, first) }
  })

  Scan { jobs }
}

// Starting on a thread takes about as long as walking this many words.
fn cost(thread: Thread) -> Int { thread.stack.size + 16 }

pub fn Scan.job_count(self) -> Size { @jobs.size }

// Calls `visit` with the base of each of a job's roots, in order, including those that are null.
pub inline fn Scan.each_base(self, threads: [Thread], job: Size, visit: fn(u64)) {
  Job { first, end, roots } = @jobs[job]
  for index in first..end {
    roots.of_thread(index - first).each(threads[index].view(), (_, base) => visit(base))
  }
}

// Leaves out the roots whose base is null.
pub fn Scan.list(self, threads: [Thread]) -> List<Root> {
  var found = List<Root>()
  found.reserve_exact(@jobs.sum(job => job.roots.count()))
  for job in @jobs {
    for index in job.first..job.end {
      view = threads[index].view()
      job.roots.of_thread(index - job.first).each(view, (position, base) => {
        if base != 0 {
          found.push(Root { thread: index, place: view.place_at(position), base })
        }
      })
    }
  }

  found
}

// `move` is given a root's job, its number in that job and its base, and returns where that object
// is now. It has to return null for null.
pub inline fn Scan.update(self, edit threads: [Thread], move: pure fn(Size, Size, u64) -> u64) {
  var bounds = @jobs.map(job => Int(job.first))
  bounds.push(threads.size)
  parallel.parts(edit threads, bounds, (job, edit part) => {
    for index, edit thread in part {
      found = @jobs[job].roots.of_thread(index)
      found.update(edit thread.stack, edit thread.registers, (root, base) => move(job, root, base))
    }
  })
}

// Calls `move` on this core, for each base that isn't null, in order.
pub inline fn Scan.update_in_order(self, edit threads: [Thread], move: fn(u64) -> u64) {
  // A collector mostly waits for its objects. With the stacks read before and written after, this
  // loop is short enough for the processor to wait for several at once.
  var bases = @bases(threads)
  for edit part in bases {
    for edit base in part {
      if base != 0 { base = move(base) }
    }
  }

  @set_bases(edit threads, bases)
}

fn Scan.bases(self, threads: [Thread]) -> List<List<u64>> {
  parallel.filled_by(@jobs.size, job => {
    var bases = List<u64>()
    bases.reserve_exact(@jobs[job].roots.count())
    @each_base(threads, job, base => bases.push(base))
    bases
  })
}

fn Scan.set_bases(self, edit threads: [Thread], bases: [List<u64>]) {
  @update(edit threads, (job, root, _) => bases[job][root])
}

// Whether the threads have kept their sizes, and every word that isn't one of the roots.
pub spec fn only_roots_differ(before: [Thread], after: [Thread], roots: [Root]) -> Bool {
  after.size == before.size and every t, thread in before {
    after[t].stack.size == thread.stack.size
      and after[t].registers.size == thread.registers.size
      and (every i, word in thread.stack {
        after[t].stack[i] == word
          or any root in roots { root.thread == t and root.place is :stack(n) and n == i }
      })
      and every i, word in thread.registers {
        after[t].registers[i] == word
          or any root in roots { root.thread == t and root.place is :register(n) and n == i }
      }
  }
}
