// The roots of all the stopped threads, which are found and updated on several cores.

import parallel
import ./roots { Roots }
import ./sections { Section }
import ./tables { Table }
import ./threads { Place, Thread, View }
import ./stacks
import ./walking { BadStack, Walk }

// A word that has to follow the object at `base`. For a reference, the word is `base` itself.
pub data Root { thread: Size, place: Place, base: u64 }

// There are enough jobs to keep a few cores evenly busy, unless they'd be too small to pay.
const wanted_jobs = 16
const usual_least_job_words = 16_384

// How many roots ahead a base is fetched from the core that read it.
const lookahead = 128

// The roots of the threads in `first..end`, or of one section of the thread `first`.
type Job { first: Size, end: Size, section: Section? = none, roots: Roots = Roots.new() }

inline fn Job.view(self, thread: Thread) -> View {
  if @section is some(section) { section.view(thread) } else { thread.view() }
}

// The jobs are in the order of their roots.
pub type Scan { jobs: List<Job> }

pub fn Scan.new(
  table: Table,
  threads: [Thread],
  least_job_words: Size = usual_least_job_words,
) -> Scan fails BadStack {
  tested claim if succeeds {
    every thread in threads { stacks.is_known(table, thread.stack) }
  }

  total = threads.sum(cost)
  if total < 2 * least_job_words {
    return Scan { jobs: [Job.of(table, threads, 0, threads.size)] }
  }

  planned = plan(table, threads, max(total / wanted_jobs, least_job_words))
  var walks = parallel.map(planned, job => job.try_walk(table, threads))
  var jobs = List<Job>(), done: Size = 0
  for group in planned.chunks_by(job => job.first) {
    var found = List<Walk>()
    for edit walk in walks[done..done + group.size] {
      if walk.take() is some(whole) { found.push(whole) }
    }

    done += group.size
    if joined(threads, group, found) is some(finished) {
      jobs.append(finished)
    } else {
      // A walk from the top either succeeds where the sections couldn't, or finds the first fault.
      jobs.push(Job.of(table, threads, group[0].first, group[0].end))
    }
  }

  Scan { jobs }
}

fn plan(table: Table, threads: [Thread], job_words: Size) -> List<Job> {
  var jobs = List<Job>(), words = job_words
  for index, thread in threads {
    if thread.stack.size >= 2 * job_words {
      for section in sections.cut(table, thread.stack, thread.stack.size / job_words) {
        jobs.push(Job { first: index, end: index + 1, section })
      }

      words = job_words
    } else if words >= job_words {
      jobs.push(Job { first: index, end: index + 1 })
      words = cost(thread)
    } else {
      jobs[jobs.size - 1].end += 1
      words += cost(thread)
    }
  }

  jobs
}

// Walks whole threads, on this core.
fn Job.of(table: Table, threads: [Thread], first: Size, end: Size) -> Job fails BadStack {
  Job { first, end, roots: Job { first, end }.walk(table, threads).into_roots() }
}

fn Job.walk(self, table: Table, threads: [Thread]) -> Walk fails BadStack {
  walking.walk(table, threads[@first..@end].map(thread => thread.view()), @first)
}

fn Job.try_walk(self, table: Table, threads: [Thread]) -> Walk? {
  if @section is some(section) { return section.walk(table, threads[@first]) }
  @walk(table, threads) catch _ { none }
}

// Gives the jobs that start at one thread their roots, if all were walked and they fit together.
fn joined(threads: [Thread], group: [Job], take walks: List<Walk>) -> List<Job>? {
  if walks.size < group.size { return none }

  Job { first, end, .. } = group[0]
  var parts = group.filter_map(job => job.section), jobs = List<Job>()
  if not parts.is_empty() and not sections.join(threads[first], edit parts, walks) { return none }
  for i, walk in take walks {
    jobs.push(Job { first, end, section: parts.get(i), roots: walk.into_roots() })
  }

  jobs
}

// Starting on a thread takes about as long as walking this many words.
fn cost(thread: Thread) -> Int { thread.stack.size + 16 }

// One job is quicker without a parallel loop.
inline fn Scan.is_small(self) -> Bool { @jobs.size == 1 and @jobs[0].section is none }

pub fn Scan.job_count(self) -> Size { @jobs.size }

fn Scan.roots_before(self, job: Size) -> Int { @jobs[..job].sum(other => other.roots.count()) }

// Calls `visit` with the base of each of a job's roots, in order, including those that are null.
pub inline fn Scan.each_base(self, threads: [Thread], job: Size, visit: fn(u64)) {
  Job { first, end, roots, .. } = @jobs[job]
  for index in first..end {
    roots.of_thread(index - first).each(@jobs[job].view(threads[index]), (_, base) => visit(base))
  }
}

// Leaves out the roots whose base is null.
pub fn Scan.list(self, threads: [Thread]) -> List<Root> {
  var found = List<Root>()
  found.reserve_exact(@roots_before(@jobs.size))
  for job in @jobs {
    for index in job.first..job.end {
      thread = threads[index]
      job.roots.of_thread(index - job.first).each(job.view(thread), (position, base) => {
        at = if job.section is some(section) {
          section.position_in_thread(position)
        } else {
          position
        }

        if base != 0 {
          found.push(Root { thread: index, place: thread.view().place_at(at), base })
        }
      })
    }
  }

  found
}

// `move` is given a root's job, its number in that job and its base, and returns where that object
// is now. It has to return null for null.
pub inline fn Scan.update(self, edit threads: [Thread], move: pure fn(Size, Size, u64) -> u64) {
  if @is_small() {
    update_threads(@jobs[0].roots, edit threads, (root, base) => move(0, root, base))
    return
  }

  groups = @jobs.chunks_by(job => job.first)
  var bounds = groups.map(group => Int(group[0].first))
  bounds.push(threads.size)
  parallel.parts(edit threads, bounds, (number, edit part) => {
    group = groups[number]
    job = @jobs.partition_point(other => other.first < group[0].first)
    if group[0].section is not none {
      update_sections(group, edit part[0], (i, root, base) => move(job + i, root, base))
    } else {
      update_threads(group[0].roots, edit part, (root, base) => move(job, root, base))
    }
  })
}

inline fn update_threads(found: Roots, edit threads: [Thread], move: fn(Size, u64) -> u64) {
  for index, edit thread in threads {
    found.of_thread(index).update(edit thread.stack, edit thread.registers, move)
  }
}

inline fn update_sections(jobs: [Job], edit thread: Thread, move: pure fn(Size, Size, u64) -> u64) {
  // The parts of a list are counted from its start, and sections from the top of their stack.
  parts = jobs.filter_map(job => job.section)
  var bounds = parts.reversed().map(section => Int(section.bottom))
  bounds.push(thread.stack.size)
  updated = parallel.map_parts(edit thread.stack, bounds, (number, edit stack) => {
    i = jobs.size - 1 - number
    var registers = copy parts[i].registers
    jobs[i].roots.of_thread(0)
      .update(edit stack, edit registers, (root, base) => move(i, root, base))
    registers
  })

  for i, section in parts {
    section.store_registers(edit thread, updated[jobs.size - 1 - i])
  }
}

// Calls `move` on this core, for each base that isn't null, in order.
pub inline fn Scan.update_in_order(self, edit threads: [Thread], move: fn(u64) -> u64) {
  if @is_small() {
    update_threads(@jobs[0].roots, edit threads, (_, base) => if base == 0 {
      0
    } else {
      move(base)
    })

    return
  }

  // A collector mostly waits for its objects. With the stacks read before and written after, this
  // loop is short enough for the processor to wait for several at once.
  var bases = @bases(threads)
  for i in 0..bases.size {
    bases.prefetch(i + lookahead)
    if bases[i] != 0 { bases[i] = move(bases[i]) }
  }

  @set_bases(edit threads, bases)
}

// Job i's roots are those in `bounds[i]..bounds[i + 1]`.
fn Scan.bounds(self) -> List<Int> { List.filled_by(@jobs.size + 1, job => @roots_before(job)) }

fn Scan.bases(self, threads: [Thread]) -> List<u64> {
  var bases = List.filled(@roots_before(@jobs.size), u64(0))
  parallel.parts(edit bases, @bounds(), (job, edit part) => {
    var done = 0
    @each_base(threads, job, base => {
      part[done] = base
      done += 1
    })
  })

  bases
}

fn Scan.set_bases(self, edit threads: [Thread], bases: [u64]) {
  bounds = @bounds()
  @update(edit threads, (job, root, _) => bases[bounds[job] + root])
}

// Whether the threads have kept their sizes, and every word that isn't one of the roots.
pub spec fn only_roots_differ(before: [Thread], after: [Thread], roots: [Root]) -> Bool {
  after.size == before.size and every t, thread in before {
    after[t].stack.size == thread.stack.size
      and after[t].registers.size == thread.registers.size
      and (every i, word in thread.stack {
        after[t].stack[i] == word
          or any root in roots { root.thread == t and root.place is :stack(n) and n == i }
      })
      and every i, word in thread.registers {
        after[t].registers[i] == word
          or any root in roots { root.thread == t and root.place is :register(n) and n == i }
      }
  }
}
