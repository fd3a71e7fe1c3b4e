// The roots of all the stopped threads, which are found and updated on several cores.

part updating, proofs/scanning, proofs/listing, proofs/updating

import parallel
import ./rules
import ./roots { Mover, Reader, Relocation, Roots }
import ./sections { Section }
import ./tables { Table }
import ./threads { Place, Thread, View }
import ./stacks { Mention }
import ./walking { BadStack, Walk }

// A word that has to follow the object at `base`. For a reference, the word is `base` itself.
pub data Root { thread: Size, place: Place, base: u64 }

// There are enough jobs to keep a few cores evenly busy, unless they'd be too small to pay.
const wanted_jobs = 16
const usual_least_job_words = 16_384

// These two are all that rootmaps.stet calls. A function that has a `proved require` stays
// `internal`, or each program that imports the package would spend minutes proving it again.
pub inline fn list_roots(table: Table, threads: [Thread]) -> List<Root> fails BadStack {
  scan = Scan.new(table, threads)
  found = scan.list(threads)
  proof the_list_is_right(scan, found, table, threads)
  found
}

pub inline fn move_roots(table: Table, edit threads: [Thread], move: fn(u64) -> u64)
    fails BadStack {
  proof sound_threads_are_known(table, threads)
  scan = Scan.new(table, threads)
  proof a_scan_can_update(scan, table, threads)
  scan.update_in_order(edit threads, move)
  proof if list_roots(table, old threads) returns found {
    the_roots_have_followed(
      found,
      scan.entries(old threads),
      old threads,
      threads,
      ask.calls.map(call => call.result else 0),
    )
  }
}

// The roots of the threads in `first..end`, or of one section of the thread `first`.
type Job { first: Size, end: Size, section: Section? = none, roots: Roots }

inline fn Job.view(self, thread: Thread) -> View {
  if @section is some(section) { section.view(thread) } else { thread.view() }
}

pub type Scan {
  // These are in the order of their roots.
  jobs: List<Job> = [],
  // Job i's roots have the numbers `bounds[i]..bounds[i + 1]`.
  bounds: List<Int> = [0],
  // A group is a job of whole threads, or all the sections of one. Group i has the jobs
  // `groups[i]..groups[i + 1]`.
  groups: List<Int> = [0],
  // Each thread's roots, however they're divided among the jobs.
  pub readonly found: ProofOnly<List<List<Mention>>> = proof_only([]),
}
  claim every bound in @bounds { bound <= roots.max_roots }

// Whether the scan has the roots that the table describes, for threads that are all sound.
pub spec fn Scan.is_of(self, table: Table, threads: [Thread]) -> Bool {
  @found.size == threads.size and @is_laid_out(threads) and are_right(@found, table, threads, 0)
}

pub fn Scan.new(
  table: Table,
  threads: [Thread],
  least_job_words: Size = usual_least_job_words,
) -> Scan fails BadStack {
  claim succeeds == every thread in threads { stacks.is_sound(table, thread.view()) }
  claim if succeeds { result.is_of(table, threads) }

  var scan = Scan {}
  total = threads.sum(cost)
  if total < 2 * least_job_words {
    scan.add_group([Job.of(table, threads, 0, threads.size)], threads)
    return scan
  }

  job_words = max(total / wanted_jobs, least_job_words)
  starts = plan(threads, job_words)
  var groups = walk_groups(table, threads, starts, job_words)
  for done, group in take groups {
    invariant scan.found.size == starts[done]
      and scan.is_laid_out(threads)
      and are_right(scan.found, table, threads, 0)

    scan.add_group(group, threads)
  }

  scan
}

// Returns where each group's threads start, and then where the last one's end.
fn plan(threads: [Thread], job_words: Size) -> List<Size> {
  claim result.size > 0 and result[0] == 0 and result[result.size - 1] == threads.size
  claim every i in 1..result.size { result[i - 1] <= result[i] <= threads.size }

  var starts: List<Size> = [0], words = 0
  for index, thread in threads {
    if index > 0 and (words >= job_words or is_deep(thread, job_words)) {
      starts.push(index)
      words = 0
    }

    words += cost(thread)
  }

  starts.push(threads.size)
  starts
}

fn is_deep(thread: Thread, job_words: Size) -> Bool { thread.stack.size >= 2 * job_words }

fn walk_groups(table: Table, threads: [Thread], starts: [Size], job_words: Size) -> List<List<Job>>
    fails BadStack {
  claim if fails { has_unsound(table, threads) }
  claim if succeeds {
    result.size == starts.size - 1
      and every i, jobs in result { is_walked(jobs, table, threads, starts[i], starts[i + 1]) }
  }

  parallel.filled_by(
    starts.size - 1,
    i => walk_group(table, threads, starts[i], starts[i + 1], job_words),
  )
}

fn walk_group(table: Table, threads: [Thread], first: Size, end: Size, job_words: Size) -> List<Job>
    fails BadStack {
  claim if fails { has_unsound(table, threads) }
  claim if succeeds { is_walked(result, table, threads, first, end) }

  if end == first + 1
      and is_deep(threads[first], job_words)
      and walk_sections(table, threads, first, job_words) is some(jobs) {
    return jobs
  }

  // A walk from the top either succeeds where the sections couldn't, or finds the first fault.
  [Job.of(table, threads, first, end)]
}

// Returns a job for each section of a thread, if all can be walked and they fit together.
fn walk_sections(table: Table, threads: [Thread], index: Size, job_words: Size) -> List<Job>? {
  claim if result is some(jobs) { is_walked(jobs, table, threads, index, index + 1) }

  thread = threads[index]
  var parts = sections.cut(table, thread.stack, thread.stack.size / job_words), walks = List<Walk>()
  var tries = parallel.map(parts, section => section.walk(table, thread))
  for done, walk in take tries {
    invariant walks.size == done
      and every i in 0..done { parts[i].has_walk(table, thread.view(), walks[i]) }

    walks.push(try walk)
  }

  if not sections.join(table, thread.view(), edit parts, walks) { return none }

  spec all_walks = walks
  var jobs = List<Job>()
  for done, walk in take walks {
    invariant jobs.size == done and every i, job in jobs {
      job.first == index
        and job.end == index + 1
        and job.section == parts[i]
        and job.roots == all_walks[i].roots
    }

    jobs.push(Job { first: index, end: index + 1, section: parts[done], roots: walk.into_roots() })
  }

  prove sections_in(jobs) == parts
    and lists_in(jobs) == all_walks.map(walk => sections.roots_of(walk))
  proof unfold is_group(jobs, threads)
  jobs
}

// Walks whole threads, on this core.
fn Job.of(table: Table, threads: [Thread], first: Size, end: Size) -> Job fails BadStack {
  claim if fails { has_unsound(table, threads) }
  claim if succeeds { is_walked([result], table, threads, first, end) }

  views = threads[first..end].map(thread => thread.view())
  job = Job { first, end, roots: walking.walk(table, views, first).into_roots() }
  job
}

// Adds the jobs of the next few threads.
inline fn Scan.add_group(edit self, take jobs: List<Job>, _threads: [Thread]) {
  proved require @is_laid_out(_threads)
    and is_group(jobs, _threads)
    and jobs[0].first == @found.size
  claim @is_laid_out(_threads) and @found == old @found + found_by(old jobs)

  spec added = jobs
  for job in jobs {
    @bounds.push(Size(@bounds[@bounds.size - 1] + job.roots.count()))
  }

  @jobs.append(jobs)
  @groups.push(@jobs.size)
  @found = proof_only(@found + found_by(added))
  proof one_more_group(old self, self, added, _threads)
}

// Starting on a thread takes about as long as walking this many words.
fn cost(thread: Thread) -> Int { thread.stack.size + 16 }

pub fn Scan.job_count(self) -> Size { @jobs.size }

fn Scan.root_count(self) -> Size { @bounds[@jobs.size] }

// A root, with its base's word. Unlike a Root, it may be null.
pub spec data Entry { thread: Int, position: Int, base: u64 }

// All the roots, by their numbers.
pub spec fn Scan.entries(self, threads: [Thread]) -> [Entry] {
  entries_in(@found, threads, @found.size)
}

// Which threads a job has roots in.
internal inline fn Scan.threads_of(self, job: Size, _threads: [Thread]) -> (Size, Size) {
  proved require @is_laid_out(_threads)
  claim result.0 <= result.1 and result.0 == @first_of(job) and result.1 == @end_of(job)
  claim @number_at(job, result.0) == @number_of(job)
    and @number_at(job, result.1) == @number_of(job + 1)

  proof if job < @jobs.size { a_job_has_numbers(self, _threads, job) }
  (@jobs[job].first, @jobs[job].end)
}

// Reads the roots that a job has in one of its threads.
internal inline fn Scan.read(self, threads: [Thread], job: Size, index: Size) -> Reader {
  spec first = @number_at(job, index)
  proved require @is_laid_out(threads) and @first_of(job) <= index < @end_of(job)
  claim 0 <= first
    and first + result.remaining().size == @number_at(job, index + 1) <= @entries(threads).size
  claim every k, root in result.remaining() {
    @entries(threads)[first + k]
      == Entry { thread: index, position: @place_in(job, root.0), base: root.1 }
  }

  proof a_job_has_entries(self, threads, job, index)
  @jobs[job].roots.of_thread(index - @jobs[job].first).read(@jobs[job].view(threads[index]))
}

// Leaves out the roots whose base is null.
internal fn Scan.list(self, threads: [Thread]) -> List<Root> {
  spec all = @entries(threads)
  proved require @is_laid_out(threads)
  claim are_listed(result, all, threads)

  var found = List<Root>()
  found.reserve_exact(@root_count())
  for job in 0..@jobs.size {
    invariant 0 <= @number_of(job) <= all.size
      and are_listed(found, all[..@number_of(job)], threads)

    (first, end) = @threads_of(job, threads)
    for index in first..end {
      invariant 0 <= @number_at(job, index) <= all.size
        and are_listed(found, all[..@number_at(job, index)], threads)

      spec number = @number_at(job, index)
      for k, (position, base) in @read(threads, job, index) {
        invariant are_listed(found, all[..number + k], threads)

        prove all[..number + k + 1]
          == all[..number + k] + [Entry { thread: index, position: @place_in(job, position), base }]
        if base == 0 { continue }
        at = if @jobs[job].section is some(section) {
          section.position_in_thread(position)
        } else {
          position
        }

        found.push(Root { thread: index, place: threads[index].view().place_at(at), base })
      }
    }
  }

  found
}
