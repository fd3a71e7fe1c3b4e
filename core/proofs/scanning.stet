// How a scan's jobs share out the threads' roots.

part of scanning

// Whether these are the roots of sound threads, from the one numbered `first`.
pub spec fn are_right(lists: [List<Mention>], table: Table, threads: [Thread], first: Int) -> Bool {
  0 <= first and first + lists.size <= threads.size and every t in first..first + lists.size {
    stacks.is_sound(table, threads[t].view())
      and stacks.are_roots(lists[t - first], table, threads[t].view())
  }
}

spec fn has_unsound(table: Table, threads: [Thread]) -> Bool {
  any thread in threads { not stacks.is_sound(table, thread.view()) }
}

spec fn Job.count(self) -> Int {
  roots.count_in(@roots.ended(), @roots.ended().size) + @roots.open().size
}

spec fn sections_in(jobs: [Job]) -> [Section] {
  jobs.map(job => job.section else Section { bottom: 0, top: 0 })
}

spec fn lists_in(jobs: [Job]) -> [List<Mention>] {
  jobs.map(job => job.roots.ended().first() else [])
}

// The roots of each of a group's threads.
spec fn found_by(jobs: [Job]) -> [List<Mention>] {
  job = jobs.first() else return []
  if job.section is none {
    job.roots.ended()
  } else {
    [sections.joined(sections_in(jobs), lists_in(jobs), jobs.size)]
  }
}

spec fn is_group(jobs: [Job], threads: [Thread]) -> Bool {
  opaque

  claim if result {
    jobs.size > 0
      and jobs[0].end == jobs[0].first + found_by(jobs).size
      and jobs[0].end <= threads.size
  }

  leader = jobs.first() else return false
  if leader.end != leader.first + found_by(jobs).size or leader.end > threads.size { return false }
  if leader.section is none { return jobs.size == 1 and leader.roots.open().is_empty() }
  thread = threads[leader.first].view()
  sections.cover(sections_in(jobs), thread.stack.size) and every i, job in jobs {
    job.first == leader.first
      and job.end == leader.end
      and job.section is not none
      and job.roots.ended().size == 1
      and job.roots.open().is_empty()
      and sections_in(jobs)[i].fits(thread, lists_in(jobs)[i])
  }
}

spec fn is_walked(jobs: [Job], table: Table, threads: [Thread], first: Int, end: Int) -> Bool {
  is_group(jobs, threads)
    and jobs[0].first == first
    and jobs[0].end == end
    and are_right(found_by(jobs), table, threads, first)
}

// Whether the job has its share of the threads' roots, which are numbered `from..to`.
spec fn Job.has_share(self, threads: [Thread], found: [List<Mention>], from: Int, to: Int) -> Bool {
  opaque

  claim if result {
    @first <= @end <= found.size <= threads.size and 0 <= from <= to
  }

  if not (@first <= @end <= found.size <= threads.size and 0 <= from <= to) { return false }
  section = @section
    else return @roots.ended() == found[@first..@end]
      and from == roots.count_in(found, @first)
      and to == roots.count_in(found, @end)

  if @end != @first + 1 or @roots.ended().size != 1 { return false }
  start = roots.count_in(found, @first)
  section.fits(threads[@first].view(), @roots.ended()[0])
    and start <= from
    and to - start <= found[@first].size
    and section.placed(@roots.ended()[0]) == found[@first][from - start..to - start]
}

spec fn Scan.group(self, i: Int) -> [Job] {
  if 0 <= i < @groups.size - 1 and 0 <= @groups[i] <= @groups[i + 1] <= @jobs.size {
    @jobs[@groups[i]..@groups[i + 1]]
  } else {
    []
  }
}

// Where a group's threads start. After the last group, that's where they all end.
spec fn Scan.first_thread(self, i: Int) -> Int { @group(i).first()?.first else @found.size }

spec fn Scan.has_group(self, i: Int, threads: [Thread]) -> Bool {
  jobs = @group(i)
  is_group(jobs, threads)
    and jobs[0].end == @first_thread(i + 1)
    and jobs[0].end <= @found.size
    and found_by(jobs) == @found[jobs[0].first..jobs[0].end]
    and @bounds.get(@groups[i]) == roots.count_in(@found, jobs[0].first)
}

pub spec fn Scan.is_laid_out(self, threads: [Thread]) -> Bool {
  opaque

  claim if result {
    @bounds.size == @jobs.size + 1 and @groups.size > 0 and @found.size <= threads.size
  }

  @bounds.size == @jobs.size + 1
    and @groups.size > 0
    and @found.size <= threads.size
    and @bounds[0] == 0
    and @bounds[@jobs.size] == roots.count_in(@found, @found.size)
    and (every j, job in @jobs { job.has_share(threads, @found, @bounds[j], @bounds[j + 1]) })
    and @groups[@groups.size - 1] == @jobs.size
    and @first_thread(0) == 0
    and every i in 0..@groups.size - 1 { @has_group(i, threads) }
}

proof fn counts_add_up(found: [List<Mention>], first: Int, end: Int, count: Int) {
  require 0 <= first, 0 <= count, first + count <= end <= found.size
  claim roots.count_in(found, first + count)
    == roots.count_in(found, first) + roots.count_in(found[first..end], count)

  if count > 0 { counts_add_up(found, first, end, count - 1) }
}

proof fn counts_are_kept(found: [List<Mention>], more: [List<Mention>]) {
  claim every t in 0..found.size + 1 { roots.count_in(found + more, t) == roots.count_in(found, t) }
}

// `bounds` numbers the roots of a group's jobs, from the first root of its first thread.
spec fn are_numbered(jobs: [Job], found: [List<Mention>], bounds: [Int]) -> Bool {
  jobs.size > 0
    and bounds.size == jobs.size + 1
    and bounds[0] == roots.count_in(found, jobs[0].first)
    and every i, job in jobs { bounds[i + 1] == bounds[i] + job.count() }
}

proof fn sections_are_numbered(
  jobs: [Job],
  threads: [Thread],
  found: [List<Mention>],
  bounds: [Int],
  count: Int,
) {
  require is_group(jobs, threads),
    jobs[0].section is not none,
    are_numbered(jobs, found, bounds),
    0 <= count <= jobs.size
  claim bounds[count] == bounds[0] + sections.joined(sections_in(jobs), lists_in(jobs), count).size

  if count > 0 {
    sections_are_numbered(jobs, threads, found, bounds, count - 1)
    unfold roots.count_in(jobs[count - 1].roots.ended(), 1) 2
  }
}

proof fn a_group_has_shares(jobs: [Job], threads: [Thread], found: [List<Mention>], bounds: [Int]) {
  require is_group(jobs, threads), are_numbered(jobs, found, bounds)
  require jobs[0].end <= found.size <= threads.size,
    found_by(jobs) == found[jobs[0].first..jobs[0].end]
  claim bounds[jobs.size] == roots.count_in(found, jobs[0].end)
  claim every i, job in jobs { job.has_share(threads, found, bounds[i], bounds[i + 1]) }

  if jobs[0].section is none {} else {
    sections_are_numbered(jobs, threads, found, bounds, jobs.size)
    prove every i, job in jobs { job.has_share(threads, found, bounds[i], bounds[i + 1]) } by {
      sections.a_section_is_a_slice(sections_in(jobs), lists_in(jobs), i, jobs.size)
    }
  }
}

proof fn one_more_group(before: Scan, after: Scan, jobs: [Job], threads: [Thread]) {
  spec start = before.bounds.size

  require before.is_laid_out(threads), is_group(jobs, threads), jobs[0].first == before.found.size
  require after.jobs == before.jobs + jobs,
    after.groups == before.groups + [after.jobs.size],
    after.found == before.found + found_by(jobs)
  require after.bounds.size == start + jobs.size, after.bounds[..start] == before.bounds
  require every i, job in jobs {
    after.bounds[start + i] == after.bounds[start + i - 1] + job.count()
  }

  claim after.is_laid_out(threads)

  (bounds, last) = (after.bounds[start - 1..], before.groups.size - 1)
  counts_are_kept(before.found, found_by(jobs))
  a_group_has_shares(jobs, threads, after.found, bounds)
  prove every j, job in after.jobs {
    job.has_share(threads, after.found, after.bounds[j], after.bounds[j + 1])
  }

  prove every i in 0..last { after.group(i) == before.group(i) }

  prove every i in 0..last + 1 { after.first_thread(i) == before.first_thread(i) }
}
