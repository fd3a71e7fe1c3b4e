// Why reading a scan's jobs in turn gives each root once.

part of scanning

// The roots of the first few threads, end to end.
pub spec fn entries_in(found: [List<Mention>], threads: [Thread], count: Int) -> [Entry] {
  opaque

  claim count > threads.size or result.size == roots.count_in(found, count)

  if count <= 0 or count > min(found.size, threads.size) { return [] }
  entries_in(found, threads, count - 1)
    + found[count - 1].map(root => entry_for(root, count - 1, threads[count - 1]))
}

pub spec fn entry_for(root: Mention, index: Int, thread: Thread) -> Entry {
  Entry { thread: index, position: root.position, base: thread.view().word(root.base) }
}

pub proof fn entries_of_a_thread(found: [List<Mention>], threads: [Thread], count: Int, t: Int) {
  spec all = entries_in(found, threads, count)
  spec start = roots.count_in(found, t)

  require 0 <= t < count <= found.size <= threads.size

  claim start + found[t].size == roots.count_in(found, t + 1) <= all.size
  claim every k, root in found[t] { all[start + k] == entry_for(root, t, threads[t]) }

  if t < count - 1 { entries_of_a_thread(found, threads, count - 1, t) }
}

pub proof fn each_entry_is_a_root(found: [List<Mention>], threads: [Thread], count: Int, n: Int) {
  spec entry = entries_in(found, threads, count)[n]
  spec k = n - roots.count_in(found, entry.thread)

  require 0 <= count <= found.size <= threads.size, 0 <= n < entries_in(found, threads, count).size

  claim 0 <= entry.thread < count
    and 0 <= k < found[entry.thread].size
    and entry == entry_for(found[entry.thread][k], entry.thread, threads[entry.thread])

  if n < entries_in(found, threads, count - 1).size {
    each_entry_is_a_root(found, threads, count - 1, n)
  }
}

// The number of a job's first root.
pub spec fn Scan.number_of(self, job: Int) -> Int { @bounds.get(job) else 0 }

pub spec fn Scan.first_of(self, job: Int) -> Int { @jobs.get(job)?.first else 0 }

pub spec fn Scan.end_of(self, job: Int) -> Int { @jobs.get(job)?.end else 0 }

// The number of the first root that a job has in a thread.
pub spec fn Scan.number_at(self, job: Int, thread: Int) -> Int {
  opaque
  found = @jobs.get(job) else return 0
  @number_of(job) + roots.count_in(found.roots.ended(), thread - found.first)
}

pub spec fn Scan.place_in(self, job: Int, position: Int) -> Int {
  if @jobs.get(job) is some(found) and found.section is some(section) {
    section.place(position)
  } else {
    position
  }
}

proof fn a_job_has_numbers(scan: Scan, threads: [Thread], j: Int) {
  spec job = scan.jobs[j]

  require scan.is_laid_out(threads), 0 <= j < scan.jobs.size

  claim job.has_share(threads, scan.found, scan.bounds[j], scan.bounds[j + 1])
  claim scan.number_at(j, job.first) == scan.bounds[j]
    and scan.number_at(j, job.end) == scan.bounds[j + 1]
}

proof fn a_job_has_entries(scan: Scan, threads: [Thread], j: Int, t: Int) {
  spec job = scan.jobs[j]
  spec list = job.roots.ended()[t - job.first]
  spec (first, all) = (scan.number_at(j, t), scan.entries(threads))

  require scan.is_laid_out(threads), scan.first_of(j) <= t < scan.end_of(j)

  claim 0 <= j < scan.jobs.size and t < threads.size and t - job.first < job.roots.ended().size
  claim job.section is none
    or (job.section is some(section) and section.bottom <= section.top <= threads[t].stack.size)
  claim 0 <= first and first + list.size == scan.number_at(j, t + 1) <= all.size
  claim every k, root in list {
    all[first + k] == Entry {
      thread: t,
      position: scan.place_in(j, root.position),
      base: job.view(threads[t]).word(root.base),
    }
  }

  a_job_has_numbers(scan, threads, j)
  entries_of_a_thread(scan.found, threads, scan.found.size, t)
  if job.section is some(section) {} else {
    counts_add_up(scan.found, job.first, job.end, t - job.first)
  }
}

internal spec fn Root.entry(self, threads: [Thread]) -> Entry {
  position = if threads.get(@thread) is some(thread) {
    thread.view().position_of(@place)
  } else {
    -1
  }

  Entry { thread: @thread, position, base: @base }
}

// Whether the roots are the entries that aren't null, in order.
pub spec fn are_listed(found: [Root], entries: [Entry], threads: [Thread]) -> Bool {
  found.map(root => root.entry(threads)) == entries.filter(entry => entry.base != 0)
}

spec fn are_apart(entries: [Entry]) -> Bool {
  every j in 0..entries.size {
    every i in 0..j {
      entries[i].thread != entries[j].thread or entries[i].position != entries[j].position
    }
  }
}

pub proof fn the_list_is_right(scan: Scan, found: [Root], table: Table, threads: [Thread]) {
  require scan.is_of(table, threads), are_listed(found, scan.entries(threads), threads)
  claim rules.are_the_roots(found, table, threads)

  (all, lists) = (scan.entries(threads), scan.found)
  prove are_apart(all) by {
    prove every j in 0..all.size {
      every i in 0..j {
        all[i].thread != all[j].thread or all[i].position != all[j].position
      }
    } by {
      each_entry_is_a_root(lists, threads, lists.size, i)
      each_entry_is_a_root(lists, threads, lists.size, j)
      unfold stacks.are_roots(lists[all[j].thread], table, threads[all[j].thread].view())
    }
  }

  prove every j in 0..found.size {
    every i in 0..j {
      found[i].thread != found[j].thread or found[i].place != found[j].place
    }
  }

  prove every root in found {
    root.thread < threads.size
      and root.base != 0
      and any mention in rules.mentions(table, threads[root.thread]) {
        rules.is_for(root, mention, threads[root.thread])
      }
  } by {
    if all.find(root.entry(threads)) is some(n) {
      each_entry_is_a_root(lists, threads, lists.size, n)
      unfold stacks.are_roots(lists[root.thread], table, threads[root.thread].view())
    }
  }

  prove every t, thread in threads {
    every mention in rules.mentions(table, thread) {
      thread.view().word(mention.base) == 0
        or any root in found { root.thread == t and rules.is_for(root, mention, thread) }
    }
  } by {
    a_mention_has_an_entry(scan, table, threads, t, mention)
  }
}

pub proof fn a_mention_has_an_entry(
  scan: Scan,
  table: Table,
  threads: [Thread],
  t: Int,
  mention: Mention,
) {
  require scan.is_of(table, threads),
    0 <= t < threads.size,
    rules.mentions(table, threads[t]).has(mention)
  claim scan.entries(threads).has(entry_for(mention, t, threads[t]))

  (list, view) = (scan.found[t], threads[t].view())
  unfold stacks.are_roots(list, table, view)
  entries_of_a_thread(scan.found, threads, threads.size, t)
}

pub proof fn an_entry_has_a_mention(scan: Scan, table: Table, threads: [Thread], n: Int) {
  spec entry = scan.entries(threads)[n]

  require scan.is_of(table, threads), 0 <= n < scan.entries(threads).size

  claim 0 <= entry.thread < threads.size
    and any mention in rules.mentions(table, threads[entry.thread]) {
      mention.position == entry.position
        and threads[entry.thread].view().word(mention.base) == entry.base
    }

  each_entry_is_a_root(scan.found, threads, threads.size, n)
  unfold stacks.are_roots(scan.found[entry.thread], table, threads[entry.thread].view())
}
