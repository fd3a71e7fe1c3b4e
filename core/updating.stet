// Updates the roots that a scan has found.

part of scanning

// How many roots ahead a base is fetched from the core that read it.
const lookahead = 128

// Whether the scan's roots are distinct words of these threads.
pub spec fn Scan.can_update(self, threads: [Thread]) -> Bool {
  @is_laid_out(threads) and @found.size == threads.size and every t, list in @found {
    stacks.are_distinct(list) and stacks.are_inside(list, threads[t].view().size())
  }
}

// Whether they also have the bases that a plan expects.
pub spec fn Scan.can_follow(self, plan: Relocation, threads: [Thread]) -> Bool {
  opaque
  @is_laid_out(threads) and @found.size == threads.size and every t, list in @found {
    stacks.are_distinct(list)
      and plan.starts_from(threads[t].view(), list, roots.count_in(@found, t))
  }
}

// Whether each root of these threads, which are numbered from `first`, has followed its object.
pub spec fn Scan.has_updated(
  self,
  before: [Thread],
  after: [Thread],
  new_bases: [u64],
  first: Int,
) -> Bool {
  after.size == before.size
    and 0 <= first <= @found.size - before.size
    and every t, thread in before {
      roots.is_updated(
        thread.view(),
        after[t].view(),
        @found[first + t],
        new_bases,
        roots.count_in(@found, first + t),
      )
    }
}

internal inline fn Scan.update(
  self,
  edit threads: [Thread],
  mover: any Mover,
  plan: ProofOnly<Relocation>,
) {
  proved require plan.is_kept_by(mover)
  proved require @can_follow(plan, threads)
  claim @has_updated(old threads, threads, plan.to, 0)
  claim never panics

  before: ProofOnly<List<Thread>> = proof_only(threads)

  // One group is quicker without a parallel loop.
  if @groups.size == 2 {
    @update_group(0, edit threads, mover, plan, before)
    return
  }

  bounds = @thread_bounds(threads)
  parallel.parts(edit threads, bounds, (group, edit part) => {
    invariant every t in bounds[group]..threads.size { threads[t] == before[t] }

    @update_group(group, edit part, mover, plan, before)
  })
}

// Group i has the threads `bounds[i]..bounds[i + 1]`.
fn Scan.thread_bounds(self, threads: [Thread]) -> List<Int> {
  proved require @is_laid_out(threads) and @found.size == threads.size
  claim result.size == @groups.size and every i, bound in result { bound == @first_thread(i) }

  @groups.map(job => Int(@jobs.get(job)?.first else threads.size))
}

inline fn Scan.update_group(
  self,
  group: Size,
  edit threads: [Thread],
  mover: any Mover,
  plan: ProofOnly<Relocation>,
  _all: ProofOnly<List<Thread>>,
) {
  spec first = @first_thread(group)
  proved require plan.is_kept_by(mover)
  proved require @can_follow(plan, _all)
    and group < @groups.size - 1
    and first <= @first_thread(group + 1) <= _all.size
  proved require threads == _all[first..@first_thread(group + 1)]
  claim @has_updated(old threads, threads, plan.to, first)
  claim never panics

  (from, to) = (@groups[group], @groups[group + 1])
  proof a_group_can_follow(self, plan, _all, group)
  if @jobs[from].section is not none {
    update_sections(
      @jobs[from..to],
      @bounds[from..to],
      edit threads[0],
      mover,
      plan,
      proof_only(@found[first]),
    )
    return
  }

  for index, edit thread in threads {
    @jobs[from].roots.of_thread(index)
      .update(edit thread.stack, edit thread.registers, @bounds[from], mover, plan)
  }
}

// `numbers` has the number of each job's first root, and `_found` has all of their roots.
inline fn update_sections(
  jobs: [Job],
  numbers: [Int],
  edit thread: Thread,
  mover: any Mover,
  plan: ProofOnly<Relocation>,
  _found: ProofOnly<List<Mention>>,
) {
  proved require plan.is_kept_by(mover)
  proved require are_sections_of(jobs, numbers, thread, _found, plan)
  claim roots.is_updated((old thread).view(), thread.view(), _found, plan.to, numbers[0])
  claim never panics

  parts = jobs.map(job => job.section else panic("a group's jobs all have sections, or none has"))
  spec lists = lists_in(jobs)
  spec wanted = sections.wanted_words((old thread).view(), _found, plan.to, numbers[0])
  prove parts == sections_in(jobs)
  prove every i, section in parts {
    has_room(jobs[i].roots, section, numbers[i], plan)
      and is_ready(section, section.view(thread).stack, lists[i], numbers[i], plan)
  } by {
    sections.a_section_can_follow(section, thread, lists[i], _found, plan, numbers[0], numbers[i])
  }

  updated = update_parts(jobs, parts, numbers, edit thread.stack, mover, plan)
  spec between = thread
  prove every i, section in parts {
    section.has_wanted(old thread, between, updated[parts.size - 1 - i], lists[i], wanted)
  } by {
    sections.a_section_is_updated(
      section,
      old thread,
      between,
      updated[parts.size - 1 - i],
      lists[i],
      _found,
      plan.to,
      numbers[0],
      numbers[i],
    )
  }

  for i, section in parts {
    proof sections.changed_registers_are_wanted(
      section,
      old thread,
      between,
      updated[parts.size - 1 - i],
      lists[i],
      wanted,
    )
    section.store_registers(edit thread, updated[parts.size - 1 - i], proof_only(wanted))
  }

  proof sections.all_are_updated(
    parts,
    lists,
    old thread,
    between,
    thread,
    updated,
    plan.to,
    numbers[0],
  )
}

// Updates each section's part of the stack, and returns its updated registers. The parts of a list
// are counted from its start, and sections from the top of their stack, so those are in reverse.
inline fn update_parts(
  jobs: [Job],
  parts: [Section],
  numbers: [Int],
  edit stack: [u64],
  mover: any Mover,
  plan: ProofOnly<Relocation>,
) -> List<List<u64>> {
  spec lists = lists_in(jobs)
  proved require plan.is_kept_by(mover)
  proved require jobs.size == parts.size == numbers.size and sections.cover(parts, stack.size)
  proved require every i, section in parts {
    section.bottom <= section.top <= stack.size
      and has_room(jobs[i].roots, section, numbers[i], plan)
      and is_ready(section, stack[section.bottom..section.top], lists[i], numbers[i], plan)
  }

  claim result.size == parts.size and every i, section in parts {
    is_part_updated(
      section,
      old stack,
      stack,
      result[parts.size - 1 - i],
      lists[i],
      plan.to,
      numbers[i],
    )
  }

  claim never panics

  last = parts.size - 1
  var bounds = parts.map(section => Int(section.bottom))
  bounds.reverse()
  bounds.push(stack.size)
  prove every k in 0..parts.size {
    bounds[k] == parts[last - k].bottom and bounds[k + 1] == parts[last - k].top
  }

  prove every k in 1..bounds.size { 0 <= bounds[k - 1] <= bounds[k] <= stack.size } by {
    prove bounds[k - 1] == parts[last - (k - 1)].bottom and bounds[k] == parts[last - (k - 1)].top
  }

  spec wanted = range_list(0, parts.size)
    .map(k => wanted_for(parts[last - k], stack, lists[last - k], plan.to, numbers[last - k]))
  updated = parallel.map_parts(edit stack, bounds, (k, edit part) => {
    invariant stack.size == old stack.size and stack[bounds[k]..] == (old stack)[bounds[k]..]
    invariant every j in 0..k { bounds[j + 1] <= bounds[k] }
    invariant every j in 0..k {
      wanted[j].is_right and stack[bounds[j]..bounds[j + 1]] == wanted[j].stack
    }

    i = last - k
    prove part == (old stack)[parts[i].bottom..parts[i].top]
    update_part(jobs[i].roots, parts[i], numbers[i], edit part, mover, plan)
  })

  prove every k, registers in updated { registers == wanted[k].registers }
  prove every i, section in parts {
    is_part_updated(section, old stack, stack, updated[last - i], lists[i], plan.to, numbers[i])
  } by {
    prove stack[bounds[last - i]..bounds[last - i + 1]] == wanted[last - i].stack
    a_wanted_part_is_updated(
      section,
      old stack,
      stack,
      updated[last - i],
      lists[i],
      plan.to,
      numbers[i],
    )
  }

  updated
}

inline fn update_part(
  found: Roots,
  section: Section,
  first: Size,
  edit stack: [u64],
  mover: any Mover,
  plan: ProofOnly<Relocation>,
) -> List<u64> {
  spec list = found.ended().first() else []
  spec before = View { stack: old stack, registers: section.registers }
  spec wanted = wanted_part(before, list, plan.to, first)
  proved require plan.is_kept_by(mover)
  proved require stack.size == section.top - section.bottom
    and has_room(found, section, first, plan)
  claim if is_ready(section, old stack, list, first, plan) {
    wanted.is_right and stack == wanted.stack and result == wanted.registers
  }

  claim never panics

  var registers = copy section.registers
  found.of_thread(0).update(edit stack, edit registers, first, mover, plan)
  proof if is_ready(section, old stack, list, first, plan) {
    an_update_is_wanted(before, View { stack, registers }, list, plan.to, first)
  }

  registers
}

fn Scan.bases(self, threads: [Thread]) -> List<u64> {
  spec all = @entries(threads)
  proved require @is_laid_out(threads)
  claim result.size == all.size and every n, base in result { base == all[n].base }

  var bases = List.filled(@root_count(), u64(0))
  if @jobs.size == 1 {
    @copy_bases(threads, 0, edit bases)
  } else {
    parallel.parts(edit bases, @bounds, (job, edit part) => {
      @copy_bases(threads, job, edit part)
    })
  }

  bases
}

inline fn Scan.copy_bases(self, threads: [Thread], job: Size, edit bases: [u64]) {
  spec all = @entries(threads)
  spec start = @number_of(job)
  proved require @is_laid_out(threads)
  claim every n in start..@number_of(job + 1) {
    0 <= n < all.size and bases.get(n - start) == all[n].base
  }

  var done: Size = 0
  (first, end) = @threads_of(job, threads)
  for index in first..end {
    invariant start + done == @number_at(job, index) and every n in start..start + done {
      0 <= n < all.size and bases.get(n - start) == all[n].base
    }

    for (_, base) in @read(threads, job, index) {
      bases[done] = base
      done += 1
    }
  }
}

// Each root's new base, by its number.
type Answers { bases: [u64] }

Answers is Mover {
  inline fn new_base(self, number: Size, _base: u64) -> u64 { @bases[number] }

  spec fn answer_for(self, number: Int, _base: u64) -> u64 { @bases.get(number) else 0 }

  spec fn has_answers(self, count: Int) -> Bool { count <= @bases.size }
}

// Calls `move` on this core, for each base that isn't null, in order. No thread is changed until
// the last call has returned.
internal inline fn Scan.update_in_order(self, edit threads: [Thread], move: fn(u64) -> u64) {
  spec all = @entries(old threads)
  proved require @can_update(threads)
  claim before ask(_, base) { not_null(all).get(ask.calls.size)?.base == base }
  claim have_followed(
    old threads,
    threads,
    not_null(all),
    ask.calls.map(call => call.result else 0),
  )

  var bases = @bases(threads)
  spec old_bases = bases
  ask_in_order(edit bases, move, proof_only(all))
  spec plan = Relocation { from: old_bases, to: bases }
  proof a_plan_can_be_followed(self, plan, threads)
  @update(edit threads, Answers { bases }, proof_only(plan))
  proof the_entries_have_followed(self, old threads, threads, bases)
}

// A collector mostly waits for its objects. With the stacks read before and written after, this
// loop is short enough for the processor to wait for several at once.
inline fn ask_in_order(edit bases: [u64], move: fn(u64) -> u64, _all: ProofOnly<List<Entry>>) {
  proved require bases.size == _all.size and every n, base in bases { base == _all[n].base }
  claim before ask(_, base) { not_null(_all).get(ask.calls.size)?.base == base }
  claim ask.calls.map(call => call.result else 0) == answers_in(_all, bases, _all.size)
  claim every n, entry in _all { entry.base != 0 or bases[n] == 0 }

  for i in 0..bases.size {
    invariant every n, base in bases { base == _all[n].base or (n < i and _all[n].base != 0) }
    invariant ask.calls.map(call => call.result else 0) == answers_in(_all, bases, i)

    proof the_next_to_ask(_all, bases, i)
    bases.prefetch(i + lookahead)
    if bases[i] != 0 { bases[i] = ask(move, bases[i]) }
  }
}

// Every call of a caller's `move` goes through this, so that claims can name those calls.
pub inline fn ask(move: fn(u64) -> u64, base: u64) -> u64 { move(base) }
