// Why a wrong guess is harmless: every run is a true chain of frames, wherever it began.

part of unwinding

spec fn Run.is_true(self, table: Table, stack: [u64], found: [Size]) -> Bool {
  opaque
  below = descriptions_below(table, stack, @top)
  @count <= below.size
    and below[@count..] == descriptions_below(table, stack, @bottom)
    and (@count > 0 or @top == @bottom)
    and every i in 0..@count { found.get(@first + i * lane_count) == below[i] }
}

// Whether all of a run's frames were noted before `limit`.
spec fn Run.is_before(self, limit: Int) -> Bool {
  @count == 0 or @first + (@count - 1) * lane_count < limit
}

spec fn are_true(
  runs: [Run],
  table: Table,
  segments: [Segment],
  found: [Size],
  limit: Int,
) -> Bool {
  every k, run in runs {
    run.count == 0
      or (k < segments.size
        and run.is_before(limit)
        and run.is_true(table, segments[k].stack, found))
  }
}

// `next` is where the lane will note its next frame.
spec fn Lane.is_true(self, table: Table, segments: [Segment], found: [Size], next: Int) -> Bool {
  @end == 0
    or (@run < segments.size
      and @stack == segments[@run].stack
      and @first + lane_count * @count == next
      and @run_so_far().is_true(table, @stack, found))
}

spec fn Lane.has_located(self, table: Table) -> Bool {
  @end == 0 or (@end <= @stack.size and @entry == table.index.locate(@stack[@end - 1]))
}

spec fn start_in(ends: [Size], thread: Int) -> Int {
  if 0 < thread <= ends.size { ends[thread - 1] } else { 0 }
}

pub spec fn Guesses.is_for(self, table: Table, thread: Int, stack: [u64]) -> Bool {
  @ends.is_empty()
    or (0 <= thread < @ends.size
      and every k in start_in(@ends, thread)..min(@ends[thread], @runs.size) {
        @runs[k].count == 0 or @runs[k].is_true(table, stack, @found)
      })
}

proof fn runs_are_kept(
  table: Table,
  segments: [Segment],
  before: [Size],
  after: [Size],
  limit: Int,
) {
  require limit <= before.size <= after.size, every i in 0..limit { after[i] == before[i] }
  claim every segment in segments {
    every run: Run {
      if run.is_before(limit) and run.is_true(table, segment.stack, before) {
        run.is_true(table, segment.stack, after)
      }
    }
  }
}

proof fn a_run_grows(
  table: Table,
  stack: [u64],
  before: [Size],
  after: [Size],
  run: Run,
  longer: Run,
  call: FoundCall,
) {
  spec next = run.first + lane_count * run.count

  require run.is_true(table, stack, before), call.frame_size < run.bottom <= stack.size
  require table.finds(stack[run.bottom - 1], call)
  require next < before.size, after == before.with_item_at(next, call.description)
  require longer.top == run.top, longer.first == run.first, longer.count == run.count + 1
  require longer.bottom == run.bottom - 1 - call.frame_size

  claim longer.is_true(table, stack, after)
}
