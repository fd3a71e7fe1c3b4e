// Divides stacks into frames, by following their return addresses.
//
// Each step has to wait for the stack and then for the table, which are seldom in the cache. So the
// stacks are cut into segments, and many segments are followed at once, each in its own "lane".
// Except at the top of a stack, a lane has to guess where its first frame ends, by looking for a
// word that's a return address. A plain number can fool it, so its frames are only used from where
// the true chain of frames meets them.

part proofs/unwinding

import ./encoding
import ./stacks
import ./tables { FoundCall, Table }
import ./threads { View }

const lane_count = 32
pub const usual_segment_words = 1_024

// The frames that one lane found in a row. They cover `stack[bottom..top]`.
type Run { top: Size, bottom: Size, first: Size, count: Size }

pub type Guesses {
  // Where descriptions start. Each round adds one for every lane, so a run's are `lane_count`
  // apart.
  found: List<Size> = [],
  // A run for each segment, thread by thread and from the top of each stack.
  runs: List<Run> = [],
  // Where each thread's runs end.
  ends: List<Size> = [],
}

type Segment { stack: [u64], floor: Size, top: Size }

// A lane that has no segment left has an `end` of 0.
type Lane {
  stack: [u64],
  run: Size = 0,
  floor: Size = 0,
  top: Size = 0,
  end: Size = 0,
  first: Size = 0,
  count: Size = 0,
  entry: Size = 0,
}

pub fn Guesses.new(
  table: Table,
  threads: [View],
  segment_words: Size = usual_segment_words,
) -> Guesses {
  require segment_words > 0
  claim every index, thread in threads { result.is_for(table, index, thread.stack) }

  var guesses = Guesses {}
  words = threads.sum(thread => thread.stack.size)
  if words <= segment_words { return guesses }

  // This is only a guess. A list that grows leaves smaller blocks behind on every core.
  guesses.found.reserve(words / 12)

  var segments = List<Segment>()
  for done, thread in threads {
    invariant guesses.runs.is_empty()
      and guesses.ends.size == done
      and start_in(guesses.ends, done) == segments.size
    invariant every t in 0..done {
      guesses.ends[t] <= segments.size and every k in start_in(guesses.ends, t)..guesses.ends[t] {
        segments[k].stack == threads[t].stack
      }
    }

    size = thread.stack.size
    count = size.ceil_div(segment_words)
    for i in reverse 0..count {
      step = size.ceil_div(count)
      segments.push(Segment {
        stack: thread.stack,
        floor: i * step,
        top: min((i + 1) * step, size),
      })
    }

    guesses.ends.push(segments.size)
  }

  guesses.follow(table, segments)
  guesses
}

fn Guesses.follow(edit self, table: Table, segments: [Segment]) {
  proved require @runs.is_empty()
  claim @ends == old @ends and are_true(@runs, table, segments, @found, @found.size)

  var lanes = List.filled(lane_count, Lane { stack: segments[0].stack }), busy = 0
  for i, edit lane in lanes {
    busy += Int(lane.start_run(table, segments, edit @runs, @found.size + i))
  }

  while busy > 0 {
    invariant @ends == old @ends
      and lanes.size == lane_count
      and are_true(@runs, table, segments, @found, @found.size)
    invariant every j in 0..lane_count {
      lanes[j].is_true(table, segments, @found, @found.size + j)
    }

    for i, edit lane in lanes {
      invariant every j in 0..i { lanes[j].has_located(table) }

      if lane.end > 0 { lane.entry = table.index.start_get(lane.stack[lane.end - 1]) }
    }

    round = @found.size
    spec earlier = @found
    @found.grow_by(lane_count, 0)
    proof runs_are_kept(table, segments, earlier, @found, round)
    for i, edit lane in lanes {
      invariant @ends == old @ends
        and @found.size == round + lane_count
        and are_true(@runs, table, segments, @found, round + i)
      invariant every j in 0..i {
        lanes[j].is_true(table, segments, @found, round + lane_count + j)
      }

      invariant every j in i..lane_count {
        lanes[j].is_true(table, segments, @found, round + j) and lanes[j].has_located(table)
      }

      if lane.end == 0 { continue }
      spec before = @found
      goes_on = lane.advance(table, edit @found, round + i)
      proof runs_are_kept(table, segments, before, @found, round + i)
      if goes_on { continue }
      @runs[lane.run] = lane.run_so_far()
      if not lane.start_run(table, segments, edit @runs, round + lane_count + i) { busy -= 1 }
    }
  }
}

inline fn Lane.run_so_far(self) -> Run {
  Run { top: @top, bottom: @end, first: @first, count: @count }
}

// Takes a step, and notes its frame at `next`. Returns false if that ends the run.
inline fn Lane.advance(edit self, table: Table, edit found: [Size], next: Size) -> Bool {
  proved require @end > 0 and @has_located(table) and next == @first + lane_count * @count
  proved require @run_so_far().is_true(table, @stack, found)
  claim @stack == old @stack and @run == old @run and @run_so_far().is_before(next + 1)
  claim if result { @first + lane_count * @count == next + lane_count }
  claim @run_so_far().is_true(table, @stack, found)
  claim found.size == old found.size
    and every i in 0..found.size { i == next or found[i] == (old found)[i] }

  spec before = found
  spec run = @run_so_far()
  if table.finish_find(@entry, @stack[@end - 1]) is some(call) and call.frame_size < @end {
    found[next] = call.description
    @count += 1
    @end -= Int(call.frame_size) + 1
    @stack.prefetch(@end - 1)
    proof a_run_grows(table, @stack, before, found, run, @run_so_far(), call)
    return @end > @floor
  }

  if @count > 0 or @end >= @stack.size { return false }

  // The first guess was wrong, so the lane makes another.
  @end = guess_end(table, @stack, @floor, @end - 1)
  (@top, @first) = (@end, next + lane_count)
  @end > @floor
}

// Gives a lane the next segment that seems to have a frame, and returns false if none is left.
fn Lane.start_run(
  edit self,
  table: Table,
  segments: [Segment],
  edit runs: List<Run>,
  first: Size,
) -> Bool {
  from segments
  claim old runs.size <= runs.size and every i, run in runs {
    if i < old runs.size { run == (old runs)[i] } else { run.count == 0 }
  }

  claim @end == 0
    or (@count == 0
      and @top == @end
      and @first == first
      and @run < segments.size
      and @stack == segments[@run].stack)

  while segments.get(runs.size) is some(segment) {
    if segments.get(runs.size + 2) is some(later) {
      for line in 0..3 { later.stack.prefetch(later.top - 1 - 8 * line) }
    }

    end = guess_end(table, segment.stack, segment.floor, segment.top)
    runs.push(Run { top: end, bottom: end, first, count: 0 })
    if end > segment.floor {
      self = Lane {
        stack: segment.stack,
        run: runs.size - 1,
        floor: segment.floor,
        top: end,
        end,
        first,
      }

      return true
    }
  }

  @end = 0
  false
}

// Returns the highest place in `floor..=top` where a frame might end, or else `floor`.
inline fn guess_end(table: Table, stack: [u64], floor: Size, top: Size) -> Size {
  var end = top
  while floor < end < stack.size and not table.index.may_have(stack[end - 1]) { end -= 1 }
  end
}

// Where the description of each frame below `end` starts, from the innermost outward.
pub spec fn descriptions_below(table: Table, stack: [u64], end: Int) -> [Int] {
  opaque

  decreases end

  frame = stacks.frame_below(table, stack, end) else return []
  [table.start_of(stack[end - 1]) else 0] + descriptions_below(table, stack, end - 1 - frame.size)
}

// Replaces `frames` by where each frame's description starts, from the innermost outward. It stops
// at an unknown return address, or a frame that's larger than the rest of the stack.
internal fn Guesses.unwind(
  self,
  table: Table,
  thread: Size,
  stack: [u64],
  edit frames: List<Size>,
) {
  proved require @is_for(table, thread, stack)
  claim frames == descriptions_below(table, stack, stack.size)

  spec all = descriptions_below(table, stack, stack.size)
  frames.clear()
  var end = stack.size
  for guess in @runs_in(thread) {
    invariant frames + descriptions_below(table, stack, end) == all

    // Whichever of the two chains is higher takes a step, until they meet or the run is used up.
    var run = copy guess
    while run.count > 0 and run.top != end {
      invariant run.count == 0 or run.is_true(table, stack, @found)

      if run.top > end {
        run.top -= Int(table.descriptions.frame_size(@found[run.first])) + 1
        (run.first, run.count) = (run.first + lane_count, run.count - 1)
      } else {
        end = step(table, stack, end, edit frames) else return
      }
    }

    if run.count == 0 { continue }
    spec before = frames
    spec below = descriptions_below(table, stack, end)
    for i in 0..run.count {
      invariant frames == before + below[..i]

      frames.push(@found[run.first + i * lane_count])
    }

    end = run.bottom
  }

  while end > 0 { end = step(table, stack, end, edit frames) else return }
}

inline fn Guesses.runs_in(self, thread: Size) -> [Run] {
  if @ends.is_empty() { return [] }
  @runs[if thread == 0 { 0 } else { @ends[thread - 1] }..@ends[thread]]
}

// Adds the frame that ends at `end`, and returns where it starts.
inline fn step(table: Table, stack: [u64], end: Size, edit frames: List<Size>) -> Size? {
  claim old frames + descriptions_below(table, stack, end)
    == if result is some(start) { frames + descriptions_below(table, stack, start) } else { frames }
  claim if result is some(start) { start < end }

  call = try table.find(stack[end - 1])
  start = try Size.of(end - 1 - call.frame_size)
  frames.push(call.description)
  start
}

// Guesses a place a little below `near`, and above `floor`, where one frame ends and another
// starts.
pub fn guess_cut(table: Table, stack: [u64], floor: Size, near: Size) -> Size? {
  var frames = List<Size>()
  for first in reverse max(floor, near - usual_segment_words)..near {
    if not table.index.may_have(stack[first]) { continue }

    // A chain that starts from a plain number soon breaks off, or else joins the true one.
    var end = first + 1
    frames.clear()
    while end > floor and frames.size < 8 and step(table, stack, end, edit frames) is some(start) {
      end = start
    }

    if end > floor and frames.size == 8 { return end }
  }

  none
}
