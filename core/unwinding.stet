// Divides stacks into frames, by following their return addresses.
//
// Each step has to wait for the stack and then for the table, which are seldom in the cache. So the
// stacks are cut into segments, and many segments are followed at once, each in its own "lane".
// Except at the top of a stack, a lane has to guess where its first frame ends, by looking for a
// word that's a return address. A plain number can fool it, so its frames are only used from where
// the true chain of frames meets them.

import ./tables { Table }
import ./threads { View }

const lane_count = 32
pub const usual_segment_words = 1_024

// The frames that one lane found in a row. They cover `stack[bottom..top]`.
type Run { top: Size, bottom: Size, first: Size, count: Size }

pub type Guesses {
  // Where descriptions start. Each round adds one for every lane, so a run's are `lane_count`
  // apart.
  found: List<Size> = [],
  // A run for each segment, thread by thread and from the top of each stack.
  runs: List<Run> = [],
  // Where each thread's runs end.
  ends: List<Size> = [],
}

type Segment { stack: [u64], floor: Size, top: Size }

// A lane that has no segment left has an `end` of 0.
type Lane { stack: [u64], run: Size = 0, floor: Size = 0, end: Size = 0, entry: Size = 0 }

pub fn Guesses.new(
  table: Table,
  threads: [View],
  segment_words: Size = usual_segment_words,
) -> Guesses {
  require segment_words > 0

  var guesses = Guesses {}
  words = threads.sum(thread => thread.stack.size)
  if words <= segment_words { return guesses }

  // This is only a guess. A list that grows leaves smaller blocks behind on every core.
  guesses.found.reserve(words / 12)

  var segments = List<Segment>()
  for thread in threads {
    size = thread.stack.size
    count = size.ceil_div(segment_words)
    for i in reverse 0..count {
      step = size.ceil_div(count)
      segments.push(Segment {
        stack: thread.stack,
        floor: i * step,
        top: min((i + 1) * step, size),
      })
    }

    guesses.ends.push(segments.size)
  }

  guesses.follow(table, segments)
  guesses
}

fn Guesses.follow(edit self, table: Table, segments: [Segment]) {
  var lanes = List.filled(lane_count, Lane { stack: segments[0].stack }), busy = 0
  for i, edit lane in lanes { busy += Int(@start_run(table, segments, edit lane, i)) }
  while busy > 0 {
    for edit lane in lanes {
      if lane.end > 0 { lane.entry = table.index.start_get(lane.stack[lane.end - 1]) }
    }

    round = @found.size
    @found.grow_by(lane_count, 0)
    for i, edit lane in lanes {
      if lane.end == 0 { continue }

      var next = round + i
      if table.finish_find(lane.entry, lane.stack[lane.end - 1]) is some(call) {
        if call.frame_size < lane.end {
          @found[next] = call.description
          lane.end -= call.frame_size + 1
          lane.stack.prefetch(lane.end - 1)
          if lane.end > lane.floor { continue }
          next += lane_count
        }
      }

      edit run = @runs[lane.run]
      if next == run.first and lane.end < lane.stack.size {
        // The first guess was wrong, so the lane makes another.
        lane.end = guess_end(table, lane.stack, lane.floor, lane.end - 1)
        (run.top, run.first) = (lane.end, next + lane_count)
        if lane.end > lane.floor { continue }
        next = run.first
      }

      (run.bottom, run.count) = (lane.end, (next - run.first) / lane_count)
      if not @start_run(table, segments, edit lane, round + lane_count + i) { busy -= 1 }
    }
  }
}

// Gives a lane the next segment that seems to have a frame, and returns false if none is left.
fn Guesses.start_run(
  edit self,
  table: Table,
  segments: [Segment],
  edit lane: Lane,
  first: Size,
) -> Bool {
  from segments

  while segments.get(@runs.size) is some(segment) {
    if segments.get(@runs.size + 2) is some(later) {
      for line in 0..3 { later.stack.prefetch(later.top - 1 - 8 * line) }
    }

    end = guess_end(table, segment.stack, segment.floor, segment.top)
    @runs.push(Run { top: end, bottom: end, first, count: 0 })
    if end > segment.floor {
      lane = Lane { stack: segment.stack, run: @runs.size - 1, floor: segment.floor, end }
      return true
    }
  }

  lane.end = 0
  false
}

// Returns the highest place in `floor..=top` where a frame might end, or else `floor`.
inline fn guess_end(table: Table, stack: [u64], floor: Size, top: Size) -> Size {
  var end = top
  while floor < end < stack.size and not table.index.may_have(stack[end - 1]) { end -= 1 }
  end
}

// Replaces `frames` by where each frame's description starts, from the innermost outward. It stops
// at an unknown return address, or a frame that's larger than the rest of the stack.
pub fn Guesses.unwind(self, table: Table, thread: Size, stack: [u64], edit frames: List<Size>) {
  frames.clear()
  var end = stack.size
  for guess in @runs_in(thread) {
    // Whichever of the two chains is higher takes a step, until they meet or the run is used up.
    var run = copy guess
    while run.count > 0 and run.top != end {
      if run.top > end {
        run.top -= table.descriptions.frame_size(@found[run.first]) + 1
        (run.first, run.count) = (run.first + lane_count, run.count - 1)
      } else {
        end = step(table, stack[..end], edit frames) else return
      }
    }

    if run.count == 0 { continue }
    for i in 0..run.count { frames.push(@found[run.first + i * lane_count]) }
    end = run.bottom
  }

  while end > 0 { end = step(table, stack[..end], edit frames) else return }
}

inline fn Guesses.runs_in(self, thread: Size) -> [Run] {
  if @ends.is_empty() { return [] }
  @runs[if thread == 0 { 0 } else { @ends[thread - 1] }..@ends[thread]]
}

// Adds a stack's innermost frame, and returns where it starts.
inline fn step(table: Table, stack: [u64], edit frames: List<Size>) -> Size? {
  call = try table.find(stack[stack.size - 1])
  start = try Size.of(stack.size - 1 - call.frame_size)
  frames.push(call.description)
  start
}

// Guesses a place a little below `near`, and above `floor`, where one frame ends and another
// starts.
pub fn guess_cut(table: Table, stack: [u64], floor: Size, near: Size) -> Size? {
  var frames = List<Size>()
  for first in reverse max(floor, near - usual_segment_words)..near {
    if not table.index.may_have(stack[first]) { continue }

    // A chain that starts from a plain number soon breaks off, or else joins the true one.
    var end = first + 1
    frames.clear()
    while end > floor
        and frames.size < 8
        and step(table, stack[..end], edit frames) is some(start) {
      end = start
    }

    if end > floor and frames.size == 8 { return end }
  }

  none
}

// Whether a stack is made of whole frames, each with a return address that's in the table.
pub spec fn is_known(table: Table, stack: [u64]) -> Bool {
  return_address = stack.last() else return true
  size = table.find(return_address)?.frame_size else return false
  size < stack.size and is_known(table, stack[..stack.size - 1 - size])
}
