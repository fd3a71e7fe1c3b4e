// Short ways for tests to write tables and threads, and to read failures.

import ./building { TableBuilder }
import ./frames { Frame }
import ./tables { Table }
import ./threads { Thread }

pub fn table_with(calls: [(u64, Frame)]) -> Table {
  var builder = TableBuilder.new()
  for (address, frame) in calls { builder.add(address, frame) }
  builder.build()
}

// Gives the frames the return addresses 1, 2, 3 and so on.
pub fn table_of(frames: [Frame]) -> Table {
  table_with(List.filled_by(frames.size, i => (u64(i + 1), frames[i])))
}

// Gives the frames the same return addresses as `table_of`, from the outermost.
pub fn thread_of(registers: [u64], frames: [List<u64>]) -> Thread {
  var thread = Thread { registers }
  for i, slots in frames { thread.push_frame(slots, u64(i + 1)) }
  thread
}

// Returns the text of a call's failure, or "it succeeded".
pub fn failure_of<E: Shown>(call: fn() fails E) -> Text {
  call() catch problem { return "{problem}" }
  "it succeeded"
}
