// What a table says about a stack. This is the rule that the walk is proved against.

import ./frames { Frame }
import ./tables { Table }

// The frame whose return address is just below `end`, if the table has it and the stack has room.
pub spec fn frame_below(table: Table, stack: [u64], end: Int) -> Frame? {
  if end <= 0 or end > stack.size { return none }
  frame = try table.frame_for(stack[end - 1])
  if frame.size < end { frame } else { none }
}

// Whether a stack is made of whole frames, each with a return address that's in the table.
pub spec fn is_known(table: Table, stack: [u64]) -> Bool {
  return_address = stack.last() else return true
  size = table.frame_for(return_address)?.size else return false
  size < stack.size and is_known(table, stack[..stack.size - 1 - size])
}
