// Divides a stack into frames, by following its return addresses.

import ./tables { Table }

// Replaces `frames` by where each frame's description starts, from the innermost outward. It stops
// at an unknown return address, or a frame that's larger than the rest of the stack.
pub fn unwind(table: Table, stack: [u64], edit frames: List<Size>) {
  frames.clear()
  var end = stack.size
  while end > 0 and table.find(stack[end - 1]) is some(call) and call.frame_size < end {
    frames.push(call.description)
    end -= call.frame_size + 1
  }
}

// Whether a stack is made of whole frames, each with a return address that's in the table.
pub spec fn is_known(table: Table, stack: [u64]) -> Bool {
  return_address = stack.last() else return true
  size = table.find(return_address)?.frame_size else return false
  size < stack.size and is_known(table, stack[..stack.size - 1 - size])
}
