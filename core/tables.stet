// The table that leads from a return address to the description of its frame.

import ./address_maps { AddressMap }
import ./building { Calls, Descriptions }
import ./encoding { Encoded }
import ./frames { Frame, FrameProblem }

pub type CallProblem =
  | bad_frame(FrameProblem)
  // The address already has a different description, and a walk could only follow one of them.
  | described_twice

pub data BadCall { return_address: u64, problem: CallProblem }

BadCall is Shown {
  fn text(self) -> Text {
    reason = match @problem {
      :bad_frame(problem) => "{problem}"
      :described_twice => "it already has a different description"
    }

    "can't add the call that returns to 0x{@return_address.hex(1)}: {reason}"
  }
}

pub type TableBuilder {
  descriptions: Descriptions = Descriptions.new(),
  calls: Calls = Calls.new(),
}

pub fn TableBuilder.new() -> TableBuilder { TableBuilder {} }

// Describes a function's frame as it is during one of its calls. Calls may come in any order.
pub fn TableBuilder.add(edit self, return_address: u64, frame: Frame) fails BadCall {
  claim if fails { identical(self, old self) }

  description = encoding.encode(frame) catch problem {
    fail BadCall { return_address, problem: :bad_frame(problem) }
  }

  if @calls.get(return_address) is some(start) {
    if @descriptions.is_at(start, description) { return }
    fail BadCall { return_address, problem: :described_twice }
  }

  @calls.add(return_address, @descriptions.add(description))
}

// Returns a table of the calls so far. You can add more, and build again.
pub fn TableBuilder.build(self) -> Table {
  var values = @calls.starts()
  for edit value in values { value = (value << 8) | @descriptions.all.bytes[Int(value)] }

  Table {
    descriptions: @descriptions.all.padded(),
    index: AddressMap.of_lists(@calls.addresses(), values),
    description_count: @descriptions.count,
  }
}

pub type Table {
  internal readonly descriptions: Encoded,
  // A call's value is where its description starts, above a copy of that description's first byte.
  // That's usually the frame's size, so a walk can go on to the next frame without waiting for
  // more.
  internal readonly index: AddressMap,
  // How many different descriptions the calls have.
  pub readonly description_count: Size,
}

// A call's frame size, and where its description starts.
internal data Call { frame_size: u32, description: Size }

pub fn Table.call_count(self) -> Size { @index.size }

// The bytes of the descriptions and their index, without the few words of the Table itself.
pub fn Table.byte_size(self) -> Int { @descriptions.bytes.size + @index.byte_size() }

pub fn Table.has(self, return_address: u64) -> Bool { @index.get(return_address) is not none }

// Returns a call's description, with its lists sorted and their repeats dropped.
pub fn Table.describe(self, return_address: u64) -> Frame? {
  var frame = Frame { size: 0 }
  _ = @descriptions.decode((try @find(return_address)).description, edit frame)
  frame
}

internal inline fn Table.find(self, return_address: u64) -> Call? {
  @call_for(try @index.get(return_address))
}

// Returns the call that a value from the index stands for.
internal inline fn Table.call_for(self, value: u64) -> Call {
  (description, first_byte) = (Int(value >> 8), u8.wrap(value))
  if not encoding.is_long(first_byte) { return Call { frame_size: first_byte, description } }
  Call { frame_size: @descriptions.frame_size(description), description }
}
