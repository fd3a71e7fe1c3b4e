// The table that leads from a return address to the description of its frame.

import ./address_maps { AddressMap }
import ./building { Calls, Descriptions }
import ./encoding
import ./frames { Frame, FrameProblem }

pub type CallProblem =
  | bad_frame(FrameProblem)
  // The address already has a different description, and a walk could only follow one of them.
  | described_twice

pub data BadCall { return_address: u64, problem: CallProblem }

BadCall is Shown {
  fn text(self) -> Text {
    reason = match @problem {
      :bad_frame(problem) => "{problem}"
      :described_twice => "it already has a different description"
    }

    "can't add the call that returns to 0x{@return_address.hex(1)}: {reason}"
  }
}

pub type TableBuilder {
  descriptions: Descriptions = Descriptions.new(),
  calls: Calls = Calls.new(),
}

pub fn TableBuilder.new() -> TableBuilder { TableBuilder {} }

// Describes a function's frame as it is during one of its calls. Calls may come in any order.
pub fn TableBuilder.add(edit self, return_address: u64, frame: Frame) fails BadCall {
  claim if fails { identical(self, old self) }

  var bytes = List<u8>()
  bytes.reserve(64)
  encoding.encode(frame, edit bytes) catch problem {
    fail BadCall { return_address, problem: :bad_frame(problem) }
  }

  if @calls.get(return_address) is some(start) {
    if @descriptions.is_at(start, bytes) { return }
    fail BadCall { return_address, problem: :described_twice }
  }

  @calls.add(return_address, @descriptions.add(bytes))
}

// Returns a table of the calls so far. You can add more, and build again.
pub fn TableBuilder.build(self) -> Table {
  Table {
    descriptions: @descriptions.bytes,
    starts: AddressMap.of_lists(@calls.addresses(), @calls.starts()),
    description_count: @descriptions.count,
  }
}

pub type Table {
  descriptions: List<u8>,
  starts: AddressMap,
  // How many different descriptions the calls have.
  pub readonly description_count: Size,
}

pub fn Table.call_count(self) -> Size { @starts.size }

// The bytes of the descriptions and their index, without the few words of the Table itself.
pub fn Table.byte_size(self) -> Int { @descriptions.size + @starts.byte_size() }

pub fn Table.has(self, return_address: u64) -> Bool { @starts.get(return_address) is not none }

// Returns a call's description, with its lists sorted and their repeats dropped.
pub fn Table.describe(self, return_address: u64) -> Frame? {
  var frame = Frame { size: 0 }
  _ = encoding.decode(@descriptions, Int(try @starts.get(return_address)), edit frame)
  frame
}

// The size of a call's frame.
internal spec fn Table.frame_size(self, return_address: u64) -> Int? {
  Int(encoding.frame_size(@descriptions, Int(try @starts.get(return_address))))
}

// Like `describe`, but reuses a frame's lists. Returns false if the address is unknown.
internal fn Table.describe_into(self, return_address: u64, edit frame: Frame) -> Bool {
  _ = encoding.decode(@descriptions, Int(@starts.get(return_address) else return false), edit frame)
  true
}
