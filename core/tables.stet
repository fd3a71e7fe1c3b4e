// The table that leads from a return address to the description of its frame.

import leb128
import ./address_maps { AddressMap }
import ./encoding { Reader }
import ./frames { Frame, FrameProblem }

pub type CallProblem =
  | bad_frame(FrameProblem)
  // The address already has a different description, and a walk could only follow one of them.
  | described_twice

pub data BadCall { return_address: u64, problem: CallProblem }

BadCall is Shown {
  fn text(self) -> Text {
    reason = match @problem {
      :bad_frame(problem) => "{problem}"
      :described_twice => "it already has a different description"
    }

    "can't add the call that returns to 0x{@return_address.hex(1)}: {reason}"
  }
}

pub type TableBuilder {
  // The encoded descriptions, end to end, with no two alike.
  descriptions: List<u8> = [],
  // Both of these give where a description starts.
  by_contents: Map<List<u8>, u64> = Map(),
  by_address: Map<u64, u64> = Map(),
}

pub fn TableBuilder.new() -> TableBuilder { TableBuilder {} }

// Describes a function's frame as it is during one of its calls. Calls may come in any order.
pub fn TableBuilder.add(edit self, return_address: u64, frame: Frame) fails BadCall {
  claim if fails { identical(self, old self) }

  normalized = frame.normalized() catch problem {
    fail BadCall { return_address, problem: :bad_frame(problem) }
  }

  bytes = encoding.encode(normalized)
  known = @by_contents.get(bytes)
  if @by_address.get(return_address) is some(start) {
    if known != start { fail BadCall { return_address, problem: :described_twice } }
    return
  }

  @by_address[return_address] = known else u64(@descriptions.size)
  if known is none {
    @by_contents[bytes] = u64(@descriptions.size)
    @descriptions.extend(bytes)
  }
}

// Returns a table of the calls so far. You can add more, and build again.
pub fn TableBuilder.build(self) -> Table {
  Table {
    descriptions: @descriptions,
    starts: AddressMap.new(@by_address),
    description_count: @by_contents.size,
  }
}

pub type Table {
  descriptions: List<u8>,
  starts: AddressMap,
  // How many different descriptions the calls have.
  pub readonly description_count: Size,
}

pub fn Table.call_count(self) -> Size { @starts.size }

// The bytes of the descriptions and their index, without the few words of the Table itself.
pub fn Table.byte_size(self) -> Int { @descriptions.size + @starts.byte_size() }

pub fn Table.has(self, return_address: u64) -> Bool { @starts.get(return_address) is not none }

// Returns a call's description, with its lists sorted and their repeats dropped.
pub fn Table.describe(self, return_address: u64) -> Frame? {
  var reader = try @reader(return_address)
  reader.frame()
}

internal inline fn Table.reader(self, return_address: u64) -> Reader? {
  Reader.new(@descriptions, Int(try @starts.get(return_address)))
}

// The size of a call's frame, which is the first number of its description.
internal spec fn Table.frame_size(self, return_address: u64) -> Int? {
  start = try @starts.get(return_address)
  Int(leb128.first(@descriptions[min(Int(start), @descriptions.size)..]))
}
