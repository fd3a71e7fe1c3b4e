// The builder of tables, to which calls are added, loaded and removed. It keeps each different
// description once (descriptions.stet), and for each call where its description starts
// (calls.stet).

part proofs/building

import ./calls { Call, Calls }
import ./descriptions { Descriptions }
import ./encoding { Encoded }
import ./frames { Frame, FrameProblem }
import ./modules { BadLoad, Module, SavedCall }
import ./tables { Table }

pub type CallProblem =
  | bad_frame(FrameProblem)
  // The address already has a different description, and a walk could only follow one of them.
  | described_twice

pub data BadCall { return_address: u64, problem: CallProblem }

BadCall is Shown {
  fn text(self) -> Text {
    reason = match @problem {
      :bad_frame(problem) => "{problem}"
      :described_twice => "it already has a different description"
    }

    "can't add the call that returns to 0x{@return_address.hex(1)}: {reason}"
  }
}

pub type TableBuilder {
  descriptions: Descriptions = Descriptions.new(),
  calls: Calls = Calls.new(),
  // A removed call leaves its description behind until the builder is compacted.
  has_leftovers: Bool = false,
  // How many bytes the descriptions took just after that.
  compacted_size: Size = 0,
}
  claim every address: u64 {
    if @calls.start_of(address) is some(start) {
      encoding.has_frame_at(@descriptions.all.bytes, start) and start < @descriptions.all.bytes.size
    }
  }

pub fn TableBuilder.new() -> TableBuilder {
  claim every address: u64 { result.frame_for(address) is none }

  TableBuilder {}
}

// The description that a return address has so far.
pub spec fn TableBuilder.frame_for(self, return_address: u64) -> Frame? {
  encoding.frame_at(@descriptions.all.bytes, try @calls.start_of(return_address))
}

// Describes a function's frame as it is during one of its calls. Calls may come in any order.
pub fn TableBuilder.add(edit self, return_address: u64, frame: Frame) fails BadCall {
  spec earlier = (old self).frame_for(return_address)
  claim if fails { identical(self, old self) }
  claim if earlier is none { fails == not frame.is_sound() }
  claim if succeeds {
    frame.is_sound() and @frame_for(return_address) is some(kept) and kept.means(frame)
  }

  // No call's description is ever lost or replaced, and no other call gets one.
  claim every other: u64 {
    @frame_for(other) == (old self).frame_for(other)
      or (other == return_address and earlier is none)
  }

  description = encoding.encode(frame) catch problem {
    fail BadCall { return_address, problem: :bad_frame(problem) }
  }

  if @calls.get(return_address) is some(start) {
    if not @descriptions.is_at(start, description) {
      fail BadCall { return_address, problem: :described_twice }
    }

    proof encoding.moving_a_description(description.bytes, 0, @descriptions.all.bytes, start)
    return
  }

  spec before = @descriptions.all.bytes
  start = @descriptions.add(description)
  spec after = @descriptions.all.bytes
  proof encoding.moving_a_description(description.bytes, 0, after, start)
  proof encoding.moving_descriptions(before, after)
  @calls.add(Call { address: return_address, start })
}

// Adds each call of a saved table at `base` plus its address. If it fails, nothing has changed.
pub fn TableBuilder.load(edit self, bytes: [u8], base: u64) fails BadLoad {
  claim if fails { identical(self, old self) }
  claim if modules.calls_in(bytes) is some(calls) {
    if any call in calls { base + call.address > u64.max_value() } {
      fails :too_high
    } else if succeeds {
      every call in calls { @has_loaded(call, base) }
    } else {
      fails :described_twice(address) and (old self).may_clash_first(address, calls, base)
    }
  } else {
    fails problem and problem == modules.problem_with(bytes)
  }

  // No call's description is lost or replaced, and only the module's calls get one.
  claim every other: u64 {
    @frame_for(other) == (old self).frame_for(other)
      or ((old self).frame_for(other) is none
        and modules.calls_in(bytes) is some(calls)
        and any call in calls { base + call.address == other })
  }

  var module = Module.from_bytes(bytes)
  module.move_to(base)
  if @first_clash(module) is some(address) { fail :described_twice(address) }
  @insert(module)
}

// Returns the lowest of a module's addresses that has a different description here.
fn TableBuilder.first_clash(self, module: Module) -> u64? {
  claim if result is some(clash) {
    module.addresses.has(clash) and @frame_for(clash) is not none
  }

  claim every i, address in module.addresses {
    (result is some(clash) and clash <= address)
      or @frame_for(address) is none
      or @frame_for(address) == module.frame(i)
  }

  // Most modules land in a gap. Nothing can clash there, and one search saves one for each call.
  if @calls.has_gap_for(module.addresses) { return none }

  // Many calls may share a large description, so this remembers where each was found.
  var known = List<Size?>.filled(module.descriptions.size, none)
  for i, address in module.addresses {
    // This is why a start that's known needs no comparing.
    invariant are_at(module.descriptions, known, @descriptions.all.bytes)

    start = @calls.get(address) else continue
    choice = module.choices[i]
    if known[choice] != start and not @descriptions.is_at(start, module.descriptions[choice]) {
      return address
    }

    proof encoding.moving_a_description(
      module.descriptions[choice].bytes,
      0,
      @descriptions.all.bytes,
      start,
    )
    known[choice] = start
  }

  none
}

// Whether each description that has a start is there.
spec fn are_at(descriptions: [Encoded], starts: [Size?], all: [u8]) -> Bool {
  starts.size == descriptions.size and every i, known in starts {
    if known is some(start) { appears_at(all, descriptions[i].bytes, start) }
  }
}

// Gives each of a module's calls its description, unless its address already has one.
fn TableBuilder.insert(edit self, module: Module) {
  claim every i, address in module.addresses {
    @frame_for(address) == ((old self).frame_for(address) else module.frame(i))
  }

  claim every other: u64 {
    module.addresses.has(other) or @frame_for(other) == (old self).frame_for(other)
  }

  // Many calls may share a large description, so each is only looked for once.
  var known = List<Size?>.filled(module.descriptions.size, none), starts = List<Size>()
  spec before = @descriptions.all.bytes
  for done, choice in module.choices {
    invariant are_at(module.descriptions, known, @descriptions.all.bytes)
    invariant starts.size == done and every i in 0..done { known[module.choices[i]] == starts[i] }

    start = known[choice] else @descriptions.add(module.descriptions[choice])
    known[choice] = start
    starts.push(start)
  }

  spec after = @descriptions.all.bytes
  proof encoding.moving_descriptions(before, after)
  prove every i, start in starts {
    encoding.has_frame_at(after, start)
      and start < after.size
      and encoding.frame_at(after, start) == module.frame(i)
  } by {
    encoding.moving_a_description(module.descriptions[module.choices[i]].bytes, 0, after, start)
  }

  @calls.add_all(module.addresses, starts)
}

// Removes every call from the address `first` to `last`, both included, and returns how many there
// were. It removes none if `first` is above `last`.
pub fn TableBuilder.remove(edit self, first: u64, last: u64) -> Int {
  claim every address: u64 {
    @frame_for(address)
      == if first <= address <= last { none } else { (old self).frame_for(address) }
  }

  before = @calls.count()
  @calls.remove(first, last)
  removed = before - @calls.count()
  if removed == 0 { return 0 }

  // Compacting visits every call and description, so it waits until about as much has been added.
  @has_leftovers = true
  if @descriptions.all.bytes.size > 2 * @compacted_size + @calls.count() { self = @compacted() }
  removed
}

// Returns a builder of the same calls, with only the descriptions that they have.
fn TableBuilder.compacted(self) -> TableBuilder {
  claim every address: u64 { result.frame_for(address) == @frame_for(address) }

  // A module has each description that's in use once, and its calls in rising order. So inserting
  // it looks each description up once, and copies the calls in whole.
  var builder = TableBuilder.new()
  builder.insert(Module.of(@calls.list(), @descriptions.all))
  builder.compacted_size = builder.descriptions.all.bytes.size
  builder
}

// Returns a table of the calls so far. You can add or remove more, and build again.
pub fn TableBuilder.build(self) -> Table {
  claim every address: u64 { result.frame_for(address) == @frame_for(address) }

  if @has_leftovers { @compacted().pack() } else { @pack() }
}

// Makes a table that has every description here, even one that no call has.
fn TableBuilder.pack(self) -> Table {
  claim every address: u64 { result.frame_for(address) == @frame_for(address) }

  Table.of(@calls.list(), @descriptions.all, @descriptions.count)
}
