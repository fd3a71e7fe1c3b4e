// Some calls and their descriptions, on their way out of a table or into a builder. A builder also
// compacts itself by making a module of its own calls.

part proofs/modules

import ./calls { Call, are_distinct }
import ./encoding { Encoded }
import ./envelopes
import ./frames { Frame }
import ./number_lists
import ./saved_frames { lists_per_frame }

// A load is refused for the first of these that applies.
pub type BadLoad =
  | no_mark
  | unknown_version(u8)
  | damaged
  // A call would land above 2^64 - 1.
  | too_high
  // This is the lowest address where a call would land on one that has a different description.
  | described_twice(u64)

BadLoad is Shown {
  fn text(self) -> Text {
    reason = match self {
      :no_mark => "they aren't a saved table"
      :unknown_version(version) => "their version, {version}, isn't known"
      :damaged => "they're damaged"
      :too_high => "a call would land above the highest address"
      :described_twice(address) => "0x{address.hex(1)} already has a different description"
    }

    "can't load the bytes: {reason}"
  }
}

pub type Module {
  pub readonly addresses: List<u64>,
  // For each address, the index of its description.
  pub readonly choices: List<Size>,
  pub readonly descriptions: List<Encoded>,
}
  claim rises(@addresses) and @choices.size == @addresses.size
  claim every choice in @choices { choice < @descriptions.size }
  claim every description in @descriptions { encoding.has_frame_at(description.bytes, 0) }

pub spec fn rises(addresses: [u64]) -> Bool {
  every j in 0..addresses.size {
    every i in 0..j { addresses[i] < addresses[j] }
  }
}

// The description of the call at `addresses[index]`.
pub spec fn Module.frame(self, index: Int) -> Frame {
  require 0 <= index < @addresses.size

  encoding.frame_at(@descriptions[@choices[index]].bytes, 0)
}

// Gathers some calls, whose descriptions are in `all`. The descriptions are listed in the order of
// their first use, so their order in `all` leaves no trace.
internal fn Module.of(take calls: List<Call>, all: Encoded) -> Module {
  proved require are_distinct(calls)
  proved require every call in calls { encoding.has_frame_at(all.bytes, call.start) }
  claim every call in old calls { result.addresses.has(call.address) }
  claim every i, address in result.addresses {
    any call in old calls {
      call.address == address and result.frame(i) == encoding.frame_at(all.bytes, call.start)
    }
  }

  sorted = calls.sorted_by(call => call.address)
  var choices = List<Size>(), descriptions = List<Encoded>(), choice_at = Map<Size, Size>()
  for done, call in sorted {
    invariant choices.size == done
      and every i in 0..done { choice_at.get(sorted[i].start) == choices[i] }
    invariant every at, choice in choice_at {
      choice < descriptions.size
        and encoding.frame_at(descriptions[choice].bytes, 0) == encoding.frame_at(all.bytes, at)
    }

    choice = choice_at.get_or_insert(call.start, descriptions.size)
    if choice == descriptions.size { descriptions.push(all.one_at(call.start)) }
    choices.push(choice)
  }

  Module { addresses: sorted.map(call => call.address), choices, descriptions }
}

// Returns the bytes of a saved table, as README.md lays them out.
pub fn Module.to_bytes(self) -> List<u8> {
  claim calls_in(result) is some(calls)
    and calls.size == @addresses.size
    and every i, call in calls {
      call.address == @addresses[i] and call.frame.means(@frame(i))
    }

  var lists: List<List<u64>> = [gaps_between(@addresses), @choices.map(choice => u64(choice))]
  var frame = Frame { size: 0 }
  spec calls = lists
  for done, description in @descriptions {
    invariant lists.size == 2 + 4 * done and lists[0] == calls[0] and lists[1] == calls[1]
    invariant every i in 0..done {
      is_sound_frame(lists[2..], i)
        and frame_in(lists[2..], i).means(encoding.frame_at(@descriptions[i].bytes, 0))
    }

    _ = description.decode(0, edit frame)
    spec before = lists[2..]
    more = saved_frames.to_lists(frame)
    spec added = more
    lists.append(more)
    proof one_more_frame(before, added, lists[2..], frame, done)
  }

  envelopes.seal(number_lists.to_bytes(lists))
}

fn gaps_between(addresses: [u64]) -> List<u64> {
  proved require rises(addresses)
  claim result.size == addresses.size and are_gaps(result)
  claim every i, address in addresses { address == result[..i + 1].sum() }

  var gaps = List<u64>(), previous = u64(0)
  for done, address in addresses {
    invariant gaps.size == done and are_gaps(gaps) and previous == gaps.sum()
    invariant previous == if done == 0 { 0 } else { addresses[done - 1] }

    gaps.push(address - previous)
    previous = address
  }

  gaps
}

// Reads a saved table. Nothing about the bytes is trusted, even if their checksum is right.
pub fn Module.from_bytes(bytes: [u8]) -> Module fails BadLoad {
  claim if calls_in(bytes) is some(calls) {
    succeeds and result.addresses.size == calls.size and every i, call in calls {
      result.addresses[i] == call.address and result.frame(i).means(call.frame)
    }
  } else {
    fails problem and problem == problem_with(bytes)
  }

  claim never panics
  claim terminates

  numbers = number_lists.numbers_in(envelopes.unseal(bytes)) else fail :damaged
  lists = number_lists.split(numbers) else fail :damaged
  if lists.size % lists_per_frame != 2 or lists[1].size != lists[0].size { fail :damaged }

  addresses = addresses_from(lists[0]) else fail :damaged
  descriptions = descriptions_from(lists[2..]) else fail :damaged
  if lists[1].any(choice => choice >= u64(descriptions.size)) { fail :damaged }
  Module { addresses, choices: lists[1].map(choice => Size(choice)), descriptions }
}

// Returns none if an address comes twice, or doesn't fit in 64 bits.
fn addresses_from(gaps: [u64]) -> List<u64>? {
  claim (result is not none) == are_gaps(gaps)
  claim if result is some(addresses) {
    rises(addresses)
      and addresses.size == gaps.size
      and every i, address in addresses { address == gaps[..i + 1].sum() }
  }

  var addresses = List<u64>(), address = u64(0)
  addresses.reserve(gaps.size)
  for i, gap in gaps {
    invariant rises(addresses) and addresses.size == i and address == (addresses.last() else 0)
    invariant address == gaps[..i].sum() and every k in 1..i { gaps[k] > 0 }

    if gap == 0 and i > 0 { return none }
    address = try address.checked_add(gap)
    addresses.push(address)
  }

  addresses
}

// Returns none unless all the lists are sound frames.
fn descriptions_from(lists: [[u64]]) -> List<Encoded>? {
  claim (result is not none) == every i in 0..lists.size / 4 { is_sound_frame(lists, i) }
  claim if result is some(descriptions) {
    descriptions.size == lists.size / 4 and describe(descriptions, lists)
  }

  var descriptions = List<Encoded>(), frame = Frame { size: 0 }
  for i in 0..lists.size / lists_per_frame {
    at = lists_per_frame * i
    if not saved_frames.from_lists(lists[at..at + lists_per_frame], edit frame) { return none }
    prove frame == frame_in(lists, i)
    descriptions.push(encoding.encode(frame) catch _ { return none })
  }

  descriptions
}

// Adds `base` to every address.
pub fn Module.move_to(edit self, base: u64) fails BadLoad {
  claim if any address in old @addresses { base + address > u64.max_value() } {
    fails :too_high
  } else {
    succeeds
      and @choices == old @choices
      and @descriptions == old @descriptions
      and every i, address in old @addresses { @addresses[i] == base + address }
  }

  if @addresses.last() is some(highest) and highest > u64.max_value() - base { fail :too_high }
  for edit address in @addresses { address += base }
}
