// Some calls and their descriptions, on their way out of a table or into a builder.

import ./encoding { Encoded }
import ./envelopes
import ./frames { Frame }
import ./number_lists
import ./saved_frames { lists_per_frame }

// A load is refused for the first of these that applies.
pub type BadLoad =
  | no_mark
  | unknown_version(u8)
  | damaged
  // A call would land above 2^64 - 1.
  | too_high
  // This is the lowest address where a call would land on one that has a different description.
  | described_twice(u64)

BadLoad is Shown {
  fn text(self) -> Text {
    reason = match self {
      :no_mark => "they aren't a saved table"
      :unknown_version(version) => "their version, {version}, isn't known"
      :damaged => "they're damaged"
      :too_high => "a call would land above the highest address"
      :described_twice(address) => "0x{address.hex(1)} already has a different description"
    }

    "can't load the bytes: {reason}"
  }
}

pub type Module {
  // These rise.
  pub readonly addresses: List<u64>,
  // For each address, the index of its description.
  pub readonly choices: List<Size>,
  pub readonly descriptions: List<Encoded>,
}

// Gathers some calls, each of which is an address and where its description starts in `all`. The
// descriptions are listed in the order of their first use, so their order in `all` leaves no trace.
internal fn Module.of(take calls: List<(u64, u64)>, all: Encoded) -> Module {
  calls.sort_by(call => call.0)
  var choices = List<Size>(), descriptions = List<Encoded>(), choice_at = Map<u64, Size>()
  for (_, start) in calls {
    choice = choice_at.get_or_insert(start, descriptions.size)
    if choice == descriptions.size { descriptions.push(all.one_at(Int(start))) }
    choices.push(choice)
  }

  Module { addresses: calls.map(call => call.0), choices, descriptions }
}

// Returns the bytes of a saved table, as README.md lays them out.
pub fn Module.to_bytes(self) -> List<u8> {
  gaps =
    List.filled_by(@addresses.size, i => @addresses[i] - if i == 0 { 0 } else { @addresses[i - 1] })
  var lists: List<List<u64>> = [gaps, @choices.map(choice => u64(choice))]
  var frame = Frame { size: 0 }
  for description in @descriptions {
    _ = description.decode(0, edit frame)
    lists.append(saved_frames.to_lists(frame))
  }

  envelopes.seal(number_lists.to_bytes(lists))
}

// Reads a saved table. Nothing about the bytes is trusted, even if their checksum is right.
pub fn Module.from_bytes(bytes: [u8]) -> Module fails BadLoad {
  numbers = number_lists.numbers_in(envelopes.unseal(bytes)) else fail :damaged
  lists = number_lists.split(numbers) else fail :damaged
  if lists.size % lists_per_frame != 2 or lists[1].size != lists[0].size { fail :damaged }

  addresses = addresses_from(lists[0]) else fail :damaged
  descriptions = descriptions_from(lists[2..]) else fail :damaged
  if lists[1].any(choice => choice >= u64(descriptions.size)) { fail :damaged }
  Module { addresses, choices: lists[1].map(choice => Size(choice)), descriptions }
}

// Returns none if an address comes twice, or doesn't fit in 64 bits.
fn addresses_from(gaps: [u64]) -> List<u64>? {
  var addresses = List<u64>(), address = u64(0)
  addresses.reserve(gaps.size)
  for i, gap in gaps {
    if gap == 0 and i > 0 { return none }
    address = try address.checked_add(gap)
    addresses.push(address)
  }

  addresses
}

// Returns none unless all the lists are sound frames.
fn descriptions_from(lists: [[u64]]) -> List<Encoded>? {
  var descriptions = List<Encoded>(), frame = Frame { size: 0 }
  for i in 0..lists.size / lists_per_frame {
    at = lists_per_frame * i
    if not saved_frames.from_lists(lists[at..at + lists_per_frame], edit frame) { return none }
    descriptions.push(encoding.encode(frame) catch _ { return none })
  }

  descriptions
}

// Adds `base` to every address.
pub fn Module.move_to(edit self, base: u64) fails BadLoad {
  if @addresses.last() is some(highest) and highest > u64.max_value() - base { fail :too_high }
  for edit address in @addresses { address += base }
}
