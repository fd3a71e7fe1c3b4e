// Some calls and their descriptions, on their way out of a table or into a builder.

import ./encoding { Encoded }
import ./envelopes
import ./frames { Frame }
import ./number_lists
import ./saved_frames

pub type Module {
  // These rise.
  pub readonly addresses: List<u64>,
  // For each address, the index of its description.
  pub readonly choices: List<Size>,
  pub readonly descriptions: List<Encoded>,
}

// Gathers some calls, each of which is an address and where its description starts in `all`. The
// descriptions are listed in the order of their first use, so their order in `all` leaves no trace.
internal fn Module.of(take calls: List<(u64, u64)>, all: Encoded) -> Module {
  calls.sort_by(call => call.0)
  var choices = List<Size>(), descriptions = List<Encoded>(), choice_at = Map<u64, Size>()
  for (_, start) in calls {
    choice = choice_at.get_or_insert(start, descriptions.size)
    if choice == descriptions.size { descriptions.push(all.one_at(Int(start))) }
    choices.push(choice)
  }

  Module { addresses: calls.map(call => call.0), choices, descriptions }
}

// Returns the bytes of a saved table, as README.md lays them out.
pub fn Module.to_bytes(self) -> List<u8> {
  gaps =
    List.filled_by(@addresses.size, i => @addresses[i] - if i == 0 { 0 } else { @addresses[i - 1] })
  var lists: List<List<u64>> = [gaps, @choices.map(choice => u64(choice))]
  var frame = Frame { size: 0 }
  for description in @descriptions {
    _ = description.decode(0, edit frame)
    lists.append(saved_frames.to_lists(frame))
  }

  envelopes.seal(number_lists.to_bytes(lists))
}
