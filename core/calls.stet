// The calls that a table builder has, and where each one's description starts.

import sorted { SortedMap }
import ./frames
import ./modules { rises }

// Where each call's description starts. Removing a range needs the calls in order, but keeping them
// so would make adding up to four times as slow. So each is put in order once, by the next removal.
pub type Calls {
  recent: RecentCalls = RecentCalls.new(),
  ordered: SortedMap<u64, u64> = SortedMap.new(),
}
  claim @ordered.is_valid()
  claim every address: u64 {
    @recent.start_of(address) is none or @ordered.value_of(address) is none
  }

pub fn Calls.new() -> Calls {
  claim every address: u64 { result.start_of(address) is none }

  Calls {}
}

pub spec fn Calls.start_of(self, address: u64) -> u64? {
  @recent.start_of(address) else @ordered.value_of(address)
}

// Returns where a call's description starts.
pub inline fn Calls.get(self, address: u64) -> Size? {
  claim if @start_of(address) is some(start) {
    result is some(found) and found == start
  } else {
    result is none
  }

  if @recent.get(address) is some(start) { return start }

  // A new call is often the highest, and then this saves a search.
  if address > (try @ordered.last()).key { return none }
  Int(try @ordered.get(address))
}

internal inline fn Calls.add(edit self, address: u64, start: Size) {
  proved require @start_of(address) is none
  claim @start_of(address) == u64(start)
  claim every other: u64 {
    other == address or @start_of(other) == (old self).start_of(other)
  }

  @recent.add(address, start)
}

// Returns where some rising addresses fit among the recent calls all together, as most modules do.
// If they fit, none of them has a call yet.
pub fn Calls.gap_for(self, addresses: [u64]) -> Size? {
  claim if result is some(at) and rises(addresses) {
    @recent.fits_at(addresses, at) and every address in addresses { @start_of(address) is none }
  }

  at = try @recent.gap_for(addresses)
  if @has_ordered_in(try addresses.first(), try addresses.last()) { none } else { at }
}

fn Calls.has_ordered_in(self, first: u64, last: u64) -> Bool {
  claim result or every address: u64 {
    if first <= address <= last { @ordered.value_of(address) is none }
  }

  @ordered.iter().at_least(first).first() is some(entry) and entry.key <= last
}

// Adds calls whose addresses rise, apart from those that it already has.
internal fn Calls.add_all(edit self, addresses: [u64], take starts: List<u64>) {
  proved require rises(addresses) and starts.size == addresses.size
  claim every i, address in addresses {
    @start_of(address) == ((old self).start_of(address) else (old starts)[i])
  }

  claim every other: u64 {
    addresses.has(other) or @start_of(other) == (old self).start_of(other)
  }

  if @gap_for(addresses) is some(at) { return @recent.insert(at, addresses, starts) }

  for done, address in addresses {
    invariant every other: u64 {
      addresses[..done].has(other) or @start_of(other) == (old self).start_of(other)
    }

    if @get(address) is none { @add(address, Int(starts[done])) }
  }
}

pub fn Calls.count(self) -> Int { @recent.count() + @ordered.size }

// Removes the calls from `first` to `last`, both included.
pub fn Calls.remove(edit self, first: u64, last: u64) {
  claim every address: u64 {
    @start_of(address) == if first <= address <= last { none } else { (old self).start_of(address) }
  }

  if first > last { return }
  if @recent.count() > 0 { @put_in_order() }

  // The map's `remove_range` would take time for the calls that stay.
  addresses = @ordered.iter().at_least(first).at_most(last).map((address, _) => address)
  spec before = @ordered
  prove every address: u64 {
    if first <= address <= last { before.value_of(address) is none or addresses.has(address) }
  }

  // Going down, the map never shifts a call that's about to be removed.
  for at, address in reverse addresses {
    invariant @ordered.is_valid() and every other: u64 {
      @ordered.value_of(other)
        == if addresses[at..].has(other) { none } else { before.value_of(other) }
    }

    _ = @ordered.remove(address)
  }
}

fn Calls.put_in_order(edit self) {
  claim every address: u64 {
    @recent.start_of(address) is none and @start_of(address) == (old self).start_of(address)
  }

  (addresses, starts) = replace(edit @recent, RecentCalls.new()).lists()
  var calls = List.filled_by(addresses.size, i => (addresses[i], starts[i]))

  // The map takes calls several times as fast in rising order as at random.
  calls.sort_by(call => call.0)
  for done, (address, start) in calls {
    invariant @ordered.is_valid() and every other: u64 {
      @ordered.value_of(other)
        == if any call in calls[..done] { call.0 == other } {
          (old self).start_of(other)
        } else {
          (old @ordered).value_of(other)
        }
    }

    _ = @ordered.put(address, start)
  }
}

// Returns every address, and in the same order, where their descriptions start.
pub fn Calls.lists(self) -> (List<u64>, List<u64>) {
  claim result.1.size == result.0.size
  claim every i, address in result.0 { @start_of(address) == result.1[i] }
  claim every address: u64 { @start_of(address) is none or result.0.has(address) }
  claim frames.has_no_repeats(result.0)

  (addresses, starts) = @recent.lists()
  (@ordered.keys() + addresses, @ordered.values() + starts)
}

// The calls that have come since the last removal. Compilers usually give theirs in order of
// address, and those need no hash table.
type RecentCalls {
  // Each of these was higher than any address before it, or came in a module that filled a gap.
  rising: List<u64> = [],
  rising_starts: List<u64> = [],
  others: Map<u64, u64> = Map(),
}
  claim @rising_starts.size == @rising.size
  claim every j in 0..@rising.size {
    every i in 0..j { @rising[i] < @rising[j] }
  }
  claim every address, _ in @others {
    not @rising.has(address) and @rising.size > 0 and address < @rising[@rising.size - 1]
  }

fn RecentCalls.new() -> RecentCalls {
  claim every address: u64 { result.start_of(address) is none }

  RecentCalls {}
}

spec fn RecentCalls.start_of(self, address: u64) -> u64? {
  if @rising.find(address) is some(i) { @rising_starts.get(i) } else { @others.get(address) }
}

inline fn RecentCalls.is_highest(self, address: u64) -> Bool {
  address > (@rising.last() else return true)
}

// Returns where a call's description starts.
inline fn RecentCalls.get(self, address: u64) -> Size? {
  claim if @start_of(address) is some(start) {
    result is some(found) and found == start
  } else {
    result is none
  }

  if @is_highest(address) { return none }
  at = @rising.partition_point(other => other < address)
  Int(if @rising[at] == address { @rising_starts[at] } else { try @others.get(address) })
}

inline fn RecentCalls.add(edit self, address: u64, start: Size) {
  proved require @start_of(address) is none
  claim @start_of(address) == u64(start)
  claim every other: u64 {
    other == address or @start_of(other) == (old self).start_of(other)
  }

  if @is_highest(address) {
    @rising.push(address)
    @rising_starts.push(u64(start))
  } else {
    @others[address] = u64(start)
  }
}

// Moving this many calls along takes about as long as putting one in the hash table.
const moves_per_call = 256

// Whether the addresses have no calls, and belong in `rising` just before position `at`.
spec fn RecentCalls.fits_at(self, addresses: [u64], at: Int) -> Bool {
  at <= @rising.size and @others.is_empty() and every address in addresses {
    @start_of(address) is none and every i, other in @rising {
      if i < at { other < address } else { other > address }
    }
  }
}

fn RecentCalls.gap_for(self, addresses: [u64]) -> Size? {
  claim if result is some(at) and rises(addresses) { @fits_at(addresses, at) }

  (lowest, highest) = (try addresses.first(), try addresses.last())
  at = @rising.partition_point(address => address < lowest)
  is_gap = @others.is_empty() and (at == @rising.size or @rising[at] > highest)
  if is_gap and @rising.size - at <= moves_per_call * addresses.size { at } else { none }
}

fn RecentCalls.insert(edit self, at: Size, addresses: [u64], take starts: List<u64>) {
  proved require rises(addresses) and starts.size == addresses.size and @fits_at(addresses, at)
  claim every i, address in addresses { @start_of(address) == (old starts)[i] }
  claim every other: u64 {
    addresses.has(other) or @start_of(other) == (old self).start_of(other)
  }

  @rising.replace_range(at, at, addresses)
  @rising_starts.replace_range(at, at, starts)
}

fn RecentCalls.count(self) -> Int { @rising.size + @others.size }

// Returns every address, and in the same order, where their descriptions start.
fn RecentCalls.lists(self) -> (List<u64>, List<u64>) {
  claim result.1.size == result.0.size
  claim every i, address in result.0 { @start_of(address) == result.1[i] }
  claim every address: u64 { @start_of(address) is none or result.0.has(address) }
  claim frames.has_no_repeats(result.0)

  (copy @rising + @others.keys(), copy @rising_starts + @others.values())
}
