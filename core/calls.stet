// The calls that a table builder has, and where each one's description starts.

import sorted { SortedMap }
import ./modules { rises }

// A return address, and where its description starts among the bytes of them all.
pub data Call { address: u64, start: Size }

pub spec fn are_distinct(calls: [Call]) -> Bool {
  every j in 0..calls.size {
    every i in 0..j { calls[i].address != calls[j].address }
  }
}

pub spec fn has_address(calls: [Call], address: u64) -> Bool {
  any call in calls { call.address == address }
}

// Removing a range needs the calls in order, but keeping them so would make adding up to four times
// as slow. So each is put in order once, by the next removal.
pub type Calls {
  recent: RecentCalls = RecentCalls.new(),
  ordered: SortedMap<u64, Size> = SortedMap.new(),
}
  claim @ordered.is_valid()
  claim every address: u64 {
    @recent.start_of(address) is none or @ordered.value_of(address) is none
  }

pub fn Calls.new() -> Calls {
  claim every address: u64 { result.start_of(address) is none }

  Calls {}
}

pub spec fn Calls.start_of(self, address: u64) -> Size? {
  @recent.start_of(address) else @ordered.value_of(address)
}

// Returns where a call's description starts.
pub inline fn Calls.get(self, address: u64) -> Size? {
  claim result == @start_of(address)

  if @recent.get(address) is some(start) { return start }

  // A new call is often the highest, and then this saves a search.
  if address > (try @ordered.last()).key { return none }
  try @ordered.get(address)
}

internal inline fn Calls.add(edit self, call: Call) {
  proved require @start_of(call.address) is none
  claim @start_of(call.address) == call.start
  claim every other: u64 {
    other == call.address or @start_of(other) == (old self).start_of(other)
  }

  @recent.add(call)
}

// Whether some rising addresses fill a gap. It may say no even though all of them are free.
pub inline fn Calls.has_gap_for(self, addresses: [u64]) -> Bool {
  claim if result and rises(addresses) {
    every address in addresses { @start_of(address) is none }
  }

  @gap_for(addresses) is not none
}

// Returns where some rising addresses fit among the recent calls all together, as most modules do.
// If they fit, none of them has a call yet.
fn Calls.gap_for(self, addresses: [u64]) -> Size? {
  claim if result is some(at) and rises(addresses) {
    @recent.fits_at(addresses, at) and every address in addresses { @start_of(address) is none }
  }

  at = try @recent.gap_for(addresses)
  if @has_ordered_in(try addresses.first(), try addresses.last()) { none } else { at }
}

fn Calls.has_ordered_in(self, first: u64, last: u64) -> Bool {
  claim result or every address: u64 {
    if first <= address <= last { @ordered.value_of(address) is none }
  }

  @ordered.iter().at_least(first).first() is some(entry) and entry.key <= last
}

// Adds a module's calls, apart from those that it already has. They come as two lists because a
// module and `RecentCalls` both keep their addresses by themselves, so they can be copied whole.
internal fn Calls.add_all(edit self, addresses: [u64], take starts: List<Size>) {
  proved require rises(addresses) and starts.size == addresses.size
  claim every i, address in addresses {
    @start_of(address) == ((old self).start_of(address) else (old starts)[i])
  }

  claim every other: u64 {
    addresses.has(other) or @start_of(other) == (old self).start_of(other)
  }

  if @gap_for(addresses) is some(at) { return @recent.insert(at, addresses, starts) }

  for done, address in addresses {
    invariant every other: u64 {
      addresses[..done].has(other) or @start_of(other) == (old self).start_of(other)
    }

    if @get(address) is none { @add(Call { address, start: starts[done] }) }
  }
}

pub fn Calls.count(self) -> Int { @recent.count() + @ordered.size }

// Removes the calls from `first` to `last`, both included.
pub fn Calls.remove(edit self, first: u64, last: u64) {
  claim every address: u64 {
    @start_of(address) == if first <= address <= last { none } else { (old self).start_of(address) }
  }

  if first > last { return }
  if @recent.count() > 0 { @put_in_order() }

  // The map's `remove_range` would take time for the calls that stay.
  addresses = @ordered.iter().at_least(first).at_most(last).map((address, _) => address)
  spec before = @ordered
  prove every address: u64 {
    if first <= address <= last { before.value_of(address) is none or addresses.has(address) }
  }

  // Going down, the map never shifts a call that's about to be removed.
  for at, address in reverse addresses {
    invariant @ordered.is_valid() and every other: u64 {
      @ordered.value_of(other)
        == if addresses[at..].has(other) { none } else { before.value_of(other) }
    }

    _ = @ordered.remove(address)
  }
}

fn Calls.put_in_order(edit self) {
  claim every address: u64 {
    @recent.start_of(address) is none and @start_of(address) == (old self).start_of(address)
  }

  var calls = replace(edit @recent, RecentCalls.new()).list()

  // The map takes calls several times as fast in rising order as at random.
  calls.sort_by(call => call.address)
  for done, call in calls {
    invariant @ordered.is_valid() and every other: u64 {
      @ordered.value_of(other)
        == if has_address(calls[..done], other) {
          (old self).start_of(other)
        } else {
          (old @ordered).value_of(other)
        }
    }

    _ = @ordered.put(call.address, call.start)
  }
}

// Returns every call, in no particular order.
pub fn Calls.list(self) -> List<Call> {
  claim every call in result { @start_of(call.address) == call.start }
  claim every address: u64 { @start_of(address) is none or has_address(result, address) }
  claim are_distinct(result)

  recent = @recent.list()
  if @ordered.is_empty() { return recent }
  ordered = @ordered.iter().map((address, start) => Call { address, start })

  // Without this step, the proof needs a long search.
  prove every i, entry in @ordered.entries() { ordered[i].address == entry.key }
  ordered + recent
}

// The calls that have come since the last removal. Compilers usually give theirs in order of
// address, and those need no hash table.
type RecentCalls {
  // Each of these was higher than any address before it, or came in a module that filled a gap.
  // Their starts are kept apart, since searching a list of whole calls is slower.
  rising: List<u64> = [],
  rising_starts: List<Size> = [],
  others: Map<u64, Size> = Map(),
}
  claim rises(@rising) and @rising_starts.size == @rising.size
  claim every address, _ in @others {
    not @rising.has(address) and @rising.size > 0 and address < @rising[@rising.size - 1]
  }

fn RecentCalls.new() -> RecentCalls {
  claim every address: u64 { result.start_of(address) is none }

  RecentCalls {}
}

spec fn RecentCalls.start_of(self, address: u64) -> Size? {
  if @rising.find(address) is some(i) { @rising_starts.get(i) } else { @others.get(address) }
}

inline fn RecentCalls.is_highest(self, address: u64) -> Bool {
  address > (@rising.last() else return true)
}

// Returns where a call's description starts.
inline fn RecentCalls.get(self, address: u64) -> Size? {
  claim result == @start_of(address)

  if @is_highest(address) { return none }
  at = @rising.partition_point(other => other < address)
  if @rising[at] == address { @rising_starts[at] } else { try @others.get(address) }
}

inline fn RecentCalls.add(edit self, call: Call) {
  proved require @start_of(call.address) is none
  claim @start_of(call.address) == call.start
  claim every other: u64 {
    other == call.address or @start_of(other) == (old self).start_of(other)
  }

  if @is_highest(call.address) {
    @rising.push(call.address)
    @rising_starts.push(call.start)
  } else {
    @others[call.address] = call.start
  }
}

// Moving this many calls along takes about as long as putting one in the hash table.
const moves_per_call = 256

// Whether the addresses have no calls, and belong in `rising` just before position `at`.
spec fn RecentCalls.fits_at(self, addresses: [u64], at: Int) -> Bool {
  at <= @rising.size and @others.is_empty() and every address in addresses {
    @start_of(address) is none and every i, other in @rising {
      if i < at { other < address } else { other > address }
    }
  }
}

fn RecentCalls.gap_for(self, addresses: [u64]) -> Size? {
  claim if result is some(at) and rises(addresses) { @fits_at(addresses, at) }

  (lowest, highest) = (try addresses.first(), try addresses.last())
  at = @rising.partition_point(address => address < lowest)
  is_gap = @others.is_empty() and (at == @rising.size or @rising[at] > highest)
  if is_gap and @rising.size - at <= moves_per_call * addresses.size { at } else { none }
}

fn RecentCalls.insert(edit self, at: Size, addresses: [u64], take starts: List<Size>) {
  proved require rises(addresses) and starts.size == addresses.size and @fits_at(addresses, at)
  claim every i, address in addresses { @start_of(address) == (old starts)[i] }
  claim every other: u64 {
    addresses.has(other) or @start_of(other) == (old self).start_of(other)
  }

  @rising.replace_range(at, at, addresses)
  @rising_starts.replace_range(at, at, starts)
}

fn RecentCalls.count(self) -> Int { @rising.size + @others.size }

fn RecentCalls.list(self) -> List<Call> {
  claim every call in result { @start_of(call.address) == call.start }
  claim every address: u64 { @start_of(address) is none or has_address(result, address) }
  claim are_distinct(result)

  List.filled_by(@rising.size, i => Call { address: @rising[i], start: @rising_starts[i] })
    + @others.map((address, start) => Call { address, start })
}
