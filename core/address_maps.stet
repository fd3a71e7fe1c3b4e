// A map from addresses to numbers that's built once and then only read.
//
// It's a perfect hash table, so a lookup reads two places in memory and never probes, however the
// addresses are spread. An address's hash picks a bucket of about three addresses. Each bucket has
// a "pilot", which was chosen so that mixing it into the hash sends each of them to an entry of its
// own. An entry has the address's distance from the lowest address, and then its value, each in as
// few bits as the largest needs. Together they're rounded up to whole bytes.

part proofs/address_maps

// Fewer buckets or fewer spare entries would make the table smaller, and pilots slower to find.
const addresses_per_bucket = 3
const addresses_per_spare_entry = 16

// There are this many spare bytes before and after the entries, so a key can be read as the low
// bits of a word, and a value as the high bits of one.
const margin = 8

type EntryWidth = Int where 1 <= it <= 16
type Shift = Int where 0 <= it < 64

pub type AddressMap {
  pub readonly size: Size,
  lowest: u64,
  seed: u64,
  pilots: List<u16>,
  entry_count: Size,
  entry_width: EntryWidth,
  key_mask: u64,
  value_shift: Shift,
  // An unused entry is all zeros. That's the key of the lowest address, which never looks there
  // because it has an entry of its own.
  entries: List<u8>,
}
  claim @pilots.size > 0 and @entry_count > 0
  claim @entries.size == @entry_count * @entry_width + 2 * margin

// The addresses all have to be different, or no seed would part them.
pub fn AddressMap.of_lists(addresses: [u64], values: [u64]) -> AddressMap {
  require values.size == addresses.size

  // Each address finds its own value, and no other address finds anything.
  claim every i, address in addresses { result.get(address) == values[i] }
  claim every address: u64 { result.get(address) is none or addresses.has(address) }
  claim result.size == addresses.size

  lowest = addresses.min() else 0
  key_bits = bits_of((addresses.max() else 0) - lowest)
  value_bits = bits_of(values.max() else 0)
  entry_width = (key_bits + value_bits).ceil_div(8)
  entry_count = addresses.size + addresses.size / addresses_per_spare_entry + 1
  (seed, pilots) = find_seed(addresses, lowest, entry_count)

  keys = addresses.map(address => address - lowest)
  places = keys.map(key => entry_of(hash_of(key, seed), pilots, entry_count))
  layout = Layout { width: entry_width, key_bits, value_bits }
  entries = layout.pack(entry_count, places, keys, values)
  map = AddressMap {
    size: addresses.size,
    lowest,
    seed,
    pilots,
    entry_count,
    entry_width,
    key_mask: u64.max_value() >> (64 - key_bits),
    value_shift: 64 - value_bits,
    entries,
  }

  prove every i, address in addresses { map.get(address) == values[i] } by {
    get_reads_one_entry(map, layout, address, keys[i], values[i])
  }

  prove every address: u64 { map.get(address) is none or addresses.has(address) } by {
    entry = entry_of(hash_of(address -% lowest, seed), map.pilots, entry_count)
    if places.find(entry) is some(i) {
      get_reads_one_entry(map, layout, address, keys[i], values[i])
      prove address == addresses[i]
    } else {
      get_reads_one_entry(map, layout, address, 0, 0)
    }
  }

  map
}

pub inline fn AddressMap.get(self, address: u64) -> u64? {
  claim never panics

  @finish_get(@locate(address), address)
}

// The first half of `get`, which starts fetching the entry. Other work can be done while it comes.
pub inline fn AddressMap.start_get(self, address: u64) -> Size {
  at = @locate(address)
  @entries.prefetch(at)
  at
}

// The second half, which is given what the first returned.
pub inline fn AddressMap.finish_get(self, at: Size, address: u64) -> u64? {
  if @size == 0 or @entries.load_le64(at) & @key_mask != address -% @lowest { return none }
  @entries.load_le64(at + @entry_width - 8) >> @value_shift
}

// Whether an address is anywhere near the map's, which takes no reading to tell.
pub inline fn AddressMap.may_have(self, address: u64) -> Bool { address -% @lowest <= @key_mask }

// Returns where the only entry that could have an address starts.
pub inline fn AddressMap.locate(self, address: u64) -> Size {
  // An address below the lowest wraps around to a key that's larger than any in the table.
  entry = entry_of(hash_of(address -% @lowest, @seed), @pilots, @entry_count)
  prove (entry + 1) * @entry_width <= @entry_count * @entry_width
  margin + entry * @entry_width
}

pub data Pair { address: u64, value: u64 }

// Returns each address and its value, in no particular order.
pub fn AddressMap.pairs(self) -> List<Pair> {
  claim every pair in result { @get(pair.address) == pair.value }
  claim every address: u64 {
    @get(address) is none or any pair in result { pair.address == address }
  }

  claim every j in 0..result.size {
    every i in 0..j { result[i].address != result[j].address }
  }

  var pairs = List<Pair>()
  for entry in 0..@entry_count {
    invariant every pair in pairs {
      @get(pair.address) == pair.value and @locate(pair.address) < margin + entry * @entry_width
    }

    invariant every address: u64 {
      if @get(address) is some(value)
          and entry_of(hash_of(address -% @lowest, @seed), @pilots, @entry_count) < entry {
        pairs.has(Pair { address, value })
      }
    }

    at = margin + entry * @entry_width
    address = @lowest +% (@entries.load_le64(at) & @key_mask)

    // An unused entry reads as the lowest address, whose own entry is elsewhere.
    if @locate(address) == at and @get(address) is some(value) {
      pairs.push(Pair { address, value })
    }
  }

  pairs
}

pub fn AddressMap.byte_size(self) -> Int { 2 * @pilots.size + @entries.size }

fn bits_of(largest: u64) -> BitCount {
  claim largest <= mask_of(result)

  max(1, largest.bit_width())
}

type BitCount = Int where 1 <= it <= 64

type Layout { width: EntryWidth, key_bits: BitCount, value_bits: BitCount }
  where key_bits + value_bits <= 8 * width

// Returns `count` entries, in which each key and its value are at the entry that `places` gives.
fn Layout.pack(self, count: Size, places: [Int], keys: [u64], values: [u64]) -> List<u8> {
  proved require keys.size == places.size and values.size == places.size
  proved require every i in 0..keys.size { @fits(keys[i], values[i]) }
  claim result.size == count * @width + 2 * margin
  claim every i, entry in places {
    0 <= entry < count and @holds(result, entry, keys[i], values[i])
  }

  claim every entry in 0..count { places.has(entry) or @holds(result, entry, 0, 0) }

  var entries = List.filled(count * @width + 2 * margin, u8(0))
  var is_taken = List.filled(count, false)
  for done, entry in places {
    invariant every i in 0..done {
      0 <= places[i] < count
        and is_taken[places[i]]
        and @holds(entries, places[i], keys[i], values[i])
    }

    invariant every other in 0..count {
      if is_taken[other] { places[..done].has(other) } else { @is_blank(entries, other) }
    }

    // The search for pilots isn't proved, so its answer is checked here.
    if replace(edit is_taken[entry], true) { panic("the pilots give each address its own entry") }
    @fill(edit entries, entry, keys[done], values[done])
  }

  entries
}

inline fn Layout.fill(self, edit entries: [u8], entry: Size, key: u64, value: u64) {
  proved require @fits(key, value) and @is_blank(entries, entry)
  claim @holds(entries, entry, key, value)
  claim every other: Size, k: u64, v: u64 {
    if other != entry and @holds(old entries, other, k, v) { @holds(entries, other, k, v) }
  } by {
    apart(self, old entries, entries, entry, other, k, v)
  }

  claim every other: Size {
    if other != entry and @is_blank(old entries, other) { @is_blank(entries, other) }
  }

  at = margin + entry * @width
  spec before = entries
  add_bits(edit entries, at, key)
  spec between = entries
  add_bits(edit entries, at + @width - 8, value << (64 - @value_bits))
  proof filled(self, before, between, entries, at, key, value)
}

inline fn add_bits(edit bytes: [u8], at: Int, bits: u64) {
  claim has_added(old bytes, bytes, at, bits)

  bytes.store_le64(at, bytes.load_le64(at) | bits)
}

// Every step can be undone, so different keys have different hashes.
inline fn hash_of(key: u64, seed: u64) -> u64 {
  mixed = (key ^ seed) *% 0x9e37_79b9_7f4a_7c15
  (mixed ^ (mixed >> 32)) *% 0xd6e8_feb8_6659_fd93
}

// Scales a hash to a number below count, without dividing.
inline fn scale(hash: u64, count: Size) -> Int {
  claim if count > 0 { 0 <= result < count }

  Int(hash.mul_high(u64(count)))
}

inline fn steer(hash: u64, pilot: u16, entry_count: Size) -> Int {
  scale((hash ^ u64(pilot)) *% 0xbf58_476d_1ce4_e5b9, entry_count)
}

inline fn entry_of(hash: u64, pilots: [u16], entry_count: Size) -> Int {
  steer(hash, pilots[scale(hash, pilots.size)], entry_count)
}

// Returns a seed for which every bucket has a pilot, and those pilots. The first nearly always
// does.
fn find_seed(addresses: [u64], lowest: u64, entry_count: Size) -> (u64, List<u16>) {
  claim result.1.size > 0

  var seed = u64(0)
  loop {
    buckets = Buckets.new(addresses, address => hash_of(address - lowest, seed))
    if buckets.find_pilots(entry_count) is some(pilots) { return (seed, pilots) }
    seed = hash_of(seed, 1)
  }
}

// The hashes of bucket b are `hashes[starts[b]..starts[b + 1]]`.
type Buckets { hashes: List<u64>, starts: List<Int> } where starts.size > 1

inline fn Buckets.new(addresses: [u64], hash_for: fn(u64) -> u64) -> Buckets {
  count = addresses.size / addresses_per_bucket + 1
  var starts = List.filled(count + 1, 0), hashes = List.filled(addresses.size, u64(0))
  for address in addresses { starts[scale(hash_for(address), count)] += 1 }
  for bucket in 0..count { starts[bucket + 1] += starts[bucket] }
  for address in addresses {
    hash = hash_for(address)
    edit start = starts[scale(hash, count)]
    start -= 1
    hashes[start] = hash
  }

  Buckets { hashes, starts }
}

fn Buckets.find_pilots(self, entry_count: Size) -> List<u16>? {
  claim if result is some(pilots) { pilots.size > 0 }

  var pilots = List.filled(@starts.size - 1, u16(0)), is_taken = List.filled(entry_count, false)

  // The largest buckets are the hardest to place, so they go first, while most entries are free.
  var order = List.filled_by(pilots.size, bucket => bucket)
  order.sort_by_int(bucket => @starts[bucket] - @starts[bucket + 1])
  for bucket in order {
    pilots[bucket] = try place_bucket(@hashes[@starts[bucket]..@starts[bucket + 1]], edit is_taken)
  }

  pilots
}

// Takes a free entry for each hash, and returns the pilot that leads to them.
inline fn place_bucket(bucket: [u64], edit is_taken: [Bool]) -> u16? {
  for pilot in 0..=u16.max_value() {
    // Testing every hash is quicker than guessing which will be the first to collide.
    var collides = false
    for hash in bucket { collides |= is_taken[steer(hash, pilot, is_taken.size)] }
    if collides { continue }

    // They may still collide with each other.
    var placed = 0
    for hash in bucket {
      if replace(edit is_taken[steer(hash, pilot, is_taken.size)], true) { break }
      placed += 1
    }

    if placed == bucket.size { return pilot }
    for hash in bucket[..placed] { is_taken[steer(hash, pilot, is_taken.size)] = false }
  }

  none
}
