// A map from addresses to numbers that's built once and then only read.
//
// It's a perfect hash table, so a lookup reads two places in memory and never probes, however the
// addresses are spread. An address's hash picks a bucket of about three addresses. Each bucket has
// a "pilot", which was chosen so that mixing it into the hash sends each of them to an entry of its
// own. An entry has the address's distance from the lowest address, and then its value, each in as
// few bytes as the largest needs.

// Fewer buckets or fewer spare entries would make the table smaller, and pilots slower to find.
const addresses_per_bucket = 3
const addresses_per_spare_entry = 16

// How many bytes of a little-endian word are kept.
type Width = Int where 1 <= it <= 8

pub type AddressMap {
  pub readonly size: Size,
  lowest: u64,
  seed: u64,
  pilots: List<u16>,
  entry_count: Size,
  key_width: Width,
  value_width: Width,
  // An unused entry is all zeros. That's the key of the lowest address, which never looks there
  // because it has an entry of its own. Spare bytes at the end let any field be read as a word.
  entries: List<u8>,
}
  claim @pilots.size > 0 and @entry_count > 0
  claim @entries.size == @entry_count * (@key_width + @value_width) + 8

pub fn AddressMap.new(values: Map<u64, u64>) -> AddressMap {
  tested claim every address, value in values { result.get(address) == some(value) }

  addresses = values.keys()
  lowest = addresses.min() else 0
  keys = addresses.map(address => address - lowest)
  key_width = width_of(keys.max() else 0)
  value_width = width_of(values.values().max() else 0)
  entry_count = keys.size + keys.size / addresses_per_spare_entry + 1
  (seed, pilots) = find_seed(keys, entry_count)

  entry_width = key_width + value_width
  var entries = List.filled(entry_count * entry_width + 8, u8(0))
  for address, value in values {
    key = address - lowest
    at = entry_of(hash_of(key, seed), pilots, entry_count) * entry_width
    entries[at..at + key_width].copy_from(key.le_bytes()[..key_width])
    entries[at + key_width..at + entry_width].copy_from(value.le_bytes()[..value_width])
  }

  AddressMap { size: keys.size, lowest, seed, pilots, entry_count, key_width, value_width, entries }
}

pub inline fn AddressMap.get(self, address: u64) -> u64? {
  claim never panics

  if @size == 0 { return none }

  // An address below the lowest wraps around to a key that's larger than any in the table.
  key = address -% @lowest
  entry = entry_of(hash_of(key, @seed), @pilots, @entry_count)
  entry_width = @key_width + @value_width
  prove (entry + 1) * entry_width <= @entry_count * entry_width
  at = entry * entry_width
  if read_field(@entries, at, @key_width) != key { return none }
  read_field(@entries, at + @key_width, @value_width)
}

pub fn AddressMap.byte_size(self) -> Int { 2 * @pilots.size + @entries.size }

fn width_of(largest: u64) -> Width { max(1, largest.bit_width().ceil_div(8)) }

inline fn read_field(bytes: [u8], at: Int, width: Width) -> u64 {
  bytes.load_le64(at) & (u64.max_value() >> (64 - 8 * width))
}

// Every step can be undone, so different keys have different hashes.
inline fn hash_of(key: u64, seed: u64) -> u64 {
  mixed = (key ^ seed) *% 0x9e37_79b9_7f4a_7c15
  (mixed ^ (mixed >> 32)) *% 0xd6e8_feb8_6659_fd93
}

// Scales a hash to a number below count, without dividing.
inline fn scale(hash: u64, count: Size) -> Int {
  claim if count > 0 { 0 <= result < count }

  Int(hash.mul_high(u64(count)))
}

inline fn steer(hash: u64, pilot: u16, entry_count: Size) -> Int {
  scale((hash ^ u64(pilot)) *% 0xbf58_476d_1ce4_e5b9, entry_count)
}

inline fn entry_of(hash: u64, pilots: [u16], entry_count: Size) -> Int {
  steer(hash, pilots[scale(hash, pilots.size)], entry_count)
}

// Returns a seed for which every bucket has a pilot, and those pilots. The first nearly always
// does.
fn find_seed(keys: [u64], entry_count: Size) -> (u64, List<u16>) {
  claim result.1.size > 0

  var seed = u64(0)
  loop {
    hashes = keys.map(key => hash_of(key, seed))
    if find_pilots(hashes, entry_count) is some(pilots) { return (seed, pilots) }
    seed = hash_of(seed, 1)
  }
}

fn find_pilots(hashes: [u64], entry_count: Size) -> List<u16>? {
  var pilots = List.filled(hashes.size / addresses_per_bucket + 1, u16(0))
  var grouped = copy hashes
  grouped.sort_by_int(hash => scale(hash, pilots.size))

  // The largest buckets are the hardest to place, so they go first, while most entries are free.
  var buckets = grouped.chunks_by(hash => scale(hash, pilots.size))
  buckets.sort_by_int(bucket => -bucket.size)

  var is_taken = List.filled(entry_count, false)
  for bucket in buckets {
    pilots[scale(bucket[0], pilots.size)] = try place_bucket(bucket, edit is_taken)
  }

  pilots
}

// Takes a free entry for each hash, and returns the pilot that leads to them.
fn place_bucket(bucket: [u64], edit is_taken: [Bool]) -> u16? {
  for pilot in 0..=u16.max_value() {
    var placed = 0
    for hash in bucket {
      entry = steer(hash, pilot, is_taken.size)
      if is_taken[entry] { break }
      is_taken[entry] = true
      placed += 1
    }

    if placed == bucket.size { return pilot }
    for hash in bucket[..placed] { is_taken[steer(hash, pilot, is_taken.size)] = false }
  }

  none
}
