// The descriptions that a table builder has, with each different one stored once.

import ./encoding { Encoded }

const max_probes = 128

pub type Descriptions {
  // No two of these are alike.
  pub readonly all: Encoded = Encoded.new(),
  pub readonly count: Size = 0,
  // A hash table with linear probing, whose size is a power of two. A used slot has a description's
  // start, above a tag of 8 bits that isn't 0. The tag saves reading most of the others that it
  // meets.
  slots: List<u64> = List.filled(8, u64(0)),
  // The starts of the descriptions that found no free slot nearby. Anyone can write a module whose
  // descriptions collide in `slots`, but a Map's hash has a random key.
  crowded: Map<List<u8>, Size> = Map(),
  // Neighbouring calls often have the same description.
  latest: Size = 0,
}
  claim every bytes, start in @crowded { appears_at(@all.bytes, bytes, start) }

pub fn Descriptions.new() -> Descriptions { Descriptions {} }

// No description is the beginning of another, so this needn't know where the one at `start` ends.
pub inline fn Descriptions.is_at(self, start: Size, description: Encoded) -> Bool {
  claim result == appears_at(@all.bytes, description.bytes, start)

  @all.bytes[start..].starts_with(description.bytes)
}

// Adds a description unless it's there already, and returns where it starts.
pub fn Descriptions.add(edit self, description: Encoded) -> Size {
  claim appears_at(@all.bytes, description.bytes, result)
    and appears_at(@all.bytes, old @all.bytes, 0)

  if @is_at(@latest, description) { return @latest }

  hash = hash_of(description.bytes)
  slot = find_slot(@slots, hash, start => @is_at(start, description))
  found = if slot is some(at) { @start_at(at) } else { @crowded.get(description.bytes) }
  if found is some(start) {
    @latest = start
    return start
  }

  @latest = @all.bytes.size
  if slot is some(at) {
    @slots[at] = slot_for(@latest, hash)
  } else {
    @crowded[description.bytes] = @latest
  }

  @all.extend(description)
  @count += 1
  if 4 * @count > 3 * @slots.size { @grow() }
  @latest
}

inline fn Descriptions.start_at(self, slot: Size) -> Size? {
  if @slots[slot] == 0 { none } else { start_in(@slots[slot]) }
}

fn Descriptions.grow(edit self) {
  claim @all == old @all

  size = 2 * @slots.size
  @slots.clear()
  @slots.grow_by(size, 0)
  @crowded.clear()
  var start: Size = 0
  while start < @all.bytes.size {
    end = @all.end_of(start)
    hash = hash_of(@all.bytes[start..end])
    if find_slot(@slots, hash, _ => false) is some(slot) {
      @slots[slot] = slot_for(start, hash)
    } else {
      @crowded.put(@all.bytes[start..end], start)
    }

    start = end
  }
}

inline fn tag_of(hash: u64) -> u8 { max(u8.wrap(hash), 1) }

inline fn slot_for(start: Size, hash: u64) -> u64 { (u64(start) << 8) | tag_of(hash) }

inline fn start_in(slot: u64) -> Size { Int(slot >> 8) }

// Returns the slot of the description that's wanted, or else the free slot where it belongs, or
// none if neither is nearby.
inline fn find_slot(slots: [u64], hash: u64, is_wanted: fn(Size) -> Bool) -> Size? {
  claim if result is some(slot) {
    slot < slots.size and (slots[slot] == 0 or is_wanted(start_in(slots[slot])))
  }

  var slot = Int(hash.mul_high(u64(slots.size)))
  for _ in 0..max_probes {
    if slots[slot] == 0 { return slot }
    if u8.wrap(slots[slot]) == tag_of(hash) and is_wanted(start_in(slots[slot])) { return slot }
    slot = (slot + 1) & (slots.size - 1)
  }

  none
}

fn hash_of(bytes: [u8]) -> u64 {
  var hash = u64(bytes.size)
  for at in 0..bytes.size by 8 {
    mixed = hash ^ bytes[at..].load_le64_padded()
    hash = (mixed *% 0x9e37_79b9_7f4a_7c15) ^ mixed.mul_high(0x9e37_79b9_7f4a_7c15)
  }

  hash
}
