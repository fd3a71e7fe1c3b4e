// A run of simulated memory, filled with objects from its start.
//
// An object is a header word, which counts its fields, and then the fields. Its address is that of
// the word after its header.

part copying, proofs/spaces, proofs/copying, proofs/moving

import parallel
import ./bits { Bits }
import ./frames
import ./moves { Moves }

pub const word_size = 8

// An object with up to this many fields is copied without a loop, along with whatever follows it.
const short_copy = 8

// The most words that are zeroed ahead of their use. They're still in the cache when it comes.
const max_zeroed = 2_048

pub data Space {
  // The address of the first word.
  start: u64,
  used: Size = 0,
  words: List<u64> = [],
  // These say what each word is, so that any address can be checked in one step. A word that's in
  // neither is a number.
  headers: Bits = Bits {},
  references: Bits = Bits {},
  // Most stores fill in the object that was just added, and those needn't read the bitmaps.
  newest: Object = Object {},
}

pub spec fn Space.is_valid(self) -> Bool {
  @has_addresses()
    and @has_room()
    and @ends_in_zeros()
    and @is_made_of_objects()
    and @refers_to_objects()
    and @knows_newest()
}

spec fn Space.has_addresses(self) -> Bool {
  @start % word_size == 0 and @start + word_size * @used <= u64.max_value()
}

// A short object can be copied along with what follows it, and the bit at `used` can be read.
spec fn Space.has_room(self) -> Bool {
  (@used == 0 or @used + short_copy <= @words.size)
    and @headers.has_room_for(@words.size)
    and @references.has_room_for(@words.size)
}

// So a new object needn't be cleared.
spec fn Space.ends_in_zeros(self) -> Bool {
  opaque
  (every index, word in @words { index < @used or word == 0 }) and every index: Int {
    index < @used or not (@headers.contains(index) or @references.contains(index))
  }
}

// Each header is followed by as many fields as it says, and then by another header or the end.
spec fn Space.is_made_of_objects(self) -> Bool {
  opaque
  (@used == 0 or @headers.contains(0)) and every header in 0..@used {
    end = header + 1 + @word(header)
    if @headers.contains(header) {
      not @references.contains(header)
        and (end == @used or (end < @used and @headers.contains(end)))
        and every index in header + 1..end { not @headers.contains(index) }
    }
  }
}

spec fn Space.refers_to_objects(self) -> Bool {
  opaque
  every index in 0..@used {
    not @references.contains(index) or @is_reference(@word(index))
  }
}

spec fn Space.knows_newest(self) -> Bool {
  opaque
  Object { address, first, references, fields } = @newest
  fields == 0
    or (address == @start + word_size * first
      and first + fields <= @used
      and every index in first..first + fields {
        not @headers.contains(index) and @references.contains(index) == (index < first + references)
      })
}

pub spec fn Space.word(self, index: Int) -> u64 { @words.get(index) else 0 }

// Which used word starts at an address, or `used` if none does.
pub spec fn Space.index_for(self, address: Int) -> Int {
  offset = address - @start
  if 0 <= offset < word_size * @used and offset % word_size == 0 {
    offset / word_size
  } else {
    @used
  }
}

pub spec fn Space.header_for(self, address: u64) -> Int { @index_for(address - word_size) }

pub spec fn Space.is_object(self, address: u64) -> Bool {
  @header_for(address) < @used and @headers.contains(@header_for(address))
}

// Objects are never at odd addresses, so a reference can hold the small integer n as 2n + 1.
pub spec fn is_small_integer(word: u64) -> Bool { word % 2 == 1 }

// Whether a word is null or a small integer.
pub spec fn leads_nowhere(word: u64) -> Bool { word == 0 or is_small_integer(word) }

pub spec fn Space.is_reference(self, word: u64) -> Bool { leads_nowhere(word) or @is_object(word) }

pub spec data Field { is_reference: Bool, word: u64 }

// What a program finds at an address.
pub spec fn Space.field(self, address: Int) -> Field? {
  index = @index_for(address)
  if index == @used or @headers.contains(index) { return none }
  Field { is_reference: @references.contains(index), word: @word(index) }
}

pub spec fn Space.field_count(self, object: u64) -> Int? {
  if @is_object(object) { Int(@word(@header_for(object))) } else { none }
}

// Whether an address is an object's or a field's.
pub spec fn Space.is_in_use(self, address: u64) -> Bool {
  @is_object(address) or @field(address) is not none
}

// Whether the space has left an address behind. Its own first word is a header.
pub spec fn Space.is_retired(self, address: u64) -> Bool { address <= @start }

// `first` says which word is at its address.
pub data Object { address: u64 = 0, first: Size = 0, references: Size = 0, fields: Size = 0 }

pub fn Space.new(start: u64) -> Space {
  require start % word_size == 0
  claim result.is_valid() and result.used == 0

  space = Space { start }
  space
}

pub inline fn Space.address_of(self, index: Size) -> u64 { @start + word_size * u64(index) }

// An address that's too low wraps around, and one that's out of line has its low bits rotated to
// the top, so both give more words than any space has.
inline fn words_between(start: u64, address: u64) -> u64 {
  claim if (address -% start) % 8 == 0 {
    result == (address -% start) / 8
  } else {
    result >= 1 << 61
  } by bits

  (address -% start).rotate_right(3)
}

// Returns which used word starts at an address, or `used` if none does.
inline fn Space.index_of(self, address: u64) -> Size {
  claim if @has_addresses() { result == @index_for(address) }

  Int(min(words_between(@start, address), u64(@used)))
}

// Returns which word is the header of the object at an address. For null or a small integer that's
// `used`.
pub inline fn Space.header_of(self, address: u64) -> Size {
  claim if @has_addresses() { result == @header_for(address) }

  @index_of(address -% word_size)
}

pub inline fn has_integer_mark(word: u64) -> Bool {
  claim result == is_small_integer(word)

  word & 1 == 1
}

// Whether a reference that holds this word has to lead to an object.
pub inline fn needs_object(word: u64) -> Bool {
  claim result == not leads_nowhere(word)

  (word != 0) & (not has_integer_mark(word))
}

internal inline fn Space.has_object(self, address: u64) -> Bool {
  proved require @is_valid()
  claim result == @is_object(address)

  @headers.has(@header_of(address))
}

// Returns which word is at an address, if it's a field of some object.
pub inline fn Space.find_field(self, address: u64) -> Size? {
  index = @index_of(address)
  if index == @used or @headers.has(index) { none } else { index }
}

// Returns which of the object's fields is at an address.
inline fn Object.field_at(self, address: u64) -> Size? {
  field = words_between(@address, address)
  if field < u64(@fields) { Int(field) } else { none }
}

// Returns which word is at an address and whether it's a reference, if it's a field of some object.
internal inline fn Space.find_field_to_store(self, address: u64) -> (Size, Bool)? {
  proved require @is_valid()
  claim if @field(address) is some(field) {
    result is some(found) and found.0 == @index_for(address) and found.1 == field.is_reference
  } else {
    result is none
  }

  if @newest.field_at(address) is some(field) {
    return (@newest.first + field, field < @newest.references)
  }

  index = try @find_field(address)
  (index, @references.has(index))
}

internal inline fn Space.set_field(edit self, index: Size, word: u64) {
  proved require @is_valid() and index < @used and not @headers.contains(index)
  proved require not @references.contains(index) or @is_reference(word)
  claim @is_valid() and self == Space { ..old self, words: (old @words).with_item_at(index, word) }

  @words[index] = word
}

// Adds an object whose fields are all 0, and returns its address.
internal inline fn Space.add_object(edit self, references: Size, numbers: Size) -> u64 {
  proved require @is_valid()
  claim @used == old @used + 1 + references + numbers
    and @is_valid()
    and @has_added(old self, result, references, numbers)

  header = @used
  @used += 1 + references + numbers

  // This panics if the addresses have run out.
  _ = @address_of(@used)
  if @used + short_copy > @words.size { @make_room() }
  @words[header] = u64(references + numbers)
  @headers.add(header)
  @references.add_range(header + 1, references)
  address = @address_of(header + 1)
  @newest = Object { address, first: header + 1, references, fields: references + numbers }
  proof adding_an_object(old self, self, references, numbers)
  address
}

// Whether a space has a new object of zeros, and all that it had before.
pub spec fn Space.has_added(
  self,
  before: Space,
  object: u64,
  references: Int,
  numbers: Int,
) -> Bool {
  opaque
  not before.is_object(object)
    and @field_count(object) == references + numbers
    and (every i in 0..references + numbers {
      @field(object + word_size * i) == Field { is_reference: i < references, word: 0 }
    })
    and every address: u64 {
      (address == object or @field_count(address) == before.field_count(address))
        and (object <= address or @field(address) == before.field(address))
        and (address < object or before.field(address) is none)
    }
}

fn Space.make_room(edit self) {
  claim @start == old @start
    and @used == old @used
    and @newest == old @newest
    and @used + short_copy <= @words.size
    and @has_room()
  claim old @words.size <= @words.size
    and every index, word in @words { word == (old self).word(index) }
  claim every index: Int {
    @headers.contains(index) == (old self).headers.contains(index)
  }

  claim every index: Int {
    @references.contains(index) == (old self).references.contains(index)
  }

  @words.grow_to(@used + short_copy + min(@used, max_zeroed), 0)
  @headers.grow_to(@words.size)
  @references.grow_to(@words.size)
}

// Whether the objects in `moved` are at their new addresses, with the same contents, and refer only
// to each other, and there are no others. It leads from old addresses to new ones, and from null to
// null. It has no small integers, which stay as they are.
pub spec fn Space.has_moved(self, before: Space, moved: SpecMap<u64, u64>) -> Bool {
  opaque
  moved.get(0) == 0
    and (every from, to in moved { from == 0 or @has_copy_of(before, from, to, moved) })
    and (every a, new_a in moved {
      every b, new_b in moved { a == b or new_a != new_b }
    })
    and (every address: u64 {
      not @is_object(address) or any _, to in moved { to == address }
    })
    and every address: u64 { not (@is_object(address) and before.is_object(address)) }
}

// What a reference holds once the objects in `moved` have moved.
pub spec fn after_moving(word: u64, moved: SpecMap<u64, u64>) -> u64? {
  if is_small_integer(word) { word } else { moved.get(word) }
}

// Whether a set of addresses has all the objects that its own refer to.
pub spec fn Space.is_closed(self, live: SpecSet<u64>) -> Bool {
  opaque
  every object: u64 {
    every i in 0..(@field_count(object) else 0) {
      if live.has(object) and @field(object + word_size * i) is some(field) and field.is_reference {
        leads_nowhere(field.word) or live.has(field.word)
      }
    }
  }
}

spec fn Space.has_copy_of(
  self,
  before: Space,
  from: u64,
  to: u64,
  moved: SpecMap<u64, u64>,
) -> Bool {
  count = before.field_count(from) else return false
  @field_count(to) == count and every i in 0..count {
    is_copy(before.field(from + word_size * i), @field(to + word_size * i), moved)
  }
}

spec fn is_copy(before: Field?, after: Field?, moved: SpecMap<u64, u64>) -> Bool {
  before is some(was)
    and after is some(now)
    and now.is_reference == was.is_reference
    and if was.is_reference {
      after_moving(was.word, moved) == now.word
    } else {
      now.word == was.word
    }
}
