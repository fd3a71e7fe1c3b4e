// A run of simulated memory, filled with objects from its start.
//
// An object is a header word, which counts its fields, and then the fields. Its address is that of
// the word after its header.

import parallel
import ./bits { Bits }

pub const word_size = 8

// An object with up to this many fields is copied without a loop, along with whatever follows it.
const short_copy = 8

// The most words that are zeroed ahead of their use. They're still in the cache when it comes.
const max_zeroed = 2_048

pub data Space {
  // The address of the first word.
  start: u64,
  used: Size = 0,
  // Those past `used` are zeros, and there are at least `short_copy` of them if any word is used.
  words: List<u64> = [],
  // These say what each word is, so that any address can be checked in one step. A word that's in
  // neither is a number. They have room for `words.size`, so the bit at `used` is there, and clear.
  headers: Bits = Bits {},
  references: Bits = Bits {},
  // Most stores fill in the object that was just added, and those needn't read the bitmaps.
  newest: Object = Object {},
}

// `first` says which word is at its address.
pub data Object { address: u64 = 0, first: Size = 0, references: Size = 0, fields: Size = 0 }

pub inline fn Space.address_of(self, index: Size) -> u64 { @start + word_size * u64(index) }

// An address that's too low wraps around, and one that's out of line has its low bits rotated to
// the top, so both give more words than any space has.
inline fn words_between(start: u64, address: u64) -> u64 { (address -% start).rotate_right(3) }

// Returns which used word starts at an address, or `used` if none does.
inline fn Space.index_of(self, address: u64) -> Size {
  Int(min(words_between(@start, address), u64(@used)))
}

// Returns which word is the header of the object at an address. For null that's `used`.
pub inline fn Space.header_of(self, address: u64) -> Size { @index_of(address -% word_size) }

pub inline fn Space.has_object(self, address: u64) -> Bool { @headers.has(@header_of(address)) }

// Returns which word is at an address, if it's a field of some object.
pub inline fn Space.find_field(self, address: u64) -> Size? {
  index = @index_of(address)
  if index == @used or @headers.has(index) { none } else { index }
}

// Returns which of the object's fields is at an address.
pub inline fn Object.field_at(self, address: u64) -> Size? {
  field = words_between(@address, address)
  if field < u64(@fields) { Int(field) } else { none }
}

// Adds an object whose fields are all 0, and returns its address.
pub inline fn Space.add_object(edit self, references: Size, numbers: Size) -> u64 {
  claim @used == old @used + 1 + references + numbers

  header = @used
  @used += 1 + references + numbers
  if @used + short_copy > @words.size { @make_room() }
  @words[header] = u64(references + numbers)
  @headers.add(header)
  @references.add_range(header + 1, references)
  address = @address_of(header + 1)
  @newest = Object { address, first: header + 1, references, fields: references + numbers }
  address
}

fn Space.make_room(edit self) {
  @words.grow_to(@used + short_copy + min(@used, max_zeroed), 0)
  @headers.grow_to(@words.size)
  @references.grow_to(@words.size)
}

// Objects that have been copied out of a space. Their references still lead back to it.
pub data Copies {
  words: List<u64> = [],
  headers: Bits = Bits {},
  references: Bits = Bits {},
  // The most words that its memory has held in earlier collections.
  most_words: Size = 0,
}

// Returns empty pieces for the next collection to pop, so that each gets the same turn again.
pub fn emptied(take pieces: List<Copies>) -> List<Copies> {
  // Otherwise a large object could leave its size behind in every piece that it had been in.
  pieces.retain(piece => 2 * piece.words.size >= piece.most_words)
  for edit piece in pieces {
    piece.most_words = max(piece.most_words, piece.words.size)
    piece.words.clear()
    piece.headers.clear()
    piece.references.clear()
  }

  pieces.reverse()
  pieces
}

// Copies the objects with these headers to the end of `copies`.
pub fn Space.copy_objects(self, headers: [Size], edit copies: Copies) {
  // This short loop also fetches the objects, many at a time.
  total = headers.sum(header => 1 + Int(@words[header]))
  copies.words.reserve(total + short_copy)
  copies.headers.grow_to(copies.words.size + total)
  copies.references.grow_to(copies.words.size + total)
  for header in headers {
    (at, size) = (copies.words.size, 1 + Int(@words[header]))
    if size <= 1 + short_copy {
      copies.words.extend(@words[header..header + 1 + short_copy])
      copies.words.truncate(at + size)
    } else {
      copies.words.extend(@words[header..header + size])
    }

    copies.headers.add(at)
    copies.references.add_from(at, size, @references, header)
  }
}

// Replaces every object by the copies, at the addresses that follow this space's. `new_address`
// says where the object at an old address is now, and has to leave null alone.
pub inline fn Space.replace_objects(edit self, pieces: [Copies], new_address: pure fn(u64) -> u64) {
  var bounds: List<Int> = [0]
  for i, piece in pieces { bounds.push(bounds[i] + piece.words.size) }

  @newest = Object {}
  @start = @address_of(@used)
  @used = bounds[pieces.size]
  @words.truncate(@used)
  if pieces.size == 1 {
    pieces[0].move_to(edit @words, new_address)
  } else {
    parallel.parts(
      edit @words,
      bounds,
      (i, edit words) => pieces[i].move_to(edit words, new_address),
    )
  }

  @headers.clear()
  @references.clear()
  @make_room()
  for i, piece in pieces {
    @headers.add_from(bounds[i], piece.words.size, piece.headers, 0)
    @references.add_from(bounds[i], piece.words.size, piece.references, 0)
  }
}

inline fn Copies.move_to(self, edit words: [u64], new_address: fn(u64) -> u64) {
  // Each block is still in the cache when its references are updated.
  for from in 0..words.size by 512 {
    to = min(from + 512, words.size)
    words[from..to].copy_from(@words[from..to])
    var ones = @references.ones(from, to)
    while ones.next() is some(index) { words[index] = new_address(words[index]) }
  }
}
