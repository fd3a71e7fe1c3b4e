// A simulated heap, with a simple copying collector.

import ./spaces { Space }

// This leaves null and other small numbers outside the heap.
const first_address: u64 = 0x1000_0000

pub data HeapFull { needed_words: Int, free_words: Int }

HeapFull is Shown {
  fn text(self) -> Text {
    "the object needs {@needed_words} words, and the heap's capacity leaves {@free_words}"
  }
}

pub type BadAccess =
  | not_a_field(u64)
  // A reference field can only hold null or an object's address.
  | not_an_object(u64)

BadAccess is Shown {
  fn text(self) -> Text {
    match self {
      :not_a_field(address) => "no object has a field at 0x{address.hex(1)}"
      :not_an_object(address) => "no object starts at 0x{address.hex(1)}"
    }
  }
}

pub type CopyingHeap {
  // The most words that objects may take up. Each takes one more than it has fields.
  pub readonly capacity: Size,
  space: Space,
}

pub fn CopyingHeap.new(capacity: Size) -> CopyingHeap {
  CopyingHeap { capacity, space: Space { start: first_address } }
}

pub fn CopyingHeap.used_words(self) -> Size { @space.words.size }

pub fn CopyingHeap.has_object(self, address: u64) -> Bool { @space.has_object(address) }

// Returns the address of a new object, whose field i is at that address plus 8 * i. Its references
// come first, and every field starts as 0. If the heap is full, collect and try again.
pub fn CopyingHeap.allocate(edit self, references: Size = 0, numbers: Size = 0) -> u64
    fails HeapFull {
  claim fails == (old @used_words() + 1 + references + numbers > @capacity)
  claim if fails { identical(self, old self) }

  needed_words = 1 + references + numbers
  free_words = @capacity - @used_words()
  if needed_words > free_words { fail HeapFull { needed_words, free_words } }
  @space.add_object(references, numbers)
}

// Reads the field at an address.
pub fn CopyingHeap.load(self, address: u64) -> u64 fails BadAccess {
  index = @space.find_field(address) else fail :not_a_field(address)
  @space.words[index]
}

// Writes the field at an address. References are checked here, so that a collection can't meet a
// bad one when it's half done.
pub fn CopyingHeap.store(edit self, address: u64, word: u64) fails BadAccess {
  claim if fails { identical(self, old self) }

  index = @space.find_field(address) else fail :not_a_field(address)
  if @space.kinds[index] is :reference and word != 0 and not @has_object(word) {
    fail :not_an_object(word)
  }

  @space.words[index] = word
}
