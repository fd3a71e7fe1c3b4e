// A simulated heap, with a simple copying collector.

import ./roots { Root, Roots }
import ./spaces { Space }
import ./tables { Table }
import ./threads { Thread }
import ./unwinding
import ./walking { BadStack }

// This leaves null and other small numbers outside the heap.
const first_address: u64 = 0x1000_0000

pub data HeapFull { needed_words: Int, free_words: Int }

HeapFull is Shown {
  fn text(self) -> Text {
    "the object needs {@needed_words} words, and the heap's capacity leaves {@free_words}"
  }
}

pub type BadAccess =
  | not_a_field(u64)
  // A reference field can only hold null or an object's address.
  | not_an_object(u64)

BadAccess is Shown {
  fn text(self) -> Text {
    match self {
      :not_a_field(address) => "no object has a field at 0x{address.hex(1)}"
      :not_an_object(address) => "no object starts at 0x{address.hex(1)}"
    }
  }
}

// A root that should lead to an object, and doesn't.
pub type BadReference = in_thread(Root) | in_global(Size)

BadReference is Shown {
  fn text(self) -> Text {
    match self {
      :in_thread(root) =>
        "{root.place} of thread {root.thread} follows 0x{root.base.hex(1)}, which isn't an object"
      :in_global(index) => "global {index} isn't null or an object"
    }
  }
}

pub type CopyingHeap {
  // The most words that objects may take up. Each takes one more than it has fields.
  pub readonly capacity: Size,
  // References that are held outside any thread, such as a program's global variables.
  pub globals: List<u64> = [],
  space: Space,
  // The space that the last collection left, which is kept so that the next can reuse its memory.
  spare: Space = Space { start: 0 },
}

pub fn CopyingHeap.new(capacity: Size) -> CopyingHeap {
  CopyingHeap { capacity, space: Space { start: first_address } }
}

pub fn CopyingHeap.used_words(self) -> Size { @space.words.size }

pub fn CopyingHeap.has_object(self, address: u64) -> Bool { @space.has_object(address) }

// Returns the address of a new object, whose field i is at that address plus 8 * i. Its references
// come first, and every field starts as 0. If the heap is full, collect and try again.
pub fn CopyingHeap.allocate(edit self, references: Size = 0, numbers: Size = 0) -> u64
    fails HeapFull {
  claim fails == (old @used_words() + 1 + references + numbers > @capacity)
  claim if fails { identical(self, old self) }

  needed_words = 1 + references + numbers
  free_words = @capacity - @used_words()
  if needed_words > free_words { fail HeapFull { needed_words, free_words } }
  @space.add_object(references, numbers)
}

// Reads the field at an address.
pub fn CopyingHeap.load(self, address: u64) -> u64 fails BadAccess {
  index = @space.find_field(address) else fail :not_a_field(address)
  @space.words[index]
}

// Writes the field at an address. References are checked here, so that a collection can't meet a
// bad one when it's half done.
pub fn CopyingHeap.store(edit self, address: u64, word: u64) fails BadAccess {
  claim if fails { identical(self, old self) }

  index = @space.find_field(address) else fail :not_a_field(address)
  if @space.kinds[index] is :reference and word != 0 and not @has_object(word) {
    fail :not_an_object(word)
  }

  @space.words[index] = word
}

// Moves every object that the threads or the globals can reach, updates their roots, and frees the
// rest. Pass all the threads that use the heap, each stopped at a call.
pub fn CopyingHeap.collect(edit self, table: Table, edit threads: [Thread])
    fails BadStack | BadReference {
  tested claim if fails {
    identical(self, old self) and identical(threads, old threads)
  }

  tested claim if succeeds {
    every thread in old threads { unwinding.is_known(table, thread.stack) }
  }

  tested claim if walking.find_roots(table, old threads) returns found {
    roots.only_roots_differ(old threads, threads, found.list(old threads))
  }

  found = walking.find_roots(table, threads)
  @check_roots(threads, found)

  // No address is used twice, so a reference that a description left out is refused when it's next
  // used, and can't lead to some other object.
  @spare.restart_at(@space.address_of(@used_words()))
  found.update(edit threads, base => @space.copy_object(base, edit @spare))
  for edit global in @globals {
    if global != 0 { global = @space.copy_object(global, edit @spare) }
  }

  @space.copy_reachable(edit @spare)
  swap(edit @space, edit @spare)
}

fn CopyingHeap.check_roots(self, threads: [Thread], found: Roots) fails BadReference {
  var are_objects = true
  found.each_base(threads, base => { are_objects &= base == 0 or @has_object(base) })
  if not are_objects
      and found.list(threads).first_where(root => not @has_object(root.base)) is some(root) {
    fail :in_thread(root)
  }

  for index, global in @globals {
    if global != 0 and not @has_object(global) { fail :in_global(index) }
  }
}
