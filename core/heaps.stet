// A simulated heap, with a simple copying collector.

import ./moves { Moves }
import ./roots { Relocation }
import ./rules
import ./scanning { Root, Scan }
import ./spaces { Copies, Field, Space }
import ./tables { Table }
import ./threads { Thread }
import ./tracing { Reached }
import ./stacks
import ./walking { BadStack }

// This leaves null and other small numbers outside the heap.
const first_address: u64 = 0x1000_0000

pub data HeapFull { needed_words: Int, free_words: Int }

HeapFull is Shown {
  fn text(self) -> Text {
    "the object needs {@needed_words} words, and the heap's capacity leaves {@free_words}"
  }
}

pub type BadAccess =
  | not_a_field(u64)
  // A reference field can only hold null or an object's address.
  | not_an_object(u64)

BadAccess is Shown {
  fn text(self) -> Text {
    match self {
      :not_a_field(address) => "no object has a field at 0x{address.hex(1)}"
      :not_an_object(address) => "no object starts at 0x{address.hex(1)}"
    }
  }
}

// A root that should lead to an object, and doesn't.
pub type BadReference = in_thread(Root) | in_global(Size)

BadReference is Shown {
  fn text(self) -> Text {
    match self {
      :in_thread(root) =>
        "{root.place} of thread {root.thread} follows 0x{root.base.hex(1)}, which isn't an object"
      :in_global(index) => "global {index} isn't null or an object"
    }
  }
}

pub type CopyingHeap {
  // The most words that objects may take up. Each takes one more than it has fields.
  pub readonly capacity: Size,
  // References that are held outside any thread, such as a program's global variables.
  pub globals: List<u64> = [],
  space: Space,
  // The last collection's pieces. New ones would leave their memory scattered among the cores.
  spare: List<Copies> = [],
}
  claim @space.is_valid()

pub fn CopyingHeap.new(capacity: Size) -> CopyingHeap {
  CopyingHeap { capacity, space: Space.new(first_address) }
}

pub fn CopyingHeap.used_words(self) -> Size { @space.used }

pub fn CopyingHeap.has_object(self, address: u64) -> Bool {
  claim result == @space.is_object(address)

  @space.has_object(address)
}

// Returns the address of a new object, whose field i is at that address plus 8 * i. Its references
// come first, and every field starts as 0. If the heap is full, collect and try again.
pub inline fn CopyingHeap.allocate(edit self, references: Size = 0, numbers: Size = 0) -> u64
    fails HeapFull {
  claim fails == (old @used_words() + 1 + references + numbers > @capacity)
  claim if fails { identical(self, old self) }
  claim if succeeds { @space.has_added(old @space, result, references, numbers) }

  needed_words = 1 + references + numbers
  free_words = @capacity - @used_words()
  if needed_words > free_words { fail HeapFull { needed_words, free_words } }
  @space.add_object(references, numbers)
}

// Reads the field at an address.
pub inline fn CopyingHeap.load(self, address: u64) -> u64 fails BadAccess {
  claim if @space.field(address) is some(field) { succeeds and result == field.word } else { fails }

  index = @space.find_field(address) else fail :not_a_field(address)
  @space.words[index]
}

// Writes the field at an address. References are checked here, so that a collection can't meet a
// bad one when it's half done.
pub inline fn CopyingHeap.store(edit self, address: u64, word: u64) fails BadAccess {
  spec before = old @space
  claim if fails { identical(self, old self) }
  claim succeeds
    == (before.field(address) is some(field)
      and (not field.is_reference or before.is_reference(word)))
  claim if succeeds and before.field(address) is some(field) {
    @space.field(address) == Field { ..field, word }
  }

  claim every other: u64 {
    (other == address or @space.field(other) == before.field(other))
      and @space.field_count(other) == before.field_count(other)
  }

  (index, is_reference) = @space.find_field_to_store(address) else fail :not_a_field(address)
  if is_reference and word != 0 and not @has_object(word) { fail :not_an_object(word) }
  @space.set_field(index, word)
}

// Moves every object that the threads or the globals can reach, updates their roots, and frees the
// rest. Pass all the threads that use the heap, each stopped at a call.
pub fn CopyingHeap.collect(edit self, table: Table, edit threads: [Thread])
    fails BadStack | BadReference {
  claim if fails {
    identical(self, old self) and identical(threads, old threads)
  }

  claim succeeds or fails BadReference or not rules.are_sound(table, old threads)
  claim if succeeds {
    every thread in old threads { stacks.is_known(table, thread.stack) }
  }

  tested claim if Scan.new(table, old threads) returns found {
    rules.only_roots_differ(old threads, threads, found.list(old threads))
  }

  found = Scan.new(table, threads)
  proof scanning.sound_threads_are_known(table, threads)
  var reached = Reached.from_roots(@space, threads, found)
  for global in @globals { reached.add_root(@space, global) }
  if not reached.are_objects(@space) { fail @first_bad_reference(found.list(threads)) }

  pieces = reached.copy_all(@space, replace(edit @spare, []))
  moves = Moves.new(@space, reached, pieces)

  // No address is used twice, so a reference that a description left out is refused when it's next
  // used, and can't lead to some other object.
  @space.replace_objects(pieces, moves)
  spec bases = found.entries(threads).map(entry => entry.base)
  spec plan = Relocation { from: bases, to: bases.map(base => moves.address_for(base)) }
  proof scanning.roots_are_distinct(found, table, threads)
  proof scanning.a_plan_can_be_followed(found, plan, threads)
  found.update(edit threads, moves, proof_only(plan))
  for edit global in @globals { global = moves.new_address(global) }
  @spare = spaces.emptied(pieces)
}

fn CopyingHeap.first_bad_reference(self, found: [Root]) -> BadReference {
  if found.first_where(root => not @has_object(root.base)) is some(root) { return :in_thread(root) }
  index = @globals.find_where(global => global != 0 and not @has_object(global))
  :in_global(index else panic("some root isn't an object"))
}
