// A simulated heap, with a simple copying collector.

part proofs/heaps

import ./moves { Moves }
import ./roots { Relocation }
import ./rules
import ./scanning { Entry, Root, Scan }
import ./spaces { Copies, Field, Space }
import ./tables { Table }
import ./threads { Thread }
import ./tracing { Reached }
import ./stacks { Mention }
import ./walking { BadStack }

// This leaves null and other small numbers outside the heap.
const first_address: u64 = 0x1000_0000

pub data HeapFull { needed_words: Int, free_words: Int }

HeapFull is Shown {
  fn text(self) -> Text {
    "the object needs {@needed_words} words, and the heap's capacity leaves {@free_words}"
  }
}

pub type BadAccess =
  | not_a_field(u64)
  // A reference field can only hold null, a small integer or an object's address.
  | not_an_object(u64)

BadAccess is Shown {
  fn text(self) -> Text {
    match self {
      :not_a_field(address) => "no object has a field at 0x{address.hex(1)}"
      :not_an_object(address) => "no object starts at 0x{address.hex(1)}"
    }
  }
}

// A root that should lead to an object, and doesn't.
pub type BadReference = in_thread(Root) | in_global(Size)

BadReference is Shown {
  fn text(self) -> Text {
    match self {
      :in_thread(root) =>
        "{root.place} of thread {root.thread} follows 0x{root.base.hex(1)}, which isn't an object"
      :in_global(index) => "global {index} isn't null or an object"
    }
  }
}

pub type CopyingHeap {
  // The most words that objects may take up. Each takes one more than it has fields.
  pub readonly capacity: Size,
  // References that are held outside any thread, such as a program's global variables.
  pub globals: List<u64> = [],
  space: Space,
  // The last collection's pieces. New ones would leave their memory scattered among the cores.
  spare: List<Copies> = [],
}
  claim @space.is_valid() and @space.used <= @capacity
  claim every piece in @spare { piece.is_blank() }
  claim every pub method { @capacity == old @capacity }

  // A stale address never leads to an object or a field again, however many calls follow.
  claim every address: u64 {
    if @space.is_retired(address) { not @space.is_in_use(address) }
  }
  claim every pub method {
    every address: u64 {
      if (old @space).is_retired(address) { @space.is_retired(address) }
    }
  }

pub fn CopyingHeap.new(capacity: Size) -> CopyingHeap {
  claim result.capacity == capacity and result.used_words() == 0 and result.globals.is_empty()
  claim every address: u64 { not result.has_object(address) }

  CopyingHeap { capacity, space: Space.new(first_address) }
}

pub fn CopyingHeap.used_words(self) -> Size { @space.used }

pub fn CopyingHeap.has_object(self, address: u64) -> Bool {
  claim result == @space.is_object(address)
  claim address % 2 == 0 or not result
  claim never panics

  @space.has_object(address)
}

// Returns the address of a new object, whose field i is at that address plus 8 * i. Its references
// come first, and every field starts as 0. If the heap is full, collect and try again.
pub inline fn CopyingHeap.allocate(edit self, references: Size = 0, numbers: Size = 0) -> u64
    fails HeapFull {
  claim fails == (old @used_words() + 1 + references + numbers > @capacity)
  claim if fails { identical(self, old self) }
  claim if succeeds { @space.has_added(old @space, result, references, numbers) }
  claim if succeeds {
    @used_words() == old @used_words() + 1 + references + numbers
  }

  claim @globals == old @globals

  needed_words = 1 + references + numbers
  free_words = @capacity - @used_words()
  if needed_words > free_words { fail HeapFull { needed_words, free_words } }
  @space.add_object(references, numbers)
}

// Reads the field at an address.
pub inline fn CopyingHeap.load(self, address: u64) -> u64 fails BadAccess {
  claim if @space.field(address) is some(field) { succeeds and result == field.word } else { fails }
  claim never panics

  index = @space.find_field(address) else fail :not_a_field(address)
  @space.words[index]
}

// Writes the field at an address. References are checked here, so that a collection can't meet a
// bad one when it's half done.
pub inline fn CopyingHeap.store(edit self, address: u64, word: u64) fails BadAccess {
  spec before = old @space
  claim if fails { identical(self, old self) }
  claim succeeds
    == (before.field(address) is some(field)
      and (not field.is_reference or before.is_reference(word)))
  claim if succeeds and before.field(address) is some(field) {
    @space.field(address) == Field { ..field, word }
  }

  claim every other: u64 {
    (other == address or @space.field(other) == before.field(other))
      and @space.field_count(other) == before.field_count(other)
  }

  claim @globals == old @globals
  claim never panics

  (index, is_reference) = @space.find_field_to_store(address) else fail :not_a_field(address)
  if is_reference and @is_bad_reference(word) { fail :not_an_object(word) }
  @space.set_field(index, word)
}

// Moves every object that the threads or the globals can reach, updates their roots, and frees the
// rest. Pass all the threads that use the heap, each stopped at a call.
pub fn CopyingHeap.collect(edit self, table: Table, edit threads: [Thread])
    fails BadStack | BadReference {
  // The rules are NOTES.md's. A refusal changes nothing (rule 6).
  claim if fails {
    identical(self, old self) and identical(threads, old threads)
  }

  // It refuses only what it has to, or refusing everything would meet all the other claims.
  claim succeeds == (old self).can_collect(table, old threads)

  // An unknown return address always stops it (rule 6). `can_collect` should imply that, but by way
  // of the long definition of a sound stack. This doesn't use that, so it would show a slip there.
  claim if succeeds {
    every thread in old threads { stacks.is_known(table, thread.stack) }
  }

  // No plain number changes (rule 4).
  claim if succeeds { rules.keep_their_numbers(table, old threads, threads) }

  // Each derived pointer keeps its distance from its base (rule 3).
  claim if succeeds { rules.keep_their_distances(table, old threads, threads) }

  // No small integer changes, in a thread or in a global (rule 8).
  claim if succeeds { rules.keep_their_integers(table, old threads, threads) }
  claim every i, global in old @globals { global % 2 == 0 or @globals.get(i) == global }

  // All that can be reached survives, and nothing else does (rule 2). Each root ends up with its
  // object, which it wouldn't if it were updated twice (rule 5).
  claim if succeeds { @has_kept_all(old self, table, old threads, threads) }

  // The old addresses are retired, and the type's claims keep them so for ever (rule 9).
  claim every address: u64 {
    if succeeds and (old @space).is_in_use(address) { @space.is_retired(address) }
  }

  found = Scan.new(table, threads)
  proof scanning.sound_threads_are_known(table, threads)
  var reached = @reach_roots(threads, found)
  proof when_roots_are_objects(self, found, table, threads)
  if not reached.are_objects(@space) { fail @first_bad_reference(found.list(threads)) }

  spec from_roots = reached
  pieces = reached.copy_all(@space, replace(edit @spare, []))
  moves = Moves.new(@space, reached, pieces)
  spec sources = spaces.sources_in(pieces, pieces.size)
  spec bases = found.entries(threads).map(entry => entry.base)
  spec plan = Relocation { from: bases, to: bases.map(base => moves.address_for(base)) }
  proof {
    tracing.what_was_copied(reached, @space, pieces)
    scanning.a_scan_can_update(found, table, threads)
    scanning.a_plan_can_be_followed(found, plan, threads)
  }

  @move_everything(edit threads, found, pieces, moves, proof_only(plan))
  proof {
    spaces.everything_has_moved(old @space, @space, sources, moves)
    no_garbage_is_kept(old self, found, table, old threads, from_roots, reached, sources, moves)
    a_collection_is_right(
      old self,
      self,
      found,
      table,
      old threads,
      threads,
      sources,
      moves,
      plan.to,
    )
  }
}

// Makes every change that a caller can see. All that could fail or panic has to come before this,
// so that a collection is never left half done.
inline fn CopyingHeap.move_everything(
  edit self,
  edit threads: [Thread],
  found: Scan,
  take pieces: List<Copies>,
  moves: Moves,
  plan: ProofOnly<Relocation>,
) {
  spec sources = spaces.sources_in(old pieces, old pieces.size)
  proved require @space.can_move(sources, moves) and @space.has_room_to_move(sources.size)
  proved require every piece in pieces { piece.mirror(@space) }
  proved require plan.is_kept_by(moves) and found.can_follow(plan, threads)
  claim never panics
  claim @space.is_image_of(old @space, sources, moves)
    and found.has_updated(old threads, threads, plan.to, 0)
  claim @globals == (old @globals).map(global => moves.address_for(global))

  // No address is used twice, so a reference that a description left out is refused when it's next
  // used, and can't lead to some other object.
  @space.replace_objects(pieces, moves)
  found.update(edit threads, moves, plan)
  move_globals(edit @globals, moves)
  @spare = spaces.emptied(pieces)
  proof spaces.everything_has_moved(old @space, @space, sources, moves)
}

// Whether the stacks are sound, and each root and global is null, a small integer or an object.
pub spec fn CopyingHeap.can_collect(self, table: Table, threads: [Thread]) -> Bool {
  rules.are_sound(table, threads)
    and rules.all_refer_into(@space, table, threads)
    and every global in @globals { @space.is_reference(global) }
}

// Whether some of the objects have moved with their contents, and every root and global has
// followed one of those. They refer only to each other, so they include all that can be reached.
// They're also the only objects left, and none of them is garbage.
pub spec fn CopyingHeap.has_kept_all(
  self,
  before: CopyingHeap,
  table: Table,
  old_threads: [Thread],
  threads: [Thread],
) -> Bool {
  any moved: SpecMap<u64, u64> { @has_followed(before, table, old_threads, threads, moved) }
}

spec fn CopyingHeap.has_followed(
  self,
  before: CopyingHeap,
  table: Table,
  old_threads: [Thread],
  threads: [Thread],
  moved: SpecMap<u64, u64>,
) -> Bool {
  opaque
  @space.has_moved(before.space, moved)
    and rules.follow_their_objects(table, old_threads, threads, moved)
    and @globals.size == before.globals.size
    and (every i, global in before.globals { spaces.after_moving(global, moved) == @globals[i] })
    and before.can_reach_all(moved, table, old_threads)
}

// An object can be reached if it's in every set that has all the objects that the roots, the
// globals and its own members refer to.
spec fn CopyingHeap.can_reach_all(
  self,
  moved: SpecMap<u64, u64>,
  table: Table,
  threads: [Thread],
) -> Bool {
  opaque
  every live: SpecSet<u64> {
    if rules.all_are_in(live, table, threads)
        and (every global in @globals { spaces.leads_nowhere(global) or live.has(global) })
        and @space.is_closed(live) {
      every from, _ in moved { from == 0 or live.has(from) }
    }
  }
}

inline fn CopyingHeap.reach_roots(self, threads: [Thread], found: Scan) -> Reached {
  spec all = found.entries(threads)
  proved require found.is_laid_out(threads)
  claim result.is_valid(@space.used) and has_reached(result, @space, all, @globals)

  var reached = Reached.from_roots(@space, threads, found)
  for global in @globals { reached.add_root(@space, global) }

  reached
}

inline fn move_globals(edit globals: [u64], moves: Moves) {
  claim every i, global in globals { global == moves.address_for((old globals)[i]) }

  for edit global in globals { global = moves.new_address(global) }
}

inline fn CopyingHeap.is_bad_reference(self, word: u64) -> Bool {
  claim result == not @space.is_reference(word)

  spaces.needs_object(word) and not @has_object(word)
}

fn CopyingHeap.first_bad_reference(self, found: [Root]) -> BadReference {
  if found.first_where(root => @is_bad_reference(root.base)) is some(root) {
    return :in_thread(root)
  }

  index = @globals.find_where(global => @is_bad_reference(global))
  :in_global(index else panic("some root isn't an object"))
}
