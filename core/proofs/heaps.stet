// Puts the proofs of the scan, the trace and the copies together, for a whole collection.

part of heaps

spec fn are_references(space: Space, entries: [Entry], globals: [u64]) -> Bool {
  (every entry in entries { space.is_reference(entry.base) })
    and every global in globals { space.is_reference(global) }
}

spec fn has_reached(reached: Reached, space: Space, entries: [Entry], globals: [u64]) -> Bool {
  reached.is_clean(space) == are_references(space, entries, globals)
    and (every entry in entries { reached.reaches(space, entry.base) })
    and (every header in reached.headers {
      (any entry in entries { header == space.header_for(entry.base) })
        or any global in globals { header == space.header_for(global) }
    })
    and every global in globals { reached.reaches(space, global) }
}

proof fn when_roots_are_objects(heap: CopyingHeap, scan: Scan, table: Table, threads: [Thread]) {
  spec all = scan.entries(threads)

  require scan.is_of(table, threads)

  claim heap.can_collect(table, threads) == are_references(heap.space, all, heap.globals)

  if rules.all_refer_into(heap.space, table, threads) {
    prove every n, entry in all { heap.space.is_reference(entry.base) } by {
      scanning.an_entry_has_a_mention(scan, table, threads, n)
    }
  }

  if every entry in all { heap.space.is_reference(entry.base) } {
    prove every t, thread in threads {
      every mention in rules.mentions(table, thread) {
        heap.space.is_reference(thread.view().word(mention.base))
      }
    } by {
      scanning.a_mention_has_an_entry(scan, table, threads, t, mention)
    }
  }
}

spec fn CopyingHeap.keeps_roots(self, entries: [Entry], sources: [Int]) -> Bool {
  opaque
  (every entry in entries { @space.keeps(sources, entry.base) })
    and every global in @globals { @space.keeps(sources, global) }
}

proof fn the_roots_are_live(
  heap: CopyingHeap,
  scan: Scan,
  table: Table,
  threads: [Thread],
  reached: Reached,
  live: SpecSet<u64>,
) {
  spec (space, all) = (heap.space, scan.entries(threads))

  require scan.is_of(table, threads),
    has_reached(reached, space, all, heap.globals),
    reached.is_clean(space)
  require rules.all_are_in(live, table, threads), space.is_closed(live)
  require every global in heap.globals { spaces.leads_nowhere(global) or live.has(global) }

  claim reached.is_inside(space, live)

  prove every n, entry in all { space.is_live(live, space.header_for(entry.base)) } by {
    scanning.an_entry_has_a_mention(scan, table, threads, n)
  }
}

proof fn no_garbage_is_kept(
  heap: CopyingHeap,
  scan: Scan,
  table: Table,
  threads: [Thread],
  first: Reached,
  last: Reached,
  sources: [Int],
  moves: Moves,
) {
  spec moved = heap.space.forwarding(sources, moves, sources.size)

  require scan.is_of(table, threads),
    has_reached(first, heap.space, scan.entries(threads), heap.globals)
  require first.is_clean(heap.space), last.extends(first, heap.space)
  require heap.space.headers_among(sources) == last.headers
  require every from, _ in moved {
    heap.space.keeps(sources, from) and not spaces.is_small_integer(from)
  }

  claim heap.can_reach_all(moved, table, threads)

  prove every live: SpecSet<u64> {
    if rules.all_are_in(live, table, threads)
        and (every global in heap.globals { spaces.leads_nowhere(global) or live.has(global) })
        and heap.space.is_closed(live) {
      every from, _ in moved { from == 0 or live.has(from) }
    }
  } by {
    // Such a set has all that the trace started from, and each step of it stays inside the set.
    the_roots_are_live(heap, scan, table, threads, first, live)

    // So it has every object that was copied.
    tracing.what_is_kept_is_live(first, last, heap.space, sources, live)
  }
}

proof fn following_keeps_distances(
  table: Table,
  before: [Thread],
  after: [Thread],
  moved: SpecMap<u64, u64>,
) {
  require rules.follow_their_objects(table, before, after, moved)
  claim rules.keep_their_distances(table, before, after)

  prove every t, thread in before {
    every mention in rules.mentions(table, thread) {
      rules.distance(after[t], mention) == rules.distance(thread, mention)
    }
  } by {
    stacks.bases_are_references(stacks.at_top(thread.view()), table, thread.view())
    prove rules.mentions(table, thread).has(Mention { position: mention.base, base: mention.base })
  }
}

proof fn a_collection_is_right(
  before: CopyingHeap,
  after: CopyingHeap,
  scan: Scan,
  table: Table,
  old_threads: [Thread],
  threads: [Thread],
  sources: [Int],
  moves: Moves,
  new_bases: [u64],
) {
  spec all = scan.entries(old_threads)
  spec moved = before.space.forwarding(sources, moves, sources.size)

  require scan.is_of(table, old_threads),
    scan.has_updated(old_threads, threads, new_bases, 0),
    before.keeps_roots(all, sources)
  require new_bases.size == all.size,
    every n, entry in all { new_bases[n] == moves.address_for(entry.base) }
  require after.space.has_moved(before.space, moved), moves.address_for(0) == 0
  require before.can_reach_all(moved, table, old_threads)
  require every address: u64 {
    not before.space.keeps(sources, address)
      or spaces.after_moving(address, moved) == moves.address_for(address)
  }

  require after.globals.size == before.globals.size,
    every i, global in after.globals { global == moves.address_for(before.globals[i]) }

  claim rules.keep_their_numbers(table, old_threads, threads)
    and rules.keep_their_distances(table, old_threads, threads)
  claim rules.keep_their_integers(table, old_threads, threads)
  claim after.has_kept_all(before, table, old_threads, threads)

  scanning.the_entries_have_followed(scan, old_threads, threads, new_bases)

  prove every t, thread in old_threads {
    every mention in rules.mentions(table, thread) {
      spaces.after_moving(thread.view().word(mention.base), moved) is some(new_base)
        and threads[t].view().word(mention.position) -% new_base == rules.distance(thread, mention)
    }
  } by {
    scanning.a_mention_has_an_entry(scan, table, old_threads, t, mention)
  }

  following_keeps_distances(table, old_threads, threads, moved)
  numbers_are_kept(scan, table, old_threads, threads, scanning.answers_in(all, new_bases, all.size))
  prove after.has_followed(before, table, old_threads, threads, moved)
}

proof fn numbers_are_kept(
  scan: Scan,
  table: Table,
  before: [Thread],
  after: [Thread],
  new_bases: [u64],
) {
  spec all = scan.entries(before)
  spec kept = scanning.not_null(all)

  require scan.is_of(table, before), scanning.have_followed(before, after, kept, new_bases)

  claim rules.keep_their_numbers(table, before, after)

  prove every t, thread in before {
    every position in 0..thread.view().size() {
      after[t].view().word(position) == thread.view().word(position)
        or any mention in rules.mentions(table, thread) {
          mention.position == position and thread.view().word(mention.base) != 0
        }
    }
  } by {
    if kept.first_where(entry => entry.thread == t and entry.position == position) is some(entry)
        and all.find(entry) is some(n) {
      scanning.an_entry_has_a_mention(scan, table, before, n)
    }
  }
}
