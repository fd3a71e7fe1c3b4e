// The terms in which the package's calls make their claims about threads.

import ./scanning { Root }
import ./spaces { Space }
import ./stacks { Mention }
import ./tables { Table }
import ./threads { Place, Thread }

// Whether a collection has to accept the threads.
pub spec fn are_sound(table: Table, threads: [Thread]) -> Bool {
  every thread in threads { stacks.is_sound(table, thread.view()) }
}

// All that a thread's frames say about its words, repeats included.
pub spec fn mentions(table: Table, thread: Thread) -> [Mention] {
  stacks.described(table, thread.view()).mentions
}

// Whether the list has every described word whose base isn't null, once, and no other word.
pub spec fn are_the_roots(roots: [Root], table: Table, threads: [Thread]) -> Bool {
  (every root in roots {
    root.thread < threads.size
      and root.base != 0
      and any mention in mentions(table, threads[root.thread]) {
        is_for(root, mention, threads[root.thread])
      }
  })
    and (every t, thread in threads {
      every mention in mentions(table, thread) {
        thread.view().word(mention.base) == 0
          or any root in roots { root.thread == t and is_for(root, mention, thread) }
      }
    })
    and every j in 0..roots.size {
      every i in 0..j {
        roots[i].thread != roots[j].thread or roots[i].place != roots[j].place
      }
    }
}

pub spec fn is_for(root: Root, mention: Mention, thread: Thread) -> Bool {
  thread.view().position_of(root.place) == mention.position
    and root.base == thread.view().word(mention.base)
}

// Whether the threads have kept their sizes, and every word that isn't one of the roots.
pub spec fn only_roots_differ(before: [Thread], after: [Thread], roots: [Root]) -> Bool {
  after.size == before.size and every t, thread in before {
    after[t].stack.size == thread.stack.size
      and after[t].registers.size == thread.registers.size
      and (every i, word in thread.stack {
        after[t].stack[i] == word
          or any root in roots { root.thread == t and root.place is :stack(n) and n == i }
      })
      and every i, word in thread.registers {
        after[t].registers[i] == word
          or any root in roots { root.thread == t and root.place is :register(n) and n == i }
      }
  }
}

// Whether the word at each root's place is as far from its new base as it was from its old one.
pub spec fn have_moved(before: [Thread], after: [Thread], roots: [Root], new_bases: [u64]) -> Bool {
  after.size == before.size and new_bases.size == roots.size and every k, root in roots {
    root.thread < before.size
      and word_at(after[root.thread], root.place) -% new_bases[k]
        == word_at(before[root.thread], root.place) -% root.base
  }
}

spec fn word_at(thread: Thread, place: Place) -> u64 {
  thread.view().word(thread.view().position_of(place))
}

// Whether every reference that a frame describes is null, a small integer or an object.
pub spec fn all_refer_into(space: Space, table: Table, threads: [Thread]) -> Bool {
  every thread in threads {
    every mention in mentions(table, thread) {
      space.is_reference(thread.view().word(mention.base))
    }
  }
}

// Whether every reference that a frame describes is null, a small integer or in the set.
pub spec fn all_are_in(live: SpecSet<u64>, table: Table, threads: [Thread]) -> Bool {
  every thread in threads {
    every mention in mentions(table, thread) {
      spaces.leads_nowhere(thread.view().word(mention.base))
        or live.has(thread.view().word(mention.base))
    }
  }
}

// Whether each described word is as far from its object's new address as it was from the old one.
pub spec fn follow_their_objects(
  table: Table,
  before: [Thread],
  after: [Thread],
  moved: SpecMap<u64, u64>,
) -> Bool {
  after.size == before.size and every t, thread in before {
    every mention in mentions(table, thread) {
      spaces.after_moving(thread.view().word(mention.base), moved) is some(new_base)
        and after[t].view().word(mention.position) -% new_base == distance(thread, mention)
    }
  }
}

// Whether each derived pointer is as far as it was from the word that's now in its base.
pub spec fn keep_their_distances(table: Table, before: [Thread], after: [Thread]) -> Bool {
  after.size == before.size and every t, thread in before {
    every mention in mentions(table, thread) {
      distance(after[t], mention) == distance(thread, mention)
    }
  }
}

pub spec fn distance(thread: Thread, mention: Mention) -> u64 {
  thread.view().word(mention.position) -% thread.view().word(mention.base)
}

// Whether each reference that held an odd word is unchanged, along with what's derived from it.
pub spec fn keep_their_integers(table: Table, before: [Thread], after: [Thread]) -> Bool {
  after.size == before.size and every t, thread in before {
    every mention in mentions(table, thread) {
      thread.view().word(mention.base) % 2 == 0
        or after[t].view().word(mention.position) == thread.view().word(mention.position)
    }
  }
}

// Whether the threads have kept their sizes, and every word that no frame ties to an object.
pub spec fn keep_their_numbers(table: Table, before: [Thread], after: [Thread]) -> Bool {
  after.size == before.size and every t, thread in before {
    after[t].stack.size == thread.stack.size
      and after[t].registers.size == thread.registers.size
      and every position in 0..thread.view().size() {
        after[t].view().word(position) == thread.view().word(position)
          or any mention in mentions(table, thread) {
            mention.position == position and thread.view().word(mention.base) != 0
          }
      }
  }
}
