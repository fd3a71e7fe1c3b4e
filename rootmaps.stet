// Precise stack root maps, for compilers that want a moving collector.

pub module

import ./core/building
import ./core/frames
import ./core/heaps
import ./core/modules
import ./core/rules
import ./core/scanning
import ./core/tables
import ./core/threads
import ./core/stacks
import ./core/walking

pub type Location = frames.Location
pub type Derived = frames.Derived
pub type Saved = frames.Saved
pub type Frame = frames.Frame
pub type FrameProblem = frames.FrameProblem

pub type TableBuilder = building.TableBuilder
pub type Table = tables.Table
pub type BadCall = building.BadCall
pub type CallProblem = building.CallProblem
pub type BadLoad = modules.BadLoad

pub type Thread = threads.Thread
pub type Place = threads.Place
pub type Root = scanning.Root
pub type BadStack = walking.BadStack
pub type StackProblem = walking.StackProblem

pub type CopyingHeap = heaps.CopyingHeap
pub type HeapFull = heaps.HeapFull
pub type BadAccess = heaps.BadAccess
pub type BadReference = heaps.BadReference

// Returns each root once, thread by thread and from the innermost frame outward. Null references,
// and pointers derived from them, are left out.
pub fn find_roots(table: Table, threads: [Thread]) -> List<Root> fails BadStack {
  claim succeeds == rules.are_sound(table, threads)
  claim if succeeds { rules.are_the_roots(result, table, threads) }

  scanning.list_roots(table, threads)
}

// Updates the threads for a collector of your own. `move` is called once for each root that
// `find_roots` returns, with the address that its object had before this call, and returns the
// object's new address. Several roots may share an object, so it has to remember what it has moved.
// The threads aren't changed until its last call has returned.
pub fn update_roots(table: Table, edit threads: [Thread], move: fn(u64) -> u64) fails BadStack {
  // The rules are NOTES.md's. A refusal changes nothing (rule 6).
  claim if fails { identical(threads, old threads) }

  // It refuses only what it has to, or refusing everything would meet all the other claims.
  claim succeeds == rules.are_sound(table, old threads)

  // An unknown return address always stops it (rule 6). `are_sound` should imply that, but by way
  // of the long definition of a sound stack. This doesn't use that, so it would show a slip there.
  claim if succeeds {
    every thread in old threads { stacks.is_known(table, thread.stack) }
  }

  // Each call of `move` goes through `ask`. A refusal makes none, so no object has moved (rule 6).
  claim if fails { scanning.ask never called }

  // The nth call is given the base of the nth root, so none is asked about twice (rule 5).
  claim before scanning.ask(_, base) {
    if find_roots(table, old threads) returns roots {
      roots.get(scanning.ask.calls.size)?.base == base
    }
  }

  // Each root is as far from its own call's answer as it was from its old base (rules 3 and 5), and
  // no other word changes (rule 4).
  claim if find_roots(table, old threads) returns roots {
    rules.have_moved(
      old threads,
      threads,
      roots,
      scanning.ask.calls.map(call => call.result else 0),
    ) and rules.only_roots_differ(old threads, threads, roots)
  }

  scanning.move_roots(table, edit threads, move)
}
