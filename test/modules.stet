// Checks what only a real run shows about modules: the memory that a builder keeps, and the time
// and memory that awkward bytes take. Anything quadratic would take many minutes here.

import random
import rootmaps { Derived, Frame, TableBuilder }
import unix { Process }
import ../core/envelopes
import ../core/number_lists
import ./helpers { check, counts, refusal_of_load }

const million = 1_000_000

fn peak_memory() -> Int {
  :ok(_, _, bytes) = Process.resource_usage() else panic("the memory can't be measured")
  bytes
}

// Every round's descriptions are new. Keeping them would take over 20 MB.
fn come_and_go(edit builder: TableBuilder, first_round: u32, end_round: u32) {
  for round in first_round..end_round {
    var compiler = TableBuilder.new()
    for call in u32(0)..100 {
      compiler.add(8 * call, Frame { size: 100 + round, references: [:slot(call)] })
    }

    // Half of the modules are below the calls that stay, and half are above.
    base = if round % 2 == 0 { u64(0) } else { u64(round) << 24 }
    builder.load(compiler.build().save(), base)
    check(builder.remove(base, base + 0xffff) == 100, "a module's calls are all removed")
  }
}

fn modules_without_end() {
  derived = Derived { pointer: :slot(1), base: :slot(0) }
  var compiler = TableBuilder.new(), builder = TableBuilder.new()
  for offset in [u64(0x10), 0x24] {
    compiler.add(offset, Frame { size: 3, references: [:slot(0)], derived: [derived] })
  }

  compiler.add(0x40, Frame { size: 1, references: [:register(3)] })
  builder.load(compiler.build().save(), 0x40_0000)

  come_and_go(edit builder, 0, 100)
  early = peak_memory()
  come_and_go(edit builder, 100, 10_000)
  check(peak_memory() - early < million, "the builder doesn't grow")
  check(counts(builder.build()) == (3, 2), "only the first calls are left")
}

// These share their descriptions, so the builder is never compacted. Each comes at a new address,
// and goes at a random time. Keeping even a word for each would take 8 MB.
fn small_modules_without_end() {
  var compiler = TableBuilder.new(), builder = TableBuilder.new(), rng = random.new(1)
  for call in u32(0)..10 { compiler.add(16 * call, Frame { size: call }) }
  bytes = compiler.build().save()
  var bases = List<u64>(), early = 0
  for module in u64(0)..million {
    if module == 20_000 { early = peak_memory() }
    builder.load(bytes, module << 16)
    bases.push(module << 16)
    if bases.size > 1_000 {
      base = bases.swap_remove(rng.below(bases.size))
      check(builder.remove(base, base + 0xffff) == 10, "a module's calls are all removed")
    }
  }

  check(peak_memory() - early < million, "the builder doesn't grow")
}

// Each byte here is a whole list, which is the most that a byte can ask for.
fn nothing_but_empty_lists() {
  bytes = envelopes.seal(List.filled(4 * million + 2, u8(0)))
  var builder = TableBuilder.new()
  before = peak_memory()
  check(refusal_of_load(edit builder, bytes, 0) == :damaged, "empty lists aren't frames")
  check(peak_memory() - before < 64 * bytes.size, "memory is in proportion to the bytes")
}

fn a_million_calls_sharing_two_huge_frames() {
  references = List.filled_by(million, slot => 2 * u64(slot))
  bytes = envelopes.seal(number_lists.to_bytes([
    List.filled(million, u64(2)),
    List.filled_by(million, call => u64(call % 2)),
    [million, 0],
    [],
    references,
    [],
    [million + 1, 0],
    [],
    references,
    [],
  ]))

  // The second load lands on the first, and the third between its calls.
  var builder = TableBuilder.new()
  for base in [u64(0), 0, 1] { builder.load(bytes, base) }
  check(refusal_of_load(edit builder, bytes, 2) == :described_twice(4), "the lowest clash is named")
  check(builder.remove(0, 1) == 0 and builder.remove(3, 3) == 1, "the range is exact")
  table = builder.build()
  check(counts(table) == (2 * million - 1, 2), "they're shared")
  check(table.save().size < 2 * bytes.size, "they're saved once")
}

fn many_tiny_modules_in_falling_order() {
  var compiler = TableBuilder.new(), builder = TableBuilder.new()
  compiler.add(0, Frame { size: 1 })
  bytes = compiler.build().save()
  for base in reverse u64(0)..million { builder.load(bytes, base) }
  check(builder.build().call_count() == million, "every module is loaded")
}

// The peak only rises, so the checks of memory come first.
fn main() {
  modules_without_end()
  small_modules_without_end()
  nothing_but_empty_lists()
  a_million_calls_sharing_two_huge_frames()
  many_tiny_modules_in_falling_order()
}
