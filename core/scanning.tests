import random
import ./fixtures { table_of }
import ./frames { Derived, Frame, Saved }

// Between them, these save, share and derive registers in every way that a walk has to follow.
fn any_table() -> Table {
  saves = [Saved { register: 0, slot: 0 }, Saved { register: 17, slot: 1 }]
  table_of([
    Frame { size: 2, references: [:slot(1)] },
    Frame { size: 1, references: [:register(0)], saved: saves[..1] },
    Frame { size: 2, references: [:register(17)], saved: saves },
    Frame { size: 1, references: [:register(1)], saved: [Saved { register: 1, slot: 0 }] },
    Frame {
      size: 2,
      references: [:slot(1)],
      derived: [Derived { pointer: :register(0), base: :slot(1) }],
      saved: saves[..1],
    },
    Frame {
      size: 2,
      references: [:register(0)],
      derived: [Derived { pointer: :slot(1), base: :register(0) }],
      saved: saves[..1],
    },
    Frame { size: 0, references: [:register(1)] },
    Frame {
      size: 1,
      references: [:slot(0)],
      derived: [Derived { pointer: :register(1), base: :slot(0) }],
    },
  ])
}

// The first kind of frame names no register, and a long run of it lets one value of a register span
// several sections. A word may look like a return address.
fn any_threads(table: Table, edit rng: random.Rng) -> List<Thread> {
  (plain, largest) = (rng.choice([0.3, 0.9, 0.97]) else 0.0, rng.choice([2, 12, 1_000]) else 0)
  kinds = rng.sample([2, 3, 4, 5, 6, 7, 8], rng.between(1, 4))
  List.filled_by(rng.below(5), _ => {
    var thread = Thread { registers: List.filled_by(18, _ => u64(rng.below(largest))) }
    for _ in 0..rng.below(120) {
      address = u64(if rng.chance(plain) { 1 } else { rng.choice(kinds) else 1 })
      size = table.describe(address)?.size else 0
      thread.push_frame(List.filled_by(size, _ => u64(rng.below(largest))), address)
    }

    if rng.chance(0.05) and thread.stack.size > 0 {
      thread.stack[rng.below(thread.stack.size)] = 99
    }

    thread
  })
}

// Returns the roots, and the threads after each root has moved by a different distance.
fn outcome(table: Table, take threads: List<Thread>, job_words: Size) -> Text {
  scan = Scan.new(table, threads, job_words) catch problem { return "{problem}" }
  found = scan.list(threads)
  var distance = u64(0)
  scan.update_in_order(edit threads, base => {
    distance += 1_000
    base + distance
  })

  "{found} {threads}"
}

test "it makes no difference how the work is divided" (seed: u64) {
  var rng = random.new(seed)
  table = any_table()
  threads = any_threads(table, edit rng)
  expect outcome(table, threads, rng.between(1, 100)) == outcome(table, threads, 1 << 30)
}

// A stack of 200 frames that name no register, but for these.
fn deep_thread(table: Table, exceptions: [(Int, u64)]) -> Thread {
  var thread = Thread { registers: List.filled(18, u64(500)) }
  for depth in 0..200 {
    address = exceptions.first_where(exception => exception.0 == depth)?.1 else 1
    thread.push_frame(List.filled(table.describe(address)?.size else 0, u64(700)), address)
  }

  thread
}

test "a deep stack is shared among jobs" {
  table = any_table()
  threads = [deep_thread(table, [(3, 2), (100, 6), (101, 7), (150, 4), (190, 5)])]
  expect Scan.new(table, threads, 100).job_count() == threads[0].stack.size / 100
  expect outcome(table, threads, 100) == outcome(table, threads, 1 << 30)
}

test "frames in any sections may share a register, and agree about it or not" {
  table = any_table()
  saver = each(0, 95, 199)
  (outer, inner) = (each(10, 90), each(100, 101, 180))
  frames = [(outer, each(u64(7), 8)), (inner, each(u64(7), 8)), (inner + 1, each(u64(1), 8))]
  threads = [deep_thread(table, frames.list() + [(saver, 4)])]
  expect outcome(table, threads, 100) == outcome(table, threads, 1 << 30)
}

test "a section doesn't judge a register by the value that the thread has now" {
  // The two frames agree about the thread's register 1, but not about the copy that they see.
  table = any_table()
  var thread = deep_thread(table, [(50, 7), (51, 8), (150, 4)])
  thread.registers[1] = 700
  saved_at = 3 * 148 + 1 + 2
  thread.stack[saved_at] = 900
  expect Scan.new(table, [thread], 100) fails BadStack { problem: :conflicting_register(1), .. }
}
