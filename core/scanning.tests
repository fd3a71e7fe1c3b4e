import random
import ./fixtures { table_of }
import ./frames { Derived, Frame, Saved }

// Between them, these save, share and derive registers in every way that a walk has to follow.
fn any_table() -> Table {
  saves = [Saved { register: 0, slot: 0 }, Saved { register: 17, slot: 1 }]
  table_of([
    Frame { size: 2, references: [:slot(1)] },
    Frame { size: 1, references: [:register(0)], saved: saves[..1] },
    Frame { size: 2, references: [:register(17)], saved: saves },
    Frame { size: 1, references: [:register(1)], saved: [Saved { register: 1, slot: 0 }] },
    Frame {
      size: 2,
      references: [:slot(1)],
      derived: [Derived { pointer: :register(0), base: :slot(1) }],
      saved: saves[..1],
    },
    Frame {
      size: 2,
      references: [:register(0)],
      derived: [Derived { pointer: :slot(1), base: :register(0) }],
      saved: saves[..1],
    },
    Frame { size: 0, references: [:register(1)] },
    Frame {
      size: 1,
      references: [:slot(0)],
      derived: [Derived { pointer: :register(1), base: :slot(0) }],
    },
  ])
}

// Most frames are of the first few kinds, which never clash. A word may look like a return address.
fn any_threads(table: Table, edit rng: random.Rng) -> List<Thread> {
  (kinds, largest) = (rng.between(5, 8), rng.choice([2, 12, 1_000]) else 0)
  List.filled_by(rng.below(5), _ => {
    var thread = Thread { registers: List.filled_by(18, _ => u64(rng.below(largest))) }
    for _ in 0..rng.below(80) {
      address = u64(rng.between(1, if rng.chance(0.1) { kinds } else { 6 }))
      size = table.describe(address)?.size else 0
      thread.push_frame(List.filled_by(size, _ => u64(rng.below(largest))), address)
    }

    if rng.chance(0.05) and thread.stack.size > 0 {
      thread.stack[rng.below(thread.stack.size)] = 99
    }

    thread
  })
}

// Returns the roots, and the threads after each root has moved by a different distance.
fn outcome(table: Table, take threads: List<Thread>, job_words: Size) -> Text {
  scan = Scan.new(table, threads, job_words) catch problem { return "{problem}" }
  found = scan.list(threads)
  var distance = u64(0)
  scan.update_in_order(edit threads, base => {
    distance += 1_000
    base + distance
  })

  "{found} {threads}"
}

test "it makes no difference how the work is divided" (seed: u64) {
  var rng = random.new(seed)
  table = any_table()
  threads = any_threads(table, edit rng)
  expect outcome(table, threads, rng.between(1, 100)) == outcome(table, threads, 1 << 30)
}
