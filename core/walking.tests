import ./fixtures { table_of, thread_of }
import ./frames { Derived, Saved }
import ./scanning { Root, Scan }
import ./threads { Place, Thread }

fn roots_of(table: Table, threads: [Thread]) -> List<Root> {
  Scan.new(table, threads).list(threads)
}

fn found(table: Table, thread: Thread) -> List<(Place, u64)> {
  roots_of(table, [thread]).map(root => (root.place, root.base))
}

test "slots count from the start of their own frame, and nulls are left out" {
  table = table_of([
    Frame { size: 3, references: [:slot(0), :slot(2)] },
    Frame { size: 0 },
    Frame {
      size: 2,
      references: [:slot(0)],
      derived: [Derived { pointer: :slot(1), base: :slot(0) }],
    },
  ])

  thread = thread_of([], [[0, 70, 80], [], [90, 95]])
  expect found(table, thread) == [(:stack(5), 90), (:stack(6), 90), (:stack(2), 80)]
  expect found(table, Thread {}).is_empty()
}

test "a register is found where the nearest callee saved it" {
  saves = [Saved { register: 1, slot: 0 }]
  table = table_of([
    Frame { size: 0, references: [:register(0), :register(1)] },
    Frame { size: 0 },
    Frame { size: 1, saved: saves },  // This one keeps a number in register 1.
    Frame { size: 1, references: [:register(1)], saved: saves },
  ])

  thread = thread_of([10, 20], [[], [], [30], [40]])
  expect found(table, thread) == [(:register(1), 20), (:register(0), 10), (:stack(2), 30)]
}

test "a register that two frames share is one root" {
  frame = Frame { size: 0, references: [:register(0)] }
  expect found(table_of([frame, frame]), thread_of([10], [[], []])) == [(:register(0), 10)]
}

test "frames that share a derived pointer have to agree on its base" {
  derived = Derived { pointer: :register(0), base: :slot(0) }
  frame = Frame { size: 1, references: [:slot(0)], derived: [derived] }
  table = table_of([frame, frame])
  expect found(table, thread_of([15], [[10], [10]]))
    == [(:stack(2), 10), (:register(0), 10), (:stack(0), 10)]

  expect found(table, thread_of([15], [[10], [each(0, 20)]])) fails BadStack {
    position: 1,
    problem: :conflicting_register(0),
    ..,
  }
}

test "one thread's saved registers aren't carried into the next" {
  frame = Frame { size: 1, references: [:register(0)], saved: [Saved { register: 0, slot: 0 }] }
  expect roots_of(table_of([frame]), [thread_of([10], [[1]]), thread_of([20], [[2]])]) == [
    Root { thread: 0, place: :register(0), base: 10 },
    Root { thread: 1, place: :register(0), base: 20 },
  ]
}

test "an unknown return address is reported with its place" {
  threads = [thread_of([], [[5]]), Thread { stack: [5, 0xbad, 5, 1] }]
  _ = Scan.new(table_of([Frame { size: 1 }]), threads) catch problem {
    expect "{problem}" == "return address 0xbad, at word 1 of thread 1, isn't in the table"
    return
  }

  expect false
}

test "a frame can't reach below the stack" {
  expect found(table_of([Frame { size: 2 }]), thread_of([], [[5]])) fails BadStack {
    position: 1,
    problem: :truncated_frame,
    ..,
  }
}

test "a frame can't name a register that the thread lacks" {
  derived = Derived { pointer: :register(2), base: :slot(0) }
  frame = each(
    Frame { size: 1, references: [:register(2)] },
    Frame { size: 1, references: [:slot(0)], derived: [derived] },
    Frame { size: 1, saved: [Saved { register: 2, slot: 0 }] },
  )

  expect found(table_of([frame]), thread_of([1, 2], [[5]])) fails BadStack {
    problem: :missing_register(2),
    ..,
  }
}

test "the last register can be a root" {
  table = table_of([Frame { size: 0, references: [:register(255)] }])
  thread = thread_of(List.filled(each(256, 300), u64(9)), [[]])
  expect found(table, thread) == [(:register(255), 9)]
}
