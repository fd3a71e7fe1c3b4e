import ./core/fixtures { table_of, thread_of }

test "a derived pointer keeps its distance, wherever it points" (
  distance: u64,
  from: u64,
  to: u64,
) {
  if from == 0 { return }  // That's null, which has a test of its own.

  // The pointer is on each side of its base, in a slot and in a register.
  pointers: List<Location> = [:slot(0), :slot(2), :register(0)]
  derived = pointers.map(pointer => Derived { pointer, base: :slot(1) })
  table = table_of([Frame { size: 3, references: [:slot(1)], derived }])
  before = from +% distance
  after = to +% distance
  var stopped = [thread_of([before], [[before, from, before]])]
  update_roots(table, edit stopped, _ => to)
  expect stopped[0] == thread_of([after], [[after, to, after]])
}

test "a pointer into one object follows its own base, in another" {
  derived = Derived { pointer: :slot(2), base: :slot(0) }
  table = table_of([Frame { size: 3, references: [:slot(0), :slot(1)], derived: [derived] }])
  var stopped = [thread_of([], [[100, 200, 200]])]
  update_roots(table, edit stopped, address => if address == 100 { 1_000 } else { 5_000 })
  expect stopped[0] == thread_of([], [[1_000, 5_000, 1_100]])
}

test "null stays null, and so does what's derived from it" {
  derived = Derived { pointer: :slot(1), base: :slot(0) }
  table = table_of([Frame { size: 2, references: [:slot(0)], derived: [derived] }])
  var stopped = [thread_of([], [[0, 16]])]
  update_roots(table, edit stopped, _ => 1_000)
  expect stopped[0] == thread_of([], [[0, 16]])
}

test "a number that looks like a reference is left alone, even where it was saved" {
  saved = Saved { register: 0, slot: 1 }
  table = table_of([
    Frame { size: 1 },
    Frame { size: 2, references: [:slot(0), :register(0)], saved: [saved] },
  ])

  var stopped = [thread_of([100, 100], [[100], [100, 100]])]
  update_roots(table, edit stopped, address => address + 1)
  expect stopped[0] == thread_of([101, 100], [[100], [101, 100]])
}

test "a root that's described many times is updated once" {
  frame = Frame { size: 1, references: [:register(0), :slot(0), :register(0), :slot(0)] }
  var stopped = [thread_of([100], [[200], [300]])], asked = List<u64>()
  update_roots(table_of([frame, frame]), edit stopped, address => {
    asked.push(address)
    address + 1
  })

  expect stopped[0] == thread_of([101], [[201], [301]])
  expect asked.sorted() == [100, 200, 300]
}

test "nothing moves if the last frame of the last thread is unknown" {
  table = table_of([Frame { size: 1, references: [:slot(0)] }])
  before = [thread_of([], [[100]]), Thread { stack: [0xbad, 200, 1] }]
  var stopped = copy before, moves = 0
  expect update_roots(table, edit stopped, address => {
    moves += 1
    address + 1
  }) fails BadStack { thread: 1, return_address: 0xbad, problem: :unknown_return_address, .. }

  expect stopped == before and moves == 0
}

test "a register that frames share is updated if any of them lists it" {
  (silent, listing) = (Frame { size: 0 }, Frame { size: 0, references: [:register(0)] })
  table = table_of(each([silent, listing], [listing, silent]))
  var stopped = [thread_of([100, 100], [[], []])]
  update_roots(table, edit stopped, address => address + 1)
  expect stopped[0].registers == [101, 100]
}
