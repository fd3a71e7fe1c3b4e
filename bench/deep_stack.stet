// Times the package on one very deep stack, and checks the answers. Its argument is how many
// functions the program has. Each makes ten calls, and the stack has 50 frames for each function.

import random { Rng }
import rootmaps { CopyingHeap, Derived, Frame, Saved, Table, TableBuilder, Thread }

const calls_per_function = 10
const frames_per_function = 50
const lookups = 10_000_000

// Each derived pointer is this far before its base.
const distance = 24

data Call { return_address: u64, frame: Frame }

data BadArgument {}

BadArgument is Shown {
  fn text(self) -> Text {
    "the argument should be a number of functions, from 1 to 1,000,000"
  }
}

// A function's calls have the same size and saved registers, and differ in what's live.
fn any_calls(function_count: Int, edit rng: Rng) -> List<Call> {
  var calls = List<Call>(), return_address: u64 = 0x40_0000
  for _ in 0..function_count {
    saved = List.filled_by(rng.below(3), n => Saved { register: u8(n), slot: u32(n) })
    size = u32(saved.size + rng.between(2, 8))
    for _ in 0..calls_per_function {
      var frame = Frame { size, saved }
      for entry in saved {
        if rng.chance(0.5) { frame.references.push(:register(entry.register)) }
      }

      for slot in u32(saved.size)..size - 1 {
        if rng.chance(0.4) { frame.references.push(:slot(slot)) }
      }

      if rng.chance(0.1) and frame.references.first() is some(base) {
        frame.derived.push(Derived { pointer: :slot(size - 1), base })
      }

      return_address += u64(rng.between(5, 60))
      calls.push(Call { return_address, frame })
    }
  }

  calls
}

// Makes a call whose references all lead to one new object, which holds `mark`.
fn enter(edit thread: Thread, edit heap: CopyingHeap, call: Call, mark: u64) {
  object = heap.allocate(references: 1, numbers: 2)
  heap.store(object, object)
  heap.store(object + 8, mark)

  var slots = List.filled(call.frame.size, mark)
  for entry in call.frame.saved { slots[entry.slot] = thread.registers[entry.register] }
  for _ in call.frame.derived { slots[call.frame.size - 1] = object - distance }
  for location in call.frame.references {
    match location {
      :slot(slot) => slots[slot] = object
      :register(register) => thread.registers[register] = object
    }
  }

  thread.push_frame(slots, call.return_address)
}

// Returns from a call that `enter` made, and says whether its roots still lead to its object.
fn leave(edit thread: Thread, heap: CopyingHeap, call: Call, mark: u64) -> Bool {
  start = thread.stack.size - 1 - call.frame.size
  var objects = call.frame.references.map(location => match location {
    :slot(slot) => thread.stack[start + slot]
    :register(register) => thread.registers[register]
  })

  for _ in call.frame.derived { objects.push(thread.stack[thread.stack.size - 2] + distance) }
  for entry in call.frame.saved {
    thread.registers[entry.register] = thread.stack[start + entry.slot]
  }

  thread.stack.truncate(start)
  objects.all(object => heap.load(object) == object and heap.load(object + 8) == mark)
}

fn report(job: Str, started: MonotonicTime, count: Int, unit: Str) {
  elapsed = Clock.monotonic() - started
  each = elapsed.float_seconds() * 1e9 / F64(count)
  Console.print("{job}: {elapsed.ms()} ms, or {each.to_fixed(1)} ns a {unit}")
}

fn time_building(calls: [Call]) -> Table {
  started = Clock.monotonic()
  var builder = TableBuilder.new()
  for call in calls { builder.add(call.return_address, call.frame) }
  table = builder.build()
  report("build", started, calls.size, "call")

  per_call = F64(table.byte_size()) / F64(calls.size)
  Console.print("table: {calls.size} calls share {table.description_count} descriptions")
  Console.print("size: {table.byte_size()} bytes, or {per_call.to_fixed(1)} a call")
  table
}

fn time_lookups(table: Table, calls: [Call], edit rng: Rng) {
  addresses = List.filled_by(lookups, _ => calls[rng.below(calls.size)].return_address)
  started = Clock.monotonic()
  found = addresses.count(address => table.has(address))
  report("look up", started, lookups, "call")
  if found != lookups { panic("a call is missing from the table") }
}

fn time_collections(table: Table, calls: [Call], depth: Int, edit rng: Rng) {
  var heap = CopyingHeap.new(4 * depth), threads = [Thread { registers: [0, 0] }]
  active = List.filled_by(depth, _ => rng.below(calls.size))
  for i, call in active { enter(edit threads[0], edit heap, calls[call], u64(i)) }

  walk_started = Clock.monotonic()
  root_count = rootmaps.find_roots(table, threads).size
  report("find {root_count} roots", walk_started, depth, "frame")

  for _ in 0..3 {
    started = Clock.monotonic()
    heap.collect(table, edit threads)
    report("collect {heap.used_words()} words", started, depth, "frame")
  }

  for i, call in reverse active {
    if not leave(edit threads[0], heap, calls[call], u64(i)) { panic("a root lost its object") }
  }
}

pub fn run(function_count: Int) {
  var rng = random.new(1)
  calls = any_calls(function_count, edit rng)
  table = time_building(calls)
  time_lookups(table, calls, edit rng)
  time_collections(table, calls, function_count * frames_per_function, edit rng)
  Console.print("every root still leads to its object")
}

fn main() {
  [argument] = Env.args() else fail BadArgument {}
  function_count = argument.to_int() else fail BadArgument {}
  if not 1 <= function_count <= 1_000_000 { fail BadArgument {} }
  run(function_count)
}
