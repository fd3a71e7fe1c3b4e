// Times loading 200 modules of 1,000 calls, against adding the same calls singly, and then
// unloading them. It panics if the two give different tables. Then it times smaller modules.

import random { Rng }
import rootmaps { Derived, Frame, Location, Saved, Table, TableBuilder }

const module_count = 200
const calls_per_module = 1_000
const module_span: u64 = 1 << 24

data Call { offset: u64, frame: Frame }
data Module { base: u64, calls: List<Call>, bytes: List<u8> }

// It has up to 20 slots, of which the first few hold saved registers.
fn any_frame(edit rng: Rng) -> Frame {
  size = rng.between(1, 20)
  registers = rng.sample(List.filled_by(16, n => u8(n)), rng.between(0, min(6, size)))
  saved = List.filled_by(registers.size, n => Saved { register: registers[n], slot: u32(n) })
  var frame = Frame { size: u32(size), saved }
  for slot in u32(saved.size)..u32(size) {
    if rng.chance(0.3) {
      frame.references.push(:slot(slot))
    } else if rng.chance(0.05) and rng.choice(frame.references) is some(base) {
      frame.derived.push(Derived { pointer: :slot(slot), base })
    }
  }

  for register in registers {
    if rng.chance(0.4) { frame.references.push(:register(register)) }
  }

  frame
}

// `variety` is how likely a call's frame is to differ from the one before.
fn any_module(base: u64, call_count: Size, variety: F64, edit rng: Rng) -> Module {
  var offset = u64(0), frame = any_frame(edit rng), builder = TableBuilder.new()
  calls = List.filled_by(call_count, _ => {
    offset += u64(rng.between(5, 90))
    if rng.chance(variety) { frame = any_frame(edit rng) }
    builder.add(offset, frame)
    Call { offset, frame }
  })

  table = builder.build()
  bytes = table.save()
  if bytes.size > table.byte_size() { panic("a table grew when it was saved") }
  Module { base, calls, bytes }
}

fn add_singly(modules: [Module]) -> Table {
  var builder = TableBuilder.new()
  for module in modules {
    for call in module.calls { builder.add(module.base + call.offset, call.frame) }
  }

  builder.build()
}

fn load_all(modules: [Module]) -> TableBuilder {
  var builder = TableBuilder.new()
  for module in modules { builder.load(module.bytes, module.base) }
  builder
}

// Logs the best of five times.
inline fn time<E>(job: Str, work: fn() fails E) fails E {
  var best = 1h
  for _ in 0..5 {
    started = Clock.monotonic()
    work()
    best = min(best, Clock.monotonic() - started)
  }

  Log.line("{job}: {best.ms()} ms")
}

pub fn run(variety: F64) {
  var rng = random.new(1)
  in_order = List.filled_by(
    module_count,
    i => any_module(u64(i) * module_span, calls_per_module, variety, edit rng),
  )
  var shuffled = copy in_order
  rng.shuffle(edit shuffled)

  var builder = load_all(shuffled)
  table = builder.build()
  bytes = table.save()
  if bytes != add_singly(in_order).save() { panic("loading and adding gave different tables") }
  Log.line(
    "{table.description_count} descriptions: {table.byte_size()} bytes, saved in {bytes.size}"
  )

  time("add in order and build", () => { _ = add_singly(in_order) })
  time("load in order and build", () => { _ = load_all(in_order).build() })
  time("add shuffled modules and build", () => { _ = add_singly(shuffled) })
  time("load shuffled modules and build", () => { _ = load_all(shuffled).build() })
  time("save", () => { _ = table.save() })

  started = Clock.monotonic()
  removed = shuffled.sum(module => builder.remove(module.base, module.base + module_span - 1))
  Log.line("remove each module: {(Clock.monotonic() - started).ms()} ms")
  if removed != module_count * calls_per_module { panic("some calls weren't removed") }
}

// There are as many calls in all as in `run`.
fn run_small(call_count: Size) {
  var rng = random.new(1)
  modules = List.filled_by(module_count * calls_per_module / call_count, i => {
    any_module(u64(i) * module_span, call_count, 0.6, edit rng)
  })

  time("add modules of {call_count} and build", () => { _ = add_singly(modules) })
  time("load modules of {call_count} and build", () => { _ = load_all(modules).build() })
}

fn main() {
  for variety in [0.05, 0.6, 1.0] { run(variety) }
  for call_count in [1, 10, 100] { run_small(call_count) }
}
