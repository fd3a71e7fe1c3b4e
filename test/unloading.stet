// Checks that unloading is quick, however many calls stay. The modules and the limits are the
// ticket's.

import rootmaps { Frame, Table, TableBuilder }
import unix { Process }

const module_count = 40_000

type Order = rising | falling | shuffled

fn check(holds: Bool, rule: Str) {
  if holds { return }

  // A built program's panic doesn't show its values.
  Log.line("it should be so that {rule}")
  panic("a rule about unloading was broken")
}

// Other scripts run beside this one, so the clock would also count the wait for a core.
fn processor_time() -> Duration {
  :ok(user, system, _) = Process.resource_usage() else panic("the time can't be measured")
  Duration.from_ms((user + system) / 1_000)
}

// Takes a step for each item, and panics soon after the time has run out.
inline fn check_time<T, E>(job: Str, limit: Duration, items: [T], step: fn(T) fails E) fails E {
  deadline = processor_time() + limit
  for batch in items.chunks(500) {
    for item in batch { step(item) }
    check(processor_time() < deadline, "{job} takes under {limit}")
  }
}

fn Order.of(self, count: Size) -> List<u64> {
  List.filled_by(count, place => u64(match self {
    :rising => place
    :falling => count - 1 - place
    :shuffled => 7_919 * place % count
  }))
}

fn frame_of(size: u64) -> Frame { Frame { size: u32(size), references: [:slot(0)] } }

// Ten calls, 16 bytes apart, each with one more slot than the one before.
fn add_module(edit builder: TableBuilder, base: u64, first_size: u64 = 1) {
  for call in u64(0)..10 { builder.add(base + 16 * call, frame_of(first_size + call)) }
}

fn saved_module(first_size: u64 = 1) -> List<u8> {
  var compiler = TableBuilder.new()
  add_module(edit compiler, 0, first_size)
  compiler.build().save()
}

fn base_of(module: u64) -> u64 { module << 16 }

fn loaded(order: Order) -> TableBuilder {
  var builder = TableBuilder.new()
  bytes = saved_module()
  for module in order.of(module_count) { builder.load(bytes, base_of(module)) }
  builder
}

fn unload(edit builder: TableBuilder, module: u64) {
  check(builder.remove(base_of(module), base_of(module) + 0xffff) == 10, "a module has 10 calls")
}

fn counts(table: Table) -> (Int, Int) { (table.call_count(), table.description_count) }

fn unload_every_module(loading: Order, removing: Order) {
  var builder = loaded(loading)
  check(counts(builder.build()) == (400_000, 10), "every module is loaded")
  job = "unloading in {removing.name} order, after loading in {loading.name} order,"
  check_time(job, 2s, removing.of(module_count), module => unload(edit builder, module))
  check(counts(builder.build()) == (0, 0), "nothing is left")
}

fn replace_every_module() {
  var builder = loaded(:shuffled), singly = TableBuilder.new()
  bytes = saved_module()
  check_time("replacing every module", 2s, Order.shuffled.of(module_count), module => {
    unload(edit builder, module)
    builder.load(bytes, base_of(module) + 0x100)
  })

  table = builder.build()
  check(counts(table) == (400_000, 10), "every module is back")
  check(not table.has(0x1_0000) and table.describe(0x1_0100) == frame_of(1), "they've moved")
  for module in u64(0)..module_count { add_module(edit singly, base_of(module) + 0x100) }
  check(table.save() == singly.build().save(), "replacing leaves no trace in the bytes")
}

fn remove_empty_ranges() {
  var builder = loaded(:shuffled)
  before = builder.build().save()
  check_time("removing empty ranges", 1s, Order.shuffled.of(module_count), module => {
    check(builder.remove(base_of(module) + 0x91, base_of(module) + 0xffff) == 0, "it's empty")
  })

  check(builder.build().save() == before, "removing nothing changes nothing")
}

fn remove_single_calls_from_the_top() {
  var builder = TableBuilder.new()
  for call in Order.shuffled.of(400_000) { builder.add(16 * call, frame_of(1)) }
  check_time("removing single calls", 2s, Order.falling.of(400_000), call => {
    if call == 0 {
      table = builder.build()
      check(table.call_count() == 1 and table.has(0), "only the lowest call is left")
    }

    check(builder.remove(16 * call, 16 * call) == 1, "an address has one call")
  })
}

fn unload_modules_that_share_no_description() {
  var builder = TableBuilder.new()
  for module in Order.shuffled.of(module_count) {
    builder.load(saved_module(10 * module + 1), base_of(module))
  }

  first = builder.build()
  others = Order.falling.of(module_count).filter(module => module != 7)
  check_time("unloading all but one module", 2s, others, module => unload(edit builder, module))
  next = builder.build()
  check(counts(next) == (10, 10) and next.describe(0x7_0000) == frame_of(71), "module 7 is left")
  check(counts(first) == (400_000, 400_000), "the first table's counts are the same")
  for call in u64(0)..400_000 {
    address = base_of(call / 10) + 16 * (call % 10)
    check(first.describe(address) == frame_of(call + 1), "the first table still has every call")
  }
}

fn main() {
  for loading in Order.all {
    for removing in Order.all { unload_every_module(loading, removing) }
  }

  replace_every_module()
  remove_empty_ranges()
  remove_single_calls_from_the_top()
  unload_modules_that_share_no_description()
}
