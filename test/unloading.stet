// Checks that unloading is quick, however many calls stay: among 40,000 modules of 10 calls, in
// several orders, and in random lives of a builder.

import random { Rng }
import rootmaps { Frame, TableBuilder }
import unix { Process }
import ./helpers { check, counts }

const module_count = 40_000

type Order = rising | falling | shuffled

// Other scripts run beside this one, so the clock would also count the wait for a core.
fn processor_time() -> Duration {
  :ok(user, system, _) = Process.resource_usage() else panic("the time can't be measured")
  Duration.from_ms((user + system) / 1_000)
}

// Takes a step for each item, and panics soon after the time has run out.
inline fn check_time<T, E>(job: Str, limit: Duration, items: [T], step: fn(T) fails E) fails E {
  deadline = processor_time() + limit
  for batch in items.chunks(500) {
    for item in batch { step(item) }
    check(processor_time() < deadline, "{job} takes under {limit}")
  }
}

fn Order.of(self, count: Size) -> List<u64> {
  List.filled_by(count, place => u64(match self {
    :rising => place
    :falling => count - 1 - place
    :shuffled => 7_919 * place % count
  }))
}

fn frame_of(size: u64) -> Frame { Frame { size: u32(size), references: [:slot(0)] } }

// Its calls are 16 bytes apart, and each has one more slot than the one before.
fn add_module(edit builder: TableBuilder, base: u64, first_size: u64 = 1, calls: u64 = 10) {
  for call in u64(0)..calls { builder.add(base + 16 * call, frame_of(first_size + call)) }
}

fn saved_module(first_size: u64 = 1, calls: u64 = 10) -> List<u8> {
  var compiler = TableBuilder.new()
  add_module(edit compiler, 0, first_size, calls)
  compiler.build().save()
}

fn base_of(module: u64) -> u64 { module << 16 }

fn loaded(order: Order) -> TableBuilder {
  var builder = TableBuilder.new()
  bytes = saved_module()
  for module in order.of(module_count) { builder.load(bytes, base_of(module)) }
  builder
}

fn unload(edit builder: TableBuilder, module: u64) {
  check(builder.remove(base_of(module), base_of(module) + 0xffff) == 10, "a module has 10 calls")
}

fn unload_every_module(loading: Order, removing: Order) {
  var builder = loaded(loading)
  check(counts(builder.build()) == (400_000, 10), "every module is loaded")
  job = "unloading in {removing.name} order, after loading in {loading.name} order,"
  check_time(job, 2s, removing.of(module_count), module => unload(edit builder, module))
  check(counts(builder.build()) == (0, 0), "nothing is left")
}

fn replace_every_module() {
  var builder = loaded(:shuffled), singly = TableBuilder.new()
  bytes = saved_module()
  check_time("replacing every module", 2s, Order.shuffled.of(module_count), module => {
    unload(edit builder, module)
    builder.load(bytes, base_of(module) + 0x100)
  })

  table = builder.build()
  check(counts(table) == (400_000, 10), "every module is back")
  check(not table.has(0x1_0000) and table.describe(0x1_0100) == frame_of(1), "they've moved")
  for module in u64(0)..module_count { add_module(edit singly, base_of(module) + 0x100) }
  check(table.save() == singly.build().save(), "replacing leaves no trace in the bytes")
}

fn remove_empty_ranges() {
  var builder = loaded(:shuffled)
  before = builder.build().save()
  check_time("removing empty ranges", 1s, Order.shuffled.of(module_count), module => {
    check(builder.remove(base_of(module) + 0x91, base_of(module) + 0xffff) == 0, "it's empty")
  })

  check(builder.build().save() == before, "removing nothing changes nothing")
}

fn remove_single_calls_from_the_top() {
  var builder = TableBuilder.new()
  for call in Order.shuffled.of(400_000) { builder.add(16 * call, frame_of(1)) }
  check_time("removing single calls", 2s, Order.falling.of(400_000), call => {
    if call == 0 {
      table = builder.build()
      check(table.call_count() == 1 and table.has(0), "only the lowest call is left")
    }

    check(builder.remove(16 * call, 16 * call) == 1, "an address has one call")
  })
}

fn unload_modules_that_share_no_description() {
  var builder = TableBuilder.new()
  for module in Order.shuffled.of(module_count) {
    builder.load(saved_module(10 * module + 1), base_of(module))
  }

  first = builder.build()
  others = Order.falling.of(module_count).filter(module => module != 7)
  check_time("unloading all but one module", 2s, others, module => unload(edit builder, module))
  next = builder.build()
  check(counts(next) == (10, 10) and next.describe(0x7_0000) == frame_of(71), "module 7 is left")
  check(counts(first) == (400_000, 400_000), "the first table's counts are the same")
  for call in u64(0)..400_000 {
    address = base_of(call / 10) + 16 * (call % 10)
    check(first.describe(address) == frame_of(call + 1), "the first table still has every call")
  }
}

// A life has this many modules, of 1 to 7 calls, so it has about as many calls as the cases above.
const life_size = 100_000

// A round takes one kind of step, once for each module.
type Step =
  | replace
  // One module comes and goes, while all the others stay.
  | replace_one
  | remove_last_calls
  | remove_gap
  | unload
  // The range also covers all the modules that went before.
  | unload_from_zero

// A module, as a compiler made it.
type Kind { first_size: u64, calls: u64, bytes: List<u8> }

// A builder, and what it should have: each module's first frame size, and how many calls are left.
type Life {
  rng: Rng,
  kinds: [Kind],
  chance_of_adding_singly: F64,
  builder: TableBuilder = TableBuilder.new(),
  first_sizes: List<u64> = List.filled(life_size, u64(0)),
  calls: List<u64> = List.filled(life_size, u64(0)),
}

fn Life.any_order(edit self) -> List<u64> {
  var modules = Order.rising.of(life_size)
  match @rng.below(4) {
    0 => @rng.shuffle(edit modules)
    1 => modules.sort_by_int(module => (Int(module) - life_size / 2).abs())
    else => {}
  }

  if @rng.chance(0.5) { modules.reverse() }
  modules
}

fn Life.place(edit self, module: u64) {
  kind = @kinds[@rng.below(@kinds.size)]
  if @rng.chance(@chance_of_adding_singly) {
    add_module(edit @builder, base_of(module), kind.first_size, kind.calls)
  } else {
    @builder.load(kind.bytes, base_of(module))
  }

  @first_sizes[module] = kind.first_size
  @calls[module] = kind.calls
}

// Removes from the address `first` to a module's end, which should leave it `kept` calls at most.
fn Life.remove(edit self, first: u64, module: u64, kept: u64) {
  left = min(@calls[module], kept)
  removed = @builder.remove(first, base_of(module) + 0xffff)
  check(removed == @calls[module] - left, "a removal counts the calls in its range")
  @calls[module] = left
}

fn Life.run_round(edit self, step: Step) {
  modules = match step {
    :replace_one => List.filled(life_size, @any_order()[0])
    :unload_from_zero => Order.rising.of(life_size)
    else => @any_order()
  }

  check_time("a round of {step.name}", 3s, modules, module => {
    kept = match step {
      :remove_last_calls => u64(@rng.between(1, 6))
      :remove_gap => 7
      else => 0
    }

    @remove(if step is :unload_from_zero { 0 } else { base_of(module) + 16 * kept }, module, kept)
    if step is :replace | :replace_one { @place(module) }
  })

  var singly = TableBuilder.new()
  for module, calls in @calls {
    add_module(edit singly, base_of(u64(module)), @first_sizes[module], calls)
  }

  check(@builder.build().save() == singly.build().save(), "just the removed calls have gone")
}

// Modules share a few descriptions or have many, and are loaded, added singly or both.
fn random_lives() {
  kinds = List.filled_by(life_size, kind => {
    (first_size, calls) = (u64(7 * kind + 1), u64(kind % 7 + 1))
    Kind { first_size, calls, bytes: saved_module(first_size, calls) }
  })

  for seed in 0..6 {
    var life = Life {
      rng: random.new(u64(seed)),
      kinds: if seed < 3 { kinds[..7] } else { kinds[..] },
      chance_of_adding_singly: F64(seed % 3) / 2.0,
    }

    var steps: List<Step> = [:replace, :replace_one, :remove_last_calls, :remove_gap]
    life.rng.shuffle(edit steps)
    steps.push(if seed % 2 == 0 { :unload } else { :unload_from_zero })
    for module in life.any_order() { life.place(module) }
    for step in steps { life.run_round(step) }
  }
}

fn main() {
  random_lives()
  for loading in Order.all {
    for removing in Order.all { unload_every_module(loading, removing) }
  }

  replace_every_module()
  remove_empty_ranges()
  remove_single_calls_from_the_top()
  unload_modules_that_share_no_description()
}
