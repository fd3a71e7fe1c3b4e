// The main benchmark, which times a large compiled program that collects often. It builds one
// table, looks up a million addresses, and then collects with the package's heap and with a
// collector of its own. The arguments are how many collections each makes, and optionally a shape
// (see `Shape`).
//
// The times go to standard error. Standard output has checksums of the threads, so two
// builds can be compared with `stet profile`.

import random { Rng }
import rootmaps { CopyingHeap, Derived, Frame, Location, Saved, Table, TableBuilder, Thread }

// `usual` is the load that the package was tuned on. The others show what that tuning costs
// elsewhere: `unusual` has large frames and objects, and registers that frames share.
pub table Shape | functions: Int | threads: Int | deepest: Int | objects: Int | scale: Int {
  usual         | 20_000         | 200          | 20_000       | 50_000       | 1
  tiny          | 3              | 0            | 5            | 5            | 1
  unusual       | 2_000          | 20           | 2_000        | 5_000        | 12
}

const global_count = 64

// In the unusual shape, functions keep references here without saving it.
const shared_register = Location.register(255)

data BadArguments {}

BadArguments is Shown {
  fn text(self) -> Text {
    "give a number of collections, and then usual, tiny or unusual"
  }
}

// Returns the frames of one function's calls, each of which differs little from the one before.
fn any_function(shape: Shape, edit rng: Rng) -> List<Frame> {
  size = shape.scale * rng.between(2, if rng.below(50) == 0 { 300 } else { 25 })
  registers = rng.sample(List.filled_by(16 * shape.scale, n => u8(n)), rng.between(0, min(6, size)))
  saved = List.filled_by(registers.size, n => Saved { register: registers[n], slot: u32(n) })
  var locations: List<Location> = registers.map(register => Location.register(register))
  for slot in u32(saved.size)..u32(size) { locations.push(:slot(slot)) }
  if shape is :unusual and rng.chance(0.3) { locations.push(shared_register) }

  var is_live = locations.map(location => rng.chance(if location is :slot(_) { 0.3 } else { 0.4 }))
  List.filled_by(rng.between(1, 20), _ => {
    if rng.chance(0.6) {
      changed = rng.below(locations.size)
      is_live[changed] = not is_live[changed]
    }

    var frame = Frame { size: u32(size), saved }
    for i, location in locations {
      if is_live[i] { frame.references.push(location) }
    }

    if rng.chance(0.1) and rng.choice(frame.references) is some(base) {
      if is_live.find(false) is some(i) and locations[i] != shared_register {
        frame.derived.push(Derived { pointer: locations[i], base })
      }
    }

    frame
  })
}

// Returns the table and its return addresses. The time leaves out making up the functions.
fn build(shape: Shape, edit rng: Rng) -> (Table, List<u64>) {
  var builder = TableBuilder.new(), addresses = List<u64>(), address: u64 = 0x40_0000, adding = 0s
  for _ in 0..shape.functions {
    frames = any_function(shape, edit rng)
    for _ in frames {
      address += u64(rng.between(5, 90))
      addresses.push(address)
    }

    started = Clock.monotonic()
    for i, frame in frames {
      builder.add(addresses[addresses.size - frames.size + i], frame)
    }

    adding += Clock.monotonic() - started
  }

  started = Clock.monotonic()
  table = builder.build()
  Log.line("add: {adding.micros()} us, and build: {(Clock.monotonic() - started).micros()} us")
  Log.line("table: {table.byte_size()} bytes")
  Console.print("{table.call_count()} calls share {table.description_count} descriptions")
  (table, addresses)
}

fn look_up(table: Table, addresses: [u64], edit rng: Rng) {
  var found = 0, locations = 0
  started = Clock.monotonic()
  for _ in 0..1_000_000 {
    found += Int(table.has(addresses[rng.below(addresses.size)]))
  }

  halfway = Clock.monotonic()
  for _ in 0..1_000_000 {
    frame = table.describe(addresses[rng.below(addresses.size)]) else panic("a call is missing")
    locations += frame.references.size + frame.derived.size + frame.saved.size
  }

  Log.line(
    "has: {(halfway - started).ms()} ms, and describe: {(Clock.monotonic() - halfway).ms()} ms"
  )
  Console.print("{found} lookups found {locations} locations")
}

// What the program needs from either collector.
trait Memory {
  new_object(edit self, references: Size, numbers: Size) -> u64
  read(self, address: u64) -> u64
  write(edit self, address: u64, word: u64)
  add_global(edit self, object: u64)
  global(self, index: Size) -> u64
  collect_all(edit self, table: Table, edit threads: [Thread])
}

type PackageHeap { heap: CopyingHeap }

PackageHeap is Memory {
  fn new_object(edit self, references: Size, numbers: Size) -> u64 {
    @heap.allocate(references, numbers) catch problem { panic("{problem}") }
  }

  fn read(self, address: u64) -> u64 {
    @heap.load(address) catch problem { panic("{problem}") }
  }

  fn write(edit self, address: u64, word: u64) {
    @heap.store(address, word) catch problem { panic("{problem}") }
  }

  fn add_global(edit self, object: u64) { @heap.globals.push(object) }

  fn global(self, index: Size) -> u64 { @heap.globals[index] }

  fn collect_all(edit self, table: Table, edit threads: [Thread]) {
    @heap.collect(table, edit threads) catch problem { panic("{problem}") }
  }
}

// The caller's own collector, with two halves of one list. An object's header has its counts of
// references and fields, above a low bit of 1. Once it's copied, the header is its new address.
type OwnHeap { words: List<u64>, next: Size = 0, globals: List<u64> = [] }

const own_start: u64 = 0x7000_0000_0000

fn own_index(address: u64) -> Size { Int((address - own_start) / 8) }

fn OwnHeap.move(edit self, address: u64) -> u64 {
  at = own_index(address) - 1
  header = @words[at]
  if header & 1 == 0 { return header }

  size = Int(header >> 32) + 1
  for i in 0..size { @words[@next + i] = @words[at + i] }
  @words[at] = own_start + 8 * u64(@next + 1)
  @next += size
  @words[at]
}

OwnHeap is Memory {
  fn new_object(edit self, references: Size, numbers: Size) -> u64 {
    @words[@next] = (u64(references + numbers) << 32) | (u64(references) << 1) | 1
    address = own_start + 8 * u64(@next + 1)
    @next += 1 + references + numbers
    address
  }

  fn read(self, address: u64) -> u64 { @words[own_index(address)] }

  fn write(edit self, address: u64, word: u64) { @words[own_index(address)] = word }

  fn add_global(edit self, object: u64) { @globals.push(object) }

  fn global(self, index: Size) -> u64 { @globals[index] }

  fn collect_all(edit self, table: Table, edit threads: [Thread]) {
    @next = if @next < @words.size / 2 { @words.size / 2 } else { 0 }
    var scan = @next
    rootmaps.update_roots(table, edit threads, base => @move(base)) catch problem {
      panic("{problem}")
    }

    for i in 0..@globals.size { @globals[i] = @move(@globals[i]) }
    while scan < @next {
      header = @words[scan]
      for at in scan + 1..scan + 1 + Int(u32.wrap(header) >> 1) {
        if @words[at] != 0 { @words[at] = @move(@words[at]) }
      }

      scan += Int(header >> 32) + 1
    }
  }
}

// Returns an object's counts of references and numbers. It has at least one number.
inline fn any_counts(shape: Shape, edit rng: Rng) -> (Size, Size) {
  fields = shape.scale * rng.between(2, 8)
  references = rng.below(fields)
  (references, fields - references)
}

fn any_reference(objects: [u64], edit rng: Rng) -> u64 {
  if rng.below(20) == 0 { 0 } else { objects[rng.below(objects.size)] }
}

fn live_objects<M: Memory>(edit memory: M, shape: Shape, edit rng: Rng) -> List<u64> {
  counts = List.filled_by(shape.objects, _ => any_counts(shape, edit rng))
  objects = counts.map(((references, numbers)) => memory.new_object(references, numbers))
  for i, (references, numbers) in counts {
    for field in 0..references + numbers {
      word = if field < references { any_reference(objects, edit rng) } else { rng.next() }
      memory.write(objects[i] + 8 * u64(field), word)
    }
  }

  for _ in 0..global_count { memory.add_global(objects[rng.below(objects.size)]) }
  objects
}

// Enters a function, which saves its registers, fills its frame, and makes a call.
fn enter(edit thread: Thread, address: u64, frame: Frame, objects: [u64], edit rng: Rng) {
  var slots = List.filled_by(frame.size, _ => rng.next() >> rng.below(64))
  for entry in frame.saved { slots[entry.slot] = thread.registers[entry.register] }
  var words = Map.of(frame.references, location => (location, any_reference(objects, edit rng)))
  for entry in frame.derived {
    words[entry.pointer] = (words.get(entry.base) else 0) +% u64.wrap(rng.between(-99, 99))
  }

  for location, word in words {
    match location {
      :slot(slot) => slots[slot] = word
      :register(register) => thread.registers[register] = word
    }
  }

  thread.push_frame(slots, address)
}

fn any_threads(
  shape: Shape,
  table: Table,
  addresses: [u64],
  objects: [u64],
  edit rng: Rng,
) -> List<Thread> {
  hot = List.filled_by(2_000, _ => addresses[rng.below(addresses.size)])
  List.filled_by(shape.threads + 1, index => {
    var thread = Thread { registers: List.filled(if shape is :unusual { 256 } else { 16 }, u64(0)) }
    for _ in 0..if index == shape.threads / 3 { shape.deepest } else { rng.between(20, 300) } {
      address = rng.choice(if rng.chance(0.8) { hot[..] } else { addresses }) else 0
      frame = table.describe(address) else panic("a call is missing")
      enter(edit thread, address, frame, objects, edit rng)
    }

    thread
  })
}

// Allocates short-lived objects, which refer to each other and to the globals.
fn make_garbage<M: Memory>(edit memory: M, shape: Shape, edit rng: Rng) {
  var previous = u64(0)
  for i in 0..shape.objects {
    (references, numbers) = any_counts(shape, edit rng)
    object = memory.new_object(references, numbers)
    for field in 0..references {
      target = if field == 0 { previous } else { memory.global((i + field) % global_count) }
      memory.write(object + 8 * u64(field), target)
    }

    for field in references..references + numbers { memory.write(object + 8 * u64(field), u64(i)) }
    previous = object
  }
}

fn checksum<M: Memory>(memory: M, threads: [Thread]) -> u64 {
  var sum = u64(0)
  for thread in threads {
    for word in thread.registers { sum = (sum ^ word).rotate_left(5) *% 0x9e37_79b9_7f4a_7c15 }
    for word in thread.stack { sum = (sum ^ word).rotate_left(5) *% 0x9e37_79b9_7f4a_7c15 }
  }

  for i in 0..global_count { sum +%= memory.read(memory.global(i)) }
  sum
}

// Returns a checksum of the threads afterward.
fn time_collections<M: Memory>(
  name: Str,
  take memory: M,
  shape: Shape,
  table: Table,
  addresses: [u64],
  count: Int,
) -> u64 {
  var rng = random.new(2), running = 0s, collecting = 0s
  objects = live_objects(edit memory, shape, edit rng)
  var threads = any_threads(shape, table, addresses, objects, edit rng)
  for _ in 0..count {
    started = Clock.monotonic()
    make_garbage(edit memory, shape, edit rng)
    stopped = Clock.monotonic()
    memory.collect_all(table, edit threads)
    running += stopped - started
    collecting += Clock.monotonic() - stopped
  }

  Log.line(
    "{name} took {running.ms()} ms to allocate and write, and {collecting.ms()} ms to collect"
  )
  sum = checksum(memory, threads)
  Console.print("{name}: {sum.hex(16)}")
  sum
}

// Returns the checksum for each collector.
pub fn run(shape: Shape, count: Int) -> (u64, u64) {
  var rng = random.new(1)
  (table, addresses) = build(shape, edit rng)
  look_up(table, addresses, edit rng)

  capacity = 2 * shape.objects * (8 * shape.scale + 1)
  package = PackageHeap { heap: CopyingHeap.new(capacity) }
  first = time_collections("collect", package, shape, table, addresses, count)
  own = OwnHeap { words: List.filled(2 * capacity + 2, u64(0)) }
  (first, time_collections("update_roots", own, shape, table, addresses, count))
}

fn main() {
  arguments = Env.args()
  count = arguments.first()?.to_int() else fail BadArguments {}
  shape = if arguments.get(1) is some(name) { Shape.from_name("{name}") } else { Shape.usual }
  _ = run(shape else fail BadArguments {}, count)
}
