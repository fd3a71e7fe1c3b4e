// Gives the package and its plain version the same programs, sound and damaged, and compares all
// that a caller can see.

import random { Rng }
import rootmaps { BadCall, CopyingHeap, Derived, Frame, Location, Saved, Table, TableBuilder }
import rootmaps { Thread }
import ../core/fixtures { failure_of }
import ./plain { PlainHeap }

data Limits { calls: Int, threads: Int, depth: Int, objects: Int, damage: F64 }

type Program {
  rng: Rng,
  limits: Limits,
  registers: Int,
  // The chance that a frame names a register that it hasn't saved.
  sharing: F64,
  // The chance that a reference holds a small integer.
  integers: F64,
  builder: TableBuilder = TableBuilder.new(),
  frames: Map<u64, Frame> = Map(),
  heap: CopyingHeap,
  plain: PlainHeap,
  objects: List<u64> = [],
}

fn Program.new(seed: u64, limits: Limits) -> Program {
  var rng = random.new(seed)
  registers = rng.choice([0, 3, 16, 16, 16, 17, 70, 256]) else 0
  sharing = rng.choice([0.0, 0.0, 0.1, 0.6]) else 0.0
  integers = rng.choice([0.0, 0.1, 0.5]) else 0.0
  capacity = limits.objects * rng.between(5, 60)
  heap = CopyingHeap.new(capacity)
  Program { rng, limits, registers, sharing, integers, heap, plain: PlainHeap { capacity } }
}

// Most are small, and the rest are near the sizes at which a fast version changes its method.
fn Program.any_size(edit self) -> Int {
  if @rng.chance(0.9) { return @rng.below(12) }
  (@rng.choice([16, 32, 64, 128, 240, 256]) else 0) + @rng.between(-2, 2)
}

// Returns a sound frame, whose lists may be untidy.
fn Program.any_frame(edit self) -> Frame {
  var frame = Frame { size: u32(@any_size()) }
  var free = List.filled_by(frame.size, n => Location.slot(u32(n)))
  @rng.shuffle(edit free)

  var registers = List<Location>()
  for register in @rng.sample(
    List.filled_by(@registers, n => u8(n)),
    min(@registers, @any_size()),
  ) {
    if @rng.chance(@sharing) {
      registers.push(:register(register))
    } else if free.pop() is some(:slot(slot)) {
      frame.saved.push(Saved { register, slot })
      registers.push(:register(register))
    }
  }

  free.append(registers)
  @rng.shuffle(edit free)
  density = @rng.choice([0.1, 0.4, 0.4, 1.0]) else 0.0
  for location in free {
    if @rng.chance(0.1) and @rng.choice(frame.references) is some(base) {
      // If a shared register were often derived, nearly every stack would be refused.
      if location is :slot(_) or @rng.chance(if @sharing == 0.0 { 1.0 } else { @limits.damage }) {
        frame.derived.push(Derived { pointer: location, base })
      }
    } else if @rng.chance(density) {
      frame.references.push(location)
    }
  }

  if @rng.chance(0.1) and @rng.choice(frame.references) is some(location) {
    frame.references.push(location)
    frame.derived.push(Derived { pointer: location, base: location })
  }

  if @rng.chance(0.1) { frame.saved.extend(copy frame.saved) }
  frame
}

fn Program.compile(edit self) -> Table {
  var frame = @any_frame(), address = @rng.next() >> @rng.between(1, 63)
  for _ in 0..@rng.between(1, @limits.calls) {
    address = if @rng.chance(0.05) { @rng.next() >> 1 } else { address + u64(@rng.between(1, 90)) }
    if @rng.chance(0.7) { frame = @any_frame() }
    @builder.add(address, frame)
    @frames[address] = plain.tidied(frame)
  }

  table = @builder.build()
  expect table.call_count() == @frames.size
  expect table.description_count == Set.of(@frames.values()).size
  for known in @frames.keys() {
    for near in [known -% 1, known, known + 1] { expect table.describe(near) == @frames.get(near) }
  }

  table
}

fn Program.any_object(edit self) -> u64 {
  if @rng.chance(0.1) { 0 } else { @rng.choice(@objects) else 0 }
}

// Most of the small integers are close to an object, or to null.
fn Program.any_reference(edit self) -> u64 {
  if @rng.chance(@integers) { @any_address() | 1 } else { @any_object() }
}

fn Program.any_address(edit self) -> u64 {
  if @rng.chance(0.1) { return @rng.next() }
  @any_object() +% u64.wrap(@rng.between(-3, 12) * (@rng.choice([1, 8, 8]) else 0))
}

// Every slot and register looks like a reference, so that any mix of frames has sound roots.
fn Program.any_thread(edit self, depth: Int) -> Thread {
  var thread = Thread { registers: List.filled_by(@registers, _ => @any_reference()) }
  addresses = @frames.keys()
  for _ in 0..depth {
    address = @rng.choice(addresses) else 0
    size = @frames.get(address)?.size else 0
    thread.push_frame(List.filled_by(size, _ => @any_reference()), address)
  }

  if @rng.chance(@limits.damage) { thread.registers.truncate(@rng.below(@registers + 1)) }
  if @rng.chance(@limits.damage) { thread.stack.remove_range(0, min(thread.stack.size, 2)) }
  if @rng.chance(2.0 * @limits.damage) and thread.stack.size > 0 {
    thread.stack[@rng.below(thread.stack.size)] = @any_address()
  }

  thread
}

fn answer<T: Shown, E: Shown>(call: fn() -> T fails E) -> Text {
  "{call() catch problem { return "{problem}" }}"
}

fn Program.allocate_and_store(edit self) {
  for _ in 0..@rng.between(@limits.objects / 2, @limits.objects) {
    (references, numbers) = (@any_size() / @rng.between(1, 3), @any_size() / @rng.between(1, 3))
    object = @plain.allocate(references, numbers) catch problem {
      expect answer(() => @heap.allocate(references, numbers)) == "{problem}"
      continue
    }

    expect @heap.allocate(references, numbers) == object
    @objects.push(object)
    for field in u64(0)..u64(references + numbers) {
      if @rng.chance(0.5) { continue }
      word = if field < u64(references) { @any_reference() } else { @rng.next() }
      @heap.store(object + 8 * field, word)
      @plain.store(object + 8 * field, word)
    }

    address = @any_address()
    word = if @rng.chance(0.5) { @any_reference() } else { @any_address() }
    expect failure_of(() => @heap.store(address, word))
      == failure_of(() => @plain.store(address, word))
  }
}

fn Program.compare_heaps(edit self) {
  expect @heap.used_words() == @plain.words.size and @heap.globals == @plain.globals
  @objects.clear()
  for index in 0..@plain.words.size + 3 {
    address = @plain.address_of(index)
    expect @heap.has_object(address) == @plain.has_object(address)
    expect (@heap.load(address) catch _ { 2 }) == (@plain.load(address) catch _ { 2 })
    if @plain.has_object(address) { @objects.push(address) }
  }
}

fn Program.compare_walks(self, table: Table, threads: [Thread]) {
  var updated = copy threads, expected = copy threads, asked = List<u64>()
  roots = plain.find_roots(@frames, threads) catch problem {
    expect answer(() => rootmaps.find_roots(table, threads).size) == "{problem}"
    expect failure_of(() => rootmaps.update_roots(table, edit updated, _ => 1)) == "{problem}"
    expect updated == threads
    return
  }

  expect rootmaps.find_roots(table, threads) == roots

  // Each call gets a different answer, so the calls have to come in the same order.
  var calls = u64(0)
  rootmaps.update_roots(table, edit updated, base => {
    asked.push(base)
    base +% u64(asked.size)
  })

  plain.update(edit expected, roots, base => {
    calls += 1
    base +% calls
  })

  expect asked == roots.map(root => root.base) and updated == expected
}

fn compare(seed: u64, limits: Limits) {
  var program = Program.new(seed, limits)
  table = program.compile()
  for _ in 0..2 {
    program.allocate_and_store()
    var threads = List.filled_by(program.rng.between(limits.threads / 2, limits.threads), _ => {
      program.any_thread(program.rng.below(limits.depth) / program.rng.between(1, 3))
    })

    program.plain.globals = List.filled_by(program.rng.below(4), _ => {
      if program.rng.chance(limits.damage) {
        program.any_address()
      } else {
        program.any_reference()
      }
    })

    program.heap.globals = program.plain.globals
    program.compare_walks(table, threads)

    var expected = copy threads
    expect failure_of(() => program.heap.collect(table, edit threads))
      == failure_of(() => program.plain.collect(program.frames, edit expected))

    expect threads == expected
    program.compare_heaps()
  }
}

// Says the same in another order, and with a repeat of some entry in each list or none.
fn Program.reworded(edit self, frame: Frame) -> Frame {
  var other = plain.tidied(frame)
  if @rng.chance(0.3) and @rng.choice(other.references) is some(location) {
    other.derived.push(Derived { pointer: location, base: location })
  }

  reword(edit other.references, edit @rng)
  reword(edit other.derived, edit @rng)
  reword(edit other.saved, edit @rng)
  other
}

fn reword<T: Copy + Owned>(edit entries: List<T>, edit rng: Rng) {
  if rng.chance(0.3) and not entries.is_empty() { entries.push(entries[rng.below(entries.size)]) }
  rng.shuffle(edit entries)
}

// The sound frames that differ from a tidy one only in its size, or in the last entry of a list.
fn neighbours(frame: Frame) -> List<Frame> {
  var found: List<Frame> = [Frame { ..frame, size: frame.size + 1 }]
  if frame.references.last() is some(last) and not frame.derived.any(entry => entry.base == last) {
    found.push(Frame { ..frame, references: frame.references[..frame.references.size - 1] })
  }

  if not frame.derived.is_empty() {
    found.push(Frame { ..frame, derived: frame.derived[..frame.derived.size - 1] })
  }

  if not frame.saved.is_empty() {
    found.push(Frame { ..frame, saved: frame.saved[..frame.saved.size - 1] })
  }

  found
}

test "a description is stored once however it's worded, and never mistaken for another" (
  seed: u64,
) {
  var program =
    Program.new(seed, Limits { calls: 40, threads: 0, depth: 0, objects: 0, damage: 0.5 })
  before = program.compile()
  var calls = program.frames.entry_list()
  program.rng.shuffle(edit calls)
  for call in calls {
    program.builder.add(call.key, program.reworded(call.value))
    for other in neighbours(call.value) {
      expect program.builder.add(call.key, other) fails BadCall { problem: :described_twice, .. }
    }
  }

  expect program.builder.build().byte_size() == before.byte_size()

  // No address of `compile`'s has the top bit.
  for call in calls {
    program.builder.add(call.key | (1 << 63), program.reworded(call.value))
  }

  after = program.builder.build()
  expect after.call_count() == 2 * calls.size
  expect after.description_count == before.description_count
  for call in calls { expect after.describe(call.key | (1 << 63)) == call.value }
}

test "small programs get the plain version's answers" (seed: u64) {
  compare(seed, Limits { calls: 12, threads: 2, depth: 10, objects: 20, damage: 0.05 })
}

test "so do large ones" {
  set_time_limit(120s)
  (seed, damage) = each((u64(1), 0.0), (2, 0.0), (3, 0.0), (4, 0.02), (5, 0.02))
  compare(seed, Limits { calls: 300, threads: 16, depth: 1_200, objects: 6_000, damage })
}
