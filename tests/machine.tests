// Runs random programs on a simulated machine, collecting as they go.
//
// The model never walks a stack or looks at an address. It knows what each function believes it
// holds, such as "12 bytes before object 3". The machine saves and restores registers as compiled
// code would, and whenever a function resumes, its words have to mean what they did before.

import random { Rng }
import rootmaps { BadStack, CopyingHeap, Derived, Frame, Location, Saved, Table, TableBuilder }
import rootmaps { Thread }

const register_count = 4

// An object is known by its position in `Machine.objects`, and a small integer by its word.
type Target = null | object(Size) | integer(u64)
type Value = number(u64) | reference(Target) | derived(Location, u64)

// In the heap, an object's fields are its links, its own position, and a number that looks like
// an address.
data Object { links: List<Target>, decoy: u64 }

data Call { return_address: u64, frame: Frame, values: Map<Location, Value> }

type Machine {
  rng: Rng,
  heap: CopyingHeap = CopyingHeap.new(1 << 20),
  builder: TableBuilder = TableBuilder.new(),
  threads: List<Thread>,
  calls: List<List<Call>>,
  objects: List<Object> = [],
  // Where the objects are that were made, or found by `check`, since the last collection.
  addresses: Map<Size, u64> = Map(),
  last_return_address: u64 = 0x40_0000,
}

fn Machine.new(seed: u64) -> Machine {
  thread = Thread { registers: List.filled(register_count, u64(0)) }
  Machine { rng: random.new(seed), threads: [thread, thread], calls: [[], []] }
}

fn Machine.any_object(edit self) -> Target {
  if @rng.chance(0.85) and @rng.choice(@addresses.keys()) is some(id) { :object(id) } else { :null }
}

// A small integer is within a word of an object's address, or of null.
fn Machine.any_target(edit self) -> Target {
  object = @any_object()
  if @rng.chance(0.8) { return object }
  :integer(@word_for(object) +% u64.wrap(2 * @rng.between(-4, 3) + 1))
}

fn Machine.word_for(self, target: Target) -> u64 {
  match target {
    :null => 0
    :object(id) => @addresses.get(id) else panic("only objects that are known to be alive are used")
    :integer(word) => word
  }
}

fn Machine.allocate(edit self) {
  link_count = @rng.below(4)
  address = @heap.allocate(references: link_count, numbers: 2)
  id = @objects.size
  @addresses[id] = address
  decoy = @word_for(@any_object())
  @objects.push(Object { links: List.filled(link_count, Target.null), decoy })
  @heap.store(address + 8 * u64(link_count), u64(id))
  @heap.store(address + 8 * u64(link_count + 1), decoy)
}

fn Machine.link(edit self) {
  :object(id) = @any_object() else return
  for field in 0..@objects[id].links.size {
    target = @any_target()
    @objects[id].links[field] = target
    @heap.store(@word_for(:object(id)) + 8 * u64(field), @word_for(target))
  }
}

// Enters a function, which saves some registers, fills its frame and those registers, and calls.
fn Machine.enter(edit self, thread: Size) {
  // A few frames are large enough to need numbers of two bytes in the table.
  var frame = Frame { size: u32(@rng.below(if @rng.chance(0.05) { 150 } else { 7 })) }
  var slots = List.filled(frame.size, u64(0)), free_slots = List.filled_by(frame.size, n => u32(n))
  @rng.shuffle(edit free_slots)

  var locations = List<Location>()
  for register in u8(0)..register_count {
    if @rng.chance(0.5) and free_slots.pop() is some(slot) {
      frame.saved.push(Saved { register, slot })
      slots[slot] = @threads[thread].registers[register]
      locations.push(:register(register))
    }
  }

  for slot in free_slots { locations.push(:slot(slot)) }
  @rng.shuffle(edit locations)

  var values = Map<Location, Value>(), words = Map<Location, u64>()
  for location in locations {
    target = @any_target()
    if @rng.chance(0.3) and @rng.choice(frame.references) is some(base) {
      distance = if @rng.chance(0.2) { @rng.next() } else { u64.wrap(@rng.between(-99, 99)) }
      frame.derived.push(Derived { pointer: location, base })
      values[location] = :derived(base, distance)
      words[location] = (words.get(base) else panic("a base is filled first")) +% distance
    } else if @rng.chance(0.6) {
      frame.references.push(location)
      values[location] = :reference(target)
      words[location] = @word_for(target)
    } else {
      values[location] = :number(@word_for(target))
      words[location] = @word_for(target)
    }
  }

  for location, word in words {
    match location {
      :slot(slot) => slots[slot] = word
      :register(register) => @threads[thread].registers[register] = word
    }
  }

  // It may also use a reference that its caller left in a register, without saving it.
  if @calls[thread].last() is some(caller) {
    for location, value in caller.values {
      if location is :register(_) and value is :reference(_) and not values.has(location) {
        frame.references.push(location)
        values[location] = value
      }
    }
  }

  @last_return_address += u64(@rng.between(1, 300))
  @builder.add(@last_return_address, frame)
  @threads[thread].push_frame(slots, @last_return_address)
  @calls[thread].push(Call { return_address: @last_return_address, frame, values })
}

fn word_at(thread: Thread, call: Call, location: Location) -> u64 {
  match location {
    :slot(slot) => thread.stack[thread.stack.size - 1 - call.frame.size + slot]
    :register(register) => thread.registers[register]
  }
}

// Returns from the innermost function, and restores the registers that it saved.
fn leave(edit thread: Thread, call: Call) {
  expect thread.stack.last() == call.return_address
  for saved in call.frame.saved {
    thread.registers[saved.register] = word_at(thread, call, :slot(saved.slot))
  }

  thread.stack.truncate(thread.stack.size - 1 - call.frame.size)
}

// Unwinds a copy of each thread, checking all that each function can see, and finds the objects.
fn Machine.check(edit self) {
  @addresses = Map()
  for index in 0..@threads.size {
    var thread = copy @threads[index]
    for call in @calls[index].reversed() {
      for location, value in call.values {
        word = word_at(thread, call, location)
        match value {
          :number(number) => expect word == number
          :derived(base, distance) => expect word -% word_at(thread, call, base) == distance
          :reference(target) => @check_reference(word, target)
        }
      }

      leave(edit thread, call)
    }

    expect thread == Thread { registers: List.filled(register_count, u64(0)) }
  }
}

fn Machine.check_reference(edit self, word: u64, target: Target) {
  if target is :object(id) and not @addresses.has(id) {
    @addresses[id] = word
    links = copy @objects[id].links
    expect @heap.has_object(word) and @heap.load(word + 8 * u64(links.size)) == u64(id)
    expect @heap.load(word + 8 * u64(links.size + 1)) == @objects[id].decoy
    for field, link in links { @check_reference(@heap.load(word + 8 * u64(field)), link) }
  }

  expect word == @word_for(target)
}

fn Machine.collect(edit self) {
  before = @addresses.values()
  @heap.collect(@builder.build(), edit @threads)
  @check()

  // Every object has moved or died, and only those that can be reached take up room.
  expect not before.any(address => @heap.has_object(address))
  expect @heap.used_words() == @addresses.keys().sum(id => 3 + @objects[id].links.size)
}

// Damages one return address, anywhere in a stack, and expects a collection to change nothing.
fn Machine.collect_damaged(edit self, thread: Size) {
  if @calls[thread].is_empty() { return }
  depth = @rng.between(1, @calls[thread].size)
  position = @calls[thread][..depth].sum(call => Int(call.frame.size) + 1) - 1
  var damaged = copy @threads
  damaged[thread].stack[position] = @last_return_address + 1
  var heap = copy @heap, threads = copy damaged
  heap.collect(@builder.build(), edit threads) catch BadStack(problem) {
    expect problem.thread == thread and problem.position == position
    expect problem.problem == :unknown_return_address
    expect heap == @heap and threads == damaged
    return
  }

  expect false
}

test "a program can't tell that its objects have moved" (seed: u64) {
  var machine = Machine.new(seed)
  for _ in 0..100 {
    thread = machine.rng.below(2)
    match machine.rng.below(16) {
      0..=4 => machine.allocate()
      5..=7 => machine.link()
      8..=11 => machine.enter(thread)
      12 | 13 => if machine.calls[thread].pop() is some(call) {
        leave(edit machine.threads[thread], call)
      }
      14 => machine.collect_damaged(thread)
      else => machine.collect()
    }
  }

  machine.collect()
}
