// Plain versions of the walk and the heap, which the package's fast ones have to match exactly: the
// same roots in the same order, the same new addresses, and the same failures.

import rootmaps { BadAccess, BadReference, BadStack, Frame, HeapFull, Location, Place, Root }
import rootmaps { StackProblem, Thread }

// Where a frame sees a register, and the base that an inner frame has tied that value to.
data Register { place: Place, base: u64? = none }

type Walk { roots: List<Root> = [], thread: Size = 0, registers: List<Register> = [] }

// The frames have to be sound.
pub fn find_roots(frames: Map<u64, Frame>, threads: [Thread]) -> List<Root> fails BadStack {
  var walk = Walk {}
  for index, thread in threads {
    walk.thread = index
    walk.registers =
      List.filled_by(min(thread.registers.size, 256), n => Register { place: :register(u8(n)) })

    var end = thread.stack.size
    while end > 0 {
      position = end - 1
      end = walk.visit(frames, thread, position) catch problem {
        fail BadStack { thread: index, position, return_address: thread.stack[position], problem }
      }
    }
  }

  walk.roots
}

// Within a frame, slot n comes just before register n.
fn order(location: Location) -> (Int, Int) {
  match location {
    :slot(number) => (Int(number), 0)
    :register(number) => (Int(number), 1)
  }
}

pub fn tidied(frame: Frame) -> Frame {
  Frame {
    size: frame.size,
    references: Set.of(frame.references).keys().sorted_by(order),
    derived: Set.of(frame.derived.filter(entry => entry.pointer != entry.base))
      .keys()
      .sorted_by(entry => order(entry.pointer)),
    saved: Set.of(frame.saved).keys().sorted_by(entry => entry.register),
  }
}

fn Walk.visit(edit self, frames: Map<u64, Frame>, thread: Thread, position: Size) -> Size
    fails StackProblem {
  frame = frames.get(thread.stack[position]) else fail :unknown_return_address
  start = Size.of(position - frame.size) else fail :truncated_frame
  for location in frame.references {
    @add(location, start, thread.word(@place_of(location, start)))
  }

  for entry in frame.derived {
    @add(entry.pointer, start, thread.word(@place_of(entry.base, start)))
  }

  for entry in frame.saved {
    if entry.register >= @registers.size { fail :missing_register(entry.register) }
    @registers[entry.register] = Register { place: :stack(start + entry.slot) }
  }

  start
}

fn Walk.place_of(self, location: Location, start: Size) -> Place fails StackProblem {
  match location {
    :slot(number) => :stack(start + number)
    :register(number) => @registers.get(number)?.place else fail :missing_register(number)
  }
}

fn Walk.add(edit self, location: Location, start: Size, base: u64) fails StackProblem {
  place = @place_of(location, start)
  if location is :register(number) {
    if @registers[number].base is some(earlier) {
      if earlier != base { fail :conflicting_register(number) }
      return
    }

    @registers[number].base = base
  }

  if base != 0 { @roots.push(Root { thread: @thread, place, base }) }
}

pub fn update(edit threads: [Thread], roots: [Root], move: fn(u64) -> u64) {
  for root in roots {
    distance = move(root.base) -% root.base
    match root.place {
      :stack(position) => threads[root.thread].stack[position] +%= distance
      :register(number) => threads[root.thread].registers[number] +%= distance
    }
  }
}

pub type Kind = header | reference | number

// A header is its object's count of fields.
pub data PlainHeap {
  capacity: Size,
  globals: List<u64> = [],
  start: u64 = 0x1000_0000,
  words: List<u64> = [],
  kinds: List<Kind> = [],
}

pub fn PlainHeap.address_of(self, index: Size) -> u64 { @start + 8 * u64(index) }

fn PlainHeap.index_of(self, address: u64) -> Int? {
  if address < @start or address % 8 != 0 { none } else { Int((address - @start) / 8) }
}

pub fn PlainHeap.has_object(self, address: u64) -> Bool {
  @index_of(address) is some(index) and @kinds.get(index - 1) == :header
}

fn PlainHeap.is_reference(self, word: u64) -> Bool {
  word == 0 or word % 2 == 1 or @has_object(word)
}

fn PlainHeap.field_at(self, address: u64) -> Size fails BadAccess {
  index = @index_of(address) else fail :not_a_field(address)
  if @kinds.get(index) is not some(:reference | :number) { fail :not_a_field(address) }
  index
}

pub fn PlainHeap.allocate(edit self, references: Size, numbers: Size) -> u64 fails HeapFull {
  needed_words = 1 + references + numbers
  free_words = @capacity - @words.size
  if needed_words > free_words { fail HeapFull { needed_words, free_words } }
  address = @address_of(@words.size + 1)
  @words.push(u64(references + numbers))
  @words.grow_by(references + numbers, 0)
  @kinds.push(:header)
  @kinds.grow_by(references, :reference)
  @kinds.grow_by(numbers, :number)
  address
}

pub fn PlainHeap.load(self, address: u64) -> u64 fails BadAccess { @words[@field_at(address)] }

pub fn PlainHeap.store(edit self, address: u64, word: u64) fails BadAccess {
  index = @field_at(address)
  if @kinds[index] is :reference and not @is_reference(word) { fail :not_an_object(word) }

  @words[index] = word
}

// Cheney's algorithm, in which the copies are also the queue of work.
pub fn PlainHeap.collect(edit self, frames: Map<u64, Frame>, edit threads: [Thread])
    fails BadStack | BadReference {
  roots = find_roots(frames, threads)
  for root in roots {
    if not @is_reference(root.base) { fail BadReference.in_thread(root) }
  }

  for index, global in @globals {
    if not @is_reference(global) { fail BadReference.in_global(index) }
  }

  var to = PlainHeap { capacity: @capacity, start: @address_of(@words.size) }
  var moved = Map.of_pairs([(u64(0), u64(0))]), index = 0
  update(edit threads, roots, base => @move(base, edit to, edit moved))
  globals = @globals.map(global => @move(global, edit to, edit moved))
  while index < to.words.size {
    if to.kinds[index] is :reference {
      to.words[index] = @move(to.words[index], edit to, edit moved)
    }

    index += 1
  }

  self = PlainHeap { ..to, globals }
}

fn PlainHeap.move(self, address: u64, edit to: PlainHeap, edit moved: Map<u64, u64>) -> u64 {
  if address % 2 == 1 { return address }
  moved.get_or_insert_by(address, () => {
    header = Int((address - @start) / 8) - 1
    end = header + 1 + Int(@words[header])
    new_address = to.address_of(to.words.size + 1)
    to.words.extend(@words[header..end])
    to.kinds.extend(@kinds[header..end])
    new_address
  })
}
