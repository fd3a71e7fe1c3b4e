// A run of simulated memory, filled with objects from its start.
//
// An object is a header word, which counts its fields, and then the fields. Its address is that of
// the word after its header.

pub const word_size = 8

// During a collection, the header of an object that's been copied is replaced by its new address.
pub type Kind = header | reference | number | new_address

pub data Space {
  // The address of the first word.
  start: u64,
  words: List<u64> = [],
  // What each word is, so that any address can be checked in one step.
  kinds: List<Kind> = [],
} where kinds.size == words.size

pub inline fn Space.address_of(self, index: Size) -> u64 { @start + word_size * u64(index) }

// Returns which word starts at an address, even if that's past the end of the space.
inline fn Space.index_of(self, address: u64) -> Int? {
  if address < @start or (address - @start) % word_size != 0 { return none }
  Int((address - @start) / word_size)
}

pub inline fn Space.has_object(self, address: u64) -> Bool {
  @index_of(address) is some(index) and @kinds.get(index - 1) == :header
}

// Returns which word is at an address, if it's a field of some object.
pub inline fn Space.find_field(self, address: u64) -> Size? {
  index = try @index_of(address)
  if @kinds.get(index) is some(:reference | :number) { index } else { none }
}

// Adds an object whose fields are all 0, and returns its address.
pub fn Space.add_object(edit self, references: Size, numbers: Size) -> u64 {
  address = @address_of(@words.size + 1)
  @words.push(u64(references + numbers))
  @words.grow_by(references + numbers, 0)
  @kinds.push(:header)
  @kinds.grow_by(references, :reference)
  @kinds.grow_by(numbers, :number)
  address
}

inline fn Space.append(edit self, words: [u64], kinds: [Kind]) {
  require kinds.size == words.size

  @words.extend(words)
  @kinds.extend(kinds)
}

// Removes every object, and keeps the memory for use at another address.
pub fn Space.restart_at(edit self, start: u64) {
  @start = start
  @words.clear()
  @kinds.clear()
}

// Copies an object to the end of another space, unless it's there already, and returns its address
// there. The copy's references still lead back here, until `copy_reachable` has run.
pub inline fn Space.copy_object(edit self, address: u64, edit to: Space) -> u64 {
  header = Int((address - @start) / word_size) - 1
  if @kinds[header] is :new_address { return @words[header] }

  new_address = to.address_of(to.words.size + 1)
  end = header + 1 + Int(@words[header])
  to.append(@words[header..end], @kinds[header..end])
  @words[header] = new_address
  @kinds[header] = :new_address
  new_address
}

// Copies all that the objects in `to` can reach. This is Cheney's algorithm, in which the copies
// are also the queue of work, so a long chain of objects needs no stack.
pub fn Space.copy_reachable(edit self, edit to: Space) {
  var index = 0
  while index < to.words.size {
    if to.kinds[index] is :reference and to.words[index] != 0 {
      to.words[index] = @copy_object(to.words[index], edit to)
    }

    index += 1
  }
}
