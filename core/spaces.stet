// A run of simulated memory, filled with objects from its start.
//
// An object is a header word, which counts its fields, and then the fields. Its address is that of
// the word after its header.

pub const word_size = 8

pub type Kind = header | reference | number

pub data Space {
  // The address of the first word.
  start: u64,
  words: List<u64> = [],
  // What each word is, so that any address can be checked in one step.
  kinds: List<Kind> = [],
} where kinds.size == words.size

pub inline fn Space.address_of(self, index: Size) -> u64 { @start + word_size * u64(index) }

// Returns which word starts at an address, even if that's past the end of the space.
inline fn Space.index_of(self, address: u64) -> Int? {
  if address < @start or (address - @start) % word_size != 0 { return none }
  Int((address - @start) / word_size)
}

pub inline fn Space.has_object(self, address: u64) -> Bool {
  @index_of(address) is some(index) and @kinds.get(index - 1) == :header
}

// Returns which word is at an address, if it's a field of some object.
pub inline fn Space.find_field(self, address: u64) -> Size? {
  index = try @index_of(address)
  if @kinds.get(index) is some(:reference | :number) { index } else { none }
}

// Adds an object whose fields are all 0, and returns its address.
pub fn Space.add_object(edit self, references: Size, numbers: Size) -> u64 {
  address = @address_of(@words.size + 1)
  @words.push(u64(references + numbers))
  @words.grow_by(references + numbers, 0)
  @kinds.push(:header)
  @kinds.grow_by(references, :reference)
  @kinds.grow_by(numbers, :number)
  address
}
