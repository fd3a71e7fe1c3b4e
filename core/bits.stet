// A row of bits, which can be read and set 64 at a time from any position.

part proofs/bits

// There's always a spare word at the end, so a run of 64 can start at any bit.
pub data Bits { words: List<u64> = [0, 0] }

// Returns room for the bits in `0..=last`, all clear.
pub fn Bits.new(last: Size) -> Bits { Bits { words: List.filled(last / 64 + 2, u64(0)) } }

pub inline fn Bits.grow_to(edit self, last: Size) { @words.grow_to(last / 64 + 2, 0) }

// Leaves room for only the first word's bits, but keeps the memory.
pub inline fn Bits.clear(edit self) {
  @words.truncate(2)
  (@words[0], @words[1]) = (0, 0)
}

pub inline fn Bits.has(self, index: Size) -> Bool { (@words[index / 64] >> (index % 64)) & 1 == 1 }

// Sets a bit, and returns whether it was clear.
pub inline fn Bits.add(edit self, index: Size) -> ignorable Bool {
  before = @words[index / 64]
  after = before | (u64(1) << (index % 64))
  @words[index / 64] = after
  after != before
}

// Returns the 64 bits that start at `index`.
inline fn Bits.run_at(self, index: Size) -> u64 {
  pair = @words[index / 64..index / 64 + 2]
  (pair[0] >> (index % 64)) | ((pair[1] <<% 1) <<% (63 - index % 64))
}

// Sets some of the `count` bits from `index`. `run_from(i)` gives 64 of them from the one numbered
// i.
inline fn Bits.add_runs(edit self, index: Size, count: Size, run_from: fn(Size) -> u64) {
  var done: Size = 0
  while count - done >= 64 {
    @add_run(index + done, run_from(done))
    done += 64
  }

  @add_run(index + done, run_from(done) & ((u64(1) << (count % 64)) - 1))
}

inline fn Bits.add_run(edit self, index: Size, run: u64) {
  edit pair = @words[index / 64..index / 64 + 2]
  pair[0] |= run <<% (index % 64)
  pair[1] |= (run >> 1) >> (63 - index % 64)
}

pub inline fn Bits.add_range(edit self, index: Size, count: Size) {
  @add_runs(index, count, _ => u64.max_value())
}

// Sets each of the `count` bits from `index` whose counterpart in another row is set.
pub inline fn Bits.add_from(edit self, index: Size, count: Size, other: Bits, other_index: Size) {
  @add_runs(index, count, done => other.run_at(other_index + done))
}

// Visits each set bit in `from..to`, in order.
pub inline fn Bits.each(self, from: Size, to: Size, visit: fn(Size)) {
  for start in from..to by 64 {
    var rest = @run_at(start)
    if to - start < 64 { rest &= (u64(1) << (to - start)) - 1 }
    while rest != 0 {
      visit(start + rest.trailing_zeros())
      rest &= rest - 1
    }
  }
}
