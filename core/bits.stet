// A row of bits, which can be read and set 64 at a time from any position.

part proofs/bits

// There's always a spare word at the end, so a run of 64 can start at any bit.
pub data Bits { words: List<u64> = [0, 0] }

pub spec fn Bits.contains(self, index: Int) -> Bool {
  opaque

  claim if result { 0 <= index < 64 * @words.size }

  index >= 0 and has_bit(@words.get(index / 64) else 0, index % 64)
}

pub spec fn Bits.is_empty(self) -> Bool {
  every index: Int { not @contains(index) }
}

pub spec fn Bits.has_room_for(self, last: Int) -> Bool { last / 64 + 2 <= @words.size }

// Returns room for the bits in `0..=last`, all clear.
pub fn Bits.new(last: Size) -> Bits {
  claim result.is_empty() and result.words.size == last / 64 + 2

  bits = Bits { words: List.filled(last / 64 + 2, u64(0)) }
  bits
}

pub inline fn Bits.grow_to(edit self, last: Size) {
  claim @has_room_for(last) and every index: Int { @contains(index) == (old self).contains(index) }

  @words.grow_to(last / 64 + 2, 0)
}

// Leaves room for only the first word's bits, but keeps the memory.
pub inline fn Bits.clear(edit self) {
  claim @is_empty() and @words.size == 2

  @words.truncate(2)
  (@words[0], @words[1]) = (0, 0)
}

pub inline fn Bits.has(self, index: Size) -> Bool {
  claim result == @contains(index)

  (@words[index / 64] >> (index % 64)) & 1 == 1
}

// Sets a bit, and returns whether it was clear.
pub inline fn Bits.add(edit self, index: Size) -> ignorable Bool {
  claim result == not (old self).contains(index) and @words.size == old @words.size
  claim every other: Int {
    @contains(other) == (other == index or (old self).contains(other))
  }

  before = @words[index / 64]
  after = before | (u64(1) << (index % 64))
  proof setting_a_bit(before, index % 64)

  @words[index / 64] = after
  after != before
}

// Sets each bit that's set in another row of the same size.
pub fn Bits.add_all(edit self, other: Bits) {
  require other.words.size == @words.size
  claim @words.size == old @words.size
  claim every index: Int {
    @contains(index) == (other.contains(index) or (old self).contains(index))
  }

  for i, edit word in @words { word |= other.words[i] }
}

// Whether each set bit but one is also set in another row.
pub fn Bits.is_within(self, other: Bits, exception: Size) -> Bool {
  claim result == every index: Int {
    index == exception or other.contains(index) or not @contains(index)
  }

  for i, word in @words {
    excused = if i == exception / 64 { u64(1) << (exception % 64) } else { 0 }
    extra = word & ~other.words[i] & ~excused
    proof finding_extra_bits(self, other, i, exception, extra)
    if extra != 0 { return false }
  }

  true
}

// Returns the 64 bits that start at `index`.
inline fn Bits.run_at(self, index: Size) -> u64 {
  claim every k in 0..64 { has_bit(result, k) == @contains(index + k) }

  pair = @words[index / 64..index / 64 + 2]
  proof reading_a_run(pair[0], pair[1], index % 64)
  (pair[0] >> (index % 64)) | ((pair[1] <<% 1) <<% (63 - index % 64))
}

inline fn Bits.add_run(edit self, index: Size, run: u64) {
  claim @words.size == old @words.size
  claim every other: Int {
    @contains(other)
      == ((index <= other < index + 64 and has_bit(run, other - index))
        or (old self).contains(other))
  }

  edit pair = @words[index / 64..index / 64 + 2]
  pair[0] |= run <<% (index % 64)
  pair[1] |= (run >> 1) >> (63 - index % 64)
}

// Keeps a run's first few bits.
inline fn first_bits(run: u64, count: Int) -> u64 {
  require 0 <= count < 64
  claim every k in 0..64 { has_bit(result, k) == (k < count and has_bit(run, k)) } by bits

  run & ((u64(1) << count) - 1)
}

pub inline fn Bits.add_range(edit self, index: Size, count: Size) {
  claim @words.size == old @words.size
  claim every other: Int {
    @contains(other) == (index <= other < index + count or (old self).contains(other))
  }

  var done: Size = 0
  while count - done >= 64 {
    invariant done <= count and done % 64 == 0 and @words.size == old @words.size
    invariant every other: Int {
      @contains(other) == (index <= other < index + done or (old self).contains(other))
    }

    @add_run(index + done, u64.max_value())
    done += 64
  }

  @add_run(index + done, first_bits(u64.max_value(), count % 64))
}

// Sets each of the `count` bits from `index` whose counterpart in another row is set.
pub inline fn Bits.add_from(edit self, index: Size, count: Size, other: Bits, other_index: Size) {
  claim @words.size == old @words.size
  claim every at: Int {
    @contains(at)
      == ((index <= at < index + count and other.contains(other_index + at - index))
        or (old self).contains(at))
  }

  var done: Size = 0
  while count - done >= 64 {
    invariant done <= count and done % 64 == 0 and @words.size == old @words.size
    invariant every at: Int {
      @contains(at)
        == ((index <= at < index + done and other.contains(other_index + at - index))
          or (old self).contains(at))
    }

    @add_run(index + done, other.run_at(other_index + done))
    done += 64
  }

  @add_run(index + done, first_bits(other.run_at(other_index + done), count % 64))
}

// Goes through the set bits that are below `to`, in order.
pub type Ones {
  pub readonly bits: read Bits,
  pub readonly to: Size,
  // `rest` has those in the run from `start` that haven't been given yet.
  start: Size,
  rest: u64,
  // Those below this have been given.
  pub readonly at: ProofOnly<Int>,
}
  claim @start <= @at <= @start + 64
  claim every k in 0..64 {
    has_bit(@rest, k) == (@at <= @start + k < @to and @bits.contains(@start + k))
  }

pub inline fn Bits.ones(self, from: Size, to: Size) -> Ones {
  claim result.bits == self and result.to == to and result.at == from

  proof zero_has_no_bits()
  Ones {
    bits: self,
    to,
    start: from,
    rest: if from < to { @run_below(from, to) } else { 0 },
    at: proof_only(from),
  }
}

inline fn Bits.run_below(self, start: Size, to: Size) -> u64 {
  require start < to
  claim every k in 0..64 {
    has_bit(result, k) == (start + k < to and @contains(start + k))
  }

  if to - start < 64 { first_bits(@run_at(start), to - start) } else { @run_at(start) }
}

pub inline fn Ones.next(edit self) -> Size? {
  claim @bits == old @bits and @to == old @to
  claim if result is some(index) {
    old @at <= index < @to and @bits.contains(index) and @at == index + 1
  }

  claim every other in old @at..(result else @to) { not @bits.contains(other) }

  proof zero_has_no_bits()
  while @rest == 0 {
    invariant old @at <= @at and every other in old @at..min(@at, @to) { not @bits.contains(other) }
    invariant @start <= @at <= @start + 64
    invariant every k in 0..64 {
      has_bit(@rest, k) == (@at <= @start + k < @to and @bits.contains(@start + k))
    }

    prove every other in @at..min(@start + 64, @to) { not @bits.contains(other) } by {
      prove not has_bit(@rest, other - @start)
    }

    if @to - @start <= 64 { return none }
    @start += 64
    @rest = @bits.run_below(@start, @to)
    @at = proof_only(@start)
  }

  proof clearing_the_lowest_bit(@rest)
  index = @start + @rest.trailing_zeros()
  prove every other in @at..index { not @bits.contains(other) } by {
    prove not has_bit(@rest, other - @start)
  }

  @rest &= @rest - 1
  @at = proof_only(index + 1)
  index
}
