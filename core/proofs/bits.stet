// What the tricks with words do to each of their bits.

part of bits

pub proof fn setting_a_bit(word: u64, at: Int) {
  require 0 <= at < 64
  claim every k in 0..64 {
    has_bit(word | (u64(1) << at), k) == (has_bit(word, k) or k == at)
  } by bits

  claim (word | (u64(1) << at) == word) == has_bit(word, at) by bits
}

pub proof fn clearing_the_lowest_bit(word: u64) {
  require word != 0
  claim word.trailing_zeros() < 64 and has_bit(word, word.trailing_zeros()) by bits
  claim every k in 0..64 { k >= word.trailing_zeros() or not has_bit(word, k) } by bits
  claim every k in 0..64 {
    has_bit(word & (word - 1), k) == (has_bit(word, k) and k != word.trailing_zeros())
  } by bits
}

// Whether a loop over set bits is past an index, when `rest` is what's left of word number `word`.
pub spec fn is_passed(index: Int, word: Int, rest: u64) -> Bool {
  index < 64 * word or (index < 64 * word + 64 and not has_bit(rest, index % 64))
}

proof fn reading_a_run(low: u64, high: u64, at: Int) {
  require 0 <= at < 64
  claim every k in 0..64 {
    has_bit((low >> at) | ((high <<% 1) <<% (63 - at)), k)
      == if at + k < 64 { has_bit(low, at + k) } else { has_bit(high, at + k - 64) }
  } by bits
}

proof fn finding_extra_bits(bits: Bits, other: Bits, i: Int, exception: Size, extra: u64) {
  spec excused = if i == exception / 64 { u64(1) << (exception % 64) } else { u64(0) }
  spec first = 64 * i + extra.trailing_zeros()

  require 0 <= i < min(bits.words.size, other.words.size),
    extra == bits.words[i] & ~other.words[i] & ~excused

  claim if extra == 0 {
    every index in 64 * i..64 * i + 64 {
      index == exception or other.contains(index) or not bits.contains(index)
    }
  }

  claim if extra != 0 {
    first != exception and bits.contains(first) and not other.contains(first)
  }

  setting_a_bit(0, exception % 64)
}
