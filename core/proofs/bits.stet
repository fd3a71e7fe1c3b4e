// What the tricks with words do to each of their bits.

part of bits

pub proof fn setting_a_bit(word: u64, at: Int) {
  require 0 <= at < 64
  claim every k in 0..64 {
    has_bit(word | (u64(1) << at), k) == (has_bit(word, k) or k == at)
  } by bits

  claim (word | (u64(1) << at) == word) == has_bit(word, at) by bits
}

pub proof fn clearing_the_lowest_bit(word: u64) {
  require word != 0
  claim word.trailing_zeros() < 64 and has_bit(word, word.trailing_zeros()) by bits
  claim every k in 0..64 { k >= word.trailing_zeros() or not has_bit(word, k) } by bits
  claim every k in 0..64 {
    has_bit(word & (word - 1), k) == (has_bit(word, k) and k != word.trailing_zeros())
  } by bits
}

// Whether a loop over set bits is past an index, when `rest` is what's left of word number `word`.
pub spec fn is_passed(index: Int, word: Int, rest: u64) -> Bool {
  index < 64 * word or (index < 64 * word + 64 and not has_bit(rest, index % 64))
}

pub proof fn clearing_a_bit(word: u64, at: Int) {
  require 0 <= at < 64
  claim every k in 0..64 {
    has_bit(word & ~(u64(1) << at), k) == (has_bit(word, k) and k != at)
  } by bits
}
