// What the tricks with words do to each of their bits.

part of bits

pub proof fn setting_a_bit(word: u64, at: Int) {
  require 0 <= at < 64
  claim every k in 0..64 {
    has_bit(word | (u64(1) << at), k) == (has_bit(word, k) or k == at)
  } by bits

  claim (word | (u64(1) << at) == word) == has_bit(word, at) by bits
}

pub proof fn clearing_the_lowest_bit(word: u64) {
  require word != 0
  claim word.trailing_zeros() < 64 and has_bit(word, word.trailing_zeros()) by bits
  claim every k in 0..64 { k >= word.trailing_zeros() or not has_bit(word, k) } by bits
  claim every k in 0..64 {
    has_bit(word & (word - 1), k) == (has_bit(word, k) and k != word.trailing_zeros())
  } by bits
}

// Whether a loop over set bits is past an index, when `rest` is what's left of word number `word`.
pub spec fn is_passed(index: Int, word: Int, rest: u64) -> Bool {
  index < 64 * word or (index < 64 * word + 64 and not has_bit(rest, index % 64))
}

pub proof fn clearing_a_bit(word: u64, at: Int) {
  require 0 <= at < 64
  claim every k in 0..64 {
    has_bit(word & ~(u64(1) << at), k) == (has_bit(word, k) and k != at)
  } by bits
}

pub proof fn zeros_are_empty(bits: Bits) {
  require every word in bits.words { word == 0 }
  claim every index: Int { not bits.contains(index) } by { unfold bits.contains(index) }

  zero_has_no_bits()
}

proof fn zeros_add_nothing(before: Bits, after: Bits) {
  require before.words.size <= after.words.size,
    every i, word in after.words { word == (before.words.get(i) else 0) }
  claim every index: Int { after.contains(index) == before.contains(index) } by {
    unfold after.contains(index)
    unfold before.contains(index)
  }
}

proof fn the_largest_word_is_full() {
  claim every k in 0..64 { has_bit(u64.max_value(), k) } by bits
}

proof fn merging_words(a: u64, b: u64) {
  claim every k in 0..64 { has_bit(a | b, k) == (has_bit(a, k) or has_bit(b, k)) } by bits
}

proof fn reading_a_run(low: u64, high: u64, at: Int) {
  require 0 <= at < 64
  claim every k in 0..64 {
    has_bit((low >> at) | ((high <<% 1) <<% (63 - at)), k)
      == if at + k < 64 { has_bit(low, at + k) } else { has_bit(high, at + k - 64) }
  } by bits
}

proof fn writing_a_run(low: u64, high: u64, at: Int, run: u64) {
  require 0 <= at < 64
  claim every k in 0..64 {
    has_bit(low | (run <<% at), k) == (has_bit(low, k) or has_bit(run, k - at))
  } by bits

  claim every k in 0..64 {
    has_bit(high | ((run >> 1) >> (63 - at)), k) == (has_bit(high, k) or has_bit(run, k + 64 - at))
  } by bits
}

proof fn leaving_out_bits(word: u64, a: u64, b: u64) {
  claim every k in 0..64 {
    has_bit(word & ~a & ~b, k) == (has_bit(word, k) and not has_bit(a, k) and not has_bit(b, k))
  } by bits
}

proof fn finding_extra_bits(bits: Bits, other: Bits, i: Int, exception: Size, extra: u64) {
  spec excused = if i == exception / 64 { u64(1) << (exception % 64) } else { u64(0) }
  spec first = 64 * i + extra.trailing_zeros()

  require 0 <= i < min(bits.words.size, other.words.size),
    extra == bits.words[i] & ~other.words[i] & ~excused

  claim if extra == 0 {
    every index in 64 * i..64 * i + 64 {
      index == exception or other.contains(index) or not bits.contains(index)
    }
  }

  claim if extra != 0 {
    first != exception and bits.contains(first) and not other.contains(first)
  }

  zero_has_no_bits()
  setting_a_bit(0, exception % 64)
  leaving_out_bits(bits.words[i], other.words[i], excused)
  prove every index in 64 * i..64 * i + 64 {
    has_bit(extra, index - 64 * i)
      == (index != exception and bits.contains(index) and not other.contains(index))
  } by {
    unfold bits.contains(index)
    unfold other.contains(index)
  }

  if extra != 0 { clearing_the_lowest_bit(extra) }
}
