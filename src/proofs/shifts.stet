// What the loops do to each word, and what that does to the whole polynomial.

part of words

spec fn word_shifted_up(from: [u64], shift: Size, at: Int) -> u64 {
  (source, bits) = (at - shift / 64, shift % 64)
  (word_at(from, source) <<% bits) | ((word_at(from, source - 1) >> 1) >> (63 - bits))
}

pub spec fn word_shifted_down(from: [u64], shift: Size, at: Int) -> u64 {
  (source, bits) = (at + shift / 64, shift % 64)
  (word_at(from, source) >> bits) | ((word_at(from, source + 1) <<% 1) <<% (63 - bits))
}

spec fn mask_below(bit: Size, at: Int) -> u64 {
  if at == bit / 64 {
    (u64(1) << (bit % 64)) - 1
  } else if at < bit / 64 {
    u64.max_value()
  } else {
    0
  }
}

proof fn added_up(before: [u64], from: [u64], shift: Size, after: [u64]) {
  require after.size == before.size
  require every at in 0..after.size { after[at] == before[at] ^ word_shifted_up(from, shift, at) }

  spec expected = plus(value_of(before), low_part(shift_up(value_of(from), shift), 64 * after.size))
  claim value_of(after) == expected

  k = algebra.difference(value_of(after), expected)
  terms_shifted_up(from, shift, k)
  terms_of_xor(before, after, k, word_shifted_up(from, shift, k / 64))
  compare(value_of(after), expected)
}

pub proof fn added_down(before: [u64], from: [u64], shift: Size, after: [u64]) {
  require after.size == before.size
  require every at in 0..after.size { after[at] == before[at] ^ word_shifted_down(from, shift, at) }

  spec expected =
    plus(value_of(before), low_part(shift_down(value_of(from), shift), 64 * after.size))
  claim value_of(after) == expected

  k = algebra.difference(value_of(after), expected)
  terms_shifted_down(from, shift, k)
  terms_of_xor(before, after, k, word_shifted_down(from, shift, k / 64))
  compare(value_of(after), expected)
}

proof fn terms_of_xor(before: [u64], after: [u64], k: Int, added: u64) {
  require k >= 0, after.size == before.size
  require k / 64 >= after.size or after[k / 64] == before[k / 64] ^ added
  claim has_term(value_of(after), k)
    == (has_term(value_of(before), k) != (k < 64 * after.size and has_bit(added, k % 64)))
}

proof fn terms_shifted_up(from: [u64], shift: Size, k: Int) {
  require k >= 0
  claim has_bit(word_shifted_up(from, shift, k / 64), k % 64) == has_term(value_of(from), k - shift)
}

proof fn terms_shifted_down(from: [u64], shift: Size, k: Int) {
  require k >= 0
  claim has_bit(word_shifted_down(from, shift, k / 64), k % 64)
    == has_term(value_of(from), k + shift)
}

proof fn cleared(before: [u64], bit: Size, after: [u64]) {
  require after.size == before.size
  require every at in 0..after.size { after[at] == before[at] & mask_below(bit, at) }
  claim value_of(after) == low_part(value_of(before), bit)

  k = algebra.difference(value_of(after), low_part(value_of(before), bit))
  prove has_bit(mask_below(bit, k / 64), k % 64) == (k < bit)
  compare(value_of(after), low_part(value_of(before), bit))
}

// `top` is the place of the highest word that isn't zero, or -1.
pub proof fn degree_from_top_word(words: [u64], top: Int) {
  require -1 <= top < words.size, top == -1 or words[top] != 0
  require every at in top + 1..words.size { words[at] == 0 }
  claim degree_of(value_of(words))
    == if top == -1 { -1 } else { 64 * top + 63 - words[top].leading_zeros() }

  degree = degree_of(value_of(words))
  algebra.top_term(value_of(words))
  prove degree == -1 or has_bit(word_at(words, degree / 64), degree % 64)
  prove degree == -1 or degree / 64 <= top
  if top >= 0 {
    bit = 63 - words[top].leading_zeros()
    prove has_bit(words[top], bit)
    prove has_term(value_of(words), 64 * top + bit)
  }
}
