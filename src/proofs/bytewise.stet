// Why window tables give products.
//
// A table holds one word of a factor's multiple by each byte. Adding up the entries for the eight
// bytes of a word, each shifted up to its place, gives the product of the two words, except for the
// few bits that a multiple moves from one word of the factor to the next.

import ../algebra { compare, has_term, low_part, plus, shift_down, shift_up, times }

// One word of a factor's product with the low byte of `byte`. `below` is the word before it.
pub spec fn multiple(byte: u64, word: u64, below: u64) -> u64 {
  opaque

  multiple_of_bits(byte, word, below, 8)
}

pub spec fn multiple_of_bits(byte: u64, word: u64, below: u64, count: Int) -> u64 {
  require count <= 8
  decreases max(count, 0)

  if count <= 0 { return 0 }
  multiple_of_bits(byte, word, below, count - 1) ^ bit_multiple(byte, word, below, count - 1)
}

pub inline spec fn bit_multiple(byte: u64, word: u64, below: u64, bit: Int) -> u64 {
  require 0 <= bit < 64

  if ((byte >> bit) & 1) == 1 { joined(word, below, bit) } else { 0 }
}

pub inline spec fn joined(word: u64, below: u64, count: Int) -> u64 {
  require 0 <= count < 64

  (word <<% count) | ((below >> 1) >> (63 - count))
}

// What the multiples of `word` by the bytes of `a` put in the word above it.
pub spec fn lost(a: u64, word: u64) -> u64 {
  opaque

  var total: u64 = 0
  for i in 0..8 { total |= multiple(a >> (8 * i), 0, word) <<% (8 * i) }
  total
}

// The sum of a column's first words, with word i shifted up by i bytes.
pub spec fn staggered(column: [u64], count: Int) -> Int {
  opaque

  decreases max(count, 0)
  claim result >= 0

  if count <= 0 { return 0 }
  plus(staggered(column, count - 1), shift_up(algebra.word_at(column, count - 1), 8 * (count - 1)))
}

pub inline spec fn pair(low: u64, high: u64) -> Int { plus(low, shift_up(high, 64)) }

// Whether lane i has the multiple by byte i of `a`.
pub spec fn is_column(column: [u64], a: u64, word: u64, below: u64) -> Bool {
  column.size == 8 and every i in 0..8 { column[i] == multiple(a >> (8 * i), word, below) }
}

pub proof fn multiple_written_out(byte: u64, word: u64, below: u64) {
  claim multiple(byte, word, below)
    == bit_multiple(byte, word, below, 0)
      ^ bit_multiple(byte, word, below, 1)
      ^ bit_multiple(byte, word, below, 2)
      ^ bit_multiple(byte, word, below, 3)
      ^ bit_multiple(byte, word, below, 4)
      ^ bit_multiple(byte, word, below, 5)
      ^ bit_multiple(byte, word, below, 6)
      ^ bit_multiple(byte, word, below, 7)
}

pub proof fn window_multiple(window: u64, word: u64, below: u64) {
  require window < 16
  claim multiple(window, word, below)
    == multiple_of_bits(window % 8, word, below, 3)
      ^ if window < 8 { 0 } else { joined(word, below, 3) }
}

pub proof fn two_windows(byte: u64, word: u64, below: u64) {
  claim multiple(byte, word, below)
    == multiple(byte & 15, word, below) ^ multiple(((byte >> 4) & 15) <<% 4, word, below)

  multiple_written_out(((byte >> 4) & 15) <<% 4, word, below)
}

pub proof fn bytes_of_lost(a: u64, word: u64, i: Int) {
  require 0 <= i < 8
  claim ((lost(a, word) >> (8 * i)) & 255) == multiple(a >> (8 * i), 0, word)

  // What each byte loses fits in that byte, so the bytes don't overlap.
  prove every j in 0..8 { multiple(a >> (8 * j), 0, word) < 128 } by {
    multiple_written_out(a >> (8 * j), 0, word)
  }

  unfold lost(a, word)
  cases i
}

proof fn multiple_is_product(byte: u64, word: u64, below: u64, count: Int) {
  require 0 <= count <= 8
  decreases count
  claim pair(multiple_of_bits(byte, word, below, count), multiple_of_bits(byte, 0, word, count))
    == plus(times(low_part(byte, count), word), multiple_of_bits(byte, 0, below, count))

  if count == 0 {
    algebra.degree_of_low_part(byte, 0)
    algebra.times_zero(word)
  } else {
    bit = count - 1
    multiple_is_product(byte, word, below, bit)
    algebra.times_next_bit(byte, bit, word)
    algebra.terms_of_word(byte, bit)
    shifted_pair(word, below, bit)
    (low, high) = (multiple_of_bits(byte, word, below, bit), multiple_of_bits(byte, 0, word, bit))
    carried = multiple_of_bits(byte, 0, below, bit)
    prove multiple_of_bits(byte, word, below, count)
      == if has_bit(byte, bit) { low ^ joined(word, below, bit) } else { low }
    prove multiple_of_bits(byte, 0, word, count)
      == if has_bit(byte, bit) { high ^ joined(0, word, bit) } else { high }
    prove multiple_of_bits(byte, 0, below, count)
      == if has_bit(byte, bit) { carried ^ joined(0, below, bit) } else { carried }
    if has_bit(byte, bit) {
      xor_of_pairs(low, high, joined(word, below, bit), joined(0, word, bit))
      algebra.xor_is_plus(carried, joined(0, below, bit))
      algebra.regroup(
        times(low_part(byte, bit), word),
        carried,
        shift_up(word, bit),
        joined(0, below, bit),
      )
    }
  }
}

pub proof fn shifted_pair(word: u64, below: u64, count: Int) {
  require 0 <= count < 64

  spec left = pair(joined(word, below, count), joined(0, word, count))
  spec right = plus(shift_up(word, count), joined(0, below, count))
  claim left == right

  k = algebra.difference(left, right)
  algebra.terms_of_word(joined(word, below, count), k)
  algebra.terms_of_word(joined(0, word, count), k - 64)
  algebra.terms_of_word(word, k - count)
  algebra.terms_of_word(joined(0, below, count), k)
  compare(left, right)
}

pub proof fn xor_of_pairs(a: u64, b: u64, c: u64, d: u64) {
  claim pair(a ^ c, b ^ d) == plus(pair(a, b), pair(c, d))

  algebra.xor_is_plus(a, c)
  compare(plus(plus(a, c), shift_up(plus(b, d), 64)), plus(pair(a, b), pair(c, d)))
}

// This is what every product by window tables rests on.
pub proof fn column_is_product(column: [u64], a: u64, word: u64, below: u64) {
  require is_column(column, a, word, below)
  claim plus(staggered(column, 8), shift_up(lost(a, word), 64))
    == plus(times(a, word), lost(a, below))

  bytes_are_product(column, a, word, below, 8)
  algebra.word_fits(lost(a, below))
}

proof fn bytes_are_product(column: [u64], a: u64, word: u64, below: u64, count: Int) {
  require is_column(column, a, word, below), 0 <= count <= 8
  decreases count
  claim plus(staggered(column, count), shift_up(low_part(lost(a, word), 8 * count), 64))
    == plus(times(low_part(a, 8 * count), word), low_part(lost(a, below), 8 * count))

  if count > 0 {
    (i, at) = (count - 1, 8 * (count - 1))
    byte = a >> at
    bytes_are_product(column, a, word, below, i)
    byte_is_product(byte, word, below)
    bytes_of_lost(a, word, i)
    bytes_of_lost(a, below, i)
    algebra.next_bits(lost(a, word), at, 8)
    algebra.next_bits(lost(a, below), at, 8)
    algebra.next_bits(a, at, 8)
    algebra.times_in_parts(low_part(a, at), byte & 255, at, word)
    add_a_byte(
      staggered(column, i),
      low_part(lost(a, word), at),
      times(low_part(a, at), word),
      low_part(lost(a, below), at),
      column[i],
      multiple(byte, 0, word),
      times(byte & 255, word),
      multiple(byte, 0, below),
      at,
    )
  }
}

pub proof fn byte_is_product(byte: u64, word: u64, below: u64) {
  claim pair(multiple(byte, word, below), multiple(byte, 0, word))
    == plus(times(byte & 255, word), multiple(byte, 0, below))

  multiple_is_product(byte, word, below, 8)
  algebra.next_bits(byte, 0, 8)
}

pub proof fn add_a_byte(a: Int, b: Int, c: Int, d: Int, e: Int, f: Int, g: Int, h: Int, at: Int) {
  require at >= 0
  require plus(a, shift_up(b, 64)) == plus(c, d), plus(e, shift_up(f, 64)) == plus(g, h)

  spec left = plus(plus(a, shift_up(e, at)), shift_up(plus(b, shift_up(f, at)), 64))
  spec right = plus(plus(c, shift_up(g, at)), plus(d, shift_up(h, at)))
  claim left == right

  compare(left, plus(plus(a, shift_up(b, 64)), shift_up(plus(e, shift_up(f, 64)), at)))
  compare(right, plus(plus(c, d), shift_up(plus(g, h), at)))
}

// The two words of `staggered`.
pub spec fn staggered_low(column: [u64], count: Int) -> u64 {
  require count <= column.size, count <= 8
  decreases max(count, 0)

  if count <= 0 {
    0
  } else {
    staggered_low(column, count - 1) ^ (column[count - 1] <<% (8 * (count - 1)))
  }
}

pub spec fn staggered_high(column: [u64], count: Int) -> u64 {
  require count <= column.size, count <= 8
  decreases max(count, 0)

  if count <= 0 {
    0
  } else {
    staggered_high(column, count - 1) ^ joined(0, column[count - 1], 8 * (count - 1))
  }
}

pub proof fn staggered_words(column: [u64], count: Int) {
  require 0 <= count <= column.size, count <= 8
  decreases count
  claim staggered(column, count)
    == pair(staggered_low(column, count), staggered_high(column, count))

  if count > 0 {
    (i, word) = (count - 1, column[count - 1])
    staggered_words(column, i)
    shifted_pair(word, 0, 8 * i)
    xor_of_pairs(
      staggered_low(column, i),
      staggered_high(column, i),
      word <<% (8 * i),
      joined(0, word, 8 * i),
    )
  }
}

pub proof fn nothing_is_lost(a: u64) { claim lost(a, 0) == 0, lost(0, a) == 0 }
