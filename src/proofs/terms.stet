// What each operation does to a single coefficient. The prover applies these by itself, so to show
// that two sums of shifts are equal, a proof only has to `compare` them.

part of algebra

pub proof fn terms_of_zero(k: Int) {
  about has_term(0, k)

  decreases max(k, 0)

  claim not has_term(0, k)

  if k > 0 { terms_of_zero(k - 1) }
}

pub proof fn terms_are_in_range(p: Int, k: Int) {
  about has_term(p, k)

  decreases max(k, 0)

  claim if has_term(p, k) { 0 <= k <= degree_of(p) }

  if k > 0 { terms_are_in_range(p / 2, k - 1) }
}

pub proof fn top_term(p: Int) {
  decreases max(p, 0)
  claim p <= 0 or has_term(p, degree_of(p))

  if p > 0 { top_term(p / 2) }
}

pub proof fn terms_of_plus(a: Int, b: Int, k: Int) {
  about has_term(plus(a, b), k)

  decreases max(k, 0)

  claim has_term(plus(a, b), k) == (has_term(a, k) != has_term(b, k))

  if k > 0 { terms_of_plus(a / 2, b / 2, k - 1) }
}

pub proof fn terms_of_shift_up(p: Int, count: Int, k: Int) {
  about has_term(shift_up(p, count), k)

  decreases max(count, 0)

  claim has_term(shift_up(p, count), k) == has_term(p, k - max(count, 0))

  if count > 0 { terms_of_shift_up(p, count - 1, k - 1) }
}

pub proof fn terms_of_shift_down(p: Int, count: Int, k: Int) {
  about has_term(shift_down(p, count), k)

  decreases max(count, 0)

  claim has_term(shift_down(p, count), k) == (k >= 0 and has_term(p, k + max(count, 0)))

  if count > 0 { terms_of_shift_down(p / 2, count - 1, k) }
}

pub proof fn terms_of_low_part(p: Int, count: Int, k: Int) {
  about has_term(low_part(p, count), k)
  claim has_term(low_part(p, count), k) == (k < count and has_term(p, k))
}

// The lowest exponent at which two polynomials differ, if they do.
pub spec fn difference(a: Int, b: Int) -> Int {
  opaque

  decreases max(a, 0) + max(b, 0)
  claim result >= 0

  if a <= 0 and b <= 0 or has_term(a, 0) != has_term(b, 0) {
    0
  } else {
    1 + difference(a / 2, b / 2)
  }
}

// Two polynomials are equal, unless they differ in some coefficient.
pub proof fn compare(a: Int, b: Int) {
  require a >= 0, b >= 0
  decreases a + b
  claim a == b or has_term(a, difference(a, b)) != has_term(b, difference(a, b))

  if a + b > 0 { compare(a / 2, b / 2) }
}

pub proof fn terms_of_word(word: u64, k: Int) {
  decreases max(k, 0)
  claim has_term(word, k) == has_bit(word, k)

  if k > 0 { terms_of_word(word >> 1, k - 1) }
}

pub proof fn terms_of_one(k: Int) {
  about has_term(1, k)
  claim has_term(1, k) == (k == 0)
}

// Any place outside the words has a zero.
pub spec fn word_at(packed: [u64], at: Int) -> u64 {
  if 0 <= at < packed.size { packed[at] } else { 0 }
}

pub proof fn terms_of_words(packed: [u64], k: Int) {
  about has_term(value_of(packed), k)

  decreases packed.size

  claim has_term(value_of(packed), k) == (k >= 0 and has_bit(word_at(packed, k / 64), k % 64))

  if packed.size > 0 {
    terms_of_word(packed[0], k)
    terms_of_words(packed[1..], k - 64)
    terms_of_plus(packed[0], shift_up(value_of(packed[1..]), 64), k)
  }
}

// Zero words at the top make no difference.
pub proof fn same_words(a: [u64], b: [u64]) {
  require every at in 0..max(a.size, b.size) { word_at(a, at) == word_at(b, at) }
  claim value_of(a) == value_of(b)
}

pub proof fn degree_of_words(packed: [u64]) {
  claim degree_of(value_of(packed)) < 64 * packed.size

  top_term(value_of(packed))
}

pub proof fn no_words(packed: [u64]) {
  about value_of(packed)
  claim if packed.is_empty() { value_of(packed) == 0 }
}

pub proof fn same_low_part(a: [u64], b: [u64], count: Int) {
  require every at in 0..max(a.size, b.size) {
    64 * at >= count or word_at(a, at) == word_at(b, at)
  }

  claim low_part(value_of(a), count) == low_part(value_of(b), count)

  compare(low_part(value_of(a), count), low_part(value_of(b), count))
}

pub proof fn sum_of_words(a: [u64], b: [u64], sum: [u64]) {
  require a.size <= sum.size, b.size <= sum.size
  require every at in 0..sum.size { sum[at] == word_at(a, at) ^ word_at(b, at) }
  claim value_of(sum) == plus(value_of(a), value_of(b))

  compare(value_of(sum), plus(value_of(a), value_of(b)))
}

pub proof fn lowest_word(packed: [u64]) {
  claim word_at(packed, 0) == low_part(value_of(packed), 64)

  terms_of_word(word_at(packed, 0), difference(word_at(packed, 0), low_part(value_of(packed), 64)))
  compare(word_at(packed, 0), low_part(value_of(packed), 64))
}

pub proof fn value_of_one_word(packed: [u64]) {
  require every at in 1..packed.size { packed[at] == 0 }
  claim value_of(packed) == word_at(packed, 0)
}

pub proof fn degree_of_word(word: u64) {
  claim degree_of(word) == 63 - word.leading_zeros(), degree_of(word) == word.bit_width() - 1
}

// Equal polynomials have equal words.
pub proof fn word_from_value(a: [u64], b: [u64], at: Int) {
  require value_of(a) == value_of(b), at >= 0
  claim word_at(a, at) == word_at(b, at)

  k = difference(word_at(a, at), word_at(b, at))
  terms_of_word(word_at(a, at), k)
  terms_of_word(word_at(b, at), k)
  terms_of_words(a, 64 * at + k)
  terms_of_words(b, 64 * at + k)
  compare(word_at(a, at), word_at(b, at))
}

pub proof fn xor_is_plus(a: u64, b: u64) {
  claim (a ^ b) == plus(a, b)

  k = difference(a ^ b, plus(a, b))
  terms_of_word(a, k)
  terms_of_word(b, k)
  terms_of_word(a ^ b, k)
  compare(a ^ b, plus(a, b))
}

pub proof fn word_fits(word: u64) {
  claim degree_of(word) < 64, low_part(word, 64) == word

  degree_of_word(word)
  degree_of_low_part(word, 64)
}

pub proof fn term_in_word(packed: [u64], at: Int, bit: Int) {
  require 0 <= bit < 64
  claim has_term(value_of(packed), 64 * at + bit) == has_bit(word_at(packed, at), bit)
}

pub proof fn all_words(packed: [u64], count: Int) {
  require count >= packed.size
  claim low_part(value_of(packed), 64 * count) == value_of(packed)

  degree_of_words(packed)
  degree_of_low_part(value_of(packed), 64 * count)
}

pub proof fn zeros_from(packed: [u64], count: Int) {
  require count >= 0, every at in count..packed.size { packed[at] == 0 }
  claim shift_down(value_of(packed), 64 * count) == 0

  compare(shift_down(value_of(packed), 64 * count), 0)
}

// How the parts below and above a word's edge change as it moves up by some words.
pub proof fn next_words(packed: [u64], at: Int, some_words: [u64]) {
  require at >= 0, every i in 0..some_words.size { some_words[i] == word_at(packed, at + i) }

  spec (all, added, bits) = (value_of(packed), value_of(some_words), 64 * some_words.size)
  claim low_part(all, 64 * (at + some_words.size))
    == plus(low_part(all, 64 * at), shift_up(added, 64 * at))
  claim shift_down(all, 64 * at)
    == plus(added, shift_up(shift_down(all, 64 * (at + some_words.size)), bits))

  middle = low_part(shift_down(all, 64 * at), bits)
  words_in_middle(packed, at, some_words)
  compare(
    low_part(all, 64 * (at + some_words.size)),
    plus(low_part(all, 64 * at), shift_up(middle, 64 * at)),
  )
  compare(
    shift_down(all, 64 * at),
    plus(middle, shift_up(shift_down(all, 64 * (at + some_words.size)), bits)),
  )
}

pub proof fn words_in_middle(packed: [u64], at: Int, some_words: [u64]) {
  require at >= 0, every i in 0..some_words.size { some_words[i] == word_at(packed, at + i) }

  spec middle = low_part(shift_down(value_of(packed), 64 * at), 64 * some_words.size)
  claim value_of(some_words) == middle

  k = difference(value_of(some_words), middle)
  term_in_word(packed, at + k / 64, k % 64)
  prove k / 64 >= some_words.size or some_words[k / 64] == word_at(packed, at + k / 64)
  compare(value_of(some_words), middle)
}

pub proof fn next_word(packed: [u64], at: Int) {
  require at >= 0

  spec (all, word) = (value_of(packed), word_at(packed, at))
  claim low_part(all, 64 * (at + 1)) == plus(low_part(all, 64 * at), shift_up(word, 64 * at))
  claim shift_down(all, 64 * at) == plus(word, shift_up(shift_down(all, 64 * (at + 1)), 64))

  next_words(packed, at, [word])
}

// How a word's low part grows by the `count` bits from `at` up, such as a window or a byte.
pub proof fn next_bits(word: u64, at: Int, count: Int) {
  require 0 <= at < 64, 0 <= count < 64

  spec piece = (word >> at) & ((u64(1) << count) - 1)
  spec both = plus(low_part(word, at), shift_up(piece, at))
  claim low_part(word, at + count) == both

  k = difference(low_part(word, at + count), both)
  terms_of_word(word, k)
  terms_of_word(piece, k - at)
  compare(low_part(word, at + count), both)
}

pub proof fn added_at(before: [u64], at: Int, added: [u64], after: [u64]) {
  require at >= 0, at + added.size <= after.size, after.size == before.size
  require every i in 0..after.size { after[i] == before[i] ^ word_at(added, i - at) }

  spec expected = plus(value_of(before), shift_up(value_of(added), 64 * at))
  claim value_of(after) == expected

  k = difference(value_of(after), expected)
  term_in_word(added, k / 64 - at, k % 64)
  prove word_at(after, k / 64) == word_at(before, k / 64) ^ word_at(added, k / 64 - at)
  compare(value_of(after), expected)
}

// Adding a part at its place in a sum that's shifted up.
pub proof fn added_within(base: Int, done: Int, part_value: Int, start: Int, at: Int) {
  require start >= 0, at >= 0

  spec added = plus(plus(base, shift_up(done, start)), shift_up(part_value, start + at))
  spec expected = plus(base, shift_up(plus(done, shift_up(part_value, at)), start))
  claim added == expected

  compare(added, expected)
}

pub proof fn shifts_of_word(word: u64, count: Int) {
  require 0 <= count < 64
  claim (word >> count) == shift_down(word, count)
  claim (word <<% count) == low_part(shift_up(word, count), 64)
  claim if degree_of(word) + count < 64 {
    (word <<% count) == shift_up(word, count) and (word <<% count) == word << count
  }

  up = difference(word <<% count, low_part(shift_up(word, count), 64))
  terms_of_word(word <<% count, up)
  terms_of_word(word, up - count)
  compare(word <<% count, low_part(shift_up(word, count), 64))
  degree_of_word(word)
  degree_of_shift_up(word, count)
}

pub proof fn flipped_bit(before: [u64], exponent: Int, after: [u64]) {
  require 0 <= exponent < 64 * after.size, after.size == before.size
  require every i in 0..after.size {
    after[i] == before[i] ^ if i == exponent / 64 { u64(1) << (exponent % 64) } else { 0 }
  }

  claim value_of(after) == plus(value_of(before), shift_up(1, exponent))

  added_at(before, exponent / 64, [u64(1) << (exponent % 64)], after)
  shifts_of_word(1, exponent % 64)
  shifts_add(1, exponent % 64, 64 * (exponent / 64))
}

pub proof fn padded_words(packed: [u64], first: Int, count: Int, padded: [u64]) {
  require first >= 0, 0 <= count <= padded.size
  require every i in 0..padded.size {
    padded[i] == if i < count { word_at(packed, first + i) } else { 0 }
  }

  claim value_of(padded) == low_part(shift_down(value_of(packed), 64 * first), 64 * count)

  same_words(padded, padded[..count])
  words_in_middle(packed, first, padded[..count])
}

pub proof fn zero_words_from(packed: [u64], count: Int) {
  require count >= 0, degree_of(value_of(packed)) < 64 * count
  claim every at in count..packed.size { packed[at] == 0 } by {
    bit = 63 - packed[at].leading_zeros()
    if packed[at] != 0 { term_in_word(packed, at, bit) }
  }
}

// A shift that loses no bits.
pub proof fn exact_shift(word: u64, count: Int) {
  require 0 <= count < 64
  claim (word << count <= u64.max_value()) == (word == 0 or degree_of(word) + count < 64)
  claim if word << count <= u64.max_value() { word << count == shift_up(word, count) }

  degree_of_word(word)
}
