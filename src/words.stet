// Loops over bit strings that are packed into words. Bit i is bit i % 64 of word i / 64.

must only panic explicitly

part proofs/shifts

import ./algebra {
  compare, degree_of, has_term, low_part, plus, shift_down, shift_up, value_of, word_at,
}
import ./rows { BitIndex }

// Adds `from` to the low words of `to`.
pub simd fn add(edit to: [u64], from: [u64]) {
  require from.size <= to.size

  for i, word in from { to[i] ^= word }
}

// Adds `from`, shifted up, to `to`. Bits that would land past the end of `to` are left out.
pub simd fn add_shifted_up(edit to: [u64], from: [u64], shift: Size) {
  claim value_of(to)
      == plus(value_of(old to), low_part(shift_up(value_of(from), shift), 64 * to.size)) by {
    added_up(old to, from, shift, to)
  }

  skipped = shift / 64
  bits = shift % 64
  if skipped >= to.size or from.is_empty() { return }

  edit target = to[skipped..]
  target[0] ^= from[0] <<% bits
  for i in 1..min(from.size, target.size) {
    invariant every j in 0..to.size {
      to[j] == (old to)[j] ^ if j < skipped + i { word_shifted_up(from, shift, j) } else { 0 }
    }

    target[i] ^= (from[i] <<% bits) | spill_up(from[i - 1], bits)
  }

  if from.size < target.size { target[from.size] ^= spill_up(from[from.size - 1], bits) }
}

// Adds `from`, shifted down, to `to`. Bits that would land outside `to` are left out.
pub simd fn add_shifted_down(edit to: [u64], from: [u64], shift: Size) {
  claim value_of(to)
      == plus(value_of(old to), low_part(shift_down(value_of(from), shift), 64 * to.size)) by {
    added_down(old to, from, shift, to)
  }

  skipped = shift / 64
  bits = shift % 64
  if skipped >= from.size { return }

  source = from[skipped..]
  last = source.size - 1
  for i in 0..min(last, to.size) {
    invariant every j in 0..to.size {
      to[j] == (old to)[j] ^ if j < i { word_shifted_down(from, shift, j) } else { 0 }
    }

    to[i] ^= (source[i] >> bits) | spill_down(source[i + 1], bits)
  }

  if last < to.size { to[last] ^= source[last] >> bits }
}

// The bits that a shift moves into the next word. These shift twice, as a shift by 64 would panic.
inline fn spill_up(word: u64, bits: BitIndex) -> u64 { (word >> 1) >> (63 - bits) }
inline fn spill_down(word: u64, bits: BitIndex) -> u64 { (word <<% 1) <<% (63 - bits) }

// Clears this bit and all that are above it.
pub fn clear_from(edit words: [u64], bit: Size) {
  claim value_of(words) == low_part(value_of(old words), bit) by { cleared(old words, bit, words) }

  for at in bit / 64..words.size {
    words[at] &= if at == bit / 64 { (u64(1) << (bit % 64)) - 1 } else { 0 }
  }
}

// The highest bit that's set, or -1 if none is.
pub inline fn degree(words: [u64]) -> Int {
  claim -1 <= result < 64 * words.size
  claim words.is_empty() or words[words.size - 1] == 0 or result >= 64 * (words.size - 1)
  claim result == degree_of(value_of(words)) by {
    degree_from_top_word(words, if result < 0 { -1 } else { result / 64 })
  }

  for at, word in reverse words {
    if word != 0 { return 64 * at + 63 - word.leading_zeros() }
  }

  -1
}

pub fn lowest_bit(words: [u64]) -> Size? {
  at = try words.find_where(word => word != 0)
  64 * at + words[at].trailing_zeros()
}

// Compares two bit strings as numbers. Neither can have a zero word at the top.
pub inline fn is_less(a: [u64], b: [u64]) -> Bool {
  if a.size != b.size { return a.size < b.size }
  for at in reverse 0..a.size {
    if a[at] != b[at] { return a[at] < b[at] }
  }

  false
}

// Removes the zero words at the top.
pub fn trim(edit words: List<u64>) {
  claim words.is_empty() or words[words.size - 1] != 0
  claim value_of(words) == value_of(old words) by { algebra.same_words(words, old words) }

  while words.last() == 0 { words.pop() }
}
