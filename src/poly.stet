// The polynomial type and its arithmetic.

part berlekamp
part degrees
part division
part euclid
part factoring
part irreducible
part notation
part period
part recovery
part register
part search
part shortcut
part proofs/forms
part proofs/steps

import big { Nat }
import random
import cpu/simd512

import ./algebra {
  compare, degree_of, gcd_of, has_term, is_division, low_part, plus, power_of, shift_down, shift_up,
  terms_of, times, value_of,
}
import ./all_ones
import ./barrett
import ./bit_string { BitString }
import ./linear
import ./mersenne
import ./modulus { Modulus }
import ./product
import ./proofs/pairs { Progress, Two }
import ./proved_sizes
import ./roots
import ./rounds { Strip, Wanted }
import ./rows
import ./sieve { Sieve }
import ./spectrum { Spectrum }
import ./squares
import ./word_division
import ./word_factoring
import ./words

// A polynomial whose coefficients are bits. Bit i is the coefficient of x^i.
//
// Each polynomial has one form, so `==` compares polynomials.
pub type Poly { store: Store }

// Up to 256 bits need no allocation, which would take most of a small field's time.
type Store = short(Short) | long(LongWords)
data Short { size: ShortSize, padded: ShortWords } where size == used_size(padded)
type ShortSize = Int where 0 <= it <= 4
internal type ShortWords = [u64; 4]
type LongWords = List<u64> where it.size > 4 and it[it.size - 1] != 0

pub Poly is Equal

// The polynomial as a number, which is how claims speak of it (see algebra.stet).
pub spec fn Poly.value(self) -> Int {
  opaque

  claim result >= 0

  match @store {
    :short(short) => value_of(short.padded)
    :long(packed) => value_of(packed)
  }
}

// Two polynomials are equal exactly if their values are.
pub proof fn value_decides_equality(a: Poly, b: Poly) {
  claim (a == b) == (a.value() == b.value())

  if a.value() == b.value() { has_one_form(a, b) }
}

pub fn Poly.zero() -> Poly { Poly.from_word(0) }
pub fn Poly.one() -> Poly { Poly.from_word(1) }
pub fn Poly.x() -> Poly { Poly.from_word(2) }

// `Poly.from_word(0b1011)` is x^3 + x + 1.
pub fn Poly.from_word(word: u64) -> Poly {
  claim result.value() == word

  Poly.from_short([word, 0, 0, 0])
}

internal inline fn Poly.from_short(padded: ShortWords) -> Poly {
  claim result.value() == value_of(padded)

  Poly { store: :short(Short { size: used_size(padded), padded }) }
}

// Takes 64 coefficients from each word, with the lowest word first.
pub fn Poly.from_words(take packed: List<u64>) -> Poly {
  claim result.value() == value_of(packed)

  size = packed.size
  words.trim(edit packed)
  if packed.size > 4 { return Poly { store: :long(packed) }.cut_from(size) }

  var short: ShortWords = [0; 4]
  for at, word in packed { short[at] = word }
  proof algebra.same_words(short, packed)
  Poly.from_short(short)
}

// Frees the spare memory of a polynomial that has been shortened in place from this many words, if
// that's most of it. A product that's reduced to half its length isn't worth moving.
internal inline fn Poly.cut_from(take self, former_size: Size) -> Poly {
  claim result == self

  // A copy has no spare room.
  if @store is :long(packed) and packed.size < former_size / 4 {
    return Poly { store: :long(copy packed) }
  }

  self
}

// Adds up x^e for each exponent e, in any order. So an exponent that's given twice cancels out.
pub fn Poly.from_exponents(exponents: [Size]) -> Poly {
  highest = exponents.max() else return Poly.zero()
  var packed = List.filled(highest / 64 + 1, u64(0))
  for exponent in exponents { packed[exponent / 64] ^= u64(1) << (exponent % 64) }
  Poly.from_words(packed)
}

// The coefficients, with the lowest word first and no zero words at the top.
pub inline fn Poly.words(self) -> [u64] {
  claim value_of(result) == @value()

  match @store {
    :short(short) => short.padded[..short.size]
    :long(packed) => packed
  }
}

inline fn used_size(padded: ShortWords) -> ShortSize {
  if padded[3] != 0 { return 4 }
  if padded[2] != 0 { return 3 }
  if padded[1] != 0 { 2 } else { Int(padded[0] != 0) }
}

// The polynomial as a word, if it fits in one.
internal inline fn Poly.only_word(self) -> u64? {
  claim (result is not none) == (degree_of(@value()) < 64) by { size_follows_degree(self) }
  claim if result is some(word) { word == @value() }

  if @store is :short(short) and short.size <= 1 { short.padded[0] } else { none }
}

// The coefficients of x^0 to x^63.
pub fn Poly.low_word(self) -> u64 {
  claim result == low_part(@value(), 64) by { algebra.lowest_word(@words()) }
  claim if degree_of(@value()) < 64 { result == @value() } by {
    algebra.degree_of_low_part(@value(), 64)
  }

  match @store {
    :short(short) => short.padded[0]
    :long(packed) => packed[0]
  }
}

internal fn Poly.into_words(take self) -> List<u64> {
  claim result == @words()

  match take @store {
    :short(short) => copy short.padded[..short.size]
    :long(packed) => packed
  }
}

// The exponents of the terms, highest first.
pub fn Poly.exponents(self) -> List<Size> {
  claim terminates
  claim never panics
  claim terms_of(result, result.size) == @value(), is_falling(result)
  claim (result.first() else -1) == @degree() by { first_is_degree(result, result.size) }

  packed = @words()
  var found = List<Size>()
  proof algebra.all_words(packed, packed.size)
  for at, word in reverse packed {
    invariant plus(terms_of(found, found.size), low_part(value_of(packed), 64 * at))
      == value_of(packed)
    invariant is_falling(found), every exponent in found { exponent >= 64 * at }

    proof algebra.next_word(packed, at)
    var left = word
    while left != 0 {
      invariant plus(terms_of(found, found.size), rest_of(packed, at, left)) == value_of(packed)
      decreases left.bit_width()

      bit = left.bit_width() - 1
      spec earlier = found
      found.push(64 * at + bit)
      proof top_bit_moves(packed, at, left, earlier, found)
      prove (left ^ (u64(1) << bit)).bit_width() <= bit
      left ^= u64(1) <<% bit
    }
  }

  found
}

pub spec fn is_falling(exponents: [Size]) -> Bool {
  every j in 0..exponents.size {
    every i in 0..j { exponents[i] > exponents[j] }
  }
}

// The highest exponent, or -1 for zero.
pub fn Poly.degree(self) -> Int {
  claim -1 <= result < 1 << 54, (result == -1) == @is_zero()
  claim 64 * (@words().size - 1) <= result < 64 * @words().size
  claim result == degree_of(@value())

  words.degree(@words())
}

// How many bits are set.
pub fn Poly.weight(self) -> Int { @words().sum(word => word.count_ones()) }

pub fn Poly.is_zero(self) -> Bool {
  claim result == (@value() == 0) by { size_follows_degree(self) }

  @words().is_empty()
}

pub fn Poly.is_one(self) -> Bool {
  claim result == (@value() == 1) by { size_follows_degree(self) }

  @words().size == 1 and @low_word() == 1
}

// Whether x^exponent is one of the terms.
pub fn Poly.bit(self, exponent: Size) -> Bool {
  claim result == has_term(@value(), exponent) by { algebra.terms_of_words(@words(), exponent) }

  word = @words().get(exponent / 64) else return false
  ((word >> (exponent % 64)) & 1) == 1
}

// The sum, which is also the difference.
pub fn Poly.plus(take self, other: Poly) -> Poly {
  claim result.value() == plus(@value(), other.value())
  claim never panics

  if @store is :short(left) and other.store is :short(right) {
    (a, b) = (left.padded, right.padded)
    proof algebra.sum_of_words(a, b, [a[0] ^ b[0], a[1] ^ b[1], a[2] ^ b[2], a[3] ^ b[3]])
    return Poly.from_short([a[0] ^ b[0], a[1] ^ b[1], a[2] ^ b[2], a[3] ^ b[3]])
  }

  @add_shifted(other, 0)
  self
}

// Adds `other` times x^shift, in place.
pub fn Poly.add_shifted(edit self, other: Poly, shift: Size) {
  spec added = shift_up(other.value(), shift)
  claim @value() == plus((old self).value(), added)

  if other.is_zero() { return }

  size = (other.degree() + shift) / 64 + 1
  proof algebra.degree_of_shift_up(other.value(), shift)
  if size <= 4 and @store is :short(short) {
    var padded = copy short.padded
    words.add_shifted_up(edit padded, other.words(), shift)
    proof algebra.degree_of_low_part(added, 256)
    self = Poly.from_short(padded)
    return
  }

  var packed = replace(edit self, Poly.zero()).into_words()
  packed.grow_to(size, 0)
  proof algebra.same_words(packed, (old self).words())
  proof algebra.degree_of_low_part(added, 64 * packed.size)
  words.add_shifted_up(edit packed, other.words(), shift)
  self = Poly.from_words(packed)
}

// The product with x^shift.
pub fn Poly.shifted_up(self, shift: Size) -> Poly {
  claim result.value() == shift_up(@value(), shift)

  var shifted = Poly.zero()
  shifted.add_shifted(self, shift)
  shifted
}

// The quotient by x^shift.
pub fn Poly.shifted_down(self, shift: Size) -> Poly {
  claim result.value() == shift_down(@value(), shift)

  proof algebra.degree_of_shift_down(@value(), shift)
  if shift > @degree() { return Poly.zero() }
  Poly.built((@degree() - shift) / 64 + 1, (edit packed) => {
    proof algebra.same_words(packed, [])
    words.add_shifted_down(edit packed, @words(), shift)
  })
}

// Has `fill` edit this many zero words.
internal inline fn Poly.built(size: Size, fill: fn(edit [u64])) -> Poly {
  if size <= 4 {
    var short: ShortWords = [0; 4]
    fill(edit short[..size])
    proof algebra.same_words(short, short[..size])
    return Poly.from_short(short)
  }

  var packed = List.filled(size, u64(0))
  fill(edit packed)
  Poly.from_words(packed)
}

// The remainder by x^count.
pub fn Poly.low_bits(take self, count: Size) -> Poly {
  claim result.value() == low_part(@value(), count)
  claim result.degree() < count, result.degree() <= @degree() by {
    algebra.degree_of_low_part(@value(), count)
  }

  if @store is :short(short) {
    var padded = copy short.padded
    words.clear_from(edit padded, count)
    return Poly.from_short(padded)
  }

  var packed = @into_words()
  spec whole = packed
  size = packed.size
  packed.truncate(count.ceil_div(64))
  proof algebra.same_low_part(packed, whole, count)
  words.clear_from(edit packed, count)
  Poly.from_words(packed).cut_from(size)
}

// Longer products go through a Fourier transform, which is only tested.
pub spec fn is_proved_product(a: Poly, b: Poly) -> Bool {
  min(a.degree(), b.degree()) < proved_sizes.shorter_factor_bits
    or max(a.degree(), b.degree()) < proved_sizes.longer_factor_bits
}

// The carryless product.
pub fn Poly.times(self, other: Poly) -> Poly {
  claim if is_proved_product(self, other) { result.value() == times(@value(), other.value()) }
  claim terminates

  if @only_word() is some(a) and other.only_word() is some(b) {
    (low, high) = product.multiply_words(a, b)
    return Poly.from_short([low, high, 0, 0])
  }

  Poly.from_words(product.multiply(@words(), other.words()))
}

// The same as `times` by itself, but in linear time.
pub fn Poly.squared(self) -> Poly {
  claim result.value() == times(@value(), @value())
  claim terminates
  claim never panics

  Poly.built(2 * @words().size, (edit packed) => squares.square(@words(), edit packed))
}
