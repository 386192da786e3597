// The polynomial type and its arithmetic.

part division, euclid, factoring, irreducible, notation

import random

import ./barrett
import ./modulus { Modulus }
import ./product
import ./squares
import ./words

// A polynomial whose coefficients are bits. Bit i is the coefficient of x^i.
//
// The top word is never zero, so each polynomial has one form, and `==` compares polynomials.
pub type Poly { packed: List<u64> } where packed.is_empty() or packed[packed.size - 1] != 0

pub Poly is Equal

pub fn Poly.zero() -> Poly { Poly { packed: [] } }
pub fn Poly.one() -> Poly { Poly { packed: [1] } }
pub fn Poly.x() -> Poly { Poly { packed: [2] } }

// `Poly.from_word(0b1011)` is x^3 + x + 1.
pub fn Poly.from_word(word: u64) -> Poly {
  if word == 0 { Poly.zero() } else { Poly { packed: [word] } }
}

// Takes 64 coefficients from each word, with the lowest word first.
pub fn Poly.from_words(take packed: List<u64>) -> Poly {
  words.trim(edit packed)
  Poly { packed }
}

// Adds up x^e for each exponent e, in any order. So an exponent that's given twice cancels out.
pub fn Poly.from_exponents(exponents: [Size]) -> Poly {
  highest = exponents.max() else return Poly.zero()
  var packed = List.filled(highest / 64 + 1, u64(0))
  for exponent in exponents { packed[exponent / 64] ^= u64(1) << (exponent % 64) }
  Poly.from_words(packed)
}

// The coefficients, with the lowest word first and no zero words at the top.
pub fn Poly.words(self) -> [u64] { @packed }

// The coefficients of x^0 to x^63.
pub fn Poly.low_word(self) -> u64 {
  if @is_zero() { 0 } else { @packed[0] }
}

internal fn Poly.into_words(take self) -> List<u64> { take @packed }

// The exponents of the terms, highest first.
pub fn Poly.exponents(self) -> List<Size> {
  var found = List<Size>()
  for at, word in reverse @packed {
    var left = word
    while left != 0 {
      bit = left.bit_width() - 1
      found.push(64 * at + bit)
      left ^= u64(1) << bit
    }
  }

  found
}

// The highest exponent, or -1 for zero.
pub fn Poly.degree(self) -> Int {
  top = @packed.last() else return -1
  64 * @packed.size - 1 - top.leading_zeros()
}

// How many bits are set.
pub fn Poly.weight(self) -> Int { @packed.sum(word => word.count_ones()) }

pub fn Poly.is_zero(self) -> Bool { @packed.is_empty() }
pub fn Poly.is_one(self) -> Bool { @packed.size == 1 and @packed[0] == 1 }

// Whether x^exponent is one of the terms.
pub fn Poly.bit(self, exponent: Size) -> Bool {
  word = @packed.get(exponent / 64) else return false
  ((word >> (exponent % 64)) & 1) == 1
}

// The sum, which is also the difference.
pub fn Poly.plus(take self, other: Poly) -> Poly {
  @add_shifted(other, 0)
  self
}

// Adds `other` times x^shift, in place.
pub fn Poly.add_shifted(edit self, other: Poly, shift: Size) {
  if other.is_zero() { return }
  @packed.grow_to((other.degree() + shift) / 64 + 1, 0)
  words.add_shifted_up(edit @packed, other.packed, shift)
  words.trim(edit @packed)
}

// The product with x^shift.
pub fn Poly.shifted_up(self, shift: Size) -> Poly {
  var shifted = Poly.zero()
  shifted.add_shifted(self, shift)
  shifted
}

// The quotient by x^shift.
pub fn Poly.shifted_down(self, shift: Size) -> Poly {
  if shift > @degree() { return Poly.zero() }
  var packed = List.filled((@degree() - shift) / 64 + 1, u64(0))
  words.add_shifted_down(edit packed, @packed, shift)
  Poly { packed }
}

// The remainder by x^count.
pub fn Poly.low_bits(take self, count: Size) -> Poly {
  var packed = take @packed
  last = count / 64
  if last < packed.size {
    packed.truncate(last + 1)
    packed[last] &= (u64(1) << (count % 64)) - 1
  }

  Poly.from_words(packed)
}

// The carryless product.
pub fn Poly.times(self, other: Poly) -> Poly {
  Poly.from_words(product.multiply(@packed, other.packed))
}

// The same as `times` by itself, but in linear time.
pub fn Poly.squared(self) -> Poly { Poly.from_words(squares.square(@packed)) }
