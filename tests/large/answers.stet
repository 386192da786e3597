// Runs long polynomials through optimized code, which uses the processor's real vector
// instructions.

import random

import carryless { Division, Poly }

import ./factoring
import ./fields
import ./helpers { ensure, random_words }
import ./registers

// Multiplies by x modulo x^64 + x^4 + x^3 + x + 1.
fn times_x(word: u64) -> u64 {
  (word <<% 1) ^ if (word >> 63) == 1 { 0x1b } else { 0 }
}

// The remainder of `poly` times `scale` by that modulus, a bit at a time. Comparing these is like
// casting out nines, and uses none of the package's arithmetic.
fn residue(poly: Poly, scale: u64 = 1) -> u64 {
  var total: u64 = 0
  for word in reverse poly.words() {
    for place in reverse 0..64 {
      total = times_x(total) ^ if ((word >> place) & 1) == 1 { scale } else { 0 }
    }
  }

  total
}

fn check_every_small_product(edit rng: random.Rng) {
  for long in 0..=100 {
    for short in 0..=long {
      a = random_words(edit rng, long)
      b = random_words(edit rng, short)
      ensure(residue(a.times(b)) == residue(a, residue(b)), "{long} words times {short}")
    }
  }
}

// These take every level of the transform, and the splitting that longer factors need.
fn check_long_products(edit rng: random.Rng) {
  for bits in 8..=17 {
    for _ in 0..4 {
      a = random_words(edit rng, rng.between(1 << (bits - 1), 1 << bits))
      b = random_words(edit rng, rng.between(1, 1 << bits))
      ensure(residue(a.times(b)) == residue(a, residue(b)), "{a.degree()} times {b.degree()} bits")
    }
  }
}

fn check_a_million_bits(edit rng: random.Rng) {
  a = random_words(edit rng, 16_384)
  b = random_words(edit rng, 15_625)
  remainder = random_words(edit rng, 15_000)
  product = a.times(b)
  ensure(residue(product) == residue(a, residue(b)), "the product")
  ensure(residue(a.squared()) == residue(a, residue(a)), "the square")
  ensure(product.plus(remainder).divided_by(b) == Division { quotient: a, remainder }, "division")

  shared = random_words(edit rng, 1000)
  left = a.times(shared)
  right = b.times(shared)
  bezout = left.extended_gcd(right)
  ensure(left.divided_by(bezout.gcd).remainder.is_zero(), "the gcd divides the first")
  ensure(right.divided_by(bezout.gcd).remainder.is_zero(), "the gcd divides the second")
  ensure(bezout.first.times(left).plus(bezout.second.times(right)) == bezout.gcd, "the cofactors")
}

// Division and gcds keep spectra only up to the size of one transform, so these are on each side.
fn check_past_one_transform(edit rng: random.Rng) {
  for size in [32_759, 32_761, 70_000] {
    quotient = random_words(edit rng, size)
    divisor = random_words(edit rng, size)
    remainder = random_words(edit rng, size - 1)
    division = quotient.times(divisor).plus(remainder).divided_by(divisor)
    ensure(division == Division { quotient, remainder }, "division by {size} words")
  }

  shared = random_words(edit rng, 100)
  left = random_words(edit rng, 67_000).times(shared)
  right = random_words(edit rng, 67_000).times(shared)
  gcd = left.gcd(right)
  ensure(gcd.divided_by(shared).remainder.is_zero(), "the long gcd has what's shared")
  ensure(
    [left, right].all(poly => poly.divided_by(gcd).remainder.is_zero()),
    "the long gcd divides both",
  )
}

fn main() {
  var rng = random.new(1)
  check_every_small_product(edit rng)
  check_long_products(edit rng)
  check_a_million_bits(edit rng)
  check_past_one_transform(edit rng)
  factoring.check_all(edit rng)
  fields.check_all(edit rng)
  registers.check_all(edit rng)
}
