// Checks factors and the test for irreducibility, against a sieve, Rabin's test by hand and
// published polynomials.

import random

import carryless { Poly }

import ./by_hand
import ./helpers { ensure, mirror, random_irreducible, random_of_degree, random_words }

pub fn check_all(edit rng: random.Rng) {
  check_against_a_sieve()
  check_random_factors(edit rng)
  check_cyclic_factors()
  check_trinomials()
  check_sparse_polynomials(edit rng)
  check_products_of_equal_degree(edit rng)
}

fn ensure_factored(poly: Poly) {
  var total: by_hand.Words = [1]
  for factor in poly.factors() {
    ensure(by_hand.is_irreducible(factor.poly.words()), "the factor {factor.poly.hex()} splits")
    ensure(factor.poly.is_irreducible(), "the factor {factor.poly.hex()} is refused")
    for _ in 0..factor.multiplicity { total = by_hand.product(total, factor.poly.words()) }
  }

  ensure(total == poly.words(), "the product of the factors of {poly.hex()}")
}

// Crosses out every product of up to degree 20, as Eratosthenes would.
fn check_against_a_sieve() {
  bits = 21
  var is_left = List.filled_by(1 << bits, number => number >= 2)
  for a in 2..1 << bits.ceil_div(2) {
    if not is_left[a] { continue }
    for b in 2..1 << (bits + 1 - a.bit_width()) {
      is_left[by_hand.product([u64(b)], [u64(a)])[0]] = false
    }
  }

  for number in 1..is_left.size {
    poly = Poly.from_word(u64(number))
    ensure(poly.is_irreducible() == is_left[number], "whether {number} is irreducible")
    ensure(poly.factors().all(factor => is_left[factor.poly.low_word()]), "the factors of {number}")
  }
}

fn check_random_factors(edit rng: random.Rng) {
  for degree in 21..=66 {
    for _ in 0..100 { ensure_factored(random_of_degree(edit rng, degree)) }
  }

  for bits in 65..=2200 by 7 { ensure_factored(random_words(edit rng, 35).low_bits(bits)) }
  ensure_factored(random_words(edit rng, 157))
}

fn check_cyclic_factors() {
  // Its factors are the irreducible polynomials of degrees 1, 2, 4, 8 and 16, apart from x.
  cyclic = Poly.from_exponents([65_535, 0])
  ensure(cyclic.factors().size == 1 + 1 + 3 + 30 + 4080, "the number of factors of x^65535 + 1")
  ensure_factored(cyclic)

  // 630 of these have degree 13, and 630 have degree 26.
  ensure(Poly.from_exponents([8191 * 3, 0]).factors().size == 1 + 1 + 630 + 630, "x^24573 + 1")

  repeated = Poly.from_exponents([1 << 20, 0]).shifted_up(999_999).factors()
  ensure(repeated.map(factor => factor.multiplicity) == [999_999, 1 << 20], "high multiplicities")
}

fn check_trinomials() {
  taps = List.filled_by(2211, i => Size(i + 1))
  found = taps.filter(tap => Poly.from_exponents([4423, tap, 0]).is_irreducible())
  ensure(found == [271, 369, 370, 649, 1393, 1419, 2098], "the published trinomials of degree 4423")

  // Composite degrees take more of the test's steps.
  for degree in [90, 252, 588, 660] {
    for tap in 1..degree {
      ensure_judged(Poly.from_exponents([Size(degree), Size(tap), 0]))
    }
  }
}

// A refusal has to come with a factor, which is much quicker to confirm than Rabin's test is.
fn ensure_judged(poly: Poly) {
  first = poly.factors()[0].poly
  ensure(poly.is_irreducible() == (first == poly), "whether {poly} is irreducible")
  ensure(by_hand.remainder(poly.words(), first.words()).is_empty(), "a factor of {poly}")
  ensure(by_hand.is_irreducible(first.words()), "the first factor of {poly} splits")
}

// These have 5 to 11 terms, which is on each side of where the search for roots stops.
fn check_sparse_polynomials(edit rng: random.Rng) {
  for degree in [65, 128, 210, 577, 1024] {
    for i in 0..400 {
      taps = List.filled_by(3 + 2 * (i % 4), _ => Size(1 + rng.below(degree / (1 + i % 3) - 1)))
      poly = Poly.from_exponents([Size(degree), 0] + taps)
      ensure_judged(poly)
      ensure_judged(mirror(poly))
    }
  }
}

// These divide x^(2^n) + x, so only the gcd for one prime factor of n shows that they're reducible.
fn check_products_of_equal_degree(edit rng: random.Rng) {
  for degree in [9, 32, 33, 49, 210] {
    for count in [2, 3, 4, 5, 7, 11] {
      var poly = Poly.one()
      for _ in 0..count { poly = poly.times(random_irreducible(edit rng, degree)) }
      ensure(not poly.is_irreducible(), "a product of {count} factors of degree {degree}")
      ensure_factored(poly)
    }
  }
}
