// Checks that refusals and failures don't wait for work that can't change them.

import big { Nat }
import random

import carryless { BitString, Factor, Field, Poly, UncoveredDegree }

import /src/all_ones
import ./helpers { ensure, mirror, random_of_degree, trinomial, uncovered_degree }
import ./timing { TooSlow, ensure_period_fails, ensure_prompt, time_of }

// The time for 25 common divisors of this length. For two million bits, that's about a second.
fn prompt_time(degree: Size) -> Int {
  var rng = random.new(0)
  (a, b) = (random_of_degree(edit rng, degree), random_of_degree(edit rng, degree))
  25 * time_of(() => ensure(a.gcd(b).degree() < 64, "random bits have little in common"))
}

fn power(poly: Poly, multiplicity: Size) -> Poly {
  Poly.from_factors([Factor { poly, multiplicity }])
}

fn gives_field(modulus: Poly) -> Bool {
  _ = Field(modulus) catch _ { return false }
  true
}

fn ensure_refused_promptly(poly: Poly) {
  limit = prompt_time(poly.degree())
  what = "refusing {poly.weight()} terms of degree {poly.degree()}"
  ensure_prompt(limit, what, () => ensure(not poly.is_irreducible(), "{what} as irreducible"))
  ensure_prompt(limit, what, () => ensure(not poly.is_primitive(), "{what} as primitive"))
  ensure_prompt(limit, what, () => ensure(not gives_field(poly), "{what} as a modulus"))
}

fn check_long_powers() {
  twister = trinomial(637_984, 28_192)
  ensure_refused_promptly(twister)
  ensure(twister.period() == all_ones.of_length(19_937).shl(5), "the period of {twister}")
  ensure_refused_promptly(trinomial(1_513_678, 431_494))
  ensure_refused_promptly(power(trinomial(132_049, 7000), 3))
}

// Puts x + 1 for x, which keeps the factors' degrees and sets many bits.
fn translated(take poly: Poly) -> Poly {
  if poly.degree() < 1 { return poly }

  half = 1 << (poly.degree().bit_width() - 1)

  // allow(may-not-terminate): each half has a lower degree.
  high = translated(poly.shifted_down(half))
  translated(poly.low_bits(half)).plus(high).plus(high.shifted_up(half))
}

// The degrees and taps of published irreducible trinomials.
const published: List<(Size, Size)> = [
  (9689, 84),
  (19_937, 881),
  (23_209, 1530),
  (44_497, 8575),
  (132_049, 7000),
  (354_294, 177_147),
]

// One of those or its mirror image, with its bits left sparse or not.
fn random_long_factor(edit rng: random.Rng, is_sparse: Bool) -> Poly {
  (degree, tap) = published[rng.below(published.size)]
  poly = if rng.chance(0.5) { trinomial(degree, tap) } else { mirror(trinomial(degree, tap)) }
  if is_sparse { poly } else { translated(poly) }
}

// These have up to two million bits, and no short factor to give them away.
fn check_repeated_factors() {
  var rng = random.new(1)
  for round in 0..12 {
    is_sparse = round % 3 != 0
    var poly = power(random_long_factor(edit rng, is_sparse), rng.between(2, 4))
    for _ in 0..round / 3 {
      longer = poly.times(random_long_factor(edit rng, is_sparse))
      if longer.degree() < 2_000_000 { poly = longer }
    }

    ensure_refused_promptly(poly)
  }

  // Here only a hundredth of the length is repeated.
  sparse = trinomial(756_839, 215_747)
    .times(trinomial(1_062_882, 531_441))
    .times(trinomial(132_049, 7000))
    .times(power(trinomial(19_937, 881), 2))
  ensure_refused_promptly(sparse)
  ensure_refused_promptly(translated(sparse))
}

fn ensure_search_fails(degree: Size, primes: [Nat], limit: Int) {
  what = "the search at degree {degree}"
  ensure_prompt(limit, what, () => {
    ensure(uncovered_degree(() => { _ = Poly.find_primitive(degree, primes) }) == degree, what)
  })
}

fn quotient(dividend: Nat, divisor: Nat) -> Nat {
  division = dividend.div_rem(divisor) else panic("the divisor is zero")
  ensure(division.remainder.is_zero(), "a division is exact")
  division.quotient
}

fn check_huge_primes() {
  second = prompt_time(2_000_000)
  ensure_search_fails(221_006, [all_ones.of_length(110_503)], second)
  ensure_search_fails(
    63_703,
    [quotient(all_ones.of_length(63_703), Nat.from_u64(42_808_417))],
    second,
  )
}

// Numbers that mostly divide 2^n - 1 if `huge` does, and that may be longer than it in all. They
// have no primes but those of `huge` and those below 100.
fn random_list_around(edit rng: random.Rng, huge: Nat) -> List<Nat> {
  var list = List.filled_by(100, n => Nat.from_u64(u64(n))).filter(_ => rng.chance(0.8))
  list.push(huge)
  for multiple in [1, 1, 3, 5, 7] {
    if rng.chance(0.5) { list.push(huge.mul(Nat.from_u64(u64(multiple)))) }
  }

  rng.shuffle(edit list)
  list
}

// By Zsigmondy's theorem, each of these degrees n needs a prime that's more than n, and that's in
// no shorter 2^d - 1. So none of the lists could cover it.
fn check_incomplete_lists() {
  var rng = random.new(1)
  second = prompt_time(2_000_000)
  for exponent in [Size(44_497), 110_503] {
    for multiple in [Size(2), 3, 4, 12] {
      primes = random_list_around(edit rng, all_ones.of_length(exponent))
      ensure_search_fails(multiple * exponent, primes, second)
    }
  }

  for multiple in [Size(2), 3, 30, 1 << 30] {
    ensure_search_fails(multiple * 756_839, [Nat.from_u64(3), all_ones.of_length(756_839)], second)
  }

  // The other two calls have to find the degree first, as they do with no list.
  poly = trinomial(118_098, 59_049)
  primes = random_list_around(edit rng, all_ones.of_length(59_049))
  ensure_list_adds_little(primes, second, given => { _ = poly.is_primitive(given) })
  ensure_list_adds_little(primes, second, given => { _ = poly.period(given) })
}

fn ensure_list_adds_little<E>(primes: [Nat], most: Int, call: fn([Nat]) fails UncoveredDegree | E)
    fails E | TooSlow {
  var degree: Size? = none
  usual = time_of(() => { degree = uncovered_degree(() => call([])) })
  ensure_prompt(2 * usual + most, "failing with a list", () => {
    ensure(degree is not none and uncovered_degree(() => call(primes)) == degree, "the same degree")
  })
}

const primes_for_163: List<Nat> = "150287 704161 110211473 27669118297 36230454570129675721".words()
  .filter_map(digits => Nat.parse_decimal(digits))

// The register that makes the binary digits of this power of three.
fn recovered(exponent: Size) -> Poly {
  digits = Poly.from_words(Nat.from_u64(3).pow(exponent).limbs)
  Poly.recover(BitString.from_poly(digits, digits.degree() + 1) else panic("too many bits")).poly
}

fn check_recovered_registers() {
  limit = 10 * prompt_time(2_000_000)
  (r, s) = (recovered(650_000), recovered(1_300_000))
  ensure(r.degree() == 515_113 and s.degree() == 1_030_224, "the registers' degrees")
  ensure_period_fails(r, 190, limit)
  ensure_period_fails(s, 158, limit)
  ensure_period_fails(r.times(trinomial(129, 5).squared()), 129, limit)

  longer = r.times(Poly.from_exponents([163, 7, 6, 3, 0]))
  ensure_period_fails(longer, 163, limit)
  ensure_period_fails(longer, 190, limit, primes_for_163)
}

// Each factor may be repeated any number of times, so the one that's reported can be found with
// the long ones or apart from them.
fn check_short_uncovered_factors() {
  var rng = random.new(1)
  covered = [Size(1), 7, 64, 128, 256, 521].map(degree => Poly.find_irreducible(degree))
  uncovered = [Size(129), 163, 192, 193, 233, 409].map(degree => Poly.find_irreducible(degree))
  for round in 0..16 {
    long = if round % 2 == 0 { trinomial(132_049, 7000) } else { trinomial(354_294, 177_147) }
    var poly = power(if round % 4 < 2 { translated(long) } else { long }, rng.between(1, 3))
    for factor in covered {
      if rng.chance(0.3) { poly = poly.times(power(factor, rng.between(1, 9))) }
    }

    shorter = uncovered.filter(factor => rng.chance(0.4) or factor.degree() == 409)
    for factor in shorter { poly = poly.times(power(factor, 1 << rng.below(4))) }

    has_list = rng.chance(0.5)
    expected = shorter.map(factor => factor.degree()).filter(n => n != 163 or not has_list)[0]
    primes = if has_list { copy primes_for_163 } else { [] }
    ensure_period_fails(poly, expected, 6 * prompt_time(poly.degree()), primes)
  }

  // This has 4,320 factors of degree 163, which needn't be told apart.
  cyclic = Poly.from_exponents([704_161, 0])
  ensure_period_fails(cyclic, 163, 2 * prompt_time(cyclic.degree()))
}

fn main() {
  check_long_powers()
  check_repeated_factors()
  check_huge_primes()
  check_incomplete_lists()
  check_recovered_registers()
  check_short_uncovered_factors()
}
