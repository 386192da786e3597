// Checks that no call keeps its caller waiting for work that can't change its answer. Each time is
// compared with another on the same machine. Give it a word to run only the checks that have it in
// their names.

import big { Nat }
import random
import unix { Process }

import carryless { Factor, Field, Poly, UncoveredDegree }

import /src/mersenne
import ./helpers { ensure, mirror, random_of_degree }

// The processor's time for one run, in nanoseconds.
fn time_of<E>(job: fn() fails E) -> Int fails E {
  start = Process.read_clock(:thread)
  job()
  Process.read_clock(:thread) - start
}

fn ensure_within<E>(limit: Int, what: Str, job: fn() fails E) fails E {
  time = time_of(job)
  ensure(time <= limit, "{what} took {time / 1_000_000} ms, and may take {limit / 1_000_000} ms")
}

// The time for 25 common divisors of this length. For two million bits, that's about a second.
fn prompt_time(degree: Size) -> Int {
  var rng = random.new(0)
  (a, b) = (random_of_degree(edit rng, degree), random_of_degree(edit rng, degree))
  25 * time_of(() => ensure(a.gcd(b).degree() < 64, "random bits have little in common"))
}

fn trinomial(degree: Size, tap: Size) -> Poly { Poly.from_exponents([degree, tap, 0]) }

fn power(poly: Poly, multiplicity: Size) -> Poly {
  Poly.from_factors([Factor { poly, multiplicity }])
}

fn gives_field(modulus: Poly) -> Bool {
  _ = Field(modulus) catch _ { return false }
  true
}

fn ensure_refused_promptly(poly: Poly) {
  limit = prompt_time(poly.degree())
  what = "refusing {poly.weight()} terms of degree {poly.degree()}"
  ensure_within(limit, what, () => ensure(not poly.is_irreducible(), "{what} as irreducible"))
  ensure_within(limit, what, () => ensure(not poly.is_primitive(), "{what} as primitive"))
  ensure_within(limit, what, () => ensure(not gives_field(poly), "{what} as a modulus"))
}

fn check_long_powers() {
  twister = trinomial(637_984, 28_192)
  ensure_refused_promptly(twister)
  ensure(twister.period() == mersenne.number(19_937).shl(5), "the period of {twister}")
  ensure_refused_promptly(trinomial(1_513_678, 431_494))
  ensure_refused_promptly(power(trinomial(132_049, 7000), 3))
}

// Puts x + 1 for x, which keeps the factors' degrees and sets many bits.
fn translated(take poly: Poly) -> Poly {
  if poly.degree() < 1 { return poly }

  half = 1 << (poly.degree().bit_width() - 1)

  // allow(may-not-terminate): each half has a lower degree.
  high = translated(poly.shifted_down(half))
  translated(poly.low_bits(half)).plus(high).plus(high.shifted_up(half))
}

// The degrees and taps of published irreducible trinomials.
const published: List<(Size, Size)> = [
  (9689, 84),
  (19_937, 881),
  (23_209, 1530),
  (44_497, 8575),
  (132_049, 7000),
  (354_294, 177_147),
]

// One of those or its mirror image, with its bits left sparse or not.
fn random_long_factor(edit rng: random.Rng, is_sparse: Bool) -> Poly {
  (degree, tap) = published[rng.below(published.size)]
  poly = if rng.chance(0.5) { trinomial(degree, tap) } else { mirror(trinomial(degree, tap)) }
  if is_sparse { poly } else { translated(poly) }
}

// These have up to two million bits, and no short factor to give them away.
fn check_repeated_factors() {
  var rng = random.new(1)
  for round in 0..12 {
    is_sparse = round % 3 != 0
    var poly = power(random_long_factor(edit rng, is_sparse), rng.between(2, 4))
    for _ in 0..round / 3 {
      longer = poly.times(random_long_factor(edit rng, is_sparse))
      if longer.degree() < 2_000_000 { poly = longer }
    }

    ensure_refused_promptly(poly)
  }

  // Here only a hundredth of the length is repeated.
  sparse = trinomial(756_839, 215_747)
    .times(trinomial(1_062_882, 531_441))
    .times(trinomial(132_049, 7000))
    .times(power(trinomial(19_937, 881), 2))
  ensure_refused_promptly(sparse)
  ensure_refused_promptly(translated(sparse))
}

// The degree that a call fails with, if it does.
fn uncovered_degree<E>(call: fn() fails UncoveredDegree | E) -> Size? fails E {
  call() catch UncoveredDegree(e) { return e.degree }
  none
}

fn ensure_search_fails(degree: Size, primes: [Nat], limit: Int) {
  what = "the search at degree {degree}"
  ensure_within(limit, what, () => {
    ensure(uncovered_degree(() => { _ = Poly.find_primitive(degree, primes) }) == degree, what)
  })
}

fn quotient(dividend: Nat, divisor: Nat) -> Nat {
  division = dividend.div_rem(divisor) else panic("the divisor is zero")
  ensure(division.remainder.is_zero(), "a division is exact")
  division.quotient
}

fn check_huge_primes() {
  second = prompt_time(2_000_000)
  ensure_search_fails(221_006, [mersenne.number(110_503)], second)
  ensure_search_fails(63_703, [quotient(mersenne.number(63_703), Nat.from_u64(42_808_417))], second)
}

fn is_chosen(name: Str) -> Bool { name.contains(Env.args().map(word => "{word}").join(" ")) }

fn main() {
  if is_chosen("long powers") { check_long_powers() }
  if is_chosen("repeated factors") { check_repeated_factors() }
  if is_chosen("huge primes") { check_huge_primes() }
}
