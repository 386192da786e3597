// Checks that no call keeps its caller waiting for work that can't change its answer. Each time is
// compared with another on the same machine. Give it a word to run only the checks that have it in
// their names.

import random
import unix { Process }

import carryless { Factor, Field, Poly }

import /src/mersenne
import ./helpers { ensure, random_of_degree }

// The processor's time for one run, in nanoseconds.
fn time_of<E>(job: fn() fails E) -> Int fails E {
  start = Process.read_clock(:thread)
  job()
  Process.read_clock(:thread) - start
}

fn ensure_within<E>(limit: Int, what: Str, job: fn() fails E) fails E {
  time = time_of(job)
  ensure(time <= limit, "{what} took {time / 1_000_000} ms, and may take {limit / 1_000_000} ms")
}

// The time for 25 common divisors of this length. For two million bits, that's about a second.
fn prompt_time(degree: Size) -> Int {
  var rng = random.new(0)
  (a, b) = (random_of_degree(edit rng, degree), random_of_degree(edit rng, degree))
  25 * time_of(() => ensure(a.gcd(b).degree() < 64, "random bits have little in common"))
}

fn trinomial(degree: Size, tap: Size) -> Poly { Poly.from_exponents([degree, tap, 0]) }

fn power(poly: Poly, multiplicity: Size) -> Poly {
  Poly.from_factors([Factor { poly, multiplicity }])
}

fn gives_field(modulus: Poly) -> Bool {
  _ = Field(modulus) catch _ { return false }
  true
}

fn ensure_refused_promptly(poly: Poly) {
  limit = prompt_time(poly.degree())
  what = "refusing {poly.weight()} terms of degree {poly.degree()}"
  ensure_within(limit, what, () => ensure(not poly.is_irreducible(), "{what} as irreducible"))
  ensure_within(limit, what, () => ensure(not poly.is_primitive(), "{what} as primitive"))
  ensure_within(limit, what, () => ensure(not gives_field(poly), "{what} as a modulus"))
}

fn check_long_powers() {
  twister = trinomial(637_984, 28_192)
  ensure_refused_promptly(twister)
  ensure(twister.period() == mersenne.number(19_937).shl(5), "the period of {twister}")
  ensure_refused_promptly(trinomial(1_513_678, 431_494))
  ensure_refused_promptly(power(trinomial(132_049, 7000), 3))
}

fn is_chosen(name: Str) -> Bool { name.contains(Env.args().map(word => "{word}").join(" ")) }

fn main() {
  if is_chosen("long powers") { check_long_powers() }
}
