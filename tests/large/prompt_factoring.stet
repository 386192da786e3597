// Checks that a long irreducible polynomial takes at most three times as long to factor as to test,
// and that failing to give its period takes no longer.

import random

import carryless { Factor, Poly }

import ./helpers { ensure, mirror, trinomial }
import ./timing { ensure_period_fails, ensure_prompt, time_of }

fn ensure_factored_promptly(irreducible: Poly) {
  what = "{irreducible.weight()} terms of degree {irreducible.degree()}"
  limit = 3 * time_of(() => ensure(irreducible.is_irreducible(), "{what} are irreducible"))
  ensure_prompt(limit, "factoring {what}", () => {
    ensure(irreducible.factors() == [Factor { poly: irreducible, multiplicity: 1 }], what)
  })

  ensure_period_fails(irreducible, irreducible.degree(), limit)
}

fn check_irreducible_trinomials() {
  ensure_factored_promptly(trinomial(132_049, 7000))
  ensure_factored_promptly(trinomial(354_294, 177_147))
}

// A primitive polynomial of degree 120 with x^567 put for x. That's irreducible, since the primes
// in 567 divide 2^120 - 1.
fn random_long_irreducible(edit rng: random.Rng, tap_count: Size, highest_tap: Size) -> Poly {
  loop {
    taps = List.filled_by(tap_count, _ => Size(rng.between(1, highest_tap)))
    short = Poly.from_exponents([120, 0] + taps)
    if short.is_primitive() {
      return Poly.from_exponents(short.exponents().map(exponent => Size(567 * exponent)))
    }
  }
}

// The number of terms, and whether any is in the upper half, set how quick the squares are.
fn check_irreducible_shapes() {
  var rng = random.new(1)
  ensure_factored_promptly(mirror(trinomial(132_049, 7000)))
  ensure_factored_promptly(Poly.from_exponents([65_536, 23_115, 4, 1, 0]))
  for tap_count in [Size(3), 7, 15, 31, 63] {
    low = random_long_irreducible(edit rng, tap_count, 60)
    ensure_factored_promptly(low)

    // SPEED.md only promises these with AVX-512.
    if tap_count <= 7 or Chip.vector_width() is :bytes64 {
      ensure_factored_promptly(mirror(low))
      ensure_factored_promptly(random_long_irreducible(edit rng, tap_count, 119))
    }
  }
}

fn main() {
  check_irreducible_trinomials()
  check_irreducible_shapes()
}
