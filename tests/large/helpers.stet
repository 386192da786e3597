// What the checks in this folder share. The programs in bench/ draw their inputs here too.

import random

import carryless { Poly, UncoveredDegree }

// An optimized build leaves the values out of a panic's message, so they're logged.
pub fn ensure(holds: Bool, what: Str) {
  if holds { return }
  Log.line("wrong: {what}")
  panic("a check failed")
}

pub fn random_words(edit rng: random.Rng, count: Size) -> Poly {
  Poly.from_words(List.filled_by(count, _ => rng.next()))
}

pub fn random_of_degree(edit rng: random.Rng, degree: Size) -> Poly {
  random_words(edit rng, degree.ceil_div(64)).low_bits(degree).plus(Poly.from_exponents([degree]))
}

pub fn random_irreducible(edit rng: random.Rng, degree: Size) -> Poly {
  loop {
    poly = random_of_degree(edit rng, degree)
    if poly.is_irreducible() { return poly }
  }
}

pub fn trinomial(degree: Size, tap: Size) -> Poly { Poly.from_exponents([degree, tap, 0]) }

// The polynomial with its bits in the opposite order.
pub fn mirror(poly: Poly) -> Poly {
  Poly.from_exponents(poly.exponents().map(exponent => Size(poly.degree() - exponent)))
}

// The degree that a call fails with, if it does.
pub fn uncovered_degree<E>(call: fn() fails UncoveredDegree | E) -> Size? fails E {
  call() catch UncoveredDegree(e) { return e.degree }
  none
}
