// Factors polynomials of more than 65,536 bits, which is the most that Berlekamp's method takes.

import carryless { Factor, Poly }

import ./helpers { ensure }

// All of these trinomials are published ones.
fn main() {
  // The search by degrees would hand over near degree 560, but has to go on until 607 comes out.
  ensure_splits_into([(607, 105), (607, 273), (19_937, 881), (44_497, 8575)])

  // Here it's still too long after that, and Berlekamp's method gets factors of equal degree.
  ensure_splits_into([
    (607, 105),
    (1279, 216),
    (1279, 418),
    (4423, 271),
    (19_937, 881),
    (19_937, 7083),
    (19_937, 9842),
  ])

  // These two are never handed over.
  ensure_splits_into([(23_209, 1530), (44_497, 8575)])
  degrees = Poly.from_exponents([131_071, 0]).factors().map(factor => factor.poly.degree())
  ensure(degrees == [1] + [17].repeat(7710), "the factors of x^131071 + 1")

  // These have few terms and no short factor, so a sieve goes first. It finds a factor of the first
  // one. The second outlasts it, and is refused by the test for irreducibility.
  ensure_splits_into([(4423, 271), (19_937, 881), (44_497, 8575)])
  ensure_splits_into([(50_421, 16_807), (50_421, 33_614)])
}

fn ensure_splits_into(trinomials: [(Size, Size)]) {
  factors = trinomials.map(((degree, tap)) => {
    Factor { poly: Poly.from_exponents([degree, tap, 0]), multiplicity: 1 }
  })

  whole = Poly.from_factors(factors)
  ensure(whole.degree() > 65_536, "{trinomials} is past the limit")
  ensure(whole.factors() == factors, "the factors {trinomials}")
}
