// Greatest common divisors, by Euclid's algorithm.

part of poly

// The greatest common divisor of a and b, with cofactors such that gcd = first * a + second * b.
pub data Bezout { gcd: Poly, first: Poly, second: Poly }

// The greatest common divisor. Everything divides zero, so the answer for p and zero is p.
pub fn Poly.gcd(self, other: Poly) -> Poly {
  var no_cofactors = List<Pair>()
  euclid(self, other, edit no_cofactors)
}

// The greatest common divisor, and how to make it from the two polynomials.
pub fn Poly.extended_gcd(self, other: Poly) -> Bezout {
  tested claim result.first.times(self).plus(result.second.times(other)) == result.gcd

  var cofactors = identity()
  gcd = euclid(self, other, edit cofactors)
  Bezout { gcd, first: cofactors[0].upper, second: cofactors[1].upper }
}

// Two successive remainders, or a column of cofactors, to which the same steps are applied.
type Pair { upper: Poly, lower: Poly }

// The columns of a matrix.
type Matrix = [Pair; 2]

fn identity() -> Matrix {
  [Pair { upper: Poly.one(), lower: Poly.zero() }, Pair { upper: Poly.zero(), lower: Poly.one() }]
}

fn Pair.exchange(edit self) { swap(edit @upper, edit @lower) }

// Returns the greatest common divisor, and leaves its cofactors in the upper half of each column.
fn euclid(take a: Poly, take b: Poly, edit cofactors: [Pair]) -> Poly {
  var remainders = Pair { upper: a, lower: b }
  step_by_shifts(edit remainders, edit cofactors, 0)
  remainders.upper
}

// Takes steps until the lower remainder's degree is less than `goal`, a quotient's bit at a time.
fn step_by_shifts(edit remainders: Pair, edit cofactors: [Pair], goal: Size) {
  while remainders.lower.degree() >= goal {
    while remainders.upper.degree() >= remainders.lower.degree() {
      shift = remainders.upper.degree() - remainders.lower.degree()
      remainders.upper.add_shifted(remainders.lower, shift)
      for edit column in cofactors { column.upper.add_shifted(column.lower, shift) }
    }

    remainders.exchange()
    for edit column in cofactors { column.exchange() }
  }
}
