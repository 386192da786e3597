// Searches for the modulus of a given degree that has the fewest terms.

part of poly

pub data NoModulusOfDegreeZero {}

NoModulusOfDegreeZero is Shown {
  fn text(self) -> Text { "a modulus has to have a degree of at least 1" }
}

// The irreducible polynomial of this degree that has the fewest terms, and among those is the
// smallest as a number.
pub fn Poly.find_irreducible(degree: Size) -> Poly fails NoModulusOfDegreeZero {
  claim fails == (degree == 0)

  if degree == 0 { fail NoModulusOfDegreeZero {} }
  if degree == 1 { return Poly.x() }
  sparsest(degree, candidate => candidate.is_irreducible())
}

// The primitive polynomial of this degree that has the fewest terms, and among those is the
// smallest as a number. `primes` can cover more degrees, as it does for `period`.
pub fn Poly.find_primitive(degree: Size, primes: [Nat] = []) -> Poly
    fails NoModulusOfDegreeZero | UncoveredDegree {
  if degree == 0 { fail NoModulusOfDegreeZero {} }
  known = mersenne.built_in_or_given_primes(degree, primes) else fail UncoveredDegree { degree }
  if degree == 1 { return Poly.from_word(0b11) }
  sparsest(degree, candidate => candidate.is_irreducible() and has_longest_period(candidate, known))
}

// The first polynomial of this degree that's wanted, by its weight and then as a number. Only
// irreducible ones can be wanted, so they have a constant term and an odd number of taps, which
// are the terms in between. A polynomial has to be wanted if its mirror image is.
inline fn sparsest<E>(degree: Size, is_wanted: fn(Poly) -> Bool fails E) -> Poly fails E {
  require degree >= 2

  ends = Poly.from_exponents([degree, 0])
  for tap_count in 1..degree by 2 {
    // A trinomial with a higher tap is the mirror image of one that has been tried.
    highest = if tap_count == 1 { degree / 2 } else { degree - 1 }
    var taps = List.filled_by(tap_count, i => Size(i + 1))
    while taps[tap_count - 1] <= highest {
      candidate = Poly.from_exponents(taps).plus(ends)
      if is_wanted(candidate) { return candidate }
      next_taps(edit taps)
    }
  }

  panic("every degree has a primitive polynomial")
}

// Moves rising exponents on to the next larger number that has as many bits set. The lowest one
// that has room goes up, and those below it start again from 1.
fn next_taps(edit taps: [Size]) {
  for i in 0..taps.size {
    if i == taps.size - 1 or taps[i] + 1 < taps[i + 1] {
      taps[i] += 1
      return
    }

    taps[i] = i + 1
  }
}
