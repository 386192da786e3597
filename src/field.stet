// Binary fields.

import ./algebra { power_of, remainder_of, times }
import ./inverses
import ./modulus { Modulus, Reduction }
import ./poly { DivisionByZero, Poly, is_proved_product }
import ./proved_sizes

// The field GF(2^n), whose elements are the remainders by an irreducible modulus of degree n.
//
// Elements are plain polynomials, and `Poly.plus` adds them. An argument of any length stands for
// its remainder, and a result's degree is always less than n. Time depends on the values, so don't
// use this on secrets.
pub type Field { ring: Modulus }
  claim @ring.poly.is_irreducible()

pub data NotIrreducible {}

NotIrreducible is Shown {
  fn text(self) -> Text { "a field's modulus has to be irreducible" }
}

// Builds a field with the reduction method that's quicker for its modulus, unless it's given one.
pub fn Field.new(modulus: Poly, reduction: Reduction? = none) -> Field fails NotIrreducible {
  claim succeeds == modulus.is_irreducible()
  claim if succeeds { result.modulus() == modulus }

  if not modulus.is_irreducible() { fail NotIrreducible {} }
  Field { ring: Modulus(modulus, reduction) }
}

pub fn Field.modulus(self) -> read Poly { @ring.poly }
pub fn Field.degree(self) -> Int { @ring.poly.degree() }
pub fn Field.reduction(self) -> Reduction { @ring.reduction() }

// Whether `reduce` is proved for this modulus and method.
pub spec fn Field.has_proved_remainders(self) -> Bool { @ring.has_proved_remainders() }

// The element that a polynomial stands for.
pub fn Field.reduce(self, take value: Poly) -> Poly {
  claim result.degree() < @degree()
  claim if @has_proved_remainders() {
    result.value() == remainder_of(value.value(), @modulus().value())
  }

  @ring.reduce(value)
}

pub fn Field.multiply(self, a: Poly, b: Poly) -> Poly {
  claim result.degree() < @degree()
  claim if @has_proved_remainders() and is_proved_product(a, b) {
    result.value() == remainder_of(times(a.value(), b.value()), @modulus().value())
  }

  @ring.multiply(a, b)
}

pub fn Field.square(self, a: Poly) -> Poly {
  claim result.degree() < @degree()
  claim if @has_proved_remainders() {
    result.value() == remainder_of(times(a.value(), a.value()), @modulus().value())
  }

  @ring.square(a)
}

// Anything to the power 0 is one, including zero.
pub fn Field.power(self, base: Poly, exponent: u64) -> Poly {
  spec m = @modulus().value()
  claim result.degree() < @degree()
  claim if @degree() <= proved_sizes.modulus_degree {
    result.value() == remainder_of(power_of(base.value(), exponent), m)
  }

  element = @reduce(base)
  var total = Poly.one()
  proof algebra.short_dividend(1, m)

  for place in reverse 0..exponent.bit_width() {
    invariant if @degree() <= proved_sizes.modulus_degree {
      total.value() == remainder_of(power_of(base.value(), Int(exponent) >> place), m)
    }

    proof {
      half = power_of(base.value(), Int(exponent) >> (place + 1))
      algebra.next_exponent_bit(base.value(), exponent, place)
      algebra.reduced_factors(half, half, m)
      algebra.reduced_factors(times(half, half), base.value(), m)
    }

    total = @square(total)
    if ((exponent >> place) & 1) == 1 { total = @multiply(total, element) }
  }

  total
}

// The element whose product with `a` is one. Only zero has none.
pub fn Field.inverse(self, a: Poly) -> Poly fails DivisionByZero {
  claim fails == @reduce(a).is_zero()
  claim if succeeds {
    result.degree() < @degree() and @multiply(a, result).is_one()
  }

  claim if @degree() <= proved_sizes.modulus_degree {
    fails == (remainder_of(a.value(), @modulus().value()) == 0)
  }

  claim if succeeds and @degree() <= proved_sizes.modulus_degree {
    remainder_of(times(a.value(), result.value()), @modulus().value()) == 1
  }

  element = @reduce(a)
  if element.is_zero() { fail DivisionByZero {} }

  inverse = inverses.inverse(element, @ring.poly)
  if inverse.degree() >= @degree() or not @multiply(a, inverse).is_one() {
    panic("an inverse isn't the element whose product is one")
  }

  inverse
}

pub fn Field.divide(self, a: Poly, b: Poly) -> Poly fails DivisionByZero {
  claim fails == @reduce(b).is_zero()
  claim if succeeds {
    result.degree() < @degree() and result == @multiply(a, @inverse(b))
  }

  @multiply(a, @inverse(b))
}
