// Rules that compare several calls. Each function makes the calls, and claims that the rule held.

import ./src/algebra
import ./src/bit_string { BitString }
import ./src/field { Field }
import ./src/poly { Poly, is_proved_product }
import ./src/proved_sizes

// Two fields on one modulus that's short enough for the proofs, whichever method each of them has.
spec fn are_twins(one: Field, other: Field) -> Bool {
  one.modulus() == other.modulus() and one.degree() <= proved_sizes.modulus_degree
}

pub fn methods_agree_on_remainders(one: Field, other: Field, a: Poly) -> Bool {
  claim if are_twins(one, other) { result }

  are_equal(one.reduce(a), other.reduce(a))
}

pub fn methods_agree_on_squares(one: Field, other: Field, a: Poly) -> Bool {
  claim if are_twins(one, other) { result }

  are_equal(one.square(a), other.square(a))
}

// This covers any element times any polynomial.
pub fn methods_agree_on_products(one: Field, other: Field, a: Poly, b: Poly) -> Bool {
  claim if are_twins(one, other) and is_proved_product(a, b) { result }

  are_equal(one.multiply(a, b), other.multiply(a, b))
}

pub fn methods_agree_on_powers(one: Field, other: Field, a: Poly, exponent: u64) -> Bool {
  claim if are_twins(one, other) { result }

  are_equal(one.power(a, exponent), other.power(a, exponent))
}

// They also agree on which elements have none.
pub fn methods_agree_on_inverses(one: Field, other: Field, a: Poly) -> Bool {
  claim if are_twins(one, other) { succeeds and result }

  first = one.inverse(a) catch _ {
    _ = other.inverse(a) catch _ { return true }
    return false
  }

  second = other.inverse(a)
  proof if are_twins(one, other) {
    algebra.inverse_is_unique(a.value(), first.value(), second.value(), one.modulus().value())
  }

  are_equal(first, second)
}

// A recovered register gives its bits again when it's run, if it's short enough for the proofs.
pub fn recovered_register_runs_again(bits: BitString) -> Bool {
  claim if Poly.recover(bits).poly.degree() < proved_sizes.shorter_factor_bits {
    succeeds and result
  }

  register = Poly.recover(bits).poly
  again = register.run(bits.first_bits(register.degree()), bits.size)
  proof algebra.degree_of_low_part(bits.poly.value(), bits.size)
  again.size == bits.size and are_equal(again.poly, bits.poly)
}

fn are_equal(a: Poly, b: Poly) -> Bool {
  claim result == (a.value() == b.value()) by { poly.value_decides_equality(a, b) }

  a == b
}
