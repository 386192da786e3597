import carryless { Poly }
import ./plain { bits_of }
import ./samples { Sample }

test "a polynomial is the same however it was built" {
  expect Poly.from_exponents([0, 3, 1]) == Poly.from_word(0b1011)
  expect Poly.from_exponents([64, 0]) == Poly.from_words([1, 1, 0, 0])
  expect Poly.from_exponents([200, 0, 200]) == Poly.one()
  expect Poly.from_exponents([]) == Poly.zero() and Poly.from_word(0) == Poly.zero()
}

test "a polynomial that grows past four words and shrinks again is the same" {
  short = Poly.from_exponents([each(0, 64, 255)])
  long = Poly.from_exponents([each(256, 320)])
  expect short.plus(long).plus(long) == short and long.plus(short).low_bits(256) == short
  expect short.shifted_up(300).shifted_down(300) == short
}

test "a polynomial describes its bits" (a: Sample, exponent: u16) {
  poly = a.poly()
  bits = bits_of(poly)
  expect poly.degree() == bits.size - 1
  expect poly.weight() == bits.count(bit => bit)
  expect poly.is_zero() == bits.is_empty() and poly.is_one() == (bits == [true])
  expect poly.bit(exponent) == (exponent < bits.size and bits[exponent])
  expect Poly.from_word(poly.low_word()) == poly.low_bits(64)
  expect poly.exponents().reversed().is_sorted()
  expect Poly.from_exponents(poly.exponents()) == poly
}

test "addition is exclusive-or" (a: Sample, b: Sample) {
  expect bits_of(a.poly().plus(b.poly())) == plain.sum(bits_of(a.poly()), bits_of(b.poly()))
  expect a.poly().plus(a.poly()) == Poly.zero()
}

test "a shifted addition moves every bit" (a: Sample, b: Sample, shift: u8) {
  var poly = a.poly(), bits = bits_of(a.poly())
  poly.add_shifted(b.poly(), shift)
  plain.add_shifted(edit bits, bits_of(b.poly()), shift)
  expect bits_of(poly) == bits
}

test "cutting a polynomial in two loses nothing" (a: Sample, at: u8) {
  high = a.poly().shifted_down(at)
  low = a.poly().low_bits(at)
  expect low.degree() < at
  expect high.shifted_up(at).plus(low) == a.poly()
}
