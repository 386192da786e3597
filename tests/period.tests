import ./plain { bits_of }
import ./samples { full_period, number, published_moduli, sample }

import carryless { Factor, Poly, UncoveredDegree, ZeroHasNoPeriod }

test "short registers and CRCs have their known periods" {
  (word, period) = each(
    (0x11b, 51),
    (0x11d, 255),
    (0b100_0001, 6),
    (0b1010, 2),
    (0x3e5, 84),
    (0x11021, 32_767),
    (0x104c11db7, 4_294_967_295),
    (0x11edc6f41, 2_147_483_647),
  )
  expect Poly.from_word(u64(word)).period() == number(period)
}

test "factors of x are left out, and zero has no period" {
  expect Poly.one().shifted_up(each(0, 1, 5, 233)).period() == number(1)
  expect Poly.from_word(0x11b).shifted_up(1000).period() == number(51)
  expect Poly.zero().period() fails ZeroHasNoPeriod {}
}

test "every short polynomial has the period that stepping gives" {
  for word in 1..512 {
    poly = Poly.from_word(u64(word))
    expect poly.period() == number(plain.period(bits_of(poly)))
  }
}

test "repeated factors give the period that stepping does" (a: u8, b: u8, times: u8) {
  poly = Poly.from_factors([
    Factor { poly: Poly.from_word(1 + a % 15), multiplicity: times % 10 },
    Factor { poly: Poly.from_word(1 + b % 15), multiplicity: times / 32 },
  ])
  expect poly.period() == number(plain.period(bits_of(poly)))
}

test "a period can be of any size" {
  cube = Factor { poly: Poly.from_exponents([89, 38, 0]), multiplicity: 3 }
  product = Poly.from_exponents([127, 1, 0]).times(Poly.from_factors([cube]))
  expect product.period() == number(4).mul(full_period(127)).mul(full_period(89))
  expect Poly.from_exponents([1024, 19, 6, 1, 0]).period().mul(number(51)) == full_period(1024)
}

// Their factors have periods far below 2^n - 1, so primes have to be taken out more than once.
test "x^e + 1 has the period e" {
  for e in List.filled_by(130, i => Size(i + 1)) + [1000] {
    expect Poly.from_exponents([e, 0]).period() == number(e)
  }
}

test "the smallest degree that isn't covered is given" {
  nist = Poly.from_exponents([233, 74, 0])
  expect nist.period() fails UncoveredDegree { degree: 233 }
  expect nist.times(Poly.from_word(0b11)).period() fails UncoveredDegree { degree: 233 }

  // All ones is irreducible at degree 130.
  several = nist.times(sample(131, 0, :all_ones)).times(Poly.from_exponents([127, 1, 0]))
  expect several.period() fails UncoveredDegree { degree: 130 }
}

test "the smallest uncovered degree is given however often each factor comes" (
  a: u8,
  b: u8,
  c: u8,
) {
  factors = [
    Factor { poly: Poly.from_exponents([127, 1, 0]), multiplicity: a % 4 },
    Factor { poly: Poly.from_exponents([129, 5, 0]), multiplicity: b % 5 },
    Factor { poly: Poly.from_exponents([130, 3, 0]), multiplicity: 1 + c % 4 },
  ]
  degree = if b % 5 == 0 { 130 } else { 129 }
  expect Poly.from_factors(factors).period() fails UncoveredDegree { degree }
}

test "published primitive polynomials are primitive" {
  expect Poly.from_word(each(0b11, 0x11d)).is_primitive()
  expect Poly.from_exponents([256, 10, 5, 2, 0]).is_primitive()
  expect Poly.from_exponents([512, 8, 5, 2, 0]).is_primitive()
  expect Poly.from_exponents([1279, 216, 0]).is_primitive()
}

test "zero, one, x and those with shorter periods aren't primitive" {
  expect not Poly.from_word(each(0, 1, 0b10, 0x11b, 0x1f, 0x11021)).is_primitive()
}

test "a short polynomial is primitive exactly if stepping gives the longest period" {
  for word in 2..512 {
    poly = Poly.from_word(u64(word))
    is_longest = plain.period(bits_of(poly)) == (1 << poly.degree()) - 1
    expect poly.is_primitive() == (is_longest and poly.bit(0))
  }
}

test "at a degree that isn't covered, only an irreducible polynomial fails" {
  nist = published_moduli()[each(2..7)]
  expect nist.is_primitive() fails UncoveredDegree { degree: nist.degree() }
  expect not nist.times(Poly.from_word(0b11)).is_primitive()
  expect not Poly.from_exponents([234, 74, 0]).is_primitive()
}
