import ./plain { bits_of }

import carryless { NoModulusOfDegreeZero, Poly, UncoveredDegree }

test "the search for an irreducible modulus gives the published ones" {
  expect Poly.find_irreducible(1) == Poly.x()
  expect Poly.find_irreducible(8) == Poly.from_word(0x11b)
  expect Poly.find_irreducible(16) == Poly.from_word(0x1002b)
  expect Poly.find_irreducible(163) == Poly.from_exponents([163, 7, 6, 3, 0])
  expect Poly.find_irreducible(233) == Poly.from_exponents([233, 74, 0])
}

test "the search for a primitive modulus gives the published ones" {
  expect Poly.find_primitive(1) == Poly.from_word(0b11)
  expect Poly.find_primitive(8) == Poly.from_word(0x11d)
  expect Poly.find_primitive(16) == Poly.from_word(0x1002d)
  expect Poly.find_primitive(32) == Poly.from_exponents([32, 7, 6, 2, 0])
  expect Poly.find_primitive(521) == Poly.from_exponents([521, 32, 0])
}

test "degree 0 fails, and so does a primitive search at a degree that isn't covered" {
  expect Poly.find_irreducible(0) fails NoModulusOfDegreeZero {}
  expect Poly.find_primitive(0) fails NoModulusOfDegreeZero {}

  // 2^21701 - 1 is the next prime after 2^19937 - 1.
  for degree in [Size(129), 233, 255, 257, 384, 2048, 21_701, 1 << 40] {
    expect Poly.find_primitive(degree) fails UncoveredDegree { degree }
  }
}

test "a search gives the first of all the polynomials of its degree, by weight and then size" {
  degree = each(1..=12)
  all = List.filled_by(1 << degree, i => Poly.from_word(u64((1 << degree) + i)))
  in_order = all.sorted_by(poly => (poly.weight(), poly.low_word()))
  expect in_order.first_where(poly => plain.is_irreducible(bits_of(poly)))
    == Poly.find_irreducible(degree)
  expect in_order.first_where(poly => poly.is_primitive()) == Poly.find_primitive(degree)
}
