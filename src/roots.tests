import ./poly { Poly }

test "each field has one root for each irreducible polynomial of its degree" {
  expect fields.map(field => field.roots.size) == [1, 2, 3, 6, 9, 18, 30, 56, 99, 186, 335, 630]
  expect fields.all(field => Set.of(field.powers).size == field.powers.size - 1)
}

test "a root is found exactly if there's a factor that short" (a: u8, b: u8, c: u8) {
  poly = Poly.from_exponents([300, a, b, c, 0])
  degrees = poly.factors().map(factor => factor.poly.degree())
  for limit in [4, max_degree] {
    expect has_root(poly.exponents(), limit) == degrees.any(degree => 2 <= degree <= limit)
  }
}
