test "a sieve finds a factor in the block that has its degree, and no sooner" {
  block = each(1..=8)
  ring = Modulus(Poly.find_irreducible(each(5, 16, 17, 40)).times(Poly.from_exponents([127, 1, 0])))
  degree = ring.poly.degree() - 127
  var sieve = Sieve(block)
  expect not sieve.finds_factor(ring, degree - 1)
  expect sieve.finds_factor(ring, sieve.next_end())
  expect sieve.passed == degree.round_up(block)
}
