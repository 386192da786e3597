// The test for irreducibility. It rests on the fact that x^(2^i) + x is the product of all the
// irreducible polynomials whose degrees divide i.

part of poly

// Most reducible polynomials have a small factor, so the test looks for one at these degrees. That
// makes a search through many candidates much quicker.
const first_sieve_degree = 8
const last_sieve_degree = 32

// Whether this has no factors but one and itself. Zero and one don't count as irreducible.
pub fn Poly.is_irreducible(self) -> Bool {
  degree = @degree()
  if degree <= 1 { return degree == 1 }
  if not @bit(0) or @weight() % 2 == 0 { return false }  // It's divisible by x, or by x + 1.

  // Rabin's test: it has to divide x^(2^degree) + x, and share nothing with x^(2^i) + x for any
  // smaller i that divides the degree.
  ring = Modulus(self)
  var power = Poly.x(), suspects = Poly.one()
  for i in 1..degree {
    power = ring.square(power)
    if i <= last_sieve_degree or degree % i == 0 {
      suspects = ring.multiply(suspects, Poly.x().plus(power))
    }

    is_sieve_due = i == first_sieve_degree or i == last_sieve_degree
    if is_sieve_due and not @gcd(suspects).is_one() { return false }
  }

  ring.square(power) == Poly.x() and @gcd(suspects).is_one()
}
