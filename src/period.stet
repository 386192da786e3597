// Periods. An irreducible polynomial of degree n has one that divides 2^n - 1, and any other's
// follows from its factors'.

part of poly

pub data ZeroHasNoPeriod {}

ZeroHasNoPeriod is Shown {
  fn text(self) -> Text { "the zero polynomial has no period" }
}

// The answer depends on the primes in 2^degree - 1, which the package doesn't have and the call's
// `primes` doesn't give in full. The package has them for the degrees 1 to 128, 256, 512 and 1,024,
// and each up to 19,937 for which that number is prime.
pub data UncoveredDegree { degree: Size }

UncoveredDegree is Shown {
  fn text(self) -> Text {
    "degree {@degree} isn't covered, since it needs the primes in 2^{@degree} - 1"
  }
}

// The least e >= 1 for which this divides x^e + 1, once its factors of x are left out. If any of
// its irreducible factors' degrees isn't covered, this fails with the smallest such degree.
//
// A degree n is also covered if `primes` has every prime in 2^n - 1. Their order and repeats don't
// matter, and other numbers are ignored, even if they aren't prime.
pub fn Poly.period(self, primes: [Nat] = []) -> Nat fails ZeroHasNoPeriod | UncoveredDegree {
  claim if @is_zero() { fails ZeroHasNoPeriod } else { never fails ZeroHasNoPeriod }

  if @is_zero() { fail ZeroHasNoPeriod {} }

  // Each degree is looked at as soon as it's known, since longer factors can take far longer to
  // find.
  var factoring = Factoring(self), primes_by_degree = Map<Int, List<Nat>>(), previous: Size = 0
  while factoring.next_degree(previous) is some(degree) {
    primes_by_degree[degree] = mersenne.built_in_or_given_primes(degree, primes)
      else fail UncoveredDegree { degree }
    previous = degree
  }

  var period = Nat.from_u64(1), most_repeats = 1
  for factor in factoring.finish(self) {
    if factor.poly == Poly.x() { continue }
    own_period = irreducible_period(factor.poly, primes_by_degree[factor.poly.degree()])
    period = least_common_multiple(period, own_period)
    most_repeats = max(most_repeats, factor.multiplicity)
  }

  // That's odd, so x^period + 1 has no repeated factor, and each doubling squares it.
  period.shl((most_repeats - 1).bit_width())
}

// Whether this is irreducible, isn't x, and has the period 2^n - 1, where n is its degree. This
// only fails for an irreducible polynomial whose degree isn't covered, as `period` describes.
pub fn Poly.is_primitive(self, primes: [Nat] = []) -> Bool fails UncoveredDegree {
  spec needs_primes = @is_irreducible() and not mersenne.has_built_in_primes(@degree())
  claim fails == (needs_primes and mersenne.given_primes(@degree(), primes) is none)
  claim if primes.is_empty() { fails == needs_primes }

  claim if succeeds and result { @is_irreducible() and self != Poly.x() }

  if not @is_irreducible() or self == Poly.x() { return false }
  known = mersenne.built_in_or_given_primes(@degree(), primes)
    else fail UncoveredDegree { degree: @degree() }
  has_longest_period(self, known)
}

fn has_longest_period(irreducible: Poly, primes: [Nat]) -> Bool {
  require irreducible.degree() >= 1

  irreducible_period(irreducible, primes) == all_ones.of_length(irreducible.degree())
}

// The period of an irreducible polynomial other than x, given the primes in 2^degree - 1. That's a
// multiple of it, so this takes out each prime for as long as what's left is still a multiple.
fn irreducible_period(irreducible: Poly, primes: [Nat]) -> Nat {
  require irreducible.degree() >= 1

  ring = Modulus(irreducible)
  var period = all_ones.of_length(irreducible.degree())
  for prime in primes {
    while whole_quotient(period, prime) is some(shorter) and ring.power_of_x(shorter).is_one() {
      period = shorter
    }
  }

  period
}

fn least_common_multiple(a: Nat, b: Nat) -> Nat {
  a.mul(whole_quotient(b, a.gcd(b)) else panic("a common divisor doesn't divide"))
}

// Returns none if there's a remainder.
fn whole_quotient(dividend: Nat, divisor: Nat) -> Nat? {
  division = try dividend.div_rem(divisor)
  if division.remainder.is_zero() { division.quotient } else { none }
}
