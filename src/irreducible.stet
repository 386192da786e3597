// The test for irreducibility. It rests on the fact that x^(2^i) + x is the product of all the
// irreducible polynomials whose degrees divide i.

part of poly

// With no more terms than this, it's quick to try a polynomial on every element of a small field.
const max_sparse_weight = 9

// Whether this has no factors but one and itself. Zero and one don't count as irreducible.
pub fn Poly.is_irreducible(self) -> Bool {
  claim if result { @degree() >= 1 and not @is_zero() }

  degree = @degree()
  if degree <= 1 { return degree == 1 }
  if not @bit(0) or @weight() % 2 == 0 { return false }  // It's divisible by x, or by x + 1.
  if @to_odd() is some(odd) {
    return not @has_repeated_factor() and word_factoring.is_irreducible(odd)
  }

  if @weight() > max_sparse_weight { return is_irreducible_modulus(Modulus(self), 8) }

  exponents = @exponents()
  tried = min(degree.bit_width(), roots.max_degree)
  if roots.has_root(exponents, tried) { return false }
  is_irreducible_modulus(ring_either_way_up(exponents), 4 * tried)
}

// The ring of a sparse polynomial that has these exponents, or of its mirror image. Reversing the
// bits reverses the factors, and folding is quicker if the other terms are low.
fn ring_either_way_up(exponents: [Size]) -> Modulus {
  require exponents.size >= 2

  degree = exponents[0]
  is_top_heavy = exponents[1] + exponents[exponents.size - 2] > degree
  Modulus(Poly.from_exponents(exponents.map(e => if is_top_heavy { Size(degree - e) } else { e })))
}

// Each round of the sieve goes this many times as far as the one before.
const round_growth = 4

// Most reducible polynomials have a short factor, so rounds of the sieve go before Rabin's test,
// for as long as they're much quicker than it. The first goes up to the degree `first_limit`.
fn is_irreducible_modulus(ring: Modulus, first_limit: Size) -> Bool {
  require first_limit >= 1

  var sieve = Sieve(if ring.has_quick_squares() { 6 } else { 1 })
  second_limit = round_growth * first_limit
  third_limit = round_growth * second_limit
  highest = ring.poly.degree() / 8
  if finds_short_factor(edit sieve, ring, first_limit, min(second_limit, highest)) { return false }

  // Looking for a repeated factor takes half as long as a round's common divisor. That would slow a
  // search for a modulus, so it waits until two rounds have refused most candidates.
  if third_limit <= highest {
    if ring.poly.has_repeated_factor() { return false }
    if finds_short_factor(edit sieve, ring, third_limit, highest) { return false }
  }

  passes_rabin(ring)
}

// Takes the round that goes up to `first_limit`, and those after it, but none that passes
// `highest`.
fn finds_short_factor(edit sieve: Sieve, ring: Modulus, first_limit: Size, highest: Int) -> Bool {
  require first_limit >= 1, highest <= ring.poly.degree()

  var limit = first_limit
  while limit <= highest {
    decreases (1 << 56) - limit

    // Each degree in the lower half has a multiple in the upper half.
    sieve.skip_to(ring, limit / 2)
    if sieve.finds_factor(ring, limit) { return true }
    limit *= round_growth
  }

  false
}

fn Poly.has_repeated_factor(self) -> Bool { not @square_divisor_root().is_one() }

// Rabin's test: the modulus has to divide x^(2^degree) + x, and share nothing with x^(2^i) + x for
// any smaller i that divides the degree.
fn passes_rabin(ring: Modulus) -> Bool {
  degree = ring.poly.degree()
  var power = Poly.x(), done = 0, suspects = Poly.one()
  for i in largest_divisors(degree) {
    power = ring.square_repeatedly(power, i - done)
    suspects = ring.multiply(suspects, Poly.x().plus(power))
    done = i
  }

  ring.square_repeatedly(power, degree - done) == Poly.x() and ring.poly.gcd(suspects).is_one()
}

// The quotients of a number by its prime factors, smallest first. Any smaller divisor divides one.
fn largest_divisors(number: Size) -> List<Size> {
  require number >= 1

  var found = List<Size>(), rest = number
  for trial in 2..=number.isqrt() {
    if rest % trial == 0 { found.push(number / trial) }
    while rest % trial == 0 {
      decreases rest

      rest /= trial
    }
  }

  if rest > 1 { found.push(number / rest) }
  found.reversed()
}
