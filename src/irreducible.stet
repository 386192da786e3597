// The test for irreducibility. It rests on the fact that x^(2^i) + x is the product of all the
// irreducible polynomials whose degrees divide i.

part of poly

// With no more terms than this, it's quick to try a polynomial on every element of a small field.
const max_sparse_weight = 9

// Whether this has no factors but one and itself. Zero and one don't count as irreducible.
pub fn Poly.is_irreducible(self) -> Bool {
  claim if result { @degree() >= 1 and not @is_zero() }

  degree = @degree()
  if degree <= 1 { return degree == 1 }
  if not @bit(0) or @weight() % 2 == 0 { return false }  // It's divisible by x, or by x + 1.
  if @to_odd() is some(odd) {
    return not @has_repeated_factor() and word_factoring.is_irreducible(odd)
  }

  if @weight() > max_sparse_weight { return is_irreducible_modulus(Modulus(self), 8) }

  exponents = @exponents()
  tried = min(degree.bit_width(), roots.max_degree)
  if roots.has_root(exponents, tried) { return false }
  is_irreducible_modulus(ring_either_way_up(exponents), 4 * tried)
}

// The ring of a sparse polynomial that has these exponents, or of its mirror image. Reversing the
// bits reverses the factors, and folding is quicker if the other terms are low.
fn ring_either_way_up(exponents: [Size]) -> Modulus {
  require exponents.size >= 2

  degree = exponents[0]
  is_top_heavy = exponents[1] + exponents[exponents.size - 2] > degree
  Modulus(Poly.from_exponents(exponents.map(e => if is_top_heavy { Size(degree - e) } else { e })))
}

// Most reducible polynomials have a short factor, so some rounds of the sieve go before Rabin's
// test, and so does a look for a repeated factor of any degree.
fn is_irreducible_modulus(ring: Modulus, first_limit: Size) -> Bool {
  require first_limit >= 1

  var sieve = Sieve(if ring.has_quick_squares() { 6 } else { 1 })
  limits = limits_of_rounds(ring.poly.degree(), first_limit)
  if finds_short_factor(edit sieve, ring, limits.first_items(early_rounds)) { return false }

  if limits.size > early_rounds {
    if ring.poly.has_repeated_factor() { return false }
    if finds_short_factor(edit sieve, ring, limits[early_rounds..]) { return false }
  }

  passes_rabin(ring)
}

// Looking for a repeated factor takes half as long as a round's common divisor. That would slow a
// search for a modulus, so it waits until this many rounds have refused most candidates. A modulus
// that's too short for more rounds does without it.
const early_rounds = 2

// The degree that each round sieves up to. Each goes four times as far as the one before, for as
// long as that's much quicker than Rabin's test.
fn limits_of_rounds(degree: Int, first_limit: Size) -> List<Size> {
  require first_limit >= 1

  var limits = List<Size>(), limit = first_limit
  while 8 * limit <= degree {
    decreases (1 << 56) - limit

    limits.push(limit)
    limit *= 4
  }

  limits
}

// Takes a round for each limit, and stops at the first that finds a factor.
fn finds_short_factor(edit sieve: Sieve, ring: Modulus, limits: [Size]) -> Bool {
  for limit in limits {
    // Each degree in the lower half has a multiple in the upper half.
    sieve.skip_to(ring, limit / 2)
    if sieve.finds_factor(ring, limit) { return true }
  }

  false
}

fn Poly.has_repeated_factor(self) -> Bool { not @square_divisor_root().is_one() }

// Rabin's test: the modulus has to divide x^(2^degree) + x, and share nothing with x^(2^i) + x for
// any smaller i that divides the degree.
fn passes_rabin(ring: Modulus) -> Bool {
  degree = ring.poly.degree()
  var power = Poly.x(), done = 0, suspects = Poly.one()
  for i in largest_divisors(degree) {
    power = ring.square_repeatedly(power, i - done)
    suspects = ring.multiply(suspects, Poly.x().plus(power))
    done = i
  }

  ring.square_repeatedly(power, degree - done) == Poly.x() and ring.poly.gcd(suspects).is_one()
}

// The quotients of a number by its prime factors, smallest first. Any smaller divisor divides one.
fn largest_divisors(number: Size) -> List<Size> {
  require number >= 1

  var found = List<Size>(), rest = number
  for trial in 2..=number.isqrt() {
    if rest % trial == 0 { found.push(number / trial) }
    while rest % trial == 0 {
      decreases rest

      rest /= trial
    }
  }

  if rest > 1 { found.push(number / rest) }
  found.reversed()
}
