// The test for irreducibility. It rests on the fact that x^(2^i) + x is the product of all the
// irreducible polynomials whose degrees divide i.

part of poly

// With no more terms than this, it's quick to try a polynomial on every element of a small field.
const max_sparse_weight = 9

// Whether this has no factors but one and itself. Zero and one don't count as irreducible.
pub fn Poly.is_irreducible(self) -> Bool {
  claim if result { @degree() >= 1 and not @is_zero() }

  degree = @degree()
  if degree <= 1 { return degree == 1 }
  if not @bit(0) or @weight() % 2 == 0 { return false }  // It's divisible by x, or by x + 1.
  if @to_odd() is some(odd) {
    return @square_divisor_root().is_one() and word_factoring.is_irreducible(odd)
  }

  if @weight() > max_sparse_weight { return is_irreducible_modulus(Modulus(self), 8) }

  exponents = @exponents()
  tried = min(degree.bit_width(), roots.max_degree)
  if roots.has_root(exponents, tried) { return false }
  is_irreducible_modulus(ring_either_way_up(exponents), 4 * tried)
}

// The ring of a sparse polynomial that has these exponents, or of its mirror image. Reversing the
// bits reverses the factors, and folding is quicker if the other terms are low.
fn ring_either_way_up(exponents: [Size]) -> Modulus {
  require exponents.size >= 2

  degree = exponents[0]
  is_top_heavy = exponents[1] + exponents[exponents.size - 2] > degree
  Modulus(Poly.from_exponents(exponents.map(e => if is_top_heavy { Size(degree - e) } else { e })))
}

fn is_irreducible_modulus(ring: Modulus, first_limit: Size) -> Bool {
  require first_limit >= 1

  not has_short_or_repeated_factor(ring, first_limit) and passes_rabin(ring)
}

// Rabin's test: the modulus has to divide x^(2^degree) + x, and share nothing with x^(2^i) + x for
// any smaller i that divides the degree.
fn passes_rabin(ring: Modulus) -> Bool {
  degree = ring.poly.degree()
  var power = Poly.x(), done = 0, suspects = Poly.one()
  for i in largest_divisors(degree) {
    power = ring.square_repeatedly(power, i - done)
    suspects = ring.multiply(suspects, Poly.x().plus(power))
    done = i
  }

  ring.square_repeatedly(power, degree - done) == Poly.x() and ring.poly.gcd(suspects).is_one()
}

// The quotients of a number by its prime factors, smallest first. Any smaller divisor divides one.
fn largest_divisors(number: Size) -> List<Size> {
  require number >= 1

  var found = List<Size>(), rest = number
  for trial in 2..=number.isqrt() {
    if rest % trial == 0 { found.push(number / trial) }
    while rest % trial == 0 {
      decreases rest

      rest /= trial
    }
  }

  if rest > 1 { found.push(number / rest) }
  found.reversed()
}

// Most reducible polynomials have a short factor, so this looks for one up to a degree of
// `first_limit`, and then four times as far, for as long as that's much quicker than the whole
// test. On the way, it looks for a repeated factor of any degree.
fn has_short_or_repeated_factor(ring: Modulus, first_limit: Size) -> Bool {
  require first_limit >= 1

  var sieve = Sieve(if ring.has_quick_squares() { 6 } else { 1 }), limit = first_limit
  while 8 * limit <= ring.poly.degree() {
    decreases (1 << 56) - limit

    // This takes half as long as a round's common divisor. That would slow a search for a modulus,
    // so it waits until two rounds have refused most candidates.
    if limit == 16 * first_limit and not ring.poly.square_divisor_root().is_one() { return true }

    // Each degree in the lower half has a multiple in the upper half.
    sieve.skip_to(ring, limit / 2)
    if sieve.finds_factor(ring, limit) { return true }
    limit *= 4
  }

  false
}
