// The test for irreducibility. It rests on the fact that x^(2^i) + x is the product of all the
// irreducible polynomials whose degrees divide i.

part of poly

// With no more terms than this, it's quick to try a polynomial on every element of a small field.
const max_sparse_weight = 9

// Whether this has no factors but one and itself. Zero and one don't count as irreducible.
pub fn Poly.is_irreducible(self) -> Bool {
  claim if result { @degree() >= 1 and not @is_zero() }

  degree = @degree()
  if degree <= 1 { return degree == 1 }
  if not @bit(0) or @weight() % 2 == 0 { return false }  // It's divisible by x, or by x + 1.
  if @to_odd() is some(odd) {
    return @square_divisor_root().is_one() and word_factoring.is_irreducible(odd)
  }

  if @weight() > max_sparse_weight { return is_irreducible_modulus(Modulus(self), 8) }

  exponents = @exponents()
  tried = min(degree.bit_width(), roots.max_degree)
  if roots.has_root(exponents, tried) { return false }

  // Reversing the bits reverses the factors, and folding is quicker if the other terms are low.
  is_top_heavy = exponents[1] + exponents[exponents.size - 2] > degree
  poly = if is_top_heavy { Poly.from_exponents(exponents.map(e => Size(degree - e))) } else { self }
  is_irreducible_modulus(Modulus(poly), 4 * tried)
}

// Rabin's test: the modulus has to divide x^(2^degree) + x, and share nothing with x^(2^i) + x for
// any smaller i that divides the degree.
fn is_irreducible_modulus(ring: Modulus, first_limit: Size) -> Bool {
  require first_limit >= 1

  if has_short_or_repeated_factor(ring, first_limit) { return false }

  degree = ring.poly.degree()
  var power = Poly.x(), done = 0, suspects = Poly.one()
  for i in largest_divisors(degree) {
    power = ring.square_repeatedly(power, i - done)
    suspects = ring.multiply(suspects, Poly.x().plus(power))
    done = i
  }

  ring.square_repeatedly(power, degree - done) == Poly.x() and ring.poly.gcd(suspects).is_one()
}

// The quotients of a number by its prime factors, smallest first. Any smaller divisor divides one.
fn largest_divisors(number: Size) -> List<Size> {
  require number >= 1

  var found = List<Size>(), rest = number
  for trial in 2..=number.isqrt() {
    if rest % trial == 0 { found.push(number / trial) }
    while rest % trial == 0 {
      decreases rest

      rest /= trial
    }
  }

  if rest > 1 { found.push(number / rest) }
  found.reversed()
}

// Most reducible polynomials have a short factor, so this looks for one up to a degree of
// `first_limit`, and then four times as far, for as long as that's much quicker than the whole
// test. On the way, it looks for a repeated factor of any degree.
//
// It takes a block of degrees at a time, as Brent and Zimmermann do. The product of x^(2^i) + x
// over a block is a sum of shifted `sums`, which are symmetric in the x^(2^i), so squaring those
// moves on to the next block. That trades products for squares.
fn has_short_or_repeated_factor(ring: Modulus, first_limit: Size) -> Bool {
  require first_limit >= 1

  block = if ring.has_quick_squares() { 6 } else { 1 }
  var sums = List.filled(block, Poly.zero())
  for picks in 1..1 << block {
    sums[picks.count_ones() - 1].add_shifted(Poly.one(), 2 * picks)
  }

  var limit = first_limit, covered = block
  while 8 * limit <= ring.poly.degree() {
    decreases (1 << 56) - limit

    // This takes half as long as a round's common divisor. That would slow a search for a modulus,
    // so it waits until two rounds have refused most candidates.
    if limit == 16 * first_limit and not ring.poly.square_divisor_root().is_one() { return true }

    var suspects = Poly.one()
    while covered <= limit {
      // Each degree in the lower half has a multiple in the upper half.
      if 2 * covered > limit {
        var probe = Poly.from_exponents([block])
        for i, sum in sums { probe.add_shifted(sum, block - 1 - i) }
        suspects = ring.multiply(suspects, ring.reduce(probe))
      }

      for edit sum in sums {
        sum = ring.square_repeatedly(replace(edit sum, Poly.zero()), block)
      }

      covered += block
    }

    if not ring.poly.gcd(suspects).is_one() { return true }
    limit *= 4
  }

  false
}
