// Berlekamp's method of factoring. If g^2 + g is a multiple of a polynomial that has no repeated
// factor, then g is 0 modulo some of its factors and 1 modulo the others.
//
// That's a linear equation for each coefficient of the remainder. But a term x^i in the lower half
// of g just adds x^(2i) + x^i, so it drops out if the equations for x^j, x^(2j), x^(4j) and so on
// are added together. That leaves half as many equations, in the upper half of g.

part of poly

// Factors a polynomial of degree 2 or more that has no repeated factor.
fn split_by_berlekamp(whole: Poly) -> List<Poly> {
  require whole.degree() >= 2

  solved = equations_for(whole).solved()

  // The seed only affects how long this takes, and a fixed one needs no port.
  var rng = random.new(0), pieces: List<Poly> = [whole]
  while pieces.size <= solved.freedom() {
    splitter = completed(Poly.from_words(solved.random_solution(edit rng)), whole)
    for i in 0..pieces.size {
      shared = pieces[i].gcd(splitter)
      if not shared.is_one() and shared != pieces[i] {
        pieces[i] = divide(pieces[i], shared).quotient
        pieces.push(shared)
      }
    }
  }

  pieces
}

// The whole of g, given its upper half. If w is what that half leaves over, then the lower half is
// w + w^2 + w^4 + ..., as far as it goes.
fn completed(upper_half: Poly, whole: Poly) -> Poly {
  require whole.degree() >= 2

  half = whole.degree().ceil_div(2)
  var total = upper_half.shifted_up(half)
  var term = divide(total.squared().plus(total), whole).remainder.low_bits(half)
  for _ in 0..half.bit_width() {
    total = total.plus(term)
    term = term.squared().low_bits(half)
  }

  total
}

// The equation that coefficient c is added to. Number 0 is the constant term's.
fn equation_of(c: Size) -> Size {
  if c == 0 { 0 } else { (c >> c.trailing_zeros()) / 2 + 1 }
}

// Unknown i is the coefficient of x^(half + i) in g.
fn equations_for(whole: Poly) -> linear.System {
  require whole.degree() >= 2

  degree = whole.degree()
  half = degree.ceil_div(2)
  unknown_count = degree / 2

  var powers: List<Poly> = [divide(Poly.from_exponents([2 * half]), whole).remainder]
  var quotients = List<Poly>()
  for i in 0..unknown_count.ceil_div(512) {
    Division { quotient, remainder } = divide(powers[i].shifted_up(1024), whole)
    quotients.push(quotient)
    powers.push(remainder)
  }

  var panels = List.filled_by(quotients.size, i => panel_of(whole, powers[i], quotients[i]))
  for i in 0..unknown_count {
    panels[i / 512][equation_of(half + i)][i / 64 % 8] ^= u64(1) << (i % 64)
  }

  linear.System { panels, unknown_count }
}

// The equations for the remainders of `power` times x^0, x^2, x^4 and so on. `quotient` is that of
// `power` times x^1024.
//
// Multiplying a remainder by x moves each coefficient up one place, and adds `whole` if the top one
// was set. So the values that a coefficient has in successive remainders follow from those of the
// coefficient below it, and those of the top one, which are the quotient's bits.
simd fn panel_of(whole: Poly, power: Poly, quotient: Poly) -> List<rows.Row> {
  simd512.enable()

  // Bit i of these is about remainder i, the step before it, and the step after it.
  tops = every_other_bit(quotient, 1023)
  earlier_tops = every_other_bit(quotient, 1024)
  var values = rows.zero(), later_values = rows.zero()

  var panel = List.filled(whole.degree() / 2 + 1, rows.zero())
  for c in 0..whole.degree() {
    is_term = rows.copies_of(0 -% u64(whole.bit(c)))
    first = rows.copies_of(u64(power.bit(c)) << 63)
    earlier_values = rows.bits_up(later_values, rows.lanes_up(later_values, first, 1), 1)
    later_values = rows.sum(values, rows.masked(tops, is_term))
    values = rows.sum(earlier_values, rows.masked(earlier_tops, is_term))
    edit equation = panel[equation_of(c)]
    equation = rows.sum(equation, values)
  }

  panel
}

// Bit i of the result is bit `top - 2 * i`.
fn every_other_bit(poly: Poly, top: Size) -> rows.Row {
  require top >= 1022

  var found = rows.zero()
  for i in 0..512 { found[i / 64] |= u64(poly.bit(top - 2 * i)) << (i % 64) }
  found
}
