// How a polynomial's words follow from its value.

part of poly

internal proof fn size_follows_degree(poly: Poly) {
  claim 64 * (poly.words().size - 1) <= degree_of(poly.value()) < 64 * poly.words().size

  packed = poly.words()
  words.degree_from_top_word(packed, packed.size - 1)
}

proof fn has_one_form(a: Poly, b: Poly) {
  require a.value() == b.value()
  claim a == b

  size_follows_degree(a)
  prove every at in 0..a.words().size { a.words()[at] == b.words()[at] } by {
    algebra.word_from_value(a.words(), b.words(), at)
  }
}

// The part of `packed` that's left, when `left` is what's left of word `at`.
inline spec fn rest_of(packed: [u64], at: Int, left: u64) -> Int {
  plus(low_part(value_of(packed), 64 * at), shift_up(left, 64 * at))
}

proof fn top_bit_moves(packed: [u64], at: Size, left: u64, found: [Size], more: [Size]) {
  spec bit = left.bit_width() - 1

  require left != 0,
    more.size == found.size + 1,
    found.is_prefix_of(more),
    more[found.size] == 64 * at + bit

  claim plus(terms_of(more, more.size), rest_of(packed, at, left ^ (u64(1) << bit)))
    == plus(terms_of(found, found.size), rest_of(packed, at, left))

  same_terms(found, more, found.size)
  algebra.xor_is_plus(left, u64(1) << bit)
  algebra.degree_of_word(1)
  algebra.shifts_of_word(1, bit)
  (done, low) = (terms_of(found, found.size), low_part(value_of(packed), 64 * at))
  compare(
    plus(
      plus(done, shift_up(1, 64 * at + bit)),
      plus(low, shift_up(plus(left, shift_up(1, bit)), 64 * at)),
    ),
    plus(done, rest_of(packed, at, left)),
  )
}

proof fn same_terms(a: [Size], b: [Size], count: Int) {
  require 0 <= count <= a.size, a.is_prefix_of(b)
  decreases count
  claim terms_of(a, count) == terms_of(b, count)

  if count > 0 { same_terms(a, b, count - 1) }
}

proof fn first_is_degree(exponents: [Size], count: Int) {
  require 0 <= count <= exponents.size, is_falling(exponents)
  decreases count
  claim degree_of(terms_of(exponents, count)) == if count == 0 { -1 } else { exponents[0] }

  if count > 0 {
    first_is_degree(exponents, count - 1)
    algebra.degree_of_power(exponents[count - 1])
    algebra.degree_of_plus(terms_of(exponents, count - 1), shift_up(1, exponents[count - 1]))
  }
}

proof fn first_power(p: Int, exponent: Int) {
  require p >= 0
  claim power_of(p, 1) == p
  claim if exponent >= 2 and 0 <= degree_of(power_of(p, exponent)) {
    2 * degree_of(p) <= degree_of(power_of(p, exponent))
  }

  if exponent >= 2 { algebra.degree_of_times(p, p) }
}

proof fn product_in_halves(factors: [Factor], half: Int) {
  require 0 <= half <= factors.size

  spec (low, high) = (product_of(factors[..half]), product_of(factors[half..]))

  decreases factors.size

  claim product_of(factors) == times(low, high)
  claim if factors.size == 0 { product_of(factors) == 1 }
  claim if factors.size == 1 {
    product_of(factors) == power_of(factors[0].poly.value(), factors[0].multiplicity)
  }

  claim product_of(factors) == 0
    or low > 0 and high > 0 and degree_of(product_of(factors)) == degree_of(low) + degree_of(high)

  algebra.degree_of_times(low, high)
  algebra.times_power(low, 0)
  if factors.last() is some(last) {
    (rest, power) = (factors[..factors.size - 1], power_of(last.poly.value(), last.multiplicity))
    if half < factors.size {
      product_in_halves(rest, half)
      algebra.times_associates(low, product_of(rest[half..]), power)
    }
  }
}

proof fn one_word_subtracted(before: [u64], divisor: [u64], shift: Size, after: [u64]) {
  require before.size == 1,
    after.size == 1,
    divisor.size > 0,
    0 <= degree_of(value_of(divisor)) < 64 - shift
  require after[0] == before[0] ^ (divisor[0] <<% shift)
  claim value_of(after) == plus(value_of(before), shift_up(value_of(divisor), shift))

  algebra.lowest_word(divisor)
  algebra.degree_of_low_part(value_of(divisor), 64)
  algebra.shifts_of_word(divisor[0], shift)
  algebra.xor_is_plus(before[0], divisor[0] <<% shift)
}
