// The laws of division.

part of algebra

pub proof fn division_is_right(a: Int, divisor: Int) {
  require a >= 0, divisor > 0
  decreases a
  claim is_division(a, divisor, quotient_of(a, divisor), remainder_of(a, divisor))

  if a > 0 {
    (quotient, remainder) = (quotient_of(a / 2, divisor), remainder_of(a / 2, divisor))
    bit = if has_term(a, 0) { 1 } else { 0 }
    next = plus(bit, shift_up(remainder, 1))
    division_is_right(a / 2, divisor)
    degree_of_plus(bit, shift_up(remainder, 1))
    degree_of_plus(next, divisor)
    times_in_parts(1, quotient, 1, divisor)
    product = times(quotient, divisor)
    compare(
      plus(shift_up(product, 1), next),
      plus(plus(divisor, shift_up(product, 1)), plus(next, divisor)),
    )
  }
}

// There's only one way to divide.
pub proof fn division_is_unique(a: Int, divisor: Int, quotient: Int, remainder: Int) {
  require divisor > 0, quotient >= 0, remainder >= 0, is_division(a, divisor, quotient, remainder)
  claim quotient == quotient_of(a, divisor), remainder == remainder_of(a, divisor)

  (q, r) = (quotient_of(a, divisor), remainder_of(a, divisor))
  division_is_right(a, divisor)
  plus_times(quotient, q, divisor)
  regroup(times(quotient, divisor), remainder, times(q, divisor), r)
  cancel(a, a)
  zero_sum(times(plus(quotient, q), divisor), plus(remainder, r))
  degree_of_times(plus(quotient, q), divisor)
  degree_of_plus(remainder, r)
  zero_sum(quotient, q)
  zero_sum(remainder, r)
}

pub proof fn zero_sum(a: Int, b: Int) {
  require a >= 0, b >= 0
  claim (plus(a, b) == 0) == (a == b)
}

pub proof fn short_dividend(a: Int, divisor: Int) {
  require a >= 0, degree_of(a) < degree_of(divisor)
  claim quotient_of(a, divisor) == 0, remainder_of(a, divisor) == a
}

// Taking away a multiple of the divisor adds to the quotient, and leaves the remainder alone.
pub proof fn without_multiple(a: Int, divisor: Int, multiplier: Int) {
  require a >= 0, divisor > 0, multiplier >= 0

  spec rest = plus(a, times(multiplier, divisor))
  claim quotient_of(a, divisor) == plus(multiplier, quotient_of(rest, divisor))
  claim remainder_of(a, divisor) == remainder_of(rest, divisor)

  (q, r) = (quotient_of(rest, divisor), remainder_of(rest, divisor))
  division_is_right(rest, divisor)
  plus_times(multiplier, q, divisor)
  cancel(a, times(multiplier, divisor))
  compare(
    plus(plus(times(q, divisor), r), times(multiplier, divisor)),
    plus(plus(times(multiplier, divisor), times(q, divisor)), r),
  )
  division_is_unique(a, divisor, plus(multiplier, q), r)
}

// One step of long division: the quotient so far, and what's left, still make up the dividend.
pub proof fn next_quotient(quotient: Int, left: Int, block: Int, shift: Int, divisor: Int) {
  require quotient >= 0, block >= 0, shift >= 0

  spec taken = shift_up(times(block, divisor), shift)
  claim plus(times(plus(quotient, shift_up(block, shift)), divisor), plus(left, taken))
    == plus(times(quotient, divisor), left)

  times_in_parts(quotient, block, shift, divisor)
  compare(
    plus(plus(times(quotient, divisor), taken), plus(left, taken)),
    plus(times(quotient, divisor), left),
  )
}

pub proof fn split(p: Int, count: Int) {
  require p >= 0, count >= 0
  claim p == plus(low_part(p, count), shift_up(shift_down(p, count), count))
}

pub proof fn shifts_add(p: Int, a: Int, b: Int) {
  require a >= 0, b >= 0
  claim shift_up(shift_up(p, a), b) == shift_up(p, a + b)
}

pub proof fn times_power(p: Int, count: Int) {
  require p >= 0, count >= 0
  claim times(p, shift_up(1, count)) == shift_up(p, count),
    times(shift_up(1, count), p) == shift_up(p, count)
}

// A polynomial is its leading term and a tail.
pub proof fn leading_term(p: Int) {
  require p > 0
  claim p == plus(shift_up(1, degree_of(p)), low_part(p, degree_of(p)))
}

// A divisor is its leading term and a tail. A quotient is right if its multiple has the dividend's
// high bits, and then the remainder only needs the tail's multiple.
pub proof fn remainder_from_lower_terms(a: Int, divisor: Int, quotient: Int, tail: Int) {
  spec (degree, lower) = (degree_of(divisor), times(quotient, tail))

  require a >= 0, divisor > 0, quotient >= 0, tail >= 0, divisor == plus(shift_up(1, degree), tail)
  require plus(quotient, shift_down(lower, degree)) == shift_down(a, degree)

  spec rest = low_part(plus(a, lower), degree)
  claim remainder_of(a, divisor) == rest

  times_plus(quotient, shift_up(1, degree), tail)
  times_power(quotient, degree)
  split(a, degree)
  compare(
    plus(plus(shift_up(quotient, degree), lower), rest),
    plus(low_part(a, degree), shift_up(plus(quotient, shift_down(lower, degree)), degree)),
  )
  degree_of_low_part(plus(a, lower), degree)
  division_is_unique(a, divisor, quotient, rest)
}

pub proof fn shifted_division(a: Int, divisor: Int, count: Int) {
  require a >= 0, divisor > 0, count >= 0
  claim quotient_of(shift_up(a, count), shift_up(divisor, count)) == quotient_of(a, divisor)
  claim remainder_of(shift_up(a, count), shift_up(divisor, count))
    == shift_up(remainder_of(a, divisor), count)

  (quotient, remainder) = (quotient_of(a, divisor), remainder_of(a, divisor))
  division_is_right(a, divisor)
  times_shifted(quotient, divisor, count)
  shifted_sum(times(quotient, divisor), remainder, count)
  degree_of_shift_up(divisor, count)
  division_is_unique(
    shift_up(a, count),
    shift_up(divisor, count),
    quotient,
    shift_up(remainder, count),
  )
}

pub proof fn remainder_of_sum(a: Int, b: Int, divisor: Int) {
  require a >= 0, b >= 0, divisor > 0

  spec (a_rest, b_rest) = (remainder_of(a, divisor), remainder_of(b, divisor))
  claim remainder_of(plus(a, b), divisor) == plus(a_rest, b_rest)

  (p, q) = (quotient_of(a, divisor), quotient_of(b, divisor))
  division_is_right(a, divisor)
  division_is_right(b, divisor)
  plus_times(p, q, divisor)
  regroup(times(p, divisor), a_rest, times(q, divisor), b_rest)
  degree_of_plus(a_rest, b_rest)
  division_is_unique(plus(a, b), divisor, plus(p, q), plus(a_rest, b_rest))
}
