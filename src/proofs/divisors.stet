// The laws of common divisors.

part of algebra

pub proof fn multiple_is_divisible(divisor: Int, quotient: Int) {
  require divisor >= 0, quotient >= 0
  claim divides(divisor, times(quotient, divisor))

  multiple = times(quotient, divisor)
  if divisor > 0 { division_is_unique(multiple, divisor, quotient, 0) }
}

pub proof fn divides_itself(p: Int) {
  require p >= 0
  claim divides(p, p), divides(p, 0)

  multiple_is_divisible(p, 1)
}

pub proof fn divides_multiple(divisor: Int, p: Int, multiplier: Int) {
  require divisor >= 0, multiplier >= 0, divides(divisor, p)
  claim divides(divisor, times(multiplier, p))

  times_associates(multiplier, quotient_of(p, divisor), divisor)
  multiple_is_divisible(divisor, times(multiplier, quotient_of(p, divisor)))
}

pub proof fn divides_sum(divisor: Int, a: Int, b: Int) {
  require divisor >= 0, divides(divisor, a), divides(divisor, b)
  claim divides(divisor, plus(a, b))

  plus_times(quotient_of(a, divisor), quotient_of(b, divisor), divisor)
  multiple_is_divisible(divisor, plus(quotient_of(a, divisor), quotient_of(b, divisor)))
}

pub proof fn divisor_is_no_longer(divisor: Int, p: Int) {
  require divisor >= 0, divides(divisor, p)
  claim p == 0 or 0 <= degree_of(divisor) < degree_of(p) or divisor == p

  quotient = quotient_of(p, divisor)
  degree_of_times(quotient, divisor)
}

// Adding a multiple of one polynomial to the other leaves their common divisors alone.
proof fn same_divisors(divisor: Int, a: Int, b: Int, multiplier: Int) {
  require divisor >= 0, a >= 0, multiplier >= 0, divides(divisor, b)

  spec taken = times(multiplier, b)
  claim divides(divisor, a) == divides(divisor, plus(a, taken))

  divides_multiple(divisor, b, multiplier)
  cancel(a, taken)
  if divides(divisor, a) { divides_sum(divisor, a, taken) }
}

// What divides both polynomials is exactly what divides their greatest common divisor.
pub proof fn common_divisors(a: Int, b: Int, divisor: Int) {
  require a >= 0, b >= 0, divisor >= 0
  decreases degree_of(b) + 1
  claim divides(divisor, gcd_of(a, b)) == (divides(divisor, a) and divides(divisor, b))

  if b > 0 {
    (quotient, remainder) = (quotient_of(a, b), remainder_of(a, b))
    division_is_right(a, b)
    common_divisors(b, remainder, divisor)
    cancel(remainder, times(quotient, b))
    if divides(divisor, b) { same_divisors(divisor, remainder, b, quotient) }
  }
}

// It divides both, and nothing larger does.
pub proof fn gcd_is_greatest(a: Int, b: Int, other: Int) {
  require a >= 0, b >= 0, other >= 0
  claim divides(gcd_of(a, b), a), divides(gcd_of(a, b), b)
  claim if (a > 0 or b > 0) and divides(other, a) and divides(other, b) {
    other == gcd_of(a, b) or degree_of(other) < degree_of(gcd_of(a, b))
  }

  divides_itself(gcd_of(a, b))
  common_divisors(a, b, gcd_of(a, b))
  divisor_is_no_longer(gcd_of(a, b), a)
}

// Two pairs have the same greatest common divisor, if each one's divides the other pair.
pub proof fn same_gcd(a: Int, b: Int, c: Int, d: Int) {
  spec (first, second) = (gcd_of(a, b), gcd_of(c, d))

  require a >= 0, b >= 0, c >= 0, d >= 0
  require divides(first, c), divides(first, d), divides(second, a), divides(second, b)

  claim first == second

  common_divisors(c, d, first)
  divisor_is_no_longer(first, second)
  divisor_is_no_longer(second, first)
}

pub proof fn gcd_commutes(a: Int, b: Int) {
  require a >= 0, b >= 0
  claim gcd_of(a, b) == gcd_of(b, a), gcd_of(a, 0) == a

  gcd_is_greatest(a, b, 0)
  gcd_is_greatest(b, a, 0)
  same_gcd(a, b, b, a)
}

pub proof fn euclids_step(a: Int, b: Int, multiplier: Int) {
  require a >= 0, b >= 0, multiplier >= 0

  spec rest = plus(a, times(multiplier, b))
  claim gcd_of(rest, b) == gcd_of(a, b)

  gcd_is_greatest(a, b, 0)
  gcd_is_greatest(rest, b, 0)
  same_divisors(gcd_of(a, b), a, b, multiplier)
  same_gcd(a, b, rest, b)
}

pub proof fn gcd_of_shifts(a: Int, b: Int, count: Int) {
  require a >= 0, b >= 0, count >= 0
  decreases degree_of(b) + 1
  claim gcd_of(shift_up(a, count), shift_up(b, count)) == shift_up(gcd_of(a, b), count)

  if b > 0 {
    division_is_right(a, b)
    gcd_of_shifts(b, remainder_of(a, b), count)
    degree_of_shift_up(b, count)
    shifted_division(a, b, count)
  }
}

proof fn constant_term(a: Int, b: Int) {
  require a >= 0
  claim has_term(times(a, b), 0) == (has_term(a, 0) and has_term(b, 0))
}

// A polynomial that has a constant term shares no factor of x.
pub proof fn gcd_with_odd(p: Int, odd: Int, count: Int) {
  require p >= 0, has_term(odd, 0), count >= 0
  decreases count
  claim gcd_of(shift_up(p, count), odd) == gcd_of(p, odd)

  if count > 0 {
    (half, whole) = (shift_up(p, count - 1), shift_up(p, count))
    shared = gcd_of(whole, odd)
    quotient = quotient_of(whole, shared)
    gcd_with_odd(p, odd, count - 1)
    gcd_is_greatest(whole, odd, 0)
    gcd_is_greatest(half, odd, 0)
    constant_term(quotient_of(odd, shared), shared)
    constant_term(quotient, shared)
    multiple_is_divisible(shared, shift_down(quotient, 1))
    divides_multiple(gcd_of(half, odd), half, shift_up(1, 1))
    times_power(half, 1)
    same_gcd(whole, odd, half, odd)
  }
}

// Whether this is made from a and b by these cofactors.
pub spec fn is_made(p: Int, first: Int, second: Int, a: Int, b: Int) -> Bool {
  p == plus(times(first, a), times(second, b))
}

// Adding a multiple of one remainder to another does the same to their cofactors.
pub proof fn cofactors_follow(
  p: Int,
  p1: Int,
  p2: Int,
  q: Int,
  q1: Int,
  q2: Int,
  multiplier: Int,
  a: Int,
  b: Int,
) {
  require p1 >= 0, p2 >= 0, q1 >= 0, q2 >= 0, multiplier >= 0, a >= 0, b >= 0
  require is_made(p, p1, p2, a, b), is_made(q, q1, q2, a, b)
  claim is_made(
    plus(p, times(multiplier, q)),
    plus(p1, times(multiplier, q1)),
    plus(p2, times(multiplier, q2)),
    a,
    b,
  )

  times_plus(multiplier, times(q1, a), times(q2, b))
  times_associates(multiplier, q2, b)
  plus_times(p1, times(multiplier, q1), a)
  plus_times(p2, times(multiplier, q2), b)
  regroup(
    times(p1, a),
    times(p2, b),
    times(times(multiplier, q1), a),
    times(times(multiplier, q2), b),
  )
}
