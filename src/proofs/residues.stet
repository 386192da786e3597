// The laws of powers, and of arithmetic on remainders.

part of algebra

pub proof fn power_of_sum(p: Int, a: Int, b: Int) {
  require p >= 0, a >= 0, b >= 0
  decreases b
  claim power_of(p, a + b) == times(power_of(p, a), power_of(p, b))

  if b > 0 {
    power_of_sum(p, a, b - 1)
    times_associates(power_of(p, a), power_of(p, b - 1), p)
  } else {
    times_power(power_of(p, a), 0)
  }
}

// Going down an exponent's bits squares the power, and multiplies it by the base for each one.
pub proof fn next_exponent_bit(p: Int, exponent: Int, place: Int) {
  require p >= 0, exponent >= 0, place >= 0

  spec half = power_of(p, exponent >> (place + 1))
  spec square = times(half, half)
  claim power_of(p, exponent >> place)
    == if (exponent >> place) % 2 == 1 { times(square, p) } else { square }

  power_of_sum(p, exponent >> (place + 1), exponent >> (place + 1))
}

// A factor can be reduced before it's multiplied.
pub proof fn reduced_factor(a: Int, b: Int, modulus: Int) {
  require a >= 0, b >= 0, modulus > 0
  claim remainder_of(times(remainder_of(a, modulus), b), modulus)
    == remainder_of(times(a, b), modulus)
  claim remainder_of(times(b, remainder_of(a, modulus)), modulus)
    == remainder_of(times(b, a), modulus)

  (q, r) = (quotient_of(a, modulus), remainder_of(a, modulus))
  division_is_right(a, modulus)
  plus_times(times(q, modulus), r, b)
  times_commutes(times(q, modulus), b)
  times_associates(b, q, modulus)
  cancel(times(r, b), times(times(b, q), modulus))
  without_multiple(times(r, b), modulus, times(b, q))
}

pub proof fn reduced_factors(a: Int, b: Int, modulus: Int) {
  require a >= 0, b >= 0, modulus > 0
  claim remainder_of(times(remainder_of(a, modulus), remainder_of(b, modulus)), modulus)
    == remainder_of(times(a, b), modulus)

  reduced_factor(a, remainder_of(b, modulus), modulus)
  reduced_factor(b, a, modulus)
}

// An element has at most one inverse.
pub proof fn inverse_is_unique(a: Int, u: Int, v: Int, modulus: Int) {
  require a >= 0,
    u >= 0,
    v >= 0,
    degree_of(u) < degree_of(modulus),
    degree_of(v) < degree_of(modulus)
  require remainder_of(times(a, u), modulus) == 1, remainder_of(times(a, v), modulus) == 1
  claim u == v

  reduced_factor(times(a, u), v, modulus)
  reduced_factor(times(a, v), u, modulus)
  times_associates(a, u, v)
  times_associates(a, v, u)
  times_commutes(u, v)
  times_one(u)
  times_one(v)
  short_dividend(u, modulus)
  short_dividend(v, modulus)
}

// The same as `next_exponent_bit`, for remainders of powers of x.
pub proof fn next_power_of_x(exponent: Int, modulus: Int) {
  require exponent >= 0, modulus > 0

  spec half = remainder_of(shift_up(1, exponent / 2), modulus)
  spec square = remainder_of(times(half, half), modulus)
  claim remainder_of(shift_up(1, exponent), modulus)
    == if exponent % 2 == 1 { remainder_of(shift_up(square, 1), modulus) } else { square }

  (root, even) = (shift_up(1, exponent / 2), shift_up(1, 2 * (exponent / 2)))
  reduced_factors(root, root, modulus)
  times_power(root, exponent / 2)
  shifts_add(1, exponent / 2, exponent / 2)
  reduced_factor(even, shift_up(1, 1), modulus)
  times_power(square, 1)
  times_power(even, 1)
}
