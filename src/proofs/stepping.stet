// Why a long division gives the bits that a register's steps do.

part of algebra

// The part of a dividend that decides its quotient.
spec fn top_of(divisor: Int, quotient: Int) -> Int {
  shift_down(times(divisor, quotient), degree_of(divisor))
}

// A sum of taps is a coefficient of a product.
proof fn taps_multiply(register: Int, bits: Int, place: Int, count: Int) {
  require register >= 0, bits >= 0, count >= 0
  decreases count
  claim tap_sum(register, bits, place, count)
    == has_term(times(low_part(register, count), bits), place)

  if count > 0 {
    lower = low_part(register, count - 1)
    term = if has_term(register, count - 1) { shift_up(1, count - 1) } else { 0 }
    taps_multiply(register, bits, place, count - 1)
    prove low_part(register, count) == plus(lower, term) by {
      k = difference(low_part(register, count), plus(lower, term))
      compare(low_part(register, count), plus(lower, term))
      terms_of_shift_up(1, count - 1, k)
    }

    plus_times(lower, term, bits)
    times_power(bits, count - 1)
    terms_of_plus(times(lower, bits), times(term, bits), place)
    terms_of_shift_up(bits, count - 1, place)
  }
}

// Each step adds the one bit that brings down a zero.
proof fn steps_bring_down_zeros(register: Int, start: Int, steps: Int) {
  require register > 0, start >= 0, steps >= 0
  decreases steps
  claim top_of(register, stepped(register, start, steps))
    == shift_up(top_of(register, start), steps)

  if steps > 0 {
    (earlier, n) = (stepped(register, start, steps - 1), degree_of(register))
    steps_bring_down_zeros(register, start, steps - 1)
    one_step(register, earlier)
  }
}

proof fn one_step(register: Int, earlier: Int) {
  require register > 0, earlier >= 0

  spec n = degree_of(register)
  spec bit = if tap_sum(register, earlier, n - 1, n) { 1 } else { 0 }
  claim top_of(register, plus(shift_up(earlier, 1), bit)) == shift_up(top_of(register, earlier), 1)

  product = times(register, earlier)
  taps_multiply(register, earlier, n - 1, n + 1)
  degree_of_low_part(register, n + 1)

  // The new bit cancels the coefficient that the shift moves into the top.
  prove has_term(product, n - 1) == (bit == 1)
  times_plus(register, shift_up(earlier, 1), bit)
  times_shifted(register, earlier, 1)
  times_power(register, 0)
  top_term(register)
  compare(
    shift_down(plus(shift_up(product, 1), if bit == 1 { register } else { 0 }), n),
    shift_up(shift_down(product, n), 1),
  )
}

// A quotient's last bits only affect the last bits of the top.
proof fn top_of_first_bits(divisor: Int, quotient: Int, dropped: Int) {
  require divisor > 0, quotient >= 0, dropped >= 0
  claim top_of(divisor, shift_down(quotient, dropped))
    == shift_down(top_of(divisor, quotient), dropped)

  (high, low, n) = (shift_down(quotient, dropped), low_part(quotient, dropped), degree_of(divisor))
  split(quotient, dropped)
  times_plus(divisor, low, shift_up(high, dropped))
  times_shifted(divisor, high, dropped)
  degree_of_low_part(quotient, dropped)
  degree_of_times(divisor, low)
  product = plus(times(divisor, low), shift_up(times(divisor, high), dropped))
  compare(shift_down(times(divisor, high), n), shift_down(shift_down(product, n), dropped))
}

proof fn top_decides_quotient(a: Int, divisor: Int, quotient: Int) {
  require a >= 0, divisor > 0, quotient >= 0
  require top_of(divisor, quotient) == shift_down(a, degree_of(divisor))
  claim quotient == quotient_of(a, divisor)

  product = times(divisor, quotient)
  rest = plus(a, product)
  times_commutes(divisor, quotient)
  shifted_sum(a, product, degree_of(divisor))
  cancel(0, top_of(divisor, quotient))
  degree_of_shift_down(rest, degree_of(divisor))
  division_is_unique(a, divisor, quotient, rest)
}

proof fn output_is_quotient(register: Int, start: Int, count: Int) {
  require register > 0, start >= 0, count >= 0
  claim output_of(register, start, count)
    == quotient_of(shift_up(top_of(register, start), count), register)

  steps_bring_down_zeros(register, start, count)
  top_of_first_bits(register, stepped(register, start, count), degree_of(register))
  top_decides_quotient(
    shift_up(top_of(register, start), count),
    register,
    output_of(register, start, count),
  )
}

// A long division can be carried on from its remainder.
proof fn division_carries_on(a: Int, divisor: Int, count: Int) {
  require a >= 0, divisor > 0, count >= 0
  claim low_part(quotient_of(shift_up(a, count), divisor), count)
    == quotient_of(shift_up(remainder_of(a, divisor), count), divisor)

  (q, r) = (quotient_of(a, divisor), remainder_of(a, divisor))
  rest = shift_up(r, count)
  more = quotient_of(rest, divisor)
  division_is_right(a, divisor)
  prove plus(shift_up(a, count), times(shift_up(q, count), divisor)) == rest by {
    shifted_times(q, count, divisor)
    shifted_sum(a, times(q, divisor), count)
    cancel(r, times(q, divisor))
  }

  without_multiple(shift_up(a, count), divisor, shift_up(q, count))
  prove degree_of(more) < count by {
    division_is_right(rest, divisor)
    degree_of_shift_up(r, count)
    degree_of_times(more, divisor)
    degree_of_plus(times(more, divisor), remainder_of(rest, divisor))
  }

  compare(low_part(plus(shift_up(q, count), more), count), more)
}

pub proof fn skipping_is_stepping(register: Int, start: Int, skip: Int, count: Int) {
  require register > 0, start >= 0, skip >= 0, count >= 0

  spec state = shift_down(times(register, start), degree_of(register))
  spec skipped = remainder_of(times(state, remainder_of(shift_up(1, skip), register)), register)
  claim low_part(output_of(register, start, skip + count), count)
    == quotient_of(shift_up(skipped, count), register)

  output_is_quotient(register, start, skip + count)
  shifts_add(state, skip, count)
  division_carries_on(shift_up(state, skip), register, count)
  reduced_factor(shift_up(1, skip), state, register)
  times_power(state, skip)
}
