// Why a reciprocal gives exact quotients.

part of barrett

// Whether `r` is the quotient of x^(degree + bits) by the divisor.
pub spec fn is_reciprocal(r: Int, divisor: Int, bits: Int) -> Bool {
  degree_of(plus(times(r, divisor), shift_up(1, degree_of(divisor) + bits))) < degree_of(divisor)
}

// If `p` is nearly the quotient of `goal` times x^count, its top is the quotient of `goal`.
proof fn top_is_quotient(p: Int, divisor: Int, goal: Int, count: Int) {
  require p >= 0, divisor > 0, goal >= 0, count >= 0
  require degree_of(plus(times(p, divisor), shift_up(goal, count))) < degree_of(divisor) + count

  spec rest = plus(times(shift_down(p, count), divisor), goal)
  claim degree_of(rest) < degree_of(divisor)

  (low, high) = (times(low_part(p, count), divisor), times(shift_down(p, count), divisor))
  error = plus(plus(low, shift_up(high, count)), shift_up(goal, count))
  algebra.split(p, count)
  algebra.times_in_parts(low_part(p, count), shift_down(p, count), count, divisor)
  compare(shift_up(rest, count), plus(error, low))
  algebra.degree_of_low_part(p, count)
  algebra.degree_of_times(low_part(p, count), divisor)
  algebra.degree_of_plus(error, low)
  algebra.degree_of_shift_up(rest, count)
}

pub proof fn degree_of_reciprocal(r: Int, divisor: Int, bits: Int) {
  require r >= 0, divisor > 0, bits >= 0, is_reciprocal(r, divisor, bits)
  claim degree_of(r) == bits

  algebra.degree_of_power(degree_of(divisor) + bits)
  algebra.degree_of_plus(times(r, divisor), shift_up(1, degree_of(divisor) + bits))
  algebra.degree_of_times(r, divisor)
}

proof fn newtons_step(r: Int, top: Int, bits: Int) {
  require r >= 0, bits >= 1, degree_of(top) == bits, is_reciprocal(r, top, bits / 2)

  spec (half, guess) = (bits / 2, times(times(r, r), top))
  claim is_reciprocal(shift_down(guess, 2 * half), top, bits)

  power = shift_up(1, bits + half)
  error = plus(times(r, top), power)
  algebra.square_of_sum(times(r, top), power)
  algebra.square_of_product(r, top)
  algebra.times_power(power, bits + half)
  algebra.shifts_add(1, bits + half, bits + half)
  algebra.degree_of_times(error, error)
  top_is_quotient(guess, top, shift_up(1, 2 * bits), 2 * half)
}

// A reciprocal only depends on as many of the divisor's top bits as it has.
proof fn from_top_bits(r: Int, divisor: Int, bits: Int) {
  spec excess = degree_of(divisor) - bits
  spec top = if excess >= 0 { shift_down(divisor, excess) } else { shift_up(divisor, -excess) }

  require r >= 0, divisor > 0, bits >= 0, degree_of(top) == bits, is_reciprocal(r, top, bits)

  claim is_reciprocal(r, divisor, bits)

  power = shift_up(1, degree_of(divisor) + bits)
  if excess >= 0 {
    low = low_part(divisor, excess)
    error = plus(times(r, top), shift_up(1, 2 * bits))
    degree_of_reciprocal(r, top, bits)
    algebra.split(divisor, excess)
    algebra.times_plus(r, low, shift_up(top, excess))
    algebra.times_shifted(r, top, excess)
    compare(
      plus(plus(times(r, low), shift_up(times(r, top), excess)), power),
      plus(times(r, low), shift_up(error, excess)),
    )
    algebra.degree_of_low_part(divisor, excess)
    algebra.degree_of_times(r, low)
    algebra.degree_of_plus(times(r, low), shift_up(error, excess))
  } else {
    error = plus(times(r, divisor), power)
    algebra.times_shifted(r, divisor, -excess)
    compare(
      shift_up(error, -excess),
      plus(shift_up(times(r, divisor), -excess), shift_up(1, 2 * bits)),
    )
    algebra.degree_of_shift_up(error, -excess)
  }
}

// The quotient of `top` times x^degree, as Barrett's method finds it.
pub inline spec fn block_of(top: Int, reciprocal_tail: Int, bits: Int) -> Int {
  plus(shift_down(times(top, reciprocal_tail), bits), top)
}

pub proof fn block_is_exact(top: Int, divisor: Int, reciprocal_tail: Int, bits: Int) {
  spec (r, degree) = (plus(shift_up(1, bits), reciprocal_tail), degree_of(divisor))

  require top >= 0, divisor > 0, reciprocal_tail >= 0, bits >= 0, degree_of(top) < bits
  require is_reciprocal(r, divisor, bits)

  claim degree_of(plus(times(block_of(top, reciprocal_tail, bits), divisor), shift_up(top, degree)))
    < degree

  power = shift_up(1, degree + bits)
  algebra.times_plus(top, shift_up(1, bits), reciprocal_tail)
  algebra.times_power(top, bits)
  compare(
    block_of(top, reciprocal_tail, bits),
    shift_down(plus(shift_up(top, bits), times(top, reciprocal_tail)), bits),
  )
  algebra.times_associates(top, r, divisor)
  algebra.times_plus(top, times(r, divisor), power)
  algebra.times_power(top, degree + bits)
  algebra.shifts_add(top, degree, bits)
  algebra.degree_of_times(top, plus(times(r, divisor), power))
  top_is_quotient(times(top, r), divisor, shift_up(top, degree), bits)
}

// An exact block cancels the top of `left`, so only the low bits of its multiple are needed.
pub proof fn low_bits_are_enough(left: Int, block: Int, divisor: Int, shift: Int) {
  spec degree = degree_of(divisor)
  spec (top, tail) = (shift_down(left, degree + shift), low_part(divisor, degree))

  require left >= 0, block >= 0, divisor > 0, shift >= 0
  require degree_of(plus(times(block, divisor), shift_up(top, degree))) < degree

  spec whole = plus(left, shift_up(times(block, divisor), shift))
  claim low_part(plus(left, shift_up(times(low_part(block, degree), tail), shift)), degree + shift)
    == whole

  error = plus(times(block, divisor), shift_up(top, degree))
  compare(whole, plus(low_part(left, degree + shift), shift_up(error, shift)))
  algebra.degree_of_low_part(left, degree + shift)
  algebra.degree_of_shift_up(error, shift)
  algebra.degree_of_plus(low_part(left, degree + shift), shift_up(error, shift))
  algebra.degree_of_low_part(whole, degree + shift)

  (low, high) = (times(low_part(block, degree), tail), times(shift_down(block, degree), tail))
  algebra.leading_term(divisor)
  algebra.times_plus(block, shift_up(1, degree), tail)
  algebra.times_power(block, degree)
  algebra.split(block, degree)
  algebra.times_in_parts(low_part(block, degree), shift_down(block, degree), degree, tail)
  multiple = plus(shift_up(block, degree), plus(low, shift_up(high, degree)))
  compare(
    low_part(plus(left, shift_up(low, shift)), degree + shift),
    low_part(plus(left, shift_up(multiple, shift)), degree + shift),
  )
}

pub proof fn degree_of_block(block: Int, divisor: Int, top: Int) {
  require block >= 0, divisor > 0, top >= 0
  require degree_of(plus(times(block, divisor), shift_up(top, degree_of(divisor))))
    < degree_of(divisor)
  claim degree_of(block) == degree_of(top)

  algebra.degree_of_times(block, divisor)
  algebra.degree_of_shift_up(top, degree_of(divisor))
  algebra.degree_of_plus(times(block, divisor), shift_up(top, degree_of(divisor)))
}
