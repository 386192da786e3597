// The laws of sums, products and degrees.

part of algebra

pub proof fn plus_zero(p: Int) {
  about plus(p, 0)
  claim plus(p, 0) == max(p, 0)
}

pub proof fn zero_plus(p: Int) {
  about plus(0, p)
  claim plus(0, p) == max(p, 0)
}

pub proof fn shift_up_by_nothing(p: Int, count: Int) {
  about shift_up(p, count)
  claim if p == 0 or count == 0 { shift_up(p, count) == max(p, 0) }
}

pub proof fn shift_down_by_nothing(p: Int) {
  about shift_down(p, 0)
  claim shift_down(p, 0) == max(p, 0)
}

pub proof fn no_low_part(p: Int, count: Int) {
  about low_part(p, count)
  claim if p == 0 or count == 0 { low_part(p, count) == 0 }
}

pub proof fn cancel(a: Int, b: Int) {
  require a >= 0
  claim plus(plus(a, b), b) == a, plus(b, b) == 0, plus(a, b) == plus(b, a)
}

pub proof fn times_zero(p: Int) {
  decreases max(p, 0)
  claim times(p, 0) == 0, times(0, p) == 0

  if p > 0 { times_zero(p / 2) }
}

inline spec fn step(is_added: Bool, addend: Int, rest: Int) -> Int {
  plus(if is_added { addend } else { 0 }, shift_up(rest, 1))
}

// This is the definition, which also holds for zero.
pub proof fn times_step(a: Int, b: Int) {
  require a >= 0
  claim times(a, b) == step(has_term(a, 0), b, times(shift_down(a, 1), b))
  claim shift_down(a, 1) == a / 2
}

pub proof fn times_one(p: Int) {
  require p >= 0
  claim times(1, p) == p
}

pub proof fn plus_times(a: Int, b: Int, c: Int) {
  require a >= 0, b >= 0
  decreases a + b
  claim times(plus(a, b), c) == plus(times(a, c), times(b, c))

  if a + b > 0 {
    plus_times(shift_down(a, 1), shift_down(b, 1), c)
    (first, second) = (times(shift_down(a, 1), c), times(shift_down(b, 1), c))
    compare(
      step(has_term(a, 0) != has_term(b, 0), c, plus(first, second)),
      plus(step(has_term(a, 0), c, first), step(has_term(b, 0), c, second)),
    )
  }
}

pub proof fn shifted_times(a: Int, count: Int, b: Int) {
  require a >= 0, count >= 0
  decreases count
  claim times(shift_up(a, count), b) == shift_up(times(a, b), count)

  if count > 0 { shifted_times(a, count - 1, b) }
}

proof fn times_step_of_second(a: Int, b: Int) {
  require a >= 0, b >= 0
  decreases a
  claim times(a, b) == step(has_term(b, 0), a, times(a, shift_down(b, 1)))

  rest = shift_down(b, 1)
  if a > 0 {
    times_step_of_second(shift_down(a, 1), b)
    (half, inner) = (shift_down(a, 1), times(shift_down(a, 1), rest))
    compare(
      step(has_term(a, 0), b, step(has_term(b, 0), half, inner)),
      step(has_term(b, 0), a, step(has_term(a, 0), rest, inner)),
    )
  }
}

pub proof fn times_commutes(a: Int, b: Int) {
  require a >= 0, b >= 0
  decreases a
  claim times(a, b) == times(b, a)

  times_zero(b)
  if a > 0 {
    times_step_of_second(b, a)
    times_commutes(shift_down(a, 1), b)
  }
}

pub proof fn times_plus(a: Int, b: Int, c: Int) {
  require a >= 0, b >= 0, c >= 0
  claim times(a, plus(b, c)) == plus(times(a, b), times(a, c))

  plus_times(b, c, a)
  times_commutes(a, b)
}

pub proof fn times_shifted(a: Int, b: Int, count: Int) {
  require a >= 0, b >= 0, count >= 0
  claim times(a, shift_up(b, count)) == shift_up(times(a, b), count)
}

pub proof fn times_associates(a: Int, b: Int, c: Int) {
  require a >= 0, b >= 0, c >= 0
  decreases a
  claim times(times(a, b), c) == times(a, times(b, c))

  if a > 0 {
    rest = shift_down(a, 1)
    plus_times(if has_term(a, 0) { b } else { 0 }, shift_up(times(rest, b), 1), c)
    times_associates(rest, b, c)
  }
}

pub proof fn plus_associates(a: Int, b: Int, c: Int) {
  claim plus(plus(a, b), c) == plus(a, plus(b, c))

  compare(plus(plus(a, b), c), plus(a, plus(b, c)))
}

pub proof fn shifted_sum(a: Int, b: Int, count: Int) {
  claim shift_down(plus(a, b), count) == plus(shift_down(a, count), shift_down(b, count))
  claim shift_up(plus(a, b), count) == plus(shift_up(a, count), shift_up(b, count))
  claim low_part(plus(a, b), count) == plus(low_part(a, count), low_part(b, count))

  compare(shift_down(plus(a, b), count), plus(shift_down(a, count), shift_down(b, count)))
  compare(low_part(plus(a, b), count), plus(low_part(a, count), low_part(b, count)))
}

pub proof fn regroup(a: Int, b: Int, c: Int, d: Int) {
  claim plus(plus(a, b), plus(c, d)) == plus(plus(a, c), plus(b, d))
}

pub proof fn times_in_parts(low: Int, high: Int, count: Int, b: Int) {
  require low >= 0, high >= 0, count >= 0
  claim times(plus(low, shift_up(high, count)), b)
    == plus(times(low, b), shift_up(times(high, b), count))

  plus_times(low, shift_up(high, count), b)
  shifted_times(high, count, b)
}

pub proof fn times_next_bit(a: Int, bit: Int, b: Int) {
  require a >= 0, bit >= 0, b >= 0

  spec before = times(low_part(a, bit), b)
  claim times(low_part(a, bit + 1), b)
    == if has_term(a, bit) { plus(before, shift_up(b, bit)) } else { before }

  if has_term(a, bit) {
    more = plus(low_part(a, bit), shift_up(1, bit))
    compare(low_part(a, bit + 1), more)
    times_in_parts(low_part(a, bit), 1, bit, b)
  }
}

// The cross terms of a square cancel in pairs.
pub proof fn square_of_sum(a: Int, b: Int) {
  require a >= 0, b >= 0
  claim times(plus(a, b), plus(a, b)) == plus(times(a, a), times(b, b))

  plus_times(a, b, plus(a, b))
  times_plus(a, a, b)
  times_plus(b, a, b)
  times_commutes(a, b)
  compare(
    plus(plus(times(a, a), times(a, b)), plus(times(a, b), times(b, b))),
    plus(times(a, a), times(b, b)),
  )
}

pub proof fn terms_of_square(p: Int, k: Int) {
  require p >= 0
  decreases p
  claim has_term(times(p, p), k) == (k % 2 == 0 and has_term(p, k / 2))

  if p > 0 {
    (bit, rest) = (if has_term(p, 0) { 1 } else { 0 }, shift_down(p, 1))
    times_step(p, p)
    square_of_sum(bit, shift_up(rest, 1))
    times_one(1)
    shifted_times(rest, 1, shift_up(rest, 1))
    times_shifted(rest, rest, 1)
    prove times(p, p) == plus(bit, shift_up(shift_up(times(rest, rest), 1), 1))
    terms_of_square(rest, k - 2)
  }
}

pub proof fn degree_of_plus(a: Int, b: Int) {
  claim degree_of(plus(a, b)) <= max(degree_of(a), degree_of(b))
  claim (degree_of(plus(a, b)) < max(degree_of(a), degree_of(b)))
    == (degree_of(a) == degree_of(b) >= 0)
}

pub proof fn degree_of_shift_up(p: Int, count: Int) {
  require count >= 0
  claim degree_of(shift_up(p, count)) == if p <= 0 { -1 } else { degree_of(p) + count }
}

pub proof fn degree_of_shift_down(p: Int, count: Int) {
  require count >= 0
  claim degree_of(shift_down(p, count)) == max(degree_of(p) - count, -1)
}

pub proof fn degree_of_low_part(p: Int, count: Int) {
  require p >= 0, count >= 0
  claim degree_of(low_part(p, count)) < count, degree_of(low_part(p, count)) <= degree_of(p)
  claim if degree_of(p) < count { low_part(p, count) == p }
}

pub proof fn degree_of_times(a: Int, b: Int) {
  require a >= 0, b >= 0
  decreases a
  claim degree_of(times(a, b)) == if a == 0 or b == 0 { -1 } else { degree_of(a) + degree_of(b) }

  if a > 0 and b > 0 {
    rest = shift_down(a, 1)
    degree_of_times(rest, b)
    degree_of_plus(if has_term(a, 0) { b } else { 0 }, shift_up(times(rest, b), 1))
  }
}

// The product in the AES standard's first example, as a check on the definitions.
pub proof fn times_has_no_carries() { claim times(0x57, 0x83) == 0x2b79 }

pub proof fn degree_of_power(count: Int) {
  require count >= 0
  claim degree_of(shift_up(1, count)) == count
}

pub proof fn square_of_product(a: Int, b: Int) {
  require a >= 0, b >= 0
  claim times(times(a, b), times(a, b)) == times(times(times(a, a), b), b)

  times_associates(times(a, b), a, b)
  times_commutes(times(a, b), a)
}
