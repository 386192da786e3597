// Carryless arithmetic as mathematics, which is what the claims compare the code with.
//
// A polynomial here is a whole number of any size, whose bit i is the coefficient of x^i. So
// doubling it multiplies by x. None of this is compiled, and it uses none of the package's code.

part proofs/terms
part proofs/ring
part proofs/remainders
part proofs/residues
part proofs/divisors
part proofs/stepping
part proofs/fitting

pub spec fn has_term(p: Int, exponent: Int) -> Bool {
  opaque

  decreases max(exponent, 0)

  if exponent <= 0 { exponent == 0 and p > 0 and p % 2 == 1 } else { has_term(p / 2, exponent - 1) }
}

// Exclusive-or.
pub spec fn plus(a: Int, b: Int) -> Int {
  opaque

  decreases max(a, 0) + max(b, 0)
  claim result >= 0

  if a <= 0 and b <= 0 { return 0 }
  2 * plus(a / 2, b / 2) + if has_term(a, 0) != has_term(b, 0) { 1 } else { 0 }
}

// Long multiplication, a bit of `a` at a time.
pub spec fn times(a: Int, b: Int) -> Int {
  opaque

  decreases max(a, 0)
  claim result >= 0

  if a <= 0 { return 0 }
  plus(if has_term(a, 0) { b } else { 0 }, shift_up(times(a / 2, b), 1))
}

pub spec fn power_of(p: Int, exponent: Int) -> Int {
  opaque

  decreases max(exponent, 0)
  claim result >= 0

  if exponent <= 0 { 1 } else { times(power_of(p, exponent - 1), p) }
}

// The product with x^count.
pub spec fn shift_up(p: Int, count: Int) -> Int {
  opaque

  decreases max(count, 0)
  claim result >= 0

  if count <= 0 { max(p, 0) } else { 2 * shift_up(p, count - 1) }
}

// The quotient by x^count.
pub spec fn shift_down(p: Int, count: Int) -> Int {
  opaque

  decreases max(count, 0)
  claim result >= 0

  if count <= 0 { max(p, 0) } else { shift_down(p / 2, count - 1) }
}

// The remainder by x^count.
pub spec fn low_part(p: Int, count: Int) -> Int {
  opaque

  claim result >= 0

  plus(p, shift_up(shift_down(p, count), count))
}

// The highest exponent, or -1 for zero.
pub spec fn degree_of(p: Int) -> Int {
  opaque

  decreases max(p, 0)
  claim result >= -1, (result == -1) == (p <= 0)

  if p <= 0 { -1 } else { 1 + degree_of(p / 2) }
}

// Whether these are the quotient and the remainder of `a`.
pub spec fn is_division(a: Int, divisor: Int, quotient: Int, remainder: Int) -> Bool {
  a == plus(times(quotient, divisor), remainder) and degree_of(remainder) < degree_of(divisor)
}

// Long division, which brings down a bit of `a` at a time.
pub spec fn remainder_of(a: Int, divisor: Int) -> Int {
  opaque

  decreases max(a, 0)
  claim result >= 0

  if a <= 0 { return 0 }
  next = plus(if has_term(a, 0) { 1 } else { 0 }, shift_up(remainder_of(a / 2, divisor), 1))
  if degree_of(next) < degree_of(divisor) { next } else { plus(next, divisor) }
}

pub spec fn quotient_of(a: Int, divisor: Int) -> Int {
  opaque

  decreases max(a, 0)
  claim result >= 0

  if a <= 0 { return 0 }
  next = plus(if has_term(a, 0) { 1 } else { 0 }, shift_up(remainder_of(a / 2, divisor), 1))
  higher = shift_up(quotient_of(a / 2, divisor), 1)
  if degree_of(next) < degree_of(divisor) { higher } else { plus(1, higher) }
}

pub spec fn divides(divisor: Int, p: Int) -> Bool {
  opaque

  p == times(quotient_of(p, divisor), divisor)
}

// Euclid's algorithm. `gcd_is_greatest` says what it finds.
pub spec fn gcd_of(a: Int, b: Int) -> Int {
  opaque

  decreases degree_of(b) + 1
  claim result >= 0

  if a < 0 or b <= 0 { return max(a, 0) }
  proof division_is_right(a, b)
  gcd_of(b, remainder_of(a, b))
}

// The polynomial that has 64 coefficients from each word, with the lowest word first.
pub spec fn value_of(packed: [u64]) -> Int {
  opaque

  decreases packed.size
  claim result >= 0

  if packed.is_empty() { 0 } else { plus(packed[0], shift_up(value_of(packed[1..]), 64)) }
}

// The sum of x^e for the first `count` of these exponents.
pub spec fn terms_of(exponents: [Size], count: Int) -> Int {
  opaque

  require count <= exponents.size
  decreases max(count, 0)
  claim result >= 0

  if count <= 0 {
    0
  } else {
    plus(terms_of(exponents, count - 1), shift_up(1, exponents[count - 1]))
  }
}

// A register's start, followed by the bits of this many steps. A string of bits is a number here,
// whose last bit is the lowest.
pub spec fn stepped(register: Int, start: Int, steps: Int) -> Int {
  opaque

  decreases max(steps, 0)
  claim result >= 0

  if steps <= 0 { return max(start, 0) }

  // If the next bit is number k + n, then bit k is n - 1 places from the end.
  (earlier, n) = (stepped(register, start, steps - 1), degree_of(register))
  plus(shift_up(earlier, 1), if tap_sum(register, earlier, n - 1, n) { 1 } else { 0 })
}

// The exclusive-or of the bits k + i, for each of the register's terms x^i below x^count. Bit k is
// this many places from the end.
pub spec fn tap_sum(register: Int, bits: Int, place: Int, count: Int) -> Bool {
  opaque

  decreases max(count, 0)

  if count <= 0 { return false }
  i = count - 1
  tap_sum(register, bits, place, i) != (has_term(register, i) and has_term(bits, place - i))
}

// A register's first `count` bits.
pub spec fn output_of(register: Int, start: Int, count: Int) -> Int {
  shift_down(stepped(register, start, count), degree_of(register))
}

// Whether a register makes all of a string of bits, when it's started with the first of them.
pub spec fn makes(register: Int, bits: Int, size: Int) -> Bool {
  opaque

  steps = size - degree_of(register)
  register > 0 and steps >= 0 and output_of(register, shift_down(bits, steps), size) == bits
}
