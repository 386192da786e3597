// Barrett's division, which finds a block of the quotient by multiplying with the divisor's
// reciprocal. Nothing carries, so the block is exact and never needs correcting.

import ./poly { Poly }

// The leading terms are left out of both polynomials, since they often take a word of their own.
pub type Divisor {
  degree: Size,
  tail: Poly,
  block_bits: Size,
  // The quotient of x^(degree + block_bits) by the divisor.
  reciprocal_tail: Poly,
} where block_bits >= 1

pub fn Divisor.new(divisor: Poly, block_bits: Size) -> Divisor {
  require not divisor.is_zero(), block_bits >= 1

  degree = divisor.degree()
  Divisor {
    degree,
    tail: divisor.low_bits(degree),
    block_bits,
    reciprocal_tail: reciprocal(divisor, block_bits).low_bits(block_bits),
  }
}

// The quotient of x^(degree + bits) by the divisor, by Newton's method. If r is 1/d to some number
// of places, then r * r * d is 1/d to twice as many.
pub fn reciprocal(divisor: Poly, bits: Size) -> Poly {
  decreases bits

  if bits == 0 { return Poly.one() }

  excess = divisor.degree() - bits
  top = if excess >= 0 { divisor.shifted_down(excess) } else { divisor.shifted_up(-excess) }
  half = bits / 2
  reciprocal(top, half).squared().times(top).shifted_down(2 * half)
}

// Returns the quotient and the remainder.
pub fn Divisor.divide(self, take dividend: Poly) -> (Poly, Poly) {
  var quotient = Poly.zero()
  remainder = @subtract_blocks(dividend, (block, shift) => quotient.add_shifted(block, shift))
  (quotient, remainder)
}

pub fn Divisor.remainder(self, take dividend: Poly) -> Poly {
  @subtract_blocks(dividend, (_, _) => {})
}

// Returns the remainder, and gives `found` each block of the quotient and its place, highest first.
fn Divisor.subtract_blocks(self, take left: Poly, found: fn(Poly, Size)) -> Poly {
  while left.degree() >= @degree {
    shift = max(0, left.degree() + 1 - @degree - @block_bits)
    top = left.shifted_down(@degree + shift)
    block = top.times(@reciprocal_tail).shifted_down(@block_bits).plus(top)
    found(block, shift)

    // The block was chosen to cancel `top`, so only the bits below that have to be worked out.
    left.add_shifted(block.low_bits(@degree).times(@tail), shift)
    left = left.low_bits(@degree + shift)
  }

  left
}
