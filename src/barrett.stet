// Barrett's division, which finds a block of the quotient by multiplying with the divisor's
// reciprocal. Nothing carries, so the block is exact and never needs correcting.

import ./poly { Poly }
import ./spectrum { Spectrum }

// The leading terms are left out of both polynomials, since they often take a word of their own.
pub type Divisor {
  pub readonly degree: Size,
  tail: Poly,
  block_bits: Size,
  // The quotient of x^(degree + block_bits) by the divisor.
  reciprocal_tail: Poly,
  spectra: Spectra?,
} where block_bits >= 1

// Long factors are transformed once, for all the blocks.
data Spectra { divisor: Spectrum, reciprocal_tail: Spectrum }

// With fewer bits in a block or in the divisor, window tables alone are quicker. Found by timing.
const min_transform_bits = 1024

pub fn Divisor.new(divisor: Poly, block_bits: Size) -> Divisor {
  require not divisor.is_zero(), block_bits >= 1
  claim result.degree == divisor.degree()

  degree = divisor.degree()
  reciprocal_tail = reciprocal(divisor, block_bits).low_bits(block_bits)
  var spectra: Spectra? = none
  if min(degree, block_bits) >= min_transform_bits
      and max(degree, block_bits) < 32 * spectrum.max_size {
    spectra = Spectra {
      divisor: Spectrum(divisor.words(), degree.ceil_div(64)),
      reciprocal_tail: Spectrum(reciprocal_tail.words(), block_bits.ceil_div(32)),
    }
  }

  Divisor { degree, tail: divisor.low_bits(degree), block_bits, reciprocal_tail, spectra }
}

// The quotient of x^(degree + bits) by the divisor, by Newton's method. If r is 1/d to some number
// of places, then r * r * d is 1/d to twice as many.
pub fn reciprocal(divisor: Poly, bits: Size) -> Poly {
  decreases bits

  if bits == 0 { return Poly.one() }

  excess = divisor.degree() - bits
  top = if excess >= 0 { divisor.shifted_down(excess) } else { divisor.shifted_up(-excess) }
  half = bits / 2
  reciprocal(top, half).squared().times(top).shifted_down(2 * half)
}

// Returns the quotient and the remainder.
pub fn Divisor.divide(self, take dividend: Poly) -> (Poly, Poly) {
  claim result.1.degree() < @degree

  var quotient = Poly.zero()
  remainder = @subtract_blocks(dividend, (block, shift) => quotient.add_shifted(block, shift))
  (quotient, remainder)
}

pub fn Divisor.remainder(self, take dividend: Poly) -> Poly {
  claim result.degree() < @degree

  @subtract_blocks(dividend, (_, _) => {})
}

// Returns the remainder, and gives `found` each block of the quotient and its place, highest first.
fn Divisor.subtract_blocks(self, take left: Poly, found: fn(Poly, Size)) -> Poly {
  while left.degree() >= @degree {
    shift = max(0, left.degree() + 1 - @degree - @block_bits)
    block = @quotient_block(left.shifted_down(@degree + shift))
    found(block, shift)
    left = @subtract(left, block, shift)
  }

  left
}

// The quotient of `top` times x^degree.
fn Divisor.quotient_block(self, top: Poly) -> Poly {
  product = match @spectra {
    some(spectra) if top.degree() >= min_transform_bits => {
      Poly.from_words(
        spectra.reciprocal_tail.like(top.words()).times(spectra.reciprocal_tail).into_words()
      )
    }
    else => top.times(@reciprocal_tail)
  }

  product.shifted_down(@block_bits).plus(top)
}

// The block was chosen to cancel the top of `left`, so only the bits below that are worked out.
fn Divisor.subtract(self, take left: Poly, block: Poly, shift: Size) -> Poly {
  if @spectra is some(spectra) and block.degree() >= min_transform_bits {
    divisor = spectra.divisor
    rest = divisor.like(block.words())
      .times(divisor)
      .plus(divisor.like(left.shifted_down(shift).words()))
    left = left.low_bits(shift)
    left.add_shifted(Poly.from_words(rest.into_words()), shift)
    return left
  }

  left.add_shifted(block.low_bits(@degree).times(@tail), shift)
  left.low_bits(@degree + shift)
}
