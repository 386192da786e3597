// Barrett's division, which finds a block of the quotient by multiplying with the divisor's
// reciprocal. Nothing carries, so the block is exact and never needs correcting.

part proofs/reciprocals

import ./algebra {
  compare, degree_of, is_division, low_part, plus, remainder_of, shift_down, shift_up, times,
}
import ./poly { Poly }
import ./proved_sizes
import ./spectrum { Spectrum }

// The leading terms are left out of both polynomials, since they often take a word of their own.
pub type Divisor {
  pub readonly degree: Size,
  tail: Poly,
  pub readonly block_bits: Size,
  // The quotient of x^(degree + block_bits) by the divisor.
  reciprocal_tail: Poly,
  spectra: Spectra?,
} where block_bits >= 1
  claim degree_of(@tail.value()) < @degree
  claim if @block_bits <= proved_sizes.block_bits {
    @spectra is none
      and is_reciprocal(
        plus(shift_up(1, @block_bits), @reciprocal_tail.value()),
        @value(),
        @block_bits,
      )
  }

// The whole divisor.
pub inline spec fn Divisor.value(self) -> Int { plus(shift_up(1, @degree), @tail.value()) }

proof fn Divisor.has_its_parts(self) {
  claim degree_of(@value()) == @degree, low_part(@value(), @degree) == @tail.value()

  algebra.degree_of_power(@degree)
  algebra.degree_of_plus(shift_up(1, @degree), @tail.value())
  compare(low_part(@value(), @degree), @tail.value())
}

// Long factors are transformed once, for all the blocks.
data Spectra { divisor: Spectrum, reciprocal_tail: Spectrum }

// With fewer bits in a block or in the divisor, window tables alone are quicker. Found by timing.
const min_transform_bits = 1024

pub fn Divisor.new(divisor: Poly, block_bits: Size) -> Divisor {
  require not divisor.is_zero(), block_bits >= 1
  claim result.degree == divisor.degree(), result.block_bits == block_bits
  claim result.value() == divisor.value()

  degree = divisor.degree()
  reciprocal_tail = reciprocal_tail_of(divisor, block_bits)
  proof algebra.leading_term(divisor.value())
  var spectra: Spectra? = none
  if min(degree, block_bits) >= min_transform_bits
      and max(degree, block_bits) < 32 * spectrum.max_size {
    spectra = Spectra {
      divisor: Spectrum(divisor.words(), degree.ceil_div(64)),
      reciprocal_tail: Spectrum(reciprocal_tail.words(), block_bits.ceil_div(32)),
    }
  }

  Divisor { degree, tail: divisor.low_bits(degree), block_bits, reciprocal_tail, spectra }
}

pub fn reciprocal_tail_of(divisor: Poly, bits: Size) -> Poly {
  require not divisor.is_zero()
  claim result.degree() < bits
  claim if bits <= proved_sizes.block_bits {
    is_reciprocal(plus(shift_up(1, bits), result.value()), divisor.value(), bits)
  }

  whole = reciprocal(divisor, bits)
  proof if bits <= proved_sizes.block_bits {
    degree_of_reciprocal(whole.value(), divisor.value(), bits)
    algebra.leading_term(whole.value())
  }

  whole.low_bits(bits)
}

// The quotient of x^(degree + bits) by the divisor, by Newton's method. If r is 1/d to some number
// of places, then r * r * d is 1/d to twice as many.
fn reciprocal(divisor: Poly, bits: Size) -> Poly {
  require not divisor.is_zero()
  decreases bits
  claim if bits <= proved_sizes.block_bits { is_reciprocal(result.value(), divisor.value(), bits) }

  if bits == 0 { return Poly.one() }

  excess = divisor.degree() - bits
  top = if excess >= 0 { divisor.shifted_down(excess) } else { divisor.shifted_up(-excess) }
  prove degree_of(top.value()) == bits by {
    if excess >= 0 {
      algebra.degree_of_shift_down(divisor.value(), excess)
    } else {
      algebra.degree_of_shift_up(divisor.value(), -excess)
    }
  }

  half = bits / 2
  rough = reciprocal(top, half)
  found = rough.squared().times(top).shifted_down(2 * half)
  proof if bits <= proved_sizes.block_bits {
    degree_of_reciprocal(rough.value(), top.value(), half)
    algebra.degree_of_times(rough.value(), rough.value())
    newtons_step(rough.value(), top.value(), bits)
    from_top_bits(found.value(), divisor.value(), bits)
  }

  found
}

// Returns the quotient and the remainder.
pub fn Divisor.divide(self, take dividend: Poly) -> (Poly, Poly) {
  claim result.1.degree() < @degree
  claim if @block_bits <= proved_sizes.block_bits {
    is_division(dividend.value(), @value(), result.0.value(), result.1.value())
  }

  proof @has_its_parts()
  spec whole = dividend.value()
  size = dividend.words().size
  var quotient = Poly.zero()
  while dividend.degree() >= @degree {
    invariant if @block_bits <= proved_sizes.block_bits {
      whole == plus(times(quotient.value(), @value()), dividend.value())
    }

    (block, shift) = @next_block(dividend)
    proof algebra.next_quotient(quotient.value(), dividend.value(), block.value(), shift, @value())
    quotient.add_shifted(block, shift)
    dividend = @subtract(dividend, block, shift)
  }

  (quotient, dividend.cut_from(size))
}

pub fn Divisor.remainder(self, take dividend: Poly) -> Poly {
  claim result.degree() < @degree
  claim if @block_bits <= proved_sizes.block_bits {
    result.value() == remainder_of(dividend.value(), @value())
  }

  proof @has_its_parts()
  spec expected = remainder_of(dividend.value(), @value())
  size = dividend.words().size
  while dividend.degree() >= @degree {
    invariant if @block_bits <= proved_sizes.block_bits {
      remainder_of(dividend.value(), @value()) == expected
    }

    (block, shift) = @next_block(dividend)
    proof {
      algebra.without_multiple(dividend.value(), @value(), shift_up(block.value(), shift))
      algebra.shifted_times(block.value(), shift, @value())
    }

    dividend = @subtract(dividend, block, shift)
  }

  proof algebra.short_dividend(dividend.value(), @value())
  dividend.cut_from(size)
}

// The highest block of the quotient, and its place.
inline fn Divisor.next_block(self, left: Poly) -> (Poly, Size) {
  claim if @block_bits <= proved_sizes.block_bits { @is_block(left, result.0, result.1) }

  shift = max(0, left.degree() + 1 - @degree - @block_bits)
  top = left.shifted_down(@degree + shift)
  proof if @block_bits <= proved_sizes.block_bits {
    @has_its_parts()
    algebra.degree_of_shift_down(left.value(), @degree + shift)
    block_is_exact(top.value(), @value(), @reciprocal_tail.value(), @block_bits)
    degree_of_block(
      block_of(top.value(), @reciprocal_tail.value(), @block_bits),
      @value(),
      top.value(),
    )
  }

  (@quotient_block(top), shift)
}

spec fn Divisor.is_block(self, left: Poly, block: Poly, shift: Size) -> Bool {
  top = shift_down(left.value(), @degree + shift)
  degree_of(block.value()) < @block_bits
    and degree_of(plus(times(block.value(), @value()), shift_up(top, @degree))) < @degree
}

// The quotient of `top` times x^degree.
fn Divisor.quotient_block(self, top: Poly) -> Poly {
  claim if @block_bits <= proved_sizes.block_bits and top.degree() < @block_bits {
    result.value() == block_of(top.value(), @reciprocal_tail.value(), @block_bits)
  }

  product = match @spectra {
    some(spectra) if top.degree() >= min_transform_bits => {
      Poly.from_words(
        spectra.reciprocal_tail.like(top.words()).times(spectra.reciprocal_tail).into_words()
      )
    }
    else => top.times(@reciprocal_tail)
  }

  product.shifted_down(@block_bits).plus(top)
}

// The block was chosen to cancel the top of `left`, so only the bits below that are worked out.
fn Divisor.subtract(self, take left: Poly, block: Poly, shift: Size) -> Poly {
  claim if @block_bits <= proved_sizes.block_bits and @is_block(left, block, shift) {
    result.value() == plus(left.value(), shift_up(times(block.value(), @value()), shift))
  } by {
    @has_its_parts()
    low_bits_are_enough(left.value(), block.value(), @value(), shift)
  }

  if @spectra is some(spectra) and block.degree() >= min_transform_bits {
    divisor = spectra.divisor
    top = left.shifted_down(shift)
    rest = divisor.like(block.words()).times(divisor).plus(divisor.like(top.words()))

    // One addition turns `top` into `rest`. Cutting `top` off first would also drop any run of
    // zeros below it, which every block would then have to put back.
    left.add_shifted(top.plus(Poly.from_words(rest.into_words())), shift)
    return left
  }

  left.add_shifted(block.low_bits(@degree).times(@tail), shift)
  left.low_bits(@degree + shift)
}
