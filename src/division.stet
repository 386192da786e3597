// Division with a remainder.

part of poly

pub data Division { quotient: Poly, remainder: Poly }
pub data DivisionByZero {}

DivisionByZero is Shown {
  fn text(self) -> Text { "can't divide by the zero polynomial" }
}

// A quotient of up to this many bits is found before a reciprocal would be. Found by timing.
const max_shifted_quotient_bits = 128

// Shorter blocks of a quotient would spend most of their time on setting up their products.
const min_block_bits = 512

// The remainder's degree is less than the divisor's.
pub fn Poly.divided_by(self, divisor: Poly) -> Division fails DivisionByZero {
  claim fails == divisor.is_zero()
  tested claim if succeeds {
    result.quotient.times(divisor).plus(result.remainder) == self
      and result.remainder.degree() < divisor.degree()
  }

  if divisor.is_zero() { fail DivisionByZero {} }
  divide(self, divisor)
}

fn divide(take dividend: Poly, divisor: Poly) -> Division {
  require not divisor.is_zero()

  quotient_bits = dividend.degree() - divisor.degree() + 1
  if quotient_bits <= max_shifted_quotient_bits { return divide_by_shifts(dividend, divisor) }

  // Blocks half as long as the divisor cost no more per bit, and their reciprocal is cheaper.
  block_bits = min(quotient_bits, max(divisor.degree() / 2 + 1, min_block_bits))
  (quotient, remainder) = barrett.Divisor(divisor, block_bits).divide(dividend)
  Division { quotient, remainder }
}

fn divide_by_shifts(take remainder: Poly, divisor: Poly) -> Division {
  require not divisor.is_zero()

  one = Poly.one()
  var quotient = Poly.zero()
  while remainder.degree() >= divisor.degree() {
    shift = remainder.degree() - divisor.degree()
    quotient.add_shifted(one, shift)
    remainder.add_shifted(divisor, shift)
  }

  Division { quotient, remainder }
}
