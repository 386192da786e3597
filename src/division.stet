// Division with a remainder.

part of poly

pub data Division { quotient: Poly, remainder: Poly }
pub data DivisionByZero {}

DivisionByZero is Shown {
  fn text(self) -> Text { "can't divide by the zero polynomial" }
}

// A quotient of up to this many bits is found before a reciprocal would be. Found by timing.
const max_shifted_quotient_bits = 128

// A dividend of this many words pays for the tables of a short divisor. Found by timing.
const min_tabled_words = 16

// Shorter blocks of a quotient would spend most of their time on setting up their products.
const min_block_bits = 512

// The remainder's degree is less than the divisor's.
pub fn Poly.divided_by(self, divisor: Poly) -> Division fails DivisionByZero {
  claim fails == divisor.is_zero()
  tested claim if succeeds {
    result.quotient.times(divisor).plus(result.remainder) == self
      and result.remainder.degree() < divisor.degree()
  }

  if divisor.is_zero() { fail DivisionByZero {} }
  divide(self, divisor)
}

fn divide(dividend: Poly, divisor: Poly) -> Division {
  require not divisor.is_zero()

  quotient_bits = dividend.degree() - divisor.degree() + 1
  if quotient_bits <= max_shifted_quotient_bits { return divide_by_shifts(dividend, divisor) }

  if dividend.words().size >= min_tabled_words
      and word_division.Degree.of(divisor.degree()) is some(degree) {
    var quotient = List.filled(dividend.words().size, u64(0))
    remainder = word_division.divide(dividend.words(), divisor.low_word(), degree, edit quotient)
    return Division { quotient: Poly.from_words(quotient), remainder: Poly.from_word(remainder) }
  }

  // Blocks half as long as the divisor cost no more per bit, and their reciprocal is cheaper.
  block_bits = min(quotient_bits, max(divisor.degree() / 2 + 1, min_block_bits))
  (quotient, remainder) = barrett.Divisor(divisor, block_bits).divide(copy dividend)
  Division { quotient, remainder }
}

fn divide_by_shifts(dividend: Poly, divisor: Poly) -> Division {
  require not divisor.is_zero()

  var quotient = [u64(0); 4]
  remainder = Poly.built(dividend.words().size, (edit left) => {
    left.copy_from(dividend.words())
    subtract_shifts(edit left, divisor.words(), edit quotient)
  })

  Division { quotient: Poly.from_short(quotient), remainder }
}

// Leaves the remainder in `left`.
simd fn subtract_shifts(edit left: [u64], divisor: [u64], edit quotient: [u64]) {
  divisor_degree = words.degree(divisor)
  var degree = words.degree(left)
  while degree >= divisor_degree {
    shift = degree - divisor_degree
    quotient[shift / 64] |= u64(1) << (shift % 64)
    if left.size == 1 {
      left[0] ^= divisor[0] << shift
    } else {
      words.add_shifted_up(edit left, divisor, shift)
    }

    degree = words.degree(left[..degree / 64 + 1])
  }
}
