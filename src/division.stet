// Division with a remainder.

part of poly

pub data Division { quotient: Poly, remainder: Poly }
pub data DivisionByZero {}

// Whether the quotient times the divisor, plus the remainder, is the dividend, and the remainder
// has a lower degree than the divisor.
pub spec fn Division.is_of(self, dividend: Poly, divisor: Poly) -> Bool {
  is_division(dividend.value(), divisor.value(), @quotient.value(), @remainder.value())
}

DivisionByZero is Shown {
  fn text(self) -> Text { "can't divide by the zero polynomial" }
}

// A quotient of up to this many bits is found before a reciprocal would be. Found by timing.
const max_shifted_quotient_bits = 128

// A dividend of this many words pays for the tables of a short divisor. Found by timing.
const min_tabled_words = 16

// Shorter blocks of a quotient would spend most of their time on setting up their products.
const min_block_bits = 512

// The sizes at which division is proved. The others go through a Fourier transform.
pub spec fn is_proved_division(dividend: Poly, divisor: Poly) -> Bool {
  divisor.degree() < proved_sizes.divisor_bits
    or dividend.degree() - divisor.degree() < proved_sizes.block_bits
}

// The remainder's degree is less than the divisor's.
pub fn Poly.divided_by(self, divisor: Poly) -> Division fails DivisionByZero {
  claim fails == divisor.is_zero()
  claim if succeeds and is_proved_division(self, divisor) { result.is_of(self, divisor) }
  tested claim if succeeds {
    result.quotient.times(divisor).plus(result.remainder) == self
      and result.remainder.degree() < divisor.degree()
  }

  if divisor.is_zero() { fail DivisionByZero {} }
  divide(self, divisor)
}

fn divide(dividend: Poly, divisor: Poly) -> Division {
  require not divisor.is_zero()
  claim if is_proved_division(dividend, divisor) { result.is_of(dividend, divisor) }

  quotient_bits = dividend.degree() - divisor.degree() + 1
  if quotient_bits <= max_shifted_quotient_bits { return divide_by_shifts(dividend, divisor) }

  if dividend.words().size >= min_tabled_words and 1 <= divisor.degree() <= 64 {
    var quotient = List.filled(dividend.words().size, u64(0))
    remainder = word_division.divide(dividend.words(), divisor, edit quotient)
    return Division { quotient: Poly.from_words(quotient), remainder: Poly.from_word(remainder) }
  }

  // Blocks half as long as the divisor cost no more per bit, and their reciprocal is cheaper.
  block_bits = min(quotient_bits, max(divisor.degree() / 2 + 1, min_block_bits))
  (quotient, remainder) = barrett.Divisor(divisor, block_bits).divide(copy dividend)
  Division { quotient, remainder }
}

fn divide_by_shifts(dividend: Poly, divisor: Poly) -> Division {
  require not divisor.is_zero()
  claim result.is_of(dividend, divisor)

  var quotient = [u64(0); 4]
  remainder = Poly.built(dividend.words().size, (edit left) => {
    left.copy_from(dividend.words())
    quotient = subtract_shifts(edit left, divisor.words())
  })

  Division { quotient: Poly.from_short(quotient), remainder }
}

// Returns the quotient, and leaves the remainder in `left`.
simd fn subtract_shifts(edit left: [u64], divisor: [u64]) -> ShortWords {
  require divisor.size > 0 and divisor[divisor.size - 1] != 0
  claim is_division(value_of(old left), value_of(divisor), value_of(result), value_of(left))
  claim terminates

  var quotient: ShortWords = [0; 4]
  divisor_degree = words.degree(divisor)
  var degree = words.degree(left)
  proof algebra.times_zero(value_of(divisor))
  while degree >= divisor_degree {
    invariant -1 <= degree < 64 * left.size
    invariant degree == degree_of(value_of(left))
    invariant value_of(old left)
      == plus(times(value_of(quotient), value_of(divisor)), value_of(left))
    decreases degree + 1

    shift = degree - divisor_degree
    spec (old_quotient, old_left) = (quotient, left)
    spec taken = shift_up(value_of(divisor), shift)
    proof {
      algebra.degree_of_shift_up(value_of(divisor), shift)
      algebra.degree_of_low_part(taken, 64 * left.size)
      algebra.degree_of_plus(value_of(left), taken)
      algebra.next_quotient(value_of(quotient), value_of(left), 1, shift, value_of(divisor))
    }

    quotient[shift / 64] ^= u64(1) << (shift % 64)
    proof algebra.flipped_bit(old_quotient, shift, quotient)
    if left.size == 1 {
      left[0] ^= divisor[0] <<% shift
      proof one_word_subtracted(old_left, divisor, shift, left)
    } else {
      words.add_shifted_up(edit left, divisor, shift)
    }

    proof {
      algebra.words_in_middle(left, 0, left[..degree / 64 + 1])
      algebra.degree_of_low_part(value_of(left), 64 * (degree / 64 + 1))
    }

    degree = words.degree(left[..degree / 64 + 1])
  }

  quotient
}
