// Reduction by shifts, for a modulus that has few terms.
//
// Write the modulus as x^degree * (1 + t), where t has a term x^-gap for each lower term. Dividing
// by 1 + t is multiplying by (1 + t)(1 + t^2)(1 + t^4)..., and squaring t just doubles its gaps. So
// the quotient takes a few passes of shifts, even if a term is right below the leading one.

import ./chain
import ./poly { Poly }
import ./words

// The gaps are how far each of the other terms is below the leading one, smallest first.
pub type Folder { pub readonly degree: Size, gaps: List<Size> }

pub fn Folder.new(modulus: Poly) -> Folder {
  require not modulus.is_zero()
  claim result.degree == modulus.degree()

  degree = modulus.degree()
  Folder { degree, gaps: modulus.exponents()[1..].map(exponent => degree - exponent) }
}

// How many shifted additions it takes to reduce a product of two remainders.
pub fn Folder.shift_count(self) -> Int { @gaps.sum(gap => 1 + ((@degree - 1) / gap).bit_width()) }

// Whether `square_repeatedly` can be used.
pub fn Folder.has_chain(self) -> Bool {
  @degree >= 512 and @gaps.last() == @degree and 2 * @gaps[0] >= @degree
}

pub fn Folder.square_repeatedly(self, remainder: Poly, count: Size) -> Poly {
  require @has_chain()

  Poly.from_words(chain.square(remainder.words(), count, @degree, @gaps[..@gaps.size - 1]))
}

pub fn Folder.remainder(self, take value: Poly) -> Poly {
  claim result.degree() < @degree

  quotient_bits = value.degree() + 1 - @degree
  if quotient_bits <= 0 { return value }

  var packed = value.into_words()
  size = quotient_bits.ceil_div(64)
  var scratch = List.filled(2 * size, u64(0))
  scratch.edit_split(size, (quotient, before) => {
    words.add_shifted_down(edit quotient, packed, @degree)

    var scale = 1
    while @gaps.first() is some(smallest) and smallest * scale < quotient_bits {
      before.copy_from(quotient)
      for gap in @gaps {
        if gap * scale >= quotient_bits { break }
        words.add_shifted_down(edit quotient, before, gap * scale)
      }

      scale *= 2
    }

    // Subtracting the quotient's multiple cancels the high bits, so they aren't worked out.
    packed.truncate(@degree.ceil_div(64))
    for gap in @gaps { words.add_shifted_up(edit packed, quotient, @degree - gap) }
  })

  Poly.from_words(packed).low_bits(@degree)
}
