// Reduction by shifts, for a modulus that has few terms.
//
// Write the modulus as x^degree * (1 + t), where t has a term x^-gap for each lower term. Dividing
// by 1 + t is multiplying by (1 + t)(1 + t^2)(1 + t^4)..., and squaring t just doubles its gaps. So
// the quotient takes a few passes of shifts, even if a term is right below the leading one.

part passes, proofs/folding

import ./algebra {
  compare, degree_of, low_part, plus, remainder_of, shift_down, shift_up, terms_of, times, value_of,
}
import ./chain
import ./columns { Value, flat, number }
import ./poly { Poly }
import ./rows
import ./words

// The gaps are how far each of the other terms is below the leading one, smallest first.
pub type Folder { pub readonly degree: Size, gaps: List<Gap> } where gaps.all(gap => gap <= degree)
  claim is_rising(@gaps)
  claim degree_of(@value()) == @degree

type Gap = Size where it >= 1

// The whole modulus.
pub inline spec fn Folder.value(self) -> Int {
  plus(shift_up(1, @degree), raised(1, @gaps, @degree, @gaps.size))
}

spec fn is_rising(gaps: [Gap]) -> Bool {
  every j in 0..gaps.size {
    every i in 0..j { gaps[i] < gaps[j] }
  }
}

pub fn Folder.new(modulus: Poly) -> Folder {
  require not modulus.is_zero()
  claim result.degree == modulus.degree(), result.value() == modulus.value()

  degree = modulus.degree()
  exponents = modulus.exponents()
  gaps: List<Gap> = exponents[1..].map(exponent => degree - exponent)
  proof gaps_give_terms(exponents, gaps, gaps.size)
  Folder { degree, gaps }
}

// How many shifted additions it takes to reduce a product of two remainders.
pub fn Folder.shift_count(self) -> Size { @gaps.sum(gap => 1 + ((@degree - 1) / gap).bit_width()) }

// How many passes it takes to find such a product's quotient.
pub fn Folder.pass_count(self) -> Int {
  smallest = @gaps.first() else return 0
  ((@degree - 1) / smallest).bit_width()
}

// Whether `square_repeatedly` can be used.
pub fn Folder.has_chain(self) -> Bool {
  @degree >= 512 and @gaps.last() == @degree and 2 * @gaps[0] >= @degree
}

pub fn Folder.square_repeatedly(self, remainder: Poly, count: Size) -> Poly {
  require @has_chain()

  Poly.from_words(chain.square(remainder.words(), count, @degree, @gaps[..@gaps.size - 1]))
}

pub fn Folder.remainder(self, take value: Poly) -> Poly {
  claim result.degree() < @degree
  claim result.value() == remainder_of(value.value(), @value())

  quotient_bits = value.degree() + 1 - @degree
  if quotient_bits <= 0 {
    proof algebra.short_dividend(value.value(), @value())
    return value
  }

  spec whole = value.value()
  var packed = value.into_words()
  value_size = packed.size
  size = quotient_bits.ceil_div(64)
  var scratch = List.filled(2 * size, u64(0))
  proof {
    algebra.same_words(scratch[..size], [])
    algebra.degree_of_shift_down(whole, @degree)
    algebra.degree_of_low_part(shift_down(whole, @degree), 64 * size)
  }

  words.add_shifted_down(edit scratch[..size], packed, @degree)
  @find_quotient(edit scratch[..size], edit scratch[size..], quotient_bits)

  // Subtracting the quotient's multiple cancels the high bits, so they aren't worked out.
  spec all = packed
  packed.truncate(@degree.ceil_div(64))
  proof algebra.same_low_part(packed, all, @degree)
  @add_lower_terms(edit packed, scratch[..size])
  proof {
    folding_divides(self, whole, value_of(scratch[..size]))
    algebra.shifted_sum(
      whole,
      raised(value_of(scratch[..size]), @gaps, @degree, @gaps.size),
      @degree,
    )
  }

  Poly.from_words(packed).low_bits(@degree).cut_from(value_size)
}

// Divides `quotient`, which has this many bits, by 1 + t.
inline fn Folder.find_quotient(self, edit quotient: [u64], edit before: [u64], bits: Size) {
  proved require degree_of(value_of(quotient)) < bits, before.size == quotient.size
  spec top = value_of(old quotient)
  claim after_pass(value_of(quotient), @gaps, 1) == top

  var scale = 1
  while @gaps.first() is some(smallest) and smallest * scale < bits {
    // The quotient so far, times 1 + t, is `top` times 1 + t^scale.
    invariant after_pass(value_of(quotient), @gaps, 1) == after_pass(top, @gaps, scale)
    decreases 2 * bits + 1 - scale

    proof next_pass(top, value_of(quotient), @gaps, scale)
    before.copy_from(quotient)
    @add_pass(edit quotient, before, scale, bits)
    scale *= 2
  }

  proof far_gaps(top, @gaps, scale, 0, @gaps.size)
}

inline fn Folder.add_pass(self, edit quotient: [u64], before: [u64], scale: Size, bits: Size) {
  proved require quotient == before, degree_of(value_of(before)) < bits
  spec start = value_of(before)
  claim value_of(quotient) == after_pass(start, @gaps, scale), degree_of(value_of(quotient)) < bits

  for i, gap in @gaps {
    invariant value_of(quotient) == plus(start, dropped(start, @gaps, scale, i))

    if gap * scale >= bits {
      proof far_gaps(start, @gaps, scale, i, @gaps.size)
      break
    }

    proof {
      algebra.degree_of_words(before)
      algebra.degree_of_shift_down(start, gap * scale)
      algebra.degree_of_low_part(shift_down(start, gap * scale), 64 * quotient.size)
      algebra.degree_of_plus(value_of(quotient), shift_down(start, gap * scale))
      algebra.plus_associates(
        start,
        dropped(start, @gaps, scale, i),
        shift_down(start, gap * scale),
      )
    }

    words.add_shifted_down(edit quotient, before, gap * scale)
  }
}

inline fn Folder.add_lower_terms(self, edit packed: [u64], quotient: [u64]) {
  proved require 64 * packed.size >= @degree
  spec start = low_part(value_of(old packed), @degree)
  spec q = value_of(quotient)
  claim low_part(value_of(packed), @degree)
    == plus(start, low_part(raised(q, @gaps, @degree, @gaps.size), @degree))

  for i, gap in @gaps {
    invariant low_part(value_of(packed), @degree)
      == plus(start, low_part(raised(q, @gaps, @degree, i), @degree))

    proof {
      (term, done) = (shift_up(q, @degree - gap), raised(q, @gaps, @degree, i))
      compare(
        low_part(plus(value_of(packed), low_part(term, 64 * packed.size)), @degree),
        plus(low_part(value_of(packed), @degree), low_part(term, @degree)),
      )
      algebra.shifted_sum(done, term, @degree)
      algebra.plus_associates(start, low_part(done, @degree), low_part(term, @degree))
    }

    words.add_shifted_up(edit packed, quotient, @degree - gap)
  }
}
