// Inverses by Euclid's algorithm. In fields of up to nine words, its steps need no allocation.

must only panic explicitly

import ./columns
import ./poly { Poly }
import ./rounds { Degrees, Strip }
import ./rows

// The element has to be a nonzero remainder, and share no factor with the modulus.
pub fn inverse(element: Poly, modulus: Poly) -> Poly {
  require 0 <= element.degree() < modulus.degree()

  degree = modulus.degree()
  if degree <= 64 {
    return Poly.from_word(word_inverse(element.low_word(), modulus.low_word(), degree))
  }

  if degree <= 256 {
    return packed_inverse(element, modulus) else element.cofactor(modulus)
  }

  if degree <= 64 * columns.max_width and stacked_inverse(element, modulus) is some(found) {
    return found
  }

  element.cofactor(modulus)
}

// As in `rounds.find_steps`, the remainders are shifted up to the top of their words, and each
// one's cofactor is shifted up by one less than the other one's degree.
simd fn word_inverse(element: u64, modulus: u64, degree: Int) -> u64 {
  require 1 <= degree <= 64, element != 0
  claim terminates

  if element == 1 { return 1 }

  // The first step is apart, since the modulus's leading term may not fit in a word.
  var kept = element << element.leading_zeros(), kept_degree = element.bit_width() - 1
  var rest = (modulus <<% (64 - degree)) ^ (kept <<% 1), rest_degree = degree - 1
  var cofactor = u64(1) << (degree - 1), kept_cofactor = u64(1) << (degree - 1) >> 1
  loop {
    invariant kept.leading_zeros() == 0, 0 <= rest_degree < 64, 0 <= kept_degree < 64
    decreases rest_degree - rest.leading_zeros() + kept_degree

    zeros = rest.leading_zeros()
    fresh_degree = rest_degree - zeros
    if fresh_degree <= 0 { return cofactor >> (kept_degree - 1) }

    fresh = rest <<% zeros
    shifted = kept_cofactor >> zeros
    rest = fresh ^ kept
    prove fresh.leading_zeros() == 0 and rest.leading_zeros() > 0 by bits
    is_smaller = fresh_degree < kept_degree
    kept = if is_smaller { fresh } else { kept }
    kept_cofactor = if is_smaller { cofactor } else { shifted }
    rest_degree = if is_smaller { kept_degree } else { fresh_degree }
    kept_degree = if is_smaller { fresh_degree } else { kept_degree }
    cofactor ^= shifted
  }
}

// These return none if they come to a long quotient.
//
// Up to four words, each cofactor is kept in the words below its remainder, so that one strip has
// both.
fn packed_inverse(element: Poly, modulus: Poly) -> Poly? {
  require element.degree() < modulus.degree() <= 256

  var strips = strips_of(modulus, element, 4)
  strips[0].lower[0] = 1

  degrees = Degrees { upper: 256 + modulus.degree(), goal: 257 }
  var no_cofactors = List<Strip>()
  if not rounds.advance(edit strips, degrees, :remainders, edit no_cofactors, 0, 0) { return none }
  Poly.from_short(rows.array_of(i => strips[0].lower[i]))
}

fn stacked_inverse(element: Poly, modulus: Poly) -> Poly? {
  require element.degree() < modulus.degree() <= 64 * columns.max_width

  var strips = strips_of(modulus, element, 0), cofactors = strips_of(Poly.zero(), Poly.one(), 0)
  degrees = Degrees { upper: modulus.degree(), goal: 1 }
  if not rounds.advance(edit strips, degrees, :remainders, edit cofactors, 1, 1) { return none }
  Poly.from_words(List.filled_by(columns.max_width, i => cofactors[i / 8].lower[i % 8]))
}

// Puts the polynomials' words at this one and above.
inline fn strips_of(upper: Poly, lower: Poly, first: Size) -> [Strip; 2] {
  var strips = [Strip { upper: rows.zero(), lower: rows.zero() }; 2]
  for i, word in upper.words() { strips[(first + i) / 8].upper[(first + i) % 8] = word }
  for i, word in lower.words() { strips[(first + i) / 8].lower[(first + i) % 8] = word }
  strips
}
