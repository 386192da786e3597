// Arithmetic modulo any polynomial but zero, with a reduction method that suits it.

import ./barrett
import ./fold
import ./poly { Poly }
import ./product

// How a product is reduced. Both give the same answers for any modulus, and only differ in speed.
// - `fold` takes a few shifts for each bit that's set in the modulus.
// - `barrett` takes two products, however many bits are set.
pub type Reduction = fold | barrett

type Reducer = fold(fold.Folder) | barrett(barrett.Divisor)

pub type Modulus { pub readonly poly: Poly, reducer: Reducer }

// Chooses the quicker method, unless it's given one.
pub fn Modulus.new(take poly: Poly, reduction: Reduction? = none) -> Modulus {
  require not poly.is_zero()
  claim result.poly == old poly

  reducer: Reducer = match reduction else quicker_reduction(poly) {
    :fold => :fold(fold.Folder(poly))
    // One block covers a product of two remainders.
    :barrett => :barrett(barrett.Divisor(poly, max(poly.degree().round_up(64), 64)))
  }

  Modulus { poly, reducer }
}

fn quicker_reduction(poly: Poly) -> Reduction {
  require not poly.is_zero()

  // Barrett's two products take about as long as this many shifted additions. Found by timing.
  budget = 20 + 4 * poly.words().size
  if poly.weight() > budget or fold.Folder(poly).shift_count() > budget { return :barrett }
  :fold
}

pub fn Modulus.reduction(self) -> Reduction {
  match @reducer {
    :fold(_) => :fold
    :barrett(_) => :barrett
  }
}

pub fn Modulus.reduce(self, take value: Poly) -> Poly {
  match @reducer {
    :fold(folder) => folder.remainder(value)
    :barrett(divisor) => divisor.remainder(value)
  }
}

pub fn Modulus.multiply(self, a: Poly, b: Poly) -> Poly {
  if @fits_in_word(a) and @fits_in_word(b) { return @multiply_words(a.low_word(), b.low_word()) }
  @reduce(a.times(b))
}

pub fn Modulus.square(self, a: Poly) -> Poly {
  if @fits_in_word(a) { return @multiply_words(a.low_word(), a.low_word()) }
  @reduce(a.squared())
}

// Whether `a` is already a remainder, and every remainder fits in a word.
fn Modulus.fits_in_word(self, a: Poly) -> Bool {
  1 <= @poly.degree() <= 64 and a.degree() < @poly.degree()
}

// Small fields are the common ones in repair codes, and lists would take most of their time.
fn Modulus.multiply_words(self, a: u64, b: u64) -> Poly {
  padding = 64 - @poly.degree()
  (low, high) = product.multiply_words(a << padding, b)
  remainder = match @reducer {
    :fold(folder) => folder.word_remainder(low, high)
    :barrett(divisor) => divisor.word_remainder(low, high)
  }

  Poly.from_word(remainder >> padding)
}
