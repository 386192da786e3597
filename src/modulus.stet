// Arithmetic modulo any polynomial but zero, with a reduction method that suits it.

must only panic explicitly

import big { Nat }

import ./algebra { remainder_of, shift_up, times }
import ./barrett
import ./compact { Compact }
import ./fold
import ./poly { Poly, is_proved_product }
import ./proved_sizes

// How a product is reduced. Both give the same answers for any modulus, and only differ in speed.
// - `fold` takes a few shifts for each bit that's set in the modulus.
// - `barrett` takes two products, however many bits are set.
pub type Reduction = fold | barrett

type Reducer = fold(fold.Folder) | barrett(barrett.Divisor)

pub type Modulus { pub readonly poly: Poly, reducer: Reducer, compact: Compact? }
  where not poly.is_zero()
  claim match @reducer {
    :fold(folder) => folder.degree == @poly.degree() and folder.value() == @poly.value()
    :barrett(divisor) => {
      divisor.degree == @poly.degree()
        and divisor.value() == @poly.value()
        and divisor.block_bits == max(divisor.degree.round_up(64), 64)
    }
  }
  claim if @compact is some(ring) { ring.value() == @poly.value() }

// Chooses the quicker method, unless it's given one.
pub fn Modulus.new(take poly: Poly, reduction: Reduction? = none) -> Modulus {
  require not poly.is_zero()
  claim result.poly == old poly

  method = reduction else quicker_reduction(poly)
  reducer: Reducer = match method {
    :fold => :fold(fold.Folder(poly))
    // One block covers a product of two remainders.
    :barrett => :barrett(barrett.Divisor(poly, max(poly.degree().round_up(64), 64)))
  }

  Modulus { compact: Compact.of(poly, method), poly, reducer }
}

fn quicker_reduction(poly: Poly) -> Reduction {
  require not poly.is_zero()

  if compact.is_worth_folding(poly) is some(folds) {
    return if folds { :fold } else { :barrett }
  }

  // Barrett's two products take about as long as this many shifted additions. It levels off, since
  // a transform's time grows hardly faster than an addition's. Found by timing.
  budget = min(20 + 4 * poly.words().size, 800)
  if poly.weight() > budget or fold.Folder(poly).shift_count() > budget { return :barrett }
  :fold
}

pub fn Modulus.reduction(self) -> Reduction {
  match @reducer {
    :fold(_) => :fold
    :barrett(_) => :barrett
  }
}

// Barrett's method for a longer modulus may go through a Fourier transform, which is only tested.
pub spec fn Modulus.has_proved_remainders(self) -> Bool {
  @reducer is :fold(_) or @poly.degree() <= proved_sizes.modulus_degree
}

pub fn Modulus.reduce(self, take value: Poly) -> Poly {
  claim result.degree() < @poly.degree()
  claim if @has_proved_remainders() { result.value() == remainder_of(value.value(), @poly.value()) }

  if value.degree() < @poly.degree() {
    proof algebra.short_dividend(value.value(), @poly.value())
    return value
  }

  match @reducer {
    :fold(folder) => folder.remainder(value)
    :barrett(divisor) => divisor.remainder(value)
  }
}

pub inline fn Modulus.multiply(self, a: Poly, b: Poly) -> Poly {
  claim result.degree() < @poly.degree()
  claim if @has_proved_remainders() and is_proved_product(a, b) {
    result.value() == remainder_of(times(a.value(), b.value()), @poly.value())
  }

  proof algebra.division_is_right(times(a.value(), b.value()), @poly.value())
  if @compact is some(ring) {
    if a.only_word() is some(left)
        and b.only_word() is some(right)
        and ring.are_words(left, right) {
      return Poly.from_word(ring.multiply_words(left, right))
    }

    if ring.is_full(a.words()) and ring.is_full(b.words()) {
      return ring.multiply_full(a.words(), b.words())
    }
  }

  @multiply_any(a, b)
}

fn Modulus.multiply_any(self, a: Poly, b: Poly) -> Poly {
  claim result.degree() < @poly.degree()
  claim if @has_proved_remainders() and is_proved_product(a, b) {
    result.value() == remainder_of(times(a.value(), b.value()), @poly.value())
  }

  proof algebra.division_is_right(times(a.value(), b.value()), @poly.value())
  if @compact is some(ring) and max(a.degree(), b.degree()) < @poly.degree() {
    return ring.multiply(a, b)
  }

  @reduce(a.times(b))
}

pub fn Modulus.square(self, a: Poly) -> Poly {
  claim result.degree() < @poly.degree()
  claim if @has_proved_remainders() {
    result.value() == remainder_of(times(a.value(), a.value()), @poly.value())
  }

  proof algebra.division_is_right(times(a.value(), a.value()), @poly.value())
  if @compact is some(ring) and a.degree() < @poly.degree() {
    if a.only_word() is some(word) and ring.are_words(word, word) {
      return Poly.from_word(ring.multiply_words(word, word))
    }

    return if ring.is_full(a.words()) { ring.square_full(a.words()) } else { ring.square(a) }
  }

  @reduce(a.squared())
}

// Whether a square takes only a small fraction of a product's time, if many are taken in a row.
pub fn Modulus.has_quick_squares(self) -> Bool {
  if @compact is some(ring) and ring.has_taps() { return false }
  @reducer is :fold(folder) and folder.has_chain()
}

// About how many squares in a row take as long as one product, for a long modulus. Found by timing,
// with AVX-512.
pub fn Modulus.squares_per_product(self) -> Int {
  claim 1 <= result < 256

  :fold(folder) = @reducer else return 1
  shifts = folder.shift_count()
  if @has_quick_squares() { 2 + 460 / (shifts + 3) } else { 1 + 280 / (shifts + 8) }
}

// a^(2^count).
pub fn Modulus.square_repeatedly(self, take a: Poly, count: Size) -> Poly {
  a = @reduce(a)
  if @has_quick_squares() and @reducer is :fold(folder) {
    return folder.square_repeatedly(a, count)
  }

  for _ in 0..count { a = @square(a) }
  a
}

// The remainder of x^exponent.
pub fn Modulus.power_of_x(self, exponent: Nat) -> Poly {
  spec e = exponent.value()
  spec m = @poly.value()
  claim result.degree() < @poly.degree()
  claim if @poly.degree() <= proved_sizes.modulus_degree {
    result.value() == remainder_of(shift_up(1, e), m)
  }

  var total = @reduce(Poly.one())
  for place in reverse 0..exponent.bit_length() {
    invariant if @poly.degree() <= proved_sizes.modulus_degree {
      total.value() == remainder_of(shift_up(1, e / big.power(2, place)), m)
    }

    proof {
      big.division_by_product(e, big.power(2, place), 2)
      algebra.next_power_of_x(e / big.power(2, place), m)
    }

    total = @square(total)
    if exponent.has_bit(place) { total = @reduce(total.shifted_up(1)) }
  }

  total
}
