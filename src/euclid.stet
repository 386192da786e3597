// Greatest common divisors, by Euclid's algorithm.

part of poly

// The greatest common divisor of a and b, with cofactors such that gcd = first * a + second * b.
pub data Bezout { gcd: Poly, first: Poly, second: Poly }

pub spec fn Bezout.is_of(self, a: Int, b: Int) -> Bool {
  @gcd.value() == gcd_of(a, b)
    and algebra.is_made(@gcd.value(), @first.value(), @second.value(), a, b)
}

// The greatest common divisor. Everything divides zero, so the answer for p and zero is p.
pub fn Poly.gcd(self, other: Poly) -> Poly {
  claim if max(@degree(), other.degree()) < 64 { result.value() == gcd_of(@value(), other.value()) }

  if @only_word() is some(a) and other.only_word() is some(b) {
    return Poly.from_word(word_factoring.word_gcd(a, b))
  }

  var no_cofactors = List<Pair>()
  euclid(self, other, edit no_cofactors)
}

// The greatest common divisor, and how to make it from the two polynomials.
pub fn Poly.extended_gcd(self, other: Poly) -> Bezout {
  claim if max(@degree(), other.degree()) < 64 { result.is_of(@value(), other.value()) }
  tested claim result.first.times(self).plus(result.second.times(other)) == result.gcd

  if @only_word() is some(a) and other.only_word() is some(b) { return word_bezout(a, b) }

  var cofactors = identity()
  gcd = euclid(self, other, edit cofactors)
  Bezout { gcd, first: cofactors[0].upper, second: cofactors[1].upper }
}

// Two words take too few steps to be worth a round. Each array is a remainder and its cofactors.
fn word_bezout(a: u64, b: u64) -> Bezout {
  claim result.is_of(a, b)

  var upper = [a, 1, 0], lower = [b, 0, 1]
  proof {
    algebra.times_one(a)
    algebra.times_one(b)
    algebra.times_zero(a)
    algebra.times_zero(b)
  }

  while lower[0] != 0 {
    invariant are_remainders(upper, lower, a, b)
    decreases lower[0].bit_width()

    while upper[0].bit_width() >= lower[0].bit_width() {
      invariant are_remainders(upper, lower, a, b)
      decreases upper[0].bit_width()

      shift = upper[0].bit_width() - lower[0].bit_width()
      added = [lower[0] << shift, lower[1] << shift, lower[2] << shift]
      proof word_step(upper, lower, shift, added, a, b)
      for i in 0..3 { upper[i] ^= added[i] }
    }

    proof algebra.gcd_commutes(upper[0], lower[0])
    swap(edit upper, edit lower)
  }

  proof algebra.gcd_commutes(upper[0], 0)
  Bezout {
    gcd: Poly.from_word(upper[0]),
    first: Poly.from_word(upper[1]),
    second: Poly.from_word(upper[2]),
  }
}

// The `first` of `extended_gcd`, without the work of finding the `second`.
internal fn Poly.cofactor(self, other: Poly) -> Poly {
  var cofactors = [Pair { upper: Poly.one(), lower: Poly.zero() }]
  _ = euclid(self, other, edit cofactors)
  cofactors[0].upper
}

// Two successive remainders, or a column of cofactors, to which the same steps are applied.
type Pair { upper: Poly, lower: Poly }

// The columns of a matrix.
type Matrix = [Pair; 2]

fn identity() -> Matrix {
  [Pair { upper: Poly.one(), lower: Poly.zero() }, Pair { upper: Poly.zero(), lower: Poly.one() }]
}

fn Pair.exchange(edit self) { swap(edit @upper, edit @lower) }

// Returns the greatest common divisor, and leaves its cofactors in the upper half of each column.
fn euclid(take a: Poly, take b: Poly, edit cofactors: [Pair]) -> Poly {
  var remainders = Pair { upper: a, lower: b }
  advance(edit remainders, edit cofactors, 0, min_leap)
  remainders.upper
}

// The distance of the shortest leap, which is found by rounds. Longer ones are this times a power
// of two, so that their products just fit the sizes that a transform is quickest at. Found by
// timing.
const min_leap = 2048 - 16

// Takes steps until the lower remainder's degree is less than `goal`.
fn advance(edit remainders: Pair, edit cofactors: [Pair], goal: Size, shortest: Size) {
  require shortest >= 1

  while remainders.lower.degree() >= goal {
    degree = remainders.degree()
    room = min(degree - goal, degree / 4) / shortest
    if room == 0 {
      return advance_by_rounds(edit remainders, edit cofactors, goal, :remainders)
    }

    target = degree - (shortest << (room.bit_width() - 1))
    if remainders.can_leap_to(target) {
      steps = leap(remainders, target, shortest)
      apply_to_remainders(steps, edit remainders)
      apply(steps, edit cofactors)
    } else {
      step_by_division(edit remainders, edit cofactors)
    }
  }
}

fn Pair.can_leap_to(self, goal: Int) -> Bool { goal <= @lower.degree() <= @upper.degree() }

// The steps that take the lower remainder's degree below `goal`, by the half-GCD algorithm. They
// depend on only twice as many of the top bits as the distance, so each half of them is found from
// half of those.
fn leap(remainders: Pair, goal: Size, shortest: Size) -> Matrix {
  distance = remainders.upper.degree() - goal
  cut = max(0, goal - distance)
  top_goal = goal - cut
  var top = Pair {
    upper: remainders.upper.shifted_down(cut),
    lower: remainders.lower.shifted_down(cut),
  }

  var steps = identity()
  if distance <= shortest + shortest / 2 {
    advance_by_rounds(edit top, edit steps, top_goal, :steps)
    return steps
  }

  halfway = top_goal + distance - distance / 2
  if top.can_leap_to(halfway) {
    // allow(may-not-terminate): this goes half the distance.
    steps = leap(top, halfway, shortest)
    apply_to_remainders(steps, edit top)
  }

  // Only a long quotient leaves this far to go.
  if top.can_leap_to(top_goal) and 4 * (top.upper.degree() - top_goal) > 3 * distance {
    step_by_division(edit top, edit steps)
  }

  // allow(may-not-terminate): this goes at most three quarters of the distance.
  if top.can_leap_to(top_goal) { apply(leap(top, top_goal, shortest), edit steps) }
  steps
}

// The upper remainder's degree falls by as much as the last multiplier's degree.
fn apply_to_remainders(steps: Matrix, edit remainders: Pair) {
  bits = remainders.upper.degree() - steps[1].lower.degree() + 1
  var pairs = [replace(edit remainders, Pair { upper: Poly.zero(), lower: Poly.zero() })]
  transform(steps, edit pairs, bits)
  swap(edit remainders, edit pairs[0])
}

fn apply(steps: Matrix, edit columns: [Pair]) {
  degree = columns.map(Pair.degree).max() else return
  transform(steps, edit columns, degree + max(steps[0].degree(), steps[1].degree()) + 1)
}

// Multiplies each pair by the matrix, given that no result has more than this many bits. The
// products themselves may be longer, if their top bits cancel.
fn transform(matrix: Matrix, edit pairs: [Pair], bits: Int) {
  longest = max(bits, (pairs.map(Pair.degree).max() else 0) + 1)
  if longest > 64 * spectrum.max_size or matrix[1].lower.degree() < min_transform_degree {
    for edit pair in pairs {
      pair = Pair {
        upper: matrix[0].upper.times(pair.upper).plus(matrix[1].upper.times(pair.lower)),
        lower: matrix[0].lower.times(pair.upper).plus(matrix[1].lower.times(pair.lower)),
      }
    }

    return
  }

  size = bits.ceil_div(64)
  columns = matrix.map(column => column.spectra(size))
  for edit pair in pairs {
    Spectra { upper, lower } = pair.spectra(size)
    pair = Pair {
      upper: poly_of(upper.times(columns[0].upper).plus(lower.times(columns[1].upper))),
      lower: poly_of(upper.times(columns[0].lower).plus(lower.times(columns[1].lower))),
    }
  }
}

// Shorter multipliers are quicker to apply by window tables alone. Found by timing.
const min_transform_degree = 512

data Spectra { upper: Spectrum, lower: Spectrum }

fn Pair.spectra(self, size: Size) -> Spectra {
  Spectra { upper: Spectrum(@upper.words(), size), lower: Spectrum(@lower.words(), size) }
}

fn poly_of(take sum: Spectrum) -> Poly { Poly.from_words(sum.into_words()) }

// Takes one step, however long its quotient is.
fn step_by_division(edit remainders: Pair, edit cofactors: [Pair]) {
  Division { quotient, remainder } = divide(remainders.upper, remainders.lower)
  remainders.upper = remainder
  remainders.exchange()
  for edit column in cofactors {
    column.upper.add_shifted(quotient.times(column.lower), 0)
    column.exchange()
  }
}

// Takes steps until the lower remainder's degree is less than `goal`, in quadratic time.
fn advance_by_rounds(edit remainders: Pair, edit cofactors: [Pair], goal: Size, wanted: Wanted) {
  while remainders.lower.degree() >= goal {
    degree = remainders.upper.degree()
    if not (0 <= degree - remainders.lower.degree() <= rounds.max_reach) {
      step_by_division(edit remainders, edit cofactors)
      continue
    }

    cofactor_bits = cofactors.map(column => column.degree() + 1).max() else 0
    column_size = (cofactor_bits + degree - goal).ceil_div(512)
    var strips = List<Strip>(), cofactor_strips = List<Strip>()
    push_strips(edit strips, remainders, degree / 512 + 1)
    for column in cofactors { push_strips(edit cofactor_strips, column, column_size) }
    degrees = rounds.Degrees { upper: degree, goal }
    is_done = rounds.advance(
      edit strips,
      degrees,
      wanted,
      edit cofactor_strips,
      cofactors.size,
      cofactor_bits,
    )
    for i, edit column in cofactors { column = pair_of(cofactor_strips.chunk(i, column_size)) }
    if is_done and wanted is :steps { return }
    remainders = pair_of(strips)
  }
}

fn Pair.degree(self) -> Int { max(@upper.degree(), @lower.degree()) }

simd fn push_strips(edit strips: List<Strip>, pair: Pair, count: Size) {
  strips.reserve_exact(count)
  for at in 0..8 * count by 8 {
    strips.push(Strip {
      upper: rows.load_padded(pair.upper.words(), at),
      lower: rows.load_padded(pair.lower.words(), at),
    })
  }
}

fn pair_of(strips: [Strip]) -> Pair {
  Pair {
    upper: side_of(strips, strip => strip.upper),
    lower: side_of(strips, strip => strip.lower),
  }
}

inline fn side_of(strips: [Strip], side: fn(Strip) -> rows.Row) -> Poly {
  used = (strips.find_last_where(strip => side(strip) != rows.zero()) else return Poly.zero()) + 1
  Poly.built(8 * used, (edit packed) => {
    for i in 0..used { rows.store(edit packed, 8 * i, side(strips[i])) }
  })
}
