// Greatest common divisors, by Euclid's algorithm.

part of poly

// The greatest common divisor of a and b, with cofactors such that gcd = first * a + second * b.
pub data Bezout { gcd: Poly, first: Poly, second: Poly }

// The greatest common divisor. Everything divides zero, so the answer for p and zero is p.
pub fn Poly.gcd(self, other: Poly) -> Poly {
  if @only_word() is some(a) and other.only_word() is some(b) {
    return Poly.from_word(rounds.word_gcd(a, b))
  }

  var no_cofactors = List<Pair>()
  euclid(self, other, edit no_cofactors)
}

// The greatest common divisor, and how to make it from the two polynomials.
pub fn Poly.extended_gcd(self, other: Poly) -> Bezout {
  tested claim result.first.times(self).plus(result.second.times(other)) == result.gcd

  var cofactors = identity()
  gcd = euclid(self, other, edit cofactors)
  Bezout { gcd, first: cofactors[0].upper, second: cofactors[1].upper }
}

// The `first` of `extended_gcd`, without the work of finding the `second`.
internal fn Poly.cofactor(self, other: Poly) -> Poly {
  var cofactors = [Pair { upper: Poly.one(), lower: Poly.zero() }]
  _ = euclid(self, other, edit cofactors)
  cofactors[0].upper
}

// Two successive remainders, or a column of cofactors, to which the same steps are applied.
type Pair { upper: Poly, lower: Poly }

// The columns of a matrix.
type Matrix = [Pair; 2]

fn identity() -> Matrix {
  [Pair { upper: Poly.one(), lower: Poly.zero() }, Pair { upper: Poly.zero(), lower: Poly.one() }]
}

fn Pair.exchange(edit self) { swap(edit @upper, edit @lower) }

// Returns the greatest common divisor, and leaves its cofactors in the upper half of each column.
fn euclid(take a: Poly, take b: Poly, edit cofactors: [Pair]) -> Poly {
  var remainders = Pair { upper: a, lower: b }
  advance(edit remainders, edit cofactors, 0, min_leap_degree)
  remainders.upper
}

// Below this degree, shifts beat the products that a leap needs. Found by timing.
const min_leap_degree = 4096

// Takes steps until the lower remainder's degree is less than `goal`. It only leaps while a
// remainder's degree is at least `leap_from`.
fn advance(edit remainders: Pair, edit cofactors: [Pair], goal: Size, leap_from: Size) {
  while remainders.lower.degree() >= goal {
    degree = max(remainders.upper.degree(), remainders.lower.degree())
    if degree < leap_from {
      return advance_by_rounds(edit remainders, edit cofactors, goal, :remainders)
    }

    distance = min(degree - goal, degree / 3)
    if degree - distance < remainders.lower.degree() <= remainders.upper.degree() {
      // allow(may-not-terminate): a leap recurses on at most two thirds of the degree.
      leap(edit remainders, edit cofactors, distance, leap_from)
    } else {
      step_by_division(edit remainders, edit cofactors)
    }
  }
}

// Lowers the degree by more than `distance`, as in the half-GCD algorithm. The steps that do so
// depend on only twice that many of the top bits. So they're found from those bits, collected in a
// matrix, and applied to the rest all at once.
fn leap(edit remainders: Pair, edit cofactors: [Pair], distance: Size, leap_from: Size) {
  cut = remainders.upper.degree() - 2 * distance
  var steps = identity()
  var top = Pair {
    upper: remainders.upper.shifted_down(cut),
    lower: remainders.lower.shifted_down(cut),
  }

  advance(edit top, edit steps, distance, leap_from)

  rest = Pair { upper: remainders.upper.low_bits(cut), lower: remainders.lower.low_bits(cut) }
  remainders = apply(steps, rest)
  remainders.upper.add_shifted(top.upper, cut)
  remainders.lower.add_shifted(top.lower, cut)
  for edit column in cofactors { column = apply(steps, column) }
}

fn apply(matrix: Matrix, pair: Pair) -> Pair {
  Pair {
    upper: matrix[0].upper.times(pair.upper).plus(matrix[1].upper.times(pair.lower)),
    lower: matrix[0].lower.times(pair.upper).plus(matrix[1].lower.times(pair.lower)),
  }
}

// Takes one step, however long its quotient is.
fn step_by_division(edit remainders: Pair, edit cofactors: [Pair]) {
  Division { quotient, remainder } = divide(remainders.upper, remainders.lower)
  remainders.upper = remainder
  remainders.exchange()
  for edit column in cofactors {
    column.upper.add_shifted(quotient.times(column.lower), 0)
    column.exchange()
  }
}

// Takes steps until the lower remainder's degree is less than `goal`, in quadratic time.
fn advance_by_rounds(edit remainders: Pair, edit cofactors: [Pair], goal: Size, wanted: Wanted) {
  while remainders.lower.degree() >= goal {
    degree = remainders.upper.degree()
    if not (0 <= degree - remainders.lower.degree() <= rounds.max_reach) {
      step_by_division(edit remainders, edit cofactors)
      continue
    }

    cofactor_bits = cofactors.map(column => column.degree() + 1).max() else 0
    column_size = (cofactor_bits + degree - goal).ceil_div(512)
    var strips = List<Strip>(), cofactor_strips = List<Strip>()
    push_strips(edit strips, remainders, degree / 512 + 1)
    for column in cofactors { push_strips(edit cofactor_strips, column, column_size) }
    degrees = rounds.Degrees { upper: degree, goal }
    is_done = rounds.advance(
      edit strips,
      degrees,
      wanted,
      edit cofactor_strips,
      cofactors.size,
      cofactor_bits,
    )
    for i, edit column in cofactors { column = pair_of(cofactor_strips.chunk(i, column_size)) }
    if is_done and wanted is :steps { return }
    remainders = pair_of(strips)
  }
}

fn Pair.degree(self) -> Int { max(@upper.degree(), @lower.degree()) }

simd fn push_strips(edit strips: List<Strip>, pair: Pair, count: Size) {
  strips.reserve_exact(count)
  for at in 0..8 * count by 8 {
    strips.push(Strip {
      upper: rows.load_padded(pair.upper.words(), at),
      lower: rows.load_padded(pair.lower.words(), at),
    })
  }
}

fn pair_of(strips: [Strip]) -> Pair {
  Pair {
    upper: side_of(strips, strip => strip.upper),
    lower: side_of(strips, strip => strip.lower),
  }
}

inline fn side_of(strips: [Strip], side: fn(Strip) -> rows.Row) -> Poly {
  used = (strips.find_last_where(strip => side(strip) != rows.zero()) else return Poly.zero()) + 1
  Poly.built(8 * used, (edit packed) => {
    for i in 0..used { rows.store(edit packed, 8 * i, side(strips[i])) }
  })
}
