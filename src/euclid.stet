// Greatest common divisors, by Euclid's algorithm.

part of poly

// The greatest common divisor of a and b, with cofactors such that gcd = first * a + second * b.
pub data Bezout { gcd: Poly, first: Poly, second: Poly }

pub spec fn Bezout.is_of(self, a: Int, b: Int) -> Bool {
  @gcd.value() == gcd_of(a, b)
    and algebra.is_made(@gcd.value(), @first.value(), @second.value(), a, b)
}

// The sizes at which greatest common divisors are proved. At the others, a step can go through a
// Fourier transform.
pub spec fn is_proved_gcd(a: Poly, b: Poly) -> Bool {
  max(a.degree(), b.degree()) < proved_sizes.gcd_bits
}

// The greatest common divisor. Everything divides zero, so the answer for p and zero is p.
pub fn Poly.gcd(self, other: Poly) -> Poly {
  claim if is_proved_gcd(self, other) { result.value() == gcd_of(@value(), other.value()) }

  if @only_word() is some(a) and other.only_word() is some(b) {
    return Poly.from_word(word_factoring.word_gcd(a, b))
  }

  var no_cofactors = List<Pair>()
  euclid(self, other, edit no_cofactors)
}

// The greatest common divisor, and how to make it from the two polynomials.
pub fn Poly.extended_gcd(self, other: Poly) -> Bezout {
  claim if is_proved_gcd(self, other) { result.is_of(@value(), other.value()) }
  tested claim result.first.times(self).plus(result.second.times(other)) == result.gcd
  tested claim result.gcd.is_zero() == (@is_zero() and other.is_zero())
  tested claim result.gcd.is_zero()
    or [self, other].all(poly => divide(poly, result.gcd).remainder.is_zero())

  if @only_word() is some(a) and other.only_word() is some(b) { return word_bezout(a, b) }

  var cofactors = identity()
  proof algebra.degree_of_word(1)
  gcd = euclid(self, other, edit cofactors)
  proof if is_proved_gcd(self, other) {
    end = progress_of(Pair { upper: gcd, lower: Poly.zero() }, cofactors)
    pairs.the_end(end, @value(), other.value())
    algebra.gcd_commutes(gcd.value(), 0)
  }

  Bezout { gcd, first: cofactors[0].upper, second: cofactors[1].upper }
}

// Two words take too few steps to be worth a round. Each array is a remainder and its cofactors.
fn word_bezout(a: u64, b: u64) -> Bezout {
  claim result.is_of(a, b)
  claim terminates

  var upper = [a, 1, 0], lower = [b, 0, 1]
  proof {
    algebra.times_one(a)
    algebra.times_one(b)
    algebra.times_zero(a)
    algebra.times_zero(b)
    algebra.degree_of_word(a)
    algebra.degree_of_word(b)
  }

  while lower[0] != 0 {
    // The gcd never changes, and each remainder's cofactors make it.
    invariant are_remainders(upper, lower, a, b)
    decreases lower[0].bit_width()

    while upper[0].bit_width() >= lower[0].bit_width() {
      decreases upper[0].bit_width()

      shift = upper[0].bit_width() - lower[0].bit_width()
      added = [lower[0] <<% shift, lower[1] <<% shift, lower[2] <<% shift]
      proof word_step(upper, lower, shift, added, a, b)
      for i in 0..3 { upper[i] ^= added[i] }
    }

    proof algebra.gcd_commutes(upper[0], lower[0])
    swap(edit upper, edit lower)
  }

  Bezout {
    gcd: Poly.from_word(upper[0]),
    first: Poly.from_word(upper[1]),
    second: Poly.from_word(upper[2]),
  }
}

// The `first` of `extended_gcd`, without the work of finding the `second`.
internal fn Poly.cofactor(self, other: Poly) -> Poly {
  var cofactors = [Pair { upper: Poly.one(), lower: Poly.zero() }]
  _ = euclid(self, other, edit cofactors)
  cofactors[0].upper
}

// Two successive remainders, or a column of cofactors, to which the same steps are applied.
type Pair { upper: Poly, lower: Poly }

// The columns of a matrix.
type Matrix = [Pair; 2]

fn identity() -> Matrix {
  [Pair { upper: Poly.one(), lower: Poly.zero() }, Pair { upper: Poly.zero(), lower: Poly.one() }]
}

fn Pair.exchange(edit self) { swap(edit @upper, edit @lower) }

// Returns the greatest common divisor, and leaves its cofactors in the upper half of each column.
fn euclid(take a: Poly, take b: Poly, edit cofactors: [Pair]) -> Poly {
  require cofactors.size <= 2
  spec start = progress_of(Pair { upper: old a, lower: old b }, old cofactors)
  claim if start.is_proved() {
    progress_of(Pair { upper: result, lower: Poly.zero() }, cofactors).follows(start)
  }

  var remainders = Pair { upper: a, lower: b }
  advance(edit remainders, edit cofactors, 0, min_leap)
  remainders.upper
}

// The distance of the shortest leap, which is found by rounds. Longer ones are this times a power
// of two, so that their products just fit the sizes that a transform is quickest at. Found by
// timing.
const min_leap = 2048 - 16

// Takes steps until the lower remainder's degree is less than `goal`.
fn advance(edit remainders: Pair, edit cofactors: [Pair], goal: Size, shortest: Size) {
  require shortest >= 1, cofactors.size <= 2
  spec start = progress_of(old remainders, old cofactors)
  spec is_proved = start.is_proved() and shortest == min_leap
  claim if is_proved {
    progress_of(remainders, cofactors).follows(start) and remainders.lower.degree() < goal
  }

  while remainders.lower.degree() >= goal {
    invariant if is_proved { progress_of(remainders, cofactors) == start }

    degree = remainders.degree()
    room = min(degree - goal, degree / 4) / shortest
    if room == 0 {
      return advance_by_rounds(edit remainders, edit cofactors, goal, :remainders)
    }

    target = degree - (shortest << (room.bit_width() - 1))
    if remainders.can_leap_to(target) {
      steps = leap(remainders, target, shortest)
      apply_to_remainders(steps, edit remainders)
      apply(steps, edit cofactors)
    } else {
      step_by_division(edit remainders, edit cofactors)
    }
  }
}

fn Pair.can_leap_to(self, goal: Int) -> Bool { goal <= @lower.degree() <= @upper.degree() }

// The steps that take the lower remainder's degree below `goal`, by the half-GCD algorithm. They
// depend on only twice as many of the top bits as the distance, so each half of them is found from
// half of those.
fn leap(remainders: Pair, goal: Size, shortest: Size) -> Matrix {
  require goal <= remainders.upper.degree()

  distance = remainders.upper.degree() - goal
  cut = max(0, goal - distance)
  top_goal = goal - cut
  var top = Pair {
    upper: remainders.upper.shifted_down(cut),
    lower: remainders.lower.shifted_down(cut),
  }

  var steps = identity()
  if distance <= shortest + shortest / 2 {
    advance_by_rounds(edit top, edit steps, top_goal, :steps)
    return steps
  }

  halfway = top_goal + distance - distance / 2
  if top.can_leap_to(halfway) {
    // allow(may-not-terminate): this goes half the distance.
    steps = leap(top, halfway, shortest)
    apply_to_remainders(steps, edit top)
  }

  // Only a long quotient leaves this far to go.
  if top.can_leap_to(top_goal) and 4 * (top.upper.degree() - top_goal) > 3 * distance {
    step_by_division(edit top, edit steps)
  }

  // allow(may-not-terminate): this goes at most three quarters of the distance.
  if top.can_leap_to(top_goal) { apply(leap(top, top_goal, shortest), edit steps) }
  steps
}

// The upper remainder's degree falls by as much as the last multiplier's degree.
fn apply_to_remainders(steps: Matrix, edit remainders: Pair) {
  bits = remainders.upper.degree() - steps[1].lower.degree() + 1
  var columns = [replace(edit remainders, Pair { upper: Poly.zero(), lower: Poly.zero() })]
  transform(steps, edit columns, bits)
  swap(edit remainders, edit columns[0])
}

fn apply(steps: Matrix, edit columns: [Pair]) {
  if columns.is_empty() { return }
  transform(steps, edit columns, degree_in(columns) + max(steps[0].degree(), steps[1].degree()) + 1)
}

// Multiplies each pair by the matrix, given that no result has more than this many bits. The
// products themselves may be longer, if their top bits cancel.
fn transform(matrix: Matrix, edit columns: [Pair], bits: Size) {
  longest = max(bits, degree_in(columns) + 1)
  if longest > 64 * spectrum.max_size or matrix[1].lower.degree() < min_transform_degree {
    for edit pair in columns {
      pair = Pair {
        upper: matrix[0].upper.times(pair.upper).plus(matrix[1].upper.times(pair.lower)),
        lower: matrix[0].lower.times(pair.upper).plus(matrix[1].lower.times(pair.lower)),
      }
    }

    return
  }

  size = bits.ceil_div(64)
  steps = matrix.map(column => column.spectra(size))
  for edit pair in columns {
    Spectra { upper, lower } = pair.spectra(size)
    pair = Pair {
      upper: poly_of(upper.times(steps[0].upper).plus(lower.times(steps[1].upper))),
      lower: poly_of(upper.times(steps[0].lower).plus(lower.times(steps[1].lower))),
    }
  }
}

// Shorter multipliers are quicker to apply by window tables alone. Found by timing.
const min_transform_degree = 512

data Spectra { upper: Spectrum, lower: Spectrum }

fn Pair.spectra(self, size: Size) -> Spectra {
  Spectra { upper: Spectrum(@upper.words(), size), lower: Spectrum(@lower.words(), size) }
}

fn poly_of(take sum: Spectrum) -> Poly { Poly.from_words(sum.into_words()) }

// Takes one step, however long its quotient is.
fn step_by_division(edit remainders: Pair, edit cofactors: [Pair]) {
  require not remainders.lower.is_zero()
  spec start = progress_of(old remainders, old cofactors)
  claim if start.is_proved() { progress_of(remainders, cofactors).follows(start) }

  Division { quotient, remainder } = divide(remainders.upper, remainders.lower)
  spec step = pairs.step_by(quotient.value())
  proof if start.is_proved() {
    pairs.division_follows(start, quotient.value(), remainder.value())
  }

  remainders.upper = remainder
  remainders.exchange()
  for i, edit column in cofactors {
    invariant every later in i..cofactors.size { cofactors[later] == (old cofactors)[later] }
    invariant every done in 0..min(i, 2) {
      not start.is_proved() or cofactors[done].two() == step.of((old cofactors)[done].two())
    }

    proof pairs.one_step(quotient.value(), column.two())
    column.upper.add_shifted(quotient.times(column.lower), 0)
    column.exchange()
  }

  proof pairs.degree_after(step, Two { upper: 0, lower: 0 })
}

// Takes steps until the lower remainder's degree is less than `goal`, in quadratic time.
fn advance_by_rounds(edit remainders: Pair, edit cofactors: [Pair], goal: Size, wanted: Wanted) {
  require cofactors.size <= 2
  spec start = progress_of(old remainders, old cofactors)
  claim if start.is_proved() and wanted is :remainders {
    progress_of(remainders, cofactors).follows(start) and remainders.lower.degree() < goal
  }

  while remainders.lower.degree() >= goal {
    // Either kind of step keeps the gcd, and how the cofactors relate to the remainders.
    invariant if start.is_proved() and wanted is :remainders {
      progress_of(remainders, cofactors).follows(start)
    }

    if 0 <= remainders.upper.degree() - remainders.lower.degree() <= rounds.max_reach {
      is_done = run_rounds(edit remainders, edit cofactors, goal, wanted)
      if is_done and wanted is :steps { return }
    } else {
      step_by_division(edit remainders, edit cofactors)
    }
  }
}

// Goes as far as rounds can, and returns whether that's the goal. If it is, and only the steps are
// wanted, the remainders are left as they were.
fn run_rounds(edit remainders: Pair, edit cofactors: [Pair], goal: Size, wanted: Wanted) -> Bool {
  require cofactors.size <= 2, goal <= remainders.lower.degree() <= remainders.upper.degree()
  spec start = progress_of(old remainders, old cofactors)
  claim if wanted is :remainders { progress_of(remainders, cofactors).follows(start) }

  degree = remainders.upper.degree()
  cofactor_bits = degree_in(cofactors) + 1
  column_size = (cofactor_bits + degree - goal).ceil_div(512)
  var strips = List<Strip>(), cofactor_strips = List<Strip>()
  push_strips(edit strips, remainders, degree / 512 + 1)
  if cofactors.size > 0 { push_strips(edit cofactor_strips, cofactors[0], column_size) }
  if cofactors.size > 1 { push_strips(edit cofactor_strips, cofactors[1], column_size) }

  degrees = rounds.Degrees { upper: degree, goal }
  is_done = rounds.advance(
    edit strips,
    degrees,
    wanted,
    edit cofactor_strips,
    cofactors.size,
    cofactor_bits,
  )
  if cofactors.size > 0 { cofactors[0] = pair_of(cofactor_strips[..column_size]) }
  if cofactors.size > 1 { cofactors[1] = pair_of(cofactor_strips[column_size..]) }
  if not is_done or wanted is :remainders { remainders = pair_of(strips) }
  is_done
}

// The highest degree in any of the pairs.
fn degree_in(columns: [Pair]) -> Int {
  claim -1 <= result < 1 << 54, every column in columns { column.degree() <= result }

  var highest = -1
  for column in columns { highest = max(highest, column.degree()) }
  highest
}

fn Pair.degree(self) -> Int {
  claim result == @two().degree()

  max(@upper.degree(), @lower.degree())
}

simd fn push_strips(edit strips: List<Strip>, pair: Pair, count: Size) {
  proved require pair.degree() < 512 * count
  spec start = (old strips).size
  claim strips.size == start + count, strips[..start] == old strips
  claim rounds.two_of(strips[start..]) == pair.two() by { strips_hold(strips[start..], pair) }

  strips.reserve_exact(count)
  for i in 0..count {
    strips.push(Strip {
      upper: rows.load_padded(pair.upper.words(), 8 * i),
      lower: rows.load_padded(pair.lower.words(), 8 * i),
    })
  }
}

fn pair_of(strips: [Strip]) -> Pair {
  claim result.two() == rounds.two_of(strips)

  Pair { upper: side_of(strips, :upper), lower: side_of(strips, :lower) }
}

inline fn side_of(strips: [Strip], side: rounds.Side) -> Poly {
  spec all = if side is :upper { rounds.uppers(strips) } else { rounds.lowers(strips) }
  claim result.value() == value_of(all)

  var used = strips.size
  while used > 0 and strips[used - 1].row(side) == rows.zero() {
    invariant 0 <= used <= strips.size, every at in 8 * used..all.size { all[at] == 0 }
    decreases used

    used -= 1
  }

  Poly.built(8 * used, (edit packed) => {
    for i in 0..used {
      invariant every at in 0..8 * i { packed[at] == all[at] }

      rows.store(edit packed, 8 * i, strips[i].row(side))
    }

    proof algebra.same_words(packed, all)
  })
}
