// Products modulo a polynomial whose remainders have at most nine words. These stay in registers,
// with a copy of the code for each `width` of a remainder, in words.
//
// A function with a `proved require` is `internal`. If it were `pub`, each caller's release would
// have to prove it again, with all that it rests on.

part proofs/reducing

import cpu/simd512

import ./algebra {
  compare, degree_of, low_part, plus, remainder_of, shift_down, shift_up, times, value_of, word_at,
}
import ./barrett
import ./columns { Halves, Value, WordTables, flat, number }
import ./fold { Folder }
import ./modulus { Reduction }
import ./poly { Poly }
import ./proofs/bytewise { pair }
import ./rows { BitIndex, Row, Shift, sum }
import ./squares

pub type Compact {
  width: Width,
  // How many bits at the top of a remainder's words are always zero.
  padding: Shift,
  // The bits that a remainder can have, in its top word and in all of them.
  top_mask: u64,
  mask: Value,
  method: Method,
  modulus: ProofOnly<Poly>,
}
  claim @top_mask == u64.max_value() >> @padding.count
  claim every at in 0..16 {
    @mask[at / 8][at % 8] == mask_word(@width, @padding.count, at)
  }
  claim degree_of(@value()) == @degree(), @method.is_for(@value(), @width)

pub spec fn Compact.value(self) -> Int { @modulus.value() }
pub spec fn Compact.degree(self) -> Int { 64 * @width - @padding.count }

// Whether both are remainders, as the factors have to be.
pub spec fn Compact.takes(self, a: Int, b: Int) -> Bool {
  degree_of(a) < @degree() and degree_of(b) < @degree()
}

pub spec fn Compact.product_of(self, a: Int, b: Int) -> Int { remainder_of(times(a, b), @value()) }

type Width = Int where 1 <= it <= columns.max_width

// The reduction `:fold` has two methods here. Most standard moduli are folded by their `Taps`,
// which is the quickest, and the rest are folded in passes.
type Method = taps(Taps) | passes(Folder) | barrett(Constants)

// The exponents between the leading one and 0. A trinomial has one, and two that cancel out.
type Taps = [Shift; 3]

// The tables for the modulus and its reciprocal, both without their leading terms.
type Constants { tail: Tables, reciprocal: Tables, reciprocal_top: u64 }

type Tables { of_word: List<WordTables>, factor: ProofOnly<List<u64>> }
  claim @of_word.size == @factor.size
  claim every j in 0..@factor.size {
    @of_word[j].is_for(word_at(@factor, j), word_at(@factor, j - 1))
  }

// Returns none if the modulus is one, or is too long.
pub fn Compact.of(modulus: Poly, reduction: Reduction) -> Compact? {
  claim if result is some(ring) { ring.value() == modulus.value() }

  degree = modulus.degree()
  width = try Width.of(degree.ceil_div(64))
  method: Method = match reduction {
    :fold => if taps_of(modulus) is some(taps) { :taps(taps) } else { :passes(Folder(modulus)) }
    :barrett => :barrett(constants_of(modulus, width))
  }

  var mask = [rows.zero(); 2]
  padding = BitIndex.of(64 * width - degree) else panic("the width was rounded up")
  for at in 0..width {
    invariant every i in 0..16 {
      mask[i / 8][i % 8] == if i < at { mask_word(width, padding, i) } else { 0 }
    }

    mask[at / 8][at % 8] = u64.max_value() >> if at == width - 1 { padding } else { 0 }
  }

  Compact {
    width,
    padding: Shift(padding),
    top_mask: u64.max_value() >> padding,
    mask,
    method,
    modulus: proof_only(modulus),
  }
}

// Whether folding suits a modulus better than Barrett's method does, or none if `Compact.of` would
// return none. A field gets the same method on every processor.
pub fn is_worth_folding(modulus: Poly) -> Bool? {
  width = try Width.of(modulus.degree().ceil_div(64))
  if taps_of(modulus) is not none { return true }
  if modulus.weight() > shift_budget(width) { return false }

  // Each row is shifted separately. A pass waits for the one before, for about five shifts' time.
  folder = Folder(modulus)
  width.ceil_div(8) * folder.shift_count() + 5 * folder.pass_count() <= shift_budget(width)
}

// At this many shifts, folding takes up to a quarter longer than Barrett's method with AVX-512.
// It's allowed that, since without AVX-512 it's still the quicker of the two. Found by timing.
table shift_budget(width: Width) -> Int {
  1 => 42
  2 => 16
  3 => 24
  4 => 32
  5 => 44
  6 => 52
  7 => 66
  8 => 80
  9 => 112
}

// Two folds are enough if the other terms are all in the lower half.
fn taps_of(modulus: Poly) -> Taps? {
  claim if result is some(taps) {
    modulus.value() == plus(shift_up(1, modulus.degree()), tail_of(taps))
      and are_low(taps, modulus.degree())
  }

  if modulus.weight() > 5 { return none }
  exponents = modulus.exponents()
  if exponents.size > 1 and 2 * exponents[1] > exponents[0] + 1 { return none }
  taps: Taps = match exponents[..] {
    [_, a, 0] => [Shift(try BitIndex.of(a)), Shift(0), Shift(0)]
    [_, a, b, c, 0] => {
      [Shift(try BitIndex.of(a)), Shift(try BitIndex.of(b)), Shift(try BitIndex.of(c))]
    }
    else => return none
  }

  proof taps_are_terms(exponents, taps)
  taps
}

fn constants_of(modulus: Poly, width: Width) -> Constants {
  require not modulus.is_zero(), modulus.degree() <= 64 * width
  claim result.is_for(modulus.value(), width)

  tail = padded(modulus.low_bits(modulus.degree()), width)
  reciprocal = padded(barrett.reciprocal_tail_of(modulus, 64 * width), width)
  Constants {
    tail: tables_of(tail[..width]),
    reciprocal: tables_of(reciprocal[..width]),
    reciprocal_top: reciprocal[width - 1],
  }
}

simd fn tables_of(factor: [u64]) -> Tables {
  claim result.factor == factor

  Tables {
    of_word: List.filled_by(factor.size, at => columns.tables_at(factor, at)),
    factor: proof_only(factor),
  }
}

fn padded(poly: Poly, width: Width) -> [u64; columns.max_width] {
  proved require poly.degree() < 64 * width
  claim value_of(result[..width]) == poly.value() by {
    algebra.same_words(result[..width], poly.words())
  }

  rows.array_of(at => poly.words().get(at) else 0)
}

pub fn Compact.has_taps(self) -> Bool { @method is :taps(_) }

// Whether this is a remainder that fills `width` words, as nearly all do.
pub inline fn Compact.is_full(self, packed: [u64]) -> Bool {
  claim if result { degree_of(value_of(packed)) < @degree() } by {
    if result { top_word_fits(packed, @padding.count) }
  }

  packed.size == @width and packed[packed.size - 1] <= @top_mask
}

// Whether these are remainders, and all remainders fit in a word.
pub inline fn Compact.are_words(self, a: u64, b: u64) -> Bool {
  claim if result { @degree() <= 64 and @takes(a, b) } by {
    algebra.degree_of_word(a)
    algebra.degree_of_word(b)
  }

  @width == 1 and (a | b) <= @top_mask
}

internal fn Compact.multiply(self, a: Poly, b: Poly) -> Poly {
  proved require @takes(a.value(), b.value())
  claim result.value() == @product_of(a.value(), b.value())

  @calculate(padded(a, @width), padded(b, @width), :product)
}

internal fn Compact.square(self, a: Poly) -> Poly {
  proved require @takes(a.value(), a.value())
  claim result.value() == @product_of(a.value(), a.value())

  all = padded(a, @width)
  @calculate(all, all, :square)
}

// The same, for remainders that have `width` words.
internal inline fn Compact.multiply_full(self, a: [u64], b: [u64]) -> Poly {
  require a.size == @width, b.size == @width
  proved require @takes(value_of(a), value_of(b))
  claim result.value() == @product_of(value_of(a), value_of(b))

  @calculate(a, b, :product)
}

internal inline fn Compact.square_full(self, a: [u64]) -> Poly {
  require a.size == @width
  proved require @takes(value_of(a), value_of(a))
  claim result.value() == @product_of(value_of(a), value_of(a))

  @calculate(a, a, :square)
}

type Operation = product | square

fn Compact.calculate(self, a: [u64], b: [u64], operation: Operation) -> Poly {
  require a.size >= @width, b.size >= @width
  proved require @takes(value_of(a[..@width]), value_of(b[..@width])),
    operation is :product or a == b
  claim result.value() == @product_of(value_of(a[..@width]), value_of(b[..@width]))

  match @width {
    1 => calculate_in<1>(self, a, b, operation)
    2 => calculate_in<2>(self, a, b, operation)
    3 => calculate_in<3>(self, a, b, operation)
    4 => calculate_in<4>(self, a, b, operation)
    5 => calculate_in<5>(self, a, b, operation)
    6 => calculate_in<6>(self, a, b, operation)
    7 => calculate_in<7>(self, a, b, operation)
    8 => calculate_in<8>(self, a, b, operation)
    else => calculate_in<9>(self, a, b, operation)
  }
}

simd fn calculate_in<width>(ring: Compact, a: [u64], b: [u64], operation: Operation) -> Poly {
  require a.size >= width, b.size >= width
  spec left = value_of(a[..width])
  spec right = value_of(b[..width])
  proved require ring.width == width, ring.takes(left, right), operation is :product or a == b
  claim result.value() == ring.product_of(left, right)

  simd512.enable()
  whole = match operation {
    :product if width == 8 => columns.multiply_rows(a, b)
    :product => columns.multiply<width>(a, b)
    :square => square<width>(a)
  }

  proof algebra.degree_of_times(left, right)
  remainder = reduce<width>(ring, whole, proof_only(Exactly { value: times(left, right) }))
  proof algebra.division_is_right(times(left, right), ring.value())
  poly_of<width>(remainder)
}

// A number of any size, for proofs.
spec data Exactly { value: Int }

inline fn poly_of<width>(value: Value) -> Poly {
  proved require degree_of(number(value)) < 64 * width
  claim result.value() == number(value)

  proof algebra.zero_words_from(flat(value), width)
  if width <= 4 {
    var short = [u64(0); 4]
    for at in 0..4 {
      if at < width { short[at] = value[0][at] }
    }

    proof algebra.same_words(short, flat(value))
    return Poly.from_short(short)
  }

  packed = List.filled_by(width, at => value[at / 8][at % 8])
  proof algebra.same_words(packed, flat(value))
  Poly.from_words(packed)
}

inline fn square<width>(a: [u64]) -> Halves {
  require a.size >= width
  claim result.holds(times(value_of(a[..width]), value_of(a[..width])), width)

  value = columns.load<width>(a)
  found = Halves { low: squared_from<width>(value, 0), high: squared_from<width>(value, width) }
  proof {
    all = flat(found.low)[..width] + flat(found.high)[..width]
    prove every at in 0..2 * width { all[at] == squares.spread_half(a[..width], at) } by {
      prove all[at] == squares.spread_half(flat(value), at)
    }

    squares.spreading_squares(a[..width], all)
    columns.halves_of_words(found, all, width)
  }

  found
}

// Spreads `width` half words, from this one on.
inline fn squared_from<width>(value: Value, first: Int) -> Value {
  proved require 0 <= first <= width
  claim every at in 0..16 {
    result[at / 8][at % 8]
      == if at < width { squares.spread_half(flat(value), first + at) } else { 0 }
  }

  columns.filled_by<width>(i => rows.filled_by(lane => {
    half = first + 8 * i + lane
    if 8 * i + lane < width {
      squares.spread(value[half / 16][half / 2 % 8] >> (32 * (half % 2)))
    } else {
      0
    }
  }))
}

inline fn reduce<width>(ring: Compact, halves: Halves, whole: ProofOnly<Exactly>) -> Value {
  proved require ring.width == width, whole.value >= 0, halves.holds(whole.value, width)
  proved require degree_of(whole.value) <= 2 * ring.degree() - 2
  claim number(result) == remainder_of(whole.value, ring.value())

  excess = excess_of<width>(ring, halves.low, halves.high)
  proof excess_is_top(halves.low, halves.high, whole.value, width, ring.padding.count, excess)
  change = match ring.method {
    :taps(taps) => by_taps<width>(ring, taps, excess, whole)
    :passes(folder) => in_passes<width>(ring, folder, excess, whole)
    :barrett(constants) => by_barrett<width>(ring, constants, excess, whole)
  }

  found = columns.filled_by<width>(i => rows.masked(sum(halves.low[i], change[i]), ring.mask[i]))
  proof masked_sum(ring, whole.value, halves.low, change, found)
  found
}

// The quotient by x^degree.
inline fn excess_of<width>(ring: Compact, low: Value, high: Value) -> Value {
  claim every at in 0..16 {
    below = if at == 0 { flat(low)[width - 1] } else { flat(high)[at - 1] }
    flat(result)[at]
      == if at < words_in_use(width) {
        bytewise.joined(flat(high)[at], below, ring.padding.count)
      } else {
        0
      }
  }

  top = rows.copies_of(low[(width - 1) / 8][(width - 1) % 8])
  columns.filled_by<width>(i => {
    rows.shifted_up(
      high[i],
      rows.lanes_up(high[i], if i == 0 { top } else { high[0] }, 1),
      ring.padding,
    )
  })
}

// What `excess` times x^degree comes to. Bits from x^degree up are left for the caller to clear.
inline fn by_taps<width>(
  ring: Compact,
  taps: Taps,
  excess: Value,
  whole: ProofOnly<Exactly>,
) -> Value {
  proved require ring.width == width, ring.method == :taps(taps)
  proved require whole.value >= 0,
    degree_of(whole.value) <= 2 * ring.degree() - 2,
    number(excess) == shift_down(whole.value, ring.degree())
  claim remainder_of(whole.value, ring.value())
    == low_part(plus(whole.value, number(result)), ring.degree())

  var first = [times_tail(taps, excess[0], rows.zero(), proof_only(flat(excess)), 0), rows.zero()]
  if width >= 8 {
    first[1] = times_tail(taps, excess[1], excess[0], proof_only(flat(excess)), 8)
  }

  // That overshoots by less than a word.
  overshoot = rows.shifted_up(only_word(first, width), only_word(first, width - 1), ring.padding)
  second = times_tail(taps, overshoot, rows.zero(), proof_only(overshoot), 0)
  change = [sum(first[0], second), first[1]]
  proof folds_in_words(ring, taps, whole.value, excess, first, overshoot, second, change)
  change
}

// A row that has just this word, in its lowest lane.
inline fn only_word(value: Value, at: Int) -> Row {
  proved require 0 <= at < 16
  claim every lane in 0..8 {
    result[lane] == if lane == 0 { flat(value)[at] } else { 0 }
  }

  rows.filled_by(lane => if lane == 0 { value[at / 8][at % 8] } else { 0 })
}

// `row` has the words of `packed` from `at` on.
inline fn times_tail(
  taps: Taps,
  row: Row,
  previous: Row,
  packed: ProofOnly<List<u64>>,
  at: Int,
) -> Row {
  proved require previous[7] == word_at(packed, at - 1),
    every lane in 0..8 { row[lane] == word_at(packed, at + lane) }
  claim every lane in 0..8 { result[lane] == tail_word(packed, at + lane, taps) }

  below = rows.lanes_up(row, previous, 1)
  var total = row
  for i in 0..3 { total = sum(total, rows.shifted_up(row, below, taps[i])) }
  total
}

inline fn in_passes<width>(
  ring: Compact,
  folder: Folder,
  excess: Value,
  whole: ProofOnly<Exactly>,
) -> Value {
  proved require ring.width == width, folder.value() == ring.value()
  proved require whole.value >= 0,
    degree_of(whole.value) <= 2 * ring.degree() - 2,
    number(excess) == shift_down(whole.value, ring.degree())
  claim remainder_of(whole.value, ring.value())
      == low_part(plus(whole.value, number(result)), ring.degree()) by {
    remainder_in_parts(whole.value, ring.value(), number(result))
  }

  proof algebra.degree_of_shift_down(whole.value, ring.degree())
  folder.fold_value<width>(excess)
}

inline fn by_barrett<width>(
  ring: Compact,
  constants: Constants,
  excess: Value,
  whole: ProofOnly<Exactly>,
) -> Value {
  proved require ring.width == width, constants.is_for(ring.value(), width)
  proved require whole.value >= 0,
    degree_of(whole.value) <= 2 * ring.degree() - 2,
    number(excess) == shift_down(whole.value, ring.degree())
  claim remainder_of(whole.value, ring.value())
    == low_part(plus(whole.value, number(result)), ring.degree())

  reciprocal = constants.reciprocal.of_word[..width]
  tail = constants.tail.of_word[..width]
  proof {
    barretts_quotient(whole.value, ring.value(), value_of(constants.reciprocal.factor), 64 * width)
  }

  more = columns.product<width>(
    excess,
    at => reciprocal[at],
    constants.reciprocal_top,
    constants.reciprocal.factor,
  ).high
  quotient = added<width>(more, excess)
  columns.product<width>(quotient, at => tail[at], 0, constants.tail.factor).low
}

inline fn added<width>(a: Value, b: Value) -> Value {
  proved require degree_of(number(b)) < 64 * width,
    degree_of(plus(number(a), number(b))) < 64 * width
  claim number(result) == plus(number(a), number(b))

  found = columns.filled_by<width>(i => sum(a[i], b[i]))
  proof {
    algebra.degree_of_plus(number(a), number(b))
    algebra.zero_words_from(flat(a), width)
    algebra.zero_words_from(flat(b), width)
    algebra.sum_of_words(flat(a), flat(b), flat(found))
  }

  found
}

// Fields of one word are the common ones in repair codes, and fold faster outside of vectors.
internal inline fn Compact.multiply_words(self, a: u64, b: u64) -> u64 {
  proved require @degree() <= 64, @takes(a, b)
  claim result == @product_of(a, b)

  proof algebra.division_is_right(times(a, b), @value())

  match @method {
    :taps(taps) if @padding.count >= 32 => half_words_by_taps(self, taps, a, b)
    :taps(taps) => words_by_taps(self, taps, a, b)
    :passes(folder) => words_in_passes(self, folder, a, b)
    :barrett(constants) => words_by_barrett(self, constants, a, b)
  }
}

simd fn half_words_by_taps(ring: Compact, taps: Taps, a: u64, b: u64) -> u64 {
  require ring.padding.count >= 32
  proved require ring.width == 1, ring.method == :taps(taps), ring.takes(a, b)
  claim result == ring.product_of(a, b)

  simd512.enable()
  degree = 64 - ring.padding.count
  (whole, high) = columns.multiply_words(a, b)
  first = word_times_tail(taps, whole >> degree)
  second = word_times_tail(taps, first >> degree)
  proof {
    algebra.degree_of_word(a)
    algebra.degree_of_word(b)
    algebra.degree_of_times(a, b)
    columns.words_of_pair(whole, high)
    algebra.degree_of_low_part(times(a, b), 64)
    half_words_fold(ring, taps, whole, first, second)
  }

  (whole ^ first ^ second) & ring.top_mask
}

simd fn words_by_taps(ring: Compact, taps: Taps, a: u64, b: u64) -> u64 {
  proved require ring.width == 1, ring.method == :taps(taps), ring.takes(a, b)
  claim result == ring.product_of(a, b)

  simd512.enable()
  (low, high) = columns.multiply_words(a <<% ring.padding.count, b)
  var quotient = high
  for i in 0..3 {
    quotient ^= (high >> 1) >> (taps[i].rest - ring.padding.count)
  }

  change = word_times_tail(taps, quotient)
  proof {
    algebra.shifts_of_word(a, ring.padding.count)
    algebra.shifted_times(a, ring.padding.count, b)
    algebra.degree_of_times(a, b)
    words_fold(ring, taps, times(a, b), low, high, quotient, change)
  }

  ((low >> ring.padding.count) ^ change) & ring.top_mask
}

inline fn word_times_tail(taps: Taps, word: u64) -> u64 {
  claim result == low_part(times(word, tail_of(taps)), 64) by {
    tail_words([word], taps, 1, [result])
  }

  word ^ (word <<% taps[0].count) ^ (word <<% taps[1].count) ^ (word <<% taps[2].count)
}

simd fn words_in_passes(ring: Compact, folder: Folder, a: u64, b: u64) -> u64 {
  proved require ring.width == 1, folder.value() == ring.value(), ring.takes(a, b)
  claim result == ring.product_of(a, b)

  simd512.enable()
  (low, excess) = columns.multiply_words(a <<% ring.padding.count, b)
  proof padded_product(ring, a, b, low, excess)
  change = folder.fold_word(excess)
  proof {
    remainder_in_parts(times(a, b), ring.value(), change)
    masked_word_sum(ring, times(a, b), low >> ring.padding.count, change)
  }

  ((low >> ring.padding.count) ^ change) & ring.top_mask
}

simd fn words_by_barrett(ring: Compact, constants: Constants, a: u64, b: u64) -> u64 {
  proved require ring.width == 1, constants.is_for(ring.value(), 1), ring.takes(a, b)
  claim result == ring.product_of(a, b)

  simd512.enable()
  spec (reciprocal, tail) = (constants.reciprocal.factor[0], constants.tail.factor[0])
  padded_a = rows.copies_of(a <<% ring.padding.count)
  (low, excess) = columns.word_product(padded_a, columns.tables_at([b], 0), b, proof_only(b))
  (dropped, more) = columns.word_product(
    excess,
    constants.reciprocal.of_word[0],
    constants.reciprocal_top,
    proof_only(reciprocal),
  )
  (change, _) =
    columns.word_product(sum(more, excess), constants.tail.of_word[0], 0, proof_only(tail))
  proof {
    padded_product(ring, a, b, low[0], excess[0])
    words_divide(ring, constants, times(a, b), excess[0], dropped[0], more[0], change[0])
    masked_word_sum(ring, times(a, b), low[0] >> ring.padding.count, change[0])
  }

  ((low[0] >> ring.padding.count) ^ change[0]) & ring.top_mask
}
