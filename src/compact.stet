// Products modulo a polynomial whose remainders have at most nine words. These stay in registers,
// with a copy of the code for each `width` of a remainder, in words.

import cpu/simd512

import ./algebra { degree_of, value_of, word_at }
import ./barrett
import ./columns { Halves, Value, WordTables }
import ./modulus { Reduction }
import ./poly { Poly }
import ./rows { BitIndex, Row, Shift, sum }
import ./squares

pub type Compact {
  width: Width,
  // How many bits at the top of a remainder's words are always zero.
  padding: Shift,
  // The bits that a remainder can have, in its top word and in all of them.
  top_mask: u64,
  mask: Value,
  method: Method,
}
  claim if @method is :barrett(constants) {
    constants.tail.factor.size == @width and constants.reciprocal.factor.size == @width
  }
  claim @top_mask == u64.max_value() >> @padding.count
  claim every at in 0..16 {
    @mask[at / 8][at % 8] == mask_word(@width, @padding.count, at)
  }

pub spec fn Compact.degree(self) -> Int { 64 * @width - @padding.count }

spec fn mask_word(width: Int, padding: BitIndex, at: Int) -> u64 {
  if at >= width {
    0
  } else {
    u64.max_value() >> if at == width - 1 { padding } else { 0 }
  }
}

proof fn masked_degree(packed: [u64], width: Width, padding: BitIndex) {
  require every at in 0..packed.size { (packed[at] & ~mask_word(width, padding, at)) == 0 }
  claim degree_of(value_of(packed)) < 64 * width - padding

  degree = degree_of(value_of(packed))
  algebra.top_term(value_of(packed))
  prove degree < 0 or has_bit(packed[degree / 64], degree % 64)
  prove degree < 0 or has_bit(mask_word(width, padding, degree / 64), degree % 64)
}

type Width = Int where 1 <= it <= columns.max_width
type Method = fold(Taps) | barrett(Constants)

// The exponents between the leading one and 0. A trinomial has one, and two that cancel out.
type Taps = [Shift; 3]

// The tables for the modulus and its reciprocal, both without their leading terms.
type Constants { tail: Tables, reciprocal: Tables, reciprocal_top: u64 }

type Tables { of_word: List<WordTables>, factor: ProofOnly<List<u64>> }
  claim @of_word.size == @factor.size
  claim every j in 0..@factor.size {
    @of_word[j].is_for(word_at(@factor, j), word_at(@factor, j - 1))
  }

// Returns none if the modulus is too long, or has to be folded but doesn't have the usual shape.
pub fn Compact.of(modulus: Poly, reduction: Reduction) -> Compact? {
  claim if result is some(ring) { ring.degree() == modulus.degree() }

  degree = modulus.degree()
  width = try Width.of(degree.ceil_div(64))
  method: Method = match reduction {
    :fold => :fold(try taps_of(modulus))
    :barrett => :barrett(constants_of(modulus, width))
  }

  var mask = [rows.zero(); 2]
  padding = BitIndex.of(64 * width - degree) else panic("the width was rounded up")
  for at in 0..width {
    invariant every i in 0..16 {
      mask[i / 8][i % 8] == if i < at { mask_word(width, padding, i) } else { 0 }
    }

    mask[at / 8][at % 8] = u64.max_value() >> if at == width - 1 { padding } else { 0 }
  }

  Compact { width, padding: Shift(padding), top_mask: u64.max_value() >> padding, mask, method }
}

// Two folds are enough if the other terms are all in the lower half.
fn taps_of(modulus: Poly) -> Taps? {
  if modulus.weight() > 5 { return none }
  exponents = modulus.exponents()
  if exponents.size > 1 and 2 * exponents[1] > exponents[0] + 1 { return none }
  match exponents[..] {
    [_, a, 0] => [Shift(try BitIndex.of(a)), Shift(0), Shift(0)]
    [_, a, b, c, 0] => {
      [Shift(try BitIndex.of(a)), Shift(try BitIndex.of(b)), Shift(try BitIndex.of(c))]
    }
    else => none
  }
}

fn constants_of(modulus: Poly, width: Width) -> Constants {
  require not modulus.is_zero()

  tail = padded(modulus.low_bits(modulus.degree()))
  reciprocal = padded(barrett.reciprocal_tail_of(modulus, 64 * width))
  Constants {
    tail: tables_of(tail[..width]),
    reciprocal: tables_of(reciprocal[..width]),
    reciprocal_top: reciprocal[width - 1],
  }
}

simd fn tables_of(factor: [u64]) -> Tables {
  claim result.factor == factor

  Tables {
    of_word: List.filled_by(factor.size, at => columns.tables_at(factor, at)),
    factor: proof_only(factor),
  }
}

fn padded(poly: Poly) -> [u64; columns.max_width] {
  var all = [u64(0); columns.max_width]
  for at, word in poly.words() { all[at] = word }
  all
}

// Whether this is a remainder that fills `width` words, as nearly all do.
pub inline fn Compact.is_full(self, packed: [u64]) -> Bool {
  packed.size == @width and packed[packed.size - 1] <= @top_mask
}

// Whether this is a remainder, and all remainders fit in a word.
pub inline fn Compact.is_word(self, word: u64) -> Bool { @width == 1 and word <= @top_mask }

// Both factors have to be remainders.
pub fn Compact.multiply(self, a: Poly, b: Poly) -> Poly { @multiply_full(padded(a), padded(b)) }
pub fn Compact.square(self, a: Poly) -> Poly { @square_full(padded(a)) }

// These read `width` words of each factor.
pub inline fn Compact.multiply_full(self, a: [u64], b: [u64]) -> Poly { @calculate(a, b, :product) }
pub inline fn Compact.square_full(self, a: [u64]) -> Poly { @calculate(a, a, :square) }

type Operation = product | square

fn Compact.calculate(self, a: [u64], b: [u64], operation: Operation) -> Poly {
  require a.size >= @width, b.size >= @width
  claim result.degree() < @degree()

  match @width {
    1 => calculate_in<1>(self, a, b, operation)
    2 => calculate_in<2>(self, a, b, operation)
    3 => calculate_in<3>(self, a, b, operation)
    4 => calculate_in<4>(self, a, b, operation)
    5 => calculate_in<5>(self, a, b, operation)
    6 => calculate_in<6>(self, a, b, operation)
    7 => calculate_in<7>(self, a, b, operation)
    8 => calculate_in<8>(self, a, b, operation)
    else => calculate_in<9>(self, a, b, operation)
  }
}

simd fn calculate_in<width>(ring: Compact, a: [u64], b: [u64], operation: Operation) -> Poly {
  require a.size >= width, b.size >= width
  proved require ring.width == width
  claim result.degree() < ring.degree()

  simd512.enable()
  whole = match operation {
    :product => columns.multiply<width>(a, b)
    :square => square<width>(a)
  }

  remainder = reduce<width>(ring, whole)
  if width <= 4 {
    var short = [u64(0); 4]
    for at in 0..4 {
      if at < width { short[at] = remainder[0][at] }
    }

    proof masked_degree(short, width, ring.padding.count)
    return Poly.from_short(short)
  }

  packed = List.filled_by(width, at => remainder[at / 8][at % 8])
  proof masked_degree(packed, width, ring.padding.count)
  Poly.from_words(packed)
}

inline fn square<width>(a: [u64]) -> Halves {
  value = columns.load<width>(a)
  Halves { low: squared_from<width>(value, 0), high: squared_from<width>(value, width) }
}

// Spreads `width` half words, from this one on.
inline fn squared_from<width>(value: Value, first: Int) -> Value {
  columns.filled_by<width>(i => rows.filled_by(lane => {
    half = first + 8 * i + lane
    if 8 * i + lane < width {
      squares.spread(value[half / 16][half / 2 % 8] >> (32 * (half % 2)))
    } else {
      0
    }
  }))
}

inline fn reduce<width>(ring: Compact, whole: Halves) -> Value {
  proved require ring.width == width
  claim every at in 0..16 { (result[at / 8][at % 8] & ~ring.mask[at / 8][at % 8]) == 0 }

  excess = excess_of<width>(ring, whole.low, whole.high)
  change = match ring.method {
    :fold(taps) => folded<width>(ring, taps, excess)
    :barrett(constants) => by_barrett<width>(constants, excess)
  }

  columns.filled_by<width>(i => rows.masked(sum(whole.low[i], change[i]), ring.mask[i]))
}

// The quotient by x^degree.
inline fn excess_of<width>(ring: Compact, low: Value, high: Value) -> Value {
  top = rows.filled_by(_ => low[(width - 1) / 8][(width - 1) % 8])
  columns.filled_by<width>(i => {
    rows.shifted_up(
      high[i],
      rows.lanes_up(high[i], if i == 0 { top } else { high[0] }, 1),
      ring.padding,
    )
  })
}

// What `excess` times x^degree comes to. Bits from x^degree up are left for the caller to clear.
inline fn folded<width>(ring: Compact, taps: Taps, excess: Value) -> Value {
  var first = [times_tail(taps, excess[0], rows.zero()), rows.zero()]
  if width >= 8 { first[1] = times_tail(taps, excess[1], excess[0]) }

  // That overshoots by less than a word.
  overshoot = rows.shifted_up(only_word(first, width), only_word(first, width - 1), ring.padding)
  [sum(first[0], times_tail(taps, overshoot, rows.zero())), first[1]]
}

// A row that has just this word, in its lowest lane.
inline fn only_word(value: Value, at: Int) -> Row {
  rows.filled_by(lane => if lane == 0 { value[at / 8][at % 8] } else { 0 })
}

inline fn times_tail(taps: Taps, row: Row, previous: Row) -> Row {
  below = rows.lanes_up(row, previous, 1)
  var total = row
  for i in 0..3 { total = sum(total, rows.shifted_up(row, below, taps[i])) }
  total
}

inline fn by_barrett<width>(constants: Constants, excess: Value) -> Value {
  proved require constants.tail.factor.size == width, constants.reciprocal.factor.size == width

  reciprocal = constants.reciprocal.of_word[..width]
  tail = constants.tail.of_word[..width]
  more = columns.product<width>(
    excess,
    at => reciprocal[at],
    constants.reciprocal_top,
    constants.reciprocal.factor,
  ).high
  quotient = columns.filled_by<width>(i => sum(excess[i], more[i]))
  columns.product<width>(quotient, at => tail[at], 0, constants.tail.factor).low
}

// Fields of one word are the common ones in repair codes, and fold faster outside of vectors.
pub inline fn Compact.multiply_words(self, a: u64, b: u64) -> u64 {
  claim degree_of(result) < @degree() by { algebra.degree_of_word(result) }

  match @method {
    :fold(taps) if @padding.count >= 32 => fold_half_words(self, taps, a, b)
    :fold(taps) => fold_words(self, taps, a, b)
    :barrett(_) => @multiply_full([a], [b]).low_word()
  }
}

simd fn fold_half_words(ring: Compact, taps: Taps, a: u64, b: u64) -> u64 {
  require ring.padding.count >= 32
  claim result <= ring.top_mask

  simd512.enable()
  degree = 64 - ring.padding.count
  whole = columns.multiply_half_words(a, b)
  first = word_times_tail(taps, whole >> degree)
  (whole ^ first ^ word_times_tail(taps, first >> degree)) & ring.top_mask
}

simd fn fold_words(ring: Compact, taps: Taps, a: u64, b: u64) -> u64 {
  claim result <= ring.top_mask

  simd512.enable()
  (low, high) = columns.multiply_words(a <<% ring.padding.count, b)
  var quotient = high
  for i in 0..3 {
    quotient ^= (high >> 1) >> (taps[i].rest - ring.padding.count)
  }

  ((low >> ring.padding.count) ^ word_times_tail(taps, quotient)) & ring.top_mask
}

inline fn word_times_tail(taps: Taps, word: u64) -> u64 {
  word ^ (word <<% taps[0].count) ^ (word <<% taps[1].count) ^ (word <<% taps[2].count)
}
