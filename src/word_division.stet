// Division by a polynomial of degree 1 to 64, a word of the quotient at a time.
//
// Each word's step needs the remainder from the one before. So the dividend is cut into eight
// stretches, one for each lane. A first pass finds each stretch's own remainder, and those give the
// remainder that each stretch starts from in the second.

must only panic explicitly

part proofs/lanes

import cpu/simd512

import ./algebra {
  compare, degree_of, low_part, plus, quotient_of, remainder_of, shift_down, shift_up, times,
  value_of, word_at,
}
import ./poly { Poly }
import ./product
import ./proofs/bytewise { pair }
import ./rows { BitIndex, Row, sum }

// A linear map on words, as a window table for each four bits.
type WordMap = [[Row; 2]; 16]

// The maps divide a word times x^degree. Remainders are kept shifted up to the top of their words,
// and so is `tail`, which is the divisor without its leading term.
type Divisor { padding: BitIndex, quotients: WordMap, remainders: WordMap, tail: u64 }
  claim are_maps(@quotients, @remainders, @tail, 64), @tail == (@tail >> @padding) <<% @padding

// Fills `quotient`, and returns the remainder.
pub fn divide(dividend: [u64], whole: Poly, edit quotient: [u64]) -> u64 {
  require quotient.size == dividend.size, 1 <= whole.degree() <= 64
  claim algebra.is_division(value_of(dividend), whole.value(), value_of(quotient), result)

  divisor = Divisor(whole.low_word(), 64 - whole.degree())
  stretch = dividend.size / 64 * 8
  var remainder = divisor.divide_in_turn(dividend, 8 * stretch, edit quotient)
  if stretch > 0 {
    starts = divisor.starts_of(dividend, stretch, edit remainder)
    divisor.divide_stretches(dividend, stretch, starts, edit quotient)
  }

  proof {
    divisor.words_make_quotient(dividend, quotient, 0)
    algebra.all_words(dividend, dividend.size)
    divisor.without_padding(value_of(dividend), remainder)
    padded_tail(whole.value(), whole.low_word(), divisor.padding)
    algebra.division_is_right(value_of(dividend), whole.value())
  }

  remainder >> divisor.padding
}

// The remainder that each stretch starts from. `remainder` goes on through all of them.
inline fn Divisor.starts_of(self, dividend: [u64], stretch: Size, edit remainder: u64) -> Row {
  spec end = dividend.size
  proved require stretch % 8 == 0,
    8 * stretch <= end,
    remainder == @rest(between(dividend, 8 * stretch, end))
  claim every lane in 0..8 {
    result[lane] == @rest(between(dividend, lane * stretch + stretch, end))
  }

  claim remainder == @rest(between(dividend, 0, end))

  own = @own_remainders(dividend, stretch)
  scale = @power_of_x(64 * stretch)
  var starts = rows.zero()
  for lane in reverse 0..8 {
    invariant remainder == @rest(between(dividend, lane * stretch, end))

    starts[lane] = remainder
    spec above = lane * stretch + stretch
    scaled = @times(
      remainder,
      scale,
      proof_only(Factors { a: between(dividend, above, end), b: shift_up(1, 64 * stretch) }),
    )
    proof @rests_join(dividend, lane * stretch, above, end, scaled, own[lane])
    remainder = scaled ^ own[lane]
  }

  starts
}

// `low_word` is the divisor's.
simd fn Divisor.new(low_word: u64, padding: BitIndex) -> Divisor {
  claim result.padding == padding, result.tail == low_word <<% padding

  tail = low_word <<% padding
  var quotients = [[rows.zero(); 2]; 16], remainders = [[rows.zero(); 2]; 16]
  var quotient: u64 = 1, remainder = tail
  for bit in 0..64 {
    invariant bit == 64 or is_split(u64(1) <<% bit, quotient, remainder, tail)

    spec (old_quotients, old_remainders) = (quotients, remainders)
    add_bit(edit quotients, bit, quotient)
    add_bit(edit remainders, bit, remainder)
    proof {
      one_more_bit(
        old_quotients, old_remainders, bit, quotient, remainder, quotients, remainders, tail,
      )
      if bit < 63 { next_split(bit, quotient, remainder, tail) }
    }

    top = remainder >> 63
    quotient = (quotient <<% 1) | top
    remainder = (remainder <<% 1) ^ (top * tail)
  }

  Divisor { padding, quotients, remainders, tail }
}

// Adds `added` to the entries whose windows have this bit of a word.
inline fn add_bit(edit map: WordMap, bit: BitIndex, added: u64) {
  claim has_bit_added(old map, bit, added, map)

  for half in 0..2 {
    entries =
      rows.filled_by(lane => if (((8 * half + lane) >> (bit % 4)) & 1) == 1 { added } else { 0 })
    map[bit / 4][half] = sum(map[bit / 4][half], entries)
  }
}

inline fn apply(map: WordMap, row: Row) -> Row {
  claim every lane in 0..8 { result[lane] == image(map, row[lane], 16) }

  var total = rows.zero()
  for i in 0..16 {
    total =
      sum(total, rows.pick(map[i][0], map[i][1], rows.filled_by(lane => row[lane] >> (4 * i))))
  }

  total
}

// Brings down another word in each lane, and returns the quotient's words.
inline fn Divisor.step(self, edit remainders: Row, row: Row) -> Row {
  claim every lane in 0..8 {
    @is_step((old remainders)[lane], row[lane], result[lane], remainders[lane])
  } by {
    @step_is_right((old remainders)[lane], row[lane])
  }

  tops = rows.filled_by(lane => remainders[lane] ^ ((row[lane] >> 1) >> (63 - @padding)))
  remainders = sum(rows.filled_by(lane => row[lane] <<% @padding), apply(@remainders, tops))
  apply(@quotients, tops)
}

// Divides the words from `start` on.
simd fn Divisor.divide_in_turn(self, dividend: [u64], start: Size, edit quotient: [u64]) -> u64 {
  require start <= dividend.size, quotient.size == dividend.size
  spec end = dividend.size
  claim result == @rest(between(dividend, start, end))
  claim every i in start..end { @is_quotient_word(dividend, i, end, quotient[i]) }

  simd512.enable()
  var remainders = rows.zero()
  proof @no_words(dividend, end)
  for at in reverse start..dividend.size {
    // This is long division, with a word brought down at a time.
    invariant remainders[0] == @rest(between(dividend, at, end))

    spec before = remainders[0]
    word = dividend[at]
    quotient[at] = @step(edit remainders, rows.copies_of(word))[0]
    proof @brought_down(dividend, at, end, before, quotient[at], remainders[0])
  }

  remainders[0]
}

simd fn Divisor.own_remainders(self, dividend: [u64], stretch: Size) -> Row {
  require stretch % 8 == 0, 8 * stretch <= dividend.size
  claim every lane in 0..8 {
    result[lane] == @rest(between(dividend, lane * stretch, lane * stretch + stretch))
  }

  simd512.enable()
  var remainders = rows.zero()
  prove every lane in 0..8 {
    @rest(between(dividend, lane * stretch + stretch, lane * stretch + stretch)) == 0
  } by {
    @no_words(dividend, lane * stretch + stretch)
  }

  for block in reverse 0..stretch / 8 {
    _ = @divide_block(dividend, stretch, 8 * block, edit remainders, true)
  }

  remainders
}

simd fn Divisor.divide_stretches(
  self,
  dividend: [u64],
  stretch: Size,
  take remainders: Row,
  edit quotient: [u64],
) {
  require stretch % 8 == 0, 8 * stretch <= dividend.size, quotient.size == dividend.size
  spec end = dividend.size
  proved require every lane in 0..8 {
    remainders[lane] == @rest(between(dividend, lane * stretch + stretch, end))
  }

  proved require every i in 8 * stretch..end { @is_quotient_word(dividend, i, end, quotient[i]) }
  claim every i in 0..end { @is_quotient_word(dividend, i, end, quotient[i]) }

  simd512.enable()
  for block in reverse 0..stretch / 8 {
    invariant every i in 0..end {
      is_left(i, stretch, 8 * block, 0) or @is_quotient_word(dividend, i, end, quotient[i])
    }

    found = transposed(@divide_block(dividend, stretch, 8 * block, edit remainders, false))
    for lane in 0..8 {
      invariant every i in 0..end {
        is_left(i, stretch, 8 * block + 8, lane) or @is_quotient_word(dividend, i, end, quotient[i])
      }

      rows.store(edit quotient, lane * stretch + 8 * block, found[lane])
    }
  }
}

// Whether word i is among the first `count` of its stretch. The first `lanes` have eight fewer.
spec fn is_left(i: Int, stretch: Int, count: Int, lanes: Int) -> Bool {
  any lane in 0..8 {
    lane * stretch <= i < lane * stretch + count - if lane < lanes { 8 } else { 0 }
  }
}

// Brings down words `at + 7` to `at` of each stretch. Row i has word `at + i` of each quotient.
// `is_alone` says whether each remainder is of its own stretch, or also of those above it.
inline fn Divisor.divide_block(
  self,
  dividend: [u64],
  stretch: Size,
  at: Size,
  edit remainders: Row,
  is_alone: Bool,
) -> [Row; 8] {
  proved require at + 8 <= stretch, 8 * stretch <= dividend.size
  proved require every lane in 0..8 {
    remainders[lane] == @rest(
      between(dividend, lane * stretch + at + 8, end_of(dividend, stretch, lane, is_alone))
    )
  }

  claim every lane in 0..8 {
    remainders[lane]
      == @rest(between(dividend, lane * stretch + at, end_of(dividend, stretch, lane, is_alone)))
  }

  claim every i in 0..8 {
    every lane in 0..8 {
      @is_quotient_word(
        dividend,
        lane * stretch + at + i,
        end_of(dividend, stretch, lane, is_alone),
        result[i][lane],
      )
    }
  }

  columns = columns_at(dividend, stretch, at)
  var found = columns
  for i in reverse 0..8 {
    invariant every lane in 0..8 {
      remainders[lane] == @rest(
        between(dividend, lane * stretch + at + i, end_of(dividend, stretch, lane, is_alone))
      )
    }

    spec before = remainders
    found[i] = @step(edit remainders, columns[i])
    prove every lane in 0..8 {
      (place, end) = (lane * stretch + at + i, end_of(dividend, stretch, lane, is_alone))
      remainders[lane] == @rest(between(dividend, place, end))
        and @is_quotient_word(dividend, place, end, found[i][lane])
    } by {
      @brought_down(
        dividend,
        lane * stretch + at + i,
        end_of(dividend, stretch, lane, is_alone),
        before[lane],
        found[i][lane],
        remainders[lane],
      )
    }
  }

  found
}

inline spec fn end_of(dividend: [u64], stretch: Int, lane: Int, is_alone: Bool) -> Int {
  if is_alone { lane * stretch + stretch } else { dividend.size }
}

// Row i has word `at + i` of each stretch.
inline fn columns_at(dividend: [u64], stretch: Size, at: Size) -> [Row; 8] {
  claim every i in 0..8 {
    every lane in 0..8 {
      result[i][lane] == word_at(dividend, lane * stretch + at + i)
    }
  }

  var block = [rows.zero(); 8]
  for lane in 0..8 { block[lane] = rows.load(dividend, lane * stretch + at) }
  transposed(block)
}

inline fn transposed(block: [Row; 8]) -> [Row; 8] {
  claim every i in 0..8 {
    every lane in 0..8 { result[i][lane] == block[lane][i] }
  }

  rows.unzipped<4>(rows.unzipped<4>(rows.unzipped<4>(block)))
}

spec data Factors { a: Int, b: Int }

// The product of two remainders.
simd fn Divisor.times(self, a: u64, b: u64, whole: ProofOnly<Factors>) -> u64 {
  proved require whole.a >= 0, whole.b >= 0, a == @rest(whole.a), b == @rest(whole.b)
  claim result == @rest(times(whole.a, whole.b))

  simd512.enable()
  (low, high) = product.multiply_words(a, b >> @padding)
  proof @rests_multiply(a, whole.a, b, whole.b, low, high)
  low ^ apply(@remainders, rows.copies_of(high))[0]
}

fn Divisor.power_of_x(self, exponent: Size) -> u64 {
  claim result == @rest(shift_up(1, exponent))

  var power = u64(1) << @padding
  proof {
    first_splits(@tail)
    algebra.exact_shift(1, @padding)
    algebra.short_dividend(power, padded_divisor(@tail))
  }

  for place in reverse 0..exponent.bit_width() {
    invariant power == @rest(shift_up(1, exponent >> place))

    spec half = exponent >> (place + 1)
    power = @times(power, power, proof_only(Factors { a: shift_up(1, half), b: shift_up(1, half) }))
    proof {
      prove half == (exponent >> place) / 2
      algebra.times_power(shift_up(1, half), half)
      algebra.shifts_add(1, half, half)
      @rest_times_x(power, 2 * half)
    }

    if ((exponent >> place) & 1) == 1 { power = (power <<% 1) ^ ((power >> 63) * @tail) }
  }

  power
}
