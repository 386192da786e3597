// Division by a polynomial of degree 1 to 64, a word of the quotient at a time.
//
// Each word's step needs the remainder from the one before. So the dividend is cut into eight
// stretches, one for each lane. A first pass finds each stretch's own remainder, and those give the
// remainder that each stretch starts from in the second.

import cpu/simd512

import ./product
import ./rows { BitIndex, Row, sum }

pub type Degree = Int where 1 <= it <= 64

// A linear map on words, as a window table for each four bits.
type WordMap = [[Row; 2]; 16]

// The maps divide a word times x^degree. Remainders are kept shifted up to the top of their words.
type Divisor { padding: BitIndex, quotients: WordMap, remainders: WordMap }

// Fills `quotient`, and returns the remainder. `tail` is the divisor's low word.
pub fn divide(dividend: [u64], tail: u64, degree: Degree, edit quotient: [u64]) -> u64 {
  require quotient.size == dividend.size

  divisor = Divisor(tail, 64 - degree)
  stretch = dividend.size / 64 * 8
  var remainder = divisor.divide_in_turn(dividend[8 * stretch..], edit quotient[8 * stretch..])
  if stretch == 0 { return remainder >> divisor.padding }

  own = divisor.own_remainders(dividend[..8 * stretch])
  scale = divisor.power_of_x(64 * stretch)
  var starts = rows.zero()
  for lane in reverse 0..8 {
    starts[lane] = remainder
    remainder = divisor.times(remainder, scale) ^ own[lane]
  }

  divisor.divide_stretches(dividend[..8 * stretch], starts, edit quotient[..8 * stretch])
  remainder >> divisor.padding
}

simd fn Divisor.new(tail: u64, padding: BitIndex) -> Divisor {
  var divisor = Divisor {
    padding,
    quotients: [[rows.zero(); 2]; 16],
    remainders: [[rows.zero(); 2]; 16],
  }

  var quotient: u64 = 1, remainder = tail <<% padding
  for bit in 0..64 {
    add_bit(edit divisor.quotients[bit / 4], bit % 4, quotient)
    add_bit(edit divisor.remainders[bit / 4], bit % 4, remainder)
    top = remainder >> 63
    quotient = (quotient <<% 1) | top
    remainder = (remainder <<% 1) ^ (top * (tail <<% padding))
  }

  divisor
}

// Adds `image` to the entries whose windows have this bit.
inline fn add_bit(edit table: [Row; 2], bit: BitIndex, image: u64) {
  for half in 0..2 {
    entries = rows.filled_by(lane => if (((8 * half + lane) >> bit) & 1) == 1 { image } else { 0 })
    table[half] = sum(table[half], entries)
  }
}

inline fn apply(map: WordMap, row: Row) -> Row {
  var total = rows.zero()
  for i in 0..16 {
    total =
      sum(total, rows.pick(map[i][0], map[i][1], rows.filled_by(lane => row[lane] >> (4 * i))))
  }

  total
}

// Brings down another word in each lane, and returns the quotient's words.
inline fn Divisor.step(self, edit remainders: Row, row: Row) -> Row {
  tops = rows.filled_by(lane => remainders[lane] ^ ((row[lane] >> 1) >> (63 - @padding)))
  remainders = sum(rows.filled_by(lane => row[lane] <<% @padding), apply(@remainders, tops))
  apply(@quotients, tops)
}

simd fn Divisor.divide_in_turn(self, dividend: [u64], edit quotient: [u64]) -> u64 {
  require quotient.size == dividend.size

  simd512.enable()
  var remainders = rows.zero()
  for at, word in reverse dividend {
    quotient[at] = @step(edit remainders, rows.filled_by(_ => word))[0]
  }

  remainders[0]
}

simd fn Divisor.own_remainders(self, dividend: [u64]) -> Row {
  simd512.enable()
  stretch = dividend.size / 8
  var remainders = rows.zero()
  for block in reverse 0..stretch / 8 {
    columns = columns_at(dividend, 8 * block)
    for i in reverse 0..8 { _ = @step(edit remainders, columns[i]) }
  }

  remainders
}

simd fn Divisor.divide_stretches(
  self,
  dividend: [u64],
  take remainders: Row,
  edit quotient: [u64],
) {
  simd512.enable()
  stretch = dividend.size / 8
  for block in reverse 0..stretch / 8 {
    var columns = columns_at(dividend, 8 * block)
    for i in reverse 0..8 { columns[i] = @step(edit remainders, columns[i]) }
    found = transposed(columns)
    for lane in 0..8 {
      rows.store(edit quotient, lane * stretch + 8 * block, found[lane])
    }
  }
}

// Row i has word `at + i` of each stretch.
inline fn columns_at(dividend: [u64], at: Size) -> [Row; 8] {
  var block = [rows.zero(); 8]
  for lane in 0..8 {
    block[lane] = rows.load(dividend, lane * (dividend.size / 8) + at)
  }

  transposed(block)
}

inline fn transposed(block: [Row; 8]) -> [Row; 8] {
  rows.unzipped<4>(rows.unzipped<4>(rows.unzipped<4>(block)))
}

// The product of two remainders.
simd fn Divisor.times(self, a: u64, b: u64) -> u64 {
  simd512.enable()
  (low, high) = product.multiply_words(a, b >> @padding)
  low ^ apply(@remainders, rows.filled_by(_ => high))[0]
}

fn Divisor.power_of_x(self, exponent: Size) -> u64 {
  var power = u64(1) << @padding
  for place in reverse 0..exponent.bit_width() {
    power = @times(power, power)
    if ((exponent >> place) & 1) == 1 {
      power = (power <<% 1) ^ ((power >> 63) * @remainders[0][0][1])
    }
  }

  power
}
