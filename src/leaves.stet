// The products that a transform ends in, of polynomials with 64 coefficients, modulo x^64 + point.
// Coefficient 8k + r is in byte k of lane r, so that a shift by whole bytes multiplies by x^8.

must only panic explicitly

import ./rows { Row, RowBytes, sum }
import ./tower { Wide, WideRow }

pub inline fn product(a: Row, b: Row, point: u8) -> Row {
  (kept, wrapped) = convolve(a, b, tower.scaled(b, point))
  sum(kept, tower.scaled(wrapped, point))
}

// Three products of bytes do the work of four, by Karatsuba's method.
pub inline fn wide_product(a: WideRow, b: WideRow, point: Wide) -> WideRow {
  next = b.scaled(point)
  lows = convolve(a.low, b.low, next.low)
  highs = convolve(a.high, b.high, next.high)
  sums = convolve(sum(a.low, a.high), sum(b.low, b.high), sum(next.low, next.high))
  kept = tower.recombined(lows.0, highs.0, sums.0)
  kept.plus(tower.recombined(lows.1, highs.1, sums.1).scaled(point))
}

// A byte's products with each window of the low six bits.
const low_tables: [RowBytes; 256] = tables_of<64>(window => window)

// The top two bits of two bytes share a window. The first byte's are its low bits.
const first_top_tables: [[u8; 16]; 256] = tables_of<16>(window => (window & 3) << 6)
const second_top_tables: [[u8; 16]; 256] = tables_of<16>(window => (window >> 2) << 6)

fn tables_of<size>(byte_of: fn(u8) -> u8) -> [[u8; size]; 256] {
  var tables = [[u8(0); size]; 256]
  for window in 0..size {
    for factor, multiple in tower.multiples_of(byte_of(u8(window))) {
      tables[factor][window] = multiple
    }
  }

  tables
}

// Two rows of bytes, which three lookups can scale and add.
data Pair { first: Row, second: Row, tops: Row }

// Holds b times x^(16 * index) and b times x^(16 * index + 8).
inline fn pair_at(b: Row, next: Row, index: Int) -> Pair {
  first = rows.bits_up(b, next, 16 * index)
  second = rows.bits_up(b, next, 16 * index + 8)
  mask: u64 = 0x0303_0303_0303_0303
  tops = rows.filled_by(lane => ((first[lane] >> 6) & mask) | ((second[lane] >> 4) & ~mask))
  Pair { first, second, tops }
}

inline fn Pair.scaled(self, first: u8, second: u8) -> Row {
  var tops = rows.repeated(first_top_tables[first])
  more = rows.repeated(second_top_tables[second])
  for at in 0..64 { tops[at] ^= more[at] }
  lows = sum(rows.look_up(low_tables[first], @first), rows.look_up(low_tables[second], @second))
  sum(lows, rows.look_up(tops, @tops))
}

// `next` is b times x^64. The product is the first row plus x^64 times the second.
inline fn convolve(a: Row, b: Row, next: Row) -> (Row, Row) {
  pairs = [pair_at(b, next, 0), pair_at(b, next, 1), pair_at(b, next, 2), pair_at(b, next, 3)]
  factors = rows.to_bytes(a)
  var low = rows.zero(), high = rows.zero()
  for lane in reverse 0..8 {
    high = rows.lanes_up(high, low, 1)
    low = rows.lanes_up(low, rows.zero(), 1)
    for i in 0..4 {
      low = sum(low, pairs[i].scaled(factors[8 * lane + 2 * i], factors[8 * lane + 2 * i + 1]))
    }
  }

  (sum(low, rows.bits_up(high, rows.zero(), 8)), rows.bits_up(rows.zero(), high, 8))
}
