// Products through window tables. A table holds one factor's products with all 16 polynomials of
// four bits, and the other factor is read through windows of four bits.

import ./columns
import ./rows { Row, sum }

pub type Table = [Row; 16]

// The multiples of a row of a long polynomial, times x^shift. Each lane of `below` has the word
// that comes before that lane of `row`.
pub inline fn table_of(row: Row, below: Row, shift: Int) -> Table {
  a = rows.bits_up(row, below, shift)
  b = rows.bits_up(row, below, shift + 1)
  c = rows.bits_up(row, below, shift + 2)
  d = rows.bits_up(row, below, shift + 3)
  sums_of(a, b, c, d)
}

// Entry i is the sum of the rows that the bits of i pick. A loop would zero the table first.
pub inline fn sums_of(a: Row, b: Row, c: Row, d: Row) -> Table {
  ab = sum(a, b)
  cd = sum(c, d)
  [
    rows.zero(),
    a,
    b,
    ab,
    c,
    sum(c, a),
    sum(c, b),
    sum(c, ab),
    d,
    sum(d, a),
    sum(d, b),
    sum(d, ab),
    cd,
    sum(cd, a),
    sum(cd, b),
    sum(cd, ab),
  ]
}

// Multiplies the row whose tables for x^0 and x^4 these are by the low `count` words of `factor`.
// Returns the low and the high row of the product.
pub inline fn times_row(even: Table, odd: Table, factor: Row, count: rows.LaneCount) -> (Row, Row) {
  picks = rows.windows_of(factor)
  var low = rows.zero(), high = rows.zero()
  for at in reverse 0..count {
    (first, second) = sum_of_bytes(byte => {
      sum(even[picks.even[8 * at + byte]], odd[picks.odd[8 * at + byte]])
    })

    low = sum(low, second)
    high = rows.lanes_up(high, low, 1)
    low = sum(rows.lanes_up(low, rows.zero(), 1), first)
  }

  (low, high)
}

// Adds up eight rows, shifting each lane of row i up by i bytes. Returns each lane's low word and
// its high word.
pub inline fn sum_of_bytes(row_at: fn(Int) -> Row) -> (Row, Row) {
  var low = row_at(7), high = rows.zero()
  for byte in reverse 0..7 {
    high = rows.bits_up(high, low, 8)
    low = sum(rows.bits_up(low, rows.zero(), 8), row_at(byte))
  }

  (low, high)
}

// Returns the product in `long.size + short.size` words. Each row of `long` gets its own tables.
pub simd fn multiply(long: [u64], short: [u64]) -> List<u64> {
  var out = List.filled(long.size.round_up(8) + short.size.round_up(8), u64(0))
  var previous = rows.zero()
  for start in 0..long.size by 8 {
    row = rows.load_padded(long, start)
    below = rows.lanes_up(row, previous, 1)
    even = table_of(row, below, 0)
    odd = table_of(row, below, 4)
    previous = row
    for at in 0..short.size by 8 {
      (low, high) = times_row(even, odd, rows.load_padded(short, at), min(8, short.size - at))
      rows.add_to(edit out, start + at, low)
      rows.add_to(edit out, start + at + 8, high)
    }
  }

  lost = columns.lost_bits[Int(previous[7] >> 57)]
  if long.size % 8 == 0 {
    for at in 0..short.size by 8 {
      rows.add_to(edit out, long.size + at, lost.apply(rows.load_padded(short, at)))
    }
  }

  out.truncate(long.size + short.size)
  out
}
