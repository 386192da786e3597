// Products through window tables. A table holds one factor's products with all 16 polynomials of
// four bits, and the other factor is read through windows of four bits.

import ./rows { Row, sum }

pub type Table = [Row; 16]

// The multiples of a row of a long polynomial, times x^shift. Each lane of `below` has the word
// that comes before that lane of `row`.
pub inline fn table_of(row: Row, below: Row, shift: Int) -> Table {
  a = rows.bits_up(row, below, shift)
  b = rows.bits_up(row, below, shift + 1)
  c = rows.bits_up(row, below, shift + 2)
  d = rows.bits_up(row, below, shift + 3)
  sums_of(a, b, c, d)
}

// Entry i is the sum of the rows that the bits of i pick. A loop would zero the table first.
pub inline fn sums_of(a: Row, b: Row, c: Row, d: Row) -> Table {
  ab = sum(a, b)
  cd = sum(c, d)
  [
    rows.zero(),
    a,
    b,
    ab,
    c,
    sum(c, a),
    sum(c, b),
    sum(c, ab),
    d,
    sum(d, a),
    sum(d, b),
    sum(d, ab),
    cd,
    sum(cd, a),
    sum(cd, b),
    sum(cd, ab),
  ]
}

// Multiplies the row whose tables for x^0 and x^4 these are by the low `count` words of `factor`.
// Returns the low and the high row of the product.
pub inline fn times_row(even: Table, odd: Table, factor: Row, count: rows.LaneCount) -> (Row, Row) {
  picks = rows.windows_of(factor)
  var low = rows.zero(), high = rows.zero()
  for at in reverse 0..count {
    (first, second) = sum_of_bytes(byte => {
      sum(even[picks.even[8 * at + byte]], odd[picks.odd[8 * at + byte]])
    })

    low = sum(low, second)
    high = rows.lanes_up(high, low, 1)
    low = sum(rows.lanes_up(low, rows.zero(), 1), first)
  }

  (low, high)
}

// Adds up eight rows, shifting each lane of row i up by i bytes. Returns each lane's low word and
// its high word.
pub inline fn sum_of_bytes(row_at: fn(Int) -> Row) -> (Row, Row) {
  var low = row_at(7), high = rows.zero()
  for byte in reverse 0..7 {
    high = rows.bits_up(high, low, 8)
    low = sum(rows.bits_up(low, rows.zero(), 8), row_at(byte))
  }

  (low, high)
}

// Returns the product in `long.size + short.size` words. Each row of `long` gets its own tables.
pub simd fn multiply(long: [u64], short: [u64]) -> List<u64> {
  var out = List.filled(long.size.round_up(8) + short.size.round_up(8), u64(0))
  var previous = rows.zero()
  for start in 0..long.size by 8 {
    row = rows.load_padded(long, start)
    below = rows.lanes_up(row, previous, 1)
    even = table_of(row, below, 0)
    odd = table_of(row, below, 4)
    previous = row
    for at in 0..short.size by 8 {
      (low, high) = times_row(even, odd, rows.load_padded(short, at), min(8, short.size - at))
      rows.add_to(edit out, start + at, low)
      rows.add_to(edit out, start + at + 8, high)
    }
  }

  top = previous[7]
  if (top >> 57) != 0 {
    edit above = out[long.size..long.size + short.size]
    for at, word in short { above[at] ^= lost_bits<8>(word, top) }
  }

  out.truncate(long.size + short.size)
  out
}

// A table is no wider than its factor, so it loses what the factor's `top` word shifts out. Returns
// what that would have added to the product with `word`, which is read `width` bits at a time.
pub inline fn lost_bits<width>(word: u64, top: u64) -> u64 {
  window_starts = u64.max_value() / ((u64(1) << width) - 1)
  var lost: u64 = 0
  for shift in 1..width {
    shifters = window_starts * ((u64(1) << width) - (u64(1) << shift))
    lost ^= ((word & shifters) >> shift) & mask_of_bit(top, 64 - shift)
  }

  lost
}

// All ones if the bit is set, and otherwise zero.
inline fn mask_of_bit(word: u64, bit: rows.BitIndex) -> u64 { 0 -% ((word >> bit) & 1) }

// Lane i of row b is all ones if bit b of i is set.
const lanes_with_bit: [Row; 3] = [lanes_with(0), lanes_with(1), lanes_with(2)]

fn lanes_with(bit: rows.BitIndex) -> Row { rows.filled_by(lane => mask_of_bit(u64(lane), bit)) }

// One word's table fits in two registers, where a shuffle reads eight of its entries at once.
pub type WordTable = [u64; 16]

pub inline fn word_table(word: u64) -> WordTable {
  copies = rows.filled_by(_ => word)
  var low = rows.zero()
  for bit in 0..3 {
    for lane in 0..8 {
      low[lane] ^= (copies[lane] <<% bit) & lanes_with_bit[bit][lane]
    }
  }

  var table = [u64(0); 16]
  for lane in 0..8 { table[lane] = low[lane] }
  for lane in 0..8 { table[8 + lane] = low[lane] ^ (copies[lane] <<% 3) }
  table
}

// The entries that the low four bits of each lane pick.
pub inline fn look_up(table: WordTable, windows: Row) -> Row {
  rows.filled_by(lane => table[Int(windows[lane] & 15)])
}

// Each lane takes a byte of `word`. The lanes of the two rows add up to the low and the high word
// of the product, but for its lost bits.
pub inline fn shares(table: WordTable, word: u64) -> (Row, Row) {
  even = look_up(table, rows.filled_by(lane => word >> (8 * lane)))
  odd = look_up(table, rows.filled_by(lane => word >> (8 * lane + 4)))
  low = rows.filled_by(lane => (even[lane] <<% (8 * lane)) ^ (odd[lane] <<% (8 * lane + 4)))
  high = rows.filled_by(lane => ((even[lane] >> 4) ^ odd[lane]) >> (60 - 8 * lane))
  (low, high)
}

// Returns the low and high words of the product.
pub inline fn multiply_words(a: u64, b: u64) -> (u64, u64) {
  (low, high) = shares(word_table(b), a)
  total = rows.sum_of_pairs(rows.sum_of_neighbors(low, high))
  (total[0], total[1] ^ lost_bits<4>(a, b))
}
