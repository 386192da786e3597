// Products of up to nine words, with the window tables in vector registers.
//
// One shuffle reads half of a word's table for all 16 windows of another word. What those lookups
// add up to is a column, whose lanes still have to be shifted to their windows' places. That's left
// until the column is complete. `width` is how many words each factor has.
//
// The tables hold half words because AVX2 can shuffle those. A lookup among whole words costs no
// more with AVX-512, but takes four times as long without it.

must only panic explicitly

part proofs/spilling, proofs/stacking

import ./algebra {
  compare, degree_of, low_part, plus, shift_down, shift_up, times, value_of, word_at,
}
import ./proofs/bytewise { joined, multiple, pair }
import ./proofs/partials { partial }
import ./rows { Lane, Row, RowHalves, half_of, sum }
import ./windows

pub const max_width = 9

// Room for `max_width` words. Code for up to eight leaves the second row at zero.
pub type Value = [Row; 2]

// One word of a factor's multiples by each window, as their low halves and their high halves.
pub data WordTables { low: RowHalves, high: RowHalves }

pub spec fn WordTables.is_for(self, word: u64, below: u64) -> Bool {
  every window in 0..16 {
    @low[window] == half_of(multiple(u64(window), word, below), 0)
      and @high[window] == half_of(multiple(u64(window), word, below), 1)
  }
}

// The tables for word `at` of a factor.
pub inline fn tables_at(factor: [u64], at: Int) -> WordTables {
  require 0 <= at < factor.size
  claim result.is_for(word_at(factor, at), word_at(factor, at - 1))

  whole = multiples(factor, at)
  halves = [rows.to_halves(whole[0]), rows.to_halves(whole[1])]
  var low = [u32(0); 16], high = [u32(0); 16]
  for window in 0..16 { low[window] = halves[window / 8][window % 8 * 2] }
  for window in 0..16 { high[window] = halves[window / 8][window % 8 * 2 + 1] }
  WordTables { low, high }
}

inline fn multiples(factor: [u64], at: Int) -> [Row; 2] {
  require 0 <= at < factor.size
  claim every window in 0..16 {
    result[window / 8][window % 8]
      == multiple(u64(window), word_at(factor, at), word_at(factor, at - 1))
  } by {
    bytewise.window_multiple(u64(window), word_at(factor, at), word_at(factor, at - 1))
  }

  word = rows.copies_of(factor[at])
  below = if at == 0 { rows.zero() } else { rows.copies_of(factor[at - 1]) }
  var low = rows.zero()
  for bit in 0..3 {
    invariant every lane in 0..8 {
      low[lane] == bytewise.multiple_of_bits(u64(lane), word[0], below[0], bit)
    }

    low = sum(low, rows.masked(rows.bits_up(word, below, bit), lanes_with[bit]))
    prove every lane in 0..8 {
      lanes_with[bit][lane] == if ((u64(lane) >> bit) & 1) == 1 { u64.max_value() } else { 0 }
    }
  }

  [low, sum(low, rows.bits_up(word, below, 3))]
}

// Lane i of row b is all ones if bit b of i is set.
const lanes_with: [Row; 3] = [lanes_with_bit(0), lanes_with_bit(1), lanes_with_bit(2)]

fn lanes_with_bit(bit: rows.BitIndex) -> Row {
  rows.filled_by(lane => if ((lane >> bit) & 1) == 1 { u64.max_value() } else { 0 })
}

// Tables are no wider than their factor, so its top three bits spill out of them. This is what
// that takes from the high word of the product with `a`, if the factor's top word is `top`.
inline fn spilled(a: u64, top: u64) -> u64 {
  ((a >> 1) & if (top >> 63) == 1 { 0x7777_7777_7777_7777 } else { 0 })
    ^ ((a >> 2) & if ((top >> 62) & 1) == 1 { 0x3333_3333_3333_3333 } else { 0 })
    ^ ((a >> 3) & if ((top >> 61) & 1) == 1 { 0x1111_1111_1111_1111 } else { 0 })
}

inline fn with_spills(high: Row, a: Row, top: u64) -> Row {
  claim every lane in 0..8 { result[lane] == high[lane] ^ spill(a[lane], top) }

  rows.filled_by(lane => high[lane] ^ spilled(a[lane], top))
}

// The low and the high words of a product.
pub data Halves { low: Value, high: Value }

pub spec fn Halves.holds(self, whole: Int, width: Int) -> Bool {
  number(@low) == low_part(whole, 64 * width) and number(@high) == shift_down(whole, 64 * width)
}

// `b_tables` gives the tables for each word of the second factor, and `b_top` is its top word.
// Whichever half the caller leaves unused isn't worked out.
internal inline fn product<width>(
  a: Value,
  b_tables: fn(Int) -> WordTables,
  b_top: u64,
  b: ProofOnly<List<u64>>,
) -> Halves {
  proved require b.size == width,
    every j in 0..width { b_tables(j).is_for(word_at(b, j), word_at(b, j - 1)) }
  spec fits = degree_of(number(a)) < 64 * width
  spec whole = times(number(a), value_of(b))
  claim if fits { number(result.low) == low_part(whole, 64 * width) }
  claim if fits and b_top == b[width - 1] { result.holds(whole, width) }

  spec a_words = flat(a)[..width]
  shares = shares_of<width>(a, b_tables, b)
  high = totals<width>(k => shares[width + k])
  low = totals<width>(k => shares[k])
  found = Halves { low, high: filled_by<width>(i => with_spills(high[i], a[i], b_top)) }
  proof if fits {
    algebra.zero_words_from(flat(a), width)
    packed = range_list(0, 2 * width).map(k => lanes_total(shares[k]))
    all_of_stack(packed, a_words, b)
    halves_of_words(Halves { low, high }, packed, width)
    nothing_spills(b_top)
    product_is_complete(a_words, b, found, high, b_top)
    algebra.same_words(a_words, flat(a))
  }

  found
}

// The low halves of some multiples, and their high halves. The low half of lane i is for window i,
// and its high half is for window 8 + i.
data Column { low: Row, high: Row }

// Shifts each column's lanes to their places. Word k of the product is then the sum of the lanes of
// row k.
inline fn shares_of<width>(
  a: Value,
  b_tables: fn(Int) -> WordTables,
  b: ProofOnly<List<u64>>,
) -> [Row; 2 * width] {
  proved require b.size == width,
    every j in 0..width { b_tables(j).is_for(word_at(b, j), word_at(b, j - 1)) }
  spec a_words = flat(a)[..width]
  claim every k in 0..2 * width { lanes_total(result[k]) == stacked_word(a_words, b, k) }

  a_windows: [Row; width] = rows.array_of(i => windows_of(rows.copies_of(a[i / 8][i % 8])))
  var shares = [rows.zero(); 2 * width], below = rows.zero()
  var previous = Column { low: rows.zero(), high: rows.zero() }
  proof before_first_column(previous, a_words, b)
  for k in 0..2 * width {
    // Each word is the low word of its own column, plus the high word of the one before.
    invariant previous.worth() == diagonal(a_words, b, k - 1, width), is_turned(below, previous)
    invariant every done in 0..k { lanes_total(shares[done]) == stacked_word(a_words, b, done) }

    column = column_at<width>(k, a_windows, b_tables, proof_only(a_words), b)
    merged = sum(column.low, rows.bits_up(column.high, previous.high, 32))
    turned = rows.filled_by(lane => merged[lane].rotate_left(4 * lane))
    share = rows.filled_by(lane => below[lane] ^ ((turned[lane] ^ below[lane]) & kept[lane]))
    proof {
      total_of_share(share, column, turned, previous, below)
      word_of_columns(column, previous, a_words, b, k)
    }

    shares[k] = share
    (previous, below) = (column, turned)
  }

  shares
}

// The bits that stay in lane i when it's shifted up by i windows.
const kept: Row = rows.filled_by(lane => u64.max_value() <<% (4 * lane))

// Adds up the lookups for each two words whose places add up to k.
inline fn column_at<width>(
  k: Int,
  a_windows: [Row; width],
  b_tables: fn(Int) -> WordTables,
  a: ProofOnly<List<u64>>,
  b: ProofOnly<List<u64>>,
) -> Column {
  proved require 0 <= k < 2 * width, a.size == width, b.size == width
  proved require every i in 0..width { are_windows(a_windows[i], a[i]) }
  proved require every j in 0..width { b_tables(j).is_for(word_at(b, j), word_at(b, j - 1)) }
  claim result.worth() == diagonal(a, b, k, width)

  var column = Column { low: rows.zero(), high: rows.zero() }
  for j in 0..width {
    invariant column.worth() == diagonal(a, b, k, j)

    if 0 <= k - j < width {
      found = look_up(b_tables(j), a_windows[k - j])
      more = Column { low: sum(column.low, found.low), high: sum(column.high, found.high) }
      proof {
        lookup_is_partial(
          found,
          a_windows[k - j],
          b_tables(j),
          a[k - j],
          word_at(b, j),
          word_at(b, j - 1),
        )
        columns_add(column, found, more)
      }

      column = more
    }
  }

  column
}

// A lookup only reads the low four bits of each half of a lane.
inline fn windows_of(copies: Row) -> Row {
  claim if is_copies(copies) { are_windows(result, copies[0]) }

  rows.filled_by(lane => copies[lane] >> (4 * lane))
}

inline fn look_up(tables: WordTables, a_windows: Row) -> Column {
  claim result.is_lookup(tables, a_windows)

  Column {
    low: rows.pick_halves(tables.low, a_windows),
    high: rows.pick_halves(tables.high, a_windows),
  }
}

// Word k is the sum of the lanes of row k.
inline fn totals<width>(row_at: fn(Int) -> Row) -> Value {
  claim every at in 0..16 {
    result[at / 8][at % 8] == if at < width { lanes_total(row_at(at)) } else { 0 }
  }

  filled_by<width>(i => {
    var level = [rows.zero(); 8]
    for k in 0..8 {
      if 8 * i + k < width { level[k] = row_at(8 * i + k) }
    }

    row_totals(level, width - 8 * i)
  })
}

// The rows from number `count` on are zero, so they're skipped.
inline fn row_totals(level: [Row; 8], count: Int) -> Row {
  proved require every k in max(count, 0)..8 { is_zero(level[k]) }
  claim every k in 0..8 { result[k] == lanes_total(level[k]) }

  low = half_totals(level[0], level[1], level[2], level[3], count)
  high = half_totals(level[4], level[5], level[6], level[7], count - 4)
  rows.sum_of_neighbor_pairs(low, high)
}

// Each row's total is left in two lanes.
inline fn half_totals(a: Row, b: Row, c: Row, d: Row, count: Int) -> Row {
  proved require count > 0 or is_zero(a) and is_zero(b), count > 2 or is_zero(c) and is_zero(d)
  claim result[0] ^ result[2] == lanes_total(a), result[1] ^ result[3] == lanes_total(b)
  claim result[4] ^ result[6] == lanes_total(c), result[5] ^ result[7] == lanes_total(d)

  if count <= 0 { return rows.zero() }
  upper = if count > 2 { rows.sum_of_neighbors(c, d) } else { rows.zero() }
  rows.sum_of_neighbor_pairs(rows.sum_of_neighbors(a, b), upper)
}

pub inline fn filled_by<width>(row_at: fn(Int) -> Row) -> Value {
  [row_at(0), if width > 8 { row_at(1) } else { rows.zero() }]
}

pub inline fn load<width>(words: [u64]) -> Value {
  require words.size >= width
  claim has_words(result, words, 0, width)

  var value = [rows.zero(); 2]
  for at in 0..width { value[at / 8][at % 8] = words[at] }
  value
}

// The product of the low `width` words of each slice.
pub inline fn multiply<width>(a: [u64], b: [u64]) -> Halves {
  require a.size >= width, b.size >= width
  claim result.holds(times(value_of(a[..width]), value_of(b[..width])), width)

  value = load<width>(a)
  proof algebra.same_words(flat(value), a[..width])
  proof algebra.degree_of_words(a[..width])
  tables: [WordTables; width] = rows.array_of(at => tables_at(b, at))
  product<width>(value, at => tables[at], b[width - 1], proof_only(b[..width]))
}

// Factors that fill a row are about as quick through tables in memory, and twice as quick without
// AVX-512.
pub inline fn multiply_rows(a: [u64], b: [u64]) -> Halves {
  require a.size >= 8, b.size >= 8
  claim result.holds(times(value_of(a[..8]), value_of(b[..8])), 8)

  (left, right) = (rows.load(a, 0), rows.load(b, 0))
  (low, high) = windows.multiply_rows(left, right)
  found = Halves { low: [low, rows.zero()], high: [high, rows.zero()] }
  proof halves_of_rows(found, low, high)

  found
}

// Returns the low and high words of the product.
pub inline fn multiply_words(a: u64, b: u64) -> (u64, u64) {
  claim pair(result.0, result.1) == times(a, b)

  (low, high) = word_product(rows.copies_of(a), tables_at([b], 0), b, proof_only(b))
  (low[0], high[0])
}

// The same as `product`, for one word. The first factor and the two halves have a copy in every
// lane, so that products in a row needn't leave the vector registers.
internal inline fn word_product(
  a: Row,
  b_tables: WordTables,
  b_top: u64,
  b: ProofOnly<u64>,
) -> (Row, Row) {
  proved require is_copies(a), b_tables.is_for(b, 0)
  claim is_copies(result.0), is_copies(result.1), result.0[0] == low_part(times(a[0], b), 64)
  claim if b_top == b { pair(result.0[0], result.1[0]) == times(a[0], b) }

  a_windows = windows_of(a)
  column = look_up(b_tables, a_windows)
  low = rows.filled_by(lane => low_share(column.low[lane], column.high[lane], lane))
  high = rows.filled_by(lane => high_share(column.low[lane], column.high[lane], lane))
  proof {
    lookup_is_partial(column, a_windows, b_tables, a[0], b, 0)
    product_of_words(column, a[0], b)
    total_of_row(low, column.low_shares())
    total_of_row(high, column.high_shares())
  }

  (copies_of_total(low), with_spills(copies_of_total(high), a, b_top))
}

// What a lane of a column adds to the low word of a product, and to its high word.
inline fn low_share(low: u64, high: u64, lane: Lane) -> u64 { (low ^ (high <<% 32)) <<% (4 * lane) }

inline fn high_share(low: u64, high: u64, lane: Lane) -> u64 {
  ((low >> 32) ^ high) >> (32 - 4 * lane)
}

inline fn copies_of_total(row: Row) -> Row {
  claim every lane in 0..8 { result[lane] == lanes_total(row) }

  pairs = rows.sum_of_pairs(row)
  sum(pairs, rows.filled_by(lane => pairs[lane ^ 1]))
}
