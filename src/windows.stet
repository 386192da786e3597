// Products through window tables. A table holds one factor's products with all 16 polynomials of
// four bits, and the other factor is read through windows of four bits.

must only panic explicitly

part proofs/windowing

import ./algebra { compare, low_part, plus, shift_down, shift_up, times, value_of, word_at }
import ./proofs/bytewise { lost, multiple, pair, staggered_high, staggered_low }
import ./proofs/partials { all_lost, partial, product_so_far }
import ./rows { ByteMap, Row, sum }

pub type Table = [Row; 16]

// Where a window is in its byte.
pub type WindowShift = Int where it == 0 or it == 4

// The multiples of a row of a long polynomial, times x^shift. Each lane of `below` has the word
// that comes before that lane of `row`.
pub inline fn table_of(row: Row, below: Row, shift: WindowShift) -> Table {
  claim every window in 0..16 {
    every lane in 0..8 {
      result[window][lane] == multiple(u64(window) <<% shift, row[lane], below[lane])
    }
  } by {
    bytewise.multiple_written_out(u64(window) <<% shift, row[lane], below[lane])
  }

  a = rows.bits_up(row, below, shift)
  b = rows.bits_up(row, below, shift + 1)
  c = rows.bits_up(row, below, shift + 2)
  d = rows.bits_up(row, below, shift + 3)
  sums_of(a, b, c, d)
}

inline spec fn picked(i: Int, bit: Int, word: u64) -> u64 {
  if (i & bit) != 0 { word } else { 0 }
}

// Entry i is the sum of the rows that the bits of i pick. A loop would zero the table first.
pub inline fn sums_of(a: Row, b: Row, c: Row, d: Row) -> Table {
  claim every i in 0..16 {
    every lane in 0..8 {
      result[i][lane]
        == picked(i, 1, a[lane])
          ^ picked(i, 2, b[lane])
          ^ picked(i, 4, c[lane])
          ^ picked(i, 8, d[lane])
    }
  }

  ab = sum(a, b)
  cd = sum(c, d)
  [
    rows.zero(),
    a,
    b,
    ab,
    c,
    sum(c, a),
    sum(c, b),
    sum(c, ab),
    d,
    sum(d, a),
    sum(d, b),
    sum(d, ab),
    cd,
    sum(cd, a),
    sum(cd, b),
    sum(cd, ab),
  ]
}

// Multiplies the row whose tables for x^0 and x^4 these are by the low `count` words of `factor`.
// Returns the low and the high row of the product.
inline fn times_row(
  even: Table,
  odd: Table,
  factor: Row,
  count: rows.LaneCount,
  row: ProofOnly<Row>,
  below: ProofOnly<Row>,
) -> (Row, Row) {
  proved require is_table(even, row, below, 0), is_table(odd, row, below, 4), is_below(below, row)
  proved require every at in count..8 { factor[at] == 0 }
  claim both(result.0, result.1) == upper_product(factor, 0, row, below[0])

  picks = rows.windows_of(factor)
  var low = rows.zero(), high = rows.zero()
  proof no_more_words(factor, count, row, below[0])
  for at in reverse 0..count {
    invariant every lane in count - at..8 { high[lane] == 0 }

    (first, second) = times_word(even, odd, picks, at, proof_only(factor[at]), row, below)
    spec (old_low, old_high) = (low, high)
    low = sum(low, second)
    high = rows.lanes_up(high, low, 1)
    low = sum(rows.lanes_up(low, rows.zero(), 1), first)
    proof {
      row_times_word(first, second, factor[at], row, below)
      rows_move_up(old_low, old_high, first, second, low, high)
      one_more_word(factor, at, row, below[0])
    }
  }

  (low, high)
}

// Multiplies each lane by word `at` of the factor. Returns their low words and their high words.
inline fn times_word(
  even: Table,
  odd: Table,
  picks: rows.Windows,
  at: Int,
  a: ProofOnly<u64>,
  row: ProofOnly<Row>,
  below: ProofOnly<Row>,
) -> (Row, Row) {
  proved require is_table(even, row, below, 0), is_table(odd, row, below, 4), 0 <= at < 8
  proved require every i in 0..8 {
    picks.even[8 * at + i] == (a >> (8 * i)) & 15
      and picks.odd[8 * at + i] == ((a >> (8 * i)) >> 4) & 15
  }

  claim every lane in 0..8 {
    pair(result.0[lane], result.1[lane]) == lane_product(a, row[lane], below[lane])
  } by {
    column =
      lane_of(byte => sum(even[picks.even[8 * at + byte]], odd[picks.odd[8 * at + byte]]), lane)
    prove every i in 0..8 { column[i] == multiple(a >> (8 * i), row[lane], below[lane]) } by {
      entries_are_multiples(even, odd, row, below, lane, a >> (8 * i))
    }

    partials.column_is_partial(column, a, row[lane], below[lane])
    bytewise.staggered_words(column, 8)
  }

  sum_of_bytes(byte => sum(even[picks.even[8 * at + byte]], odd[picks.odd[8 * at + byte]]))
}

// Adds up eight rows, shifting each lane of row i up by i bytes. Returns each lane's low word and
// its high word.
pub inline fn sum_of_bytes(row_at: fn(Int) -> Row) -> (Row, Row) {
  claim every lane in 0..8 {
    result.0[lane] == staggered_low(lane_of(row_at, lane), 8)
      and result.1[lane] == staggered_high(lane_of(row_at, lane), 8)
  }

  var low = row_at(7), high = rows.zero()
  for byte in reverse 0..7 {
    high = rows.bits_up(high, low, 8)
    low = sum(rows.bits_up(low, rows.zero(), 8), row_at(byte))
  }

  (low, high)
}

// The product of two rows, as its low row and its high row.
pub inline fn multiply_rows(a: Row, b: Row) -> (Row, Row) {
  claim plus(value_of(result.0), shift_up(value_of(result.1), 512))
    == times(value_of(a), value_of(b))

  below = rows.lanes_up(b, rows.zero(), 1)
  (even, odd) = (table_of(b, below, 0), table_of(b, below, 4))
  (low, most) = times_row(even, odd, a, 8, proof_only(b), proof_only(below))
  high = sum(most, lost_words(a, b[7]))
  proof rows_are_complete(a, b, low, most, high)
  (low, high)
}

// Returns the product in `long.size + short.size` words. Each row of `long` gets its own tables.
pub simd fn multiply(long: [u64], short: [u64]) -> List<u64> {
  claim value_of(result) == times(value_of(short), value_of(long))

  var out = List.filled(long.size.round_up(8) + short.size.round_up(8), u64(0))
  var previous = rows.zero()
  proof {
    algebra.same_words(out, [])
    partials.zero_loses_nothing(short)
  }

  for start in 0..long.size by 8 {
    invariant previous[7] == word_at(long, start - 1)
    invariant value_of(out) == product_so_far(long, short, start)

    row = rows.load_padded(long, start)
    below = rows.lanes_up(row, previous, 1)
    previous = row
    add_row_product(edit out, start, row, below, short)
    proof row_is_done(long, short, start, row, short.size.round_up(8))
  }

  prove previous[7] == word_at(long, long.size.round_up(8) - 1)
  prove value_of(out) == product_so_far(long, short, long.size.round_up(8))
  if long.size % 8 == 0 { add_lost(edit out, long.size, previous[7], short) }

  proof {
    algebra.all_words(long, long.size.round_up(8))
    partials.completed(
      value_of(short),
      value_of(long),
      value_of(all_lost(short, previous[7])),
      64 * long.size.round_up(8),
    )
  }

  spec whole = out
  out.truncate(long.size + short.size)
  proof product_fits(long, short, whole, out)
  out
}

inline fn add_row_product(edit out: [u64], start: Size, row: Row, below: Row, short: [u64]) {
  proved require is_below(below, row)
  claim value_of(out) == plus(
    value_of(old out),
    shift_up(lower_product(short, short.size.round_up(8), row, below[0]), 64 * start),
  )

  even = table_of(row, below, 0)
  odd = table_of(row, below, 4)
  proof partials.empty_parts(0, value_of(row), 0, 512)
  for at in 0..short.size by 8 {
    factor = rows.load_padded(short, at)
    (low, high) =
      times_row(even, odd, factor, min(8, short.size - at), proof_only(row), proof_only(below))
    rows.add_to(edit out, start + at, low)
    rows.add_to(edit out, start + at + 8, high)
    proof {
      one_more_row(short, at, factor, row, below[0])
      added_in_place(
        value_of(old out),
        lower_product(short, at, row, below[0]),
        value_of(low),
        value_of(high),
        start,
        at,
      )
      prove at + 8 < short.size or at + 8 == short.size.round_up(8)
    }
  }
}

// Adds what the tables lost of the multiples of the top word, if that fills its row.
inline fn add_lost(edit out: [u64], start: Size, top: u64, short: [u64]) {
  spec all = value_of(all_lost(short, top))
  claim value_of(out) == plus(value_of(old out), shift_up(all, 64 * start))

  proof algebra.all_words(all_lost(short, top), short.size.round_up(8))
  for at in 0..short.size by 8 {
    invariant value_of(out) == plus(value_of(old out), shift_up(low_part(all, 64 * at), 64 * start))

    factor = rows.load_padded(short, at)
    row = lost_words(factor, top)
    rows.add_to(edit out, start + at, row)
    proof {
      next_lost(short, at, factor, top)
      algebra.same_words(row, all_lost(factor, top))
      algebra.added_within(
        value_of(old out),
        low_part(all, 64 * at),
        value_of(row),
        64 * start,
        64 * at,
      )
      prove at + 8 < short.size or at + 8 == short.size.round_up(8)
    }
  }
}

// Tables are no wider than their factor, so they lose what its top seven bits shift out. Entry i
// gives that for each byte of the other factor, if those bits are i.
const lost_bits: [ByteMap; 128] = lost_bit_maps()

// What each word of a row loses in its product with a factor whose top word is `top`.
inline fn lost_words(row: Row, top: u64) -> Row {
  claim every lane in 0..8 { result[lane] == lost(row[lane], top) } by {
    bytes_are_lost(row[lane], top, result[lane])
  }

  lost_bits[Int(top >> 57)].apply(row)
}

// A proof can't follow the loops that fill the table, so the build checks it.
const lost_bits_are_checked: Bool = check_lost_bits()

fn check_lost_bits() -> Bool {
  every top in 0..128 {
    every window in 0..16 {
      lost_bits[top].even[window] == short_product(u64(top), u64(window)) >> 7
        and lost_bits[top].odd[window] == short_product(u64(top), u64(window)) >> 3
    }
  }
}

fn short_product(a: u64, window: u64) -> u64 {
  var total: u64 = 0
  for bit in 0..4 {
    total ^= if ((window >> bit) & 1) == 1 { a <<% bit } else { 0 }
  }

  total
}

fn lost_bit_maps() -> [ByteMap; 128] {
  var maps = [ByteMap { even: [0; 16], odd: [0; 16] }; 128]
  for top in 0..128 {
    for window in 0..16 {
      var product = 0
      for bit in 0..4 { product ^= (top << bit) * ((window >> bit) & 1) }
      maps[top].even[window] = u8(product >> 7)
      maps[top].odd[window] = u8(product >> 3)
    }
  }

  maps
}
