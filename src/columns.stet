// Products of up to nine words, with the window tables in vector registers.
//
// A word's table fills two rows, and one shuffle reads it for a window from each byte of another
// word. What those lookups add up to is a column, whose lane i still has to be shifted up by i
// bytes. That's left until the column is complete. `width` is how many words each factor has.

must only panic explicitly

part proofs/stacking

import ./algebra {
  compare, degree_of, low_part, plus, shift_down, shift_up, times, value_of, word_at,
}
import ./proofs/bytewise { lost, multiple, pair, staggered, staggered_high, staggered_low }
import ./proofs/partials { all_lost, partial, product_so_far }
import ./rows { ByteMap, Row, sum }

pub const max_width = 9

// Room for `max_width` words. Code for up to eight leaves the second row at zero.
pub type Value = [Row; 2]

// One word of a factor's multiples by each window of the low half of a byte, and of the high half.
pub data WordTables { even: [Row; 2], odd: [Row; 2] }

pub spec fn WordTables.is_for(self, word: u64, below: u64) -> Bool {
  every window in 0..16 {
    @even[window / 8][window % 8] == multiple(u64(window), word, below)
      and @odd[window / 8][window % 8] == multiple(u64(window) <<% 4, word, below)
  }
}

// The tables for word `at` of a factor.
pub inline fn tables_at(factor: [u64], at: Int) -> WordTables {
  require 0 <= at < factor.size
  claim result.is_for(word_at(factor, at), word_at(factor, at - 1))

  even = multiples(factor, at)
  below = if at == 0 { [rows.zero(); 2] } else { multiples(factor, at - 1) }
  prove every window in 0..16 {
    multiple(u64(window) <<% 4, word_at(factor, at), word_at(factor, at - 1))
      == bytewise.joined(even[window / 8][window % 8], below[window / 8][window % 8], 4)
  } by {
    bytewise.high_window(
      u64(window),
      word_at(factor, at),
      word_at(factor, at - 1),
      word_at(factor, at - 2),
    )
  }

  WordTables { even, odd: [rows.bits_up(even[0], below[0], 4), rows.bits_up(even[1], below[1], 4)] }
}

inline fn multiples(factor: [u64], at: Int) -> [Row; 2] {
  require 0 <= at < factor.size
  claim every window in 0..16 {
    result[window / 8][window % 8]
      == multiple(u64(window), word_at(factor, at), word_at(factor, at - 1))
  } by {
    bytewise.window_multiple(u64(window), word_at(factor, at), word_at(factor, at - 1))
  }

  word = rows.copies_of(factor[at])
  below = if at == 0 { rows.zero() } else { rows.copies_of(factor[at - 1]) }
  var low = rows.zero()
  for bit in 0..3 {
    invariant every lane in 0..8 {
      low[lane] == bytewise.multiple_of_bits(u64(lane), word[0], below[0], bit)
    }

    low = sum(low, rows.masked(rows.bits_up(word, below, bit), lanes_with[bit]))
    prove every lane in 0..8 {
      lanes_with[bit][lane] == if ((u64(lane) >> bit) & 1) == 1 { u64.max_value() } else { 0 }
    }
  }

  [low, sum(low, rows.bits_up(word, below, 3))]
}

// Lane i of row b is all ones if bit b of i is set.
const lanes_with: [Row; 3] = [lanes_with_bit(0), lanes_with_bit(1), lanes_with_bit(2)]

fn lanes_with_bit(bit: rows.BitIndex) -> Row {
  rows.filled_by(lane => if ((lane >> bit) & 1) == 1 { u64.max_value() } else { 0 })
}

// Tables are no wider than their factor, so they lose what its top seven bits shift out. Entry i
// gives that for each byte of the other factor, if those bits are i.
pub const lost_bits: [ByteMap; 128] = lost_bit_maps()

// What each word of a row loses in its product with a factor whose top word is `top`.
pub inline fn lost_words(row: Row, top: u64) -> Row {
  claim every lane in 0..8 { result[lane] == lost(row[lane], top) } by {
    bytes_are_lost(row[lane], top, result[lane])
  }

  lost_bits[Int(top >> 57)].apply(row)
}

// A proof can't follow the loops that fill the table, so the build checks it.
const lost_bits_are_checked: Bool = check_lost_bits()

fn check_lost_bits() -> Bool {
  every top in 0..128 {
    every window in 0..16 {
      lost_bits[top].even[window] == short_product(u64(top), u64(window)) >> 7
        and lost_bits[top].odd[window] == short_product(u64(top), u64(window)) >> 3
    }
  }
}

fn short_product(a: u64, window: u64) -> u64 {
  var total: u64 = 0
  for bit in 0..4 {
    total ^= if ((window >> bit) & 1) == 1 { a <<% bit } else { 0 }
  }

  total
}

fn lost_bit_maps() -> [ByteMap; 128] {
  var maps = [ByteMap { even: [0; 16], odd: [0; 16] }; 128]
  for top in 0..128 {
    for window in 0..16 {
      var product = 0
      for bit in 0..4 { product ^= (top << bit) * ((window >> bit) & 1) }
      maps[top].even[window] = u8(product >> 7)
      maps[top].odd[window] = u8(product >> 3)
    }
  }

  maps
}

// The low and the high words of a product.
pub data Halves { low: Value, high: Value }

pub spec fn Halves.holds(self, whole: Int, width: Int) -> Bool {
  number(@low) == low_part(whole, 64 * width) and number(@high) == shift_down(whole, 64 * width)
}

// `b_tables` gives the tables for each word of the second factor, and `b_top` is its top word.
// Whichever half the caller leaves unused isn't worked out.
internal inline fn product<width>(
  a: Value,
  b_tables: fn(Int) -> WordTables,
  b_top: u64,
  b: ProofOnly<List<u64>>,
) -> Halves {
  proved require b.size == width,
    every j in 0..width { b_tables(j).is_for(word_at(b, j), word_at(b, j - 1)) }
  spec fits = degree_of(number(a)) < 64 * width
  spec whole = times(number(a), value_of(b))
  claim if fits { number(result.low) == low_part(whole, 64 * width) }
  claim if fits and b_top == b[width - 1] { result.holds(whole, width) }

  spec a_words = flat(a)[..width]
  columns = columns_of<width>(a, b_tables, b)
  shares = shares_of<width>(columns)
  high = totals<width>(k => shares[width + k])
  low = totals<width>(k => shares[k])
  found = Halves { low, high: filled_by<width>(i => sum(high[i], lost_words(a[i], b_top))) }
  proof if fits {
    algebra.zero_words_from(flat(a), width)
    all_of_stack(columns)
    prove has_words(low, stacked_words(columns), 0, width)
    prove has_words(high, stacked_words(columns), width, width)
    halves_of_words(Halves { low, high }, stacked_words(columns), width)
    bytewise.nothing_is_lost(b_top)
    product_is_complete(a_words, b, found, high, b_top)
    algebra.same_words(a_words, flat(a))
  }

  found
}

inline fn columns_of<width>(
  a: Value,
  b_tables: fn(Int) -> WordTables,
  b: ProofOnly<List<u64>>,
) -> [Row; 2 * width] {
  proved require b.size == width,
    every j in 0..width { b_tables(j).is_for(word_at(b, j), word_at(b, j - 1)) }
  spec a_words = flat(a)[..width]
  claim stacked(result, 2 * width) == product_so_far(b, a_words, width),
    is_zero(result[2 * width - 1])

  var columns = [rows.zero(); 2 * width]
  proof {
    nothing_stacked(columns, 2 * width)
    partials.zero_loses_nothing(a_words)
    partials.empty_parts(value_of(a_words), 0, 0, 0)
  }

  for j in 0..width {
    invariant stacked(columns, 2 * width) == product_so_far(b, a_words, j),
      is_zero(columns[2 * width - 1])

    tables = b_tables(j)
    spec base = product_so_far(b, a_words, j)
    proof partials.empty_parts(0, word_at(b, j), 0, 64)
    for i in 0..width {
      invariant stacked(columns, 2 * width)
        == plus(base, shift_up(word_product(a_words, i, b, j), 64 * j))

      spec before = columns
      column = look_up(tables, a[i / 8], i % 8)
      columns[i + j] = sum(columns[i + j], column)
      proof {
        added_to_column(before, i + j, column, columns, 2 * width)
        one_more_column(a_words, i, b, j, tables, column)
        algebra.added_within(
          base,
          word_product(a_words, i, b, j),
          staggered(column, 8),
          64 * j,
          64 * i,
        )
      }
    }

    proof word_is_done(a_words, b, j)
  }

  columns
}

// Shifts each lane to its place. Word k of the product is then the sum of the lanes of row k.
inline fn shares_of<width>(columns: [Row; 2 * width]) -> [Row; 2 * width] {
  proved require is_zero(columns[2 * width - 1])
  claim every k in 0..2 * width { lanes_total(result[k]) == stacked_word(columns, k) }

  var shares = [rows.zero(); 2 * width], below = rows.zero()
  for k in 0..2 * width {
    invariant every lane in 0..8 { below[lane] == turned_word(columns, k - 1, lane) }

    var turned = rows.zero()
    if k < 2 * width - 1 {
      column = columns[k]
      turned = rows.filled_by(lane => column[lane].rotate_left(8 * lane))
    }

    shares[k] = rows.filled_by(lane => below[lane] ^ ((turned[lane] ^ below[lane]) & kept[lane]))
    proof total_of_share(shares[k], columns, k)
    below = turned
  }

  shares
}

spec fn WordTables.entry(self, byte: u64) -> u64 {
  (even, odd) = (Int(byte & 15), Int((byte >> 4) & 15))
  @even[even / 8][even % 8] ^ @odd[odd / 8][odd % 8]
}

// Lane i gets the multiple by byte i of one of the row's words.
inline fn look_up(tables: WordTables, row: Row, word: rows.Lane) -> Row {
  claim every i in 0..8 { result[i] == tables.entry(row[word] >> (8 * i)) }

  bytes = rows.to_bytes(row)
  even = rows.from_bytes(at => bytes[8 * word + at / 8])
  odd = rows.filled_by(lane => even[lane] >> 4)
  prove every i in 0..8 {
    (even[i] & 15) == (row[word] >> (8 * i)) & 15
      and (odd[i] & 15) == ((row[word] >> (8 * i)) >> 4) & 15
  } by {
    prove rows.byte_of(even[i], 0) == rows.byte_of(row[word], i)
  }

  sum(rows.pick(tables.even[0], tables.even[1], even), rows.pick(tables.odd[0], tables.odd[1], odd))
}

// The bits that stay in lane i when it's shifted up by i bytes.
const kept: Row = rows.filled_by(lane => u64.max_value() <<% (8 * lane))

// Word k is the sum of the lanes of row k.
inline fn totals<width>(row_at: fn(Int) -> Row) -> Value {
  claim every at in 0..16 {
    result[at / 8][at % 8] == if at < width { lanes_total(row_at(at)) } else { 0 }
  }

  filled_by<width>(i => {
    var level = [rows.zero(); 8]
    for k in 0..8 {
      if 8 * i + k < width { level[k] = row_at(8 * i + k) }
    }

    row_totals(level, width - 8 * i)
  })
}

// The rows from number `count` on are zero, so they're skipped.
inline fn row_totals(level: [Row; 8], count: Int) -> Row {
  proved require every k in max(count, 0)..8 { is_zero(level[k]) }
  claim every k in 0..8 { result[k] == lanes_total(level[k]) }

  low = half_totals(level[0], level[1], level[2], level[3], count)
  high = half_totals(level[4], level[5], level[6], level[7], count - 4)
  rows.sum_of_neighbor_pairs(low, high)
}

// Each row's total is left in two lanes.
inline fn half_totals(a: Row, b: Row, c: Row, d: Row, count: Int) -> Row {
  proved require count > 0 or is_zero(a) and is_zero(b), count > 2 or is_zero(c) and is_zero(d)
  claim result[0] ^ result[2] == lanes_total(a), result[1] ^ result[3] == lanes_total(b)
  claim result[4] ^ result[6] == lanes_total(c), result[5] ^ result[7] == lanes_total(d)

  if count <= 0 { return rows.zero() }
  upper = if count > 2 { rows.sum_of_neighbors(c, d) } else { rows.zero() }
  rows.sum_of_neighbor_pairs(rows.sum_of_neighbors(a, b), upper)
}

pub inline fn filled_by<width>(row_at: fn(Int) -> Row) -> Value {
  [row_at(0), if width > 8 { row_at(1) } else { rows.zero() }]
}

pub inline fn load<width>(words: [u64]) -> Value {
  require words.size >= width
  claim has_words(result, words, 0, width)

  var value = [rows.zero(); 2]
  for at in 0..width { value[at / 8][at % 8] = words[at] }
  value
}

// The product of the low `width` words of each slice.
pub inline fn multiply<width>(a: [u64], b: [u64]) -> Halves {
  require a.size >= width, b.size >= width
  claim result.holds(times(value_of(a[..width]), value_of(b[..width])), width)

  value = load<width>(a)
  proof algebra.same_words(flat(value), a[..width])
  proof algebra.degree_of_words(a[..width])
  product<width>(value, at => tables_at(b, at), b[width - 1], proof_only(b[..width]))
}

// Returns the low and high words of the product.
pub inline fn multiply_words(a: u64, b: u64) -> (u64, u64) {
  claim pair(result.0, result.1) == times(a, b)

  tables = tables_at([b], 0)
  copies = rows.copies_of(a)
  column = look_up(tables, copies, 0)
  prove every i in 0..8 { column[i] == multiple(a >> (8 * i), b, 0) } by {
    entries_are_multiples(tables, a >> (8 * i), b, 0)
  }

  proof bytewise.product_of_words(column, a, b)
  low = rows.filled_by(lane => column[lane] <<% (8 * lane))
  high = rows.filled_by(lane => (column[lane] >> 8) >> (56 - 8 * lane))
  total = rows.sum_of_pairs(rows.sum_of_neighbors(low, high))
  prove total[0] == bytewise.staggered_low(column, 8) by {
    unfold bytewise.staggered_low(column, 8) 9
  }

  prove total[1] == bytewise.staggered_high(column, 8) by {
    unfold bytewise.staggered_high(column, 8) 9
  }

  (total[0], sum(total, lost_words(copies, b))[1])
}

// The product of two polynomials of up to 32 bits, for which one shuffle reads all the windows.
pub inline fn multiply_half_words(a: u64, b: u64) -> u64 {
  claim if a < 1 << 32 and b < 1 << 32 { result == times(a, b) }

  table = multiples([b], 0)
  found = rows.pick(table[0], table[1], rows.filled_by(lane => a >> (4 * lane)))
  var total: u64 = 0
  for lane in 0..8 {
    invariant if b < 1 << 32 { total == times(low_part(a, 4 * lane), b) }

    prove found[lane] == multiple((a >> (4 * lane)) & 15, b, 0)
    proof if b < 1 << 32 { bytewise.next_window(total, a, b, lane) }
    total ^= found[lane] <<% (4 * lane)
  }

  proof algebra.degree_of_word(a)
  proof algebra.degree_of_low_part(a, 32)
  total
}
