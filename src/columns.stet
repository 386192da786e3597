// Products of up to nine words, with the window tables in vector registers.
//
// A word's table fills two rows, and one shuffle reads it for a window from each byte of another
// word. What those lookups add up to is a column, whose lane i still has to be shifted up by i
// bytes. That's left until the column is complete. `width` is how many words each factor has.

import ./rows { ByteMap, Row, sum }

pub const max_width = 9

// Room for `max_width` words. Code for up to eight leaves the second row at zero.
pub type Value = [Row; 2]

// One word of a factor's multiples by each window of the low half of a byte, and of the high half.
pub data WordTables { even: [Row; 2], odd: [Row; 2] }

// The tables for word `at` of a factor.
pub inline fn tables_at(factor: [u64], at: Int) -> WordTables {
  even = multiples(factor, at)
  below = if at == 0 { [rows.zero(); 2] } else { multiples(factor, at - 1) }
  WordTables { even, odd: [rows.bits_up(even[0], below[0], 4), rows.bits_up(even[1], below[1], 4)] }
}

inline fn multiples(factor: [u64], at: Int) -> [Row; 2] {
  word = rows.filled_by(_ => factor[at])
  below = if at == 0 { rows.zero() } else { rows.filled_by(_ => factor[at - 1]) }
  var low = rows.zero()
  for bit in 0..3 {
    low = sum(low, rows.masked(rows.bits_up(word, below, bit), lanes_with[bit]))
  }

  [low, sum(low, rows.bits_up(word, below, 3))]
}

// Lane i of row b is all ones if bit b of i is set.
const lanes_with: [Row; 3] = [lanes_with_bit(0), lanes_with_bit(1), lanes_with_bit(2)]

fn lanes_with_bit(bit: rows.BitIndex) -> Row {
  rows.filled_by(lane => if ((lane >> bit) & 1) == 1 { u64.max_value() } else { 0 })
}

// Tables are no wider than their factor, so they lose what its top seven bits shift out. Entry i
// gives that for each byte of the other factor, if those bits are i.
pub const lost_bits: [ByteMap; 128] = lost_bit_maps()

fn lost_bit_maps() -> [ByteMap; 128] {
  var maps = [ByteMap { even: [0; 16], odd: [0; 16] }; 128]
  for top in 0..128 {
    for window in 0..16 {
      var product = 0
      for bit in 0..4 { product ^= (top << bit) * ((window >> bit) & 1) }
      maps[top].even[window] = u8(product >> 7)
      maps[top].odd[window] = u8(product >> 3)
    }
  }

  maps
}

// The low and the high words of a product.
pub data Halves { low: Value, high: Value }

// `b_tables` gives the tables for each word of the second factor, and `b_top` is its top word.
// Whichever half the caller leaves unused isn't worked out.
pub inline fn product<width>(a: Value, b_tables: fn(Int) -> WordTables, b_top: u64) -> Halves {
  var columns = [rows.zero(); 2 * width]
  for j in 0..width {
    tables = b_tables(j)
    for i in 0..width {
      columns[i + j] = sum(columns[i + j], look_up(tables, a[i / 8], i % 8))
    }
  }

  var shares = [rows.zero(); 2 * width], below = rows.zero()
  for k in 0..2 * width {
    var turned = rows.zero()
    if k < 2 * width - 1 {
      turned = rows.filled_by(lane => columns[k][lane].rotate_left(8 * lane))
    }

    shares[k] = rows.filled_by(lane => below[lane] ^ ((turned[lane] ^ below[lane]) & kept[lane]))
    below = turned
  }

  lost = lost_bits[Int(b_top >> 57)]
  high = totals<width>(k => shares[width + k])
  Halves {
    low: totals<width>(k => shares[k]),
    high: filled_by<width>(i => sum(high[i], lost.apply(a[i]))),
  }
}

// Lane i gets the multiple by byte i of one of the row's words.
inline fn look_up(tables: WordTables, row: Row, word: Int) -> Row {
  bytes = rows.to_bytes(row)
  even = rows.from_bytes(at => bytes[8 * word + at / 8])
  odd = rows.filled_by(lane => even[lane] >> 4)
  sum(rows.pick(tables.even[0], tables.even[1], even), rows.pick(tables.odd[0], tables.odd[1], odd))
}

// The bits that stay in lane i when it's shifted up by i bytes.
const kept: Row = rows.filled_by(lane => u64.max_value() <<% (8 * lane))

// Word k is the sum of the lanes of row k.
inline fn totals<width>(row_at: fn(Int) -> Row) -> Value {
  filled_by<width>(i => {
    var level = [rows.zero(); 8]
    for k in 0..8 {
      if 8 * i + k < width { level[k] = row_at(8 * i + k) }
    }

    for k in 0..4 {
      if 8 * i + 2 * k < width {
        level[k] = rows.sum_of_neighbors(level[2 * k], level[2 * k + 1])
      }
    }

    low = rows.sum_of_neighbor_pairs(
      level[0],
      if 8 * i + 2 < width { level[1] } else { rows.zero() },
    )
    high = if 8 * i + 4 < width {
      rows.sum_of_neighbor_pairs(level[2], if 8 * i + 6 < width { level[3] } else { rows.zero() })
    } else {
      rows.zero()
    }

    rows.sum_of_neighbor_pairs(low, high)
  })
}

pub inline fn filled_by<width>(row_at: fn(Int) -> Row) -> Value {
  [row_at(0), if width > 8 { row_at(1) } else { rows.zero() }]
}

pub inline fn load<width>(words: [u64]) -> Value {
  filled_by<width>(i => rows.filled_by(lane => if 8 * i + lane < width {
    words[8 * i + lane]
  } else {
    0
  }))
}

// The product of the low `width` words of each slice.
pub inline fn multiply<width>(a: [u64], b: [u64]) -> Halves {
  product<width>(load<width>(a), at => tables_at(b, at), b[width - 1])
}

// Returns the low and high words of the product.
pub inline fn multiply_words(a: u64, b: u64) -> (u64, u64) {
  tables = tables_at([b], 0)
  copies = rows.filled_by(_ => a)
  column = look_up(tables, copies, 0)
  low = rows.filled_by(lane => column[lane] <<% (8 * lane))
  high = rows.filled_by(lane => (column[lane] >> 8) >> (56 - 8 * lane))
  total = rows.sum_of_pairs(rows.sum_of_neighbors(low, high))
  (total[0], sum(total, lost_bits[Int(b >> 57)].apply(copies))[1])
}

// The product of two polynomials of up to 32 bits, for which one shuffle reads all the windows.
pub inline fn multiply_half_words(a: u64, b: u64) -> u64 {
  table = multiples([b], 0)
  found = rows.pick(table[0], table[1], rows.filled_by(lane => a >> (4 * lane)))
  var total: u64 = 0
  for lane in 0..8 { total ^= found[lane] <<% (4 * lane) }
  total
}
