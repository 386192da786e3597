// Rows of eight words, which a `simd fn` keeps in vector registers. Each function here becomes an
// instruction or two, once it's inlined with its counts known.

import ./algebra { plus, shift_up, value_of, word_at }
import ./proofs/bytewise

pub type Row = [u64; 8]
pub type RowBytes = [u8; 64]
pub type RowHalves = [u32; 16]
pub type BitIndex = Int where 0 <= it < 64
pub type Lane = Int where 0 <= it < 8
pub type LaneCount = Int where 0 <= it <= 8

pub inline fn zero() -> Row { [0; 8] }

pub inline fn filled_by(word_in: fn(Int) -> u64) -> Row {
  var row = zero()
  for lane in 0..8 { row[lane] = word_in(lane) }
  row
}

pub inline fn copies_of(word: u64) -> Row { filled_by(_ => word) }

pub inline fn array_of<T: Plain, size>(item_at: fn(Int) -> T) -> [T; size] {
  var items = [item_at(0); size]
  for i in 1..size { items[i] = item_at(i) }
  items
}

pub inline fn load(words: [u64], at: Int) -> Row {
  claim every lane in 0..8 { result[lane] == word_at(words, at + lane) }

  source = words[at..at + 8]
  var row = zero()
  for lane in 0..8 { row[lane] = source[lane] }
  row
}

// Reads zeros past the end of `words`.
pub inline fn load_padded(words: [u64], at: Size) -> Row {
  claim every lane in 0..8 { result[lane] == word_at(words, at + lane) }

  if at + 8 <= words.size { return load(words, at) }

  // Putting the words in their lanes through memory would stall the load that follows.
  var row = zero()
  for i in reverse at..words.size { row = lanes_up(row, copies_of(words[i]), 1) }

  row
}

pub inline fn store(edit words: [u64], at: Int, row: Row) {
  claim every i in 0..words.size {
    words[i] == if at <= i < at + 8 { row[i - at] } else { (old words)[i] }
  }

  edit target = words[at..at + 8]
  for lane in 0..8 { target[lane] = row[lane] }
}

pub inline fn add_to(edit words: [u64], at: Int, row: Row) {
  claim value_of(words) == plus(value_of(old words), shift_up(value_of(row), 64 * at)) by {
    algebra.added_at(old words, at, row, words)
  }

  store(edit words, at, sum(load(words, at), row))
}

pub inline fn sum(a: Row, b: Row) -> Row {
  claim every lane in 0..8 { result[lane] == a[lane] ^ b[lane] }

  filled_by(lane => a[lane] ^ b[lane])
}

pub inline fn masked(row: Row, mask: Row) -> Row {
  claim every lane in 0..8 { result[lane] == row[lane] & mask[lane] }

  filled_by(lane => row[lane] & mask[lane])
}

// Moves the words up, and fills the gap from the top of `below`.
pub inline fn lanes_up(row: Row, below: Row, count: LaneCount) -> Row {
  claim every lane in 0..8 {
    result[lane] == if lane < count { below[lane + 8 - count] } else { row[lane - count] }
  }

  filled_by(lane => if lane < count { below[lane + 8 - count] } else { row[lane - count] })
}

// The same as `lanes_up`, for a count that's only known as the program runs.
pub inline fn slide_up(row: Row, below: Row, count: LaneCount) -> Row {
  pick(below, row, filled_by(lane => u64(lane) + u64(8 - count)))
}

// The low four bits of each lane of `indexes` pick one of the two rows' 16 words.
pub inline fn pick(low: Row, high: Row, indexes: Row) -> Row {
  claim every lane in 0..8 {
    at = Int(indexes[lane] & 15)
    result[lane] == if at < 8 { low[at] } else { high[at - 8] }
  }

  var both = [u64(0); 16]
  for lane in 0..8 { both[lane] = low[lane] }
  for lane in 0..8 { both[8 + lane] = high[lane] }
  filled_by(lane => both[Int(indexes[lane] & 15)])
}

// Moves the words down, and fills the gap from the bottom of `above`.
pub inline fn lanes_down(row: Row, above: Row, count: LaneCount) -> Row {
  lanes_up(above, row, 8 - count)
}

// Shifts each word up, and fills its gap from the top of the same lane of `below`.
pub inline fn bits_up(row: Row, below: Row, count: BitIndex) -> Row {
  claim every lane in 0..8 { result[lane] == joined_up(row[lane], below[lane], count) }

  filled_by(lane => joined_up(row[lane], below[lane], count))
}

// A count for `shifted_up`, with 63 minus that count worked out ahead of time.
pub data Shift { count: BitIndex, rest: BitIndex } where count + rest == 63

pub inline fn Shift.new(count: BitIndex) -> Shift { Shift { count, rest: 63 - count } }

// The same as `bits_up`, for a count that's only known as the program runs.
pub inline fn shifted_up(row: Row, below: Row, shift: Shift) -> Row {
  claim every lane in 0..8 {
    result[lane] == bytewise.joined(row[lane], below[lane], shift.count)
  }

  filled_by(lane => (row[lane] <<% shift.count) ^ ((below[lane] >> 1) >> shift.rest))
}

pub inline fn joined_up(word: u64, below: u64, count: BitIndex) -> u64 {
  if count == 0 { word } else { (word <<% count) | (below >> (64 - count)) }
}

// Puts the words from even places first, and then those from odd places.
pub inline fn unzipped<width>(group: [Row; 2 * width]) -> [Row; 2 * width] {
  claim every i in 0..2 * width {
    every lane in 0..8 {
      result[i][lane] == group[2 * (i % width) + lane / 4][2 * lane % 8 + i / width]
    }
  }

  var moved = group
  for i in 0..width {
    both = [group[2 * i], group[2 * i + 1]]
    moved[i] = filled_by(lane => both[lane / 4][2 * lane % 8])
    moved[width + i] = filled_by(lane => both[lane / 4][2 * lane % 8 + 1])
  }

  moved
}

// Undoes `unzipped`.
pub inline fn zipped<width>(group: [Row; 2 * width]) -> [Row; 2 * width] {
  var moved = group
  for i in 0..width {
    both = [group[i], group[width + i]]
    moved[2 * i] = filled_by(lane => both[lane % 2][lane / 2])
    moved[2 * i + 1] = filled_by(lane => both[lane % 2][4 + lane / 2])
  }

  moved
}

pub spec fn byte_of(word: u64, i: Int) -> u8 {
  require 0 <= i < 8

  u8.wrap(word >> (8 * i))
}

pub inline fn to_bytes(row: Row) -> RowBytes {
  claim every at in 0..64 { result[at] == byte_of(row[at / 8], at % 8) }

  var bytes = [u8(0); 64]
  for at in 0..64 { bytes[at] = u8.wrap(row[at / 8] >> (8 * (at % 8))) }
  bytes
}

pub inline fn from_bytes(byte_at: fn(Int) -> u8) -> Row {
  var bytes = [u8(0); 64]
  for at in 0..64 { bytes[at] = byte_at(at) }
  packed(bytes)
}

inline fn packed(bytes: RowBytes) -> Row {
  claim every lane in 0..8 {
    every i in 0..8 { byte_of(result[lane], i) == bytes[8 * lane + i] }
  }

  filled_by(lane => bytes.load_le64(8 * lane))
}

pub spec fn half_of(word: u64, i: Int) -> u32 {
  require 0 <= i < 2

  u32.wrap(word >> (32 * i))
}

pub inline fn halves_by(half_at: fn(Int) -> u32) -> RowHalves {
  var halves = [u32(0); 16]
  for at in 0..16 { halves[at] = half_at(at) }
  halves
}

// These two go through bytes, which the compiler knows that it needn't move.
pub inline fn to_halves(row: Row) -> RowHalves {
  claim every at in 0..16 { result[at] == half_of(row[at / 2], at % 2) }

  bytes = to_bytes(row)
  halves_by(at => bytes.load_le32(4 * at))
}

pub inline fn from_halves(halves: RowHalves) -> Row {
  claim every lane in 0..8 {
    result[lane] == u64(halves[2 * lane]) | (u64(halves[2 * lane + 1]) << 32)
  }

  from_bytes(at => u8.wrap(halves[at / 4] >> (8 * (at % 4))))
}

pub spec fn picked_halves(table: RowHalves, indexes: u64) -> u64 {
  u64(table[indexes & 15]) | (u64(table[(indexes >> 32) & 15]) << 32)
}

// The low four bits of each half of a word of `indexes` pick that half of the result.
pub inline fn pick_halves(table: RowHalves, indexes: Row) -> Row {
  claim every lane in 0..8 { result[lane] == picked_halves(table, indexes[lane]) }

  entries = copy table
  windows = to_halves(indexes)
  var found = [u32(0); 16]
  for at in 0..16 { found[at] = entries[windows[at] & 15] }
  from_halves(found)
}

pub type Window = u8 where it < 16

// The low and the high four bits of each byte of a row.
pub data Windows { even: [Window; 64], odd: [Window; 64] }

pub inline fn windows_of(row: Row) -> Windows {
  claim every at in 0..64 {
    byte = row[at / 8] >> (8 * (at % 8))
    result.even[at] == byte & 15 and result.odd[at] == (byte >> 4) & 15
  }

  bytes = to_bytes(row)
  var even: [Window; 64] = [0; 64], odd: [Window; 64] = [0; 64]
  for at in 0..64 { even[at] = bytes[at] & 15 }
  for at in 0..64 { odd[at] = bytes[at] >> 4 }
  Windows { even, odd }
}

pub inline fn sum_of_lanes(row: Row) -> u64 {
  var total: u64 = 0
  for lane in 0..8 { total ^= row[lane] }
  total
}

// Each even lane gets the sum of its pair of lanes in `even`, and each odd lane that in `odd`.
pub inline fn sum_of_neighbors(even: Row, odd: Row) -> Row {
  claim every lane in 0..8 {
    result[lane]
      == if lane % 2 == 0 { even[lane] ^ even[lane + 1] } else { odd[lane - 1] ^ odd[lane] }
  }

  sum(
    filled_by(lane => if lane % 2 == 0 { even[lane] } else { odd[lane - 1] }),
    filled_by(lane => if lane % 2 == 0 { even[lane + 1] } else { odd[lane] }),
  )
}

// Adds each pair of lanes to its neighbor. The low half has the sums from `low`.
pub inline fn sum_of_neighbor_pairs(low: Row, high: Row) -> Row {
  claim every lane in 0..8 {
    at = lane / 2 % 2 * 4 + lane % 2
    result[lane] == if lane < 4 { low[at] ^ low[at + 2] } else { high[at] ^ high[at + 2] }
  }

  sum(
    filled_by(lane => if lane < 4 {
      low[lane / 2 * 4 + lane % 2]
    } else {
      high[lane / 2 * 4 + lane % 2 - 8]
    }),
    filled_by(lane => if lane < 4 {
      low[lane / 2 * 4 + lane % 2 + 2]
    } else {
      high[lane / 2 * 4 + lane % 2 - 6]
    }),
  )
}

// Each pair of lanes gets the sum of all four pairs.
pub inline fn sum_of_pairs(row: Row) -> Row {
  halves = sum(row, filled_by(lane => row[lane ^ 4]))
  sum(halves, filled_by(lane => halves[lane ^ 2]))
}

// The low six bits of each byte of `windows` pick a byte of the table.
pub inline fn look_up(table: RowBytes, windows: Row) -> Row {
  claim every lane in 0..8 {
    every i in 0..8 {
      byte_of(result[lane], i) == table[byte_of(windows[lane], i) & 63]
    }
  }

  bytes = to_bytes(windows)
  from_bytes(at => table[bytes[at] & 63])
}

// Four copies of a table make `look_up` read only the low four bits of each byte.
pub inline fn repeated(table: [u8; 16]) -> RowBytes {
  claim every at in 0..64 { result[at] == table[at % 16] }

  var copies = [u8(0); 64]
  for at in 0..64 { copies[at] = table[at % 16] }
  copies
}

// A linear map on bytes, as its values for the low four bits and for the high four.
pub data ByteMap { even: [u8; 16], odd: [u8; 16] }

// Whether each byte of `to` is the image of the same byte of `from`.
pub spec fn ByteMap.maps(self, from: u64, to: u64) -> Bool {
  every i in 0..8 {
    byte_of(to, i) == @even[(from >> (8 * i)) & 15] ^ @odd[((from >> (8 * i)) >> 4) & 15]
  }
}

pub inline fn ByteMap.apply(self, row: Row) -> Row {
  claim every lane in 0..8 { @maps(row[lane], result[lane]) }

  even = look_up(repeated(@even), row)
  odd = look_up(repeated(@odd), filled_by(lane => row[lane] >> 4))
  prove every lane in 0..8 {
    every i in 0..8 {
      byte_of(even[lane], i) == @even[(row[lane] >> (8 * i)) & 15]
        and byte_of(odd[lane], i) == @odd[((row[lane] >> (8 * i)) >> 4) & 15]
    }
  } by {
    prove (byte_of(row[lane] >> 4, i) & 63) % 16 == ((row[lane] >> (8 * i)) >> 4) & 15 by bits
  }

  prove every lane in 0..8 {
    every i in 0..8 {
      byte_of(even[lane] ^ odd[lane], i) == byte_of(even[lane], i) ^ byte_of(odd[lane], i)
    }
  }

  sum(even, odd)
}
