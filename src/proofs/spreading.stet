// Why spreading a polynomial's bits squares it.

part of squares

// Word `at` of a square.
pub spec fn spread_half(packed: [u64], at: Int) -> u64 {
  require at >= 0

  spread(algebra.word_at(packed, at / 2) >> (32 * (at % 2)))
}

pub proof fn spreading_squares(packed: [u64], out: [u64]) {
  require out.size == 2 * packed.size, every i in 0..out.size { out[i] == spread_half(packed, i) }
  claim value_of(out) == times(value_of(packed), value_of(packed))

  k = algebra.difference(value_of(out), times(value_of(packed), value_of(packed)))
  algebra.terms_of_square(value_of(packed), k)
  if k < 64 * out.size {
    word = packed[k / 128]
    spread_bit(word >> (32 * (k / 64 % 2)), k % 64)
    prove k / 2 / 64 == k / 128 and k / 2 % 64 == 32 * (k / 64 % 2) + k % 64 / 2
  }

  algebra.compare(value_of(out), times(value_of(packed), value_of(packed)))
}

proof fn spread_bit(word: u64, k: BitIndex) {
  claim has_bit(spread(word), k) == (k % 2 == 0 and has_bit(word, k / 2)) by bits
}

proof fn spread_byte(word: u64, side: Int, i: Int) {
  require 0 <= side < 2, 0 <= i < 8

  spec byte = byte_of(if i % 2 == 0 { word } else { word >> 4 }, 4 * side + i / 2)
  claim byte_of(spread(word >> (32 * side)), i) == spread_windows[byte & 63]
}

// Whether these are the two halves of each byte of the row, spread and dealt as `square_row` does.
spec fn are_spread(row: Row, even: rows.RowBytes, odd: rows.RowBytes) -> Bool {
  every at in 0..64 {
    word = row[at / 8 / 2 + at / 8 % 2 * 4]
    even[at] == spread_windows[byte_of(word, at % 8) & 63]
      and odd[at] == spread_windows[byte_of(word >> 4, at % 8) & 63]
  }
}

spec fn is_interleaved(half: Row, even: rows.RowBytes, odd: rows.RowBytes, first: Int) -> Bool {
  require first == 0 or first == 8

  every lane in 0..8 {
    every i in 0..8 {
      from = lane / 2 * 16 + first + 4 * (lane % 2) + i / 2
      byte_of(half[lane], i) == if i % 2 == 0 { even[from] } else { odd[from] }
    }
  }
}

proof fn lane_is_spread(
  row: Row,
  even: rows.RowBytes,
  odd: rows.RowBytes,
  first: Int,
  half: Row,
  lane: Int,
) {
  require first == 0 or first == 8, 0 <= lane < 8
  require are_spread(row, even, odd), is_interleaved(half, even, odd, first)
  claim half[lane] == spread_half(row, first + lane)

  word = row[(first + lane) / 2]
  prove every i in 0..8 {
    byte_of(half[lane], i) == byte_of(spread(word >> (32 * (lane % 2))), i)
  } by {
    spread_byte(word, lane % 2, i)
  }
}
