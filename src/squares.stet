// Squares of packed words. The cross terms of a square cancel in pairs, so squaring only moves bit
// i to bit 2i.

must only panic explicitly

part proofs/spreading

import ./algebra { has_term, times, value_of }
import ./rows { BitIndex, Row, byte_of }

pub simd fn square(packed: [u64], edit out: [u64]) {
  require out.size == 2 * packed.size
  claim value_of(out) == times(value_of(packed), value_of(packed)) by {
    spreading_squares(packed, out)
  }

  for at in 0..packed.size - 7 by 8 {
    (low, high) = square_row(rows.load(packed, at))
    rows.store(edit out, 2 * at, low)
    rows.store(edit out, 2 * at + 8, high)
  }

  for at in packed.size / 8 * 8..packed.size {
    out[2 * at] = spread(packed[at])
    out[2 * at + 1] = spread(packed[at] >> 32)
  }
}

// Returns the low and the high row of the square.
pub inline fn square_row(row: Row) -> (Row, Row) {
  claim every lane in 0..8 {
    result.0[lane] == spread_half(row, lane) and result.1[lane] == spread_half(row, 8 + lane)
  }

  // Bytes are only quick to interleave within each pair of lanes, so each pair gets one word from
  // each half.
  dealt = rows.filled_by(lane => row[lane / 2 + lane % 2 * 4])
  even = rows.to_bytes(rows.look_up(spread_windows, dealt))
  odd = rows.to_bytes(rows.look_up(spread_windows, rows.filled_by(lane => dealt[lane] >> 4)))
  prove are_spread(row, even, odd)
  (low, high) = (interleaved(even, odd, 0), interleaved(even, odd, 8))
  prove every lane in 0..8 { low[lane] == spread_half(row, lane) } by {
    lane_is_spread(row, even, odd, 0, low, lane)
  }

  prove every lane in 0..8 { high[lane] == spread_half(row, 8 + lane) } by {
    lane_is_spread(row, even, odd, 8, high, lane)
  }

  (low, high)
}

const spread_windows: rows.RowBytes = rows.array_of(window => u8(spread(u64(window % 16))))

inline fn interleaved(even: rows.RowBytes, odd: rows.RowBytes, first: Int) -> Row {
  proved require first == 0 or first == 8
  claim is_interleaved(result, even, odd, first)

  rows.from_bytes(at => {
    from = at / 16 * 16 + first + at % 16 / 2
    if at % 2 == 0 { even[from] } else { odd[from] }
  })
}

// Moves the low 32 bits to the even places.
pub inline fn spread(word: u64) -> u64 {
  claim every i in 0..32 { ((result >> (2 * i)) & 3) == ((word >> i) & 1) } by bits

  var bits = word & 0xffff_ffff
  bits = (bits | (bits <<% 16)) & 0x0000_ffff_0000_ffff
  bits = (bits | (bits <<% 8)) & 0x00ff_00ff_00ff_00ff
  bits = (bits | (bits <<% 4)) & 0x0f0f_0f0f_0f0f_0f0f
  bits = (bits | (bits <<% 2)) & 0x3333_3333_3333_3333
  (bits | (bits <<% 1)) & 0x5555_5555_5555_5555
}

// Undoes `square`, after a shift down by `first`. The bits in between are left out.
pub simd fn square_root(packed: [u64], first: BitIndex, edit out: [u64]) {
  require out.size == packed.size.ceil_div(2)

  for at in 0..packed.size / 2 {
    out[at] = gather(packed[2 * at] >> first) | (gather(packed[2 * at + 1] >> first) << 32)
  }

  if packed.size % 2 == 1 {
    out[packed.size / 2] = gather(packed[packed.size - 1] >> first)
  }
}

// Moves the bits in the even places to the low 32.
inline fn gather(word: u64) -> u64 {
  claim result <= 0xffff_ffff and spread(result) == (word & 0x5555_5555_5555_5555) by bits

  var bits = word & 0x5555_5555_5555_5555
  bits = (bits | (bits >> 1)) & 0x3333_3333_3333_3333
  bits = (bits | (bits >> 2)) & 0x0f0f_0f0f_0f0f_0f0f
  bits = (bits | (bits >> 4)) & 0x00ff_00ff_00ff_00ff
  bits = (bits | (bits >> 8)) & 0x0000_ffff_0000_ffff
  (bits | (bits >> 16)) & 0xffff_ffff
}
