// The first four levels of a transform, which take its coefficients from bits to bytes.
//
// A piece's words are cut into 16 planes. The 16 bits at one place in each plane are a polynomial
// in the novel basis, and its values at points 16 and 18 are two bytes that say just as much. The
// other 14 points between 16 and 32 are conjugates of those two, so they're never worked out.

import cpu/simd512

import ./rows { ByteMap, Row, sum }
import ./tower

// Item [i][j] is what byte j adds to byte i.
type PairMap = [[ByteMap; 2]; 2]

const to_values: PairMap = pair_map(plane_values())
const to_planes: PairMap = pair_map(inverse(plane_values()) else panic("the map is singular"))

// The two values of each polynomial of the basis.
fn plane_values() -> [u16; 16] {
  var values = [u16(0); 16]
  for plane in 0..16 {
    for side in 0..2 {
      var value: u8 = 1
      for bit in 0..4 {
        if ((plane >> bit) & 1) == 1 {
          value = tower.times(value, tower.point((16 + 2 * side) >> bit).low)
        }
      }

      values[plane] |= u16(value) << (8 * side)
    }
  }

  values
}

// Inverts a linear map that's given by each bit's image, by Gauss and Jordan's method.
fn inverse(take images: [u16; 16]) -> [u16; 16]? {
  var sources = [u16(0); 16]
  for bit in 0..16 { sources[bit] = u16(1) << bit }
  for bit in 0..16 {
    found = try images[bit..].find_where(image => ((image >> bit) & 1) == 1)
    images.swap(bit, bit + found)
    sources.swap(bit, bit + found)
    for other in 0..16 {
      if other != bit and ((images[other] >> bit) & 1) == 1 {
        images[other] ^= images[bit]
        sources[other] ^= sources[bit]
      }
    }
  }

  sources
}

fn pair_map(images: [u16; 16]) -> PairMap {
  var map = [[ByteMap { even: [0; 16], odd: [0; 16] }; 2]; 2]
  for bit, image in images {
    for side in 0..2 {
      edit part = map[side][bit / 8]
      edit table = if bit % 8 < 4 { part.even } else { part.odd }
      for window in 0..16 {
        if ((window >> (bit % 4)) & 1) == 1 { table[window] ^= u8.wrap(image >> (8 * side)) }
      }
    }
  }

  map
}

inline fn apply(map: PairMap, first: Row, second: Row) -> (Row, Row) {
  (
    sum(map[0][0].apply(first), map[0][1].apply(second)),
    sum(map[1][0].apply(first), map[1][1].apply(second)),
  )
}

// Fills a piece from the remainder of `novel` by the piece's modulus. That's the sum of its first
// two stretches of the piece's size.
pub simd fn enter(edit piece: [Row], novel: [u64]) {
  simd512.enable()
  match piece.size {
    2 => enter_by<1>(edit piece, novel)
    4 => enter_by<2>(edit piece, novel)
    8 => enter_by<4>(edit piece, novel)
    else => enter_by<8>(edit piece, novel)
  }
}

// Overwrites `remainder` with the words that a piece was filled from.
pub simd fn leave(piece: [Row], edit remainder: [u64]) {
  simd512.enable()
  match piece.size {
    2 => leave_by<1>(piece, edit remainder)
    4 => leave_by<2>(piece, edit remainder)
    8 => leave_by<4>(piece, edit remainder)
    else => leave_by<8>(piece, edit remainder)
  }
}

// Takes `width` words from each plane at a time.
inline fn enter_by<width>(edit piece: [Row], novel: [u64]) {
  half = piece.size / 2
  stride = 8 * half / width
  for start in 0..half by width {
    var group = [rows.zero(); 2 * width]
    for i in 0..2 * width {
      at = start + i * stride
      group[i] = sum(row_or_zero(novel, at), row_or_zero(novel, at + 8 * piece.size))
    }

    if width >= 2 { group = rows.unzipped<width>(group) }
    if width >= 4 { group = rows.unzipped<width>(group) }
    if width >= 8 { group = rows.unzipped<width>(group) }
    for i in 0..width {
      (first, second) = apply(to_values, transposed(group[2 * i]), transposed(group[2 * i + 1]))
      piece[start + i] = first
      piece[half + start + i] = second
    }
  }
}

inline fn leave_by<width>(piece: [Row], edit remainder: [u64]) {
  half = piece.size / 2
  stride = 8 * half / width
  for start in 0..half by width {
    var group = [rows.zero(); 2 * width]
    for i in 0..width {
      (first, second) = apply(to_planes, piece[start + i], piece[half + start + i])
      group[2 * i] = transposed(first)
      group[2 * i + 1] = transposed(second)
    }

    if width >= 2 { group = rows.zipped<width>(group) }
    if width >= 4 { group = rows.zipped<width>(group) }
    if width >= 8 { group = rows.zipped<width>(group) }
    for i in 0..2 * width { rows.store(edit remainder, start + i * stride, group[i]) }
  }
}

inline fn row_or_zero(words: [u64], at: Size) -> Row {
  if at + 8 <= words.size { rows.load(words, at) } else { rows.zero() }
}

// Exchanges bit r of each byte of lane t with bit t of the same byte of lane r.
inline fn transposed(row: Row) -> Row {
  exchanged<4>(
    exchanged<2>(exchanged<1>(row, 0x5555_5555_5555_5555), 0x3333_3333_3333_3333),
    0x0f0f_0f0f_0f0f_0f0f,
  )
}

inline fn exchanged<step>(row: Row, low_bits: u64) -> Row {
  partner = rows.filled_by(lane => row[lane ^ step])
  turns = rows.filled_by(lane => if (lane & step) == 0 { u64(step) } else { u64(64 - step) })
  kept = rows.filled_by(lane => if (lane & step) == 0 { low_bits } else { ~low_bits })
  turned = rows.filled_by(lane => partner[lane].rotate_left(Int(turns[lane])))
  rows.filled_by(lane => (row[lane] & kept[lane]) | (turned[lane] & ~kept[lane]))
}
