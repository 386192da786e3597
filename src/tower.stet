// The fields that the transform works in. A byte is an element of GF(2^8), as in AES, and a `Wide`
// is an element of GF(2^16).
//
// Cantor's basis has v0 = 1, and each next element solves v^2 + v = the one before. The first eight
// are bytes, and v8 extends them to `Wide`s.

import ./rows { ByteMap, Row, sum }

// The element low + high * v8.
pub data Wide { low: u8, high: u8 }

// 64 `Wide`s, one in each byte of the two rows.
pub data WideRow { low: Row, high: Row }

pub fn times(a: u8, b: u8) -> u8 {
  var total: u8 = 0
  for bit in reverse 0..8 {
    total = (total <<% 1) ^ ((total >> 7) * 0x1b) ^ (((b >> bit) & 1) * a)
  }

  total
}

// The first byte that passes the test.
inline fn solve(is_solution: fn(u8) -> Bool) -> u8? {
  for byte in 0..256 {
    if is_solution(u8(byte)) { return u8(byte) }
  }

  none
}

fn cantor_basis() -> List<Wide>? {
  var found: List<Wide> = [Wide { low: 1, high: 0 }]
  for i in 0..7 {
    found.push(Wide { low: try solve(v => step_down(v) == found[i].low), high: 0 })
  }

  found.push(Wide { low: 0, high: 1 })
  for i in 8..15 {
    high =
      try solve(v => step_down(v) == found[i].high and has_step_up(carried(found[i], v, found[7])))
    found.push(Wide {
      low: try solve(v => step_down(v) == carried(found[i], high, found[7])),
      high,
    })
  }

  found
}

fn step_down(v: u8) -> u8 { times(v, v) ^ v }

// Whether some v has v^2 + v equal to this, which is so if its trace is zero.
fn has_step_up(value: u8) -> Bool {
  var total = value
  for _ in 1..8 { total = times(total, total) ^ value }
  total == 0
}

// What the low byte of a solution for `goal` has to step down to, given its high byte.
fn carried(goal: Wide, high: u8, v7: Wide) -> u8 { goal.low ^ times(times(high, high), v7.low) }

fn sums_of(eight: [Wide]) -> [Wide; 256] {
  require eight.size == 8

  var sums = [Wide { low: 0, high: 0 }; 256]
  for index in 1..256 {
    sums[index] = sums[index & (index - 1)].plus(eight[index.trailing_zeros()])
  }

  sums
}

inline fn Wide.plus(self, other: Wide) -> Wide {
  Wide { low: @low ^ other.low, high: @high ^ other.high }
}

const basis: List<Wide> = cantor_basis() else panic("no byte solves an equation")
const low_points: [Wide; 256] = sums_of(basis[..8])
const high_points: [Wide; 256] = sums_of(basis[8..])

// The sum of the basis elements that the bits of `index` pick.
pub inline fn point(index: Int) -> Wide { low_points[index & 255].plus(high_points[index >> 8]) }

// The window tables for multiplying by each byte.
const tables: [ByteMap; 256] = all_tables()
const times_v7: [u8; 256] = multiples_of(basis[7].low)

fn all_tables() -> [ByteMap; 256] {
  var all = [ByteMap { even: [0; 16], odd: [0; 16] }; 256]
  for window in 0..16 {
    for byte, product in multiples_of(u8(window)) { all[byte].even[window] = product }
    for byte, product in multiples_of(u8(16 * window)) { all[byte].odd[window] = product }
  }

  all
}

pub fn multiples_of(factor: u8) -> [u8; 256] {
  var multiples = [u8(0); 256]
  for byte in 0..256 { multiples[byte] = times(factor, u8(byte)) }
  multiples
}

// Multiplies each of a row's 64 bytes.
pub inline fn scaled(row: Row, factor: u8) -> Row { tables[factor].apply(row) }

// This uses v8^2 = v8 + v7.
pub inline fn WideRow.scaled(self, factor: Wide) -> WideRow {
  WideRow {
    low: sum(scaled(@low, factor.low), scaled(@high, times_v7[factor.high])),
    high: sum(scaled(@low, factor.high), scaled(@high, factor.low ^ factor.high)),
  }
}

// A product, from the products of its factors' low bytes, of their high bytes and of their sums.
pub inline fn recombined(lows: Row, highs: Row, sums: Row) -> WideRow {
  WideRow { low: sum(lows, scaled(highs, times_v7[1])), high: sum(sums, lows) }
}

pub inline fn WideRow.plus(self, other: WideRow) -> WideRow {
  WideRow { low: sum(@low, other.low), high: sum(@high, other.high) }
}
