// Squaring many times over, modulo a long polynomial whose other terms are few and in its lower
// half. Two folds by shifts then reduce each square, and nothing is allocated in between.

import cpu/simd512

import ./rows { BitIndex, Row, sum }
import ./squares

// A shift down, as whole rows, whole words and bits.
data Drop { rows: Size, lanes: Row, bits: BitIndex, kept: u64 }

fn Drop.new(shift: Size) -> Drop {
  Drop {
    rows: shift / 512,
    lanes: rows.filled_by(lane => u64(shift / 64 % 8 + lane)),
    bits: shift % 64,
    kept: u64.max_value() >> (shift % 64),
  }
}

// Reads successive rows of a shifted polynomial. A load that straddled two rows would have to wait
// until both had been stored, so this only loads whole ones.
data Reader { drop: Drop, source: Row, turned: Row }

inline fn Reader.new(drop: Drop, from: [Row], first: Size) -> Reader {
  var reader = Reader { drop, source: from[first + drop.rows], turned: rows.zero() }
  reader.load(from[first + drop.rows + 1])
  reader
}

inline fn Reader.load(edit self, source: Row) {
  picked = rows.pick(@source, source, @drop.lanes)
  @turned = rows.filled_by(lane => picked[lane].rotate_right(@drop.bits))
  @source = source
}

inline fn Reader.next(edit self, from: [Row], at: Size) -> Row {
  low = @turned
  @load(from[at + @drop.rows + 2])
  high = rows.lanes_down(low, @turned, 1)
  rows.filled_by(lane => high[lane] ^ ((low[lane] ^ high[lane]) & @drop.kept))
}

// A term between the leading one and 1, and the rows that folding by it changes.
data Tap { drop: Drop, quotient_end: Size, remainder_start: Size }

// The modulus has the terms x^degree, 1, and x^(degree - gap) for each gap.
pub simd fn square(value: [u64], count: Size, degree: Size, gaps: [Size]) -> List<u64> {
  require degree >= 512, gaps.all(gap => degree <= 2 * gap < 2 * degree)

  simd512.enable()
  edge = degree / 512
  low_bits = rows.filled_by(lane => {
    kept = (degree % 512 - 64 * lane).clamp(0, 64)
    if kept == 64 { u64.max_value() } else { (u64(1) << kept) - 1 }
  })

  drop = Drop(degree)
  taps = gaps.map(gap => {
    Tap {
      drop: Drop(gap),
      quotient_end: (2 * degree - gap) / 512 + 1,
      remainder_start: (degree - gap) / 512,
    }
  })

  var remainder = List.filled_by(edge + 1, i => rows.load_padded(value, 8 * i))
  var whole = List.filled(2 * edge + 5, rows.zero())
  for _ in 0..count {
    for i, row in remainder { (whole[2 * i], whole[2 * i + 1]) = squares.square_row(row) }

    // The first fold turns the bits from x^degree up into the quotient.
    unfolded = whole[edge]
    for tap in taps {
      var reader = Reader(tap.drop, whole, edge)
      for i in edge..tap.quotient_end { whole[i] = sum(whole[i], reader.next(whole, i)) }
    }

    quotient_edge = rows.filled_by(lane => whole[edge][lane] & ~low_bits[lane])
    whole[edge] = sum(quotient_edge, rows.masked(unfolded, low_bits))

    // The second adds the quotient at each of the other terms.
    var quotient = Reader(drop, whole, 0)
    for i in 0..remainder.size { remainder[i] = sum(whole[i], quotient.next(whole, i)) }
    whole[edge] = quotient_edge
    whole[edge - 1] = rows.zero()
    for tap in taps {
      var reader = Reader(tap.drop, whole, tap.remainder_start)
      for i in tap.remainder_start..remainder.size {
        remainder[i] = sum(remainder[i], reader.next(whole, i))
      }
    }

    remainder[edge] = rows.masked(remainder[edge], low_bits)
  }

  var packed = List.filled(8 * remainder.size, u64(0))
  for i, row in remainder { rows.store(edit packed, 8 * i, row) }
  packed
}
