// Euclid's algorithm in rounds, by Lehmer's method. A round finds its steps from the top word of
// each remainder, and then applies them all to the other words through window tables.

part proofs/lehmer

import cpu/simd512

import ./algebra {
  compare, degree_of, low_part, plus, shift_down, shift_up, times, value_of, word_at,
}
import ./proofs/pairs { Mix, Progress, Two, cross, dot }
import ./rows { Row, sum }

// A round lowers the degree by about this much. Its multipliers' tables then fit in 32-bit lanes.
pub const max_reach = 28
type Reach = Int where 0 <= it <= max_reach

// The same eight words of two successive remainders, or of their cofactors.
pub data Strip { upper: Row, lower: Row }

// Whether the remainders themselves are wanted. If not, bits that can't affect a step are left out.
pub type Wanted = remainders | steps

// The degree of the upper remainder, and the one that the lower remainder has to get below.
pub data Degrees { upper: Size, goal: Size }

// Takes steps until the lower remainder's degree is less than the goal, and then returns true.
// Returns false sooner if it comes to a quotient that's too long for a round. The upper remainder
// can't have the smaller degree.
//
// `cofactors` holds `column_count` columns of equal size, which have `cofactor_bits` bits at first,
// and room for one more for each bit between the two degrees.
pub simd fn advance(
  edit remainders: [Strip],
  degrees: Degrees,
  wanted: Wanted,
  edit cofactors: [Strip],
  column_count: Size,
  cofactor_bits: Size,
) -> Bool {
  simd512.enable()
  column_size = if column_count == 0 { 0 } else { cofactors.size / column_count }
  var degree = degrees.upper
  loop {
    lower = top_word(remainders, degree, strip => strip.lower)
    reach = Reach.of(min(degree - degrees.goal, max_reach)) else return true
    if lower.leading_zeros() > reach { return degree - lower.leading_zeros() < degrees.goal }

    steps = find_steps(top_word(remainders, degree, strip => strip.upper), lower, reach)
    tables = tables_of(steps)
    lowest = if wanted is :steps { max(0, 2 * degrees.goal - degree) / 512 } else { 0 }
    apply(tables, edit remainders[lowest..degree / 512 + 1])

    degree -= steps.drop
    used = (cofactor_bits + degrees.upper - degree).ceil_div(512)
    for column in 0..column_count {
      apply(tables, edit cofactors.chunk(column, column_size)[..used])
    }
  }
}

// The 64 bits from `degree` down.
inline fn top_word(strips: [Strip], degree: Size, side: fn(Strip) -> read Row) -> u64 {
  at = degree / 64
  below = if at == 0 { 0 } else { side(strips[(at - 1) / 8])[(at - 1) % 8] }
  (side(strips[at / 8])[at % 8] <<% (63 - degree % 64)) | ((below >> 1) >> (degree % 64))
}

// What each new remainder is made from. The low half of a word multiplies the old upper remainder,
// and the high half the old lower one. `drop` is how much the upper remainder's degree falls.
data Steps { upper: u64, lower: u64, drop: Int }

// Takes steps until a remainder's degree is more than `reach` below where the upper one's began.
//
// Both remainders are kept shifted up to the top of their words, so a step is one exclusive-or. A
// remainder's multipliers are kept shifted by the other one's degree, which lines them up too.
inline fn find_steps(upper: u64, lower: u64, reach: Reach) -> Steps {
  require lower.leading_zeros() <= reach
  spec tops = Two { upper, lower }
  spec is_top = upper.leading_zeros() == 0
  claim 0 <= result.drop <= reach
  claim if is_top { result.are_for(tops, 63, reach) }

  var fresh_depth = 0, kept_depth = lower.leading_zeros()
  var fresh = upper, kept = lower <<% kept_depth
  var fresh_multipliers = u64(1) << (31 - kept_depth), kept_multipliers = u64(1) << 63
  var unshifted = kept_multipliers, rest_depth = 0
  spec var last_rest = upper
  proof lined_up_at_first(upper, lower, kept_depth)
  while fresh_depth <= reach {
    invariant 0 <= rest_depth <= kept_depth <= reach, rest_depth <= fresh_depth <= rest_depth + 64
    invariant if is_top {
      are_lined_up(tops, last_rest, fresh_multipliers, rest_depth, kept, unshifted, kept_depth)
        and kept.leading_zeros() == 0
        and fresh_depth == rest_depth + last_rest.leading_zeros()
    }

    invariant if is_top and fresh_depth <= reach {
      fresh == last_rest <<% (fresh_depth - rest_depth)
        and kept_multipliers == unshifted >> (fresh_depth - rest_depth)
    }

    proof if is_top {
      lined_up_after_shift(
        tops, last_rest, fresh_multipliers, rest_depth, kept, unshifted, kept_depth,
      )
      prove fresh.leading_zeros() == 0
      if fresh_depth > kept_depth {
        lined_up_either_way(
          tops, fresh, fresh_multipliers, fresh_depth, kept, kept_multipliers, kept_depth,
        )
        lined_up_after_sum(
          tops, kept, kept_multipliers, kept_depth, fresh, fresh_multipliers, fresh_depth,
        )
      } else {
        lined_up_after_sum(
          tops, fresh, fresh_multipliers, fresh_depth, kept, kept_multipliers, kept_depth,
        )
      }
    }

    is_smaller = fresh_depth > kept_depth
    rest = fresh ^ kept
    kept = if is_smaller { fresh } else { kept }
    unshifted = if is_smaller { fresh_multipliers } else { kept_multipliers }
    fresh_multipliers ^= kept_multipliers
    rest_depth = if is_smaller { kept_depth } else { fresh_depth }
    kept_depth = if is_smaller { fresh_depth } else { kept_depth }

    // If there are 64 zeros, the loop ends without using what they shift.
    zeros = rest.leading_zeros()
    fresh_depth = rest_depth + zeros
    fresh = rest <<% (zeros % 64)
    kept_multipliers = unshifted >> (zeros % 64)
    spec last_rest = rest
  }

  proof if is_top {
    steps_are_found(
      tops, last_rest, fresh_multipliers, rest_depth, kept, unshifted, kept_depth, reach,
    )
  }

  Steps {
    upper: unshifted >> (31 - rest_depth),
    lower: fresh_multipliers >> (31 - kept_depth),
    drop: kept_depth,
  }
}

// A row as 16 lanes. A multiplier's window table is one of these too.
type Narrow = [u32; 16]

// Item [i][j] is the table of what old remainder j is multiplied by in new remainder i.
type Tables = [[Narrow; 2]; 2]

inline fn tables_of(steps: Steps) -> Tables {
  [
    [table_of(u32.wrap(steps.upper)), table_of(u32(steps.upper >> 32))],
    [table_of(u32.wrap(steps.lower)), table_of(u32(steps.lower >> 32))],
  ]
}

inline fn table_of(multiplier: u32) -> Narrow {
  copies = narrow_by(_ => multiplier)
  var total = [u32(0); 16]
  for bit in 0..4 {
    total = narrow_by(lane => total[lane] ^ ((copies[lane] <<% bit) & lanes_with[bit][lane]))
  }

  total
}

// Lane i of row b is all ones if bit b of i is set.
const lanes_with: [Narrow; 4] = rows.array_of(lanes_with_bit)

fn lanes_with_bit(bit: Int) -> Narrow {
  narrow_by(lane => if ((lane >> bit) & 1) == 1 { u32.max_value() } else { 0 })
}

inline fn narrow_by(lane_at: fn(Int) -> u32) -> Narrow {
  var row = [u32(0); 16]
  for lane in 0..16 { row[lane] = lane_at(lane) }
  row
}

inline fn narrow(row: Row) -> Narrow {
  bytes = rows.to_bytes(row)
  narrow_by(lane => bytes.load_le32(4 * lane))
}

inline fn wide(row: Narrow) -> Row {
  rows.from_bytes(at => u8.wrap(row[at / 4] >> (8 * (at % 4))))
}

inline fn apply(tables: Tables, edit strips: [Strip]) {
  var upper_carries = [u32(0); 16], lower_carries = [u32(0); 16]
  for edit strip in strips {
    upper = narrow(strip.upper)
    lower = narrow(strip.lower)
    strip.upper = combine(tables[0], upper, lower, edit upper_carries)
    strip.lower = combine(tables[1], upper, lower, edit lower_carries)
  }
}

// `carries` has what each lane of the last strip's products put in the lane above it.
inline fn combine(tables: [Narrow; 2], upper: Narrow, lower: Narrow, edit carries: Narrow) -> Row {
  var low = [u32(0); 16], high = [u32(0); 16]
  for window in reverse 0..8 {
    first = narrow_by(lane => tables[0][Int((upper[lane] >> (4 * window)) & 15)])
    second = narrow_by(lane => tables[1][Int((lower[lane] >> (4 * window)) & 15)])
    high = narrow_by(lane => (high[lane] <<% 4) | (low[lane] >> 28))
    low = narrow_by(lane => (low[lane] <<% 4) ^ first[lane] ^ second[lane])
  }

  carried = narrow_by(lane => if lane == 0 { carries[15] } else { high[lane - 1] })
  carries = high
  sum(wide(low), wide(carried))
}
