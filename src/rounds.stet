// Euclid's algorithm in rounds, by Lehmer's method. A round finds its steps from the top word of
// each remainder, and then applies them all to the other words through window tables.

part proofs/lehmer, proofs/strips

import cpu/simd512

import ./algebra {
  compare, degree_of, low_part, plus, shift_down, shift_up, times, value_of, word_at,
}
import ./proofs/pairs { Mix, Progress, Two, cross, dot }
import ./rows { Row, RowHalves, halves_by, sum }

// A round lowers the degree by about this much. Its multipliers' tables then fit in 32-bit lanes.
pub const max_reach = 28
type Reach = Int where 0 <= it <= max_reach

// The same eight words of two successive remainders, or of their cofactors.
pub data Strip { upper: Row, lower: Row }

// Whether the remainders themselves are wanted. If not, bits that can't affect a step are left out.
pub type Wanted = remainders | steps

// The degree of the upper remainder, and the one that the lower remainder has to get below.
pub data Degrees { upper: Size, goal: Size }

// Takes steps until the lower remainder's degree is less than the goal, and then returns true.
// Returns false sooner if it comes to a quotient that's too long for a round. The upper remainder
// can't have the smaller degree.
//
// `cofactors` holds `column_count` columns of equal size, which have `cofactor_bits` bits at first,
// and room for one more for each bit between the two degrees.
pub simd fn advance(
  edit remainders: [Strip],
  degrees: Degrees,
  wanted: Wanted,
  edit cofactors: [Strip],
  column_count: ColumnCount,
  cofactor_bits: Size,
) -> Bool {
  spec start = progress_of(old remainders, old cofactors, column_count)
  spec is_exact = wanted is :remainders
    and degree_of(start.remainders.lower) <= degree_of(start.remainders.upper) == degrees.upper
    and max(start.first.degree(), start.second.degree()) < cofactor_bits
  claim if is_exact {
    progress_of(remainders, cofactors, column_count).follows(start)
  }

  simd512.enable()
  var degree = degrees.upper
  loop {
    spec now = progress_of(remainders, cofactors, column_count)

    invariant 0 <= degree <= degrees.upper
    invariant if is_exact {
      now.follows(start)
        and degree_of(now.remainders.lower) <= degree_of(now.remainders.upper) == degree
        and max(now.first.degree(), now.second.degree()) < cofactor_bits + degrees.upper - degree
    }

    spec before = progress_of(remainders, cofactors, column_count)
    lower = top_word(remainders, degree, :lower)
    reach = Reach.of(min(degree - degrees.goal, max_reach)) else return true
    if lower.leading_zeros() > reach { return degree - lower.leading_zeros() < degrees.goal }

    steps = find_steps(top_word(remainders, degree, :upper), lower, reach)
    spec mix = steps.mix()
    proof if is_exact {
      top_word_is_top(uppers(remainders), degree)
      top_word_is_top(lowers(remainders), degree)
      steps_carry_over(steps, before.remainders, degree, reach)
      pairs.steps_follow(before, mix)
      pairs.degree_after(mix, before.first)
      pairs.degree_after(mix, before.second)
    }

    tables = tables_of(steps)
    lowest = if wanted is :steps { max(0, 2 * degrees.goal - degree) / 512 } else { 0 }
    apply_between(tables, edit remainders, lowest, degree / 512 + 1)

    degree -= steps.drop
    used = (cofactor_bits + degrees.upper - degree).ceil_div(512)
    apply_to_columns(tables, edit cofactors, column_count, used)
    prove if is_exact {
      progress_of(remainders, cofactors, column_count) == before.after(mix)
    }
  }
}

pub type ColumnCount = Int where 0 <= it <= 2

pub type Side = upper | lower

// The 64 bits from `degree` down.
inline fn top_word(strips: [Strip], degree: Size, side: Side) -> u64 {
  claim result == top_word_of(if side is :upper { uppers(strips) } else { lowers(strips) }, degree)

  at = degree / 64
  below = if at == 0 { 0 } else { strips[(at - 1) / 8].row(side)[(at - 1) % 8] }
  (strips[at / 8].row(side)[at % 8] <<% (63 - degree % 64)) | ((below >> 1) >> (degree % 64))
}

pub inline fn Strip.row(self, side: Side) -> Row {
  if side is :upper { @upper } else { @lower }
}

// What each new remainder is made from. The low half of a word multiplies the old upper remainder,
// and the high half the old lower one. `drop` is how much the upper remainder's degree falls.
data Steps { upper: u64, lower: u64, drop: Int }

// Takes steps until a remainder's degree is more than `reach` below where the upper one's began.
//
// Both remainders are kept shifted up to the top of their words, so a step is one exclusive-or. A
// remainder's multipliers are kept shifted by the other one's degree, which lines them up too.
inline fn find_steps(upper: u64, lower: u64, reach: Reach) -> Steps {
  require lower.leading_zeros() <= reach
  spec tops = Two { upper, lower }
  spec is_top = upper.leading_zeros() == 0
  claim terminates
  claim 0 <= result.drop <= reach
  claim if is_top { result.are_for(tops, 63, reach) }

  var fresh_depth = 0, kept_depth = lower.leading_zeros()
  var fresh = upper, kept = lower <<% kept_depth
  var fresh_multipliers = u64(1) << (31 - kept_depth), kept_multipliers = u64(1) << 63
  var unshifted = kept_multipliers, rest_depth = 0
  spec var last_rest = upper
  proof lined_up_at_first(upper, lower, kept_depth)
  while fresh_depth <= reach {
    invariant 0 <= rest_depth <= kept_depth <= reach, rest_depth <= fresh_depth <= rest_depth + 64
    invariant kept.leading_zeros() == 0
    invariant fresh.leading_zeros() == 0 or fresh_depth == 0 or fresh_depth > reach
    decreases (2 * reach - fresh_depth - kept_depth, fresh.leading_zeros())
    invariant if is_top {
      are_lined_up(tops, last_rest, fresh_multipliers, rest_depth, kept, unshifted, kept_depth)
        and fresh_depth == rest_depth + last_rest.leading_zeros()
    }

    invariant if is_top and fresh_depth <= reach {
      fresh == last_rest <<% (fresh_depth - rest_depth)
        and kept_multipliers == unshifted >> (fresh_depth - rest_depth)
    }

    proof if is_top {
      lined_up_after_shift(
        tops, last_rest, fresh_multipliers, rest_depth, kept, unshifted, kept_depth,
      )
      if fresh_depth > kept_depth {
        lined_up_either_way(
          tops, fresh, fresh_multipliers, fresh_depth, kept, kept_multipliers, kept_depth,
        )
        lined_up_after_sum(
          tops, kept, kept_multipliers, kept_depth, fresh, fresh_multipliers, fresh_depth,
        )
      } else {
        lined_up_after_sum(
          tops, fresh, fresh_multipliers, fresh_depth, kept, kept_multipliers, kept_depth,
        )
      }
    }

    is_smaller = fresh_depth > kept_depth
    rest = fresh ^ kept
    kept = if is_smaller { fresh } else { kept }
    unshifted = if is_smaller { fresh_multipliers } else { kept_multipliers }
    fresh_multipliers ^= kept_multipliers
    rest_depth = if is_smaller { kept_depth } else { fresh_depth }
    kept_depth = if is_smaller { fresh_depth } else { kept_depth }

    // If there are 64 zeros, the loop ends without using what they shift.
    zeros = rest.leading_zeros()
    fresh_depth = rest_depth + zeros
    fresh = rest <<% (zeros % 64)
    kept_multipliers = unshifted >> (zeros % 64)
    prove zeros == 64 or fresh.leading_zeros() == 0 by bits
    spec last_rest = rest
  }

  proof if is_top {
    steps_are_found(
      tops, last_rest, fresh_multipliers, rest_depth, kept, unshifted, kept_depth, reach,
    )
  }

  Steps {
    upper: unshifted >> (31 - rest_depth),
    lower: fresh_multipliers >> (31 - kept_depth),
    drop: kept_depth,
  }
}

// Item [i][j] is the window table of what old remainder j is multiplied by in new remainder i. It
// has an entry in each of a row's 16 halves, which are the lanes from here on.
type Tables { items: [[RowHalves; 2]; 2], mix: ProofOnly<Mix> }

spec fn Tables.are_right(self) -> Bool {
  are_tables(@items[0], @mix.upper) and are_tables(@items[1], @mix.lower)
}

inline fn tables_of(steps: Steps) -> Tables {
  claim result.mix == steps.mix()
  claim if steps.mix().degree() <= max_reach { result.are_right() }

  items = [
    [table_of(u32.wrap(steps.upper)), table_of(u32(steps.upper >> 32))],
    [table_of(u32.wrap(steps.lower)), table_of(u32(steps.lower >> 32))],
  ]

  Tables { items, mix: proof_only(steps.mix()) }
}

inline fn table_of(multiplier: u32) -> RowHalves {
  spec fits = degree_of(multiplier) <= max_reach
  claim if fits { is_table(result, multiplier) }

  copies = halves_by(_ => multiplier)
  var total = [u32(0); 16]
  for bit in 0..4 {
    invariant every lane in 0..16 {
      not fits or total[lane] == times(low_part(lane, bit), multiplier)
    }

    prove every lane in 0..16 {
      not fits
        or total[lane] ^ ((multiplier <<% bit) & lanes_with[bit][lane])
          == times(low_part(lane, bit + 1), multiplier)
    } by {
      next_table_entry(total[lane], lane, bit, multiplier)
    }

    total = halves_by(lane => total[lane] ^ ((copies[lane] <<% bit) & lanes_with[bit][lane]))
  }

  prove every lane in 0..16 { low_part(lane, 4) == lane }

  total
}

// Lane i of row b is all ones if bit b of i is set.
const lanes_with: [RowHalves; 4] = rows.array_of(bit => lanes_with_bit(bit))

fn lanes_with_bit(bit: rows.BitIndex) -> RowHalves {
  halves_by(lane => if ((lane >> bit) & 1) == 1 { u32.max_value() } else { 0 })
}

inline fn apply_to_columns(tables: Tables, edit cofactors: [Strip], count: ColumnCount, used: Int) {
  claim every i in 0..2 {
    before = column_of(old cofactors, count, i)
    if tables.are_right() and max(before.degree(), tables.mix.of(before).degree()) < 512 * used {
      column_of(cofactors, count, i) == tables.mix.of(before)
    }
  } by {
    pairs.degree_after(tables.mix, Two { upper: 0, lower: 0 })
  }

  if count == 0 { return }
  size = if count == 1 { cofactors.size } else { cofactors.size / 2 }
  for column in 0..count {
    invariant column > 0 or cofactors == old cofactors
    invariant column != 1
      or count == 1
      or cofactors[size..2 * size] == (old cofactors)[size..2 * size]
    invariant every i in 0..column {
      before = column_of(old cofactors, count, i)
      if tables.are_right() and max(before.degree(), tables.mix.of(before).degree()) < 512 * used {
        column_of(cofactors, count, i) == tables.mix.of(before)
      }
    }

    start = if column == 0 { 0 } else { size }
    apply_between(tables, edit cofactors[start..start + size], 0, used)
  }
}

// Applies the steps to strips `start..end`. That's exact if it leaves out only zeros.
inline fn apply_between(tables: Tables, edit strips: [Strip], start: Int, end: Int) {
  spec before = two_of(old strips)
  spec is_exact = tables.are_right()
    and start == 0
    and max(before.degree(), tables.mix.of(before).degree()) < 512 * end
  claim if is_exact { two_of(strips) == tables.mix.of(before) } by {
    first_strips_are_enough(old strips, strips, end, tables.mix)
  }

  apply(tables, edit strips[start..end])
}

inline fn apply(tables: Tables, edit strips: [Strip]) {
  spec mix = tables.mix
  claim if tables.are_right() {
    two_of(strips) == low_two(mix.of(two_of(old strips)), 512 * strips.size)
  }

  var upper_carries = [u32(0); 16], lower_carries = [u32(0); 16]
  proof nothing_is_done(uppers(strips), strips, mix.upper)
  for i in 0..strips.size {
    invariant every later in i..strips.size { strips[later] == (old strips)[later] }
    invariant if tables.are_right() {
      is_done(uppers(strips), i, upper_carries[15], old strips, mix.upper)
        and is_done(lowers(strips), i, lower_carries[15], old strips, mix.lower)
    }

    spec (before, upper_carry, lower_carry) = (strips, upper_carries[15], lower_carries[15])
    strip = strips[i]
    upper = combine(tables.items[0], strip, edit upper_carries, proof_only(mix.upper))
    lower = combine(tables.items[1], strip, edit lower_carries, proof_only(mix.lower))
    strips[i] = Strip { upper, lower }
    proof if tables.are_right() {
      next_strip(
        uppers(before),
        uppers(strips),
        i,
        upper,
        upper_carry,
        upper_carries[15],
        old strips,
        mix.upper,
      )
      next_strip(
        lowers(before),
        lowers(strips),
        i,
        lower,
        lower_carry,
        lower_carries[15],
        old strips,
        mix.lower,
      )
    }
  }

  proof if tables.are_right() {
    all_is_done(uppers(strips), upper_carries[15], old strips, mix.upper)
    all_is_done(lowers(strips), lower_carries[15], old strips, mix.lower)
  }
}

// `carries` has what each lane of the last strip's products put in the lane above it.
inline fn combine(
  tables: [RowHalves; 2],
  strip: Strip,
  edit carries: RowHalves,
  row: ProofOnly<Two>,
) -> Row {
  spec is_right = are_tables(tables, row)
  claim if is_right {
    is_carried(value_of(result), 512, carries[15], strip.two(), row, (old carries)[15])
  }

  upper = rows.to_halves(strip.upper)
  lower = rows.to_halves(strip.lower)
  var low = [u32(0); 16], high = [u32(0); 16]
  for window in reverse 0..8 {
    invariant every lane in 0..16 {
      not is_right
        or joined_lanes(low[lane], high[lane])
          == dot(windows_from(upper[lane], lower[lane], window), row)
    }

    first = halves_by(lane => tables[0][Int((upper[lane] >> (4 * window)) & 15)])
    second = halves_by(lane => tables[1][Int((lower[lane] >> (4 * window)) & 15)])
    spec (old_low, old_high) = (low, high)
    high = halves_by(lane => (high[lane] <<% 4) | (low[lane] >> 28))
    low = halves_by(lane => (low[lane] <<% 4) ^ first[lane] ^ second[lane])
    prove every lane in 0..16 {
      not is_right
        or joined_lanes(low[lane], high[lane])
          == dot(windows_from(upper[lane], lower[lane], window), row)
    } by {
      next_window(tables, row, upper[lane], lower[lane], window, old_low[lane], old_high[lane])
    }
  }

  carried = halves_by(lane => if lane == 0 { carries[15] } else { high[lane - 1] })
  found = sum(rows.from_halves(low), rows.from_halves(carried))
  proof if is_right {
    prove every lane in 0..16 {
      lane_at(found, lane)
        == lane_at(rows.from_halves(low), lane) ^ lane_at(rows.from_halves(carried), lane)
    }

    lanes_carry(found, strip, row, low, high, carries[15], 16)
    algebra.all_words(found, 8)
    algebra.all_words(strip.upper, 8)
    algebra.all_words(strip.lower, 8)
  }

  carries = high
  found
}
