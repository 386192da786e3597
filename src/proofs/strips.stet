// How a round's tables multiply whole strips.

part of rounds

pub spec fn uppers(strips: [Strip]) -> [u64] {
  opaque

  claim result.size == 8 * strips.size
  claim every at in 0..result.size { result[at] == strips[at / 8].upper[at % 8] }

  range_list(0, 8 * strips.size).map(at => strips[at / 8].upper[at % 8])
}

pub spec fn lowers(strips: [Strip]) -> [u64] {
  opaque

  claim result.size == 8 * strips.size
  claim every at in 0..result.size { result[at] == strips[at / 8].lower[at % 8] }

  range_list(0, 8 * strips.size).map(at => strips[at / 8].lower[at % 8])
}

pub inline spec fn two_of(strips: [Strip]) -> Two {
  Two { upper: value_of(uppers(strips)), lower: value_of(lowers(strips)) }
}

inline spec fn low_two(two: Two, bits: Int) -> Two {
  Two { upper: low_part(two.upper, bits), lower: low_part(two.lower, bits) }
}

spec fn is_table(table: RowHalves, multiplier: Int) -> Bool {
  0 <= multiplier
    and degree_of(multiplier) <= 28
    and every window in 0..16 { table[window] == times(window, multiplier) }
}

spec fn are_tables(tables: [RowHalves; 2], row: Two) -> Bool {
  is_table(tables[0], row.upper) and is_table(tables[1], row.lower)
}

proof fn next_table_entry(entry: u32, lane: Int, bit: Int, multiplier: u32) {
  require 0 <= lane < 16,
    0 <= bit < 4,
    degree_of(multiplier) <= 28,
    entry == times(low_part(lane, bit), multiplier)
  claim entry ^ ((multiplier <<% bit) & lanes_with[bit][lane])
    == times(low_part(lane, bit + 1), multiplier)

  prove lanes_with[bit][lane] == if has_bit(u64(lane), bit) { u32.max_value() } else { 0 } by {
    cases bit
  }

  algebra.times_next_bit(lane, bit, multiplier)
  algebra.terms_of_word(u64(lane), bit)
  algebra.degree_of_word(multiplier)
  algebra.shifts_of_word(multiplier, bit)
  prove multiplier <<% bit == u64(multiplier) <<% bit
  algebra.xor_is_plus(entry, multiplier <<% bit)
}

spec fn lane_at(row: Row, lane: Int) -> u32 {
  require 0 <= lane < 16

  rows.half_of(row[lane / 2], lane % 2)
}

spec fn joined_lanes(low: u32, high: u32) -> u64 { u64(low) | (u64(high) <<% 32) }

// What's left of a lane from this window up.
spec fn from_window(lane: u32, window: Int) -> u64 {
  require 0 <= window <= 8

  u64(lane) >> (4 * window)
}

spec fn windows_from(upper: u32, lower: u32, window: Int) -> Two {
  require 0 <= window <= 8

  Two { upper: from_window(upper, window), lower: from_window(lower, window) }
}

proof fn next_window_of(lane: u32, window: Int) {
  require 0 <= window < 8

  spec (low, high) = ((lane >> (4 * window)) & 15, from_window(lane, window + 1))
  claim from_window(lane, window) == plus(low, shift_up(high, 4)), degree_of(high) < 28

  prove from_window(lane, window) == u64(low) ^ (high <<% 4) and high.bit_width() <= 28 by bits
  algebra.degree_of_word(high)
  algebra.xor_is_plus(low, high <<% 4)
}

// One step of Horner's rule, in one lane.
proof fn next_window(
  tables: [RowHalves; 2],
  row: Two,
  upper: u32,
  lower: u32,
  window: Int,
  low: u32,
  high: u32,
) {
  require are_tables(tables, row),
    0 <= window < 8,
    joined_lanes(low, high) == dot(windows_from(upper, lower, window + 1), row)

  spec (a, b) = ((upper >> (4 * window)) & 15, (lower >> (4 * window)) & 15)
  spec (first, second) = (tables[0][a], tables[1][b])
  claim joined_lanes((low <<% 4) ^ first ^ second, (high <<% 4) | (low >> 28))
    == dot(windows_from(upper, lower, window), row)

  (before, higher, picked) =
    (joined_lanes(low, high), windows_from(upper, lower, window + 1), Two { upper: a, lower: b })
  prove joined_lanes((low <<% 4) ^ first ^ second, (high <<% 4) | (low >> 28))
    == (u64(first) ^ u64(second)) ^ (before <<% 4) by bits
  next_window_of(upper, window)
  next_window_of(lower, window)
  pairs.degree_of_dot(higher, row)
  algebra.shifts_of_word(before, 4)
  algebra.xor_is_plus(first, second)
  algebra.xor_is_plus(u64(first) ^ u64(second), before <<% 4)
  pairs.dot_of_shift(higher, 4, row)
  pairs.dot_of_sum(picked, higher.shifted(4), row)
}

proof fn lanes_apart(low: u32, high: u32) {
  claim joined_lanes(low, high) == plus(low, shift_up(high, 32))

  prove joined_lanes(low, high) == u64(low) ^ (u64(high) <<% 32)

  algebra.xor_is_plus(low, u64(high) <<% 32)
}

proof fn next_lane(row: Row, lane: Int) {
  require 0 <= lane < 16

  spec both = plus(low_part(value_of(row), 32 * lane), shift_up(lane_at(row, lane), 32 * lane))
  claim low_part(value_of(row), 32 * (lane + 1)) == both

  k = algebra.difference(low_part(value_of(row), 32 * (lane + 1)), both)
  algebra.terms_of_word(lane_at(row, lane), k - 32 * lane)
  if 32 * lane <= k < 32 * lane + 32 {
    algebra.term_in_word(row, lane / 2, 32 * (lane % 2) + k - 32 * lane)
    prove has_bit(lane_at(row, lane), k - 32 * lane)
      == has_bit(row[lane / 2], 32 * (lane % 2) + k - 32 * lane)
  } else {
    prove not has_bit(lane_at(row, lane), k - 32 * lane)
  }

  compare(low_part(value_of(row), 32 * (lane + 1)), both)
}

// Whether `found`, of this many bits, and a carry out make up the product and a carry in.
spec fn is_carried(
  found: Int,
  bits: Int,
  carry_out: Int,
  two: Two,
  row: Two,
  carry_in: Int,
) -> Bool {
  plus(found, shift_up(carry_out, bits)) == plus(dot(two, row), carry_in)
}

proof fn carry_on(
  done: Int,
  at: Int,
  two: Two,
  piece: Int,
  bits: Int,
  more: Two,
  row: Two,
  first: Int,
  between: Int,
  last: Int,
) {
  require at >= 0,
    bits >= 0,
    is_carried(done, at, between, two, row, first),
    is_carried(piece, bits, last, more, row, between)
  claim is_carried(
    plus(done, shift_up(piece, at)),
    at + bits,
    last,
    two.plus(more.shifted(at)),
    row,
    first,
  )

  (p, q) = (dot(two, row), dot(more, row))
  pairs.dot_of_shift(more, at, row)
  pairs.dot_of_sum(two, more.shifted(at), row)
  compare(
    plus(plus(done, shift_up(piece, at)), shift_up(last, at + bits)),
    plus(done, shift_up(plus(piece, shift_up(last, bits)), at)),
  )
  compare(
    plus(done, shift_up(plus(q, between), at)),
    plus(plus(done, shift_up(between, at)), shift_up(q, at)),
  )
  compare(plus(plus(p, first), shift_up(q, at)), plus(plus(p, shift_up(q, at)), first))
}

inline spec fn Strip.two(self) -> Two { Two { upper: value_of(@upper), lower: value_of(@lower) } }

proof fn lanes_carry(
  found: Row,
  strip: Strip,
  row: Two,
  low: RowHalves,
  high: RowHalves,
  carry_in: u32,
  count: Int,
) {
  require 0 <= count <= 16
  require every lane in 0..16 {
    joined_lanes(low[lane], high[lane])
      == dot(windows_from(lane_at(strip.upper, lane), lane_at(strip.lower, lane), 0), row)
  }

  require every lane in 0..16 {
    lane_at(found, lane) == low[lane] ^ if lane == 0 { carry_in } else { high[lane - 1] }
  }

  spec carry = if count == 0 { carry_in } else { high[count - 1] }

  decreases count

  claim is_carried(
    low_part(value_of(found), 32 * count),
    32 * count,
    carry,
    low_two(strip.two(), 32 * count),
    row,
    carry_in,
  )

  if count == 0 {
    algebra.times_zero(row.upper)
    algebra.times_zero(row.lower)
  } else {
    lane = count - 1
    between = if lane == 0 { carry_in } else { high[lane - 1] }
    more = Two { upper: lane_at(strip.upper, lane), lower: lane_at(strip.lower, lane) }
    lanes_carry(found, strip, row, low, high, carry_in, lane)
    next_lane(found, lane)
    next_lane(strip.upper, lane)
    next_lane(strip.lower, lane)
    lanes_apart(low[lane], high[lane])
    prove lane_at(found, lane) == u64(low[lane]) ^ u64(between)
      and dot(more, row) == joined_lanes(low[lane], high[lane])
    algebra.xor_is_plus(low[lane], between)
    compare(
      plus(plus(low[lane], between), shift_up(carry, 32)),
      plus(plus(low[lane], shift_up(carry, 32)), between),
    )
    carry_on(
      low_part(value_of(found), 32 * lane),
      32 * lane,
      low_two(strip.two(), 32 * lane),
      lane_at(found, lane),
      32,
      more,
      row,
      carry_in,
      between,
      carry,
    )
  }
}

// Whether the first strips of `found` are `row` times those of `strips`, apart from a carry.
spec fn is_done(found: [u64], count: Int, carry: u32, strips: [Strip], row: Two) -> Bool {
  opaque

  is_carried(
    low_part(value_of(found), 512 * count),
    512 * count,
    carry,
    low_two(two_of(strips), 512 * count),
    row,
    0,
  )
}

proof fn nothing_is_done(found: [u64], strips: [Strip], row: Two) {
  claim is_done(found, 0, 0, strips, row)
}

proof fn next_strip(
  before: [u64],
  after: [u64],
  i: Int,
  piece: Row,
  carry_in: u32,
  carry_out: u32,
  strips: [Strip],
  row: Two,
) {
  require 0 <= i < strips.size, before.size == 8 * strips.size, after.size == before.size
  require is_done(before, i, carry_in, strips, row),
    is_carried(value_of(piece), 512, carry_out, strips[i].two(), row, carry_in)
  require every at in 0..8 * i { after[at] == before[at] },
    every lane in 0..8 { after[8 * i + lane] == piece[lane] }
  claim is_done(after, i + 1, carry_out, strips, row)

  algebra.same_low_part(before, after, 512 * i)
  algebra.next_words(after, 8 * i, piece)
  algebra.next_words(uppers(strips), 8 * i, strips[i].upper)
  algebra.next_words(lowers(strips), 8 * i, strips[i].lower)
  carry_on(
    low_part(value_of(after), 512 * i),
    512 * i,
    low_two(two_of(strips), 512 * i),
    value_of(piece),
    512,
    strips[i].two(),
    row,
    0,
    carry_in,
    carry_out,
  )
}

proof fn all_is_done(found: [u64], carry: u32, strips: [Strip], row: Two) {
  require found.size == 8 * strips.size, is_done(found, strips.size, carry, strips, row)
  claim value_of(found) == low_part(dot(row, two_of(strips)), 512 * strips.size)

  bits = 512 * strips.size
  unfold is_done(found, strips.size, carry, strips, row)
  algebra.all_words(found, found.size)
  algebra.all_words(uppers(strips), found.size)
  algebra.all_words(lowers(strips), found.size)
  pairs.dot_commutes(row, two_of(strips))
  compare(
    low_part(plus(value_of(found), shift_up(carry, bits)), bits),
    low_part(value_of(found), bits),
  )
}

// Strips that are zero before and after can be left out.
proof fn first_strips_are_enough(before: [Strip], after: [Strip], count: Int, mix: Mix) {
  require 0 <= count <= before.size, after.size == before.size, after[count..] == before[count..]
  require two_of(after[..count]) == low_two(mix.of(two_of(before[..count])), 512 * count)
  require two_of(before).degree() < 512 * count, mix.of(two_of(before)).degree() < 512 * count
  claim two_of(after) == mix.of(two_of(before))

  algebra.zero_words_from(uppers(before), 8 * count)
  algebra.zero_words_from(lowers(before), 8 * count)

  first_strips(before, count)
  first_strips(after, count)
  algebra.degree_of_low_part(mix.of(two_of(before)).upper, 512 * count)
  algebra.degree_of_low_part(mix.of(two_of(before)).lower, 512 * count)
}

proof fn first_strips(strips: [Strip], count: Int) {
  require 0 <= count <= strips.size,
    every at in 8 * count..8 * strips.size { uppers(strips)[at] == 0 and lowers(strips)[at] == 0 }
  claim two_of(strips[..count]) == two_of(strips)

  algebra.same_words(uppers(strips[..count]), uppers(strips))
  algebra.same_words(lowers(strips[..count]), lowers(strips))
}

spec fn top_word_of(packed: [u64], degree: Int) -> u64 {
  require degree >= 0

  (word_at(packed, degree / 64) <<% (63 - degree % 64))
    | ((word_at(packed, degree / 64 - 1) >> 1) >> (degree % 64))
}

proof fn top_word_is_top(packed: [u64], degree: Int) {
  require degree >= 0, degree_of(value_of(packed)) <= degree

  spec (word, top) = (top_word_of(packed, degree), top_of(value_of(packed), degree))
  claim word == top, (word.leading_zeros() == 0) == (degree_of(value_of(packed)) == degree)

  k = algebra.difference(word, top)
  algebra.terms_of_word(word, k)
  if k < 64 {
    bit = k + degree % 64 - 63
    if bit >= 0 {
      algebra.term_in_word(packed, degree / 64, bit)
    } else {
      algebra.term_in_word(packed, degree / 64 - 1, bit + 64)
    }

    prove has_bit(word, k)
      == if bit >= 0 {
        has_bit(word_at(packed, degree / 64), bit)
      } else {
        has_bit(word_at(packed, degree / 64 - 1), bit + 64)
      }
  }

  compare(word, top)
  algebra.degree_of_word(word)
  algebra.degree_of_shift_up(value_of(packed), 63)
  algebra.degree_of_shift_down(shift_up(value_of(packed), 63), degree)
}

// Column 0 or 1 of the cofactors, or zero if there's no such column.
pub spec fn column_of(cofactors: [Strip], count: Int, i: Int) -> Two {
  require 0 <= count <= 2, 0 <= i < 2

  if i >= count { return Two { upper: 0, lower: 0 } }
  size = if count == 1 { cofactors.size } else { cofactors.size / 2 }
  two_of(if i == 0 { cofactors[..size] } else { cofactors[size..2 * size] })
}

pub spec fn progress_of(remainders: [Strip], cofactors: [Strip], count: Int) -> Progress {
  require 0 <= count <= 2

  Progress {
    remainders: two_of(remainders),
    first: column_of(cofactors, count, 0),
    second: column_of(cofactors, count, 1),
  }
}
