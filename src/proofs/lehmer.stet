// Why the steps that are found from two top words are right for the whole remainders.

part of rounds

// The two multipliers in a word.
spec fn halves(word: u64) -> Two { Two { upper: word & 0xffff_ffff, lower: word >> 32 } }

spec fn Steps.mix(self) -> Mix { Mix { upper: halves(@upper), lower: halves(@lower) } }

// Whether these steps take the lower of two remainders more than `reach` below `degree`.
spec fn Steps.are_for(self, two: Two, degree: Int, reach: Int) -> Bool {
  0 <= @drop <= reach
    and @mix().degree() <= @drop
    and cross(halves(@upper), halves(@lower)) == 1
    and degree_of(dot(halves(@upper), two)) == degree - @drop
    and degree_of(dot(halves(@lower), two)) < degree - reach
}

// Whether both halves have this many zeros at the bottom.
spec fn has_zeros(word: u64, count: Int) -> Bool {
  0 <= count < 32 and (word & (((u64(1) <<% count) -% 1) <<% 32 | ((u64(1) <<% count) -% 1))) == 0
}

// Each remainder's multipliers make it from `tops`, once the shifts of both are allowed for.
spec fn are_lined_up(
  tops: Two,
  a: u64,
  a_multipliers: u64,
  a_depth: Int,
  b: u64,
  b_multipliers: u64,
  b_depth: Int,
) -> Bool {
  opaque

  has_zeros(a_multipliers, 31 - b_depth)
    and has_zeros(b_multipliers, 31 - a_depth)
    and shift_up(dot(halves(a_multipliers), tops), a_depth + b_depth) == shift_up(a, 31)
    and shift_up(dot(halves(b_multipliers), tops), a_depth + b_depth) == shift_up(b, 31)
    and cross(halves(a_multipliers), halves(b_multipliers)) == shift_up(1, 62 - a_depth - b_depth)
}

proof fn without_zeros(word: u64, count: Int, dropped: Int) {
  require has_zeros(word, count), 0 <= dropped <= count
  claim halves(word) == halves(word >> dropped).shifted(dropped),
    has_zeros(word >> dropped, count - dropped)
  claim halves(word >> dropped).degree() <= 31 - dropped

  (low, high) = ((word >> dropped) & 0xffff_ffff, (word >> dropped) >> 32)
  prove has_zeros(word >> dropped, count - dropped) by bits
  prove low.bit_width() <= 32 - dropped and high.bit_width() <= 32 - dropped by bits
  prove low <<% dropped == word & 0xffff_ffff and high <<% dropped == word >> 32 by bits
  algebra.degree_of_word(low)
  algebra.shifts_of_word(low, dropped)
  algebra.shifts_of_word(high, dropped)
}

proof fn lined_up_at_first(upper: u64, lower: u64, depth: Int) {
  require 0 <= depth <= 28, depth == lower.leading_zeros()
  claim are_lined_up(
    Two { upper, lower },
    upper,
    u64(1) <<% (31 - depth),
    0,
    lower <<% depth,
    u64(1) <<% 63,
    depth,
  )

  (tops, a, b) = (Two { upper, lower }, u64(1) <<% (31 - depth), u64(1) <<% 63)
  (first, second) = (Two { upper: 1, lower: 0 }, Two { upper: 0, lower: 1 })
  prove has_zeros(a, 31 - depth)
    and has_zeros(b, 31)
    and a >> (31 - depth) == 1
    and b >> 31 == 1 << 32
  without_zeros(a, 31 - depth, 31 - depth)
  pairs.unit_dots(tops)
  pairs.unit_dots(second.shifted(31).flipped())
  pairs.dot_of_shift(first, 31 - depth, tops)
  pairs.dot_of_shift(second, 31, tops)
  pairs.dot_of_shift(first, 31 - depth, second.shifted(31).flipped())
  algebra.degree_of_word(lower)
  algebra.shifts_of_word(lower, depth)
  algebra.shifts_add(upper, 31 - depth, depth)
  algebra.shifts_add(lower, 31, depth)
  algebra.shifts_add(lower, depth, 31)
  algebra.shifts_add(1, 31, 31 - depth)
}

proof fn lined_up_either_way(
  tops: Two,
  a: u64,
  a_multipliers: u64,
  a_depth: Int,
  b: u64,
  b_multipliers: u64,
  b_depth: Int,
) {
  require are_lined_up(tops, a, a_multipliers, a_depth, b, b_multipliers, b_depth)
  claim are_lined_up(tops, b, b_multipliers, b_depth, a, a_multipliers, a_depth)

  pairs.dot_commutes(halves(a_multipliers), halves(b_multipliers))
}

proof fn halves_of_sum(a: u64, b: u64) {
  claim halves(a ^ b) == halves(a).plus(halves(b))

  prove (a ^ b) & 0xffff_ffff == (a & 0xffff_ffff) ^ (b & 0xffff_ffff)
    and (a ^ b) >> 32 == (a >> 32) ^ (b >> 32)

  algebra.xor_is_plus(a & 0xffff_ffff, b & 0xffff_ffff)
}

proof fn lined_up_after_sum(
  tops: Two,
  a: u64,
  a_multipliers: u64,
  a_depth: Int,
  b: u64,
  b_multipliers: u64,
  b_depth: Int,
) {
  require are_lined_up(tops, a, a_multipliers, a_depth, b, b_multipliers, b_depth),
    a_depth <= b_depth
  claim are_lined_up(tops, a ^ b, a_multipliers ^ b_multipliers, a_depth, b, b_multipliers, b_depth)

  (p, q) = (halves(a_multipliers), halves(b_multipliers))
  zeros_of_sum(a_multipliers, 31 - b_depth, b_multipliers, 31 - a_depth)
  halves_of_sum(a_multipliers, b_multipliers)
  pairs.dot_of_sum(p, q, tops)
  pairs.dot_of_sum(p, q, q.flipped())
  pairs.dot_commutes(q, q)
  algebra.xor_is_plus(a, b)
  algebra.shifted_sum(a, b, 31)
  algebra.shifted_sum(dot(p, tops), dot(q, tops), a_depth + b_depth)
}

proof fn zeros_of_sum(a: u64, fewer: Int, b: u64, more: Int) {
  require has_zeros(a, fewer), has_zeros(b, more), fewer <= more
  claim has_zeros(a ^ b, fewer) by bits
}

proof fn lined_up_after_shift(
  tops: Two,
  a: u64,
  a_multipliers: u64,
  a_depth: Int,
  b: u64,
  b_multipliers: u64,
  b_depth: Int,
) {
  spec zeros = a.leading_zeros()

  require are_lined_up(tops, a, a_multipliers, a_depth, b, b_multipliers, b_depth),
    a_depth >= 0,
    a_depth + zeros <= 28

  claim are_lined_up(
    tops,
    a <<% zeros,
    a_multipliers,
    a_depth + zeros,
    b,
    b_multipliers >> zeros,
    b_depth,
  )

  (p, q, depths) = (halves(a_multipliers), halves(b_multipliers >> zeros), a_depth + b_depth)
  unfold are_lined_up(tops, a, a_multipliers, a_depth, b, b_multipliers, b_depth)
  without_zeros(b_multipliers, 31 - a_depth, zeros)
  algebra.degree_of_word(a)
  algebra.shifts_of_word(a, zeros)
  algebra.shifts_add(dot(p, tops), depths, zeros)
  algebra.shifts_add(a, 31, zeros)
  algebra.shifts_add(a, zeros, 31)
  pairs.dot_of_shift(q, zeros, tops)
  algebra.shifts_add(dot(q, tops), zeros, depths)
  pairs.dot_of_shift(q.flipped(), zeros, p)
  shifted_power(cross(p, q), zeros, 62 - depths)
}

proof fn shifted_power(p: Int, count: Int, exponent: Int) {
  require p >= 0, 0 <= count <= exponent, shift_up(p, count) == shift_up(1, exponent)
  claim p == shift_up(1, exponent - count)
}

proof fn steps_are_found(
  tops: Two,
  rest: u64,
  rest_multipliers: u64,
  rest_depth: Int,
  kept: u64,
  kept_multipliers: u64,
  kept_depth: Int,
  reach: Reach,
) {
  require are_lined_up(tops, rest, rest_multipliers, rest_depth, kept, kept_multipliers, kept_depth)
  require 0 <= rest_depth <= kept_depth <= reach < rest_depth + rest.leading_zeros(),
    kept.leading_zeros() == 0

  spec (upper, lower) =
    (kept_multipliers >> (31 - rest_depth), rest_multipliers >> (31 - kept_depth))
  claim Steps { upper, lower, drop: kept_depth }.are_for(tops, 63, reach)

  (p, q, depths) = (halves(upper), halves(lower), rest_depth + kept_depth)
  without_zeros(kept_multipliers, 31 - rest_depth, 31 - rest_depth)
  without_zeros(rest_multipliers, 31 - kept_depth, 31 - kept_depth)
  degree_of_remainder(p, tops, 31 - rest_depth, depths, kept)
  degree_of_remainder(q, tops, 31 - kept_depth, depths, rest)
  pairs.dot_of_shift(q, 31 - kept_depth, p.shifted(31 - rest_depth).flipped())
  pairs.dot_of_shift(p.flipped(), 31 - rest_depth, q)
  algebra.shifts_add(cross(q, p), 31 - rest_depth, 31 - kept_depth)
  shifted_power(cross(q, p), 62 - depths, 62 - depths)
  pairs.dot_commutes(p, q)
}

proof fn degree_of_remainder(multipliers: Two, tops: Two, zeros: Int, depths: Int, word: u64) {
  require zeros >= 0,
    depths >= 0,
    shift_up(dot(multipliers.shifted(zeros), tops), depths) == shift_up(word, 31)
  claim degree_of(dot(multipliers, tops))
    == if word == 0 { -1 } else { 94 - word.leading_zeros() - zeros - depths }

  pairs.dot_of_shift(multipliers, zeros, tops)
  algebra.degree_of_word(word)
  algebra.degree_of_shift_up(word, 31)
  algebra.degree_of_shift_up(shift_up(dot(multipliers, tops), zeros), depths)
}

// The 64 bits from `degree` down, of a polynomial that has no higher ones.
inline spec fn top_of(p: Int, degree: Int) -> Int { shift_down(shift_up(p, 63), degree) }

// The bits below the top words are too low to change the degrees.
proof fn steps_carry_over(steps: Steps, two: Two, degree: Int, reach: Reach) {
  spec tops = Two { upper: top_of(two.upper, degree), lower: top_of(two.lower, degree) }

  require degree >= reach, steps.are_for(tops, 63, reach)

  claim steps.are_for(two, degree, reach)

  row_carries_over(halves(steps.upper), two, degree)
  row_carries_over(halves(steps.lower), two, degree)
}

proof fn row_carries_over(row: Two, two: Two, degree: Int) {
  spec tops = Two { upper: top_of(two.upper, degree), lower: top_of(two.lower, degree) }
  spec (whole, top) = (degree_of(dot(row, two)), degree_of(dot(row, tops)))

  require degree >= 0, row.degree() <= 28

  claim if top >= 35 { whole == top + degree - 63 } else { whole < max(degree - 28, 0) }

  lows = Two {
    upper: low_part(shift_up(two.upper, 63), degree),
    lower: low_part(shift_up(two.lower, 63), degree),
  }

  algebra.split(shift_up(two.upper, 63), degree)
  algebra.degree_of_low_part(shift_up(two.upper, 63), degree)
  algebra.degree_of_low_part(shift_up(two.lower, 63), degree)
  pairs.dot_of_shift(two, 63, row)
  pairs.dot_of_shift(tops, degree, row)
  pairs.dot_of_sum(lows, tops.shifted(degree), row)
  pairs.degree_of_dot(row, lows)
  algebra.degree_of_shift_up(dot(row, two), 63)
  algebra.degree_of_shift_up(dot(row, tops), degree)
  algebra.degree_of_plus(dot(row, lows), shift_up(dot(row, tops), degree))
}
