// Products with part of a long factor, as window tables give them, and how those add up.

import ../algebra { compare, low_part, plus, shift_down, shift_up, times, value_of, word_at }
import ./bytewise { lost, pair }

// What the tables for `bits` bits of a factor give. That's the product of `a` and those bits, `m`,
// with what the tables below them lost, and without what these lose in turn.
pub spec fn partial(a: Int, m: Int, gained: Int, lost_above: Int, bits: Int) -> Int {
  opaque

  claim result >= 0

  plus(plus(times(a, m), gained), shift_up(lost_above, bits))
}

// What all the words of `factor` lose in their products with `top`.
pub spec fn all_lost(factor: [u64], top: u64) -> [u64] {
  opaque

  claim result.size == factor.size
  claim every i in 0..factor.size { result[i] == lost(factor[i], top) }

  factor.map(word => lost(word, top))
}

// What the tables for the words of `long` before `at` give.
pub spec fn product_so_far(long: [u64], short: [u64], at: Int) -> Int {
  top = word_at(long, at - 1)
  partial(
    value_of(short),
    low_part(value_of(long), 64 * at),
    0,
    value_of(all_lost(short, top)),
    64 * at,
  )
}

pub proof fn padding_loses_nothing(factor: [u64], top: u64, at: Int) {
  claim word_at(all_lost(factor, top), at) == lost(word_at(factor, at), top)

  bytewise.nothing_is_lost(top)
}

pub proof fn zero_loses_nothing(factor: [u64]) {
  claim value_of(all_lost(factor, 0)) == 0

  prove every i in 0..factor.size { lost(factor[i], 0) == 0 }
}

pub proof fn empty_parts(a: Int, m: Int, edge: Int, bits: Int) {
  require a >= 0, m >= 0
  claim partial(0, m, 0, 0, bits) == 0, partial(a, 0, edge, edge, 0) == 0

  algebra.times_zero(a)
}

pub proof fn more_of_first(
  a: Int,
  gained: Int,
  above: Int,
  a2: Int,
  gained2: Int,
  above2: Int,
  at: Int,
  m: Int,
  bits: Int,
) {
  require a >= 0, a2 >= 0, at >= 0, bits >= 0

  spec (all, all_gained, all_above) = (
    plus(a, shift_up(a2, at)),
    plus(gained, shift_up(gained2, at)),
    plus(above, shift_up(above2, at)),
  )
  claim partial(all, m, all_gained, all_above, bits)
    == plus(partial(a, m, gained, above, bits), shift_up(partial(a2, m, gained2, above2, bits), at))

  algebra.times_in_parts(a, a2, at, m)
  (p, q) = (times(a, m), times(a2, m))
  compare(
    plus(plus(plus(p, shift_up(q, at)), all_gained), shift_up(all_above, bits)),
    plus(
      plus(plus(p, gained), shift_up(above, bits)),
      shift_up(plus(plus(q, gained2), shift_up(above2, bits)), at),
    ),
  )
}

pub proof fn more_of_second(
  a: Int,
  m: Int,
  m2: Int,
  gained: Int,
  between: Int,
  above: Int,
  bits: Int,
  bits2: Int,
) {
  require a >= 0, m >= 0, m2 >= 0, bits >= 0, bits2 >= 0

  spec all = plus(m, shift_up(m2, bits))
  claim partial(a, all, gained, above, bits + bits2) == plus(
    partial(a, m, gained, between, bits),
    shift_up(partial(a, m2, between, above, bits2), bits),
  )

  algebra.times_plus(a, m, shift_up(m2, bits))
  algebra.times_shifted(a, m2, bits)
  (p, q) = (times(a, m), times(a, m2))
  compare(
    plus(plus(plus(p, shift_up(q, bits)), gained), shift_up(above, bits + bits2)),
    plus(
      plus(plus(p, gained), shift_up(between, bits)),
      shift_up(plus(plus(q, between), shift_up(above, bits2)), bits),
    ),
  )
}

pub proof fn column_is_partial(column: [u64], a: u64, word: u64, below: u64) {
  require bytewise.is_column(column, a, word, below)
  claim bytewise.staggered(column, 8) == partial(a, word, lost(a, below), lost(a, word), 64)

  bytewise.column_is_product(column, a, word, below)
  algebra.cancel(bytewise.staggered(column, 8), shift_up(lost(a, word), 64))
}

// Adding what the top word lost completes a product.
pub proof fn completed(a: Int, m: Int, above: Int, bits: Int) {
  claim plus(partial(a, m, 0, above, bits), shift_up(above, bits)) == times(a, m)

  algebra.cancel(times(a, m), shift_up(above, bits))
}
