// Why passes of shifts give the quotient by a sparse modulus.

part of fold

// The sum of `p` shifted down by each of the first gaps, times `scale`. That's p times t^scale.
spec fn dropped(p: Int, gaps: [Gap], scale: Int, count: Int) -> Int {
  opaque

  require count <= gaps.size
  decreases max(count, 0)
  claim result >= 0

  if count <= 0 {
    0
  } else {
    plus(dropped(p, gaps, scale, count - 1), shift_down(p, gaps[count - 1] * scale))
  }
}

// The product of `p` and the terms that the first gaps stand for.
pub spec fn raised(p: Int, gaps: [Gap], degree: Int, count: Int) -> Int {
  opaque

  require count <= gaps.size
  decreases max(count, 0)
  claim result >= 0

  if count <= 0 {
    0
  } else {
    plus(raised(p, gaps, degree, count - 1), shift_up(p, degree - gaps[count - 1]))
  }
}

inline spec fn after_pass(p: Int, gaps: [Gap], scale: Int) -> Int {
  plus(p, dropped(p, gaps, scale, gaps.size))
}

proof fn dropped_sum(a: Int, b: Int, gaps: [Gap], scale: Int, count: Int) {
  require 0 <= count <= gaps.size
  decreases count
  claim dropped(plus(a, b), gaps, scale, count)
    == plus(dropped(a, gaps, scale, count), dropped(b, gaps, scale, count))

  if count > 0 {
    shift = gaps[count - 1] * scale
    dropped_sum(a, b, gaps, scale, count - 1)
    algebra.shifted_sum(a, b, shift)
    algebra.regroup(
      dropped(a, gaps, scale, count - 1),
      dropped(b, gaps, scale, count - 1),
      shift_down(a, shift),
      shift_down(b, shift),
    )
  }
}

proof fn dropped_shift(p: Int, shift: Int, gaps: [Gap], scale: Int, count: Int) {
  require 0 <= count <= gaps.size
  decreases count
  claim dropped(shift_down(p, shift), gaps, scale, count)
    == shift_down(dropped(p, gaps, scale, count), shift)

  unfold dropped(shift_down(p, shift), gaps, scale, count)
  unfold dropped(p, gaps, scale, count)
  if count > 0 {
    (gap, rest) = (gaps[count - 1] * scale, dropped(p, gaps, scale, count - 1))
    dropped_shift(p, shift, gaps, scale, count - 1)
    compare(
      plus(shift_down(rest, shift), shift_down(shift_down(p, shift), gap)),
      shift_down(plus(rest, shift_down(p, gap)), shift),
    )
  } else {
    compare(shift_down(0, shift), 0)
  }
}

// Passes can go in either order.
proof fn passes_commute(p: Int, gaps: [Gap], a: Int, b: Int, count: Int) {
  require 0 <= count <= gaps.size
  decreases count
  claim dropped(dropped(p, gaps, a, count), gaps, b, gaps.size)
    == dropped(dropped(p, gaps, b, gaps.size), gaps, a, count)

  if count > 0 {
    gap = gaps[count - 1] * a
    passes_commute(p, gaps, a, b, count - 1)
    dropped_sum(dropped(p, gaps, a, count - 1), shift_down(p, gap), gaps, b, gaps.size)
    dropped_shift(p, gap, gaps, b, gaps.size)
  } else {
    dropped_sum(0, 0, gaps, b, gaps.size)
    algebra.cancel(0, dropped(0, gaps, b, gaps.size))
  }
}

// Squaring t doubles its gaps.
proof fn dropped_twice(p: Int, gaps: [Gap], scale: Int, count: Int) {
  require 0 <= count <= gaps.size, scale >= 0
  decreases count
  claim dropped(dropped(p, gaps, scale, count), gaps, scale, count)
    == dropped(p, gaps, 2 * scale, count)

  if count > 0 {
    (gap, rest) = (gaps[count - 1] * scale, dropped(p, gaps, scale, count - 1))
    dropped_twice(p, gaps, scale, count - 1)
    dropped_sum(rest, shift_down(p, gap), gaps, scale, count - 1)
    dropped_shift(p, gap, gaps, scale, count - 1)
    twice = dropped(p, gaps, 2 * scale, count - 1)
    compare(
      plus(plus(twice, shift_down(rest, gap)), shift_down(plus(rest, shift_down(p, gap)), gap)),
      plus(twice, shift_down(p, 2 * gap)),
    )
  }
}

// (1 + t)(1 + t)(1 + t^2)...(1 + t^scale) is 1 + t^(2 * scale).
proof fn next_pass(top: Int, quotient: Int, gaps: [Gap], scale: Int) {
  require scale >= 0, after_pass(quotient, gaps, 1) == after_pass(top, gaps, scale)
  claim after_pass(after_pass(quotient, gaps, scale), gaps, 1) == after_pass(top, gaps, 2 * scale)

  n = gaps.size
  (by_one, by_scale) = (dropped(quotient, gaps, 1, n), dropped(quotient, gaps, scale, n))
  dropped_sum(quotient, by_scale, gaps, 1, n)
  dropped_sum(quotient, by_one, gaps, scale, n)
  passes_commute(quotient, gaps, 1, scale, n)
  algebra.regroup(quotient, by_scale, by_one, dropped(by_one, gaps, scale, n))

  (once, twice) = (dropped(top, gaps, scale, n), dropped(top, gaps, 2 * scale, n))
  dropped_sum(top, once, gaps, scale, n)
  dropped_twice(top, gaps, scale, n)
  compare(plus(plus(top, once), plus(once, twice)), plus(top, twice))
}

// The gaps from `from` on shift everything out.
proof fn far_gaps(p: Int, gaps: [Gap], scale: Int, from: Int, count: Int) {
  require 0 <= from <= count <= gaps.size, scale >= 0, is_rising(gaps)
  require from == count or degree_of(p) < gaps[from] * scale
  decreases count
  claim dropped(p, gaps, scale, count) == dropped(p, gaps, scale, from)

  if from < count {
    far_gaps(p, gaps, scale, from, count - 1)
    algebra.degree_of_shift_down(p, gaps[count - 1] * scale)
  }
}

proof fn raised_is_product(p: Int, gaps: [Gap], degree: Int, count: Int) {
  require p >= 0, degree >= 0, 0 <= count <= gaps.size, every gap in gaps { gap <= degree }
  decreases count
  claim times(p, raised(1, gaps, degree, count)) == raised(p, gaps, degree, count)
  claim shift_down(raised(p, gaps, degree, count), degree) == dropped(p, gaps, 1, count)

  unfold raised(1, gaps, degree, count)
  unfold raised(p, gaps, degree, count)
  unfold dropped(p, gaps, 1, count)
  if count > 0 {
    (gap, rest) = (gaps[count - 1], raised(p, gaps, degree, count - 1))
    raised_is_product(p, gaps, degree, count - 1)
    algebra.times_plus(p, raised(1, gaps, degree, count - 1), shift_up(1, degree - gap))
    algebra.times_power(p, degree - gap)
    compare(
      shift_down(plus(rest, shift_up(p, degree - gap)), degree),
      plus(shift_down(rest, degree), shift_down(p, gap)),
    )
  } else {
    algebra.times_zero(p)
    compare(shift_down(0, degree), 0)
  }
}

proof fn folding_divides(folder: Folder, value: Int, quotient: Int) {
  spec (gaps, degree) = (folder.gaps, folder.degree)

  require value >= 0, quotient >= 0, after_pass(quotient, gaps, 1) == shift_down(value, degree)

  spec lower = raised(quotient, gaps, degree, gaps.size)
  claim low_part(plus(value, lower), degree) == remainder_of(value, folder.value())

  raised_is_product(quotient, gaps, degree, gaps.size)
  algebra.remainder_from_lower_terms(
    value,
    folder.value(),
    quotient,
    raised(1, gaps, degree, gaps.size),
  )
}

proof fn gaps_give_terms(exponents: [Size], gaps: [Gap], count: Int) {
  require 0 <= count <= gaps.size, exponents.size == gaps.size + 1
  require every i in 0..gaps.size { gaps[i] == exponents[0] - exponents[i + 1] }
  decreases count
  claim plus(shift_up(1, exponents[0]), raised(1, gaps, exponents[0], count))
    == terms_of(exponents, count + 1)

  if count > 0 {
    gaps_give_terms(exponents, gaps, count - 1)
    algebra.plus_associates(
      shift_up(1, exponents[0]),
      raised(1, gaps, exponents[0], count - 1),
      shift_up(1, exponents[count]),
    )
  }
}

proof fn one_more_dropped(folder: Folder, start: Int, scale: Size, i: Int, done: Int) {
  require 0 <= i < folder.gaps.size, start >= 0, done >= 0
  require done == plus(start, dropped(start, folder.gaps, scale, i))
  require degree_of(start) < folder.degree, degree_of(done) < folder.degree

  spec term = shift_down(start, folder.gaps[i] * scale)
  claim plus(done, term) == plus(start, dropped(start, folder.gaps, scale, i + 1))
  claim degree_of(plus(done, term)) < folder.degree

  algebra.degree_of_shift_down(start, folder.gaps[i] * scale)
  algebra.degree_of_plus(done, term)
  algebra.plus_associates(start, dropped(start, folder.gaps, scale, i), term)
}

// Only the low `bits` of each term are worked out.
proof fn one_more_raised(folder: Folder, quotient: Int, i: Int, done: Int, bits: Int) {
  spec (gaps, degree) = (folder.gaps, folder.degree)

  require 0 <= i < gaps.size, bits >= degree
  require low_part(done, degree) == low_part(raised(quotient, gaps, degree, i), degree)

  spec term = shift_up(quotient, degree - gaps[i])
  claim low_part(plus(done, low_part(term, bits)), degree)
    == low_part(raised(quotient, gaps, degree, i + 1), degree)

  compare(
    low_part(plus(done, low_part(term, bits)), degree),
    plus(low_part(done, degree), low_part(term, degree)),
  )
  algebra.shifted_sum(raised(quotient, gaps, degree, i), term, degree)
}

// The passes end when even the smallest gap shifts everything out.
proof fn excess_is_folded(folder: Folder, excess: Int, quotient: Int, scale: Int) {
  spec (gaps, degree) = (folder.gaps, folder.degree)

  require excess >= 0, quotient >= 0, scale >= 0, degree_of(excess) < degree
  require gaps.is_empty() or gaps[0] * scale >= degree
  require after_pass(quotient, gaps, 1) == after_pass(excess, gaps, scale)

  spec lower = raised(quotient, gaps, degree, gaps.size)
  claim low_part(lower, degree) == remainder_of(shift_up(excess, degree), folder.value())

  far_gaps(excess, gaps, scale, 0, gaps.size)
  compare(shift_down(shift_up(excess, degree), degree), excess)
  folding_divides(folder, shift_up(excess, degree), quotient)
  compare(low_part(plus(shift_up(excess, degree), lower), degree), low_part(lower, degree))
}

// How many bits of a `Value` the code works out.
inline spec fn bits_in_use(width: Int) -> Int {
  if width > 8 { 1024 } else { 512 }
}

spec fn are_clear(margins: Margins, width: Int) -> Bool {
  every at in 0..48 { 16 <= at < 16 + bits_in_use(width) / 64 or margins[at] == 0 }
}

proof fn between_margins(margins: Margins, packed: [u64]) {
  require packed.size == 16, every at in 0..48 { margins[at] == algebra.word_at(packed, at - 16) }
  claim value_of(margins) == shift_up(value_of(packed), margin_bits)

  zeros: Margins = [0; 48]
  algebra.added_at(zeros, 16, packed, margins)
}

proof fn down_from_margins(p: Int, count: Int, bits: Int) {
  require p >= 0, count >= 0, degree_of(p) < bits
  claim low_part(shift_down(shift_up(p, margin_bits), margin_bits + count), bits)
    == shift_down(p, count)

  compare(
    low_part(shift_down(shift_up(p, margin_bits), margin_bits + count), bits),
    shift_down(p, count),
  )
}

proof fn up_from_margins(p: Int, count: Int) {
  require p >= 0, 0 <= count <= margin_bits
  claim shift_down(shift_up(p, margin_bits), margin_bits - count) == shift_up(p, count)

  compare(shift_down(shift_up(p, margin_bits), margin_bits - count), shift_up(p, count))
}

proof fn added_from(before: Value, margins: Margins, first: Size, kept: Int, after: Value) {
  require 0 <= kept <= 16, degree_of(number(before)) < 64 * kept
  require every at in 0..16 {
    flat(after)[at]
      == if at < kept {
        flat(before)[at] ^ words.word_shifted_down(margins, first, at)
      } else {
        0
      }
  }

  claim number(after)
    == plus(number(before), low_part(shift_down(value_of(margins), first), 64 * kept))
  claim degree_of(number(after)) < 64 * kept

  algebra.zero_words_from(flat(before), kept)
  algebra.same_words(flat(before)[..kept], flat(before))
  algebra.same_words(flat(after)[..kept], flat(after))
  algebra.degree_of_words(flat(after)[..kept])
  words.added_down(flat(before)[..kept], margins, first, flat(after)[..kept])
}
