// Why each way of reducing a product in registers gives its remainder.

part of compact

spec fn mask_word(width: Int, padding: BitIndex, at: Int) -> u64 {
  if at >= width {
    0
  } else {
    u64.max_value() >> if at == width - 1 { padding } else { 0 }
  }
}

// The terms below the leading one.
inline spec fn tail_of(taps: Taps) -> Int { spread_by(1, taps) }

inline spec fn spread_by(p: Int, taps: Taps) -> Int {
  plus(
    plus(plus(p, shift_up(p, taps[0].count)), shift_up(p, taps[1].count)),
    shift_up(p, taps[2].count),
  )
}

spec fn are_low(taps: Taps, degree: Int) -> Bool {
  every tap in taps { 2 * tap.count <= degree + 1 and tap.count < degree }
}

spec fn Method.is_for(self, modulus: Int, width: Width) -> Bool {
  opaque

  degree = degree_of(modulus)
  match self {
    :taps(taps) => modulus == plus(shift_up(1, degree), tail_of(taps)) and are_low(taps, degree)
    :passes(folder) => folder.value() == modulus
    :barrett(constants) => constants.is_for(modulus, width)
  }
}

spec fn Constants.is_for(self, modulus: Int, width: Width) -> Bool {
  reciprocal = plus(shift_up(1, 64 * width), value_of(@reciprocal.factor))
  @tail.factor.size == width
    and @reciprocal.factor.size == width
    and @reciprocal_top == @reciprocal.factor[width - 1]
    and value_of(@tail.factor) == low_part(modulus, degree_of(modulus))
    and barrett.is_reciprocal(reciprocal, modulus, 64 * width)
}

proof fn taps_are_terms(exponents: [Size], taps: Taps) {
  require exponents.size == 3 or exponents.size == 5, exponents[exponents.size - 1] == 0
  require every i in 0..3 {
    taps[i].count == if i < exponents.size - 2 { exponents[i + 1] } else { 0 }
  }

  claim algebra.terms_of(exponents, exponents.size)
    == plus(shift_up(1, exponents[0]), tail_of(taps))

  (top, a) = (shift_up(1, exponents[0]), shift_up(1, taps[0].count))
  (b, c) = (shift_up(1, taps[1].count), shift_up(1, taps[2].count))
  if exponents.size == 3 {
    unfold algebra.terms_of(exponents, 3) 4
  } else {
    unfold algebra.terms_of(exponents, 5) 6
    compare(plus(plus(plus(plus(top, a), b), c), 1), plus(top, tail_of(taps)))
  }
}

proof fn tail_multiplies(p: Int, taps: Taps) {
  require p >= 0
  claim times(p, tail_of(taps)) == spread_by(p, taps)

  (a, b, c) = (shift_up(1, taps[0].count), shift_up(1, taps[1].count), shift_up(1, taps[2].count))
  algebra.times_plus(p, plus(plus(1, a), b), c)
  algebra.times_plus(p, plus(1, a), b)
  algebra.times_plus(p, 1, a)
  algebra.times_power(p, 0)
}

proof fn degree_of_tail(taps: Taps, degree: Int) {
  require are_low(taps, degree)

  spec top = degree_of(tail_of(taps))
  claim top < 64, top < degree, 2 * top <= degree + 1

  algebra.top_term(tail_of(taps))
}

// Folding the excess by the tail overshoots, and folding that overshoot doesn't.
proof fn two_folds(whole: Int, modulus: Int, taps: Taps) {
  spec (degree, tail) = (degree_of(modulus), tail_of(taps))
  spec excess = shift_down(whole, degree)
  spec first = times(excess, tail)
  spec overshoot = shift_down(first, degree)

  require whole >= 0, modulus > 0, modulus == plus(shift_up(1, degree), tail), are_low(taps, degree)
  require degree_of(whole) <= 2 * degree - 2

  claim remainder_of(whole, modulus)
    == low_part(plus(whole, plus(first, times(overshoot, tail))), degree)
  claim times(plus(excess, overshoot), tail) == plus(first, times(overshoot, tail))
  claim degree_of(first) < degree + 63, degree_of(first) < degree + degree_of(tail) or first == 0

  second = times(overshoot, tail)
  degree_of_tail(taps, degree)
  algebra.degree_of_shift_down(whole, degree)
  algebra.degree_of_times(excess, tail)
  algebra.degree_of_shift_down(first, degree)
  algebra.degree_of_times(overshoot, tail)
  algebra.degree_of_shift_down(second, degree)
  algebra.plus_times(excess, overshoot, tail)
  algebra.shifted_sum(first, second, degree)
  algebra.cancel(excess, overshoot)
  algebra.remainder_from_lower_terms(whole, modulus, plus(excess, overshoot), tail)
}

// The bits below x^degree are their own remainder.
proof fn remainder_in_parts(whole: Int, modulus: Int, change: Int) {
  spec degree = degree_of(modulus)
  spec top = shift_up(shift_down(whole, degree), degree)

  require whole >= 0, modulus > 0, low_part(change, degree) == remainder_of(top, modulus)

  claim remainder_of(whole, modulus) == low_part(plus(whole, change), degree)

  algebra.split(whole, degree)
  algebra.degree_of_low_part(whole, degree)
  algebra.short_dividend(low_part(whole, degree), modulus)
  algebra.remainder_of_sum(low_part(whole, degree), top, modulus)
  algebra.shifted_sum(whole, change, degree)
}

proof fn barretts_quotient(whole: Int, modulus: Int, reciprocal_tail: Int, bits: Int) {
  spec degree = degree_of(modulus)
  spec excess = shift_down(whole, degree)
  spec quotient = barrett.block_of(excess, reciprocal_tail, bits)
  spec lower = times(quotient, low_part(modulus, degree))

  require whole >= 0, modulus > 0, reciprocal_tail >= 0, degree_of(excess) < bits, degree <= bits
  require barrett.is_reciprocal(plus(shift_up(1, bits), reciprocal_tail), modulus, bits)

  claim remainder_of(whole, modulus) == low_part(plus(whole, low_part(lower, bits)), degree)
  claim degree_of(quotient) < bits

  tail = low_part(modulus, degree)
  error = plus(plus(shift_up(quotient, degree), lower), shift_up(excess, degree))
  barrett.block_is_exact(excess, modulus, reciprocal_tail, bits)
  barrett.degree_of_block(quotient, modulus, excess)
  algebra.leading_term(modulus)
  algebra.times_plus(quotient, shift_up(1, degree), tail)
  algebra.times_power(quotient, degree)
  algebra.degree_of_shift_down(error, degree)
  compare(shift_down(error, degree), plus(plus(quotient, shift_down(lower, degree)), excess))
  algebra.zero_sum(plus(quotient, shift_down(lower, degree)), excess)
  algebra.remainder_from_lower_terms(whole, modulus, quotient, tail)
  compare(
    low_part(plus(whole, low_part(lower, bits)), degree),
    low_part(plus(whole, lower), degree),
  )
}

proof fn masked_words(packed: [u64], kept: [u64], width: Width, padding: BitIndex) {
  require kept.size == packed.size
  require every at in 0..kept.size { kept[at] == packed[at] & mask_word(width, padding, at) }

  spec low = low_part(value_of(packed), 64 * width - padding)
  claim value_of(kept) == low

  k = algebra.difference(value_of(kept), low)
  prove has_bit(mask_word(width, padding, k / 64), k % 64) == (k < 64 * width - padding)
  prove word_at(kept, k / 64) == word_at(packed, k / 64) & mask_word(width, padding, k / 64)
  compare(value_of(kept), low)
}

proof fn masked_word(word: u64, padding: BitIndex) {
  claim (word & (u64.max_value() >> padding)) == low_part(word, 64 - padding)

  masked_words([word], [word & (u64.max_value() >> padding)], 1, padding)
}

// Word `at` of the shifted words.
inline spec fn shifted_word(packed: [u64], at: Int, count: BitIndex) -> u64 {
  bytewise.joined(word_at(packed, at), word_at(packed, at - 1), count)
}

proof fn shifted_words(packed: [u64], count: BitIndex, first: Int, kept: Int, found: [u64]) {
  require first >= 0, 0 <= kept <= found.size
  require every at in 0..found.size {
    found[at] == if at < kept { shifted_word(packed, first + at, count) } else { 0 }
  }

  spec expected = low_part(shift_down(shift_up(value_of(packed), count), 64 * first), 64 * kept)
  claim value_of(found) == expected

  k = algebra.difference(value_of(found), expected)
  term_of_shifted_word(packed, count, first + k / 64, k % 64)
  prove word_at(found, k / 64)
    == if k / 64 < kept { shifted_word(packed, first + k / 64, count) } else { 0 }
  compare(value_of(found), expected)
}

proof fn term_of_shifted_word(packed: [u64], count: BitIndex, at: Int, bit: BitIndex) {
  claim has_bit(shifted_word(packed, at, count), bit)
    == algebra.has_term(value_of(packed), 64 * at + bit - count)

  if bit >= count {
    algebra.term_in_word(packed, at, bit - count)
  } else {
    algebra.term_in_word(packed, at - 1, 64 + bit - count)
  }
}

// How many words of a `Value` the code works out.
inline spec fn words_in_use(width: Int) -> Int {
  if width > 8 { 16 } else { 8 }
}

proof fn excess_is_top(
  low: Value,
  high: Value,
  whole: Int,
  width: Width,
  padding: BitIndex,
  found: Value,
) {
  spec degree = 64 * width - padding

  require whole >= 0, Halves { low, high }.holds(whole, width), degree_of(whole) <= 2 * degree - 2
  require every at in 0..16 {
    below = if at == 0 { flat(low)[width - 1] } else { flat(high)[at - 1] }
    flat(found)[at]
      == if at < words_in_use(width) { bytewise.joined(flat(high)[at], below, padding) } else { 0 }
  }

  claim number(found) == shift_down(whole, degree)

  all = flat(low)[..width] + flat(high)
  algebra.words_in_middle(flat(low), 0, flat(low)[..width])
  algebra.words_in_middle(all, 0, flat(low)[..width])
  algebra.words_in_middle(all, width, flat(high))
  algebra.degree_of_words(all)
  algebra.degree_of_shift_down(value_of(all), 64 * width)
  algebra.degree_of_low_part(shift_down(value_of(all), 64 * width), 1024)
  algebra.degree_of_low_part(whole, 64 * width)
  algebra.degree_of_low_part(low_part(whole, 64 * width), 64 * width)
  algebra.split(value_of(all), 64 * width)
  algebra.split(whole, 64 * width)
  shifted_words(all, padding, width, words_in_use(width), flat(found))
  compare(shift_down(shift_up(whole, padding), 64 * width), shift_down(whole, degree))
  algebra.degree_of_low_part(shift_down(whole, degree), 64 * words_in_use(width))
}

spec fn tail_word(packed: [u64], at: Int, taps: Taps) -> u64 {
  opaque

  word_at(packed, at)
    ^ shifted_word(packed, at, taps[0].count)
    ^ shifted_word(packed, at, taps[1].count)
    ^ shifted_word(packed, at, taps[2].count)
}

proof fn term_of_tail_word(packed: [u64], taps: Taps, k: Int) {
  require k >= 0
  claim has_bit(tail_word(packed, k / 64, taps), k % 64)
    == algebra.has_term(spread_by(value_of(packed), taps), k)

  (at, bit) = (k / 64, k % 64)
  unfold tail_word(packed, at, taps)
  term_of_shifted_word(packed, taps[0].count, at, bit)
  term_of_shifted_word(packed, taps[1].count, at, bit)
  term_of_shifted_word(packed, taps[2].count, at, bit)
  bit_of_four(
    word_at(packed, at),
    shifted_word(packed, at, taps[0].count),
    shifted_word(packed, at, taps[1].count),
    shifted_word(packed, at, taps[2].count),
    bit,
  )
}

proof fn bit_of_four(a: u64, b: u64, c: u64, d: u64, bit: BitIndex) {
  claim has_bit(a ^ b ^ c ^ d, bit)
    == (((has_bit(a, bit) != has_bit(b, bit)) != has_bit(c, bit)) != has_bit(d, bit))
}

proof fn tail_words(packed: [u64], taps: Taps, kept: Int, found: [u64]) {
  require 0 <= kept <= found.size
  require every at in 0..found.size {
    found[at] == if at < kept { tail_word(packed, at, taps) } else { 0 }
  }

  spec product = times(value_of(packed), tail_of(taps))
  claim value_of(found) == low_part(product, 64 * kept)

  k = algebra.difference(value_of(found), low_part(product, 64 * kept))
  tail_multiplies(value_of(packed), taps)
  term_of_tail_word(packed, taps, k)
  prove has_bit(tail_word(packed, k / 64, taps), k % 64) == algebra.has_term(product, k)
  prove word_at(found, k / 64) == if k / 64 < kept { tail_word(packed, k / 64, taps) } else { 0 }
  compare(value_of(found), low_part(product, 64 * kept))
}

// The two folds, on words. `first` is the excess times the tail, and `overshoot` its top.
proof fn folds_in_words(
  ring: Compact,
  taps: Taps,
  whole: Int,
  excess: Value,
  first: Value,
  overshoot: Row,
  second: Row,
  change: Value,
) {
  spec (modulus, degree, width) = (ring.value(), ring.degree(), ring.width)
  spec kept = if width >= 8 { 16 } else { 8 }

  require ring.method == :taps(taps),
    whole >= 0,
    degree_of(whole) <= 2 * degree - 2,
    number(excess) == shift_down(whole, degree)
  require every at in 0..16 {
    flat(first)[at] == if at < kept { tail_word(flat(excess), at, taps) } else { 0 }
  }

  require every at in 0..8 {
    overshoot[at]
      == if at < 1 { shifted_word(flat(first), width + at, ring.padding.count) } else { 0 }
  }

  require every at in 0..8 { second[at] == tail_word(overshoot, at, taps) }
  require every at in 0..16 { flat(change)[at] == flat(first)[at] ^ word_at(second, at) }

  claim remainder_of(whole, modulus) == low_part(plus(whole, number(change)), degree)

  product = times(number(excess), tail_of(taps))
  top = shift_down(product, degree)
  two_folds(whole, modulus, taps)
  degree_of_tail(taps, degree)
  tail_words(flat(excess), taps, kept, flat(first))
  algebra.degree_of_low_part(product, 64 * kept)
  prove number(first) == product
  shifted_words(flat(first), ring.padding.count, width, 1, overshoot)
  compare(
    shift_down(shift_up(product, ring.padding.count), 64 * width),
    shift_down(product, 64 * width - ring.padding.count),
  )
  algebra.degree_of_shift_down(product, degree)
  algebra.degree_of_low_part(top, 64)
  prove value_of(overshoot) == top
  tail_words(overshoot, taps, 8, second)
  algebra.degree_of_times(top, tail_of(taps))
  algebra.degree_of_low_part(times(top, tail_of(taps)), 512)
  algebra.sum_of_words(flat(first), second, flat(change))
}

// In one word, the second fold can be added to the quotient.
proof fn overshoot_of_word(excess: u64, taps: Taps, padding: BitIndex) {
  spec degree = 64 - padding

  require are_low(taps, degree), degree_of(excess) < degree

  claim excess
      ^ dropped(excess, taps[0], padding)
      ^ dropped(excess, taps[1], padding)
      ^ dropped(excess, taps[2], padding)
    == plus(excess, shift_down(times(excess, tail_of(taps)), degree))

  (a, b, c) = (
    dropped(excess, taps[0], padding),
    dropped(excess, taps[1], padding),
    dropped(excess, taps[2], padding),
  )
  dropped_is_shift(excess, taps[0], padding)
  dropped_is_shift(excess, taps[1], padding)
  dropped_is_shift(excess, taps[2], padding)
  algebra.xor_is_plus(excess, a)
  algebra.xor_is_plus(excess ^ a, b)
  algebra.xor_is_plus(excess ^ a ^ b, c)
  tail_multiplies(excess, taps)
  (x, y, z) = (
    shift_up(excess, taps[0].count),
    shift_up(excess, taps[1].count),
    shift_up(excess, taps[2].count),
  )
  algebra.degree_of_shift_down(excess, degree)
  algebra.shifted_sum(excess, x, degree)
  algebra.shifted_sum(plus(excess, x), y, degree)
  algebra.shifted_sum(plus(plus(excess, x), y), z, degree)
  compare(plus(plus(plus(excess, a), b), c), plus(excess, plus(plus(a, b), c)))
}

spec fn dropped(word: u64, tap: Shift, padding: BitIndex) -> u64 {
  require tap.rest >= padding

  (word >> 1) >> (tap.rest - padding)
}

proof fn dropped_is_shift(word: u64, tap: Shift, padding: BitIndex) {
  require tap.count < 64 - padding
  claim dropped(word, tap, padding) == shift_down(shift_up(word, tap.count), 64 - padding)

  algebra.shifts_of_word(word >> 1, tap.rest - padding)
  compare(
    shift_down(shift_down(word, 1), tap.rest - padding),
    shift_down(shift_up(word, tap.count), 64 - padding),
  )
}

proof fn halves_of_padded_product(low: u64, high: u64, whole: Int, padding: BitIndex) {
  require whole >= 0, pair(low, high) == shift_up(whole, padding)
  claim high == shift_down(whole, 64 - padding), (low >> padding) == low_part(whole, 64 - padding)

  algebra.word_fits(low)
  algebra.shifts_of_word(low, padding)
  compare(high, shift_down(pair(low, high), 64))
  compare(shift_down(shift_up(whole, padding), 64), shift_down(whole, 64 - padding))
  compare(low, low_part(pair(low, high), 64))
  compare(
    shift_down(low_part(shift_up(whole, padding), 64), padding),
    low_part(whole, 64 - padding),
  )
}

proof fn top_word_fits(packed: [u64], padding: BitIndex) {
  require packed.size > 0, packed[packed.size - 1] <= u64.max_value() >> padding
  claim degree_of(value_of(packed)) < 64 * packed.size - padding

  degree = degree_of(value_of(packed))
  algebra.top_term(value_of(packed))
  prove degree < 0 or has_bit(word_at(packed, degree / 64), degree % 64)
  prove degree < 0 or degree / 64 < packed.size - 1 or degree % 64 < 64 - padding
}

proof fn masked_sum(ring: Compact, whole: Int, low: Value, change: Value, found: Value) {
  spec (width, padding) = (ring.width, ring.padding.count)

  require number(low) == low_part(whole, 64 * width)
  require every at in 0..16 {
    flat(found)[at] == (flat(low)[at] ^ flat(change)[at]) & mask_word(width, padding, at)
  }

  claim number(found) == low_part(plus(whole, number(change)), ring.degree())

  both = range_list(0, 16).map(at => flat(low)[at] ^ flat(change)[at])
  algebra.sum_of_words(flat(low), flat(change), both)
  masked_words(both, flat(found), width, padding)
  compare(
    low_part(plus(low_part(whole, 64 * width), number(change)), 64 * width - padding),
    low_part(plus(whole, number(change)), 64 * width - padding),
  )
}

proof fn half_words_fold(ring: Compact, taps: Taps, whole: u64, first: u64, second: u64) {
  spec (degree, tail) = (ring.degree(), tail_of(taps))

  require degree <= 32, ring.method == :taps(taps), degree_of(whole) <= 2 * degree - 2
  require first == low_part(times(whole >> degree, tail), 64),
    second == low_part(times(first >> degree, tail), 64)

  claim (whole ^ first ^ second) & ring.top_mask == remainder_of(whole, ring.value())

  two_folds(whole, ring.value(), taps)
  degree_of_tail(taps, degree)
  algebra.shifts_of_word(whole, degree)
  algebra.shifts_of_word(first, degree)
  algebra.degree_of_low_part(times(whole >> degree, tail), 64)
  algebra.xor_is_plus(whole, first)
  algebra.xor_is_plus(whole ^ first, second)
  masked_word(whole ^ first ^ second, ring.padding.count)
  more = times(first >> degree, tail)
  compare(
    low_part(plus(plus(whole, first), low_part(more, 64)), degree),
    low_part(plus(whole, plus(first, more)), degree),
  )
}

proof fn words_fold(
  ring: Compact,
  taps: Taps,
  whole: Int,
  low: u64,
  high: u64,
  quotient: u64,
  change: u64,
) {
  spec (degree, padding, tail) = (ring.degree(), ring.padding.count, tail_of(taps))

  require ring.width == 1, ring.method == :taps(taps), are_low(taps, degree)
  require whole >= 0,
    degree_of(whole) <= 2 * degree - 2,
    pair(low, high) == shift_up(whole, padding)
  require quotient
    == high
      ^ dropped(high, taps[0], padding)
      ^ dropped(high, taps[1], padding)
      ^ dropped(high, taps[2], padding)
  require change == low_part(times(quotient, tail), 64)

  claim ((low >> padding) ^ change) & ring.top_mask == remainder_of(whole, ring.value())

  two_folds(whole, ring.value(), taps)
  halves_of_padded_product(low, high, whole, padding)
  algebra.degree_of_shift_down(whole, degree)
  overshoot_of_word(high, taps, padding)
  algebra.xor_is_plus(low >> padding, change)
  masked_word((low >> padding) ^ change, padding)
  more = times(quotient, tail)
  compare(
    low_part(plus(low_part(whole, degree), low_part(more, 64)), degree),
    low_part(plus(whole, more), degree),
  )
}

// Shifting one factor up by the padding leaves just the excess in the product's high word.
proof fn padded_product(ring: Compact, a: u64, b: u64, low: u64, high: u64) {
  spec (whole, degree, padding) = (times(a, b), ring.degree(), ring.padding.count)

  require ring.width == 1, ring.takes(a, b), pair(low, high) == times(a <<% padding, b)

  claim high == shift_down(whole, degree), (low >> padding) == low_part(whole, degree)
  claim degree_of(high) < degree

  algebra.shifts_of_word(a, padding)
  algebra.shifted_times(a, padding, b)
  algebra.degree_of_times(a, b)
  halves_of_padded_product(low, high, whole, padding)
  algebra.degree_of_shift_down(whole, degree)
}

proof fn masked_word_sum(ring: Compact, whole: Int, low: u64, change: u64) {
  require ring.width == 1, low == low_part(whole, ring.degree())
  claim (low ^ change) & ring.top_mask == low_part(plus(whole, change), ring.degree())

  algebra.xor_is_plus(low, change)
  masked_word(low ^ change, ring.padding.count)
  compare(
    low_part(plus(low_part(whole, ring.degree()), change), ring.degree()),
    low_part(plus(whole, change), ring.degree()),
  )
}

proof fn words_divide(
  ring: Compact,
  constants: Constants,
  whole: Int,
  excess: u64,
  dropped: u64,
  more: u64,
  change: u64,
) {
  require ring.width == 1, constants.is_for(ring.value(), 1), whole >= 0

  spec (reciprocal, tail) = (constants.reciprocal.factor[0], constants.tail.factor[0])

  require excess == shift_down(whole, ring.degree()),
    pair(dropped, more) == times(excess, reciprocal)
  require change == low_part(times(more ^ excess, tail), 64)

  claim remainder_of(whole, ring.value()) == low_part(plus(whole, change), ring.degree())

  algebra.value_of_one_word(constants.reciprocal.factor)
  algebra.value_of_one_word(constants.tail.factor)
  algebra.word_fits(excess)
  algebra.xor_is_plus(more, excess)
  columns.words_of_pair(dropped, more)
  barretts_quotient(whole, ring.value(), reciprocal, 64)
}
