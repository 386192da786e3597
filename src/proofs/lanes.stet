// Why eight stretches of a dividend can be divided side by side.

part of word_division

// The divisor, shifted up so that its leading term is x^64.
inline spec fn padded_divisor(tail: u64) -> Int { pair(tail, 1) }

spec fn entry(map: WordMap, i: Int, window: Int) -> u64 {
  require 0 <= i < 16, 0 <= window < 16

  map[i][window / 8][window % 8]
}

// The sum of the entries for the first windows of a word.
spec fn image(map: WordMap, word: u64, count: Int) -> u64 {
  require count <= 16
  decreases max(count, 0)

  if count <= 0 {
    0
  } else {
    image(map, word, count - 1) ^ entry(map, count - 1, Int((word >> (4 * (count - 1))) & 15))
  }
}

// Whether `top` times x^64 has this quotient and this remainder.
spec fn is_split(top: u64, quotient: u64, remainder: u64, tail: u64) -> Bool {
  opaque

  pair(remainder, top) == times(quotient, padded_divisor(tail))
}

// Whether the maps are right for the bits below this one.
spec fn are_maps(quotients: WordMap, remainders: WordMap, tail: u64, bits: Int) -> Bool {
  every i in 0..16 {
    every window in 0..16 {
      is_split(
        bits_of(i, window, bits),
        entry(quotients, i, window),
        entry(remainders, i, window),
        tail,
      )
    }
  }
}

spec fn bits_of(i: Int, window: Int, bits: Int) -> u64 {
  require 0 <= i < 16, 0 <= window < 16

  first_bits(u64(window) <<% (4 * i), bits)
}

spec fn first_bits(word: u64, count: Int) -> u64 {
  if count <= 0 { 0 } else if count >= 64 { word } else { word & ((u64(1) <<% count) -% 1) }
}

proof fn first_splits(tail: u64) {
  claim is_split(0, 0, 0, tail), is_split(1, 1, tail, tail), degree_of(padded_divisor(tail)) == 64

  algebra.word_fits(tail)
  algebra.degree_of_power(64)
  algebra.degree_of_plus(tail, shift_up(1, 64))
}

proof fn sum_of_splits(
  a: u64,
  a_quotient: u64,
  a_rest: u64,
  b: u64,
  b_quotient: u64,
  b_rest: u64,
  tail: u64,
) {
  require is_split(a, a_quotient, a_rest, tail), is_split(b, b_quotient, b_rest, tail)
  claim is_split(a ^ b, a_quotient ^ b_quotient, a_rest ^ b_rest, tail)

  unfold is_split(a, a_quotient, a_rest, tail)
  bytewise.xor_of_pairs(a_rest, a, b_rest, b)
  algebra.xor_is_plus(a_quotient, b_quotient)
  algebra.plus_times(a_quotient, b_quotient, padded_divisor(tail))
}

inline spec fn times_x(remainder: u64, tail: u64) -> u64 {
  (remainder <<% 1) ^ if (remainder >> 63) == 1 { tail } else { 0 }
}

proof fn times_x_reduces(remainder: u64, tail: u64) {
  claim shift_up(remainder, 1)
    == plus(times(remainder >> 63, padded_divisor(tail)), times_x(remainder, tail))

  bytewise.shifted_pair(remainder, 0, 1)
  prove bytewise.joined(remainder, 0, 1) == remainder <<% 1
    and bytewise.joined(0, remainder, 1) == remainder >> 63
    and bytewise.joined(0, 0, 1) == 0
  algebra.times_one(padded_divisor(tail))
  algebra.xor_is_plus(remainder <<% 1, tail)
  compare(pair(remainder <<% 1, 1), plus(padded_divisor(tail), plus(remainder <<% 1, tail)))
}

proof fn next_split(bit: Int, quotient: u64, remainder: u64, tail: u64) {
  require 0 <= bit < 63, is_split(u64(1) <<% bit, quotient, remainder, tail)

  spec top = remainder >> 63
  claim is_split(u64(1) <<% (bit + 1), (quotient <<% 1) | top, times_x(remainder, tail), tail)

  (m, power) = (padded_divisor(tail), u64(1) <<% bit)
  unfold is_split(power, quotient, remainder, tail)
  unfold is_split(u64(1) <<% (bit + 1), (quotient <<% 1) | top, times_x(remainder, tail), tail)
  first_splits(tail)
  algebra.degree_of_word(power)
  algebra.word_fits(remainder)
  algebra.degree_of_shift_up(power, 64)
  algebra.degree_of_plus(remainder, shift_up(power, 64))
  algebra.degree_of_times(quotient, m)
  prove degree_of(power) == bit and u64(1) <<% (bit + 1) == power <<% 1
  algebra.shifts_of_word(power, 1)
  algebra.shifts_of_word(quotient, 1)
  prove (quotient <<% 1) | top == top ^ (quotient <<% 1)
  algebra.xor_is_plus(top, quotient <<% 1)
  algebra.times_in_parts(top, quotient, 1, m)
  times_x_reduces(remainder, tail)
  compare(
    plus(
      times(top, m),
      plus(plus(times(top, m), times_x(remainder, tail)), shift_up(shift_up(power, 64), 1)),
    ),
    plus(times_x(remainder, tail), shift_up(shift_up(power, 1), 64)),
  )
}

spec fn has_bit_added(before: WordMap, bit: Int, added: u64, after: WordMap) -> Bool {
  require 0 <= bit < 64

  every i in 0..16 {
    every window in 0..16 {
      entry(after, i, window)
        == entry(before, i, window)
          ^ if i == bit / 4 and ((window >> (bit % 4)) & 1) == 1 { added } else { 0 }
    }
  }
}

proof fn one_more_bit(
  quotients: WordMap,
  remainders: WordMap,
  bit: Int,
  quotient: u64,
  remainder: u64,
  new_quotients: WordMap,
  new_remainders: WordMap,
  tail: u64,
) {
  require 0 <= bit < 64,
    are_maps(quotients, remainders, tail, bit),
    is_split(u64(1) <<% bit, quotient, remainder, tail)
  require has_bit_added(quotients, bit, quotient, new_quotients),
    has_bit_added(remainders, bit, remainder, new_remainders)
  claim every i in 0..16 {
    every window in 0..16 {
      is_split(
        bits_of(i, window, bit + 1),
        entry(new_quotients, i, window),
        entry(new_remainders, i, window),
        tail,
      )
    }
  } by {
    next_bit_of(i, window, bit)
    sum_of_splits(
      bits_of(i, window, bit),
      entry(quotients, i, window),
      entry(remainders, i, window),
      u64(1) <<% bit,
      quotient,
      remainder,
      tail,
    )
  }
}

proof fn next_bit_of(i: Int, window: Int, bit: Int) {
  require 0 <= i < 16, 0 <= window < 16, 0 <= bit < 64
  claim bits_of(i, window, bit + 1)
    == bits_of(i, window, bit)
      ^ if i == bit / 4 and ((window >> (bit % 4)) & 1) == 1 { u64(1) <<% bit } else { 0 } by bits
}

proof fn images_split(quotients: WordMap, remainders: WordMap, tail: u64, word: u64, count: Int) {
  require are_maps(quotients, remainders, tail, 64), 0 <= count <= 16
  decreases count
  claim is_split(
    first_bits(word, 4 * count),
    image(quotients, word, count),
    image(remainders, word, count),
    tail,
  )

  if count > 0 {
    i = count - 1
    window = Int((word >> (4 * i)) & 15)
    images_split(quotients, remainders, tail, word, i)
    prove first_bits(word, 4 * count) == first_bits(word, 4 * i) ^ bits_of(i, window, 64)

    sum_of_splits(
      first_bits(word, 4 * i),
      image(quotients, word, i),
      image(remainders, word, i),
      bits_of(i, window, 64),
      entry(quotients, i, window),
      entry(remainders, i, window),
      tail,
    )
  }
}

// The remainder of `p`, as it's kept: shifted up to the top of its word.
spec fn Divisor.rest(self, p: Int) -> Int {
  remainder_of(shift_up(p, @padding), padded_divisor(@tail))
}

spec fn Divisor.share(self, p: Int) -> Int {
  quotient_of(shift_up(p, @padding), padded_divisor(@tail))
}

// Whether bringing down `word` after the remainder `before` gives these.
spec fn Divisor.is_step(self, before: u64, word: u64, quotient: u64, after: u64) -> Bool {
  opaque

  plus(shift_up(before, 64), shift_up(word, @padding))
    == plus(times(quotient, padded_divisor(@tail)), after)
}

proof fn Divisor.maps_divide(self, low: u64, top: u64) {
  claim pair(low, top) == plus(
    times(image(@quotients, top, 16), padded_divisor(@tail)),
    low ^ image(@remainders, top, 16),
  )

  (quotient, remainder) = (image(@quotients, top, 16), image(@remainders, top, 16))
  images_split(@quotients, @remainders, @tail, top, 16)
  unfold is_split(top, quotient, remainder, @tail)
  algebra.xor_is_plus(low, remainder)
  compare(pair(low, top), plus(pair(remainder, top), plus(low, remainder)))
}

proof fn Divisor.step_is_right(self, before: u64, word: u64) {
  spec top = before ^ bytewise.joined(0, word, @padding)
  spec (quotient, after) =
    (image(@quotients, top, 16), (word <<% @padding) ^ image(@remainders, top, 16))
  claim @is_step(before, word, quotient, after)

  @maps_divide(word <<% @padding, top)
  bytewise.shifted_pair(word, 0, @padding)
  bytewise.xor_of_pairs(0, before, word <<% @padding, bytewise.joined(0, word, @padding))
}

// The words from `at` to `end`.
spec fn between(dividend: [u64], at: Int, end: Int) -> Int {
  opaque

  claim result >= 0

  shift_down(low_part(value_of(dividend), 64 * end), 64 * at)
}

proof fn Divisor.no_words(self, dividend: [u64], end: Int) {
  require end >= 0
  claim @rest(between(dividend, end, end)) == 0, @share(between(dividend, end, end)) == 0

  compare(shift_down(low_part(value_of(dividend), 64 * end), 64 * end), 0)
}

proof fn cut_between(dividend: [u64], at: Int, middle: Int, end: Int) {
  require 0 <= at <= middle <= end
  claim between(dividend, at, end) == plus(
    between(dividend, at, middle),
    shift_up(between(dividend, middle, end), 64 * (middle - at)),
  )

  all = value_of(dividend)
  compare(
    shift_down(low_part(all, 64 * end), 64 * at),
    plus(
      shift_down(low_part(all, 64 * middle), 64 * at),
      shift_up(shift_down(low_part(all, 64 * end), 64 * middle), 64 * (middle - at)),
    ),
  )
}

// Whether `word` is the quotient's word at this place.
spec fn Divisor.is_quotient_word(self, dividend: [u64], at: Int, end: Int, word: u64) -> Bool {
  opaque

  @share(between(dividend, at, end))
    == plus(word, shift_up(@share(between(dividend, at + 1, end)), 64))
}

proof fn Divisor.brought_down(
  self,
  dividend: [u64],
  at: Int,
  end: Int,
  before: u64,
  quotient: u64,
  after: u64,
) {
  require 0 <= at < end,
    before == @rest(between(dividend, at + 1, end)),
    @is_step(before, word_at(dividend, at), quotient, after)
  claim after == @rest(between(dividend, at, end)), @is_quotient_word(dividend, at, end, quotient)

  (m, word, higher) = (padded_divisor(@tail), word_at(dividend, at), between(dividend, at + 1, end))
  unfold @is_step(before, word, quotient, after)
  cut_between(dividend, at, at + 1, end)
  algebra.words_in_middle(dividend, at, [word])
  compare(
    shift_down(low_part(value_of(dividend), 64 * (at + 1)), 64 * at),
    low_part(shift_down(value_of(dividend), 64 * at), 64),
  )
  prove between(dividend, at, end) == plus(word, shift_up(higher, 64))

  first_splits(@tail)
  algebra.division_is_right(shift_up(higher, @padding), m)
  algebra.times_in_parts(quotient, @share(higher), 64, m)
  (done, more, low) = (times(@share(higher), m), times(quotient, m), shift_up(word, @padding))
  compare(
    shift_up(plus(word, shift_up(higher, 64)), @padding),
    plus(low, shift_up(shift_up(higher, @padding), 64)),
  )
  compare(
    plus(low, shift_up(plus(done, before), 64)),
    plus(shift_up(done, 64), plus(shift_up(before, 64), low)),
  )
  compare(plus(shift_up(done, 64), plus(more, after)), plus(plus(more, shift_up(done, 64)), after))
  algebra.word_fits(after)
  algebra.division_is_unique(
    shift_up(between(dividend, at, end), @padding),
    m,
    plus(quotient, shift_up(@share(higher), 64)),
    after,
  )
}

proof fn Divisor.words_make_quotient(self, dividend: [u64], quotient: [u64], at: Int) {
  require 0 <= at <= dividend.size, quotient.size == dividend.size
  require every i in 0..quotient.size { @is_quotient_word(dividend, i, dividend.size, quotient[i]) }
  decreases dividend.size - at
  claim shift_down(value_of(quotient), 64 * at) == @share(between(dividend, at, dividend.size))

  if at < dividend.size {
    @words_make_quotient(dividend, quotient, at + 1)
    unfold @is_quotient_word(dividend, at, dividend.size, quotient[at])
    algebra.next_word(quotient, at)
  } else {
    @no_words(dividend, at)
    algebra.zeros_from(quotient, at)
  }
}

// Shifting the dividend and the divisor up only shifts the remainder.
proof fn Divisor.without_padding(self, p: Int, kept: u64) {
  spec plain = shift_down(padded_divisor(@tail), @padding)

  require p >= 0, kept == @rest(p)

  claim plain > 0, shift_up(plain, @padding) == padded_divisor(@tail)
  claim @share(p) == quotient_of(p, plain),
    kept >> @padding == remainder_of(p, plain),
    kept == shift_up(kept >> @padding, @padding)

  k = algebra.difference(shift_up(plain, @padding), padded_divisor(@tail))
  algebra.terms_of_word(@tail, k)
  prove k >= @padding or not has_bit(@tail, k)
  compare(shift_up(plain, @padding), padded_divisor(@tail))
  algebra.shifted_division(p, plain, @padding)
  algebra.shifts_of_word(kept, @padding)
  compare(shift_down(shift_up(remainder_of(p, plain), @padding), @padding), remainder_of(p, plain))
}

proof fn Divisor.rests_multiply(self, a: u64, p: Int, b: u64, q: Int, low: u64, high: u64) {
  require p >= 0, q >= 0, a == @rest(p), b == @rest(q), pair(low, high) == times(a, b >> @padding)
  claim low ^ image(@remainders, high, 16) == @rest(times(p, q))

  (m, found) = (padded_divisor(@tail), low ^ image(@remainders, high, 16))
  first_splits(@tail)
  @maps_divide(low, high)
  algebra.division_is_unique(pair(low, high), m, image(@quotients, high, 16), found)
  @without_padding(q, b)
  algebra.reduced_factor(shift_up(p, @padding), b >> @padding, m)
  algebra.shifted_times(p, @padding, b >> @padding)
  algebra.times_shifted(p, b >> @padding, @padding)
  algebra.reduced_factor(shift_up(q, @padding), p, m)
  algebra.times_shifted(p, q, @padding)
}

proof fn Divisor.rest_times_x(self, kept: u64, exponent: Int) {
  require exponent >= 0, kept == @rest(shift_up(1, exponent))
  claim times_x(kept, @tail) == @rest(shift_up(1, exponent + 1))

  (m, power) = (padded_divisor(@tail), shift_up(shift_up(1, exponent), @padding))
  first_splits(@tail)
  times_x_reduces(kept, @tail)
  algebra.division_is_unique(shift_up(kept, 1), m, kept >> 63, times_x(kept, @tail))
  algebra.reduced_factor(power, shift_up(1, 1), m)
  algebra.times_power(kept, 1)
  algebra.times_power(power, 1)
  compare(shift_up(power, 1), shift_up(shift_up(1, exponent + 1), @padding))
}

// A stretch's own remainder, and that of what's above it, give the remainder of both.
proof fn Divisor.rests_join(
  self,
  dividend: [u64],
  at: Int,
  middle: Int,
  end: Int,
  scaled: u64,
  own: u64,
) {
  spec (low, high, bits) =
    (between(dividend, at, middle), between(dividend, middle, end), 64 * (middle - at))

  require 0 <= at <= middle <= end,
    own == @rest(low),
    scaled == @rest(times(high, shift_up(1, bits)))

  claim scaled ^ own == @rest(between(dividend, at, end))

  cut_between(dividend, at, middle, end)
  algebra.times_power(high, bits)
  algebra.shifted_sum(low, shift_up(high, bits), @padding)
  algebra.remainder_of_sum(
    shift_up(low, @padding),
    shift_up(shift_up(high, bits), @padding),
    padded_divisor(@tail),
  )
  algebra.xor_is_plus(own, scaled)
}

proof fn padded_tail(divisor: Int, tail: u64, padding: BitIndex) {
  require degree_of(divisor) == 64 - padding, tail == low_part(divisor, 64)
  claim shift_down(padded_divisor(tail <<% padding), padding) == divisor

  algebra.shifts_of_word(tail, padding)
  algebra.top_term(divisor)
  compare(
    shift_down(
      plus(low_part(shift_up(low_part(divisor, 64), padding), 64), shift_up(1, 64)),
      padding,
    ),
    divisor,
  )
}
