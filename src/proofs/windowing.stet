// The steps by which rows of window tables make a product.

part of windows

spec fn is_table(table: Table, row: Row, below: Row, shift: Int) -> Bool {
  require shift == 0 or shift == 4

  every window in 0..16 {
    every lane in 0..8 {
      table[window][lane] == multiple(u64(window) <<% shift, row[lane], below[lane])
    }
  }
}

// Whether each lane of `below` has the word that comes before that lane of `row`.
spec fn is_below(below: Row, row: Row) -> Bool {
  every lane in 1..8 { below[lane] == row[lane - 1] }
}

proof fn entries_are_multiples(
  even: Table,
  odd: Table,
  row: Row,
  below: Row,
  lane: Int,
  byte: u64,
) {
  require is_table(even, row, below, 0), is_table(odd, row, below, 4), 0 <= lane < 8
  claim even[byte & 15][lane] ^ odd[(byte >> 4) & 15][lane]
    == multiple(byte, row[lane], below[lane])
}

spec fn lane_of(row_at: fn(Int) -> Row, lane: Int) -> [u64; 8] {
  require 0 <= lane < 8

  [
    row_at(0)[lane],
    row_at(1)[lane],
    row_at(2)[lane],
    row_at(3)[lane],
    row_at(4)[lane],
    row_at(5)[lane],
    row_at(6)[lane],
    row_at(7)[lane],
  ]
}

spec fn lane_product(a: u64, word: u64, below: u64) -> Int {
  partial(a, word, lost(a, below), lost(a, word), 64)
}

// What a row's tables give for the words of `factor` from `at` on.
spec fn upper_product(factor: [u64], at: Int, row: Row, below: u64) -> Int {
  partial(
    shift_down(value_of(factor), 64 * at),
    value_of(row),
    shift_down(value_of(all_lost(factor, below)), 64 * at),
    shift_down(value_of(all_lost(factor, row[7])), 64 * at),
    512,
  )
}

// The same for the words before `at`.
spec fn lower_product(factor: [u64], at: Int, row: Row, below: u64) -> Int {
  partial(
    low_part(value_of(factor), 64 * at),
    value_of(row),
    low_part(value_of(all_lost(factor, below)), 64 * at),
    low_part(value_of(all_lost(factor, row[7])), 64 * at),
    512,
  )
}

proof fn lanes_add_up(first: Row, second: Row, a: u64, row: Row, below: Row, count: Int) {
  require 0 <= count <= 8, is_below(below, row)
  require every lane in 0..8 {
    pair(first[lane], second[lane]) == lane_product(a, row[lane], below[lane])
  }

  spec (bits, top) = (64 * count, if count == 0 { below[0] } else { row[count - 1] })

  decreases count

  claim plus(low_part(value_of(first), bits), shift_up(low_part(value_of(second), bits), 64))
    == partial(a, low_part(value_of(row), bits), lost(a, below[0]), lost(a, top), bits)

  if count == 0 {
    partials.empty_parts(a, 0, lost(a, top), 0)
  } else {
    (lane, at) = (count - 1, 64 * (count - 1))
    lanes_add_up(first, second, a, row, below, lane)
    algebra.next_word(first, lane)
    algebra.next_word(second, lane)
    algebra.next_word(row, lane)
    prove pair(first[lane], second[lane]) == lane_product(a, row[lane], below[lane])
    partials.more_of_second(
      a,
      low_part(value_of(row), at),
      row[lane],
      lost(a, below[0]),
      lost(a, below[lane]),
      lost(a, top),
      at,
      64,
    )
    (low, high) = (low_part(value_of(first), at), low_part(value_of(second), at))
    compare(
      plus(
        plus(low, shift_up(first[lane], at)),
        shift_up(plus(high, shift_up(second[lane], at)), 64),
      ),
      plus(plus(low, shift_up(high, 64)), shift_up(pair(first[lane], second[lane]), at)),
    )
  }
}

proof fn row_times_word(first: Row, second: Row, a: u64, row: Row, below: Row) {
  require is_below(below, row)
  require every lane in 0..8 {
    pair(first[lane], second[lane]) == lane_product(a, row[lane], below[lane])
  }

  claim plus(value_of(first), shift_up(value_of(second), 64))
    == partial(a, value_of(row), lost(a, below[0]), lost(a, row[7]), 512)

  lanes_add_up(first, second, a, row, below, 8)
  algebra.all_words(first, 8)
  algebra.all_words(second, 8)
  algebra.all_words(row, 8)
}

proof fn one_more_word(factor: [u64], at: Int, row: Row, below: u64) {
  require 0 <= at < 8

  spec a = word_at(factor, at)
  claim upper_product(factor, at, row, below) == plus(
    partial(a, value_of(row), lost(a, below), lost(a, row[7]), 512),
    shift_up(upper_product(factor, at + 1, row, below), 64),
  )

  (gained, above) = (all_lost(factor, below), all_lost(factor, row[7]))
  algebra.next_word(factor, at)
  algebra.next_word(gained, at)
  algebra.next_word(above, at)
  partials.padding_loses_nothing(factor, below, at)
  rest = 64 * (at + 1)
  partials.more_of_first(
    a,
    lost(a, below),
    lost(a, row[7]),
    shift_down(value_of(factor), rest),
    shift_down(value_of(gained), rest),
    shift_down(value_of(above), rest),
    64,
    value_of(row),
    512,
  )
}

proof fn no_more_words(factor: [u64], count: Int, row: Row, below: u64) {
  require count >= 0, every at in count..factor.size { factor[at] == 0 }
  claim upper_product(factor, count, row, below) == 0

  bytewise.nothing_is_lost(below)
  bytewise.nothing_is_lost(row[7])
  algebra.zeros_from(factor, count)
  algebra.zeros_from(all_lost(factor, below), count)
  algebra.zeros_from(all_lost(factor, row[7]), count)
}

// One pass of `times_row`, which moves the two rows up by a word.
proof fn rows_move_up(low: Row, high: Row, first: Row, second: Row, new_low: Row, new_high: Row) {
  require high[7] == 0
  require every lane in 0..8 {
    new_low[lane] == first[lane] ^ if lane == 0 { 0 } else { low[lane - 1] ^ second[lane - 1] }
  }

  require every lane in 0..8 {
    new_high[lane] == if lane == 0 { low[7] ^ second[7] } else { high[lane - 1] }
  }

  spec moved =
    plus(plus(value_of(first), shift_up(value_of(second), 64)), shift_up(both(low, high), 64))
  claim both(new_low, new_high) == moved

  k = algebra.difference(both(new_low, new_high), moved)
  (at, bit) = (k / 64, k % 64)

  // Each side's term is a bit of one word of each row.
  algebra.term_in_word(new_low, at, bit)
  algebra.term_in_word(new_high, at - 8, bit)
  algebra.term_in_word(first, at, bit)
  algebra.term_in_word(second, at - 1, bit)
  algebra.term_in_word(low, at - 1, bit)
  algebra.term_in_word(high, at - 9, bit)
  prove word_at(new_low, at)
    == if at < 8 {
      word_at(first, at) ^ (word_at(low, at - 1) ^ word_at(second, at - 1))
    } else {
      0
    }

  prove word_at(new_high, at - 8)
    == if at == 8 { word_at(low, at - 1) ^ word_at(second, at - 1) } else { word_at(high, at - 9) }
  prove (has_bit(word_at(new_low, at), bit) != has_bit(word_at(new_high, at - 8), bit))
      == ((has_bit(word_at(first, at), bit) != has_bit(word_at(second, at - 1), bit))
        != (has_bit(word_at(low, at - 1), bit) != has_bit(word_at(high, at - 9), bit))) by {
    cases at < 8, at == 8
  }

  compare(both(new_low, new_high), moved)
}

inline spec fn both(low: Row, high: Row) -> Int {
  plus(value_of(low), shift_up(value_of(high), 512))
}

proof fn rows_are_complete(a: Row, b: Row, low: Row, most: Row, high: Row) {
  require both(low, most) == upper_product(a, 0, b, 0)
  require every lane in 0..8 { high[lane] == most[lane] ^ lost(a[lane], b[7]) }
  claim both(low, high) == times(value_of(a), value_of(b))

  missing = value_of(all_lost(a, b[7]))
  partials.zero_loses_nothing(a)
  partials.completed(value_of(a), value_of(b), missing, 512)
  algebra.sum_of_words(most, all_lost(a, b[7]), high)
  compare(both(low, high), plus(both(low, most), shift_up(missing, 512)))
}

proof fn one_more_row(short: [u64], at: Int, factor: Row, row: Row, below: u64) {
  require at >= 0, every lane in 0..8 { factor[lane] == word_at(short, at + lane) }
  claim lower_product(short, at + 8, row, below) == plus(
    lower_product(short, at, row, below),
    shift_up(upper_product(factor, 0, row, below), 64 * at),
  )

  algebra.next_words(short, at, factor)
  next_lost(short, at, factor, below)
  next_lost(short, at, factor, row[7])
  partials.more_of_first(
    low_part(value_of(short), 64 * at),
    low_part(value_of(all_lost(short, below)), 64 * at),
    low_part(value_of(all_lost(short, row[7])), 64 * at),
    value_of(factor),
    value_of(all_lost(factor, below)),
    value_of(all_lost(factor, row[7])),
    64 * at,
    value_of(row),
    512,
  )
}

proof fn next_lost(short: [u64], at: Int, factor: Row, top: u64) {
  require at >= 0, every lane in 0..8 { factor[lane] == word_at(short, at + lane) }

  spec all = value_of(all_lost(short, top))
  claim low_part(all, 64 * (at + 8))
    == plus(low_part(all, 64 * at), shift_up(value_of(all_lost(factor, top)), 64 * at))

  prove every lane in 0..8 {
    all_lost(factor, top)[lane] == word_at(all_lost(short, top), at + lane)
  } by {
    partials.padding_loses_nothing(short, top, at + lane)
  }

  algebra.next_words(all_lost(short, top), at, all_lost(factor, top))
}

proof fn row_is_done(long: [u64], short: [u64], start: Int, row: Row, end: Int) {
  require start >= 0,
    end >= short.size,
    every lane in 0..8 { row[lane] == word_at(long, start + lane) }

  spec below = word_at(long, start - 1)
  claim product_so_far(long, short, start + 8) == plus(
    product_so_far(long, short, start),
    shift_up(lower_product(short, end, row, below), 64 * start),
  )

  algebra.all_words(short, end)
  algebra.all_words(all_lost(short, below), end)
  algebra.all_words(all_lost(short, row[7]), end)
  algebra.next_words(long, start, row)
  partials.more_of_second(
    value_of(short),
    low_part(value_of(long), 64 * start),
    value_of(row),
    0,
    value_of(all_lost(short, below)),
    value_of(all_lost(short, row[7])),
    64 * start,
    512,
  )
}

// Adding two rows at `start + at` is adding both at `at`, and shifting that up.
proof fn added_in_place(base: Int, done: Int, low: Int, high: Int, start: Int, at: Int) {
  require start >= 0, at >= 0

  spec added = plus(
    plus(plus(base, shift_up(done, 64 * start)), shift_up(low, 64 * (start + at))),
    shift_up(high, 64 * (start + at + 8)),
  )
  spec expected =
    plus(base, shift_up(plus(done, shift_up(plus(low, shift_up(high, 512)), 64 * at)), 64 * start))
  claim added == expected

  compare(added, expected)
}

proof fn product_fits(long: [u64], short: [u64], whole: [u64], kept: [u64]) {
  require value_of(whole) == times(value_of(short), value_of(long))
  require kept.size == long.size + short.size, kept.is_prefix_of(whole)
  claim value_of(kept) == value_of(whole)

  algebra.degree_of_words(long)
  algebra.degree_of_times(value_of(short), value_of(long))
  algebra.degree_of_low_part(value_of(whole), 64 * kept.size)
  algebra.words_in_middle(whole, 0, kept)
}

proof fn bytes_are_lost(a: u64, top: u64, found: u64) {
  require lost_bits[Int(top >> 57)].maps(a, found)
  claim found == lost(a, top)

  prove every i in 0..8 {
    ((found >> (8 * i)) & 255) == ((lost(a, top) >> (8 * i)) & 255)
  } by {
    bytewise.bytes_of_lost(a, top, i)
    bytewise.two_windows(a >> (8 * i), 0, top)
    lost_entries(top, (a >> (8 * i)) & 15)
    lost_entries(top, ((a >> (8 * i)) >> 4) & 15)
  }
}

proof fn lost_entries(top: u64, window: u64) {
  require window < 16
  claim lost_bits[Int(top >> 57)].even[window] == multiple(window, 0, top)
  claim lost_bits[Int(top >> 57)].odd[window] == multiple(window <<% 4, 0, top)

  prove lost_bits_are_checked
  prove check_lost_bits()
  prove lost_bits[Int(top >> 57)].even[window] == short_product(top >> 57, window) >> 7
  prove lost_bits[Int(top >> 57)].odd[window] == short_product(top >> 57, window) >> 3

  bytewise.multiple_written_out(window, 0, top)
  bytewise.multiple_written_out(window <<% 4, 0, top)
}
