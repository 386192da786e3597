// How the columns of a product in registers add up.

part of columns

pub spec fn flat(value: Value) -> [u64] {
  opaque

  claim result.size == 16
  claim every at in 0..16 { result[at] == value[at / 8][at % 8] }

  value[0][..] + value[1][..]
}

pub inline spec fn number(value: Value) -> Int { value_of(flat(value)) }

// Whether this has `width` words of `packed`, from word `first` on, and then zeros.
pub spec fn has_words(value: Value, packed: [u64], first: Int, width: Int) -> Bool {
  every at in 0..16 {
    value[at / 8][at % 8] == if at < width { word_at(packed, first + at) } else { 0 }
  }
}

pub proof fn number_of_words(value: Value, packed: [u64], first: Int, width: Int) {
  require first >= 0, 0 <= width <= 16, has_words(value, packed, first, width)
  claim number(value) == low_part(shift_down(value_of(packed), 64 * first), 64 * width)

  algebra.padded_words(packed, first, width, flat(value))
}

pub proof fn halves_of_words(halves: Halves, packed: [u64], width: Int) {
  require 0 <= width <= 16, packed.size == 2 * width
  require has_words(halves.low, packed, 0, width), has_words(halves.high, packed, width, width)
  claim halves.holds(value_of(packed), width)

  number_of_words(halves.low, packed, 0, width)
  number_of_words(halves.high, packed, width, width)
  algebra.degree_of_words(packed)
  algebra.degree_of_shift_down(value_of(packed), 64 * width)
}

// The sum of the first columns, each at its own word.
spec fn stacked(columns: [Row], count: Int) -> Int {
  opaque

  require count <= columns.size
  decreases max(count, 0)
  claim result >= 0

  if count <= 0 {
    0
  } else {
    plus(stacked(columns, count - 1), shift_up(staggered(columns[count - 1], 8), 64 * (count - 1)))
  }
}

proof fn staggered_sum(a: Row, b: Row, both: Row, count: Int) {
  require 0 <= count <= 8, every lane in 0..8 { both[lane] == a[lane] ^ b[lane] }
  decreases count
  claim staggered(both, count) == plus(staggered(a, count), staggered(b, count))

  if count > 0 {
    i = count - 1
    staggered_sum(a, b, both, i)
    algebra.xor_is_plus(a[i], b[i])
    algebra.shifted_sum(a[i], b[i], 8 * i)
    algebra.regroup(staggered(a, i), staggered(b, i), shift_up(a[i], 8 * i), shift_up(b[i], 8 * i))
  }
}

spec fn is_zero(row: Row) -> Bool {
  every lane in 0..8 { row[lane] == 0 }
}

proof fn nothing_stacked(columns: [Row], count: Int) {
  require 0 <= count <= columns.size, every k in 0..count { is_zero(columns[k]) }
  decreases count
  claim stacked(columns, count) == 0

  if count > 0 { nothing_stacked(columns, count - 1) }
}

proof fn added_to_column(before: [Row], at: Int, added: Row, after: [Row], count: Int) {
  require 0 <= at < before.size, 0 <= count <= before.size, after.size == before.size
  require every k in 0..after.size { k == at or after[k] == before[k] }
  require every lane in 0..8 { after[at][lane] == before[at][lane] ^ added[lane] }

  spec more = shift_up(staggered(added, 8), 64 * at)

  decreases count

  claim stacked(after, count)
    == if count > at { plus(stacked(before, count), more) } else { stacked(before, count) }

  if count > 0 {
    k = count - 1
    (rest, top) = (stacked(before, k), shift_up(staggered(before[k], 8), 64 * k))
    added_to_column(before, at, added, after, k)
    if k == at {
      staggered_sum(before[k], added, after[k], 8)
      algebra.shifted_sum(staggered(before[k], 8), staggered(added, 8), 64 * k)
      algebra.plus_associates(rest, top, more)
    } else {
      prove after[k] == before[k]
      compare(plus(plus(rest, more), top), plus(plus(rest, top), more))
    }
  }
}

// What the tables for word `j` of `b` give for the words of `a` before `i`.
spec fn word_product(a: [u64], i: Int, b: [u64], j: Int) -> Int {
  partial(
    low_part(value_of(a), 64 * i),
    word_at(b, j),
    low_part(value_of(all_lost(a, word_at(b, j - 1))), 64 * i),
    low_part(value_of(all_lost(a, word_at(b, j))), 64 * i),
    64,
  )
}

proof fn one_more_column(a: [u64], i: Int, b: [u64], j: Int, tables: WordTables, column: Row) {
  require 0 <= i < a.size, tables.is_for(word_at(b, j), word_at(b, j - 1))
  require every lane in 0..8 { column[lane] == tables.entry(a[i] >> (8 * lane)) }
  claim word_product(a, i + 1, b, j)
    == plus(word_product(a, i, b, j), shift_up(staggered(column, 8), 64 * i))

  (word, below) = (word_at(b, j), word_at(b, j - 1))
  prove every lane in 0..8 { column[lane] == multiple(a[i] >> (8 * lane), word, below) } by {
    entries_are_multiples(tables, a[i] >> (8 * lane), word, below)
  }

  partials.column_is_partial(column, a[i], word, below)
  algebra.next_word(a, i)
  algebra.next_word(all_lost(a, below), i)
  algebra.next_word(all_lost(a, word), i)
  partials.more_of_first(
    low_part(value_of(a), 64 * i),
    low_part(value_of(all_lost(a, below)), 64 * i),
    low_part(value_of(all_lost(a, word)), 64 * i),
    a[i],
    lost(a[i], below),
    lost(a[i], word),
    64 * i,
    word,
    64,
  )
}

proof fn word_is_done(a: [u64], b: [u64], j: Int) {
  require j >= 0
  claim product_so_far(b, a, j + 1)
    == plus(product_so_far(b, a, j), shift_up(word_product(a, a.size, b, j), 64 * j))

  (gained, above) = (all_lost(a, word_at(b, j - 1)), all_lost(a, word_at(b, j)))
  algebra.all_words(a, a.size)
  algebra.all_words(gained, a.size)
  algebra.all_words(above, a.size)
  algebra.next_word(b, j)
  partials.more_of_second(
    value_of(a),
    low_part(value_of(b), 64 * j),
    word_at(b, j),
    0,
    value_of(gained),
    value_of(above),
    64 * j,
    64,
  )
}

pub spec fn lanes_total(row: Row) -> u64 {
  row[0] ^ row[1] ^ row[2] ^ row[3] ^ row[4] ^ row[5] ^ row[6] ^ row[7]
}

// Word `k` of the stacked columns.
spec fn stacked_word(columns: [Row], k: Int) -> u64 {
  opaque

  require 0 <= k < columns.size

  staggered_low(columns[k], 8) ^ if k == 0 { 0 } else { staggered_high(columns[k - 1], 8) }
}

spec fn stacked_words(columns: [Row]) -> [u64] {
  opaque

  claim result.size == columns.size
  claim every k in 0..columns.size { result[k] == stacked_word(columns, k) }

  range_list(0, columns.size).map(k => stacked_word(columns, k))
}

spec fn turned_word(columns: [Row], k: Int, lane: Int) -> u64 {
  require 0 <= lane < 8, k < columns.size

  if k < 0 { 0 } else { columns[k][lane].rotate_left(8 * lane) }
}

spec fn is_share(share: Row, columns: [Row], k: Int) -> Bool {
  require 0 <= k < columns.size

  every lane in 0..8 {
    (turned, below) = (turned_word(columns, k, lane), turned_word(columns, k - 1, lane))
    share[lane] == below ^ ((turned ^ below) & kept[lane])
  }
}

proof fn total_of_share(share: Row, columns: [Row], k: Int) {
  require 0 <= k < columns.size, is_share(share, columns, k)
  claim lanes_total(share) == stacked_word(columns, k)

  column = columns[k]
  below = if k == 0 { [u64(0); 8] } else { columns[k - 1] }
  prove every lane in 0..8 {
    share[lane] == (column[lane] <<% (8 * lane)) ^ bytewise.joined(0, below[lane], 8 * lane)
  } by {
    turned_parts(column[lane], below[lane], lane)
  }

  total_of_parts(share, column, below)
}

proof fn turned_parts(word: u64, below: u64, lane: Int) {
  require 0 <= lane < 8

  spec turned = word.rotate_left(8 * lane)
  spec under = below.rotate_left(8 * lane)
  claim under ^ ((turned ^ under) & (u64.max_value() <<% (8 * lane)))
    == (word <<% (8 * lane)) ^ bytewise.joined(0, below, 8 * lane)
}

proof fn total_of_parts(share: Row, column: Row, below: Row) {
  require every lane in 0..8 {
    share[lane] == (column[lane] <<% (8 * lane)) ^ bytewise.joined(0, below[lane], 8 * lane)
  }

  claim lanes_total(share) == staggered_low(column, 8) ^ staggered_high(below, 8)
}

proof fn words_of_stack(columns: [Row], count: Int) {
  require 0 <= count <= columns.size

  spec carry = if count == 0 { 0 } else { staggered_high(columns[count - 1], 8) }

  decreases count

  claim stacked(columns, count)
    == plus(low_part(value_of(stacked_words(columns)), 64 * count), shift_up(carry, 64 * count))

  if count > 0 {
    k = count - 1
    (done, low) = (low_part(value_of(stacked_words(columns)), 64 * k), staggered_low(columns[k], 8))
    earlier = if k == 0 { 0 } else { staggered_high(columns[k - 1], 8) }
    words_of_stack(columns, k)
    bytewise.staggered_words(columns[k], 8)
    algebra.next_word(stacked_words(columns), k)
    unfold stacked_word(columns, k)
    algebra.xor_is_plus(low, earlier)
    compare(
      plus(plus(done, shift_up(earlier, 64 * k)), shift_up(pair(low, carry), 64 * k)),
      plus(plus(done, shift_up(plus(low, earlier), 64 * k)), shift_up(carry, 64 * count)),
    )
  }
}

// The top column is empty, so nothing spills out of the words.
proof fn all_of_stack(columns: [Row]) {
  require columns.size > 0, is_zero(columns[columns.size - 1])
  claim stacked(columns, columns.size) == value_of(stacked_words(columns))

  words_of_stack(columns, columns.size)
  algebra.all_words(stacked_words(columns), columns.size)
}

proof fn product_is_complete(a: [u64], b: [u64], found: Halves, high: Value, top: u64) {
  spec width = a.size

  require 1 <= width <= 16, b.size == width
  require Halves { low: found.low, high }.holds(product_so_far(b, a, width), width)
  require every at in 0..16 {
    found.high[at / 8][at % 8] == high[at / 8][at % 8] ^ lost(word_at(a, at), top)
  }

  spec whole = times(value_of(a), value_of(b))
  claim number(found.low) == low_part(whole, 64 * width)
  claim if top == b[width - 1] { number(found.high) == shift_down(whole, 64 * width) }

  missing = value_of(all_lost(a, b[width - 1]))
  most = product_so_far(b, a, width)
  algebra.all_words(b, width)
  partials.completed(value_of(a), value_of(b), missing, 64 * width)
  compare(
    low_part(plus(most, shift_up(missing, 64 * width)), 64 * width),
    low_part(most, 64 * width),
  )
  compare(
    shift_down(plus(most, shift_up(missing, 64 * width)), 64 * width),
    plus(shift_down(most, 64 * width), missing),
  )
  prove every at in 0..16 {
    flat(found.high)[at] == word_at(flat(high), at) ^ word_at(all_lost(a, top), at)
  } by {
    partials.padding_loses_nothing(a, top, at)
  }

  algebra.sum_of_words(flat(high), all_lost(a, top), flat(found.high))
}

proof fn bytes_are_lost(a: u64, top: u64, found: u64) {
  require lost_bits[Int(top >> 57)].maps(a, found)
  claim found == lost(a, top)

  prove every i in 0..8 {
    ((found >> (8 * i)) & 255) == ((lost(a, top) >> (8 * i)) & 255)
  } by {
    bytewise.bytes_of_lost(a, top, i)
    bytewise.two_windows(a >> (8 * i), 0, top)
    lost_entries(top, (a >> (8 * i)) & 15)
    lost_entries(top, ((a >> (8 * i)) >> 4) & 15)
  }
}

proof fn lost_entries(top: u64, window: u64) {
  require window < 16
  claim lost_bits[Int(top >> 57)].even[window] == multiple(window, 0, top)
  claim lost_bits[Int(top >> 57)].odd[window] == multiple(window <<% 4, 0, top)

  prove lost_bits_are_checked
  prove check_lost_bits()
  prove lost_bits[Int(top >> 57)].even[window] == short_product(top >> 57, window) >> 7
  prove lost_bits[Int(top >> 57)].odd[window] == short_product(top >> 57, window) >> 3

  bytewise.multiple_written_out(window, 0, top)
  bytewise.multiple_written_out(window <<% 4, 0, top)
}

proof fn entries_are_multiples(tables: WordTables, byte: u64, word: u64, below: u64) {
  require tables.is_for(word, below)
  claim tables.entry(byte) == multiple(byte, word, below)

  bytewise.two_windows(byte, word, below)
}
