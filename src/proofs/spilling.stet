// Why the lookups for one word's windows give its product with another word, except for the few
// bits that spill from one word of a table to the next.

part of columns

spec fn spill(a: u64, word: u64) -> u64 {
  opaque

  spilled(a, word)
}

inline spec fn window_multiple(a: u64, i: Int, word: u64, below: u64) -> u64 {
  require 0 <= i < 16

  multiple((a >> (4 * i)) & 15, word, below)
}

proof fn nothing_spills(a: u64) { claim spill(a, 0) == 0, spill(0, a) == 0 }

// Each window of the spill is what that window's multiple puts in the word above.
proof fn window_of_spill(a: u64, word: u64, i: Int) {
  require 0 <= i < 16
  claim ((spill(a, word) >> (4 * i)) & 15) == window_multiple(a, i, 0, word)
}

// The low words of the windows' multiples, each at its place, and their high words.
spec fn low_words(a: u64, word: u64, below: u64) -> [u64] {
  opaque

  claim result.size == 16
  claim every i in 0..16 { result[i] == window_multiple(a, i, word, below) <<% (4 * i) }

  range_list(0, 16).map(i => window_multiple(a, i, word, below) <<% (4 * i))
}

spec fn high_words(a: u64, word: u64, below: u64) -> [u64] {
  opaque

  claim result.size == 16
  claim every i in 0..16 {
    result[i] == joined(0, window_multiple(a, i, word, below), 4 * i)
  }

  range_list(0, 16).map(i => joined(0, window_multiple(a, i, word, below), 4 * i))
}

proof fn windows_are_product(a: u64, word: u64, below: u64, count: Int) {
  require 0 <= count <= 16

  spec (lows, highs) = (low_words(a, word, below), high_words(a, word, below))
  spec total = pair(total_of(lows, count), total_of(highs, count))

  decreases count

  claim plus(total, shift_up(low_part(spill(a, word), 4 * count), 64))
    == plus(times(low_part(a, 4 * count), word), low_part(spill(a, below), 4 * count))

  if count > 0 {
    (i, at) = (count - 1, 4 * (count - 1))
    (window, added) = ((a >> at) & 15, window_multiple(a, i, word, below))
    (low, high) = (total_of(lows, i), total_of(highs, i))
    windows_are_product(a, word, below, i)
    bytewise.shifted_pair(added, 0, at)
    bytewise.xor_of_pairs(low, high, added <<% at, joined(0, added, at))
    prove total == plus(pair(low, high), shift_up(added, at))
    bytewise.byte_is_product(window, word, below)
    window_of_spill(a, word, i)
    window_of_spill(a, below, i)
    algebra.next_bits(spill(a, word), at, 4)
    algebra.next_bits(spill(a, below), at, 4)
    algebra.next_bits(a, at, 4)
    algebra.times_in_parts(low_part(a, at), window, at, word)
    bytewise.add_a_byte(
      pair(low, high),
      low_part(spill(a, word), at),
      times(low_part(a, at), word),
      low_part(spill(a, below), at),
      added,
      multiple(window, 0, word),
      times(window, word),
      multiple(window, 0, below),
      at,
    )
  }
}

pub spec fn is_copies(row: Row) -> Bool {
  every lane in 0..8 { row[lane] == row[0] }
}

spec fn are_windows(row: Row, a: u64) -> Bool {
  every lane in 0..8 { row[lane] == a >> (4 * lane) }
}

spec fn Column.is_lookup(self, tables: WordTables, a_windows: Row) -> Bool {
  every lane in 0..8 {
    @low[lane] == rows.picked_halves(tables.low, a_windows[lane])
      and @high[lane] == rows.picked_halves(tables.high, a_windows[lane])
  }
}

// What a column comes to, once its lanes are shifted to their places.
inline spec fn Column.worth(self) -> Int { pair(@low_word(), @high_word()) }

spec fn Column.low_word(self) -> u64 { total_of(@low_shares(), 8) }
spec fn Column.high_word(self) -> u64 { total_of(@high_shares(), 8) }

spec fn total_of(shares: [u64], count: Int) -> u64 {
  opaque

  require count <= shares.size
  decreases max(count, 0)

  if count <= 0 { 0 } else { total_of(shares, count - 1) ^ shares[count - 1] }
}

proof fn totals_add(a: [u64], b: [u64], both: [u64], count: Int) {
  require 0 <= count <= min(min(a.size, b.size), both.size),
    every i in 0..count { both[i] == a[i] ^ b[i] }
  decreases count
  claim total_of(both, count) == total_of(a, count) ^ total_of(b, count)

  if count > 0 { totals_add(a, b, both, count - 1) }
}

proof fn total_of_halves(all: [u64], sums: [u64]) {
  require all.size == 16, sums.size == 8, every i in 0..8 { sums[i] == all[i] ^ all[8 + i] }
  claim total_of(sums, 8) == total_of(all, 16)
}

proof fn total_of_row(row: Row, shares: [u64]) {
  require shares.size == 8, every lane in 0..8 { row[lane] == shares[lane] }
  claim lanes_total(row) == total_of(shares, 8)
}

spec fn Column.low_shares(self) -> [u64] {
  opaque

  claim result.size == 8
  claim every lane in 0..8 { result[lane] == low_share(@low[lane], @high[lane], lane) }

  range_list(0, 8).map(lane => low_share(@low[lane], @high[lane], lane))
}

spec fn Column.high_shares(self) -> [u64] {
  opaque

  claim result.size == 8
  claim every lane in 0..8 { result[lane] == high_share(@low[lane], @high[lane], lane) }

  range_list(0, 8).map(lane => high_share(@low[lane], @high[lane], lane))
}

inline spec fn word_term(a: u64, word: u64, below: u64) -> Int {
  partial(a, word, spill(a, below), spill(a, word), 64)
}

proof fn lookup_is_partial(
  column: Column,
  a_windows: Row,
  tables: WordTables,
  a: u64,
  word: u64,
  below: u64,
) {
  require column.is_lookup(tables, a_windows), are_windows(a_windows, a), tables.is_for(word, below)
  claim column.worth() == word_term(a, word, below)

  (lows, highs) = (low_words(a, word, below), high_words(a, word, below))
  prove every lane in 0..8 {
    column.low_shares()[lane] == lows[lane] ^ lows[8 + lane]
      and column.high_shares()[lane] == highs[lane] ^ highs[8 + lane]
  } by {
    lane_has_windows(column, a_windows, tables, lane, a, word, below)
  }

  total_of_halves(lows, column.low_shares())
  total_of_halves(highs, column.high_shares())
  windows_are_product(a, word, below, 16)
  algebra.word_fits(a)
  algebra.word_fits(spill(a, word))
  algebra.word_fits(spill(a, below))
  algebra.cancel(column.worth(), shift_up(spill(a, word), 64))
}

proof fn lane_has_windows(
  column: Column,
  a_windows: Row,
  tables: WordTables,
  lane: Lane,
  a: u64,
  word: u64,
  below: u64,
) {
  require column.is_lookup(tables, a_windows), are_windows(a_windows, a), tables.is_for(word, below)

  spec (lows, highs) = (low_words(a, word, below), high_words(a, word, below))
  claim column.low_shares()[lane] == lows[lane] ^ lows[8 + lane]
  claim column.high_shares()[lane] == highs[lane] ^ highs[8 + lane]

  (first, second) =
    (window_multiple(a, lane, word, below), window_multiple(a, 8 + lane, word, below))
  prove ((a_windows[lane] >> 32) & 15) == (a >> (4 * (8 + lane))) & 15
  prove column.low[lane] == u64(half_of(first, 0)) | (u64(half_of(second, 0)) << 32)
  halves_meet(first, second, column.low[lane], column.high[lane], lane)
}

proof fn halves_meet(first: u64, second: u64, low: u64, high: u64, lane: Lane) {
  require low == u64(half_of(first, 0)) | (u64(half_of(second, 0)) << 32)
  require high == u64(half_of(first, 1)) | (u64(half_of(second, 1)) << 32)
  claim low_share(low, high, lane) == (first <<% (4 * lane)) ^ (second <<% (32 + 4 * lane))
  claim high_share(low, high, lane) == joined(0, first, 4 * lane) ^ joined(0, second, 32 + 4 * lane)
}

proof fn product_of_words(column: Column, a: u64, b: u64) {
  require column.worth() == word_term(a, b, 0)
  claim pair(column.low_word(), column.high_word() ^ spill(a, b)) == times(a, b)
  claim column.low_word() == low_part(times(a, b), 64)

  partials.completed(a, b, spill(a, b), 64)
  bytewise.xor_of_pairs(column.low_word(), column.high_word(), 0, spill(a, b))
  words_of_pair(column.low_word(), column.high_word() ^ spill(a, b))
}

pub proof fn words_of_pair(low: u64, high: u64) {
  claim low_part(pair(low, high), 64) == low, shift_down(pair(low, high), 64) == high

  algebra.word_fits(low)
  compare(low_part(pair(low, high), 64), low)
  compare(shift_down(pair(low, high), 64), high)
}
