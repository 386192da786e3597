// How the columns of a product in registers add up.

part of columns

pub spec fn flat(value: Value) -> [u64] {
  opaque

  claim result.size == 16
  claim every at in 0..16 { result[at] == value[at / 8][at % 8] }

  value[0][..] + value[1][..]
}

pub inline spec fn number(value: Value) -> Int { value_of(flat(value)) }

// Whether this has `width` words of `packed`, from word `first` on, and then zeros.
pub spec fn has_words(value: Value, packed: [u64], first: Int, width: Int) -> Bool {
  every at in 0..16 {
    value[at / 8][at % 8] == if at < width { word_at(packed, first + at) } else { 0 }
  }
}

pub proof fn number_of_words(value: Value, packed: [u64], first: Int, width: Int) {
  require first >= 0, 0 <= width <= 16, has_words(value, packed, first, width)
  claim number(value) == low_part(shift_down(value_of(packed), 64 * first), 64 * width)

  algebra.padded_words(packed, first, width, flat(value))
}

pub proof fn halves_of_words(halves: Halves, packed: [u64], width: Int) {
  require 0 <= width <= 16, packed.size == 2 * width
  require has_words(halves.low, packed, 0, width), has_words(halves.high, packed, width, width)
  claim halves.holds(value_of(packed), width)

  number_of_words(halves.low, packed, 0, width)
  number_of_words(halves.high, packed, width, width)
  algebra.degree_of_words(packed)
  algebra.degree_of_shift_down(value_of(packed), 64 * width)
}

proof fn halves_of_rows(halves: Halves, low: Row, high: Row) {
  require halves.low[0] == low,
    halves.high[0] == high,
    is_zero(halves.low[1]),
    is_zero(halves.high[1])
  claim halves.holds(plus(value_of(low), shift_up(value_of(high), 512)), 8)

  whole = plus(value_of(low), shift_up(value_of(high), 512))
  algebra.same_words(flat(halves.low), low)
  algebra.same_words(flat(halves.high), high)
  algebra.degree_of_words(low)
  compare(low_part(whole, 512), value_of(low))
  compare(shift_down(whole, 512), value_of(high))
}

spec fn is_zero(row: Row) -> Bool {
  every lane in 0..8 { row[lane] == 0 }
}

pub spec fn lanes_total(row: Row) -> u64 {
  row[0] ^ row[1] ^ row[2] ^ row[3] ^ row[4] ^ row[5] ^ row[6] ^ row[7]
}

proof fn columns_add(a: Column, b: Column, both: Column) {
  require every lane in 0..8 {
    both.low[lane] == a.low[lane] ^ b.low[lane] and both.high[lane] == a.high[lane] ^ b.high[lane]
  }

  claim both.worth() == plus(a.worth(), b.worth())

  totals_add(a.low_shares(), b.low_shares(), both.low_shares(), 8)
  totals_add(a.high_shares(), b.high_shares(), both.high_shares(), 8)
  bytewise.xor_of_pairs(a.low_word(), a.high_word(), b.low_word(), b.high_word())
}

// What column k gets from the first `count` words of `b`.
spec fn diagonal(a: [u64], b: [u64], k: Int, count: Int) -> Int {
  opaque

  decreases max(count, 0)
  claim result >= 0

  if count <= 0 { return 0 }
  j = count - 1
  if not (0 <= k - j < a.size) { return diagonal(a, b, k, j) }
  plus(diagonal(a, b, k, j), word_term(a[k - j], word_at(b, j), word_at(b, j - 1)))
}

proof fn empty_diagonal(a: [u64], b: [u64], k: Int, count: Int) {
  require count >= 0, k < 0 or k >= a.size + count - 1
  decreases count
  claim diagonal(a, b, k, count) == 0

  if count > 0 { empty_diagonal(a, b, k, count - 1) }
}

proof fn before_first_column(column: Column, a: [u64], b: [u64]) {
  require is_zero(column.low), is_zero(column.high)
  claim column.worth() == diagonal(a, b, -1, b.size)

  empty_diagonal(a, b, -1, b.size)
}

// The sum of the columns before `end`, each at its own word.
spec fn stacked(a: [u64], b: [u64], end: Int, count: Int) -> Int {
  opaque

  decreases max(end, 0)
  claim result >= 0

  if end <= 0 { return 0 }
  plus(stacked(a, b, end - 1, count), shift_up(diagonal(a, b, end - 1, count), 64 * (end - 1)))
}

spec fn all_spills(a: [u64], top: u64) -> [u64] {
  opaque

  claim result.size == a.size
  claim every i in 0..a.size { result[i] == spill(a[i], top) }

  a.map(word => spill(word, top))
}

// What the tables for word `j` of `b` give for the words of `a` before `i`.
spec fn row_product(a: [u64], i: Int, b: [u64], j: Int) -> Int {
  partial(
    low_part(value_of(a), 64 * i),
    word_at(b, j),
    low_part(value_of(all_spills(a, word_at(b, j - 1))), 64 * i),
    low_part(value_of(all_spills(a, word_at(b, j))), 64 * i),
    64,
  )
}

proof fn one_more_term(a: [u64], i: Int, b: [u64], j: Int) {
  require 0 <= i < a.size

  spec (word, below) = (word_at(b, j), word_at(b, j - 1))
  claim row_product(a, i + 1, b, j)
    == plus(row_product(a, i, b, j), shift_up(word_term(a[i], word, below), 64 * i))

  algebra.next_word(a, i)
  algebra.next_word(all_spills(a, below), i)
  algebra.next_word(all_spills(a, word), i)
  partials.more_of_first(
    low_part(value_of(a), 64 * i),
    low_part(value_of(all_spills(a, below)), 64 * i),
    low_part(value_of(all_spills(a, word)), 64 * i),
    a[i],
    spill(a[i], below),
    spill(a[i], word),
    64 * i,
    word,
    64,
  )
}

// Word `j` of `b` adds one term to each of the columns from `j` on.
proof fn one_more_row(a: [u64], b: [u64], end: Int, j: Int) {
  require end >= 0, j >= 0

  spec reached = min(max(end - j, 0), a.size)

  decreases end

  claim stacked(a, b, end, j + 1)
    == plus(stacked(a, b, end, j), shift_up(row_product(a, reached, b, j), 64 * j))

  unfold stacked(a, b, end, j + 1)
  if end > 0 {
    (k, i) = (end - 1, end - 1 - j)
    (rest, top) = (stacked(a, b, k, j), diagonal(a, b, k, j))
    done = row_product(a, min(max(i, 0), a.size), b, j)
    one_more_row(a, b, k, j)
    if 0 <= i < a.size {
      term = word_term(a[i], word_at(b, j), word_at(b, j - 1))
      one_more_term(a, i, b, j)
      term_moves(rest, top, done, term, 64 * j, 64 * i)
    } else {
      algebra.regroup(rest, shift_up(done, 64 * j), shift_up(top, 64 * k), 0)
    }
  }
}

proof fn term_moves(rest: Int, top: Int, done: Int, term: Int, start: Int, at: Int) {
  require start >= 0, at >= 0

  spec by_column = plus(plus(rest, shift_up(done, start)), shift_up(plus(top, term), start + at))
  spec by_row =
    plus(plus(rest, shift_up(top, start + at)), shift_up(plus(done, shift_up(term, at)), start))
  claim by_column == by_row

  compare(by_column, by_row)
}

// What the tables for the first `count` words of `b` give.
spec fn product_so_far(a: [u64], b: [u64], count: Int) -> Int {
  spills = value_of(all_spills(a, word_at(b, count - 1)))
  partial(value_of(a), low_part(value_of(b), 64 * count), 0, spills, 64 * count)
}

proof fn nothing_stacked(a: [u64], b: [u64], end: Int) {
  require end >= 0
  decreases end
  claim stacked(a, b, end, 0) == 0

  if end > 0 { nothing_stacked(a, b, end - 1) }
}

proof fn stack_is_product(a: [u64], b: [u64], end: Int, count: Int) {
  require 0 <= count, a.size + count <= end
  decreases count
  claim stacked(a, b, end, count) == product_so_far(a, b, count)

  if count == 0 {
    nothing_stacked(a, b, end)
    algebra.same_words(all_spills(a, 0), [])
    partials.empty_parts(value_of(a), 0, 0, 0)
  } else {
    j = count - 1
    (gained, above) = (all_spills(a, word_at(b, j - 1)), all_spills(a, word_at(b, j)))
    stack_is_product(a, b, end, j)
    one_more_row(a, b, end, j)
    algebra.all_words(a, a.size)
    algebra.all_words(gained, a.size)
    algebra.all_words(above, a.size)
    algebra.next_word(b, j)
    partials.more_of_second(
      value_of(a),
      low_part(value_of(b), 64 * j),
      word_at(b, j),
      0,
      value_of(gained),
      value_of(above),
      64 * j,
      64,
    )
  }
}

// Whether each lane of `turned` has, in its low bits, what the column's lane shifts out of a word.
spec fn is_turned(turned: Row, column: Column) -> Bool {
  every lane in 0..8 {
    (turned[lane] & ~kept[lane])
      == joined(0, column.low[lane] ^ (column.high[lane] <<% 32), 4 * lane)
  }
}

proof fn total_of_share(share: Row, column: Column, turned: Row, previous: Column, below: Row) {
  require is_turned(below, previous)
  require every lane in 0..8 {
    merged = column.low[lane] ^ rows.joined_up(column.high[lane], previous.high[lane], 32)
    turned[lane] == merged.rotate_left(4 * lane)
      and share[lane] == below[lane] ^ ((turned[lane] ^ below[lane]) & kept[lane])
  }

  claim lanes_total(share) == column.low_word() ^ previous.high_word(), is_turned(turned, column)

  prove every lane in 0..8 {
    share[lane]
        == low_share(column.low[lane], column.high[lane], lane)
          ^ high_share(previous.low[lane], previous.high[lane], lane)
      and (turned[lane] & ~kept[lane])
        == joined(0, column.low[lane] ^ (column.high[lane] <<% 32), 4 * lane)
  }

  totals_add(column.low_shares(), previous.high_shares(), share, 8)
  total_of_row(share, share)
}

// Word `k` of the stacked columns.
spec fn stacked_word(a: [u64], b: [u64], k: Int) -> Int {
  opaque

  plus(low_part(diagonal(a, b, k, b.size), 64), shift_down(diagonal(a, b, k - 1, b.size), 64))
}

proof fn word_of_columns(column: Column, previous: Column, a: [u64], b: [u64], k: Int) {
  require column.worth() == diagonal(a, b, k, b.size),
    previous.worth() == diagonal(a, b, k - 1, b.size)
  claim column.low_word() ^ previous.high_word() == stacked_word(a, b, k)

  words_of_pair(column.low_word(), column.high_word())
  algebra.xor_is_plus(column.low_word(), previous.high_word())
}

proof fn words_of_stack(packed: [u64], a: [u64], b: [u64], end: Int) {
  require 0 <= end <= packed.size, every k in 0..packed.size { packed[k] == stacked_word(a, b, k) }

  spec carry = shift_down(diagonal(a, b, end - 1, b.size), 64)

  decreases end

  claim stacked(a, b, end, b.size)
    == plus(low_part(value_of(packed), 64 * end), shift_up(carry, 64 * end))

  if end == 0 {
    empty_diagonal(a, b, -1, b.size)
  } else {
    k = end - 1
    (done, top) = (low_part(value_of(packed), 64 * k), diagonal(a, b, k, b.size))
    earlier = shift_down(diagonal(a, b, k - 1, b.size), 64)
    words_of_stack(packed, a, b, k)
    algebra.next_word(packed, k)
    unfold stacked_word(a, b, k)
    compare(
      plus(plus(done, shift_up(earlier, 64 * k)), shift_up(top, 64 * k)),
      plus(
        plus(done, shift_up(plus(low_part(top, 64), earlier), 64 * k)),
        shift_up(carry, 64 * end),
      ),
    )
  }
}

// The top column is empty, so nothing is carried out of the words.
proof fn all_of_stack(packed: [u64], a: [u64], b: [u64]) {
  require packed.size == a.size + b.size,
    every k in 0..packed.size { packed[k] == stacked_word(a, b, k) }
  claim value_of(packed) == product_so_far(a, b, b.size)

  words_of_stack(packed, a, b, packed.size)
  empty_diagonal(a, b, packed.size - 1, b.size)
  algebra.all_words(packed, packed.size)
  stack_is_product(a, b, packed.size, b.size)
}

proof fn product_is_complete(a: [u64], b: [u64], found: Halves, high: Value, top: u64) {
  spec width = a.size

  require 1 <= width <= 16, b.size == width
  require Halves { low: found.low, high }.holds(product_so_far(a, b, width), width)
  require every at in 0..16 {
    found.high[at / 8][at % 8] == high[at / 8][at % 8] ^ spill(word_at(a, at), top)
  }

  spec whole = times(value_of(a), value_of(b))
  claim number(found.low) == low_part(whole, 64 * width)
  claim if top == b[width - 1] { number(found.high) == shift_down(whole, 64 * width) }

  missing = value_of(all_spills(a, b[width - 1]))
  most = product_so_far(a, b, width)
  algebra.all_words(b, width)
  partials.completed(value_of(a), value_of(b), missing, 64 * width)
  compare(
    low_part(plus(most, shift_up(missing, 64 * width)), 64 * width),
    low_part(most, 64 * width),
  )
  compare(
    shift_down(plus(most, shift_up(missing, 64 * width)), 64 * width),
    plus(shift_down(most, 64 * width), missing),
  )
  prove every at in 0..16 {
    flat(found.high)[at] == word_at(flat(high), at) ^ word_at(all_spills(a, top), at)
  } by {
    nothing_spills(top)
  }

  algebra.sum_of_words(flat(high), all_spills(a, top), flat(found.high))
}
