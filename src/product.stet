// Carryless products of packed words.

import ./words

// Up to this many words in the shorter factor, window tables beat splitting. Found by timing.
const max_window_words = 12

const max_strip_words = 8

// Returns the product in `a.size + b.size` words.
pub fn multiply(a: [u64], b: [u64]) -> List<u64> {
  (long, short) = if a.size < b.size { (b, a) } else { (a, b) }
  var out = List.filled(a.size + b.size, u64(0))
  if short.size <= max_window_words {
    add_by_windows(edit out, long, short)
  } else {
    var scratch = List.filled(scratch_size(long.size), u64(0))
    multiply_into(edit out, long, short, edit scratch)
  }

  out
}

// Returns the low and high words of the product.
pub inline fn multiply_words(a: u64, b: u64) -> (u64, u64) {
  var out = [u64(0); 2]
  add_word_product(edit out, [a], b)
  (out[0], out[1])
}

// The size of a factor's low half, which is rounded up so that its strips are full.
fn split_point(size: Size) -> Size { size.ceil_div(2).round_up(max_strip_words) }

// Each level of `multiply_into` keeps two sums of half the size, and their product.
fn scratch_size(long_size: Size) -> Size {
  var total = 0, size = long_size
  while size > max_window_words {
    size = split_point(size)
    total += 4 * size
  }

  total
}

// Overwrites `out` with the product, by Karatsuba's method: three products of half the size do the
// work of four.
fn multiply_into(edit out: [u64], long: [u64], short: [u64], edit scratch: [u64]) {
  require short.size <= long.size, out.size == long.size + short.size
  decreases long.size

  if short.size <= max_window_words {
    out.fill(0)
    add_by_windows(edit out, long, short)
    return
  }

  half = split_point(long.size)
  if short.size <= half {
    // Only `long` has two halves, so there are just two products.
    size = out.size - half
    multiply_into(edit out[..half + short.size], long[..half], short, edit scratch)
    out[half + short.size..].fill(0)
    if short.size <= long.size - half {
      multiply_into(edit scratch[..size], long[half..], short, edit scratch[size..])
    } else {
      multiply_into(edit scratch[..size], short, long[half..], edit scratch[size..])
    }

    words.add(edit out[half..], scratch[..size])
    return
  }

  multiply_into(edit out[..2 * half], long[..half], short[..half], edit scratch)
  multiply_into(edit out[2 * half..], long[half..], short[half..], edit scratch)

  scratch.edit_split(2 * half, (sums, rest) => {
    add_halves(edit sums[..half], long)
    add_halves(edit sums[half..], short)
    multiply_into(edit rest[..2 * half], sums[..half], sums[half..], edit rest[2 * half..])

    edit middle = rest[..2 * half]
    words.add(edit middle, out[..2 * half])
    words.add(edit middle, out[2 * half..])
    words.add(edit out[half..], middle[..long.size])  // The rest has canceled out.
  })
}

// Overwrites `sum` with the low `sum.size` words of `whole` plus the rest of it.
fn add_halves(edit sum: [u64], whole: [u64]) {
  require sum.size <= whole.size <= 2 * sum.size

  half = sum.size
  sum.copy_from(whole[..half])
  words.add(edit sum, whole[half..])
}

// Cuts `short` into strips that fill a vector, and runs all of `long` past each strip.
fn add_by_windows(edit out: [u64], long: [u64], short: [u64]) {
  require out.size == long.size + short.size

  for start in 0..short.size by max_strip_words {
    end = min(start + max_strip_words, short.size)
    edit target = out[start..end + long.size]
    match end - start {
      1 => add_word_product(edit target, long, short[start])
      2..=4 => add_strip_product<4>(edit target, long, short[start..end])
      else => add_strip_product<max_strip_words>(edit target, long, short[start..end])
    }
  }
}

// Multiplies by a strip of words, one in each lane. A table holds the strip's products with all 16
// polynomials of four bits, and each word of `long` is read through 16 windows of four bits.
simd fn add_strip_product<lanes>(edit out: [u64], long: [u64], strip: [u64]) {
  require strip.size <= lanes, out.size == long.size + strip.size

  var factors = [u64(0); lanes]
  for lane, word in strip { factors[lane] = word }

  var multiples = [[u64(0); lanes]; 16]
  for window in 1..16 {
    for lane in 0..lanes {
      multiples[window][lane] = (multiples[window / 2][lane] <<% 1)
        ^ if window % 2 == 1 { factors[lane] } else { 0 }
    }
  }

  // The unfinished words of the product stay in registers, and move down a lane for each word.
  var pending = [u64(0); lanes]
  for at, word in long {
    var low = [u64(0); lanes], high = [u64(0); lanes]
    for lane in 0..lanes { low[lane] = pending[lane] ^ multiples[Int(word & 15)][lane] }
    for place in 1..16 {
      window = Int((word >> (4 * place)) & 15)
      for lane in 0..lanes { low[lane] ^= multiples[window][lane] <<% (4 * place) }
      for lane in 0..lanes { high[lane] ^= multiples[window][lane] >> (64 - 4 * place) }
    }

    for lane in 0..lanes { high[lane] ^= lost_bits(word, factors[lane]) }
    out[at] ^= low[0]
    for lane in 0..lanes {
      pending[lane] = high[lane] ^ if lane + 1 < lanes { low[lane + 1] } else { 0 }
    }
  }

  for lane in 0..strip.size { out[long.size + lane] ^= pending[lane] }
}

// The same method for a strip of one word, which is quicker without vectors.
inline fn add_word_product(edit out: [u64], long: [u64], factor: u64) {
  require out.size == long.size + 1

  var multiples = [u64(0); 16]
  for window in 1..16 {
    multiples[window] = (multiples[window / 2] <<% 1) ^ if window % 2 == 1 { factor } else { 0 }
  }

  var pending: u64 = 0
  for at, word in long {
    var low = pending ^ multiples[Int(word & 15)], high = lost_bits(word, factor)
    for place in 1..16 {
      multiple = multiples[Int((word >> (4 * place)) & 15)]
      low ^= multiple <<% (4 * place)
      high ^= multiple >> (64 - 4 * place)
    }

    out[at] ^= low
    pending = high
  }

  out[long.size] ^= pending
}

// A table's entries are one word wide, so they lose what the factor's top three bits shift out.
// Returns what those would have added to the high word of the product.
inline fn lost_bits(word: u64, factor: u64) -> u64 {
  (((word & 0xeeee_eeee_eeee_eeee) >> 1) & mask_of_bit(factor, 63))
    ^ (((word & 0xcccc_cccc_cccc_cccc) >> 2) & mask_of_bit(factor, 62))
    ^ (((word & 0x8888_8888_8888_8888) >> 3) & mask_of_bit(factor, 61))
}

// All ones if the bit is set, and otherwise zero.
inline fn mask_of_bit(word: u64, bit: Int) -> u64 {
  require 0 <= bit < 64

  0 -% ((word >> bit) & 1)
}
