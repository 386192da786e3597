// Carryless products of packed words.

// Adds the product of `a` and `b` to `out`.
pub fn add_product(edit out: [u64], a: [u64], b: [u64]) {
  require out.size == a.size + b.size

  if a.size < b.size { add_by_windows(edit out, b, a) } else { add_by_windows(edit out, a, b) }
}

// Cuts `short` into strips that fill a vector, and runs all of `long` past each strip.
fn add_by_windows(edit out: [u64], long: [u64], short: [u64]) {
  require out.size == long.size + short.size

  for start in 0..short.size by 8 {
    end = min(start + 8, short.size)
    edit target = out[start..end + long.size]
    match end - start {
      1 => add_word_product(edit target, long, short[start])
      2..=4 => add_strip_product<4>(edit target, long, short[start..end])
      else => add_strip_product<8>(edit target, long, short[start..end])
    }
  }
}

// Multiplies by a strip of words, one in each lane. A table holds the strip's products with all 16
// polynomials of four bits, and each word of `long` is read through 16 windows of four bits.
simd fn add_strip_product<lanes>(edit out: [u64], long: [u64], strip: [u64]) {
  require strip.size <= lanes, out.size == long.size + strip.size

  var factors = [u64(0); lanes]
  for lane, word in strip { factors[lane] = word }

  var multiples = [[u64(0); lanes]; 16]
  for window in 1..16 {
    for lane in 0..lanes {
      multiples[window][lane] = (multiples[window / 2][lane] <<% 1)
        ^ if window % 2 == 1 { factors[lane] } else { 0 }
    }
  }

  // The unfinished words of the product stay in registers, and move down a lane for each word.
  var pending = [u64(0); lanes]
  for at, word in long {
    var low = [u64(0); lanes], high = [u64(0); lanes]
    for lane in 0..lanes { low[lane] = pending[lane] ^ multiples[Int(word & 15)][lane] }
    for place in 1..16 {
      window = Int((word >> (4 * place)) & 15)
      for lane in 0..lanes { low[lane] ^= multiples[window][lane] <<% (4 * place) }
      for lane in 0..lanes { high[lane] ^= multiples[window][lane] >> (64 - 4 * place) }
    }

    for lane in 0..lanes { high[lane] ^= lost_bits(word, factors[lane]) }
    out[at] ^= low[0]
    for lane in 0..lanes {
      pending[lane] = high[lane] ^ if lane + 1 < lanes { low[lane + 1] } else { 0 }
    }
  }

  for lane in 0..strip.size { out[long.size + lane] ^= pending[lane] }
}

// The same method for a strip of one word, which is quicker without vectors.
fn add_word_product(edit out: [u64], long: [u64], factor: u64) {
  require out.size == long.size + 1

  var multiples = [u64(0); 16]
  for window in 1..16 {
    multiples[window] = (multiples[window / 2] <<% 1) ^ if window % 2 == 1 { factor } else { 0 }
  }

  var pending: u64 = 0
  for at, word in long {
    var low = pending ^ multiples[Int(word & 15)], high = lost_bits(word, factor)
    for place in 1..16 {
      multiple = multiples[Int((word >> (4 * place)) & 15)]
      low ^= multiple <<% (4 * place)
      high ^= multiple >> (64 - 4 * place)
    }

    out[at] ^= low
    pending = high
  }

  out[long.size] ^= pending
}

// A table's entries are one word wide, so they lose what the factor's top three bits shift out.
// Returns what those would have added to the high word of the product.
inline fn lost_bits(word: u64, factor: u64) -> u64 {
  (((word & 0xeeee_eeee_eeee_eeee) >> 1) & mask_of_bit(factor, 63))
    ^ (((word & 0xcccc_cccc_cccc_cccc) >> 2) & mask_of_bit(factor, 62))
    ^ (((word & 0x8888_8888_8888_8888) >> 3) & mask_of_bit(factor, 61))
}

// All ones if the bit is set, and otherwise zero.
inline fn mask_of_bit(word: u64, bit: Int) -> u64 {
  require 0 <= bit < 64

  0 -% ((word >> bit) & 1)
}
