// Carryless products of packed words.

import ./algebra { times, value_of }
import ./columns
import ./proofs/bytewise { pair }
import ./proved_sizes
import ./spectrum { Spectrum }
import ./windows
import ./words

// Returns the product, which may have zero words at the top.
pub fn multiply(a: [u64], b: [u64]) -> List<u64> {
  decreases a.size + b.size
  claim if needs_no_transform(a.size, b.size) {
    value_of(result) == times(value_of(a), value_of(b))
  } by {
    algebra.times_commutes(value_of(a), value_of(b))
  }

  (long, short) = if a.size < b.size { (b, a) } else { (a, b) }
  if short.is_empty() { return [] }
  if is_short(long.size, short.size) { return windows.multiply(long, short) }

  size = a.size + b.size
  if size <= spectrum.max_size {
    return Spectrum(a, size).times(Spectrum(b, size)).into_words()
  }

  // That's too long for one transform. By Karatsuba's method, three products of half the size do
  // the work of four.
  half = long.size.ceil_div(2).round_up(8)
  var out = List.filled(a.size + b.size, u64(0))
  if short.size <= half {
    // allow(deep-input): each call halves the longer factor.
    words.add_shifted_up(edit out, multiply(long[..half], short), 0)
    words.add_shifted_up(edit out, multiply(long[half..], short), 64 * half)
    return out
  }

  for start in [0, half] {
    outer = multiply(long[start..].first_items(half), short[start..].first_items(half))
    words.add_shifted_up(edit out, outer, 64 * start)
    words.add_shifted_up(edit out, outer, 64 * (start + half))
  }

  middle = multiply(sum_of_halves(long, half), sum_of_halves(short, half))
  words.add_shifted_up(edit out, middle, 64 * half)
  out
}

// The sizes, in words, at which products are proved.
pub spec fn needs_no_transform(a: Int, b: Int) -> Bool {
  min(a, b) <= proved_sizes.shorter_factor_words or a + b <= proved_sizes.both_factors_words
}

// Whether window tables alone are quicker than a transform. Found by timing.
fn is_short(long: Size, short: Size) -> Bool { short <= 15 or long + short <= 48 }

// Returns the low and high words of the product.
pub simd fn multiply_words(a: u64, b: u64) -> (u64, u64) {
  claim pair(result.0, result.1) == times(a, b)

  columns.multiply_words(a, b)
}

fn sum_of_halves(whole: [u64], half: Size) -> List<u64> {
  require half <= whole.size <= 2 * half
  claim result.size == half

  var sum = copy whole[..half]
  words.add(edit sum, whole[half..])
  sum
}
