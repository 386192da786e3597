// Berlekamp's method in registers, for a degree of up to 64 (see berlekamp.stet).
//
// Every polynomial here has a constant term, so that's left out, and the rest fits in a word.

part proofs/binary_gcd

import cpu/simd512

import ./algebra { gcd_of, plus, shift_up }
import ./rows
import ./squares

// The quotient by x of a polynomial whose constant term is one.
pub type Odd = u64

// None of them has more than 15 different factors.
pub data Pieces { items: [Odd; 16], count: PieceCount }
pub type PieceCount = Int where 0 <= it <= 16

// Factors a polynomial that has no repeated factor.
pub simd fn split(whole: Odd) -> Pieces {
  if whole == 0 { return Pieces { items: [0; 16], count: 0 } }
  if is_tiny_factor(whole) { return Pieces { items: [whole; 16], count: 1 } }

  found = splitters_of(whole)
  var pieces = Pieces { items: [whole; 16], count: 1 }
  for splitter in found.items[..found.count] {
    odd = odd_part(splitter)
    for i in 0..pieces.count {
      piece = pieces.items[i]
      if pieces.count > found.count { return pieces }

      if is_tiny_factor(piece) { continue }

      shared = gcd(piece, odd)
      if shared != 0 and shared != piece {
        pieces.items[i] = exact_quotient(piece, shared)
        pieces.items[pieces.count] = shared
        pieces.count += 1
      }
    }
  }

  pieces
}

// Whether a polynomial that isn't one, and has no repeated factor, has only one factor.
pub fn is_irreducible(whole: Odd) -> Bool { splitters_of(whole).count == 0 }

// Whether this is irreducible and has a degree of at most 4, given that it has no repeated factor.
// After x + 1 itself, they're the ones that x + 1 doesn't divide.
inline fn is_tiny_factor(piece: Odd) -> Bool {
  piece == 1 or (piece < 16 and piece.count_ones() % 2 == 0)
}

// The greatest common divisor of any two words.
pub simd fn word_gcd(a: u64, b: u64) -> u64 {
  claim result == gcd_of(a, b)
  claim terminates

  if a == 0 or b == 0 { return a | b }

  odd = gcd(odd_part(a), odd_part(b))
  zeros = (a | b).trailing_zeros()
  proof {
    prove zeros == min(a.trailing_zeros(), b.trailing_zeros()) by bits
    shared_zeros(odd_part(a), a.trailing_zeros(), odd_part(b), b.trailing_zeros())
    algebra.exact_shift((odd <<% 1) | 1, zeros)
  }

  ((odd << 1) | 1) << zeros
}

// What's left of a word that isn't zero, once its factors of x are gone.
inline fn odd_part(word: u64) -> Odd {
  claim if word != 0 { word == shift_up(whole_of(result), word.trailing_zeros()) } by {
    word_from_odd_part(word)
  }

  claim result <= word / 2

  (word >> 1) >> word.trailing_zeros()
}

// The binary form of Euclid's algorithm, in which the two constant terms cancel at each step.
inline fn gcd(take a: Odd, take b: Odd) -> Odd {
  spec shared = gcd_of(whole_of(old a), whole_of(old b))
  claim whole_of(result) == shared
  claim result <= min(old a, old b)

  while a != b {
    invariant gcd_of(whole_of(a), whole_of(b)) == shared
    invariant min(a, b) <= min(old a, old b)
    decreases i128(a) + i128(b)

    rest = a ^ b
    next = odd_part(rest)
    proof {
      binary_step(a, b, next, rest.trailing_zeros())
      binary_step(b, a, next, rest.trailing_zeros())
      algebra.gcd_commutes(whole_of(a), whole_of(b))
    }

    b = min(a, b)
    a = next
  }

  proof gcd_with_itself(whole_of(a))
  a
}

// Finds the quotient from the bottom up.
pub simd fn exact_quotient(whole: Odd, divisor: Odd) -> Odd {
  claim terminates

  var left = whole ^ divisor, quotient: u64 = 0
  while left != 0 {
    decreases 64 - left.trailing_zeros()

    lowest = left & (0 -% left)
    quotient |= lowest
    next = left ^ lowest ^ ((divisor <<% 1) <<% left.trailing_zeros())
    prove next.trailing_zeros() > left.trailing_zeros() by bits
    left = next
  }

  quotient
}

// A basis for the g that have no constant term, and for which g^2 + g is a multiple of `whole`.
simd fn splitters_of(whole: Odd) -> Pieces {
  require whole != 0

  simd512.enable()
  degree = whole.bit_width()
  half = degree.ceil_div(2)

  // Word i is the remainder of g^2 + g for g = x^(half + i).
  var images = [u64(0); 32]
  tail = ((whole <<% 1) | 1) <<% (64 - degree)
  var power = if degree % 2 == 0 { tail } else { times_x(tail, tail) }
  for i in 0..degree / 2 {
    images[i] = (power >> (64 - degree)) ^ (u64(1) << (half + i))
    power = times_x(times_x(power, tail), tail)
  }

  // Now it's the lower half that would cancel that, and above it, what would be left over.
  var sums = [u64(0); 32]
  for i in 0..32 {
    sums[i] = sum_of_squarings(images[i]) & (u64.max_value() >> (64 - degree))
  }

  // Each word has what's left over in its low half, and the upper half of g in its high half.
  var mixes = [u64(0); 32]
  for i in 0..32 { mixes[i] = (sums[i] >> half) | unknowns[i] }

  var found = Pieces { items: [0; 16], count: 0 }, spoiler: u64 = 0
  for i in 0..degree / 2 {
    mix = mixes[i]
    if u32.wrap(mix) != 0 {
      pivot = mix & (0 -% mix)
      for j in 0..32 {
        mixes[j] ^= if (mixes[j] & pivot) != 0 { mix } else { 0 }
      }

      continue
    }

    var splitter: u64 = 0
    for j in 0..32 {
      splitter ^= if (mix & unknowns[j]) != 0 { sums[j] } else { 0 }
    }

    splitter ^= (mix >> 32) << half

    // Bit 0 is the one equation that's left: whether g^2 + g has a constant term.
    if (splitter & 1) == 1 and spoiler == 0 {
      spoiler = splitter
    } else {
      found.items[found.count] = splitter ^ (spoiler * (splitter & 1))
      found.count += 1
    }
  }

  found
}

const unknowns: [u64; 32] = rows.array_of(i => u64(1) << (32 + i))

// Both words are shifted up, so that the leading term's place is just past the top.
inline fn times_x(power: u64, tail: u64) -> u64 { (power <<% 1) ^ (tail & (0 -% (power >> 63))) }

// The low word of w + w^2 + w^4 + ..., except that the constant term is only counted once.
inline fn sum_of_squarings(w: u64) -> u64 {
  var total = w, term = w & ~u64(1)
  for _ in 0..5 {
    term = squares.spread(term)
    total ^= term
  }

  total
}
