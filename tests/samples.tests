// Polynomials for the tests to try.

import big { Nat }
import carryless { BitString, Poly }
import random

pub type Texture = dense | sparse | all_ones

// A polynomial of exactly this many bits, so that its degree is one less.
pub fn sample(bit_count: Int, seed: Int, texture: Texture = :dense) -> Poly {
  if bit_count == 0 { return Poly.zero() }

  var rng = random.new(seed)
  var packed = List.filled_by(bit_count.ceil_div(64), _ => match texture {
    :dense => rng.next()
    :sparse => if rng.chance(0.5) { u64(1) << rng.below(64) } else { 0 }
    :all_ones => u64.max_value()
  })

  top = u64(1) << ((bit_count - 1) % 64)
  last = packed.size - 1
  packed[last] = (packed[last] & (top - 1)) | top
  Poly.from_words(packed)
}

// A test takes one of these to get a generated polynomial of up to 511 bits.
pub data Sample { whole_words: WordCount, more_bits: BitCount, seed: u32, texture: Texture }
pub type WordCount = Int where 0 <= it < 8
pub type BitCount = Int where 0 <= it < 64

pub fn Sample.poly(self) -> Poly { sample(64 * @whole_words + @more_bits, @seed, @texture) }

// A number of bits that's enough for the methods that only long polynomials use.
pub type LongSize = Int where 0 <= it <= 12_000

// The moduli of AES, GCM and NIST's five binary curves, which are all irreducible.
pub fn published_moduli() -> List<Poly> {
  [
    Poly.from_exponents([8, 4, 3, 1, 0]),
    Poly.from_exponents([128, 7, 2, 1, 0]),
    Poly.from_exponents([163, 7, 6, 3, 0]),
    Poly.from_exponents([233, 74, 0]),
    Poly.from_exponents([283, 12, 7, 5, 0]),
    Poly.from_exponents([409, 87, 0]),
    Poly.from_exponents([571, 10, 5, 2, 0]),
  ]
}

// The polynomial with its bits in the opposite order. An irreducible one's mirror is irreducible,
// unless it's x.
pub fn mirror(poly: Poly) -> Poly {
  Poly.from_exponents(poly.exponents().map(exponent => Size(poly.degree() - exponent)))
}

pub fn bits(digits: Str) -> BitString { BitString.from_text(digits) else panic("not bits") }

pub fn string_of(list: [Bool]) -> BitString {
  bits(list.map(bit => if bit { "1" } else { "0" }).join(""))
}

pub fn random_bits(size: Size, seed: Int) -> List<Bool> {
  var rng = random.new(seed)
  List.filled_by(size, _ => rng.chance(0.5))
}

pub fn number(value: Int) -> Nat { Nat.from_u64(u64(value)) }

// 2^n - 1, which is the longest period at degree n.
pub fn full_period(n: Size) -> Nat { Nat.from_limbs(sample(n, 0, :all_ones).words()) }
