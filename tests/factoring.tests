import ./plain { Bits, bits_of }
import ./samples { Sample, Texture, mirror, number, published_moduli, sample }

import carryless { Factor, Poly, ZeroHasNoFactors }

fn factor(word: u64, multiplicity: Size = 1) -> Factor {
  Factor { poly: Poly.from_word(word), multiplicity }
}

fn multiplied_by_hand(factors: [Factor]) -> Bits {
  var total: Bits = [true]
  for Factor { poly, multiplicity } in factors {
    for _ in 0..multiplicity { total = plain.product(total, bits_of(poly)) }
  }

  total
}

fn is_strictly_rising(factors: [Factor]) -> Bool {
  keys = factors.map(found => (found.poly.degree(), found.poly.hex()))
  every i in 1..keys.size { keys[i - 1] < keys[i] }
}

test "zero can't be factored, and one has no factors" {
  expect Poly.zero().factors() fails ZeroHasNoFactors {}
  expect Poly.one().factors().is_empty()
}

test "x^23 + 1 has the generators of the Golay code" {
  expect Poly.from_exponents([23, 0]).factors() == [factor(0b11), factor(0xae3), factor(0xc75)]
}

test "the polynomial of CRC-64/ECMA has its known factors and period" {
  ecma = Poly.from_hex("0x142f0e1eba9ea3693") else panic("not hexadecimal")
  expect ecma.factors()
    == [factor(0x3, 2), factor(0x8003), factor(0x8423), factor(0x900b), factor(0x2_5f39)]
  expect ecma.period() == number(8_589_606_914)
}

test "a factor of zero makes the product zero, unless its multiplicity is 0" {
  expect Poly.from_factors([factor(0b101, 3), factor(0, 0)]) == Poly.from_word(0x55)
  expect Poly.from_factors([factor(0b101, 3), factor(0, 1)]).is_zero()
}

test "every short polynomial splits into factors that trial division can't split" {
  for word in 1..1024 {
    poly = Poly.from_word(u64(word))
    factors = poly.factors()
    expect multiplied_by_hand(factors) == bits_of(poly) and is_strictly_rising(factors)
    expect factors.all(found => plain.is_irreducible(bits_of(found.poly)))
  }
}

test "the factors are irreducible, and multiply back bit for bit" (a: Sample, repeated: u16) {
  poly = a.poly().times(Poly.from_word(repeated).squared())
  if poly.is_zero() { return }

  factors = poly.factors()
  expect multiplied_by_hand(factors) == bits_of(poly) and is_strictly_rising(factors)
  expect factors.all(found => found.multiplicity >= 1 and found.poly.is_irreducible())
}

test "polynomials of about a word are split all the way" (seed: u32, texture: Texture) {
  for bits in 60..=67 {
    poly = sample(bits, seed, texture)
    factors = poly.factors()
    expect multiplied_by_hand(factors) == bits_of(poly) and is_strictly_rising(factors)
    expect factors.all(found => plain.is_irreducible_by_gcds(bits_of(found.poly)))
  }
}

test "the most factors that a word can have are all found" {
  words: List<u64> = [2, 3, 7, 11, 13, 19, 25, 31, 37, 41, 47, 55, 59, 61, 67, 73]
  factors = words.map(word => factor(word))
  expect Poly.from_factors(factors).factors() == factors
}

test "multiplicities are recovered" (a: u8, b: u8, c: u8) {
  factors = [factor(0b10, a), factor(0b11, b), factor(0b1011, c)]
  expect Poly.from_factors(factors).factors() == factors.filter(given => given.multiplicity > 0)
}

test "x^1024 + x has all the irreducible polynomials whose degrees divide 10" {
  degrees = Poly.from_exponents([1024, 1]).factors().map(found => found.poly.degree())
  expect degrees == [1].repeat(2) + [2] + [5].repeat(6) + [10].repeat(99)
}

test "long factors of equal degree are told apart" {
  moduli = published_moduli()
  polys = [moduli[1], mirror(moduli[1]), moduli[2], mirror(moduli[2]), moduli[3]]
  factors = polys.map(poly => Factor { poly, multiplicity: 1 })
  expect Poly.from_factors(factors).factors() == factors
}
