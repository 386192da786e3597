import ./plain { bits_of }
import ./samples { Sample, mirror, published_moduli, sample }

import carryless { DivisionByZero, Field, NotIrreducible, Poly, Reduction }

test "the AES field gives the standard's examples" {
  field = Field(Poly.from_word(0x11b), each(Reduction.all))
  expect field.multiply(Poly.from_word(0x57), Poly.from_word(0x83)) == Poly.from_word(0xc1)
  expect field.inverse(Poly.from_word(0x53)) == Poly.from_word(0xca)
  expect field.divide(Poly.from_word(0xc1), Poly.from_word(0x83)) == Poly.from_word(0x57)
  expect field.power(Poly.from_word(3), 25) == Poly.from_word(2)
}

fn with_each_method(modulus: Poly) -> List<Field> {
  [Field(modulus), Field(modulus, :fold), Field(modulus, :barrett)]
}

test "the fields of repair codes give known answers" {
  for ccsds in with_each_method(Poly.from_word(0x187)) {
    expect ccsds.multiply(Poly.from_word(0xb7), Poly.from_word(0x5c)) == Poly.from_word(0x6e)
    expect ccsds.inverse(Poly.from_word(0xb7)) == Poly.from_word(0x4a)
  }

  for par2 in with_each_method(Poly.from_word(0x1_100b)) {
    ones = Poly.from_word(0xffff)
    expect par2.multiply(Poly.from_word(0x8000), Poly.x()) == Poly.from_word(0x100b)
    expect par2.multiply(ones, ones) == Poly.from_word(0x733)
    expect par2.inverse(ones) == Poly.from_word(0x894)
  }

  for field in with_each_method(Poly.from_word(0x1_0040_0007)) {
    ones = Poly.from_word(0xffff_ffff)
    expect field.multiply(ones, ones) == Poly.from_word(0xaad5_4ffe)
  }
}

fn check_square_of_top_term(exponents: [Size], expected: Poly) {
  top = Poly.from_exponents([exponents[0] - 1])
  for field in with_each_method(Poly.from_exponents(exponents)) {
    expect field.multiply(top, top) == expected and field.square(top) == expected
  }
}

test "wide fields give known squares" {
  check_square_of_top_term([128, 127, 126, 121, 0], Poly.from_words([
    0xd158_f7e4_ba9c_206d, 0x7715_8f7e_4ba9_c206,
  ]))
  check_square_of_top_term([233, 74, 0], Poly.from_exponents([231, 146, 72]))
  check_square_of_top_term([571, 10, 5, 2, 0], Poly.from_exponents([569, 18, 3, 2, 0]))
}

test "a field is built on a short modulus exactly if it's irreducible" {
  for word in 0..256 {
    modulus = Poly.from_word(u64(word))
    if plain.is_irreducible(bits_of(modulus)) {
      expect Field(modulus).modulus() == modulus
    } else {
      expect Field(modulus) fails NotIrreducible {}
    }
  }
}

test "asking for a method doesn't get a reducible modulus through" {
  expect Field(Poly.from_exponents([128, 7, 0]), each(Reduction.all)) fails NotIrreducible {}
}

test "a field uses the method that suits its modulus, unless it's told which" {
  dense = sample(131, 0, :all_ones)
  expect published_moduli().all(modulus => Field(modulus).reduction() == :fold)
  expect Field(dense).reduction() == :barrett
  expect Field(dense, :fold).reduction() == :fold
  expect Field(published_moduli()[0], :barrett).reduction() == :barrett
}

test "a method that's named is the one in use, even if it's the slower" {
  modulus = each(Poly.from_word(0x1_100b), Poly.from_exponents([128, 127, 126, 121, 0]))
  for reduction in Reduction.all { expect Field(modulus, reduction).reduction() == reduction }
}

test "the usual fields of repair codes are folded" {
  expect Field(Poly.from_word(each(0x11d, 0x187, 0x1_100b, 0x1_0040_0007))).reduction() == :fold
}

test "every nonzero element of a small field has an inverse" {
  field = Field(Poly.from_word(each(0b10, 0b11, 0b111, 0b1_1111, 0x11d)), each(Reduction.all))
  for word in 1..(1 << field.degree()) {
    element = Poly.from_word(u64(word))
    expect is_inverse(element, field.inverse(element), field.modulus())
  }
}

test "zero has no inverse, however it's written" {
  field = Field(Poly.from_word(0x11b))
  zero = each(Poly.zero(), Poly.from_word(0x11b), Poly.from_word(0x11b).shifted_up(100))
  expect field.inverse(zero) fails DivisionByZero {}
  expect field.divide(Poly.one(), zero) fails DivisionByZero {}
}

fn plain_product(a: Poly, b: Poly, modulus: Poly) -> plain.Bits {
  plain.divide(plain.product(bits_of(a), bits_of(b)), bits_of(modulus)).1
}

fn is_inverse(a: Poly, b: Poly, modulus: Poly) -> Bool {
  b.degree() < modulus.degree() and plain_product(a, b, modulus) == [true]
}

type ModulusChoice = aes | one_word | top_heavy | gcm | dense

table modulus_of(choice: ModulusChoice) -> Poly {
  :aes       => Poly.from_word(0x11b)
  :one_word  => Poly.from_exponents([64, 4, 3, 1, 0])
  :top_heavy => mirror(Poly.from_exponents([127, 1, 0]))
  :gcm       => Poly.from_exponents([128, 7, 2, 1, 0])
  :dense     => sample(131, 0, :all_ones)
}

test "both methods give the answers worked out by hand" (
  choice: ModulusChoice,
  a: Sample,
  b: Sample,
) {
  modulus = modulus_of(choice)
  for reduction in Reduction.all {
    field = Field(modulus, reduction)
    element = field.reduce(b.poly())
    expect bits_of(element) == plain_product(b.poly(), Poly.one(), modulus)
    expect bits_of(field.multiply(a.poly(), element)) == plain_product(a.poly(), element, modulus)
    expect bits_of(field.square(element)) == plain_product(element, element, modulus)
    if not element.is_zero() { expect is_inverse(element, field.inverse(b.poly()), modulus) }
  }
}

test "elements of every length have inverses" {
  modulus = each(modulus_of(:one_word), modulus_of(:gcm), published_moduli()[6])
  field = Field(modulus)
  texture = each(samples.Texture.dense, :sparse)
  for bits in 1..=modulus.degree() by modulus.degree() / 40 {
    element = sample(bits, bits, texture)
    expect is_inverse(element, field.inverse(element), modulus)
  }
}

test "a power is a repeated product" (a: Sample, exponent: u8) {
  field = Field(modulus_of(:one_word))
  var total = Poly.one()
  for _ in 0..exponent { total = field.multiply(total, a.poly()) }
  expect field.power(a.poly(), exponent) == total
}

test "the AES field gives known powers, even of its own modulus" {
  aes = Poly.from_word(0x11b)
  field = Field(aes, each(Reduction.all))
  expect field.power(aes, 0).is_one() and field.power(aes, 1).is_zero()
  expect field.power(Poly.from_word(0x53), u64.max_value() - 1) == Poly.from_word(0xca)
}

test "the largest power goes once around a field of 64 bits" {
  expect Field(modulus_of(:one_word)).power(sample(64, 1), u64.max_value()).is_one()
}
