import ./plain { bits_of }
import ./samples { LongSize, Sample, sample }

import carryless { Poly }

fn is_plain_product(a: Poly, b: Poly) -> Bool {
  bits_of(a.times(b)) == plain.product(bits_of(a), bits_of(b))
}

test "nothing carries" {
  expect Poly.from_word(0b11).times(Poly.from_word(0b11)) == Poly.from_word(0b101)
  expect Poly.from_word(0x57).times(Poly.from_word(0x83)) == Poly.from_word(0x2b79)
  expect Poly.from_word(0x57).times(Poly.zero()) == Poly.zero()
}

test "a product is the one worked out by hand" (a: Sample, b: Sample) {
  expect is_plain_product(a.poly(), b.poly())
}

test "strips of every width keep the top bits of their words" {
  texture = each(samples.Texture.dense, :all_ones)
  expect is_plain_product(sample(64 * each(1..=11), 1, texture), sample(64 * 11, 2, texture))
}

// The sizes are in words, and are on each side of where a transform takes over.
test "long products are the ones worked out by hand" {
  (a, b) = each(
    (13, 13),
    (17, 17),
    (18, 32),
    (32, 32),
    (33, 17),
    (33, 25),
    (48, 24),
    (70, 17),
    (41, 41),
    (70, 33),
  )
  expect is_plain_product(sample(64 * a, 1), sample(64 * b - 1, 2))
}

test "a long product is the sum of its parts" (a: LongSize, b: LongSize, seed: u32) {
  left = sample(a, seed)
  right = sample(b, Int(seed) + 1)

  // A product by one word is never split.
  var total = Poly.zero()
  for at, word in right.words() { total.add_shifted(left.times(Poly.from_word(word)), 64 * at) }
  expect left.times(right) == total
}

test "a square is the one worked out by hand" (a: Sample) {
  bits = bits_of(a.poly())
  expect bits_of(a.poly().squared()) == plain.product(bits, bits)
}

test "a long square is the product with itself" (size: LongSize, seed: u32) {
  poly = sample(size, seed)
  expect poly.squared() == poly.times(poly)
}
