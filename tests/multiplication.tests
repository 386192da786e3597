import ./plain { bits_of }
import ./samples { Sample, sample }

import carryless { Poly }

fn is_plain_product(a: Poly, b: Poly) -> Bool {
  bits_of(a.times(b)) == plain.product(bits_of(a), bits_of(b))
}

test "nothing carries" {
  expect Poly.from_word(0b11).times(Poly.from_word(0b11)) == Poly.from_word(0b101)
  expect Poly.from_word(0x57).times(Poly.from_word(0x83)) == Poly.from_word(0x2b79)
  expect Poly.from_word(0x57).times(Poly.zero()) == Poly.zero()
}

test "a product is the one worked out by hand" (a: Sample, b: Sample) {
  expect is_plain_product(a.poly(), b.poly())
}

test "strips of every width keep the top bits of their words" {
  texture = each(samples.Texture.dense, :all_ones)
  expect is_plain_product(sample(64 * each(1..=11), 1, texture), sample(64 * 11, 2, texture))
}
