import ./plain { bits_of }
import ./samples { Sample, mirror, published_moduli, sample }

import carryless { Poly }

test "every short polynomial gets the answer that trial division gives" {
  for word in 0..2048 {
    poly = Poly.from_word(u64(word))
    expect poly.is_irreducible() == plain.is_irreducible(bits_of(poly))
  }
}

test "published moduli are irreducible" {
  for poly in published_moduli() {
    expect poly.is_irreducible() and mirror(poly).is_irreducible()
  }
}

test "the trinomials of degree 127 are the published ones" {
  middles = List.filled_by(63, i => Size(i + 1))
  found = middles.filter(middle => Poly.from_exponents([127, middle, 0]).is_irreducible())
  expect found == [1, 7, 15, 30, 63]
}

test "long trinomials get the published answers" {
  (degree, tap) = each((607, 105), (607, 273), (1279, 216), (1279, 418))
  for near in tap - 3..=tap + 3 {
    poly = Poly.from_exponents([Size(degree), Size(near), 0])
    expect poly.is_irreducible() == (near == tap) and mirror(poly).is_irreducible() == (near == tap)
  }
}

test "polynomials of about a word get the answer worked out by hand" (seed: u32) {
  for bits in 63..=67 {
    poly = sample(bits, seed)
    expect poly.is_irreducible() == plain.is_irreducible_by_gcds(bits_of(poly))
  }
}

// All ones is irreducible if its length is a prime that has 2 as a primitive root.
test "dense polynomials get the published answers" {
  lengths = List.filled_by(80, i => 61 + i)
  found = lengths.filter(length => sample(length, 0, :all_ones).is_irreducible())
  expect found == [61, 67, 83, 101, 107, 131, 139]
}

// These divide x^(2^degree) + x as an irreducible one does, and they get past the sieve.
test "a product of two long factors of equal degree is reducible" {
  poly = published_moduli()[each(1..4)]
  expect not poly.times(mirror(poly)).is_irreducible()
}

test "no product is irreducible" (a: Sample, b: Sample) {
  if not a.poly().is_one() and not b.poly().is_one() {
    expect not a.poly().times(b.poly()).is_irreducible()
  }
}

test "long factors of different degrees are noticed" {
  expect not published_moduli()[1].times(published_moduli()[2]).is_irreducible()
}
