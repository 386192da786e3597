import ./plain { bits_of }
import ./samples { Sample, Texture, sample }

import carryless { Bezout, Poly }

test "zero shares all of a polynomial" (a: Sample) {
  expect a.poly().gcd(Poly.zero()) == a.poly() and Poly.zero().gcd(a.poly()) == a.poly()
  expect a.poly().gcd(a.poly()) == a.poly()
}

test "a greatest common divisor is the one worked out by hand" (a: Sample, b: Sample, shared: u32) {
  left = a.poly().times(Poly.from_word(shared))
  right = b.poly().times(Poly.from_word(shared))
  expect bits_of(left.gcd(right)) == plain.gcd(bits_of(left), bits_of(right))
}

test "the cofactors make the greatest common divisor" (a: Sample, b: Sample) {
  bezout = a.poly().extended_gcd(b.poly())
  expect bezout.gcd == a.poly().gcd(b.poly())
  expect bezout.first.times(a.poly()).plus(bezout.second.times(b.poly())) == bezout.gcd
}

test "the cofactors are the known ones, even for equal inputs and for zeros" {
  (a, b, gcd, first, second) =
    each((0x53, 0x11b, 1, 0xca, 0x3d), (0x11b, 0x11b, 0x11b, 0, 1), (0, 0, 0, 1, 0))
  expect Poly.from_word(u64(a)).extended_gcd(Poly.from_word(u64(b))) == Bezout {
    gcd: Poly.from_word(u64(gcd)),
    first: Poly.from_word(u64(first)),
    second: Poly.from_word(u64(second)),
  }
}

// Whatever divides both and is also a combination of both is their greatest common divisor.
test "a long greatest common divisor divides both, and is made from both" {
  texture = each(Texture.all)
  shared = sample(each(1, 3000), 1, texture)
  a = sample(14_000, 2, texture).times(shared)
  b = sample(each(14_000, 9000), 3).times(shared)

  bezout = a.extended_gcd(b)
  expect a.divided_by(bezout.gcd).remainder.is_zero()
  expect b.divided_by(bezout.gcd).remainder.is_zero()
  expect bezout.first.times(a).plus(bezout.second.times(b)) == bezout.gcd
  expect b.gcd(a) == bezout.gcd
}

test "a greatest common divisor of two words is the one worked out by hand" (
  a: u32,
  b: u32,
  shared: u32,
) {
  left = Poly.from_word(a).times(Poly.from_word(shared))
  right = Poly.from_word(b).times(Poly.from_word(shared))
  expect bits_of(left.gcd(right)) == plain.gcd(bits_of(left), bits_of(right))
}
