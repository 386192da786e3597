import /tests/plain { bits_of }
import /tests/samples { LongSize, Sample, Texture, sample }

fn both_give_the_plain_remainder(value: Poly, poly: Poly) -> Bool {
  (_, expected) = plain.divide(bits_of(value), bits_of(poly))
  Reduction.all.all(reduction => bits_of(Modulus(poly, reduction).reduce(value)) == expected)
}

test "both methods give the remainder worked out by hand" (value: Sample, divisor: Sample) {
  if not divisor.poly().is_zero() {
    expect both_give_the_plain_remainder(value.poly(), divisor.poly())
  }
}

test "both methods handle a term at any distance below the leading one" {
  degree = each(63, 64, 65, 128)
  for middle in 0..degree {
    poly = Poly.from_exponents([degree, middle, 0])
    expect both_give_the_plain_remainder(sample(2 * degree - 1, middle), poly)
  }
}

test "both methods handle a value far longer than the modulus" {
  expect both_give_the_plain_remainder(sample(2000, 1), Poly.from_word(each(1, 2, 3, 0x100, 0x11b)))
}

test "both methods agree on long moduli" (size: LongSize, seed: u32, texture: Texture) {
  poly = sample(size / 4 + 1, seed, texture)
  value = sample(size, Int(seed) + 1)
  expect Modulus(poly, :fold).reduce(value) == Modulus(poly, :barrett).reduce(value)
}

test "a modulus is folded if few of its bits are set" {
  expect Modulus(Poly.from_exponents([128, 7, 2, 1, 0])).reduction() == :fold
  expect Modulus(Poly.from_exponents([32, 31, 30, 29, 0])).reduction() == :fold
  expect Modulus(sample(each(64, 256, 10_000), 1)).reduction() == :barrett
}

// Terms right below the leading one take the most shifts.
test "a pentanomial is folded at any length past nine words" {
  degree = Size(1 << each(10..=22))
  poly = Poly.from_exponents([degree, degree - 1, degree - 2, degree - 3, each(0, degree - 4)])
  expect quicker_reduction(poly) == :fold
}

test "a shorter one is folded, unless its passes take longer than Barrett's method" {
  degree = Size(each(8, 16, 32, 64, 128, 256, 512, 513, 576, 577))
  expect quicker_reduction(Poly.from_exponents([degree, 3, 2, 1, 0])) == :fold
  expect quicker_reduction(Poly.from_exponents([degree, degree / 2, 0])) == :fold

  top_heavy = Poly.from_exponents([degree, degree - 1, degree - 2, degree - 3, 0])
  expect (quicker_reduction(top_heavy) == :barrett) == (64 <= degree <= 256)
}

test "a long modulus with thousands of terms isn't folded" {
  poly = Poly.from_exponents(List.filled_by(2001, i => Size(50 * i)))
  expect quicker_reduction(poly) == :barrett
}

test "products in registers are the ones worked out by hand" (seed: u32, texture: Texture) {
  for degree in 0..=65 {
    poly = sample(degree + 1, seed, texture)
    a = sample(degree, Int(seed) + 1)
    b = sample(degree, Int(seed) + 2).shifted_down(seed % 3)
    (_, expected) = plain.divide(plain.product(bits_of(a), bits_of(b)), bits_of(poly))
    for reduction in Reduction.all {
      ring = Modulus(poly, reduction)
      expect bits_of(ring.multiply(a, b)) == expected
      expect ring.square(a) == ring.reduce(a.squared())
    }
  }
}

test "products in registers are right at every width, however full its top word is" {
  degree = 64 * each(1..=10) - each(0, 5, 63)
  taps: List<Size> = each([1], [7, 2, 1], [63, 62, 31])
  poly = Poly.from_exponents([Size(degree), 0] + taps.filter(tap => tap < degree))
  a = sample(degree, 1, each(Texture.dense, :all_ones))
  b = sample(each(degree, degree / 2), 2, :all_ones)
  product = plain.divide(plain.product(bits_of(a), bits_of(b)), bits_of(poly)).1
  for reduction in Reduction.all {
    ring = Modulus(poly, reduction)
    expect bits_of(ring.multiply(a, b)) == product and bits_of(ring.multiply(b, a)) == product
    expect ring.square(a) == ring.reduce(a.squared())
  }
}

test "passes in registers are right at every width, wherever the terms fall in their words" {
  degree = 64 * each(1..=9) - each(0, 59)
  gaps: List<Int> = each([], [1], [2, 64, 65], [63, 128, degree], [degree / 2, degree - 1, degree])
  exponents = gaps.filter(gap => gap <= degree).map(gap => Size(degree - gap))
  poly = Poly.from_exponents([Size(degree)] + exponents)
  (a, b) = (sample(degree, 1), sample(degree, 2, :all_ones))
  ring = Modulus(poly, :fold)
  expect bits_of(ring.multiply(a, b))
    == plain.divide(plain.product(bits_of(a), bits_of(b)), bits_of(poly)).1
  expect ring.square(a) == ring.reduce(a.squared())
}

test "a chain of squares gives what single ones do, wherever the terms fall in their rows" {
  degree = each(577, 1023, 1024, 1025, 1600)
  taps: List<Size> = each([], [1], [64], [degree / 2], [degree / 2, 287, 256], [degree / 2 + 1])
  ring = Modulus(Poly.from_exponents([Size(degree), 0] + taps), :fold)
  expect ring.has_quick_squares() == taps.all(tap => 2 * tap <= degree)

  start = sample(degree, 1, each(Texture.dense, :all_ones))
  var expected = copy start
  for _ in 0..4 { expected = ring.reduce(expected.times(expected)) }
  expect ring.square_repeatedly(start, 4) == expected
}
