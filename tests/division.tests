import ./plain { bits_of }
import ./samples { LongSize, Sample, Texture, sample }

import carryless { Division, DivisionByZero, Poly }

test "nothing can be divided by zero" {
  expect each(Poly.zero(), Poly.one()).divided_by(Poly.zero()) fails DivisionByZero {}
}

test "a remainder is a message's check value" {
  // The published check value of CRC-16/XMODEM.
  message = Poly.from_bytes("123456789").shifted_up(16)
  expect message.divided_by(Poly.from_exponents([16, 12, 5, 0])).remainder.hex() == "31c3"
}

fn is_plain_division(dividend: Poly, divisor: Poly) -> Bool {
  Division { quotient, remainder } = dividend.divided_by(divisor)
  (bits_of(quotient), bits_of(remainder)) == plain.divide(bits_of(dividend), bits_of(divisor))
}

test "a division is the one worked out by hand" (a: Sample, b: Sample) {
  if not b.poly().is_zero() { expect is_plain_division(a.poly(), b.poly()) }
}

test "quotients that end on each side of a block's edge" {
  divisor_bits = each(1, 2, 65)
  quotient_bits = each(128, 129, 511, 512, 513, 1025)
  expect is_plain_division(sample(divisor_bits + quotient_bits - 1, 1), sample(divisor_bits, 2))
}

test "a long message is divided by a check polynomial of any degree" (seed: u32, texture: Texture) {
  quotient = sample(each(1100, 9000), seed, texture)
  for degree in 0..=65 {
    divisor = sample(degree + 1, Int(seed) + 1, texture)
    remainder = sample(degree, Int(seed) + 2)
    dividend = quotient.times(divisor).plus(remainder)
    expect dividend.divided_by(divisor) == Division { quotient, remainder }
  }
}

test "a long division undoes a product" (a: LongSize, b: LongSize, seed: u32, texture: Texture) {
  quotient = sample(a, seed, texture)
  divisor = sample(b + 1, Int(seed) + 1, texture)
  remainder = sample(b, Int(seed) + 2)
  dividend = quotient.times(divisor).plus(remainder)
  expect dividend.divided_by(divisor) == Division { quotient, remainder }
}
