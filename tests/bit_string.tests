import ./samples { bits, string_of }

import carryless { BitString, Poly }

test "zeros at either end count" {
  digits = each("", "0", "000", "0010", "100", "0".repeat(64) + "1" + "0".repeat(300))
  expect "{bits(digits)}" == digits and bits(digits).size == digits.size
  expect bits(digits) != bits("0" + digits) and bits(digits) != bits(digits + "0")
}

test "anything but the digits 0 and 1 is refused" {
  expect BitString.from_text(each("2", "0b1", "1 0", "1\n", "-1", "é")) is none
}

test "the first bit is the highest coefficient" {
  expect bits("0011").poly == Poly.from_word(0b11)
  expect BitString.from_poly(Poly.from_bytes([0x01, 0x80]), 16) == bits("0000000110000000")
  expect BitString.from_poly(Poly.from_word(0b100), 3) == bits("100")
  expect BitString.from_poly(Poly.from_word(0b100), 2) is none
}

test "bits are numbered from the left" (list: List<Bool>, count: u8) {
  string = string_of(list)
  expect List.filled_by(string.size, at => string.bit(at)) == list
  expect string.first_bits(count) == string_of(list.first_items(count))
}
