import ./samples { Sample }

import carryless { Poly }

expect "{Poly.from_word(0x11b)}" == "x^8 + x^4 + x^3 + x + 1"
expect "{Poly.zero()} {Poly.one()}" == "0 1"

test "hexadecimal has the highest digit first" {
  ghash = Poly.from_exponents([128, 7, 2, 1, 0])
  expect ghash.hex() == "100000000000000000000000000000087"
  expect Poly.from_hex("0x100000000000000000000000000000087") == ghash
  expect Poly.from_hex("0000000000000000000011B") == Poly.from_word(0x11b)
  expect Poly.zero().hex() == "0"
}

test "one prefix is read, in either case" {
  expect Poly.from_hex(each("0XFF", "0Xff", "0xFF")) == Poly.from_word(0xff)
  expect Poly.from_hex("0X00") == Poly.zero()
  expect Poly.from_hex(each("0X", "XFF", "0x0XFF", "0X0xFF", "0X0XFF")) is none
}

test "anything but hexadecimal digits is refused" {
  expect Poly.from_hex(each("", "0x", "0x0x1", "1g", " 1", "-1", "1_0", "é")) is none
}

test "bytes have the highest coefficient first" {
  expect Poly.from_bytes([0, 0x01, 0x1b]) == Poly.from_word(0x11b)
  expect Poly.from_exponents([71, 0]).bytes() == [0x80, 0, 0, 0, 0, 0, 0, 0, 1]
  expect Poly.zero().bytes().is_empty()
}

test "what's written reads back the same" (a: Sample) {
  expect Poly.from_hex(a.poly().hex()) == a.poly()
  expect Poly.from_bytes(a.poly().bytes()) == a.poly()
}
