import ./plain { bits_of }
import ./samples { Sample, Texture, bits, number, random_bits, sample, string_of }

import carryless { Poly, WrongStartSize, ZeroIsNoRegister }

test "a register gives its start, and then the sums of its taps" {
  expect Poly.from_word(0b10011).run(bits("1000"), 20) == bits("10001001101011110001")
  expect Poly.from_word(0b10011).run(bits("1000"), 2) == bits("10")
  expect Poly.from_word(0b10011).run(bits("1000"), 0) == bits("")
  expect Poly.from_word(0b1010).run(bits("101"), 10) == bits("1010101010")
}

test "a skip can be of any size" {
  short = Poly.from_word(0b10011)
  expect short.run(bits("1000"), 8, skip: number(2).pow(100)) == bits("00010011")
  expect short.run(bits("1000"), 8, skip: number(10).pow(30)) == bits("10111100")

  long = Poly.from_exponents([128, 7, 2, 1, 0])
  start = bits("1" + "0".repeat(127))
  expect long.run(start, 16, skip: number(10).pow(30)) == bits("1010110110001100")
}

test "a register with no taps gives zeros after its start" {
  expect Poly.one().run(bits(""), 5, skip: number(2).pow(each(0, 128))) == bits("00000")
  expect Poly.from_word(0b1000).run(bits("111"), 5, skip: number(1)) == bits("11000")
}

test "zero is refused, and so is a start of the wrong length" {
  expect Poly.zero().run(bits(each("", "1")), 8) fails ZeroIsNoRegister {}
  expect Poly.from_word(0b10011).run(bits("100"), 8) fails WrongStartSize { needed: 4, given: 3 }
  expect Poly.from_word(0b10011).run(bits("10000"), 0) fails WrongStartSize { needed: 4, given: 5 }
  expect Poly.one().run(bits("0"), 8) fails WrongStartSize { needed: 0, given: 1 }
}

fn expect_skip_matches_steps(register: Poly, start: [Bool], skip: Size, count: Size) {
  stepped = plain.run(bits_of(register), start, skip + count)
  expect register.run(string_of(start), count, number(skip)) == string_of(stepped[skip..])
}

test "every short register skips to the bits that stepping gives" {
  for word in 1..32 {
    register = Poly.from_word(u64(word))
    for state in 0..1 << register.degree() {
      start = List.filled_by(register.degree(), i => ((state >> i) & 1) == 1)
      for skip in 0..8 { expect_skip_matches_steps(register, start, skip, 6) }
    }
  }
}

test "skipping gives the same bits as stepping" (register: Sample, skip: u8, count: u8) {
  poly = register.poly()
  if poly.is_zero() { return }
  expect_skip_matches_steps(poly, random_bits(poly.degree(), register.seed), 4 * Int(skip), count)
}

test "a long register skips to the bits that stepping gives" {
  register = sample(2100, 1, each(Texture.all))
  expect_skip_matches_steps(register, random_bits(2099, 2), 2500, 1100)
}
