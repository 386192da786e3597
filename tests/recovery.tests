import ./plain { bits_of }
import ./samples { Sample, bits, number, random_bits, sample, string_of }

import carryless { BitString, Poly, Recovery }

test "enough bits give the only register of its degree" {
  (digits, word) = each(("10001001", 0b10011), ("111011", 0b1110), ("1000", 0b10), ("0000", 1))
  expect Poly.recover(bits(digits)) == Recovery { poly: Poly.from_word(u64(word)), is_unique: true }
}

test "too few bits give the smallest of several" {
  (digits, word) = each(("1000100", 0b10001), ("0001", 0b10000), ("101", 0b101))
  expect Poly.recover(bits(digits))
    == Recovery { poly: Poly.from_word(u64(word)), is_unique: false }
}

test "a register is recovered from bytes, each read from its top bit" {
  capture =
    BitString.from_poly(Poly.from_bytes([0x02, 0x0c, 0x28, 0xf2]), 32) else panic("too many bits")
  expect Poly.recover(capture) == Recovery { poly: Poly.from_exponents([7, 1, 0]), is_unique: true }
}

expect Poly.recover(bits("")) == Recovery { poly: Poly.one(), is_unique: true }

test "every short string gives what trying every register does" {
  size = each(0..=8)
  for word in 0..1 << size {
    output = List.filled_by(size, i => ((word >> i) & 1) == 1)
    found = Poly.recover(string_of(output))
    all = plain.shortest_registers(output)
    expect bits_of(found.poly) == all[0] and found.is_unique == (all.size == 1)
  }
}

fn expect_shortest_register(output: [Bool]) {
  found = Poly.recover(string_of(output)).poly
  expect plain.makes(bits_of(found), output)
  expect found.degree() == plain.shortest_degree(output)
}

test "a recovered register makes the bits, and no shorter one does" (body: Sample, zeros: u8) {
  output = bits_of(body.poly()) + List.filled(zeros, false)
  expect_shortest_register(output)
  expect_shortest_register(output.reversed())
}

// The wrong bit makes one of Euclid's quotients a long one.
test "a register is recovered from an output that has a wrong bit" (word: u16, at: u8) {
  register = bits_of(Poly.from_word(u64(word) + 1))
  var output = plain.run(register, random_bits(register.size - 1, word), 256)
  output[at] = not output[at]
  expect_shortest_register(output)
}

test "an irreducible register is recovered from twice its degree in bits, and not from fewer" {
  register = Poly.from_exponents([1279, 216, 0])
  output = register.run(string_of(random_bits(1279, 1)), 9000, skip: number(2).pow(128))
  for size in [2558, 9000] {
    expect Poly.recover(output.first_bits(size)) == Recovery { poly: register, is_unique: true }
  }

  expect Poly.recover(output.first_bits(2557)) != Recovery { poly: register, is_unique: true }
}

// Each way of extending the bits to twice the degree picks out one of the registers that fit.
test "the smallest of several long registers is given" (degree: u8, seed: u32) {
  register = sample(Int(degree) + 8, seed)
  start = string_of(random_bits(register.degree(), Int(seed) + 1))
  output = register.run(start, 2 * register.degree() - 3)
  found = Poly.recover(output)
  missing = 2 * found.poly.degree() - output.size
  expect found.is_unique == (missing <= 0)
  if found.is_unique { return }

  endings = List.filled_by(1 << missing, i => i.to_radix(2, missing))
  fitting = endings.map(ending => Poly.recover(bits("{output}{ending}")).poly)
  expect Set.of(fitting.map(poly => poly.hex())).size == endings.size
  expect fitting.all(poly => poly.degree() == found.poly.degree())
  expect fitting.min_by(poly => poly.hex()) == found.poly
}
