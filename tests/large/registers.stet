// Checks shift registers at every covered degree, and on long captures.

import big { Nat }
import random

import carryless { BitString, Poly, Recovery }

import /src/all_ones
import /src/mersenne
import /src/modulus { Modulus }
import /src/primality
import ./helpers { ensure, random_of_degree, random_words }

fn string_of(poly: Poly, size: Size) -> BitString {
  BitString.from_poly(poly.low_bits(size), size) else panic("too many bits")
}

fn random_bits(edit rng: random.Rng, size: Size) -> BitString {
  string_of(random_words(edit rng, size.ceil_div(64)), size)
}

// Whether each bit after the start is the sum of its taps, worked out a bit at a time.
fn is_output_of(register: Poly, bits: BitString) -> Bool {
  terms = register.exponents()
  for k in 0..bits.size - register.degree() {
    if terms.count(term => bits.bit(k + term)) % 2 == 1 { return false }
  }

  true
}

fn check_a_million_bits() {
  register = Poly.from_exponents([19_937, 881, 0])
  ensure(register.is_primitive(), "{register} is primitive")
  ensure(register.period() == all_ones.of_length(19_937), "the period of {register}")

  start = string_of(Poly.from_exponents([19_936]), 19_937)
  output = register.run(start, 1_000_000, skip: Nat.from_u64(2).pow(128))
  ensure(output.size == 1_000_000 and is_output_of(register, output), "a million bits")
  ensure(Poly.recover(output) == Recovery { poly: register, is_unique: true }, "their register")
  ensure(register.run(start, 19_937, skip: register.period()) == start, "a whole period's skip")
}

// These degrees reach each method of reducing and of dividing.
fn check_skips(edit rng: random.Rng) {
  for degree in List.filled_by(640, i => Size(i)) + [960, 1024, 2000, 5000] {
    sparse = Poly.from_exponents([degree]).plus(Poly.from_word(rng.next() & 0x87).low_bits(degree))
    for register in [sparse, random_of_degree(edit rng, degree)] {
      start = random_bits(edit rng, degree)
      skip = Size(rng.below(4 * degree + 100))
      whole = register.run(start, skip + 1500)
      ensure(whole.first_bits(degree) == start.first_bits(skip + 1500), "the start of {register}")
      ensure(is_output_of(register, whole), "the output of {register}")
      skipped = register.run(start, 1500, Nat.from_u64(u64(skip)))
      ensure(skipped == string_of(whole.poly, 1500), "a skip of {skip} by {register}")
    }
  }
}

// If x has the period 2^n - 1, then x^p has that divided by p. The low bits of its powers come from
// an irreducible register that has the same period.
fn check_periods_without_each_prime(primitive: Poly, given: [Nat] = []) {
  degree = primitive.degree()
  ring = Modulus(primitive)
  for prime in if given.is_empty() { mersenne.built_in_primes(degree) } else { copy given } {
    base = ring.power_of_x(prime)
    var power = Poly.one(), packed = Poly.zero()
    for place in reverse 0..2 * degree {
      if power.bit(0) { packed.add_shifted(Poly.one(), place) }
      power = ring.multiply(power, base)
    }

    register = Poly.recover(string_of(packed, 2 * degree)).poly
    ensure(
      register.period(given).mul(prime) == all_ones.of_length(degree),
      "the period of {register}",
    )
    ensure(
      register.degree() < degree or not register.is_primitive(given),
      "{register} isn't primitive",
    )
  }
}

// Lucas and Lehmer's test of 2^n - 1, for n > 2.
fn is_prime_exponent(n: Size) -> Bool {
  if (any divisor in 2..=n.isqrt() { n % divisor == 0 }) { return false }

  minus_two = all_ones.of_length(n).checked_sub(Nat.from_u64(2)) else panic("n is too small")
  var term = Nat.from_u64(4)
  for _ in 2..n {
    term = term.mul(term).add(minus_two)
    while term.bit_length() > n { term = term.shr(n).add(term.low_bits(n)) }
  }

  term == all_ones.of_length(n)
}

fn check_built_in_degrees() {
  degrees = List.filled_by(25_000, n => Size(n)).filter(mersenne.has_built_in_primes)

  // 2^19937 - 1 is the 24th prime of its form, and 12 of them are below 2^128.
  long = degrees.filter(n => n > 128 and n is not 256 | 512 | 1024)
  ensure(degrees.size == 131 + 12 and long.size == 12 and long.last() == 19_937, "built-in degrees")
  ensure(long.all(is_prime_exponent), "the long degrees give primes")
  ensure(not is_prime_exponent(523), "2^523 - 1 isn't prime")

  for degree in degrees {
    primitive = Poly.find_primitive(degree)
    ensure(primitive.degree() == degree, "the degree of {primitive}")
    ensure(primitive.period() == all_ones.of_length(degree), "the period of {primitive}")
    if 2 <= degree <= 1024 { check_periods_without_each_prime(primitive) }
  }
}

// 3^5 divides 2^162 - 1. And 1093^2 divides 2^364 - 1, though 1093 doesn't divide 364.
fn check_own_primes() {
  lists = [
    (162, "3 7 19 73 163 2593 71119 87211 135433 262657 97685839 272010961"),
    (
      364,
      "3 5 29 43 53 113 127 157 911 1093 1613 2731 4733 8191 224771 1210483 112901153 23140471537 25829691707 8861085190774909 556338525912325157",
    ),
  ]
  for (degree, text) in lists {
    given = text.words().filter_map(digits => Nat.parse_decimal(digits))
    check_periods_without_each_prime(Poly.find_primitive(degree, given), given)
  }

  // This is the first prime of its form that the package doesn't have.
  prime = all_ones.of_length(21_701)
  ensure(Poly.find_primitive(21_701, [prime]).period([prime]) == prime, "a prime of 21,701 bits")
}

fn check_primes_by_a_sieve() {
  limit = 2_000_000
  var is_prime = List.filled_by(limit, n => n >= 2)
  for n in 0..limit {
    ensure(primality.is_prime(Nat.from_u64(u64(n))) == is_prime[n], "whether {n} is prime")
    if not is_prime[n] { continue }
    for times in n..limit.ceil_div(n) { is_prime[times * n] = false }
  }
}

// Every polynomial of a degree that divides 16, but x, is a factor of this.
fn check_a_period_of_many_factors() {
  ensure(Poly.from_exponents([4 * 65_535, 0]).period() == Nat.from_u64(4 * 65_535), "many factors")
}

// Berlekamp and Massey's method, which shares nothing with Euclid's algorithm. In place of each of
// its polynomials, it keeps that one's product with the bits.
fn shortest_degree(bits: BitString) -> Int {
  var current = Poly.zero()
  for k in 0..bits.size {
    if bits.bit(k) { current.add_shifted(Poly.one(), k) }
  }

  var earlier = copy current, degree = 0, changed = -1
  for k in 0..bits.size {
    if not current.bit(k) { continue }
    before = copy current
    current.add_shifted(earlier, k - changed)
    current = current.low_bits(bits.size)
    if 2 * degree <= k { (earlier, degree, changed) = (before, k + 1 - degree, k) }
  }

  degree
}

fn check_recovery(bits: BitString, degree: Int) {
  found = Poly.recover(bits)
  ensure(found.poly.degree() == degree, "the degree from {bits.size} bits")
  ensure(found.is_unique == (2 * degree <= bits.size), "uniqueness from {bits.size} bits")
  ensure(found.poly.run(bits.first_bits(degree), bits.size) == bits, "{bits.size} bits again")
}

// Stretches that a shorter register makes give Euclid's algorithm long quotients, anywhere in a
// leap.
fn check_recoveries(edit rng: random.Rng) {
  for round in 0..300 {
    size = Size(rng.between(1, 100 * (round + 1)))
    degree = Size(rng.below(size))
    output = random_of_degree(edit rng, degree).run(random_bits(edit rng, degree), size)
    noise = random_bits(edit rng, if rng.chance(0.3) { 0 } else { rng.below(size) })
    bits = string_of(output.poly.plus(noise.poly), size)
    check_recovery(bits, shortest_degree(bits))
  }

  // A lone one at bit k needs a register of degree k + 1.
  for k in [0, 499_999, 500_000, 999_999] {
    check_recovery(string_of(Poly.from_exponents([Size(999_999 - k)]), 1_000_000), k + 1)
  }

  noise = random_bits(edit rng, 1_000_000)
  degree = Poly.recover(noise).poly.degree()
  ensure((degree - 500_000).abs() < 20, "random bits need a register half as long")
  check_recovery(noise, degree)
}

pub fn check_all(edit rng: random.Rng) {
  check_a_million_bits()
  check_skips(edit rng)
  check_built_in_degrees()
  check_own_primes()
  check_primes_by_a_sieve()
  check_a_period_of_many_factors()
  check_recoveries(edit rng)
}
