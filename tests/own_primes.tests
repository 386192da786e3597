// Calls that are given a list of primes.

import big { Nat }
import random

import ./samples { full_period, number, sample }

import carryless { Factor, NoModulusOfDegreeZero, Poly, UncoveredDegree, ZeroHasNoPeriod }

fn numbers(text: Str) -> List<Nat> {
  text.words().map(digits => Nat.parse_decimal(digits) else panic("not a number"))
}

// The primes in 2^n - 1, for each n that's named.
const for_160: List<Nat> =
  numbers("3 5 11 17 31 41 257 61681 65537 414721 4278255361 44479210368001")

const for_163: List<Nat> = numbers("150287 704161 110211473 27669118297 36230454570129675721")

const for_192: List<Nat> =
  numbers("3 5 7 13 17 97 193 241 257 641 673 65537 6700417 22253377 18446744069414584321")

const for_233: List<Nat> =
  numbers("1399 135607 622577 116868129879077600270344856324766260085066532853492178431")

const for_all_four: List<Nat> = for_160 + for_163 + for_192 + for_233

// What's left of a number once it's divided by each of these.
fn left_of(take whole: Nat, divisors: [Nat]) -> Nat {
  for divisor in divisors {
    whole = whole.div_rem(divisor)?.quotient else panic("a divisor is zero")
  }

  whole
}

fn xorwow() -> Poly {
  Poly.from_hex("0x100000f0e0f3c0035000621210861003000060001") else panic("not hexadecimal")
}

// This is irreducible, but has a fifteenth of the longest period.
fn short_160() -> Poly { Poly.from_exponents([160, 11, 3, 2, 0]) }

fn of_three_degrees() -> Poly {
  cube = Poly.from_factors([Factor { poly: Poly.from_word(0b11), multiplicity: 3 }])
  Poly.from_exponents([163, 7, 6, 3, 0]).times(Poly.from_exponents([233, 74, 0])).times(cube)
}

test "xorwow has the longest period, given its primes" {
  expect xorwow().period(for_160) == full_period(160)
  expect xorwow().period() fails UncoveredDegree { degree: 160 }
  expect xorwow().period([]) fails UncoveredDegree { degree: 160 }

  expect xorwow().is_primitive(for_160)
  expect xorwow().is_primitive() fails UncoveredDegree { degree: 160 }
  expect xorwow().is_primitive([]) fails UncoveredDegree { degree: 160 }
}

test "a shorter period is the same with the list backwards or twice over" {
  primes = each(for_160, for_160.reversed(), for_160 + for_160)
  expect not short_160().is_primitive(primes)
  expect short_160().period(primes).mul(number(15)) == full_period(160)
}

// 2169 is 3 * 3 * 241.
test "a prime that's listed once can be taken out twice" {
  poly = Poly.from_exponents([192, 7, 2, 1, 0])
  expect poly.period(for_192).mul(number(2169)) == full_period(192)
  expect not poly.is_primitive(for_192)
}

test "one list serves factors of several degrees" {
  period = number(4).mul(full_period(163)).mul(full_period(233))
  expect of_three_degrees().period(for_163 + for_233) == period
  expect not of_three_degrees().is_primitive(for_163 + for_233)
}

test "one list serves searches at several degrees" {
  expect Poly.find_primitive(160, for_all_four) == Poly.from_exponents([160, 5, 3, 2, 0])
  expect Poly.find_primitive(163, for_all_four) == Poly.from_exponents([163, 7, 6, 3, 0])
  expect Poly.find_primitive(192, for_all_four) == Poly.from_exponents([192, 15, 11, 5, 0])
  expect Poly.find_primitive(233, for_all_four) == Poly.from_exponents([233, 74, 0])
}

test "a search fails at a degree that the list doesn't cover, however large" {
  for degree in [Size(129), 320, 163 * 233, 1 << 40, 15 << 52] {
    expect Poly.find_primitive(degree, for_all_four) fails UncoveredDegree { degree }
  }
}

test "the smallest degree that the list leaves uncovered is given" {
  expect of_three_degrees().period(for_160) fails UncoveredDegree { degree: 163 }
  expect of_three_degrees().period(for_233) fails UncoveredDegree { degree: 163 }
  expect of_three_degrees().period(for_163) fails UncoveredDegree { degree: 233 }
}

test "a list changes nothing for zero, or at a degree that the package covers" {
  primes = each(for_233, numbers("0 1 15 255"))
  expect Poly.from_word(0x11b).period(primes) == number(51)
  expect Poly.zero().period(primes) fails ZeroHasNoPeriod {}
  expect Poly.find_primitive(8, primes) == Poly.from_word(0x11d)
  expect Poly.find_primitive(0, primes) fails NoModulusOfDegreeZero {}
}

test "a list that lacks any one prime doesn't cover the degree" {
  missing = for_160[each(0..12)]
  primes = (for_all_four + for_160).filter(prime => prime != missing)
  expect xorwow().period(primes) fails UncoveredDegree { degree: 160 }
  expect xorwow().is_primitive(primes) fails UncoveredDegree { degree: 160 }
  expect Poly.find_primitive(160, primes) fails UncoveredDegree { degree: 160 }
}

// If 33 were trusted, it would leave this period three times too long. Trusting 2^160 - 1 would
// make the polynomial primitive.
test "a product of primes doesn't stand in for them" {
  merged = for_160.filter(prime => prime != number(3) and prime != number(11)) + [number(33)]
  primes = each(merged, merged + [number(11)], [full_period(160)])
  expect short_160().period(primes) fails UncoveredDegree { degree: 160 }
  expect short_160().is_primitive(primes) fails UncoveredDegree { degree: 160 }
  expect Poly.find_primitive(160, primes) fails UncoveredDegree { degree: 160 }
}

// Every divisor of 2^163 - 1 passes Miller and Rabin's test to the base 2.
test "nor does a factor that a table hasn't split" {
  split = each(0..4)
  var product = number(1)
  for prime in for_163[split..] { product = product.mul(prime) }
  primes = for_163[..split] + [product]
  expect of_three_degrees().period(primes + for_233) fails UncoveredDegree { degree: 163 }
}

test "order, repeats and other numbers don't change an answer" (seed: u32, others: List<u8>) {
  var rng = random.new(seed)
  var primes = for_all_four + numbers("0 1 2 9 15 25 33") + others.map(other => number(other))
  primes.extend([full_period(160), full_period(5000)])
  primes.append(primes.filter(_ => rng.chance(0.3)))
  rng.shuffle(edit primes)
  expect xorwow().is_primitive(primes)
  expect Poly.find_primitive(160, primes) == Poly.from_exponents([160, 5, 3, 2, 0])
  expect short_160().period(primes).mul(number(15)) == full_period(160)
}

// All ones is irreducible at degree 130, where it divides x^131 + 1.
test "a period can be far shorter than the longest" {
  primes = numbers("3 11 31 131 2731 8191 409891 7623851 145295143558111")
  expect sample(131, 0, :all_ones).period(primes) == number(131)
}

test "a prime can have hundreds of digits" {
  for_1024 = numbers("3 5 17 257 641 65537 274177 2424833 6700417 67280421310721")
    + numbers("1238926361552897 59649589127497217 5704689200685129054721")
    + numbers("7455602825647884208337395736200454918783366342657")
    + numbers("93461639715357977769163558199606896584051237541638188580280321")
  shorter = numbers("45592577 6487031809 4659775785220018543264560743076778192897")
  longest = left_of(full_period(1024).add(number(2)), shorter)
  primes = for_1024 + [left_of(full_period(1024), for_1024)] + shorter + [longest]
  expect primes.size == 20 and longest.decimal().size == 252
  expect Poly.from_exponents([2048, 19, 14, 13, 0]).is_primitive(primes)
}

test "x^526 + 1 has its period, given both primes in 2^131 - 1" {
  primes = numbers("263 10350794431055162386718619237468234569")
  expect Poly.from_exponents([526, 0]).period(primes) == number(526)
}
