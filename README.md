# carryless
A Stet package for bit polynomials, in which addition is exclusive-or and nothing carries. It
multiplies, divides and factors them at any length, builds the binary fields GF(2^n), and designs,
runs and recovers shift registers. Only memory and time limit the length, and running out of memory
stops the program.

Add it to your project with `stet add PATH/TO/carryless bits/carryless`, and then:

```stet
import bits/carryless { Field, Poly }

fn main() {
  // Bit i is the coefficient of x^i.
  Console.print("{Poly.from_word(0b111).times(Poly.from_word(0b11))}")  // x^3 + 1

  for factor in Poly.from_exponents([6, 0]).factors() {
    Console.print("({factor.poly})^{factor.multiplicity}")  // (x + 1)^2, then (x^2 + x + 1)^2
  }

  aes = Field(Poly.from_word(0x11b))  // This fails unless the modulus is irreducible.
  Console.print(aes.inverse(Poly.from_word(0x53)).hex())  // ca
}
```

demo/main.stet is a longer program, which finds a code's generators and a shift register's taps,
and repairs a lost block. Build it with `stet build demo/main.stet -o tmp/demo`, and run `tmp/demo`.

## Calls
| To | Call |
|-|-|
| Make a `Poly` | `zero`, `one`, `x`, `from_word`, `from_words`, `from_exponents`, `from_hex`, `from_bytes`, `from_factors` |
| Read one | `degree` (-1 for zero), `weight`, `bit`, `is_zero`, `is_one`, `low_word`, `words`, `exponents`, `hex`, `bytes`, `==`, `"{poly}"` |
| Add and shift | `plus`, `add_shifted`, `shifted_up`, `shifted_down`, `low_bits` |
| Multiply | `times`, `squared` |
| Divide | `divided_by` gives a quotient and a remainder, or fails with `DivisionByZero` |
| Find common divisors | `gcd`, `extended_gcd` |
| Factor | `is_irreducible`, and `factors`, which fails with `ZeroHasNoFactors` for zero |
| Make a `Field` | `Field(modulus)`, which fails with `NotIrreducible` |
| Calculate in one | `reduce`, `multiply`, `square`, `power`, and `inverse` and `divide`, which fail with `DivisionByZero` |
| Make a `BitString` | `from_text`, `from_poly` |
| Read one | `size`, `bit`, `first_bits`, `poly`, `==`, `"{bits}"` |
| Run a register | `run`, which fails with `ZeroIsNoRegister` or `WrongStartSize` |
| Find its period | `period`, which fails with `ZeroHasNoPeriod`, and `is_primitive`. Both take optional `primes`, and can fail with `UncoveredDegree` |
| Find a modulus | `find_irreducible` and `find_primitive`, which fail with `NoModulusOfDegreeZero`. The second takes optional `primes`, and can fail with `UncoveredDegree` |
| Recover a register | `recover` |

A field's elements are plain polynomials, so `plus` adds them. A field folds by shifts if few bits
of its modulus are set, and uses Barrett's reduction where that makes products quicker, as it does
for x^128 + x^127 + x^126 + x^121 + 1. The choice is the same on every processor. `reduction()` says
which, and `Field(modulus, :fold)` or `Field(modulus, :barrett)` chooses for it. For a sparse
modulus, `reduce` is about five times as quick by folding if its input is far longer than a product.

Time depends on the values, so don't use this package on secrets.

## Shift registers
A polynomial of degree n is a register. It starts with n bits, which are its first outputs. After
those, bit k + n is the exclusive-or of the bits k + i, for each of its lower terms x^i. Periods and
skips are `big.Nat`s, so they can be of any size.

```stet
import big { Nat }
import bits/carryless { BitString, Poly }

fn main() {
  register = Poly.find_primitive(4)
  Console.print("{register} repeats after {register.period()}")  // x^4 + x + 1 repeats after 15

  start = BitString.from_text("1000") else panic("not bits")
  Console.print("{register.run(start, 20)}")  // 10001001101011110001

  capture = register.run(start, 8, skip: Nat.from_u64(2).pow(100))
  Console.print("{capture}")  // 00010011

  found = Poly.recover(capture)
  Console.print("{found.poly}, {found.is_unique}")  // x^4 + x + 1, true
}
```

- A `BitString` has an exact length, and its first bit is on the left. Its `poly` has those bits as
  coefficients, highest first. So `BitString.from_poly(Poly.from_bytes(bytes), 8 * bytes.size)` reads
  a capture from bytes, each from its top bit.
- `period` is the least e ≥ 1 for which the polynomial divides x^e + 1, once its factors of x are left
  out. It may be reducible, as many CRCs are.
- `is_primitive` says whether it's irreducible, isn't x, and has the period 2^n − 1. A field's
  modulus only has to be irreducible: 0x11b has the period 51, and 0x11d has 255.
- The searches give the modulus with the fewest terms, and among those the smallest as a number.
- `recover` gives the register of least degree that makes the bits, and the smallest as a number if
  there are several. `is_unique` is then false, which means that you need more bits. It's true once
  there are at least twice as many bits as the degree.

Periods depend on the primes in 2^n − 1, so only these degrees are **covered**:
- 1 to 128, 256, 512 and 1,024.
- 521, 607, 1,279, 2,203, 2,281, 3,217, 4,253, 4,423, 9,689, 9,941, 11,213 and 19,937, for which
  2^n − 1 is prime.
- Any other n, for a call that you give all the primes in 2^n − 1.

`period` works at any length if every irreducible factor's degree is covered. Otherwise it fails with
`UncoveredDegree`, which gives the smallest that isn't. `is_primitive` only fails like that for an
irreducible polynomial, and `find_primitive` for any degree that isn't covered. The other calls
work at every degree.

### Your own primes
`period`, `is_primitive` and `find_primitive` each take a list of primes as their last argument:

```stet
import big { Nat }
import bits/carryless { Poly }

fn main() {
  // The primes in 2^163 - 1.
  digits = "150287 704161 110211473 27669118297 36230454570129675721"
  primes = digits.words().map(word => Nat.parse_decimal(word) else panic("not a number"))

  register = Poly.find_primitive(163, primes)
  Console.print("{register}")  // x^163 + x^7 + x^6 + x^3 + 1
  Console.print("{register.period(primes).bit_length()}")  // 163
}
```

- Order and repeats don't matter, and a prime that divides 2^n − 1 several times is only needed once.
- Primes that a call has no use for are ignored, so one list can serve all of your degrees.
- A number that isn't prime is ignored too, since it could make a period too long. So if you still get
  `UncoveredDegree`, look for a prime that's missing or mistyped, or a factor that your table hasn't
  split. Tables often leave out the primes of 2^d − 1 where d divides n, and you need those too.
- Each call tests the numbers that it uses. The test is exact below 2^64 and for 2^n − 1 itself. For
  the rest it's Baillie and PSW's, which no composite is known to pass, but which isn't a proof.
- Testing a huge prime can take minutes. If your list couldn't cover a degree even were all its
  numbers prime, none of them is tested for that degree.

## Speed
**Every time and every promise of speed, here and in NOTES.md, is for an optimized native build.**
Other builds give the same answers, but can be far slower. `recover` from a million bits takes about
a second as Wasm, and five minutes or more as JavaScript. Times also vary by two or three times
between processors that have AVX-512.

Every product goes through small window tables, in vectors, and the package runs on one thread.

| Job | Method |
|-|-|
| Long products | An additive Fourier transform, and Karatsuba's method past four million bits |
| Division | Barrett's method, or eight lanes of tables for a divisor of up to degree 64 |
| Common divisors and inverses | Lehmer's method, and the half-GCD method past 8,000 bits |
| Factoring | A search by degrees for short factors, and then Berlekamp's method |
| Fields of up to 576 bits | In registers, by either method |

These times are for random input on a Xeon with AVX-512, and come from bench/main.stet.

| Bits | `times` | `squared` | `divided_by`, of twice the bits | `gcd` | `factors` |
|-:|-:|-:|-:|-:|-:|
| 64 | 12 ns | 12 ns | 0.3 µs | 90 ns | 0.7 µs |
| 1,000 | 0.32 µs | 25 ns | 1.9 µs | 4.2 µs | 0.11 ms |
| 10,000 | 5.6 µs | 90 ns | 17 µs | 0.1 ms | 10 ms |
| 1,000,000 | 0.7 ms | 13 µs | 2.3 ms | 32 ms | |

| Field | `multiply`, folding | `multiply`, Barrett | `inverse` |
|-|-:|-:|-:|
| GF(2^8) | 13 ns | 19 ns | 34 ns |
| GF(2^64) | 15 ns | 19 ns | 0.14 µs |
| GF(2^128) | 32 ns | 39 ns | 0.52 µs |
| GF(2^571) | 110 ns | 180 ns | 2.3 µs |

bench/mixed/main.stet is a designer's mixed run, which takes about 1.2 s and 4 MB.

**The code is tuned for AVX-512.** With only AVX2, the answers are the same, but the mixed run takes
about 4.5 s. bench/chain/main.stet times one step of a chain, in which a running value is multiplied
by a fixed element and then has x added. With no method named, that takes:

| Modulus | Method | With AVX-512 | Without |
|-|-|-:|-:|
| 0x187, 0x1100b or 0x100400007 | Folding | 31 ns | 33 ns |
| x^64 + x^63 + x^61 + x^60 + 1 | Barrett | 37 ns | 48 ns |
| x^128 + x^127 + x^126 + x^121 + 1 | Barrett | 57 ns | 105 ns |
| x^233 + x^74 + 1 | Folding | 68 ns | 130 ns |
| A dense one of degree 256 | Barrett | 93 ns | 230 ns |
| x^283 + x^12 + x^7 + x^5 + 1 | Folding | 81 ns | 170 ns |
| x^409 + x^87 + 1 | Folding | 115 ns | 280 ns |
| x^571 + x^10 + x^5 + x^2 + 1 | Folding | 130 ns | 380 ns |

Up to degree 576, the chosen method takes at most about a quarter longer than the other one, and
than the package did before it was tuned (commit 362c688). These fields can miss that without
AVX-512:

| Fields | Without AVX-512 | Against |
|-|-:|-|
| Degree 513 to 576, with Barrett's method. None is a trinomial or a pentanomial | 1,250 ns | 950 ns before, if it's dense. With nine or more terms, some near the top, as little as 640 ns before and 560 ns by folding |
| Degree 385 to 512, with just too many terms to be folded | 460 to 520 ns | As little as 350 ns by folding. On an AMD EPYC, up to about 450 ns against 190 |
| Degree 385 to 448, with three or five terms | 280 ns and up | Usually a tenth to a third longer than before |

On an AMD EPYC without AVX-512, about one copy of a program's file in twelve is up to five times
slower for some fields of degree 257 to 576, apparently by which pages of memory it lands in. A new
copy of the same file usually isn't. With AVX-512, it's about one copy in 240.

### Long factoring
Factoring slows the most with length. Up to degree 65,536 it takes about n^2 / 32 bytes for degree n,
which is 114 MB for 60,000 bits. Past that it needs little memory, but is far slower until enough
short factors have come out. So the time depends on the factors, and it grows about fourfold when
the length doubles. These ranges cover several inputs and machines, and aren't limits:

| `factors` of | With AVX-512 | Without |
|-|-:|-:|
| Two irreducible factors of equal degree, 65,536 in all | About 3 s | 5 to 6 s |
| The same, of degree 65,538 | About 12 s | 75 to 95 s |
| 100,000 random bits | 4 to 15 s | 40 to 60 s on the quickest machine, and perhaps twice that on others |
| 200,000 random bits | 15 to 100 s | 2 to 10 minutes |

An irreducible polynomial of more than 65,536 bits takes at most about three times as long to factor
as to test, and so does failing to give its period. There are two exceptions, where the times of single
steps suggest a ratio of up to ten. One is a degree of exactly 65,536, with about 9 to 100 terms. The
other is about 20 to 300 terms without AVX-512, if any is in the upper half. Making those quicker
would slow reducible ones.

### Registers and refusals
A `period` that succeeds takes at least as long as factoring. One that fails stops soon after the
degree that it reports, unless what's left to factor has a degree of at most 65,536. That may be
factored whole, in the seconds given above. These times are with AVX-512:

| Call | Time |
|-|-:|
| `run` of x^19937 + x^881 + 1, for a million bits after a skip of 2^128 | 3 ms |
| Its `is_primitive`, and its `period` | 26 ms, 0.14 s |
| `recover` from a million random bits, ten million and a hundred million | 36 ms, 0.9 s, 20 s |
| `period` of a register of degree a million, which fails with the degree 158 | Under 1 s |
| `is_irreducible`, `is_primitive` or `Field`, refusing two million bits with a repeated factor | Under 1 s |
| `is_irreducible` and `factors` of x^354294 + x^177147 + 1 | 1 to 3 s each |
| `find_primitive`, at any degree that needs no list | Up to 0.7 s |
| `is_primitive` at degree 2,048, given its 20 primes | 14 ms |
| `is_primitive` at degree 23,209, 44,497 and 110,503, given the prime 2^n − 1 | 0.5 s, 2.5 s, 27 s |
| `find_primitive` at degree 14,561, given a prime of 4,365 digits | 3 s |
| `find_irreducible` at degree 1,000, 10,000 and 32,768 | 5 ms, 0.6 s, 31 s |

## What's proved, checked and tested
The proofs compare the code with arithmetic by hand, as src/algebra.stet defines it. **Most of them
stop at a size,** because the Fourier transform isn't proved. They say that a call's answer or
failure is right. They don't rule out a panic or a call that never ends, except where they say so.

| Proved | For |
|-|-|
| `plus`, the shifts, `low_bits`, `degree`, `bit`, `exponents` and `==` are right | Any length |
| `squared` is the carryless square | Any length |
| `times` is the carryless product | One factor of up to 960 bits and the other of any length, or two of up to 1,536 bits |
| `divided_by` gives the true quotient and remainder | A divisor of up to 1,920 bits and any dividend, or a quotient of up to 960 bits |
| `gcd` divides both inputs, and nothing larger does. `extended_gcd` gives the same, and cofactors that make it | Two inputs of up to 1,920 bits |
| `from_factors` is the product of the factors' powers | A product of up to 1,920 bits that isn't zero |
| A field's `reduce` and `square` give the true remainder | A folded modulus of any degree, or any modulus of up to degree 960 |
| So does its `multiply` | The same moduli, and the sizes at which `times` is proved |
| So does its `power` | Up to degree 960 |
| Both reduction methods give identical remainders, squares, powers, inverses and products of elements (proved.stet) | Up to degree 960 |
| A field's result has a lower degree than its modulus. For `inverse`, that's checked on every call | Any degree |
| `run` gives the bits that stepping does, after any skip | Up to degree 960 |

These are proved at any size too:
- A field can be built on exactly the moduli that `is_irreducible` accepts.
- `divided_by` fails exactly for a zero divisor, and `factors` exactly for zero.
- `inverse` fails exactly for an element that reduces to zero. A field's `divide` multiplies by the
  inverse.
- `run` fails exactly for zero or a start of the wrong length, and otherwise gives as many bits as
  it's asked for.
- `period` fails with `ZeroHasNoPeriod` exactly for zero, and `find_irreducible` fails exactly at
  degree 0.
- `is_primitive` never accepts x, or a polynomial that `is_irreducible` refuses.
- `is_primitive` fails only if `is_irreducible` accepts the polynomial and its degree isn't one that
  the package covers by itself. With no list of primes, it always fails then.
- `times` always ends. `plus`, `squared`, `exponents`, `from_hex` and `from_bytes` never panic,
  unless memory runs out.

**Checked on every call,** so that a mismatch would panic. The checks use the package's own
multiplication, so past these sizes they're only tested.

| Checked | The check is proved for |
|-|-|
| The factors multiply back to the input bit for bit | Factors whose product has up to 1,920 bits |
| An element times its inverse is one | A field of up to degree 960 |
| A recovered register makes the bits again, and no shorter one does | A register of degree less than 960, or fewer than 1,536 bits |

**Only tested:** everything else, which includes:
- Products, quotients, common divisors, fields and runs past the sizes above.
- That `is_irreducible` is right, and so that a field's modulus really is irreducible.
- That each factor is irreducible and is listed once, in order.
- That the searches for factors, inverses and registers find answers that pass their checks.
- That a recovered register is the smallest of its degree, and whether it's the only one.
- That periods are exact, and that `is_primitive` accepts the primitive polynomials and no others.
- When `period` and `find_primitive` fail with `UncoveredDegree`, and which degree that error gives.
- Which degrees the package covers, and that its primes for them (src/mersenne.stet) are prime and
  complete.
- Which degrees your own primes cover, and that their order and repeats change no answer.
- That a number in your list that isn't prime is ignored. The step that picks from your list is
  proved to keep only numbers that pass the test for primes. It isn't proved that the test is right,
  or that the calls use only what was picked.
- The moduli that `find_irreducible` and `find_primitive` give.
- Which reduction method a field gets, even if it's asked for one.
- `from_exponents`, `weight`, and the values that are read from text or bytes or written to them.
- That the other calls end, and don't panic. `stet add` reports 11 calls of `panic`, of which 4 are
  the checks above and only a bug could reach the rest, and 101 unproved guards, which are mostly in
  factoring, long gcds and the transform. It also reports 26 loops, of which claims prove that 6
  end. The other 20 are in Barrett's division, Euclid's algorithm, factoring, the test for
  irreducibility, periods, checking your primes and the search for a modulus.

The tests compare the package with arithmetic done a bit at a time (tests/plain.tests) and with
published values. The scripts in test/ release a program that adds the package, and run optimized
builds with and without AVX-512, which check:
- Products, quotients and common divisors of millions of bits.
- `is_irreducible` and `factors`, by a sieve up to degree 20 and by a separate Rabin's test above
  that, and on published factors of more than 65,536 bits in all.
- Fields of every degree from 2 to 640, and standard ones such as x^233 + x^74 + 1, on elements
  such as 1, x and all ones as well as random ones.
- Runs at every degree up to 639, periods at every degree that needs no list, and recovery against
  Berlekamp and Massey's method up to 30,000 bits, and from captures of a million.
- Periods from given primes of up to 21,701 bits, and the test for primes against a sieve up to two
  million.

test/arithmetic_costs.sh checks that long runs of zeros or ones don't slow the arithmetic down, that the chosen
reduction is never much slower than Barrett's outside of registers, and that a short answer doesn't
keep a long input's memory. test/field_costs.sh times products up to degree 576, with and without
AVX-512, against both methods and against the code for longer fields. Its limits are looser than a
quarter, to leave room for other processors, and it doesn't time the package as it was before.
Since a copy of a program can be slow by chance, it tries up to five, and one of them has to meet
every limit.

test/prompt_refusals.sh times the refusal of repeated factors, periods that fail, and lists that can't cover a
degree, against long common divisors. test/prompt_factoring.sh times the factoring of irreducible
polynomials against their test. No script compares the time to factor reducible ones with that of
an earlier version.
