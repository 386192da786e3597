# carryless
carryless is a Stet package for people who design shift registers, checksums and repair codes. It
calculates with bit polynomials, which are strings of bits whose addition is exclusive-or, so that
nothing carries. It multiplies, divides and factors them, builds the binary fields GF(2^n), and
designs, runs and recovers shift registers.

Only memory and time limit a polynomial's length, and running out of memory stops the program. Time
depends on the values, so don't use this package on secrets.

## Getting started
Add the package to your project with `stet add PATH/TO/carryless bits/carryless`. Then save this as
main.stet, and run it with `stet run main.stet`. The comments show what it prints.

```stet
import bits/carryless { Field, Poly }

fn main() {
  // Bit i is the coefficient of x^i.
  Console.print("{Poly.from_word(0b111).times(Poly.from_word(0b11))}")  // x^3 + 1

  for factor in Poly.from_exponents([6, 0]).factors() {
    Console.print("({factor.poly})^{factor.multiplicity}")  // (x + 1)^2, then (x^2 + x + 1)^2
  }

  aes = Field(Poly.from_word(0x11b))  // This fails unless the modulus is irreducible.
  Console.print(aes.inverse(Poly.from_word(0x53)).hex())  // ca
}
```

demo/main.stet is a longer program, which finds a code's generators and a shift register's taps,
and repairs a lost block. Build it with `stet build demo/main.stet -o tmp/demo`, and run `tmp/demo`.

## What's proved and what's only tested
**Short arithmetic is proved.** The compiler proves that sums, shifts and squares are what you'd get
by hand, at any length. It proves the same of products, quotients and common divisors for inputs of
up to 960 bits, and of some longer ones. Up to degree 960, it proves the products and powers of a
field's elements, by both reduction methods, and the bits that a register gives after any skip.

**Three kinds of answer are checked on every call,** and the call panics if its check fails. Factors
have to multiply back to the input, and an element times its inverse has to be one. A recovered
register has to make your bits again, and be the shortest that does.

**The rest is only tested.** That includes products of two long polynomials and all that's built on
them, such as those three checks when the input is long. It also includes whether a polynomial or a
factor is irreducible, whether a period is exact, and that most calls end without a panic. The tests
compare the package with arithmetic done a bit at a time and with published values.

[The last section](#the-proofs-and-tests-in-detail) gives the exact sizes for each call.

## Calls
| To | Call |
|-|-|
| Make a `Poly` | `zero`, `one`, `x`, `from_word`, `from_words`, `from_exponents`, `from_hex`, `from_bytes`, `from_factors` |
| Read one | `degree` (-1 for zero), `weight`, `bit`, `is_zero`, `is_one`, `low_word`, `words`, `exponents`, `hex`, `bytes`, `==`, `"{poly}"` |
| Add and shift | `plus`, `add_shifted`, `shifted_up`, `shifted_down`, `low_bits` |
| Multiply | `times`, `squared` |
| Divide | `divided_by` gives a quotient and a remainder, or fails with `DivisionByZero` |
| Find common divisors | `gcd`, `extended_gcd` |
| Factor | `is_irreducible`, and `factors`, which fails with `ZeroHasNoFactors` for zero |
| Make a `Field` | `Field(modulus)`, which fails with `NotIrreducible` |
| Calculate in one | `reduce`, `multiply`, `square`, `power`, and `inverse` and `divide`, which fail with `DivisionByZero` |
| Make a `BitString` | `from_text`, `from_poly` |
| Read one | `size`, `bit`, `first_bits`, `poly`, `==`, `"{bits}"` |
| Run a register | `run`, which fails with `ZeroIsNoRegister` or `WrongStartSize` |
| Find its period | `period`, which fails with `ZeroHasNoPeriod`, and `is_primitive`. Both take optional `primes`, and can fail with `UncoveredDegree` |
| Find a modulus | `find_irreducible` and `find_primitive`, which fail with `NoModulusOfDegreeZero`. The second takes optional `primes`, and can fail with `UncoveredDegree` |
| Recover a register | `recover` |

A field's elements are plain polynomials, so `plus` adds them. A field folds by shifts if few bits
of its modulus are set, and uses Barrett's reduction where that makes products quicker, as it does
for x^128 + x^127 + x^126 + x^121 + 1. The choice is the same on every processor. `reduction()` says
which, and `Field(modulus, :fold)` or `Field(modulus, :barrett)` chooses for it. For a sparse
modulus, `reduce` is about five times as quick by folding if its input is far longer than a product.

## Shift registers
A polynomial of degree n is a register. It starts with n bits, which are its first outputs. After
those, bit k + n is the exclusive-or of the bits k + i, for each of its lower terms x^i. Periods and
skips are `big.Nat`s, so they can be of any size.

```stet
import big { Nat }
import bits/carryless { BitString, Poly }

fn main() {
  register = Poly.find_primitive(4)
  Console.print("{register} repeats after {register.period()}")  // x^4 + x + 1 repeats after 15

  start = BitString.from_text("1000") else panic("not bits")
  Console.print("{register.run(start, 20)}")  // 10001001101011110001

  capture = register.run(start, 8, skip: Nat.from_u64(2).pow(100))
  Console.print("{capture}")  // 00010011

  found = Poly.recover(capture)
  Console.print("{found.poly}, {found.is_unique}")  // x^4 + x + 1, true
}
```

- A `BitString` has an exact length, and its first bit is on the left. Its `poly` has those bits as
  coefficients, highest first. So `BitString.from_poly(Poly.from_bytes(bytes), 8 * bytes.size)` reads
  a capture from bytes, each from its top bit.
- `period` is the least e ≥ 1 for which the polynomial divides x^e + 1, once its factors of x are left
  out. It may be reducible, as many CRCs are.
- `is_primitive` says whether it's irreducible, isn't x, and has the period 2^n − 1. A field's
  modulus only has to be irreducible: 0x11b has the period 51, and 0x11d has 255.
- The searches give the modulus with the fewest terms, and among those the smallest as a number.
- `recover` gives the register of least degree that makes the bits, and the smallest as a number if
  there are several. `is_unique` is then false, which means that you need more bits. It's true once
  there are at least twice as many bits as the degree.

Periods depend on the primes in 2^n − 1. A degree n is **covered** if the package has those primes
built in, or if you give them all to the call. They're built in for these degrees:
- 1 to 128, 256, 512 and 1,024.
- 521, 607, 1,279, 2,203, 2,281, 3,217, 4,253, 4,423, 9,689, 9,941, 11,213 and 19,937, for which
  2^n − 1 is prime.

`period` works at any length if every irreducible factor's degree is covered. Otherwise it fails with
`UncoveredDegree`, which gives the smallest that isn't. `is_primitive` only fails like that for an
irreducible polynomial, and `find_primitive` for any degree that isn't covered. The other calls
work at every degree.

### Your own primes
`period`, `is_primitive` and `find_primitive` each take a list of primes as their last argument:

```stet
import big { Nat }
import bits/carryless { Poly }

fn main() {
  // The primes in 2^163 - 1.
  digits = "150287 704161 110211473 27669118297 36230454570129675721"
  primes = digits.words().map(word => Nat.parse_decimal(word) else panic("not a number"))

  register = Poly.find_primitive(163, primes)
  Console.print("{register}")  // x^163 + x^7 + x^6 + x^3 + 1
  Console.print("{register.period(primes).bit_length()}")  // 163
}
```

- An empty list is the same as none.
- Order and repeats don't matter, and a prime that divides 2^n − 1 several times is only needed once.
- Primes that a call has no use for are ignored, so one list can serve all of your degrees.
- A number that isn't prime is ignored too, since it could make a period too long. So if you still get
  `UncoveredDegree`, look for a prime that's missing or mistyped, or a factor that your table hasn't
  split. Tables often leave out the primes of 2^d − 1 where d divides n, and you need those too.
- Each call tests the numbers that it uses. The test is exact below 2^64 and for 2^n − 1 itself. For
  the rest it's Baillie and PSW's, which no composite is known to pass, but which isn't a proof.
- Testing a huge prime can take minutes. If your list couldn't cover a degree even were all its
  numbers prime, none of them is tested for that degree.

## Speed
In an optimized native build with AVX-512, a product in a field of up to 128 bits takes tens of
nanoseconds, and a product of million-bit polynomials takes about a millisecond. Factoring slows the
most with length: 10,000 bits take about 10 ms, and 200,000 bits can take minutes. Without AVX-512,
the answers are the same but can take several times as long. Wasm and JavaScript can be far slower.

These promises are for an optimized native build:
- Up to degree 576, a field's chosen method takes at most about a quarter longer for a product than
  the other one, except for a few fields on some processors.
- An irreducible polynomial of more than 65,536 bits takes at most about three times as long to
  factor as to test, and so does failing to give its period. Two kinds of polynomial are exceptions.
- A `period` that fails stops soon after the degree that it reports, unless what's left to factor has
  a degree of at most 65,536. That may be factored whole, which takes seconds.

[SPEED.md](SPEED.md) lists the exceptions, and gives the measured times and the memory that factoring
takes.

## The proofs and tests in detail
The proofs compare the code with arithmetic by hand, as src/algebra.stet defines it. Most of them
stop at a size, because the Fourier transform isn't proved, and src/proved_sizes.stet says how the
sizes follow from that. They say that a call's answer or failure is right. They don't rule out a
panic or a call that never ends, except where they say so.

| Proved | For |
|-|-|
| `plus`, the shifts, `low_bits`, `degree`, `bit`, `exponents` and `==` are right | Any length |
| `squared` is the carryless square | Any length |
| `times` is the carryless product | One factor of up to 960 bits and the other of any length, or two of up to 1,536 bits |
| `divided_by` gives the true quotient and remainder | A divisor of up to 1,920 bits and any dividend, or a quotient of up to 960 bits |
| `gcd` divides both inputs, and nothing larger does. `extended_gcd` gives the same, and cofactors that make it | Two inputs of up to 1,920 bits |
| `from_factors` is the product of the factors' powers | A product of up to 1,920 bits that isn't zero |
| A field's `reduce` and `square` give the true remainder | A folded modulus of any degree, or any modulus of up to degree 960 |
| So does its `multiply` | The same moduli, and the sizes at which `times` is proved |
| So does its `power` | Up to degree 960 |
| Both reduction methods give identical remainders, squares, powers, inverses and products of elements (proved.stet) | Up to degree 960 |
| A field's result has a lower degree than its modulus. For `inverse`, that's checked on every call | Any degree |
| `run` gives the bits that stepping does, after any skip | Up to degree 960 |

These are proved at any size too:
- A field can be built on exactly the moduli that `is_irreducible` accepts.
- `divided_by` fails exactly for a zero divisor, and `factors` exactly for zero.
- `inverse` fails exactly for an element that reduces to zero. A field's `divide` multiplies by the
  inverse.
- `run` fails exactly for zero or a start of the wrong length, and otherwise gives as many bits as
  it's asked for.
- `period` fails with `ZeroHasNoPeriod` exactly for zero, and `find_irreducible` fails exactly at
  degree 0.
- `is_primitive` never accepts x, or a polynomial that `is_irreducible` refuses.
- `is_primitive` fails only if `is_irreducible` accepts the polynomial and its degree's primes aren't
  built in. With no list of primes, it always fails then.
- `times` always ends. `plus`, `squared`, `exponents`, `from_hex` and `from_bytes` never panic,
  unless memory runs out.

**Checked on every call,** so that a mismatch would panic. The checks use the package's own
multiplication, so past these sizes they're only tested.

| Checked | The check is proved for |
|-|-|
| The factors multiply back to the input bit for bit | Factors whose product has up to 1,920 bits |
| An element times its inverse is one | A field of up to degree 960 |
| A recovered register makes the bits again, and no shorter one does | A register of degree less than 960, or fewer than 1,536 bits |

**Only tested:** everything else, which includes:
- Products, quotients, common divisors, fields and runs past the sizes above.
- That `is_irreducible` is right, and so that a field's modulus really is irreducible.
- That each factor is irreducible and is listed once, in order.
- That the searches for factors, inverses and registers find answers that pass their checks.
- That a recovered register is the smallest of its degree, and whether it's the only one.
- That periods are exact, and that `is_primitive` accepts the primitive polynomials and no others.
- When `period` and `find_primitive` fail with `UncoveredDegree`, and which degree that error gives.
- Which degrees have built-in primes, and that those (src/mersenne.stet) are prime and complete.
- Which degrees your own primes cover, and that their order and repeats change no answer.
- That a number in your list that isn't prime is ignored. The step that picks from your list is
  proved to keep only numbers that pass the test for primes. It isn't proved that the test is right,
  or that the calls use only what was picked.
- The moduli that `find_irreducible` and `find_primitive` give.
- Which reduction method a field gets, even if it's asked for one.
- `from_exponents`, `weight`, and the values that are read from text or bytes or written to them.
- That the other calls end, and don't panic. `stet add` reports 11 calls of `panic`, of which 4 are
  the checks above and only a bug could reach the rest, and 101 unproved guards, which are mostly in
  factoring, long gcds and the transform. It also reports 26 loops, of which claims prove that 6
  end. The other 20 are in Barrett's division, Euclid's algorithm, factoring, the test for
  irreducibility, periods, checking your primes and the search for a modulus.

The tests in tests/ use the arithmetic in tests/plain.tests and published values. Scripts check long
inputs and times in optimized builds, and [test/README.md](test/README.md) says what each one covers.
