# carryless
A Stet package for bit polynomials, in which addition is exclusive-or and nothing carries. It
multiplies, divides and factors them at any length, and builds the binary fields GF(2^n). Only
memory and time limit the length, and running out of memory stops the program.

Add it to your project with `stet add PATH/TO/carryless bits/carryless`, and then:

```stet
import bits/carryless { Field, Poly }

fn main() {
  // Bit i is the coefficient of x^i.
  Console.print("{Poly.from_word(0b111).times(Poly.from_word(0b11))}")  // x^3 + 1

  for factor in Poly.from_exponents([6, 0]).factors() {
    Console.print("({factor.poly})^{factor.multiplicity}")  // (x + 1)^2, then (x^2 + x + 1)^2
  }

  aes = Field(Poly.from_word(0x11b))  // This fails unless the modulus is irreducible.
  Console.print(aes.inverse(Poly.from_word(0x53)).hex())  // ca
}
```

demo/main.stet is a longer program, which finds a code's generators and a shift register's taps,
and repairs a lost block. Build it with `stet build demo/main.stet -o tmp/demo`, and run `tmp/demo`.

## Calls
| To | Call |
|-|-|
| Make a `Poly` | `zero`, `one`, `x`, `from_word`, `from_words`, `from_exponents`, `from_hex`, `from_bytes`, `from_factors` |
| Read one | `degree` (-1 for zero), `weight`, `bit`, `is_zero`, `is_one`, `low_word`, `words`, `exponents`, `hex`, `bytes`, `==`, `"{poly}"` |
| Add and shift | `plus`, `add_shifted`, `shifted_up`, `shifted_down`, `low_bits` |
| Multiply | `times`, `squared` |
| Divide | `divided_by` gives a quotient and a remainder, or fails with `DivisionByZero` |
| Find common divisors | `gcd`, `extended_gcd` |
| Factor | `is_irreducible`, and `factors`, which fails with `ZeroHasNoFactors` for zero |
| Make a `Field` | `Field(modulus)`, which fails with `NotIrreducible` |
| Calculate in one | `reduce`, `multiply`, `square`, `power`, and `inverse` and `divide`, which fail with `DivisionByZero` |

A field's elements are plain polynomials, so `plus` adds them. A field folds by shifts if few bits
of its modulus are set, and uses Barrett's reduction where that makes products quicker, as it does
for x^128 + x^127 + x^126 + x^121 + 1. The choice is the same on every processor. `reduction()` says
which, and `Field(modulus, :fold)` or `Field(modulus, :barrett)` chooses for it. For a sparse
modulus, `reduce` is about five times as quick by folding if its input is far longer than a product.

An irreducible modulus needn't be primitive, so it may not give a shift register its longest
period. Time depends on the values, so don't use this package on secrets.

## Speed
Every product goes through small window tables, in vectors, and the package runs on one thread.

| Job | Method |
|-|-|
| Long products | An additive Fourier transform, and Karatsuba's method past four million bits |
| Division | Barrett's method, or eight lanes of tables for a divisor of up to degree 64 |
| Common divisors and inverses | Lehmer's method, and the half-GCD method past 8,000 bits |
| Factoring | A search by degrees for short factors, and then Berlekamp's method |
| Fields of up to 576 bits | In registers, by either method |

These times are for random input on a Xeon with AVX-512, and come from bench/main.stet.

| Bits | `times` | `squared` | `divided_by`, of twice the bits | `gcd` | `factors` |
|-:|-:|-:|-:|-:|-:|
| 64 | 12 ns | 12 ns | 0.3 µs | 90 ns | 0.7 µs |
| 1,000 | 0.32 µs | 25 ns | 1.9 µs | 4.2 µs | 0.11 ms |
| 10,000 | 5.6 µs | 90 ns | 17 µs | 0.1 ms | 10 ms |
| 1,000,000 | 0.7 ms | 13 µs | 2.3 ms | 32 ms | |

| Field | `multiply`, folding | `multiply`, Barrett | `inverse` |
|-|-:|-:|-:|
| GF(2^8) | 13 ns | 19 ns | 34 ns |
| GF(2^64) | 15 ns | 19 ns | 0.14 µs |
| GF(2^128) | 32 ns | 39 ns | 0.52 µs |
| GF(2^571) | 110 ns | 180 ns | 2.3 µs |

bench/mixed/main.stet is a designer's mixed run, which takes about 1.2 s and 4 MB.

**The code is tuned for AVX-512.** With only AVX2, the answers are the same, but the mixed run takes
about 4.5 s. bench/chain/main.stet times one step of a chain, in which a running value is multiplied
by a fixed element and then has x added. With no method named, that takes:

| Modulus | Method | With AVX-512 | Without |
|-|-|-:|-:|
| 0x187, 0x1100b or 0x100400007 | Folding | 31 ns | 33 ns |
| x^64 + x^63 + x^61 + x^60 + 1 | Barrett | 37 ns | 48 ns |
| x^128 + x^127 + x^126 + x^121 + 1 | Barrett | 57 ns | 105 ns |
| x^233 + x^74 + 1 | Folding | 68 ns | 130 ns |
| A dense one of degree 256 | Barrett | 93 ns | 230 ns |
| x^283 + x^12 + x^7 + x^5 + 1 | Folding | 81 ns | 170 ns |
| x^409 + x^87 + 1 | Folding | 115 ns | 280 ns |
| x^571 + x^10 + x^5 + x^2 + 1 | Folding | 130 ns | 380 ns |

Up to degree 576, the chosen method takes at most about a quarter longer than the other one, and
than the package did before it was tuned (commit 362c688). These fields can miss that without
AVX-512:

| Fields | Without AVX-512 | Against |
|-|-:|-|
| Degree 513 to 576, with Barrett's method. None is a trinomial or a pentanomial | 1,250 ns | 950 ns before, if it's dense. With nine or more terms, some near the top, as little as 640 ns before and 560 ns by folding |
| Degree 385 to 512, with just too many terms to be folded | 460 to 520 ns | As little as 350 ns by folding |
| Degree 385 to 448, with three or five terms | 280 ns and up | Usually a tenth to a third longer than before |

Factoring slows the most with length, and takes about n^2 / 32 bytes for degree n. 60,000 random bits
take 3 s and 114 MB. Past 65,536 bits it needs little memory, but is far slower until enough short
factors have come out: 100,000 random bits took 15 s, and 200,000 took 31 s.

## What's proved, checked and tested
The proofs compare the code with arithmetic by hand, as src/algebra.stet defines it. Each is about
the calls that return, unless it says otherwise. **Most of them stop at a size,** because the
Fourier transform isn't proved.

| Proved | For |
|-|-|
| `plus`, the shifts, `low_bits`, `degree`, `bit`, `exponents` and `==` are right | Any length |
| `squared` is the carryless square | Any length |
| `times` is the carryless product | One factor of up to 960 bits and the other of any length, or two of up to 1,536 bits |
| `divided_by` gives the true quotient and remainder | A divisor of up to 1,920 bits and any dividend, or a quotient of up to 960 bits |
| `gcd` divides both inputs, and nothing larger does. `extended_gcd` gives the same, and cofactors that make it | Two inputs of up to 1,920 bits |
| `from_factors` is the product of the factors' powers | A product of up to 1,920 bits that isn't zero |
| A field's `reduce` and `square` give the true remainder | A folded modulus of any degree, or any modulus of up to degree 960 |
| So does its `multiply` | The same moduli, and the sizes at which `times` is proved |
| So does its `power` | Up to degree 960 |
| Both reduction methods give identical remainders, squares, powers, inverses and products of elements (proved.stet) | Up to degree 960 |
| A field's result has a lower degree than its modulus. For `inverse`, that's checked on every call | Any degree |

These are proved at any size too:
- A field can be built on exactly the moduli that `is_irreducible` accepts. That `is_irreducible`
  gives the right answer is only tested.
- `divided_by` fails only for a zero divisor, `factors` only for zero, and `inverse` only for an
  element that reduces to zero, and each always does then. A field's `divide` multiplies by the
  inverse.
- `times` always ends. `plus`, `squared`, `exponents`, `from_hex` and `from_bytes` never panic,
  unless memory runs out.

**Checked on every call,** so that a mismatch would panic:
- The factors multiply back to the input bit for bit.
- An element times its inverse is one.

These checks use the package's own multiplication. That's proved to be the true one if the factors'
product has up to 1,920 bits, or the field has up to degree 960, and is otherwise only tested.

**Only tested:** everything else, which includes:
- Products, quotients, common divisors and fields past the sizes above.
- `is_irreducible`, and that each factor is irreducible and is listed once, in order.
- That the searches for factors and inverses find answers that pass their checks.
- Which reduction method a field gets, even if it's asked for one.
- `from_exponents`, `weight`, and the values that are read from text or bytes or written to them.
- That the other calls end, and don't panic. `stet add` reports 2 calls of `panic`, which are the
  checks above, and 84 unproved guards, which are mostly in factoring, long gcds and the transform.
  It also reports 16 loops, of which claims prove that 6 end. The other 10 are in Barrett's
  division, Euclid's algorithm and factoring.

The tests compare the package with arithmetic done a bit at a time (tests/plain.tests) and with
published values. The scripts in test/ release a program that adds the package, and run optimized
builds with and without AVX-512, which check:
- Products, quotients and common divisors of millions of bits.
- `is_irreducible` and `factors`, by a sieve up to degree 20 and by a separate Rabin's test above
  that, and on published factors of more than 65,536 bits in all.
- Fields of every degree from 2 to 640, and standard ones such as x^233 + x^74 + 1, on elements
  such as 1, x and all ones as well as random ones.

test/costs.sh checks that long runs of zeros or ones don't slow the arithmetic down, that the chosen
reduction is never much slower than Barrett's outside of registers, and that a short answer doesn't
keep a long input's memory. test/field_costs.sh times products up to degree 576, with and without
AVX-512, against both methods and against the code for longer fields. Its limits are looser than a
quarter, to leave room for other processors, and it doesn't time the package as it was before.
