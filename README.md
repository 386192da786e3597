# carryless
A Stet package for bit polynomials, in which addition is exclusive-or and nothing carries. It
multiplies, divides and factors them at any length, and builds the binary fields GF(2^n).

Add it to your project with `stet add PATH/TO/carryless bits/carryless`, and then:

```stet
import bits/carryless { Field, Poly }

fn main() {
  // Bit i is the coefficient of x^i.
  Console.print("{Poly.from_word(0b111).times(Poly.from_word(0b11))}")  // x^3 + 1

  for factor in Poly.from_exponents([6, 0]).factors() {
    Console.print("({factor.poly})^{factor.multiplicity}")  // (x + 1)^2, then (x^2 + x + 1)^2
  }

  aes = Field(Poly.from_word(0x11b))  // This fails unless the modulus is irreducible.
  Console.print(aes.inverse(Poly.from_word(0x53)).hex())  // ca
}
```

demo/main.stet is a longer program, which finds a code's generators and a shift register's taps,
and repairs a lost block. Build it with `stet build demo/main.stet -o tmp/demo`, and run `tmp/demo`.

## Calls
| To | Call |
|-|-|
| Make a `Poly` | `zero`, `one`, `x`, `from_word`, `from_words`, `from_exponents`, `from_hex`, `from_bytes`, `from_factors` |
| Read one | `degree` (-1 for zero), `weight`, `bit`, `is_zero`, `is_one`, `low_word`, `words`, `exponents`, `hex`, `bytes`, `==`, `"{poly}"` |
| Add and shift | `plus`, `add_shifted`, `shifted_up`, `shifted_down`, `low_bits` |
| Multiply | `times`, `squared` |
| Divide | `divided_by` gives a quotient and a remainder, or fails with `DivisionByZero` |
| Find common divisors | `gcd`, `extended_gcd` |
| Factor | `is_irreducible`, and `factors`, which fails with `ZeroHasNoFactors` for zero |
| Make a `Field` | `Field(modulus)`, which fails with `NotIrreducible` |
| Calculate in one | `reduce`, `multiply`, `square`, `power`, and `inverse` and `divide`, which fail with `DivisionByZero` |

A field's elements are plain polynomials, so `plus` adds them. A field folds by shifts if few bits
of its modulus are set, as in any trinomial or pentanomial, and otherwise uses Barrett's reduction.
`reduction()` says which, and `Field(modulus, :fold)` or `Field(modulus, :barrett)` chooses for it.

An irreducible modulus needn't be primitive, so it may not give a shift register its longest
period. Time depends on the values, so don't use this package on secrets.

## Speed
Products use tables of four-bit windows, in vectors, and Karatsuba's method for long factors. These
times are for random input on one core of a Xeon with AVX-512, and come from bench/main.stet.

| Bits | `times` | `squared` | `divided_by`, of twice the bits | `gcd` | `factors` |
|-:|-:|-:|-:|-:|-:|
| 1,000 | 0.35 µs | 23 ns | 1.9 µs | 15 µs | 1 ms |
| 10,000 | 18 µs | 0.2 µs | 48 µs | 0.5 ms | 0.3 s |
| 1,000,000 | 21 ms | 21 µs | 53 ms | 0.3 s | |

| Field | `multiply`, folding | `multiply`, Barrett | `inverse` |
|-|-:|-:|-:|
| GF(2^64) | 31 ns | 46 ns | 1.2 µs |
| GF(2^128) | 110 ns | 200 ns | 2.6 µs |
| GF(2^571) | 290 ns | 530 ns | 13 µs |

Factoring slows the most with length: 60,000 random bits take about half a minute.

## What's proved, checked and tested
**Proved:**
- A field can be built on exactly the moduli that `is_irreducible` accepts. That `is_irreducible`
  gives the right answer is only tested.
- `divided_by` fails only for a zero divisor, `factors` only for zero, and `inverse` only for an
  element that reduces to zero, and each always does then. That they don't panic is only tested.
- The step that spreads half a word for squaring puts each bit in its place, and the step for square
  roots undoes it. The loops around them are only tested.

**Checked on every call,** with the package's own multiplication, so that a mismatch would panic:
- The factors multiply back to the input bit for bit.
- An element times its inverse is one.

**Only tested:** everything else. That includes that both reduction methods give identical answers,
that each factor is irreducible, and that products, quotients and common divisors are right. The
tests compare them with arithmetic done a bit at a time (tests/plain.tests) and with published
values, and test/large.sh checks polynomials of a million bits in an optimized build.
