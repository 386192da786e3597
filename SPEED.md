# Speed
This page has the measured times behind [README.md](README.md#speed), and the exceptions to its
promises.

**Every time and every promise of speed, here and in README.md and NOTES.md, is for an optimized
native build.** Other builds give the same answers, but can be far slower. `recover` from a million
bits takes about a second as Wasm, and five minutes or more as JavaScript. Times also vary by two or
three times between processors that have AVX-512.

## Methods and typical times
Every product goes through small window tables, in vectors, and the package runs on one thread.

| Job | Method |
|-|-|
| Long products | An additive Fourier transform, and Karatsuba's method past four million bits |
| Division | Barrett's method, or eight lanes of tables for a divisor of up to degree 64 |
| Common divisors and inverses | Lehmer's method, and the half-GCD method past 8,000 bits |
| Factoring | A search by degrees for short factors, and then Berlekamp's method |
| Fields of up to 576 bits | In registers, by either method |

These times are for random input on a Xeon with AVX-512, and come from bench/main.stet.

| Bits | `times` | `squared` | `divided_by`, of twice the bits | `gcd` | `factors` |
|-:|-:|-:|-:|-:|-:|
| 64 | 12 ns | 12 ns | 0.3 µs | 90 ns | 0.7 µs |
| 1,000 | 0.32 µs | 25 ns | 1.9 µs | 4.2 µs | 0.11 ms |
| 10,000 | 5.6 µs | 90 ns | 17 µs | 0.1 ms | 10 ms |
| 1,000,000 | 0.7 ms | 13 µs | 2.3 ms | 32 ms | |

| Field | `multiply`, folding | `multiply`, Barrett | `inverse` |
|-|-:|-:|-:|
| GF(2^8) | 13 ns | 19 ns | 34 ns |
| GF(2^64) | 15 ns | 19 ns | 0.14 µs |
| GF(2^128) | 32 ns | 39 ns | 0.52 µs |
| GF(2^571) | 110 ns | 180 ns | 2.3 µs |

bench/mixed/main.stet is a designer's mixed run, which takes about 1.2 s and 4 MB.

**The code is tuned for AVX-512.** With only AVX2, the answers are the same, but the mixed run takes
about 4.5 s.

## Products in fields
bench/chain/main.stet times one step of a chain, in which a running value is multiplied by a fixed
element and then has x added. With no method named, that takes:

| Modulus | Method | With AVX-512 | Without |
|-|-|-:|-:|
| 0x187, 0x1100b or 0x100400007 | Folding | 31 ns | 33 ns |
| x^64 + x^63 + x^61 + x^60 + 1 | Barrett | 37 ns | 48 ns |
| x^128 + x^127 + x^126 + x^121 + 1 | Barrett | 57 ns | 105 ns |
| x^233 + x^74 + 1 | Folding | 68 ns | 130 ns |
| A dense one of degree 256 | Barrett | 93 ns | 230 ns |
| x^283 + x^12 + x^7 + x^5 + 1 | Folding | 81 ns | 170 ns |
| x^409 + x^87 + 1 | Folding | 115 ns | 280 ns |
| x^571 + x^10 + x^5 + x^2 + 1 | Folding | 130 ns | 380 ns |

Up to degree 576, the chosen method takes at most about a quarter longer than the other one, and
than the package did before it was tuned (commit 362c688). These fields can miss that without
AVX-512:

| Fields | Without AVX-512 | Against |
|-|-:|-|
| Degree 513 to 576, with Barrett's method. None is a trinomial or a pentanomial | 1,250 ns | 950 ns before, if it's dense. With nine or more terms, some near the top, as little as 640 ns before and 560 ns by folding |
| Degree 385 to 512, with just too many terms to be folded | 460 to 520 ns | As little as 350 ns by folding. On an AMD EPYC, up to about 450 ns against 190 |
| Degree 385 to 448, with three or five terms | 280 ns and up | Usually a tenth to a third longer than before |

### On an AMD EPYC
Without AVX-512, about one copy of a program's file in twelve is up to five times slower for some
fields of degree 257 to 576, apparently by which pages of memory it lands in. A new copy of the same
file usually isn't. With AVX-512, it's about one copy in 240.

Two more cases have been measured to miss the quarter there:
- With AVX-512, x^64 + x^63 + x^61 + x^60 + 1 takes a third to a half longer by its chosen method,
  Barrett's, than by folding. The ratio depends on the loop that calls it.
- Without AVX-512, Barrett's method at degree 321 to 384 takes about 180 ns in some programs and
  280 ns in others, by where its code lies. Folding seven terms there can take 150 ns.

## Long factoring
Factoring slows the most with length. Up to degree 65,536 it takes about n^2 / 32 bytes for degree n,
which is 114 MB for 60,000 bits. Past that it needs little memory, but is far slower until enough
short factors have come out. So the time depends on the factors, and it grows about fourfold when
the length doubles. These ranges cover several inputs and machines, and aren't limits:

| `factors` of | With AVX-512 | Without |
|-|-:|-:|
| Two irreducible factors of equal degree, 65,536 in all | About 3 s | 5 to 6 s |
| The same, of degree 65,538 | About 12 s | 75 to 95 s |
| 100,000 random bits | 4 to 15 s | 40 to 60 s on the quickest machine, and perhaps twice that on others |
| 200,000 random bits | 15 to 100 s | 2 to 10 minutes |

An irreducible polynomial of more than 65,536 bits takes at most about three times as long to factor
as to test, and so does failing to give its period. There are two exceptions, where the times of single
steps suggest a ratio of up to ten. One is a degree of exactly 65,536, with about 9 to 100 terms. The
other is about 20 to 300 terms without AVX-512, if any is in the upper half. Making those quicker
would slow reducible ones.

## Registers and refusals
A `period` that succeeds takes at least as long as factoring. One that fails stops soon after the
degree that it reports, unless what's left to factor has a degree of at most 65,536. That may be
factored whole, in the seconds given above. These times are with AVX-512:

| Call | Time |
|-|-:|
| `run` of x^19937 + x^881 + 1, for a million bits after a skip of 2^128 | 3 ms |
| Its `is_primitive`, and its `period` | 26 ms, 0.14 s |
| `recover` from a million random bits, ten million and a hundred million | 36 ms, 0.9 s, 20 s |
| `period` of a register of degree a million, which fails with the degree 158 | Under 1 s |
| `is_irreducible`, `is_primitive` or `Field`, refusing two million bits with a repeated factor | Under 1 s |
| `is_irreducible` and `factors` of x^354294 + x^177147 + 1 | 1 to 3 s each |
| `find_primitive`, at any degree that needs no list | Up to 0.7 s |
| `is_primitive` at degree 2,048, given its 20 primes | 14 ms |
| `is_primitive` at degree 23,209, 44,497 and 110,503, given the prime 2^n − 1 | 0.5 s, 2.5 s, 27 s |
| `find_primitive` at degree 14,561, given a prime of 4,365 digits | 3 s |
| `find_irreducible` at degree 1,000, 10,000 and 32,768 | 5 ms, 0.6 s, 31 s |
