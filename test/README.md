# The scripts
`stet test --scripts` runs these, and each can be run by itself from the project's top. All but
caller.sh make an optimized build of the program in tests/large/ that they're named after, and run
it. The steps that they share are in common.sh. The two programs that check answers have a script
for each build, so that each script takes under a minute.

## Answers
caller.sh releases a program that adds the package.

answers.sh and answers_without_avx512.sh check:
- Products, quotients and common divisors of millions of bits.
- `is_irreducible` and `factors`, by a sieve up to degree 20 and by a separate Rabin's test above
  that.
- Fields of every degree from 2 to 640, and standard ones such as x^233 + x^74 + 1, on elements
  such as 1, x and all ones as well as random ones.
- Runs at every degree up to 639, periods at every degree that needs no list, and recovery against
  Berlekamp and Massey's method up to 30,000 bits, and from captures of a million.
- Periods from given primes of up to 21,701 bits, and the test for primes against a sieve up to two
  million.

long_factors.sh and long_factors_without_avx512.sh check `factors` on published factors of more than
65,536 bits in all.

## Times
Each time is compared with another on the same machine, through tests/large/timing.stet. A program
that's too slow exits with 1, and one that gets a wrong answer panics.

- arithmetic_costs.sh checks that long runs of zeros or ones don't slow the arithmetic down, that the
  chosen reduction is never much slower than Barrett's outside of registers, and that a short answer
  doesn't keep a long input's memory.
- prompt_refusals.sh times the refusal of repeated factors, periods that fail, and lists that can't
  cover a degree, against long common divisors.
- prompt_factoring.sh times the factoring of irreducible polynomials against their test. No script
  compares the time to factor reducible ones with that of an earlier version.
- field_costs.sh times products up to degree 576, with and without AVX-512, against both methods and
  against the code for longer fields. Its limits are looser than a quarter, to leave room for other
  processors, and it doesn't time the package as it was before.

### field_costs.sh on an AMD EPYC
On every other processor, one copy of each build has to meet every limit. An EPYC gets two
allowances, for the reasons in [SPEED.md](../SPEED.md#on-an-amd-epyc):
- It tries up to five copies of each build, and one of them has to meet every limit.
- Without AVX-512, a field of degree 385 to 512 that gets Barrett's method may take 275% of the time
  of folding, in place of 175%.

Two cases have little room there, and an edit can fail them without slowing the package. If one
fails, compare the machine code of `calculate_in` and `words_by_barrett` with the last commit's.
- Degree 64, with AVX-512, takes 133% against a limit of 140%. If the timing loop compiles to quicker
  code, it takes 144%.
- Degree 361, without AVX-512, takes about 120% or about 185% against a limit of 175%, by where the
  code lies. New copies don't change that.
