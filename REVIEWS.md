# Reviews

## 2027-01-07, of commit a234b9a
I found no wrong answer and no panic, and one call that takes minutes where seconds would do. Times
are from an optimized build with AVX-512.

### Bugs
**1. `period` takes over 11 minutes to fail on a register recovered from a long capture.** Recovering a
register and asking for its period is what the ticket's author does, and a capture that no short
register makes gives a long one.

```stet
var rng = random.new(1)
noise = Poly.from_words(List.filled_by(31_250, _ => rng.next()))
capture = BitString.from_poly(noise, 2_000_000) else panic("too many bits")
Poly.recover(capture).poly.period()
```

- The right answer is `UncoveredDegree { degree: 155 }`, in seconds. The register's smallest factors
  have the degrees 1, 3, 4, 20, 34, 118 and 155, and no longer one can change that answer. A caller's
  plain loop of `squared`, `divided_by` and `gcd` found those degrees in 3.2 s.
- The package gave that answer after 692 s. With a million bits (15,625 words), it gave the degree
  406 after 100 s, and the loop took 3.1 s.
- README.md warns that `period` takes as long as factoring, even when it fails, but the longest time
  that it gives for factoring is 31 s.

### For the owner to decide
README.md or NOTES.md names each of these gaps. None gave a wrong answer.
- **Should a call test a huge prime when its list can't cover the degree anyway?** 2^63703 − 1 is
  42808417 times a prime. Given only that prime, `find_primitive(63_703, primes)` takes 150 s to
  fail. And 2^110503 − 1, kept in a list for other work, makes the search at degree 221,006 take 23 s
  to fail, where it fails at once with no list.
- **Should a caller be able to have a prime tested just once, or vouch for it?** For
  x^756839 + x^215747 + 1, `is_irreducible` takes 7 s. Given the published prime 2^756839 − 1,
  `is_primitive` hadn't answered when I stopped it after 15 minutes. At degree 132,049, the two take
  0.2 s and 33 s.
- **Should a long irreducible polynomial be quicker to factor?** With no list, `period` of
  x^756839 + x^215747 + 1 takes 188 s to fail, and `is_primitive` fails the same way in 7 s. `factors`
  of x^354294 + x^177147 + 1 takes 38 s, and `is_irreducible` takes 1.2 s.
- **Should the package's own primes fill the gaps in a list?** A table that gives only the primes
  that are new at 2^160 − 1 lists 414721 and 44479210368001. With those, xorwow's `period` fails with
  `UncoveredDegree`, though the package has the other ten. The error doesn't say what's missing.

### What I tried
A caller that isn't committed compared the package with separate arithmetic in Python and C. All but
the last line ran both with and without AVX-512.
- 1.1 million products, divisions, gcds and conversions, with operands of up to 9 million bits. They
  had sizes at the edges of words and transforms, long runs, repeating patterns and chosen quotients.
- 68,000 factorings, and 120,000 cases of field arithmetic by both methods, up to about degree 5,000.
- Periods built from known answers at 307 degrees up to 1,024, with lists that were shuffled, had
  repeats, composites, 0 and 1, or lacked a prime. Every period up to degree 12, by stepping.
- Both searches at 214 degrees, against trying each candidate in order. The package's table of primes.
- Recovery from every capture of up to 12 bits, against trying every register, and from 7,500 longer
  ones. 5,000 runs with skips.
- Runs of 100 million bits, patterned captures of 10 million, x^n + 1 up to degree 4 million, a list
  of 200,000 primes, README.md's examples in a project that adds the package, and the demo.

### What the claims permit
In a scratch copy, I made `period` trust an unchecked list and refuse the covered degree 77, and made
`is_primitive` refuse everything above degree 1. `stet prove` still passed, so only tests guard those.

## 2027-01-07, a second review, of commit 0ab2d44
I looked where the review above didn't, and found no new bug: no wrong answer and no panic. The code
hasn't changed, so its bug 1 is still open. Times are from optimized builds, with up to three
running at once on four cores.

### For the owner to decide
- **Should factoring past 65,536 bits be quicker, above all without AVX-512?** README.md names this
  gap, but its longest time is 31 s. Below, p′ is p with its bits reversed, and then x + 1 put for x.
  Four other random inputs of 200,000 bits took 53 to 98 s with AVX-512.

  | `factors` of | With AVX-512 | Without |
  |-|-:|-:|
  | p·p′ of degree 65,536, for p = x^32768 + x^71 + x^4 + x + 1 | 3 s | 6 s |
  | p·p′ of degree 65,538, for p = x^32769 + x^9296 + 1 | 12 s | 92 s |
  | x^200000 plus the bits of Python's `random.Random(2).getrandbits(200000)` | 80 s | 560 s |

- **Is the package meant to be built as JavaScript?** It builds with `stet build --js`, and its answers
  are right. But `recover` from a million random bits takes 279 s in Node, where NOTES.md says
  "seconds at most". It takes 1.2 s as Wasm, and 0.03 s natively. I don't count this as a bug, since
  nothing promises JavaScript, but README.md doesn't warn of it either.
- **Should `is_irreducible` notice a long square?** It takes 63 s to refuse x^1513678 + x^431494 + 1,
  whose exponents are all even. README.md gives no time for it at such a degree.

### What I tried
Callers that aren't committed used the package through `stet add`. I checked their answers against
separate arithmetic in Python and C, or built the input from a known answer.
- Other builds: 7,600 calls gave the same answers with and without AVX-512, with `--dev` and as Wasm.
  So did the first 6,100 as JavaScript, where I stopped it. All five builds passed 11 calls from
  the ticket's cases.
- Longer input, with and without AVX-512: 239 products of known factors of up to 119,622 bits, at the
  edges of Berlekamp's panels and its limit, and with hundreds of factors of one degree. 34 fields of
  degree 8,192 to 354,294, by both methods unless they were dense. Skips in 48 registers of up to
  degree 4,193,281.
- More than 2^32 bits: shifts, text, bytes, division, `reduce`, `gcd`, `factors`, `period`, `run` and
  `recover`. Also counts of 2^56, and adding a polynomial to itself in place.
- Given primes at 10 degrees from 1,063 to 7,673, with two of them hidden in a product or one left
  out. Recovering the Mersenne Twister from Python's own output, and then its period and a skip.
- The rule that a field's chosen method takes at most about a quarter longer, on 2,964 fields, against
  both methods and commit 362c688. Timed again, the worst that README.md doesn't list took about
  1.3 times as long. Single runs were higher, but which fields they were changed from run to run.
- Fields made as constants at build time, one field shared by 64 tasks, and calls from 24 Python
  threads with small stacks.
