# Reviews

## 2027-01-07, of commit a234b9a
I found no wrong answer and no panic, and one call that takes minutes where seconds would do. Times
are from an optimized build with AVX-512.

### Bugs
**1. `period` takes over 11 minutes to fail on a register recovered from a long capture.** Recovering a
register and asking for its period is what the ticket's author does, and a capture that no short
register makes gives a long one.

```stet
var rng = random.new(1)
noise = Poly.from_words(List.filled_by(31_250, _ => rng.next()))
capture = BitString.from_poly(noise, 2_000_000) else panic("too many bits")
Poly.recover(capture).poly.period()
```

- The right answer is `UncoveredDegree { degree: 155 }`, in seconds. The register's smallest factors
  have the degrees 1, 3, 4, 20, 34, 118 and 155, and no longer one can change that answer. A caller's
  plain loop of `squared`, `divided_by` and `gcd` found those degrees in 3.2 s.
- The package gave that answer after 692 s. With a million bits (15,625 words), it gave the degree
  406 after 100 s, and the loop took 3.1 s.
- README.md warns that `period` takes as long as factoring, even when it fails, but the longest time
  that it gives for factoring is 31 s.

### For the owner to decide
README.md or NOTES.md names each of these gaps. None gave a wrong answer.
- **Should a call test a huge prime when its list can't cover the degree anyway?** 2^63703 − 1 is
  42808417 times a prime. Given only that prime, `find_primitive(63_703, primes)` takes 150 s to
  fail. And 2^110503 − 1, kept in a list for other work, makes the search at degree 221,006 take 23 s
  to fail, where it fails at once with no list.
- **Should a caller be able to have a prime tested just once, or vouch for it?** For
  x^756839 + x^215747 + 1, `is_irreducible` takes 7 s. Given the published prime 2^756839 − 1,
  `is_primitive` hadn't answered when I stopped it after 15 minutes. At degree 132,049, the two take
  0.2 s and 33 s.
- **Should a long irreducible polynomial be quicker to factor?** With no list, `period` of
  x^756839 + x^215747 + 1 takes 188 s to fail, and `is_primitive` fails the same way in 7 s. `factors`
  of x^354294 + x^177147 + 1 takes 38 s, and `is_irreducible` takes 1.2 s.
- **Should the package's own primes fill the gaps in a list?** A table that gives only the primes
  that are new at 2^160 − 1 lists 414721 and 44479210368001. With those, xorwow's `period` fails with
  `UncoveredDegree`, though the package has the other ten. The error doesn't say what's missing.

### What I tried
A caller that isn't committed compared the package with separate arithmetic in Python and C. All but
the last line ran both with and without AVX-512.
- 1.1 million products, divisions, gcds and conversions, with operands of up to 9 million bits. They
  had sizes at the edges of words and transforms, long runs, repeating patterns and chosen quotients.
- 68,000 factorings, and 120,000 cases of field arithmetic by both methods, up to about degree 5,000.
- Periods built from known answers at 307 degrees up to 1,024, with lists that were shuffled, had
  repeats, composites, 0 and 1, or lacked a prime. Every period up to degree 12, by stepping.
- Both searches at 214 degrees, against trying each candidate in order. The package's table of primes.
- Recovery from every capture of up to 12 bits, against trying every register, and from 7,500 longer
  ones. 5,000 runs with skips.
- Runs of 100 million bits, patterned captures of 10 million, x^n + 1 up to degree 4 million, a list
  of 200,000 primes, README.md's examples in a project that adds the package, and the demo.

### What the claims permit
In a scratch copy, I made `period` trust an unchecked list and refuse the covered degree 77, and made
`is_primitive` refuse everything above degree 1. `stet prove` still passed, so only tests guard those.
