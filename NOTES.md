# Notes

## Open questions
None.

## Rules that must always hold
1. The factors that I'm given multiply back to my input, bit for bit, and none of them can be split.
2. I can build a field on every irreducible modulus, and on no other.
3. In a field, every nonzero element times its inverse gives one.
4. Both reduction methods give me identical answers, with or without AVX-512.
5. Products, squares, quotients and remainders are what I'd get by hand, at any length.
6. A greatest common divisor divides both of my inputs, and nothing larger does.
7. A period that I'm given is exact, never a multiple or a guess, and only a primitive polynomial is
   called primitive.
8. A recovered register makes my bits again, bit for bit, and no shorter one does.
9. Skipping gives the same bits as stepping.

## Other rules
- Zero and one aren't irreducible. One has no factors. x and x + 1 each give a field of two elements.
- Each factor is listed once with its multiplicity, in the order of the factors' bits read as numbers.
- The greatest common divisor of p and zero is p, even if p is zero.
- A field takes an argument of any length as its remainder, so a multiple of the modulus has no inverse.
- In a field, anything to the power 0 is one, including zero.
- An exponent that's given twice to `from_exponents` cancels out.
- Words come lowest first. Bytes and hexadecimal digits come highest first, and leading zeros aren't kept.
- `from_hex` takes digits in either case after one optional prefix, `0x` or `0X`, and returns none
  for anything else, even a space.
- Products go through small window tables, and long ones through a transform that does. None uses
  the processor's carryless multiplication or a table of logarithms.
- Up to degree 576, a field that's built with no method named takes at most about a quarter longer
  for a product than the quicker method does, and than it did at commit 362c688. That holds with and
  without AVX-512, except for the fields whose times README.md gives.
- A register of degree n starts with exactly n bits, which are its first outputs. After those, bit
  k + n is the exclusive-or of the bits k + i, for each of its lower terms x^i. One gives zeros.
  Zero fails as zero, whatever it's started with.
- A string of bits has an exact length. As text it has only the digits 0 and 1, and may be empty.
- The period is the least e >= 1 for which the polynomial, without its factors of x, divides
  x^e + 1. Zero has none.
- A polynomial of degree n is primitive if it's irreducible, isn't x, and has period 2^n - 1.
- The covered degrees are 1 to 128, 256, 512, 1,024, and each n up to 19,937 for which 2^n - 1 is
  prime. A period fails with the smallest degree of a factor that isn't covered. The test for
  primitivity fails like that only for an irreducible polynomial, and the search for a primitive
  one for any such degree.
- A search gives the modulus with the fewest terms, and then the smallest as a number. At degree 0,
  both searches fail because no modulus has that degree, and not because it isn't covered.
- Recovery gives the smallest polynomial of the least degree that makes the bits, and says whether
  it's the only one of that degree. No bits, or only zeros, give one, which is the only one.
- A skip of 2^128 is practical, and recovery from a million bits takes seconds at most.
