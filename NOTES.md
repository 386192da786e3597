# Notes

## Rules that must always hold
1. The factors that I'm given multiply back to my input, bit for bit, and none of them can be split.
2. I can build a field on every irreducible modulus, and on no other.
3. In a field, every nonzero element times its inverse gives one.
4. Both reduction methods give me identical answers, with or without AVX-512.
5. Products, squares, quotients and remainders are what I'd get by hand, at any length.
6. A greatest common divisor divides both of my inputs, and nothing larger does.
7. A period that I'm given is exact. It's never a multiple or a guess, and never rests on a number
   from my list that hasn't passed the test for primes. Only a primitive polynomial is called
   primitive.
8. A recovered register makes my bits again, bit for bit, and no shorter one does.
9. Skipping gives the same bits as stepping.
10. The order of my list of primes, and repeats in it, never change an answer.

## Other rules
- Zero and one aren't irreducible. One has no factors. x and x + 1 each give a field of two elements.
- Each factor is listed once with its multiplicity, in the order of the factors' bits read as numbers.
- The greatest common divisor of p and zero is p, even if p is zero.
- A field takes an argument of any length as its remainder, so a multiple of the modulus has no inverse.
- In a field, anything to the power 0 is one, including zero.
- An exponent that's given twice to `from_exponents` cancels out.
- Words come lowest first. Bytes and hexadecimal digits come highest first, and leading zeros aren't kept.
- `from_hex` takes digits in either case after one optional prefix, `0x` or `0X`, and returns none
  for anything else, even a space.
- No product uses the processor's carryless multiplication or a table of logarithms.
- The polynomial one is a register that starts with no bits and gives zeros. Running zero fails
  with `ZeroIsNoRegister`, whatever it's started with.
- A string of bits as text has only the digits 0 and 1, and may be empty. `first_bits` gives all of
  a string that has fewer bits than it's asked for.
- One and the powers of x have the period 1.
- At degree 1, the irreducible search gives x and the primitive one gives x + 1. At degree 0, both
  fail with `NoModulusOfDegreeZero`, and not because that degree isn't covered.
- The built-in primes never fill a gap in my list. At a degree whose primes are built in, my list
  isn't looked at.
- A search at a degree that my list doesn't cover fails without building 2^n - 1, however large n is.
- From no bits, or only zeros, I recover one, as the only register of its degree. A recovered
  register may be divisible by x.
- A skip of 2^128 is practical, and recovery from a million bits takes seconds at most.
- `is_irreducible`, `is_primitive` and `Field` each refuse a polynomial of up to two million bits
  that has a repeated factor within about a second, with AVX-512.
