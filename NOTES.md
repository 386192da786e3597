# Notes

## Open questions
- Should a period that fails never wait for longer factors, even for seconds? Once what's left has a
  degree of at most 65,536, Berlekamp's method may find all of its factors at once. Putting that off
  would slow the periods that succeed by more than a tenth, so for now it isn't put off.
- Should every long irreducible polynomial factor within three times its test? README.md gives two
  exceptions. Removing them would slow some reducible ones by more than a tenth, so for now they stay.

## Rules that must always hold
1. The factors that I'm given multiply back to my input, bit for bit, and none of them can be split.
2. I can build a field on every irreducible modulus, and on no other.
3. In a field, every nonzero element times its inverse gives one.
4. Both reduction methods give me identical answers, with or without AVX-512.
5. Products, squares, quotients and remainders are what I'd get by hand, at any length.
6. A greatest common divisor divides both of my inputs, and nothing larger does.
7. A period that I'm given is exact, never a multiple or a guess, and only a primitive polynomial is
   called primitive.
8. A recovered register makes my bits again, bit for bit, and no shorter one does.
9. Skipping gives the same bits as stepping.
10. With no list of primes, or an empty one, I get the answers and failures that the package's own
    covered degrees give, and a program that gives no list needs no change.
11. The order of my list of primes, and repeats in it, never change an answer.
12. A period never rests on a number from my list that hasn't passed the test for primes.

## Other rules
- Zero and one aren't irreducible. One has no factors. x and x + 1 each give a field of two elements.
- Each factor is listed once with its multiplicity, in the order of the factors' bits read as numbers.
- The greatest common divisor of p and zero is p, even if p is zero.
- A field takes an argument of any length as its remainder, so a multiple of the modulus has no inverse.
- In a field, anything to the power 0 is one, including zero.
- An exponent that's given twice to `from_exponents` cancels out.
- Words come lowest first. Bytes and hexadecimal digits come highest first, and leading zeros aren't kept.
- `from_hex` takes digits in either case after one optional prefix, `0x` or `0X`, and returns none
  for anything else, even a space.
- Products go through small window tables, and long ones through a transform that does. None uses
  the processor's carryless multiplication or a table of logarithms.
- Up to degree 576, a field that's built with no method named takes at most about a quarter longer
  for a product than the quicker method does, and than it did at commit 362c688. That holds with and
  without AVX-512, except for the fields and the unlucky copies of a program that README.md describes.
- The polynomial one is a register that starts with no bits and gives zeros. Running zero fails
  with `ZeroIsNoRegister`, whatever it's started with.
- A string of bits as text has only the digits 0 and 1, and may be empty. `first_bits` gives all of
  a string that has fewer bits than it's asked for.
- One and the powers of x have the period 1.
- At degree 1, the irreducible search gives x and the primitive one gives x + 1. At degree 0, both
  fail with `NoModulusOfDegreeZero`, and not because that degree isn't covered.
- My list covers a degree n only if it has every prime in 2^n - 1, even those that the package knows
  from another degree. At a degree that the package covers, my list isn't looked at.
- A search at a degree that my list doesn't cover fails without building 2^n - 1, however large n is.
- From no bits, or only zeros, I recover one, as the only register of its degree. A recovered
  register may be divisible by x.
- A skip of 2^128 is practical, and recovery from a million bits takes seconds at most.
- `is_irreducible`, `is_primitive` and `Field` each refuse a polynomial of up to two million bits
  that has a repeated factor within about a second, with AVX-512.
