# Notes

## Open questions
- SPEC.md doesn't say how long "long" is. There's no limit but memory and time, so an exponent
  such as 2^55 stops the program for lack of memory. Should it be refused instead?
- SPEC.md says that products go through small window tables. That's read as allowing a Fourier
  transform for long ones, if its own multiplications do. It's also read as ruling out the
  processor's carryless multiplication, and tables of logarithms for a small field's products.
- Shift registers often need a *primitive* modulus, which is more than irreducible. SPEC.md doesn't
  ask for that test, so there's none. For example, `Field` takes 0x11b, in which x has period 51 and
  not 255.
- SPEC.md says to fold when few bits are set, so every trinomial and pentanomial is folded. But for
  some of up to 576 bits, Barrett's method is up to five times as quick (see README.md). Should those
  get Barrett's method unless they ask to be folded?
- Should `from_hex` take the prefix `0X`, which C's `%#X` prints? It doesn't today.

## Rules that must always hold
1. The factors that I'm given multiply back to my input, bit for bit, and none of them can be split.
2. I can build a field on every irreducible modulus, and on no other.
3. In a field, every nonzero element times its inverse gives one.
4. Both reduction methods give me identical answers.
5. Products, squares, quotients and remainders are what I'd get by hand, at any length.
6. A greatest common divisor divides both of my inputs, and nothing larger does.

## Other rules
- Zero and one aren't irreducible. One has no factors. x and x + 1 each give a field of two elements.
- Each factor is listed once with its multiplicity, in the order of the factors' bits read as numbers.
- The greatest common divisor of p and zero is p, even if p is zero.
- A field takes an argument of any length as its remainder, so a multiple of the modulus has no inverse.
- In a field, anything to the power 0 is one, including zero.
- An exponent that's given twice to `from_exponents` cancels out.
- Words come lowest first. Bytes and hexadecimal digits come highest first, and leading zeros aren't kept.
- `from_hex` takes digits in either case after an optional `0x`, and returns none for anything else,
  even a space.
