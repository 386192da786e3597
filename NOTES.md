# Notes

## Open questions
- SPEC.md doesn't say how long "long" is. There's no limit but memory and time.
- Shift registers often need a *primitive* modulus, which is more than irreducible. SPEC.md doesn't
  ask for that test, so there's none.

## Rules that must always hold
1. The factors that I'm given multiply back to my input, bit for bit, and none of them can be split.
2. I can build a field on every irreducible modulus, and on no other.
3. In a field, every nonzero element times its inverse gives one.
4. Both reduction methods give me identical answers.
5. Products, squares, quotients and remainders are what I'd get by hand, at any length.
6. A greatest common divisor divides both of my inputs, and nothing larger does.
