// What failures say, since callers show these words to their users.

import ./samples { bits, number }

import carryless { Field, Poly }

fn text_of_failure<E: Shown>(call: fn() fails E) -> Text? {
  call() catch e { return "{e}" }
  none
}

test "dividing by zero says so" {
  expect text_of_failure(() => { _ = Poly.one().divided_by(Poly.zero()) })
    == "can't divide by the zero polynomial"
}

test "a field on a reducible modulus says what it needs" {
  expect text_of_failure(() => { _ = Field(Poly.from_word(0b101)) })
    == "a field's modulus has to be irreducible"
}

test "a start of the wrong length says both lengths" {
  expect text_of_failure(() => { _ = Poly.from_word(0b10011).run(bits("100"), 8) })
    == "the register starts with 4 bits, but was given 3"
}

test "a degree that isn't covered says which primes it needs" {
  cyclic = Poly.from_exponents([526, 0])
  expected = "degree 131 isn't covered, since it needs the primes in 2^131 - 1"
  expect text_of_failure(() => { _ = cyclic.period() }) == expected
  expect text_of_failure(() => { _ = cyclic.period([number(263)]) }) == expected
}
