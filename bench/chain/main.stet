// Times one step of a chain in which a running value is multiplied by a fixed element and then has
// x added, as a repair code does. Unlike bench/main.stet, each product waits for the one before.

import random

import carryless { Field, Poly }

import /tests/large/helpers { random_irreducible, random_of_degree }

// In nanoseconds, for the quickest of 100 chains.
fn step_time(field: Field) -> Int {
  var rng = random.new(1), least = Int.max_value()
  factor = random_of_degree(edit rng, field.degree() - 1)
  var value = copy factor
  for _ in 0..100 {
    start = Clock.monotonic()
    for _ in 0..1000 { value = field.multiply(value, factor).plus(Poly.x()) }
    least = min(least, (Clock.monotonic() - start).micros())
  }

  // Using the value keeps the work from being optimized away.
  if value.degree() >= field.degree() { panic("a product wasn't reduced") }
  least
}

fn time_modulus(name: Str, modulus: Poly) {
  chosen = Field(modulus)
  (folding, general) = (step_time(Field(modulus, :fold)), step_time(Field(modulus, :barrett)))
  Console.print(
    "{name}: {step_time(chosen)} ns by {chosen.reduction()} (fold {folding}, barrett {general})"
  )
}

fn main() {
  sparse: List<List<Size>> = [
    [8, 4, 3, 2, 0],
    [8, 7, 2, 1, 0],
    [16, 12, 3, 1, 0],
    [32, 22, 2, 1, 0],
    [64, 63, 61, 60, 0],
    [128, 127, 126, 121, 0],
    [233, 74, 0],
    [283, 12, 7, 5, 0],
    [409, 87, 0],
    [521, 158, 0],
    [571, 10, 5, 2, 0],
    [571, 569, 566, 561, 0],
    [500, 497, 496, 495, 483, 476, 444, 433, 0],
    [571, 567, 552, 530, 519, 513, 512, 504, 0],
  ]

  for exponents in sparse {
    modulus = Poly.from_exponents(exponents)
    time_modulus("{modulus}", modulus)
  }

  for degree in [Size(64), 256, 576] {
    var rng = random.new(degree)
    time_modulus("dense, of degree {degree}", random_irreducible(edit rng, degree))
  }
}
