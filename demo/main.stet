// A program that uses the package: it designs a repair code, finds taps for a shift register, and
// recovers a lost block of data.

import carryless { Field, Poly }

// A cyclic code's generator is a divisor of x^length + 1.
fn list_generators(length: Size) {
  whole = Poly.from_exponents([length, 0])
  Console.print("The factors of {whole}:")
  for factor in whole.factors() { Console.print("  ({factor.poly})^{factor.multiplicity}") }
}

fn list_trinomials(degree: Size) {
  Console.print("Irreducible trinomials of degree {degree}, leaving out their mirror images:")
  for tap in 1..=degree / 2 {
    trinomial = Poly.from_exponents([degree, tap, 0])
    if trinomial.is_irreducible() { Console.print("  {trinomial}") }
  }
}

// The sum of block i times x^i, as in RAID 6.
fn check_block(field: Field, blocks: [Poly]) -> Poly {
  var total = Poly.zero()
  for block in reverse blocks { total = field.multiply(total, Poly.x()).plus(block) }
  total
}

fn repair_a_block() {
  field = Field(Poly.from_exponents([64, 4, 3, 1, 0]))
  Console.print("GF(2^{field.degree()}) reduces by {field.reduction()}.")

  var blocks = ["nothing ", "carries ", "in here."].map(text => Poly.from_bytes(text))
  check = check_block(field, blocks)

  // Without block 1, the check is off by that block times x.
  blocks[1] = Poly.zero()
  repaired = field.divide(check.plus(check_block(field, blocks)), Poly.x())
  Console.print("The lost block was \"{repaired.bytes().utf8_lossy()}\".")
}

fn main() {
  list_generators(23)
  list_trinomials(127)
  repair_a_block()
}
