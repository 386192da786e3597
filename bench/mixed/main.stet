// Times a designer's mixed run. Give it a word to run only the parts that have it in their names.
//
// It prints a digest of each part's answers, so that two builds can be compared, and logs the
// times.

import random

import carryless { Field, Poly }

import /tests/large/helpers { random_irreducible, random_of_degree, random_words }

type Digest { value: u64 = 0 }

fn Digest.add_number(edit self, number: u64) {
  @value = (@value.rotate_left(5) ^ number) *% 0x9e37_79b9_7f4a_7c15
}

fn Digest.add(edit self, poly: Poly) {
  for word in poly.words() { @add_number(word) }
}

fn Digest.add_factors(edit self, poly: Poly) {
  for factor in poly.factors() {
    @add(factor.poly)
    @add_number(u64(factor.multiplicity))
  }
}

fn random_element(edit rng: random.Rng, field: Field) -> Poly {
  loop {
    element = random_words(edit rng, field.degree().ceil_div(64)).low_bits(field.degree())
    if not element.is_zero() { return element }
  }
}

fn moduli() -> List<Poly> {
  var rng = random.new(256)
  [
    Poly.from_exponents([8, 4, 3, 1, 0]),
    Poly.from_exponents([16, 5, 3, 1, 0]),
    Poly.from_exponents([64, 4, 3, 1, 0]),
    Poly.from_exponents([128, 7, 2, 1, 0]),
    Poly.from_exponents([571, 10, 5, 2, 0]),
    random_irreducible(edit rng, 256),
  ]
}

fn time_part<E>(name: Str, work: fn(edit random.Rng, edit Digest) fails E) fails E {
  if not name.contains(Env.args().map(word => "{word}").join(" ")) { return }

  var rng = random.new(1), digest = Digest {}
  start = Clock.monotonic()
  work(edit rng, edit digest)
  Log.line("{(Clock.monotonic() - start).micros()} us for {name}")
  Console.print("{digest.value.hex(16)} {name}")
}

fn time_long_arithmetic() {
  degree = 999_999
  time_part("long products", (edit rng, edit digest) => {
    for _ in 0..50 {
      digest.add(random_of_degree(edit rng, degree).times(random_of_degree(edit rng, degree)))
    }
  })

  time_part("long squares", (edit rng, edit digest) => {
    for _ in 0..50 { digest.add(random_of_degree(edit rng, degree).squared()) }
  })

  time_part("long divisions", (edit rng, edit digest) => {
    for _ in 0..20 {
      division =
        random_of_degree(edit rng, 1_999_999).divided_by(random_of_degree(edit rng, degree))
      digest.add(division.quotient)
      digest.add(division.remainder)
    }
  })

  time_part("long messages", (edit rng, edit digest) => {
    check = Poly.from_word(0x1_04c1_1db7)
    for _ in 0..20 {
      digest.add(Poly.from_bytes(rng.bytes(1 << 20)).divided_by(check).remainder)
    }
  })

  time_part("long gcds", (edit rng, edit digest) => {
    for _ in 0..3 {
      digest.add(random_of_degree(edit rng, degree).gcd(random_of_degree(edit rng, degree)))
    }
  })
}

fn time_factoring() {
  time_part("factoring 10,000 bits", (edit rng, edit digest) => {
    for _ in 0..5 { digest.add_factors(random_of_degree(edit rng, 9999)) }
  })

  time_part("factoring degree 64", (edit rng, edit digest) => {
    for _ in 0..20_000 { digest.add_factors(random_of_degree(edit rng, 64)) }
  })

  time_part("factoring x^65535 + 1", (edit _rng, edit digest) => {
    digest.add_factors(Poly.from_exponents([65_535, 0]))
  })

  time_part("trinomials", (edit _rng, edit digest) => {
    for tap in 1..4423 {
      if Poly.from_exponents([4423, tap, 0]).is_irreducible() { digest.add_number(u64(tap)) }
    }
  })
}

// Multiplies each of 2,000 elements by each of 1,000 others.
fn time_field(modulus: Poly) {
  time_part("field {modulus.degree()} products", (edit rng, edit digest) => {
    field = Field(modulus)
    others = List.filled_by(1000, _ => random_element(edit rng, field))
    for _ in 0..2000 {
      element = random_element(edit rng, field)
      for other in others { digest.add(field.multiply(element, other)) }
    }
  })

  time_part("field {modulus.degree()} inverses", (edit rng, edit digest) => {
    field = Field(modulus)
    for _ in 0..50_000 { digest.add(field.inverse(random_element(edit rng, field))) }
  })
}

fn main() {
  time_long_arithmetic()
  time_factoring()
  for modulus in moduli() { time_field(modulus) }
}
