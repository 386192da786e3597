// Checks both reduction methods against arithmetic by hand, on the moduli and elements at which
// their paths change.

import random

import carryless { Field, Poly, Reduction }

import ./by_hand
import ./helpers { ensure, mirror, random_irreducible, random_words }

pub fn check_all(edit rng: random.Rng) {
  check_tiny_fields()
  check_every_degree(edit rng)
  check_every_trinomial(edit rng)
  check_standard_moduli(edit rng)
  check_long_moduli(edit rng)
}

// Every pair of elements, for every modulus of up to degree 7.
fn check_tiny_fields() {
  for number in 2..256 {
    modulus = Poly.from_word(u64(number))
    if by_hand.is_irreducible(modulus.words()) {
      check_field(modulus, List.filled_by(1 << modulus.degree(), i => Poly.from_word(u64(i))))
    }
  }
}

// Each width of up to nine words has its own code.
fn check_every_degree(edit rng: random.Rng) {
  for degree in 2..=640 {
    check_edges(edit rng, sparse_modulus(edit rng, degree, min(degree, 70)))
    check_edges(edit rng, sparse_modulus(edit rng, degree, degree))
    check_edges(edit rng, random_irreducible(edit rng, degree))
  }
}

fn sparse_modulus(edit rng: random.Rng, degree: Size, tap_limit: Size) -> Poly {
  loop {
    taps = List.filled_by(3, _ => Size(rng.below(tap_limit)))
    modulus = Poly.from_exponents([degree, 0] + taps)
    if modulus.is_irreducible() { return modulus }
  }
}

// These have middle terms on each side of x^64, and of half their degree.
fn check_every_trinomial(edit rng: random.Rng) {
  for degree in 2..=260 {
    for tap in 1..degree {
      modulus = Poly.from_exponents([degree, tap, 0])
      if modulus.is_irreducible() { check_edges(edit rng, modulus) }
    }
  }
}

// Those of AES, GCM and the binary curves of SEC 2.
fn check_standard_moduli(edit rng: random.Rng) {
  standards: List<List<Size>> = [
    [8, 4, 3, 1, 0],
    [113, 9, 0],
    [128, 7, 2, 1, 0],
    [131, 8, 3, 2, 0],
    [163, 7, 6, 3, 0],
    [193, 15, 0],
    [233, 74, 0],
    [239, 158, 0],
    [283, 12, 7, 5, 0],
    [409, 87, 0],
    [571, 10, 5, 2, 0],
  ]

  for exponents in standards {
    modulus = Poly.from_exponents(exponents)
    check_edges(edit rng, modulus)
    check_edges(edit rng, mirror(modulus))
  }
}

// From degree 1024 on, Barrett's method goes through transforms.
fn check_long_moduli(edit rng: random.Rng) {
  for degree in [1023, 1024, 1025, 1026, 1088, 2048, 2049] {
    check_edges(edit rng, random_irreducible(edit rng, degree))
  }

  ensure(not Poly.from_exponents([19_937, 882, 0]).is_irreducible(), "a reducible trinomial")
  check_edges(edit rng, Poly.from_exponents([19_937, 881, 0]))
}

fn check_edges(edit rng: random.Rng, modulus: Poly) {
  check_field(modulus, edge_elements(edit rng, modulus))
}

fn edge_elements(edit rng: random.Rng, modulus: Poly) -> List<Poly> {
  degree = modulus.degree()
  size = modulus.words().size
  top_word_start = (degree - 1) / 64 * 64
  ones = Poly.from_words(List.filled(size, u64.max_value()))
  [
    Poly.zero(),
    Poly.one(),
    Poly.x(),
    Poly.from_word(0b11),
    Poly.from_exponents([degree - 1]),
    Poly.from_exponents([degree / 2, 0]),
    Poly.from_exponents([top_word_start]),
    ones.low_bits(degree),
    ones.low_bits(top_word_start),
    modulus.shifted_down(1),  // This is the inverse of x.
    random_words(edit rng, size).low_bits(degree),
    random_words(edit rng, size).low_bits(degree),
    random_words(edit rng, size).low_bits(rng.below(degree)),
    // The rest aren't remainders.
    modulus,
    modulus.plus(Poly.one()),
    Poly.from_exponents([degree]),
    ones,
    random_words(edit rng, 3 * size),
  ]
}

fn check_field(modulus: Poly, elements: [Poly]) {
  fields = Reduction.all.map(reduction => Field(modulus, reduction))
  for a in elements {
    for field in fields { check_element(field, a) }
    for b in elements {
      expected = product_by_hand(a, b, modulus)
      for field in fields {
        if field.multiply(a, b).words() != expected { report(field, "product with {b.hex()}", a) }
      }
    }
  }
}

fn check_element(field: Field, a: Poly) {
  modulus = field.modulus()
  remainder = by_hand.remainder(a.words(), modulus.words())
  if field.reduce(a).words() != remainder { report(field, "remainder", a) }
  if field.square(a).words() != product_by_hand(a, a, modulus) { report(field, "square", a) }

  inverse = field.inverse(a) catch _ {
    if not remainder.is_empty() { report(field, "refusal", a) }
    return
  }

  if inverse.degree() >= modulus.degree() or product_by_hand(a, inverse, modulus) != [1] {
    report(field, "inverse", a)
  }

  if field.divide(field.square(a), a).words() != remainder { report(field, "quotient", a) }
}

fn report(field: Field, what: Str, a: Poly) -> never {
  panic("wrong: the {what} of {a.hex()} modulo {field.modulus()}, by {field.reduction()}")
}

fn product_by_hand(a: Poly, b: Poly, modulus: Poly) -> by_hand.Words {
  by_hand.remainder(by_hand.product(a.words(), b.words()), modulus.words())
}
