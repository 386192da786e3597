// Checks what calls cost. Each time is compared with another on the same machine, and never with a
// fixed limit.

import random

import carryless { BitString, Field, Poly, Reduction }

import /src/modulus { Modulus }
import ./helpers { random_irreducible, random_of_degree }
import ./memory
import ./timing { TooSlow, ensure_within, quickest_of_three }

// Noise stays well under this factor, and a method that grows too fast goes well over it.
const slack = 4

fn ensure_as_quick(time: Int, usual: Int, what: Str) { ensure_within(slack * usual, what, time) }

// This is the state of a shift register after ten million steps.
fn check_a_jump_ahead(edit rng: random.Rng) {
  divisor = random_of_degree(edit rng, 2048)
  power = Poly.from_exponents([10_000_000])
  dense = random_of_degree(edit rng, 10_000_000)
  ensure_as_quick(
    quickest_of_three(() => power.divided_by(divisor).remainder),
    quickest_of_three(() => dense.divided_by(divisor).remainder),
    "dividing x^10000000",
  )
}

// A polynomial of this degree that's cut into a few stretches, each of zeros, ones or random bits.
fn random_stretches(edit rng: random.Rng, degree: Size) -> Poly {
  var packed = List<u64>()
  while 64 * packed.size < degree {
    kind = rng.below(4)
    for _ in 0..rng.between(1, degree / 64 + 1) {
      packed.push(match kind {
        0 => rng.next()
        1 => u64.max_value()
        else => 0
      })
    }
  }

  Poly.from_words(packed).low_bits(degree).plus(Poly.from_exponents([degree, 0]))
}

// No pattern of bits may take much longer than random bits of the same length do.
fn check_patterns<E>(edit rng: random.Rng, degree: Size, what: Str, call: fn(Poly) -> Poly fails E)
    fails E | TooSlow {
  dense = random_of_degree(edit rng, degree)
  usual = quickest_of_three(() => call(dense))
  for _ in 0..6 {
    pattern = random_stretches(edit rng, degree)
    ensure_as_quick(quickest_of_three(() => call(pattern)), usual, "{what}, on a pattern,")
  }
}

// These degrees reach each method of multiplying and of dividing.
fn check_patterns_in_arithmetic(edit rng: random.Rng) {
  for degree in [Size(32), 500, 1500, 2048, 5000, 100_000] {
    other = random_of_degree(edit rng, degree)
    check_patterns(edit rng, 6_000_000, "times degree {degree}", poly => poly.times(other))
    check_patterns(edit rng, 6_000_000, "dividing by degree {degree}", poly => {
      poly.divided_by(other).remainder
    })
  }

  for (long, short) in [(Size(6_000_000), Size(3000)), (200_000, 200_000)] {
    other = random_of_degree(edit rng, short)
    check_patterns(edit rng, long, "a gcd with degree {short}", poly => poly.gcd(other))
  }
}

fn check_patterns_in_fields(edit rng: random.Rng) {
  for modulus in [random_irreducible(edit rng, 8), Poly.from_exponents([1279, 216, 0])] {
    for reduction in Reduction.all {
      field = Field(modulus, reduction)
      check_patterns(edit rng, 6_000_000, "{reduction} by {modulus}", poly => field.reduce(poly))
    }
  }
}

fn check_patterns_in_captures(edit rng: random.Rng) {
  check_patterns(edit rng, 999_999, "recovering a register", poly => {
    Poly.recover(BitString.from_poly(poly, 1_000_000) else panic("too many bits")).poly
  })
}

// Barrett's method doesn't slow down with a modulus's weight, so the chosen method never needs to
// be much slower than it. This tries each order of magnitude of length and of weight.
fn check_chosen_reductions(edit rng: random.Rng) {
  for degree_bits in 10..=20 {
    degree = Size(rng.between(1 << (degree_bits - 1), 1 << degree_bits))
    product = random_of_degree(edit rng, 2 * degree - 2)
    for weight_bits in 1..degree_bits {
      taps = List.filled_by(1 << weight_bits, _ => Size(rng.below(degree)))
      poly = Poly.from_exponents([degree] + taps)
      (chosen, barrett) = (Modulus(poly), Modulus(poly, :barrett))
      ensure_as_quick(
        quickest_of_three(() => reduced_often(chosen, product)),
        quickest_of_three(() => reduced_often(barrett, product)),
        "{chosen.reduction()} by {poly.weight()} terms of degree {degree}",
      )
    }
  }
}

// Repeats a short reduction until it's long enough to time.
fn reduced_often(ring: Modulus, value: Poly) -> Poly {
  var total = Poly.zero()
  for _ in 0..=500_000 / value.degree() { total = total.plus(ring.reduce(copy value)) }
  total
}

fn main() {
  var rng = random.new(1)
  memory.check_all(edit rng)
  check_patterns_in_arithmetic(edit rng)
  check_patterns_in_fields(edit rng)
  check_a_jump_ahead(edit rng)
  check_chosen_reductions(edit rng)
  check_patterns_in_captures(edit rng)
}
