// Checks that a short answer doesn't keep the memory of the long polynomial that it came from.
// These read the program's peak memory, so they have to run before anything that needs much.

import random
import unix { Process }

import carryless { Field, Poly }

import ./helpers { ensure, random_irreducible, random_of_degree }

pub fn check_all(edit rng: random.Rng) {
  // Answers of up to 256 bits have no memory of their own, and from 1,024 on transforms come in.
  for (low, high) in [(300, 600), (2100, 2400)] {
    modulus = random_irreducible(edit rng, Size(rng.between(low, high)))
    check_cuts(edit rng, modulus.degree())
    check_divisions(edit rng, modulus)
    check_field(edit rng, Field(modulus, :barrett))
  }

  check_field(edit rng, Field(Poly.from_exponents([1279, 216, 0]), :fold))
  check_fingerprints(edit rng)
}

fn peak_bytes() -> Int {
  :ok(_, _, peak) = Process.resource_usage() else panic("the system reports its memory")
  peak
}

// Keeps 100 short answers. Together they may take no more memory than 25 of the inputs would, which
// leaves room for the work of one call.
fn check_kept<E>(edit rng: random.Rng, what: Str, call: fn(take Poly) -> Poly fails E) fails E {
  input_bytes = 200_000
  before = peak_bytes()
  var kept = List<Poly>()
  for _ in 0..100 { kept.push(call(random_of_degree(edit rng, 8 * input_bytes))) }

  needed = kept.sum(poly => 8 * poly.words().size)
  taken = peak_bytes() - before
  ensure(taken <= 25 * input_bytes, "{what} took {taken} bytes, for answers of {needed}")
}

fn check_fingerprints(edit rng: random.Rng) {
  divisor = Poly.from_exponents([571, 10, 5, 2, 0])
  check_kept(edit rng, "fingerprints", message => message.divided_by(divisor).remainder)
}

fn check_cuts(edit rng: random.Rng, bits: Size) {
  short = random_of_degree(edit rng, bits)
  check_kept(edit rng, "low_bits", long => long.low_bits(bits))
  check_kept(edit rng, "shifted_down", long => long.shifted_down(long.degree() - bits))
  check_kept(edit rng, "plus", long => long.plus(long.plus(short)))
  check_kept(edit rng, "from_exponents", long => {
    Poly.from_exponents([long.degree(), long.degree(), bits])
  })

  check_kept(edit rng, "from_bytes", long => {
    Poly.from_bytes(List.filled(long.degree() / 8, u8(0)) + short.bytes())
  })
}

fn check_divisions(edit rng: random.Rng, short: Poly) {
  check_kept(edit rng, "a short divisor", long => long.divided_by(short).remainder)
  check_kept(edit rng, "a long divisor", long => long.plus(short).divided_by(long).remainder)
  check_kept(edit rng, "gcd", long => long.times(short).gcd(short.squared()))
}

fn check_field(edit rng: random.Rng, field: Field) {
  check_kept(edit rng, "reduce by {field.reduction()}", long => field.reduce(long))
  check_kept(edit rng, "multiply by {field.reduction()}", long => field.multiply(long, Poly.x()))
}
