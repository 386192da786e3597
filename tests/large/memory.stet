// Checks that a short answer doesn't keep the memory of the long polynomial that it came from.
// These read the program's peak memory, so they have to run before anything that needs much.

import random
import unix { Process }

import carryless { Poly }

import ./helpers { ensure, random_of_degree }

pub fn check_all(edit rng: random.Rng) { check_fingerprints(edit rng) }

fn peak_bytes() -> Int {
  :ok(_, _, peak) = Process.resource_usage() else panic("the system reports its memory")
  peak
}

// Keeps 100 short answers. Together they may take no more memory than 25 of the inputs would, which
// leaves room for the work of one call.
fn check_kept<E>(
  edit rng: random.Rng,
  what: Str,
  call: fn(take Poly) -> Poly fails E,
) fails E {
  input_bytes = 200_000
  before = peak_bytes()
  var kept = List<Poly>()
  for _ in 0..100 { kept.push(call(random_of_degree(edit rng, 8 * input_bytes))) }

  needed = kept.sum(poly => 8 * poly.words().size)
  taken = peak_bytes() - before
  ensure(taken <= 25 * input_bytes, "{what} took {taken} bytes, for answers of {needed}")
}

fn check_fingerprints(edit rng: random.Rng) {
  divisor = Poly.from_exponents([571, 10, 5, 2, 0])
  check_kept(edit rng, "fingerprints", message => message.divided_by(divisor).remainder)
}
