// Checks what a product costs in a field of up to degree 576. Each time is compared with another on
// the same machine, and never with a fixed limit.

import random

import carryless { Poly, Reduction }

import /src/modulus { Modulus }
import ./helpers { ensure, random_irreducible, random_of_degree }
import ./timing { ensure_within, time_of }

// How a product is worked out. `general` is the code for any length, which allocates as it goes.
type Route = usual | general

data Job { ring: Modulus, route: Route = :usual }

const steps = 500

// The time, in nanoseconds, for a chain in which a running value is multiplied by a fixed element
// and then has x added. Returns the chain's last value too. On a busy virtual machine, a thread's
// own clock can stand still for a run this short.
fn Job.run(self, factor: Poly) -> (Int, Poly) {
  var value = copy factor
  time = time_of(() => {
    for _ in 0..steps {
      product = match @route {
        :usual => @ring.multiply(value, factor)
        :general => @ring.reduce(value.times(factor))
      }

      value = product.plus(Poly.x())
    }
  }, :since_boot)

  (time, value)
}

// Checks that `job` takes at most `percent` of the time of `rival`. The two take turns, and each
// one's quickest run counts.
fn check_against(percent: Int, job: Job, rival: Job, what: Str) {
  poly = job.ring.poly
  var rng = random.new(1), time = Int.max_value(), rival_time = Int.max_value()
  factor = random_of_degree(edit rng, poly.degree() - 1)
  for round in 1..=1000 {
    (mine, theirs) = (job.run(factor), rival.run(factor))
    ensure(mine.1 == theirs.1, "the answers modulo {poly.hex()}")
    (time, rival_time) = (min(time, mine.0), min(rival_time, theirs.0))
    if round >= 5 and 100 * time <= percent * rival_time { return }
  }

  name = "{job.ring.reduction()} by {poly.weight()} terms of degree {poly.degree()}"
  ensure_within(percent * rival_time / 100, "{name}, against {what},", time)
}

// Registers are there to save time, so they may never cost much more than the general code does.
fn check_against_general_code(ring: Modulus, percent: Int) {
  check_against(percent, Job { ring }, Job { ring, route: :general }, "the general code")
}

fn check_wide_fields(edit rng: random.Rng) {
  for poly in [
    Poly.from_exponents([571, 10, 5, 2, 0]),
    Poly.from_exponents([283, 12, 7, 5, 0]),
    random_irreducible(edit rng, 256),
  ] {
    check_against_general_code(Modulus(poly), 150)
  }
}

fn check_against_both_methods(chosen: Modulus, percent: Int) {
  job = Job { ring: chosen }
  for reduction in Reduction.all {
    check_against(percent, job, Job { ring: Modulus(copy chosen.poly, reduction) }, "{reduction}")
  }
}

// Repair codes and curves use these, and none has just a few low terms.
fn check_standard_fields() {
  for poly in [
    Poly.from_word(0x187),
    Poly.from_word(0x1_100b),
    Poly.from_word(0x1_0040_0007),
    Poly.from_exponents([64, 63, 61, 60, 0]),
    Poly.from_exponents([128, 127, 126, 121, 0]),
    Poly.from_exponents([233, 74, 0]),
  ] {
    check_against_both_methods(Modulus(poly), 140)
  }
}

// Moduli of each width in words, from trinomials to dense ones, with their middle terms low, high
// or anywhere. They needn't be irreducible, since that makes no difference to a product.
fn drawn_moduli(edit rng: random.Rng) -> List<Poly> {
  var moduli = List<Poly>()
  for width in 1..=9 {
    for tap_count in [1, 3, 5, 9, 17, 300] {
      degree = Size(64 * width - rng.below(57))
      near = min(degree / 2, 64)
      for (low, high) in [(1, near), (degree - near, degree - 1), (1, degree - 1)] {
        taps = List.filled_by(tap_count, _ => Size(rng.between(low, high)))
        moduli.push(Poly.from_exponents([degree, 0] + taps))
      }
    }
  }

  moduli
}

// A percentage that leaves room for other processors. Without AVX-512, Barrett's method is slow at
// nine words, as SPEED.md says.
fn allowance(ring: Modulus) -> Int {
  if ring.poly.degree() > 512 and ring.reduction() is :barrett { 300 } else { 175 }
}

// Which limits apply. An AMD EPYC without AVX-512 has its own.
type Limits = usual | epyc_without_avx512

// There, the time of Barrett's method at seven and eight words nearly doubles with where the code
// lies in memory, so it may lose more to folding.
fn allowance_for_choice(chosen: Modulus, limits: Limits) -> Int {
  is_excepted = 384 < chosen.poly.degree() <= 512 and chosen.reduction() is :barrett
  if limits is :epyc_without_avx512 and is_excepted { 275 } else { allowance(chosen) }
}

fn main() {
  [word] = Env.args() else panic("give the name of the limits")
  limits = Limits.from_name("{word}") else panic("no limits have that name")
  var rng = random.new(1)
  check_wide_fields(edit rng)
  check_standard_fields()
  for poly in drawn_moduli(edit rng) {
    for reduction in Reduction.all {
      ring = Modulus(poly, reduction)
      check_against_general_code(ring, allowance(ring))
    }

    chosen = Modulus(poly)
    check_against_both_methods(chosen, allowance_for_choice(chosen, limits))

    // For one word, the general code spends most of its time allocating.
    if poly.degree() <= 64 { check_against_general_code(chosen, 75) }
  }
}
