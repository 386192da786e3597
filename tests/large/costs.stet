// Checks what calls cost. Each time is compared with another on the same machine, and never with a
// fixed limit.

import random
import unix { Process }

import carryless { Poly }

import ./helpers { ensure, random_of_degree }

// The processor's time for the quickest of three runs, in nanoseconds, so that other programs
// hardly affect it. The job returns its answer, so that it can't be optimized away.
fn time_of<E>(job: fn() -> Poly fails E) -> Int fails E {
  var least = Int.max_value(), answers = List<Poly>()
  for _ in 0..3 {
    start = Process.read_clock(:thread)
    answers.push(job())
    least = min(least, Process.read_clock(:thread) - start)
  }

  ensure(answers.all(answer => answer == answers[0]), "a job's answers differ")
  least
}

// Noise stays well under this factor, and a method that grows too fast goes well over it.
const slack = 4

fn ensure_as_quick(time: Int, usual: Int, what: Str) {
  ensure(time <= slack * usual, "{what} took {time / 1000} µs, against {usual / 1000} µs")
}

// This is the state of a shift register after ten million steps.
fn check_a_jump_ahead(edit rng: random.Rng) {
  divisor = random_of_degree(edit rng, 2048)
  power = Poly.from_exponents([10_000_000])
  dense = random_of_degree(edit rng, 10_000_000)
  ensure_as_quick(
    time_of(() => power.divided_by(divisor).remainder),
    time_of(() => dense.divided_by(divisor).remainder),
    "dividing x^10000000",
  )
}

fn main() {
  var rng = random.new(1)
  check_a_jump_ahead(edit rng)
}
