// How the checks in this folder time their jobs. Times are in nanoseconds, and every limit comes
// from another time on the same machine. Noise only ever adds to a time, so a job's quickest run
// counts.

import big { Nat }
import unix { Process, SystemClock }

import carryless { Poly }

import ./helpers { ensure, uncovered_degree }

// This ends a program with 1, where a wrong answer panics. A script can tell the two apart.
pub data TooSlow { what: Text, time: Int, limit: Int }

TooSlow is Shown {
  fn text(self) -> Text {
    "{@what} took {@time / 1000} µs, and may take {@limit / 1000} µs"
  }
}

pub fn ensure_within(limit: Int, what: Str, time: Int) fails TooSlow {
  if time > limit { fail TooSlow { what, time, limit } }
}

// The time for one run. Other programs hardly affect a thread's own clock.
pub fn time_of<E>(job: fn() fails E, clock: SystemClock = :thread) -> Int fails E {
  start = Process.read_clock(clock)
  job()
  Process.read_clock(clock) - start
}

// The job returns its answer, so that it can't be optimized away.
pub fn quickest_of_three<E>(job: fn() -> Poly fails E) -> Int fails E {
  var least = Int.max_value(), answers = List<Poly>()
  for _ in 0..3 { least = min(least, time_of(() => answers.push(job()))) }
  ensure(answers.all(answer => answer == answers[0]), "a job's answers differ")
  least
}

// For a job that takes seconds, and so only gets a second try if it needs one.
pub fn ensure_prompt<E>(limit: Int, what: Str, job: fn() fails E) fails E | TooSlow {
  var time = time_of(job)
  if time > limit { time = time_of(job) }
  ensure_within(limit, what, time)
}

// Checks that `period` fails with this degree, and does so within the limit.
pub fn ensure_period_fails(poly: Poly, degree: Size, limit: Int, primes: [Nat] = []) {
  what = "the period at degree {poly.degree()}, which fails with {degree},"
  ensure_prompt(limit, what, () => {
    ensure(uncovered_degree(() => { _ = poly.period(primes) }) == degree, what)
  })
}
