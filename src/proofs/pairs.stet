// What any steps of Euclid's algorithm keep true.
//
// Steps multiply a pair of remainders, and each pair of cofactors, by a matrix whose determinant is
// one. That keeps the greatest common divisor, and the cross product of any two pairs.

import ../algebra { compare, degree_of, divides, gcd_of, plus, shift_up, times }
import ../proved_sizes

pub spec data Two { upper: Int, lower: Int } where upper >= 0 and lower >= 0

pub spec fn Two.degree(self) -> Int { max(degree_of(@upper), degree_of(@lower)) }

pub inline spec fn dot(a: Two, b: Two) -> Int {
  plus(times(a.upper, b.upper), times(a.lower, b.lower))
}

pub inline spec fn Two.flipped(self) -> Two { Two { upper: @lower, lower: @upper } }

pub inline spec fn cross(a: Two, b: Two) -> Int { dot(a, b.flipped()) }

pub inline spec fn Two.plus(self, other: Two) -> Two {
  Two { upper: plus(@upper, other.upper), lower: plus(@lower, other.lower) }
}

pub inline spec fn Two.shifted(self, count: Int) -> Two {
  Two { upper: shift_up(@upper, count), lower: shift_up(@lower, count) }
}

// The rows of a matrix.
pub spec data Mix { upper: Two, lower: Two }

pub inline spec fn Mix.of(self, two: Two) -> Two {
  Two { upper: dot(@upper, two), lower: dot(@lower, two) }
}

pub spec fn Mix.degree(self) -> Int { max(@upper.degree(), @lower.degree()) }

// The remainders, and two columns of cofactors. A column that isn't wanted is zero.
pub spec data Progress { remainders: Two, first: Two, second: Two }

pub spec fn Progress.after(self, mix: Mix) -> Progress {
  Progress { remainders: mix.of(@remainders), first: mix.of(@first), second: mix.of(@second) }
}

// Cofactors grow no faster than the remainders shrink, so this never rises.
pub spec fn Progress.load(self) -> Int {
  max(max(@first.degree(), @second.degree()), 0) + @remainders.degree()
}

// Whether every product and division that the steps can come to is of a size that's proved.
pub spec fn Progress.is_proved(self) -> Bool { @load() < proved_sizes.gcd_bits }

pub spec fn Progress.follows(self, start: Progress) -> Bool {
  gcd_of(@remainders.upper, @remainders.lower)
      == gcd_of(start.remainders.upper, start.remainders.lower)
    and cross(@first, @remainders) == cross(start.first, start.remainders)
    and cross(@second, @remainders) == cross(start.second, start.remainders)
    and cross(@first, @second) == cross(start.first, start.second)
    and @load() <= start.load()
}

pub proof fn dot_commutes(a: Two, b: Two) {
  claim dot(a, b) == dot(b, a), cross(a, b) == cross(b, a), cross(a, a) == 0

  algebra.times_commutes(a.upper, b.upper)
  algebra.cancel(times(a.upper, b.lower), times(a.lower, b.upper))
}

pub proof fn dot_of_sum(a: Two, b: Two, c: Two) {
  claim dot(a.plus(b), c) == plus(dot(a, c), dot(b, c)),
    dot(c, a.plus(b)) == plus(dot(c, a), dot(c, b))

  algebra.plus_times(a.upper, b.upper, c.upper)
  algebra.plus_times(a.lower, b.lower, c.lower)
  algebra.regroup(
    times(a.upper, c.upper),
    times(b.upper, c.upper),
    times(a.lower, c.lower),
    times(b.lower, c.lower),
  )
  dot_commutes(a.plus(b), c)
  dot_commutes(a, c)
  dot_commutes(b, c)
}

pub proof fn dot_of_shift(a: Two, count: Int, b: Two) {
  require count >= 0
  claim dot(a.shifted(count), b) == shift_up(dot(a, b), count),
    dot(b, a.shifted(count)) == shift_up(dot(b, a), count)

  algebra.shifted_times(a.upper, count, b.upper)
  algebra.shifted_times(a.lower, count, b.lower)
  algebra.shifted_sum(times(a.upper, b.upper), times(a.lower, b.lower), count)
  dot_commutes(a.shifted(count), b)
}

pub proof fn degree_of_dot(a: Two, b: Two) {
  claim dot(a, b) == 0
    or a.degree() >= 0 and b.degree() >= 0 and degree_of(dot(a, b)) <= a.degree() + b.degree()

  algebra.degree_of_times(a.upper, b.upper)
  algebra.degree_of_times(a.lower, b.lower)
  algebra.degree_of_plus(times(a.upper, b.upper), times(a.lower, b.lower))
}

proof fn products_regroup(a: Int, b: Int, c: Int, d: Int) {
  require a >= 0, b >= 0, c >= 0, d >= 0
  claim times(times(a, b), times(c, d)) == times(times(a, c), times(b, d))

  algebra.times_associates(a, b, times(c, d))
  algebra.times_commutes(b, c)
  algebra.times_associates(c, b, d)
}

proof fn product_of_sums(a: Int, b: Int, c: Int, d: Int) {
  require a >= 0, b >= 0, c >= 0, d >= 0
  claim times(plus(a, b), plus(c, d))
    == plus(plus(times(a, c), times(a, d)), plus(times(b, c), times(b, d)))

  algebra.plus_times(a, b, plus(c, d))
  algebra.times_plus(a, c, d)
  algebra.times_plus(b, c, d)
}

proof fn product_of_dots(r: Two, p: Two, s: Two, q: Two) {
  claim times(dot(r, p), dot(s, q)) == plus(
    plus(
      times(times(r.upper, s.upper), times(p.upper, q.upper)),
      times(times(r.upper, s.lower), times(p.upper, q.lower)),
    ),
    plus(
      times(times(r.lower, s.upper), times(p.lower, q.upper)),
      times(times(r.lower, s.lower), times(p.lower, q.lower)),
    ),
  )

  product_of_sums(
    times(r.upper, p.upper),
    times(r.lower, p.lower),
    times(s.upper, q.upper),
    times(s.lower, q.lower),
  )
  products_regroup(r.upper, p.upper, s.upper, q.upper)
  products_regroup(r.upper, p.upper, s.lower, q.lower)
  products_regroup(r.lower, p.lower, s.upper, q.upper)
  products_regroup(r.lower, p.lower, s.lower, q.lower)
}

// The determinant of a product is the product of the determinants.
proof fn cross_is_kept(mix: Mix, p: Two, q: Two) {
  require cross(mix.upper, mix.lower) == 1
  claim cross(mix.of(p), mix.of(q)) == cross(p, q)

  (r, s) = (mix.upper, mix.lower)
  product_of_dots(r, p, s, q)
  product_of_dots(s, p, r, q)
  algebra.times_commutes(r.upper, s.upper)
  algebra.times_commutes(r.upper, s.lower)
  algebra.times_commutes(r.lower, s.upper)
  algebra.times_commutes(r.lower, s.lower)
  (ad, bc, across, back) = (
    times(r.upper, s.lower),
    times(r.lower, s.upper),
    times(p.upper, q.lower),
    times(p.lower, q.upper),
  )
  product_of_sums(ad, bc, across, back)
  algebra.times_one(cross(p, q))
  ends_cancel(
    times(times(r.upper, s.upper), times(p.upper, q.upper)),
    times(times(r.lower, s.lower), times(p.lower, q.lower)),
    times(ad, across),
    times(ad, back),
    times(bc, across),
    times(bc, back),
  )
}

proof fn ends_cancel(first: Int, last: Int, a: Int, b: Int, c: Int, d: Int) {
  spec both = plus(plus(plus(first, a), plus(d, last)), plus(plus(first, c), plus(b, last)))
  claim both == plus(plus(a, b), plus(c, d))

  compare(both, plus(plus(a, b), plus(c, d)))
}

proof fn divides_dot(divisor: Int, a: Two, b: Two) {
  require divisor >= 0, divides(divisor, b.upper), divides(divisor, b.lower)
  claim divides(divisor, dot(a, b))

  algebra.divides_multiple(divisor, b.upper, a.upper)
  algebra.divides_sum(divisor, times(a.upper, b.upper), times(a.lower, b.lower))
}

pub proof fn unit_dots(two: Two) {
  spec (first, second) = (Two { upper: 1, lower: 0 }, Two { upper: 0, lower: 1 })
  claim dot(first, two) == two.upper, dot(second, two) == two.lower
}

proof fn gcd_is_kept(mix: Mix, two: Two) {
  require cross(mix.upper, mix.lower) == 1

  spec next = mix.of(two)
  claim gcd_of(next.upper, next.lower) == gcd_of(two.upper, two.lower)

  (before, after) = (gcd_of(two.upper, two.lower), gcd_of(next.upper, next.lower))
  (first, second) = (Two { upper: 1, lower: 0 }, Two { upper: 0, lower: 1 })
  algebra.gcd_is_greatest(two.upper, two.lower, 0)
  algebra.gcd_is_greatest(next.upper, next.lower, 0)
  cross_is_kept(mix, first, two)
  cross_is_kept(mix, second, two)
  unit_dots(two.flipped())
  divides_dot(after, mix.of(first), next.flipped())
  divides_dot(after, mix.of(second), next.flipped())
  algebra.same_gcd(two.upper, two.lower, next.upper, next.lower)
}

pub proof fn degree_after(mix: Mix, two: Two) {
  claim mix.of(two).degree()
    <= if two.degree() < 0 { -1 } else { max(mix.degree(), 0) + two.degree() }

  degree_of_dot(mix.upper, two)
  degree_of_dot(mix.lower, two)
}

pub proof fn steps_follow(start: Progress, mix: Mix) {
  require cross(mix.upper, mix.lower) == 1
  require mix.of(start.remainders).degree() + max(mix.degree(), 0) <= start.remainders.degree()
  claim start.after(mix).follows(start)

  gcd_is_kept(mix, start.remainders)
  cross_is_kept(mix, start.first, start.remainders)
  cross_is_kept(mix, start.second, start.remainders)
  cross_is_kept(mix, start.first, start.second)
  degree_after(mix, start.first)
  degree_after(mix, start.second)
}

// The matrix of one step, whose quotient is known.
pub inline spec fn step_by(quotient: Int) -> Mix {
  require quotient >= 0

  Mix { upper: Two { upper: 0, lower: 1 }, lower: Two { upper: 1, lower: quotient } }
}

pub proof fn one_step(quotient: Int, two: Two) {
  require quotient >= 0
  claim step_by(quotient).of(two)
    == Two { upper: two.lower, lower: plus(two.upper, times(quotient, two.lower)) }
}

pub proof fn division_follows(start: Progress, quotient: Int, remainder: Int) {
  spec (upper, lower) = (start.remainders.upper, start.remainders.lower)

  require quotient >= 0,
    remainder >= 0,
    lower > 0,
    algebra.is_division(upper, lower, quotient, remainder)

  spec next = start.after(step_by(quotient))
  claim next.follows(start), next.remainders == Two { upper: lower, lower: remainder }
  claim degree_of(quotient) <= start.remainders.degree()

  one_step(quotient, start.remainders)
  algebra.cancel(remainder, times(quotient, lower))
  algebra.degree_of_times(quotient, lower)
  algebra.degree_of_plus(times(quotient, lower), remainder)
  steps_follow(start, step_by(quotient))
}

// Once the lower remainder is zero, the upper one is the answer, and its cofactors make it.
pub proof fn the_end(end: Progress, a: Int, b: Int) {
  require a >= 0, b >= 0, end.remainders.lower == 0
  require end.follows(Progress {
    remainders: Two { upper: a, lower: b },
    first: Two { upper: 1, lower: 0 },
    second: Two { upper: 0, lower: 1 },
  })

  claim algebra.is_made(end.remainders.upper, end.first.upper, end.second.upper, a, b)

  (gcd, first, second) = (end.remainders.upper, end.first, end.second)
  unit_dots(Two { upper: b, lower: a })
  unit_dots(Two { upper: 1, lower: 0 })
  algebra.times_zero(first.upper)
  algebra.times_zero(second.upper)

  // The lower cofactors are what's left of the inputs once the gcd is divided out.
  prove a == times(second.lower, gcd) and b == times(first.lower, gcd)
  algebra.times_associates(first.upper, second.lower, gcd)
  algebra.times_commutes(first.lower, second.upper)
  algebra.plus_times(times(first.upper, second.lower), times(second.upper, first.lower), gcd)
  algebra.times_one(gcd)
}
