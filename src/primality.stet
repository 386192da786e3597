// Tells primes from other numbers, since one composite in a caller's list could make a period too
// long.

import big { Nat }

import ./all_ones

// This is exact below 2^64, and for a number of the form 2^n - 1. Otherwise it's Baillie and PSW's
// test, which every prime passes and no composite is known to.
pub fn is_prime(candidate: Nat) -> Bool {
  if candidate.bit_length() <= 2 { return candidate.has_bit(1) }
  if not candidate.is_odd() { return false }
  if candidate.count_ones() == candidate.bit_length() { return passes_lucas_lehmer(candidate) }

  // Their test only has the base 2, which passes a product of the primes that first divide the same
  // 2^n - 1. That's just what a table lists when it hasn't split a factor.
  passes_miller_rabin(candidate, 2)
    and passes_miller_rabin(candidate, 3)
    and passes_lucas(candidate)
}

// Lucas and Lehmer's test of 2^n - 1, for n > 2. It needs no division, so it's far quicker.
fn passes_lucas_lehmer(candidate: Nat) -> Bool {
  n = candidate.bit_length()
  minus_two = minus(candidate, 2)
  var term = Nat.from_u64(4)
  for _ in 2..n { term = all_ones.reduce(term.mul(term).add(minus_two), n) }
  term == candidate
}

// Modulo a prime, base^(prime - 1) is one, and one has no square roots but itself and minus one.
fn passes_miller_rabin(odd: Nat, base: u64) -> Bool {
  minus_one = minus(odd, 1)
  twos = minus_one.trailing_zeros() else return false
  var power = big.pow_mod(Nat.from_u64(base), minus_one.shr(twos), odd) else return false
  if power == Nat.from_u64(1) { return true }
  for _ in 0..twos {
    if power == minus_one { return true }
    power = remainder(power.mul(power), odd)
  }

  false
}

// The extra strong Lucas test. Its terms are V(0) = 2, V(1) = p and V(k + 1) = p V(k) - V(k - 1),
// for the first p from 3 up at which p^2 - 4 has the Jacobi symbol -1.
fn passes_lucas(odd: Nat) -> Bool {
  if odd.sqrt().pow(2) == odd { return false }  // A square has no such p.

  var p: u64 = 3
  loop {
    symbol = jacobi(Nat.from_u64(p * p - 4), copy odd)
    if symbol == -1 { break }
    if symbol == 0 { return odd == Nat.from_u64(p + 2) }  // It shares a factor with p + 2.
    p += 1
  }

  even = odd.add(Nat.from_u64(1))
  twos = even.trailing_zeros() else return false
  start = (Nat.from_u64(2), Nat.from_u64(p))
  (minus_two, minus_p) = (minus(odd, 2), minus(odd, p))

  // These are V(k) and V(k + 1), where k grows a bit at a time into the odd part of `even`.
  var term = copy start.0, next = copy start.1
  for place in reverse twos..even.bit_length() {
    between = remainder(term.mul(next).add(minus_p), odd)
    if even.has_bit(place) {
      (term, next) = (between, remainder(next.mul(next).add(minus_two), odd))
    } else {
      (term, next) = (remainder(term.mul(term).add(minus_two), odd), between)
    }
  }

  if (term, next) == start or (term, next) == (minus_two, minus_p) { return true }
  for _ in 1..twos {
    if term.is_zero() { return true }
    term = remainder(term.mul(term).add(minus_two), odd)
  }

  false
}

// Jacobi's symbol, by quadratic reciprocity. It's 0 if the two share a factor, or else 1 or -1.
fn jacobi(take top: Nat, take odd: Nat) -> Int {
  var is_negative = false
  while top.trailing_zeros() is some(twos) {
    top = top.shr(twos)
    if twos % 2 == 1 and odd.has_bit(1) != odd.has_bit(2) { is_negative = not is_negative }
    if top.has_bit(1) and odd.has_bit(1) { is_negative = not is_negative }
    (top, odd) = (remainder(odd, top), top)
  }

  if odd != Nat.from_u64(1) { 0 } else if is_negative { -1 } else { 1 }
}

fn minus(number: Nat, less: u64) -> Nat {
  number.checked_sub(Nat.from_u64(less)) else panic("the candidate is too small")
}

fn remainder(dividend: Nat, divisor: Nat) -> Nat {
  division = dividend.div_rem(divisor) else panic("the modulus is zero")
  division.remainder
}
