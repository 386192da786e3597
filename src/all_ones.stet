// Arithmetic with the number 2^n - 1, which is n ones in binary.

import big { Nat }

// 2^n - 1.
pub fn of_length(n: Size) -> Nat {
  Nat.from_limbs(List.filled(n.ceil_div(64), u64.max_value())).low_bits(n)
}

// The remainder by 2^n - 1, except that a positive multiple of 2^n - 1 gives 2^n - 1 itself.
pub fn reduce(take value: Nat, n: Size) -> Nat {
  require n >= 1

  while value.bit_length() > n { value = value.shr(n).add(value.low_bits(n)) }
  value
}

// Whether this divides 2^n - 1 and isn't one. That number isn't built, since n can be huge.
pub fn has_divisor(n: Size, divisor: Nat) -> Bool {
  if is_long_all_ones(divisor) { return n % divisor.bit_length() == 0 }
  divisor.bit_length() <= n
    and big.pow_mod(Nat.from_u64(2), Nat.from_u64(u64(n)), divisor) == Nat.from_u64(1)
}

// The greatest power that divides 2^n - 1, of a base that does.
pub fn greatest_dividing_power(n: Size, base: Nat) -> Nat {
  var power = copy base
  if is_long_all_ones(base) { return power }
  loop {
    next = power.mul(base)
    if not has_divisor(n, next) { return power }
    power = next
  }
}

// The longest known primes are 2^k - 1, which needs no long division. It divides 2^n - 1 exactly if
// k divides n. Its square would also need it to divide n / k, and at this length no n is so large.
fn is_long_all_ones(divisor: Nat) -> Bool {
  divisor.bit_length() > 64 and divisor.count_ones() == divisor.bit_length()
}
