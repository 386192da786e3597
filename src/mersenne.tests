import random

const listed: List<Size> = List.filled_by(128, i => Size(i + 1)) + [256, 512, 1024]

test "2^n - 1 is made of its listed primes, and of nothing else" {
  for n in listed {
    var rest = all_ones.of_length(n)
    expect rest.add(Nat.from_u64(1)) == Nat.from_u64(2).pow(n)
    for prime in built_in_primes(n) {
      before = copy rest
      while rest.div_rem(prime) is some(division) and division.remainder.is_zero() {
        rest = division.quotient
      }

      expect rest != before
    }

    expect rest == Nat.from_u64(1)
  }
}

// Miller and Rabin's test. Every factor of 2^n - 1 passes Fermat's to the base 2, so that isn't
// used.
fn is_probably_prime(candidate: Nat) -> Bool {
  one = Nat.from_u64(1)
  even = candidate.checked_sub(one) else return false
  twos = even.trailing_zeros() else return false
  for base in [3, 5, 7, 11, 13, 17, 19, 23, 29, 31, 37, 41].map(n => Nat.from_u64(u64(n))) {
    if base == candidate { return true }
    powers = List.filled_by(twos, i => big.pow_mod(base, even.shr(twos - i), candidate))
    if powers[0] != one and not powers.any(power => power == even) { return false }
  }

  true
}

test "every listed prime is prime" {
  for n in listed {
    for digits in new_primes(n).words() {
      expect Nat.parse_decimal(digits) is some(prime) and is_probably_prime(prime)
    }
  }
}

test "the test for primes refuses the other numbers 2^n - 1" {
  found = listed.filter(n => is_probably_prime(all_ones.of_length(n)))
  expect found == [2, 3, 5, 7, 13, 17, 19, 31, 61, 89, 107, 127]
}

test "each listed degree's primes are picked out of one list of them all" {
  all = listed.flat_map(n => new_primes(n).words().filter_map(digits => Nat.parse_decimal(digits)))
  for n in listed { expect given_primes(n, all) == built_in_primes(n) }
}

test "a list covers a degree exactly if it has all the primes" (pick: u8, seed: u32) {
  var rng = random.new(seed)
  n = listed[1 + pick % 127]
  needed = built_in_primes(n)
  var given = needed.filter(_ => rng.chance(0.9))
  for _ in 0..rng.below(6) {
    prime = needed[rng.below(needed.size)]
    given.push(if rng.chance(0.7) { prime.mul(needed[rng.below(needed.size)]) } else { prime })
  }

  if rng.chance(0.3) { given.push(all_ones.of_length(n)) }
  rng.shuffle(edit given)
  match given_primes(n, given) {
    some(found) => expect found.size == needed.size and needed.all(prime => found.has(prime))
    none => expect not needed.all(prime => given.has(prime))
  }
}
