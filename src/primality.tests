import ./mersenne

fn number(value: Int) -> Nat { Nat.from_u64(u64(value)) }

fn has_no_divisor(n: Int) -> Bool {
  n >= 2 and every divisor in 2..=n.isqrt() { n % divisor != 0 }
}

test "a small number is prime exactly if trial division says so" {
  for n in 0..5000 { expect is_prime(number(n)) == has_no_divisor(n) }
}

test "so is any number of up to 32 bits" (n: u32) {
  expect is_prime(number(n)) == has_no_divisor(n)
}

// These are the starts of A001262, A020229 and A217719 in the OEIS.
test "each part is fooled by just its published pseudoprimes" {
  composites = List.filled_by(3000, i => 2 * i + 5).filter(n => not has_no_divisor(n))
  expect composites.filter(n => passes_miller_rabin(number(n), 2)) == [2047, 3277, 4033, 4681]
  expect composites.filter(n => passes_miller_rabin(number(n), 3)) == [121, 703, 1891, 3281]
  expect composites.filter(n => passes_lucas(number(n))) == [989, 3239, 5777]
}

test "composites that fool Miller and Rabin's test to many bases are refused" {
  digits = each("1373653", "3215031751", "3825123056546413051", "3317044064679887385961981")
  composite = Nat.parse_decimal(digits) else panic("not a number")
  expect passes_miller_rabin(composite, 2) and passes_miller_rabin(composite, 3)
  expect not is_prime(composite)
}

// Both of these squares divide a number 2^n - 1, and pass to the base 2.
test "a square is refused" {
  square = number(each(1093, 3511)).pow(2)
  expect not passes_lucas(square) and not is_prime(square)
}

test "2^n - 1 is prime for just the published exponents" {
  found = List.filled_by(131, n => Size(n)).filter(n => is_prime(all_ones.of_length(n)))
  expect found == [2, 3, 5, 7, 13, 17, 19, 31, 61, 89, 107, 127]
  expect is_prime(all_ones.of_length(521)) and not is_prime(all_ones.of_length(523))
}

test "the package's own primes pass, and no product of two neighbors does" {
  primes = mersenne.built_in_primes(each(67, 101, 113, 120, 125, 1024))
  expect primes.all(is_prime)
  for i in 1..primes.size { expect not is_prime(primes[i - 1].mul(primes[i])) }
}
