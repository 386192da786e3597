// Arithmetic by one shift for each bit. It's tests/plain.tests on whole words, so that it can judge
// thousands of bits, and like that file it must call none of the package's arithmetic.

// Bit i is the coefficient of x^i. The last word is never zero.
pub type Words = List<u64>

fn degree(words: [u64]) -> Int {
  top = words.last() else return -1
  64 * words.size - 1 - top.leading_zeros()
}

fn has_term(words: [u64], exponent: Int) -> Bool {
  ((words[exponent / 64] >> (exponent % 64)) & 1) == 1
}

fn add_shifted(edit to: Words, from: [u64], shift: Int) {
  (skipped, bits) = (shift / 64, shift % 64)
  to.grow_to(skipped + from.size + 1, 0)
  for i, word in from { to[skipped + i] ^= word <<% bits }
  if bits > 0 {
    for i, word in from { to[skipped + i + 1] ^= word >> (64 - bits) }
  }

  while to.last() == 0 { to.pop() }
}

fn sum(take a: Words, b: [u64]) -> Words {
  add_shifted(edit a, b, 0)
  a
}

pub fn product(a: [u64], b: [u64]) -> Words {
  var total = Words()
  for shift in 0..=degree(b) {
    if has_term(b, shift) { add_shifted(edit total, a, shift) }
  }

  total
}

pub fn remainder(take left: Words, divisor: [u64]) -> Words {
  while degree(left) >= degree(divisor) {
    add_shifted(edit left, divisor, degree(left) - degree(divisor))
  }

  left
}

pub fn gcd(take a: Words, take b: Words) -> Words {
  while not b.is_empty() { (a, b) = (b, remainder(a, b)) }
  a
}

// Rabin's test, with no shortcuts: it divides x^(2^n) + x for its degree n, and shares nothing with
// x^(2^d) + x for any smaller d that divides n.
pub fn is_irreducible(words: [u64]) -> Bool {
  n = degree(words)
  if n < 1 { return false }

  x = remainder([0b10], words)
  var power = copy x
  for d in 1..=n {
    power = remainder(product(power, power), words)
    if d < n and n % d == 0 and gcd(copy words, sum(copy power, x)) != [1] { return false }
  }

  power == x
}
