// Arithmetic as it's done by hand, a bit at a time. The package is compared with this, so it must
// call none of the package's arithmetic.

import carryless { Poly }

// Item i is the coefficient of x^i. The last item is never false.
pub type Bits = List<Bool>

pub fn bits_of(poly: Poly) -> Bits {
  var bits = Bits()
  for word in poly.words() {
    for i in 0..64 { bits.push(((word >> i) & 1) == 1) }
  }

  trim(edit bits)
  bits
}

fn trim(edit bits: Bits) {
  while bits.last() == false { bits.pop() }
}

pub fn add_shifted(edit to: Bits, from: Bits, shift: Int) {
  to.grow_to(from.size + shift, false)
  for i, bit in from { to[i + shift] = to[i + shift] != bit }
  trim(edit to)
}

pub fn sum(take a: Bits, b: Bits) -> Bits {
  add_shifted(edit a, b, 0)
  a
}

pub fn product(a: Bits, b: Bits) -> Bits {
  var total = Bits()
  for shift, bit in b {
    if bit { add_shifted(edit total, a, shift) }
  }

  total
}

// Long division. Returns the quotient and the remainder.
pub fn divide(take left: Bits, divisor: Bits) -> (Bits, Bits) {
  var quotient = Bits()
  while left.size >= divisor.size {
    shift = left.size - divisor.size
    add_shifted(edit quotient, [true], shift)
    add_shifted(edit left, divisor, shift)
  }

  (quotient, left)
}

pub fn gcd(take a: Bits, take b: Bits) -> Bits {
  while not b.is_empty() { (a, b) = (b, divide(a, b).1) }
  a
}

// Tries every divisor that's up to half as long.
pub fn is_irreducible(bits: Bits) -> Bool {
  if bits.size < 2 { return false }
  for number in 2..(1 << bits.size.ceil_div(2)) {
    divisor = List.filled_by(number.bit_width(), i => ((number >> i) & 1) == 1)
    if divide(bits, divisor).1.is_empty() { return false }
  }

  true
}

// Ben-Or's test: it shares nothing with x^(2^d) + x for any d up to half its degree.
pub fn is_irreducible_by_gcds(bits: Bits) -> Bool {
  if bits.size < 2 { return false }
  x: Bits = [false, true]
  var power = copy x
  for _ in 0..(bits.size - 1) / 2 {
    power = divide(product(power, power), bits).1
    if gcd(bits, sum(power, x)) != [true] { return false }
  }

  true
}

// A register's first `count` bits, a step at a time.
pub fn run(register: Bits, start: [Bool], count: Size) -> List<Bool> {
  degree = register.size - 1
  var output = copy start
  for k in 0..count - degree {
    var next = false
    for i in 0..degree {
      if register[i] { next = next != output[k + i] }
    }

    output.push(next)
  }

  output.truncate(count)
  output
}

// Leaves out the factors of x, and then multiplies by x until that comes back to one.
pub fn period(bits: Bits) -> Int {
  divisor = copy bits[(bits.find(true) else panic("zero has no period"))..]
  one = divide([true], divisor).1
  var power = copy one, steps = 0
  loop {
    power = divide(product(power, [false, true]), divisor).1
    steps += 1
    if power == one { return steps }
  }
}

pub fn makes(register: Bits, output: [Bool]) -> Bool {
  run(register, output[..register.size - 1], output.size) == output
}

// All the registers of the least degree that make this output, smallest first, by trying each.
pub fn shortest_registers(output: [Bool]) -> List<Bits> {
  var found = List<Bits>()
  for degree in 0..=output.size {
    for number in 1 << degree..2 << degree {
      register = List.filled_by(degree + 1, i => ((number >> i) & 1) == 1)
      if makes(register, output) { found.push(register) }
    }

    if not found.is_empty() { break }
  }

  found
}

// The least degree of a register that makes this output, by Berlekamp and Massey's method. Its
// polynomials have their bits in the opposite order to a register's.
pub fn shortest_degree(output: [Bool]) -> Int {
  var current: Bits = [true], earlier: Bits = [true], degree = 0, gap = 1
  for k in 0..output.size {
    var is_wrong = false
    for i, tap in current {
      if tap { is_wrong = is_wrong != output[k - i] }
    }

    if is_wrong {
      before = copy current
      add_shifted(edit current, earlier, gap)
      if 2 * degree <= k { (earlier, degree, gap) = (before, k + 1 - degree, 0) }
    }

    gap += 1
  }

  degree
}
