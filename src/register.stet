// Running a shift register.
//
// A register's output is the quotient of a long division by its polynomial, with zeros brought down
// forever. Its state is the remainder so far, so each step multiplies the state by x.

part of poly

pub data ZeroIsNoRegister {}

ZeroIsNoRegister is Shown {
  fn text(self) -> Text { "the zero polynomial isn't a register" }
}

pub data WrongStartSize { needed: Size, given: Size }

WrongStartSize is Shown {
  fn text(self) -> Text {
    "the register starts with {@needed} bits, but was given {@given}"
  }
}

// Runs this polynomial, of degree n, as a register, and gives `count` bits after the first `skip`.
//
// Its first n bits are `start`. After those, bit k + n is the exclusive-or of the bits k + i, for
// each lower term x^i. A skip takes one square for each of its binary digits.
pub fn Poly.run(self, start: BitString, count: Size, skip: Nat = Nat.zero()) -> BitString
    fails ZeroIsNoRegister | WrongStartSize {
  if @is_zero() { fail ZeroIsNoRegister {} }
  if start.size != @degree() { fail WrongStartSize { needed: @degree(), given: start.size } }

  // This is the one state whose quotient begins with `start`.
  state = @times(start.poly).shifted_down(start.size)
  ring = Modulus(self)
  skipped = ring.multiply(state, ring.power_of_x(skip))
  quotient = divide(skipped.shifted_up(count), self).quotient
  BitString.from_poly(quotient, count) else panic("a register gave too many bits")
}
