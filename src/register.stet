// Running a shift register.
//
// A register's output is the quotient of a long division by its polynomial, with zeros brought down
// forever. Its state is the remainder so far, so each step multiplies the state by x.

part of poly

pub data ZeroIsNoRegister {}

ZeroIsNoRegister is Shown {
  fn text(self) -> Text { "the zero polynomial isn't a register" }
}

pub data WrongStartSize { needed: Size, given: Size }

WrongStartSize is Shown {
  fn text(self) -> Text {
    "the register starts with {@needed} bits, but was given {@given}"
  }
}

// Runs this polynomial, of degree n, as a register, and gives `count` bits after the first `skip`.
//
// Its first n bits are `start`. After those, bit k + n is the exclusive-or of the bits k + i, for
// each lower term x^i. A skip takes one square for each of its binary digits.
pub fn Poly.run(self, start: BitString, count: Size, skip: Nat = Nat.zero()) -> BitString
    fails ZeroIsNoRegister | WrongStartSize {
  claim if @is_zero() {
    fails ZeroIsNoRegister
  } else if start.size != @degree() {
    fails WrongStartSize
  } else {
    succeeds and result.size == count
  }

  // Skipping gives the same bits as stepping.
  claim if succeeds and @degree() <= proved_sizes.modulus_degree {
    result.poly.value()
      == low_part(algebra.output_of(@value(), start.poly.value(), skip.value() + count), count)
  }

  if @is_zero() { fail ZeroIsNoRegister {} }
  if start.size != @degree() { fail WrongStartSize { needed: @degree(), given: start.size } }

  // This is the one state whose quotient begins with `start`.
  state = @times(start.poly).shifted_down(start.size)
  ring = Modulus(self)
  skipped = ring.multiply(state, ring.power_of_x(skip))
  division = divide(skipped.shifted_up(count), self)
  proof if @degree() <= proved_sizes.modulus_degree {
    algebra.skipping_is_stepping(@value(), start.poly.value(), skip.value(), count)
    algebra.division_is_unique(
      shift_up(skipped.value(), count),
      @value(),
      division.quotient.value(),
      division.remainder.value(),
    )
  }

  BitString.from_poly(division.quotient, count) else panic("a register gave too many bits")
}
