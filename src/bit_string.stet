// Strings of bits, which registers are started with and give.

must only panic explicitly

import ./algebra { has_term }
import ./poly { Poly }

// A string of exactly `size` bits, so zeros at either end count. They're the coefficients of
// `poly`, highest first, just as a number is written: 0011 has a size of 4, and is x + 1.
pub type BitString { pub readonly poly: Poly, pub readonly size: Size }
  claim @poly.degree() < @size

pub BitString is Equal

// Prints as `0011`, with the first bit on the left.
pub BitString is Shown {
  fn text(self) -> Text {
    var text = ""
    for at in 0..@size {
      text.push(if @bit(at) { '1' } else { '0' })
    }

    text
  }
}

// Writes a polynomial's coefficients as this many bits, highest first. Returns none if it needs
// more. So `from_poly(Poly.from_bytes(bytes), 8 * bytes.size)` reads each byte from its top bit.
pub fn BitString.from_poly(take poly: Poly, size: Size) -> BitString? {
  claim (result is none) == ((old poly).degree() >= size)
  claim if result is some(bits) { bits.poly == old poly and bits.size == size }

  if poly.degree() >= size { return none }
  BitString { poly, size }
}

// Reads the digits 0 and 1, with the first bit on the left. Returns none if there's anything else.
pub fn BitString.from_text(text: Str) -> BitString? {
  var packed = List.filled(text.size.ceil_div(64), u64(0))
  for at, digit in text.bytes {
    place = text.size - 1 - at
    packed[place / 64] |= u64(try digit.to_digit(2)) << (place % 64)
  }

  BitString.from_poly(Poly.from_words(packed), text.size)
}

// Whether this bit is a one. The first bit is number 0.
pub fn BitString.bit(self, at: Size) -> Bool {
  require at < @size
  claim result == has_term(@poly.value(), @size - 1 - at)

  @poly.bit(@size - 1 - at)
}

// The first `count` bits, or all of them if there are fewer.
pub fn BitString.first_bits(self, count: Size) -> BitString {
  claim result.size == min(count, @size)
  claim result.poly.value() == algebra.shift_down(@poly.value(), @size - result.size)

  size = min(count, @size)
  proof algebra.degree_of_shift_down(@poly.value(), @size - size)
  BitString { poly: @poly.shifted_down(@size - size), size }
}
