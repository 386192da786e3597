// Reading and writing polynomials as text and bytes.

part of poly

// Prints as `x^8 + x^4 + x^3 + x + 1`.
pub Poly is Shown {
  fn text(self) -> Text {
    if @is_zero() { return "0" }
    @exponents().map(term_text).join(" + ")
  }
}

fn term_text(exponent: Size) -> Text {
  match exponent {
    0 => "1"
    1 => "x"
    else => "x^{exponent}"
  }
}

// Reads hexadecimal digits in either case, highest first, after an optional `0x` or `0X`. Returns
// none if there are no digits, or there's anything else.
pub fn Poly.from_hex(text: Str) -> Poly? {
  claim never panics

  digits = (text.strip_prefix("0x") else text.trim_prefix("0X")).bytes
  if digits.is_empty() { return none }

  var packed = List.filled(digits.size.ceil_div(16), u64(0))
  for at, digit in digits {
    place = digits.size - 1 - at
    packed[place / 16] |= u64(try digit.to_digit(16)) << (4 * (place % 16))
  }

  Poly.from_words(packed)
}

// Lowercase hexadecimal digits, with no prefix and no leading zeros. Zero is "0".
pub fn Poly.hex(self) -> Text {
  top = @words().last() else return "0"
  var text = top.hex(1)
  for word in reverse @words()[..@words().size - 1] { text.add(word.hex(16)) }
  text
}

// Reads a bit string in which the first byte's top bit is the highest coefficient.
pub fn Poly.from_bytes(bytes: [u8]) -> Poly {
  claim never panics

  Poly.built(bytes.size.ceil_div(8), (edit packed) => {
    whole = bytes.size / 8
    for at in 0..whole { packed[at] = bytes.load_be64(bytes.size - 8 * at - 8) }
    rest = bytes[..bytes.size % 8]
    for at, byte in rest { packed[whole] |= u64(byte) << (8 * (rest.size - 1 - at)) }
  })
}

// The shortest bytes that `from_bytes` reads as this polynomial. Zero has none.
pub fn Poly.bytes(self) -> List<u8> {
  count = (@degree() + 1).ceil_div(8)
  List.filled_by(count, at => {
    place = count - 1 - at
    u8.wrap(@words()[place / 8] >> (8 * (place % 8)))
  })
}
