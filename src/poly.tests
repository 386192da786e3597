import /tests/plain
import /tests/samples { Sample, Texture, bits, mirror, sample }

// A small threshold makes short polynomials take all the paths that long ones do.
test "leaps and rounds take exactly the steps that shifts do" (
  a: Sample,
  b: Sample,
  goal: u8,
  shortest: u8,
) {
  var leaped = Pair { upper: a.poly(), lower: b.poly() }, leaped_steps = identity()
  advance(edit leaped, edit leaped_steps, goal, Int(shortest) / 2 + 1)

  var shifted = Pair { upper: a.poly(), lower: b.poly() }, shifted_steps = identity()
  step_by_shifts(edit shifted, edit shifted_steps, goal)

  expect leaped == shifted and leaped_steps == shifted_steps
}

// Takes steps until the lower remainder's degree is less than `goal`, a quotient's bit at a time.
fn step_by_shifts(edit remainders: Pair, edit cofactors: [Pair], goal: Size) {
  while remainders.lower.degree() >= goal {
    while remainders.upper.degree() >= remainders.lower.degree() {
      shift = remainders.upper.degree() - remainders.lower.degree()
      remainders.upper.add_shifted(remainders.lower, shift)
      for edit column in cofactors { column.upper.add_shifted(column.lower, shift) }
    }

    remainders.exchange()
    for edit column in cofactors { column.exchange() }
  }
}

test "long leaps take the steps that rounds do" {
  texture = each(Texture.all)
  start = Pair { upper: sample(9000, 1, texture), lower: sample(each(9000, 8000), 2, :sparse) }
  var leaped = copy start, leaped_steps = identity()
  advance(edit leaped, edit leaped_steps, 0, 550)

  var stepped = copy start, steps = identity()
  advance_by_rounds(edit stepped, edit steps, 0, :remainders)

  expect leaped == stepped and leaped_steps == steps
}

test "Berlekamp's method splits short polynomials as far as trial division can" {
  for word in 4..1024 {
    whole = Poly.from_word(u64(word))
    if whole.square_divisor_root().is_one() {
      pieces = split_by_berlekamp(whole)
      expect pieces.all(piece => plain.is_irreducible(plain.bits_of(piece)))
      expect Poly.from_factors(pieces.map(poly => Factor { poly, multiplicity: 1 })) == whole
    }
  }
}

test "two words get the cofactors that shifts give" (a: u64, b: u64) {
  start = Pair { upper: Poly.from_word(a), lower: Poly.from_word(b) }
  var shifted = copy start, steps = identity()
  step_by_shifts(edit shifted, edit steps, 0)

  expected = Bezout { gcd: shifted.upper, first: steps[0].upper, second: steps[1].upper }
  expect start.upper.extended_gcd(start.lower) == expected
}

// No degree is known to need more than three taps, so no search would show a slip with more.
test "taps go through every number of their weight, in order" {
  count = each(1..=7)
  var taps = List.filled_by(count, i => Size(i + 1))
  for word in 0..2048 by 2 {
    if word.count_ones() == count {
      expect Poly.from_exponents(taps) == Poly.from_word(u64(word))
      next_taps(edit taps)
    }
  }
}

test "recovery's checks refuse a register that doesn't fit, and one that isn't the shortest" {
  output = bits("10001001")
  expect fits(Poly.from_word(0b10011), output) and not fits(Poly.from_word(0b10001), output)
  expect not fits(Poly.zero(), output)
  for word in 0..512 {
    expect not rules_out_shorter(Poly.from_word(u64(word)), 5, output)
  }
}

// Only long polynomials are given a shortcut, so this gives short ones every kind.
test "a shortcut changes no factor" (pick: u8, other: u8, block: u8, last: u8) {
  trinomials = [(63, 1), (65, 18), (97, 6), (127, 1), (129, 5), (130, 3), (233, 74), (409, 87)].map(
    ((degree, tap)) => Poly.from_exponents([Size(degree), Size(tap), 0])
  )
  var polys: List<Poly> = [trinomials[6 + pick % 2]]
  if trinomials.get(other % 10) is some(second) { polys.push(mirror(second)) }
  expected = in_order(polys.map(poly => Factor { poly, multiplicity: 1 }))

  whole = Poly.from_factors(expected)
  var factoring = Factoring(whole)
  factoring.searches[0].planned = Shortcut {
    ring: Modulus(mirror(whole)),
    sieve: Sieve(1 + block % 8),
    last,
  }

  expect factoring.finish(whole) == expected
}
