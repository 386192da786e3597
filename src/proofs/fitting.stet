// What a product's residue says about the registers that make a string of bits.

part of algebra

// A register makes the bits exactly if its residue has a lower degree than it has.
pub proof fn residue_decides_fit(register: Int, bits: Int, size: Int) {
  require register >= 0, bits >= 0, degree_of(bits) < size
  claim makes(register, bits, size)
    == (degree_of(low_part(times(register, bits), size)) < degree_of(register) <= size)

  n = degree_of(register)
  if 0 <= n <= size {
    (top, start) = (top_of(register, bits), shift_down(bits, size - n))
    output = output_of(register, start, size)
    cleared = shift_up(shift_down(top, size - n), size - n)
    prove top_of(register, output) == cleared by {
      steps_bring_down_zeros(register, start, size)
      top_of_first_bits(register, stepped(register, start, size), n)
      compare(shift_down(shift_up(shift_down(top, size - n), size), n), cleared)
    }

    prove if cleared == top { output == bits } by {
      top_decides_quotient(times(register, bits), register, bits)
      top_decides_quotient(times(register, bits), register, output)
    }

    zeros_in_middle(times(register, bits), n, size)
  }
}

// Two ways to say that the coefficients from x^low to x^(high - 1) are zeros.
proof fn zeros_in_middle(p: Int, low: Int, high: Int) {
  require p >= 0, 0 <= low <= high

  spec top = shift_down(p, low)
  spec cleared = shift_up(shift_down(top, high - low), high - low)
  claim (cleared == top) == (degree_of(low_part(p, high)) < low)
}

// A factor's high bits don't affect a product's low ones.
proof fn low_product(a: Int, b: Int, size: Int) {
  require a >= 0, b >= 0, size >= 0
  claim low_part(times(a, low_part(b, size)), size) == low_part(times(a, b), size)

  (low, high) = (low_part(b, size), shift_down(b, size))
  split(b, size)
  times_plus(a, low, shift_up(high, size))
  times_shifted(a, high, size)
  compare(
    low_part(times(a, low), size),
    low_part(plus(times(a, low), shift_up(times(a, high), size)), size),
  )
}

// Massey's lemma. If a short register made the bits, then it times the misfit's residue would equal
// the misfit times its own residue, but the first of those has the higher degree.
pub proof fn misfit_rules_out(register: Int, misfit: Int, bits: Int, size: Int) {
  require register >= 0, misfit >= 0, bits >= 0, degree_of(bits) < size

  spec missed = degree_of(low_part(times(misfit, bits), size))
  claim if 0 <= degree_of(misfit) <= missed < size - degree_of(register) {
    not makes(register, bits, size)
  }

  residue_decides_fit(register, bits, size)
  if register > 0 and 0 <= degree_of(misfit) <= missed < size - degree_of(register) {
    residues_cross(register, misfit, bits, size)
  }
}

proof fn residues_cross(register: Int, misfit: Int, bits: Int, size: Int) {
  spec own = low_part(times(register, bits), size)
  spec missed = low_part(times(misfit, bits), size)

  require register > 0, misfit > 0, bits >= 0
  require degree_of(misfit) <= degree_of(missed) < size - degree_of(register)

  claim degree_of(own) >= degree_of(register)

  prove low_part(times(register, missed), size) == low_part(times(misfit, own), size) by {
    low_product(register, times(misfit, bits), size)
    low_product(misfit, times(register, bits), size)
    times_associates(register, misfit, bits)
    times_commutes(register, misfit)
  }

  degree_of_times(register, missed)
  degree_of_low_part(times(register, missed), size)
  degree_of_low_part(times(misfit, own), size)
}
