// Recovering a register from its output.
//
// Multiply N bits by a register of degree L. Each coefficient from x^L to x^(N - 1) is then a bit
// plus the taps that should have made it. So the register fits exactly if the product's *residue*,
// which is its remainder by x^N, has a degree less than L. Euclid's algorithm on x^N and the bits
// gives ever longer cofactors with ever shorter residues, and the first that fits is the shortest.

part of poly

// If `is_unique` is false, other registers of the same degree make the bits too, and more bits
// would be needed to tell them apart.
pub data Recovery { poly: Poly, is_unique: Bool }

// Whether this makes all the bits, when it's started with the first of them.
pub spec fn Poly.makes(self, bits: BitString) -> Bool {
  algebra.makes(@value(), bits.poly.value(), bits.size)
}

// Whether recovery's checks are proved for a register of this degree. They multiply it by the bits,
// which otherwise goes through a Fourier transform.
pub spec fn is_proved_recovery(degree: Int, bits: BitString) -> Bool {
  degree < proved_sizes.shorter_factor_bits or bits.size < proved_sizes.longer_factor_bits
}

// The register of least degree L that makes all these bits when it's started with the first L of
// them. If there are several, this is the smallest as a number. It may be divisible by x.
pub fn Poly.recover(bits: BitString) -> Recovery {
  claim 0 <= result.poly.degree() <= bits.size
  claim if is_proved_recovery(result.poly.degree(), bits) {
    result.poly.makes(bits) and every other: Poly {
      other.degree() >= result.poly.degree() or not other.makes(bits)
    }
  }

  Pair { upper: misfit, lower: fit } = last_misfit_and_first_fit(bits)

  // Adding the misfit times anything of up to this many bits gives another fit, and there are no
  // others. The smallest has zeros wherever those multiples have their leading terms.
  free_bits = 2 * fit.degree() - bits.size
  is_unique = free_bits <= 0
  var poly = copy fit
  if not is_unique {
    low = fit.low_bits(misfit.degree() + free_bits)
    poly = poly.plus(low).plus(divide(low, misfit).remainder)
  }

  if not fits(poly, bits) { panic("a recovered register doesn't make the bits") }
  if not rules_out_shorter(misfit, poly.degree(), bits) {
    panic("a recovered register may not be the shortest")
  }

  Recovery { poly, is_unique }
}

// Two successive cofactors. The misfit is zero if the polynomial one fits.
fn last_misfit_and_first_fit(bits: BitString) -> Pair {
  var residues = Pair { upper: Poly.one().shifted_up(bits.size), lower: bits.poly }
  var cofactors = [Pair { upper: Poly.zero(), lower: Poly.one() }]

  // A cofactor's degree is N less that of the residue before its own. So none fits until a residue
  // is less than half as long as the bits, and if that one's doesn't, the next one's does.
  advance(edit residues, edit cofactors, bits.size.ceil_div(2), min_leap)
  if residues.lower.degree() >= cofactors[0].lower.degree() {
    step_by_division(edit residues, edit cofactors)
  }

  cofactors[0]
}

fn residue(register: Poly, bits: BitString) -> Poly {
  claim if is_proved_product(register, bits.poly) {
    result.value() == low_part(times(register.value(), bits.poly.value()), bits.size)
  }

  register.times(bits.poly).low_bits(bits.size)
}

fn fits(register: Poly, bits: BitString) -> Bool {
  claim if result { 0 <= register.degree() <= bits.size }
  claim if is_proved_recovery(register.degree(), bits) { result == register.makes(bits) } by {
    algebra.residue_decides_fit(register.value(), bits.poly.value(), bits.size)
  }

  residue(register, bits).degree() < register.degree() <= bits.size
}

// Whether this misfit shows that no register of less than this degree fits. By Massey's lemma, none
// does if the misfit's degree is no more than its residue's, and that's at most N - degree.
fn rules_out_shorter(misfit: Poly, degree: Int, bits: BitString) -> Bool {
  claim if result and is_proved_recovery(degree, bits) {
    every other: Poly { other.degree() >= degree or not other.makes(bits) }
  }

  spec missed = degree_of(low_part(times(misfit.value(), bits.poly.value()), bits.size))
  spec is_witness = 0 <= misfit.degree() <= missed <= bits.size - degree
  prove every other: Poly {
    if is_witness and other.degree() < degree { not other.makes(bits) }
  } by {
    algebra.misfit_rules_out(other.value(), misfit.value(), bits.poly.value(), bits.size)
  }

  if degree == 0 { return true }
  misfit.degree() < degree
    and 0 <= misfit.degree() <= residue(misfit, bits).degree() <= bits.size - degree
}
