// Looks for a sparse polynomial's roots in small fields. It has one in GF(2^d) if it has a factor
// of degree d.

pub const max_degree = 13

// The smallest primitive polynomial of each degree from 2 on.
const moduli: [u16; 12] = [
  0x7, 0xb, 0x13, 0x25, 0x43, 0x83, 0x11d, 0x211, 0x409, 0x805, 0x1053, 0x201b,
]

data SmallField {
  // The powers of a generator, up to the one that comes back to 1.
  powers: List<u16>,
  // The logarithm of one root of each irreducible polynomial of the field's degree.
  roots: List<u16>,
}

const fields: List<SmallField> = List.filled_by(moduli.size, i => small_field(i + 2, moduli[i]))

fn small_field(degree: Size, modulus: u16) -> SmallField {
  require 2 <= degree <= max_degree

  order = (1 << degree) - 1
  var powers = List<u16>(), power: u16 = 1
  for _ in 0..=order {
    powers.push(power)
    power = (power <<% 1) ^ if power > order / 2 { modulus } else { 0 }
  }

  // A root's conjugates have its logarithm times a power of two.
  var roots = List<u16>()
  for log in 1..order {
    if every i in 1..degree { (log << i) % order > log } { roots.push(u16(log)) }
  }

  SmallField { powers, roots }
}

// Whether the polynomial with these exponents has a factor whose degree is from 2 to `limit`.
pub fn has_root(exponents: [Size], limit: Size) -> Bool {
  require limit <= max_degree

  var values = [u16(0); 630]
  for degree in 2..=limit {
    field = fields[degree - 2]
    order = (1 << degree) - 1
    edit totals = values[..field.roots.size]
    totals.fill(0)
    for exponent in exponents {
      reduced = exponent % order
      for i, root in field.roots {
        // Adding the high bits to the low ones doesn't change a number modulo the order.
        log = Int(root) * reduced
        folded = (log & order) + (log >> degree)
        totals[i] ^= field.powers[(folded & order) + (folded >> degree)]
      }
    }

    if totals.has(0) { return true }
  }

  false
}
