// A way past the degrees that have no factor, for a long polynomial whose squares are quick. It
// can tell that there's a factor, but leaves finding it to the search by degrees.

part of poly

// The search by degrees only takes a shortcut if it has found nothing up to this degree.
const shortcut_start = 64

// Each step costs a greatest common divisor, so it sieves at least this many degrees.
const min_shortcut_step = 64

// This sieves up to the degree `last`, and if it has found nothing, tests for irreducibility.
type Shortcut { ring: Modulus, sieve: Sieve, last: Size }

// What a step shows: that there's no factor of up to some degree, none at all, or one somewhere.
type Finding = clear_to(Size) | irreducible | reducible

// A reducible polynomial mustn't be slower for the test. So that only comes once the sieve has
// saved about as much time as it takes, and a polynomial whose squares save too little gets
// neither.
fn Shortcut.of(own_ring: Modulus) -> Shortcut? {
  poly = own_ring.poly
  if poly.degree() < max_berlekamp_degree or own_ring.reduction() is :barrett { return none }

  is_sparse = poly.weight() <= max_sparse_weight
  ring = if is_sparse { ring_either_way_up(poly.exponents()) } else { copy own_ring }
  ratio = ring.squares_per_product()
  sieve = Sieve(ratio.isqrt())
  if poly.degree() > max_berlekamp_degree {
    return if ratio >= 4 { Shortcut { ring, sieve, last: 2 * poly.degree() / ratio } } else { none }
  }

  // Berlekamp's method gains nothing from the sieve, so the test has to be small beside it.
  if ratio >= 10 { Shortcut { ring, sieve, last: last_before_berlekamp(poly) } } else { none }
}

// Goes on from the degree `searched`, up to which there's no factor.
fn Shortcut.step(edit self, searched: Size) -> Finding {
  if searched >= @last {
    return if passes_rabin(@ring) { :irreducible } else { :reducible }
  }

  // The batches repeat a step that finds a factor, so it can't be much longer than those before.
  goal = @sieve.end_of_block(min(searched + max(searched / 2, min_shortcut_step), @last))
  if @sieve.finds_factor(@ring, goal) { :reducible } else { :clear_to(@sieve.passed) }
}
