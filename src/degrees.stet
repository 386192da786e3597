// The search for factors by their degrees, lowest first. Once the factors of lower degree are gone,
// what a polynomial shares with x^(2^d) + x is the product of its factors of degree d.

part of poly

// One greatest common divisor costs as much as several degrees do, so this many share one.
const max_batch_size = 64

// Berlekamp's method takes n^2 / 32 bytes for degree n, which is 128 MB here. Anything longer is
// searched by degrees until it's no longer than this.
const max_berlekamp_degree = 1 << 16

// The search by degrees is much quicker than Berlekamp's method if all the factors are short, so it
// gets about a tenth of the time that that would take.
fn last_before_berlekamp(rest: Poly) -> Size { 16 + rest.degree().pow(2) / 8_000_000 }

fn is_berlekamp_due(rest: Poly, searched: Size) -> Bool {
  rest.degree() <= max_berlekamp_degree and searched >= last_before_berlekamp(rest)
}

// A way past the degrees that have no factor, for a long polynomial whose squares are quick. It
// sieves up to the degree `last`, and if it has found nothing, tests for irreducibility.
type Shortcut { ring: Modulus, sieve: Sieve, last: Size }

// A reducible polynomial mustn't be slower for the test. So that only comes once the sieve has
// saved about as much time as it takes, and a polynomial whose squares save too little gets
// neither.
fn Shortcut.of(own_ring: Modulus) -> Shortcut? {
  poly = own_ring.poly
  if poly.degree() < max_berlekamp_degree or own_ring.reduction() is :barrett { return none }

  is_sparse = poly.weight() <= max_sparse_weight
  ring = if is_sparse { ring_either_way_up(poly.exponents()) } else { copy own_ring }
  ratio = ring.squares_per_product()
  sieve = Sieve(ratio.isqrt())
  if poly.degree() > max_berlekamp_degree {
    return if ratio >= 4 { Shortcut { ring, sieve, last: 2 * poly.degree() / ratio } } else { none }
  }

  // Berlekamp's method gains nothing from the sieve, so the test has to be small beside it.
  if ratio >= 10 { Shortcut { ring, sieve, last: last_before_berlekamp(poly) } } else { none }
}

// A product of different irreducible polynomials that all have this degree.
data Group { product: Poly, degree: Size, multiplicity: Size }

type DegreeSearch {
  // This has no repeated factor, and none of up to the degree `searched`.
  rest: Poly,
  multiplicity: Size,
  searched: Size,
  // This is taken if the first batches find nothing, and dropped as soon as a factor shows.
  shortcut: Shortcut?,
  // The modulus is a multiple of `rest`. Except during a shortcut, `power` is the remainder of
  // x^(2^searched).
  ring: Modulus,
  power: Poly,
}

fn DegreeSearch.new(take squarefree: Poly, multiplicity: Size) -> DegreeSearch {
  ring = Modulus(squarefree)
  shortcut = Shortcut.of(ring)
  DegreeSearch { rest: squarefree, multiplicity, searched: 0, shortcut, ring, power: Poly.x() }
}

fn DegreeSearch.is_done(self) -> Bool { @rest.is_one() }

// Searches some more degrees, or finishes.
fn DegreeSearch.step(edit self, edit found: List<Group>) {
  if @searched >= @rest.degree() / 2 {
    @finish_as_irreducible(edit found)
  } else if @searched >= max_batch_size and @shortcut.take() is some(shortcut) {
    @follow(shortcut, edit found)
  } else if is_berlekamp_due(@rest, @searched) {
    pieces = split_by_berlekamp(replace(edit @rest, Poly.one()))
    for piece in take pieces { found.push(@group_of_one(piece)) }
  } else {
    @search_batch(edit found)
  }
}

fn DegreeSearch.finish_as_irreducible(edit self, edit found: List<Group>) {
  found.push(@group_of_one(replace(edit @rest, Poly.one())))
}

// Takes one step of a shortcut, and puts it back if there's more of it to take.
fn DegreeSearch.follow(edit self, take shortcut: Shortcut, edit found: List<Group>) {
  if @searched < shortcut.last {
    // The batches repeat a step that finds a factor, so it can't be much longer than those before.
    goal = min(@searched + max(@searched / 2, max_batch_size), shortcut.last)
    if not shortcut.sieve.finds_factor(shortcut.ring, shortcut.sieve.end_of_block(goal)) {
      @searched = shortcut.sieve.passed
      @shortcut = shortcut
      return
    }
  } else if passes_rabin(shortcut.ring) {
    @finish_as_irreducible(edit found)
    return
  }

  @power = @ring.square_repeatedly(Poly.x(), @searched)
}

fn DegreeSearch.group_of_one(self, take irreducible: Poly) -> Group {
  Group { degree: irreducible.degree(), product: irreducible, multiplicity: @multiplicity }
}

fn DegreeSearch.search_batch(edit self, edit found: List<Group>) {
  // The first batches are short, since they're the likeliest to find something.
  size = min(@searched.clamp(16, max_batch_size), @rest.degree() / 2 - @searched)
  var probes = List<Poly>(), suspects = Poly.one()
  for _ in 0..size {
    @power = @ring.square(@power)
    probe = @power.plus(Poly.x())
    suspects = @ring.multiply(suspects, probe)
    probes.push(probe)
  }

  shared = @rest.gcd(suspects)
  if not shared.is_one() {
    @shortcut = none
    @rest = divide(@rest, shared).quotient
    @split_batch(shared, probes, edit found)

    // Any multiple of `rest` will do as the modulus, and one that folds is worth some length.
    if @ring.reduction() is :barrett or 3 * @rest.degree() < @ring.poly.degree() {
      @ring = Modulus(@rest)
      @power = @ring.reduce(@power)
    }
  }

  @searched += size
}

// Sorts what a batch found by degree. Probe i is x^(2^d) + x for the degree d = `searched` + 1 + i.
fn DegreeSearch.split_batch(self, take rest: Poly, probes: [Poly], edit found: List<Group>) {
  for at, probe in probes {
    degree = @searched + 1 + at
    if rest.degree() < 2 * degree { break }

    shared = rest.gcd(probe)
    if not shared.is_one() {
      rest = divide(rest, shared).quotient
      found.push(Group { product: shared, degree, multiplicity: @multiplicity })
    }
  }

  if not rest.is_one() { found.push(@group_of_one(rest)) }
}

// Cantor and Zassenhaus's method. The trace of a random polynomial is 0 modulo about half of the
// factors, and 1 modulo the others.
fn Group.split(take self, edit found: List<Factor>) {
  // The seed only affects how long this takes, and a fixed one needs no port.
  var rng = random.new(0), waiting: List<Poly> = [take @product]
  while waiting.pop() is some(piece) {
    if piece.degree() == @degree {
      found.push(Factor { poly: piece, multiplicity: @multiplicity })
      continue
    }

    if piece.to_odd() is some(odd) {
      push_word_factors(odd, @multiplicity, edit found)
      continue
    }

    ring = Modulus(piece)
    var shared = Poly.one()
    while shared.is_one() or shared == piece {
      guess = ring.reduce(Poly.from_words(piece.words().map(_ => rng.next())))
      shared = piece.gcd(trace_of(guess, @degree, ring))
    }

    waiting.push(divide(piece, shared).quotient)
    waiting.push(shared)
  }
}

// a + a^2 + a^4 + ..., with this many terms.
fn trace_of(a: Poly, terms: Size, ring: Modulus) -> Poly {
  var total = copy a
  for _ in 1..terms { total = ring.square(total).plus(a) }
  total
}
