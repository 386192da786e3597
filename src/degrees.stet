// The search for factors by their degrees, lowest first. Once the factors of lower degree are gone,
// what a polynomial shares with x^(2^d) + x is the product of its factors of degree d.

part of poly

// One greatest common divisor costs as much as several degrees do, so this many share one.
const max_batch_size = 64

// Berlekamp's method takes n^2 / 32 bytes for degree n, which is 128 MB here. Anything longer is
// searched by degrees until it's no longer than this.
const max_berlekamp_degree = 1 << 16

// The search by degrees is much quicker than Berlekamp's method if all the factors are short, so it
// gets about a tenth of the time that that would take.
fn last_before_berlekamp(rest: Poly) -> Size { 16 + rest.degree().pow(2) / 8_000_000 }

fn is_berlekamp_due(rest: Poly, searched: Size) -> Bool {
  rest.degree() <= max_berlekamp_degree and searched >= last_before_berlekamp(rest)
}

// A product of different irreducible polynomials that all have this degree.
data Group { product: Poly, degree: Size, multiplicity: Size }

type DegreeSearch {
  // This has no repeated factor, and none of up to the degree `searched`.
  rest: Poly,
  multiplicity: Size,
  searched: Size,
  stage: Stage,
  // This becomes the stage at the degree `shortcut_start`, unless a factor has shown by then.
  planned: Shortcut?,
}

// How a search is getting past degrees.
type Stage = batches(Batches) | shortcut(Shortcut)

fn DegreeSearch.new(take squarefree: Poly, multiplicity: Size) -> DegreeSearch {
  batches = Batches(squarefree, 0)
  planned = Shortcut.of(batches.ring)
  DegreeSearch { rest: squarefree, multiplicity, searched: 0, stage: :batches(batches), planned }
}

fn DegreeSearch.is_done(self) -> Bool { @rest.is_one() }

// Searches some more degrees, or finishes.
fn DegreeSearch.step(edit self, edit found: List<Group>) {
  if @searched >= @rest.degree() / 2 { return @finish_as_irreducible(edit found) }
  if @searched >= shortcut_start and @planned.take() is some(shortcut) {
    @stage = :shortcut(shortcut)
  }

  match edit @stage {
    :shortcut(shortcut) => match shortcut.step(@searched) {
      :clear_to(degree) => @searched = degree
      :irreducible => @finish_as_irreducible(edit found)
      :reducible => @stage = :batches(Batches(@rest, @searched))
    }
    :batches(_) if is_berlekamp_due(@rest, @searched) => @finish_by_berlekamp(edit found)
    :batches(batches) => {
      batch = batches.next(edit @rest, @searched)
      if not batch.product.is_one() { @planned = none }
      @split_batch(take batch.product, batch.probes, edit found)
      @searched += batch.probes.size
    }
  }
}

fn DegreeSearch.finish_as_irreducible(edit self, edit found: List<Group>) {
  found.push(@group_of_one(replace(edit @rest, Poly.one())))
}

fn DegreeSearch.finish_by_berlekamp(edit self, edit found: List<Group>) {
  require @rest.degree() >= 2

  pieces = split_by_berlekamp(replace(edit @rest, Poly.one()))
  for piece in take pieces { found.push(@group_of_one(piece)) }
}

fn DegreeSearch.group_of_one(self, take irreducible: Poly) -> Group {
  Group { degree: irreducible.degree(), product: irreducible, multiplicity: @multiplicity }
}

// Sorts what a batch found by degree. Probe i is x^(2^d) + x for the degree d = `searched` + 1 + i.
fn DegreeSearch.split_batch(self, take rest: Poly, probes: [Poly], edit found: List<Group>) {
  for at, probe in probes {
    degree = @searched + 1 + at
    if rest.degree() < 2 * degree { break }

    shared = rest.gcd(probe)
    if not shared.is_one() {
      rest = divide(rest, shared).quotient
      found.push(Group { product: shared, degree, multiplicity: @multiplicity })
    }
  }

  if not rest.is_one() { found.push(@group_of_one(rest)) }
}

// The modulus is a multiple of a search's `rest`, and `power` is the remainder of x^(2^searched).
type Batches { ring: Modulus, power: Poly }

// The product of the factors whose degrees are in a batch, and a probe for each of those degrees.
data Batch { product: Poly, probes: List<Poly> }

fn Batches.new(rest: Poly, searched: Size) -> Batches {
  ring = Modulus(rest)
  power = ring.square_repeatedly(Poly.x(), searched)
  Batches { ring, power }
}

// Tries the degrees that come after `searched`, and divides their factors out of `rest`.
fn Batches.next(edit self, edit rest: Poly, searched: Size) -> Batch {
  // The first batches are short, since they're the likeliest to find something.
  size = min(searched.clamp(16, max_batch_size), rest.degree() / 2 - searched)
  var probes = List<Poly>(), suspects = Poly.one()
  for _ in 0..size {
    @power = @ring.square(@power)
    probe = @power.plus(Poly.x())
    suspects = @ring.multiply(suspects, probe)
    probes.push(probe)
  }

  product = rest.gcd(suspects)
  if not product.is_one() {
    rest = divide(rest, product).quotient

    // Any multiple of `rest` will do as the modulus, and one that folds is worth some length.
    if @ring.reduction() is :barrett or 3 * rest.degree() < @ring.poly.degree() {
      @ring = Modulus(rest)
      @power = @ring.reduce(@power)
    }
  }

  Batch { product, probes }
}

// Cantor and Zassenhaus's method. The trace of a random polynomial is 0 modulo about half of the
// factors, and 1 modulo the others.
fn Group.split(take self, edit found: List<Factor>) {
  // The seed only affects how long this takes, and a fixed one needs no port.
  var rng = random.new(0), waiting: List<Poly> = [take @product]
  while waiting.pop() is some(piece) {
    if piece.degree() == @degree {
      found.push(Factor { poly: piece, multiplicity: @multiplicity })
      continue
    }

    if piece.to_odd() is some(odd) {
      push_word_factors(odd, @multiplicity, edit found)
      continue
    }

    ring = Modulus(piece)
    var shared = Poly.one()
    while shared.is_one() or shared == piece {
      guess = ring.reduce(Poly.from_words(piece.words().map(_ => rng.next())))
      shared = piece.gcd(trace_of(guess, @degree, ring))
    }

    waiting.push(divide(piece, shared).quotient)
    waiting.push(shared)
  }
}

// a + a^2 + a^4 + ..., with this many terms.
fn trace_of(a: Poly, terms: Size, ring: Modulus) -> Poly {
  var total = copy a
  for _ in 1..terms { total = ring.square(total).plus(a) }
  total
}
