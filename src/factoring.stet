// Factoring. The first stage goes by multiplicity. Short factors are then found by their degrees,
// and told apart by Cantor and Zassenhaus's method. What's left goes to Berlekamp's.

part of poly

pub data Factor { poly: Poly, multiplicity: Size }
pub data ZeroHasNoFactors {}

ZeroHasNoFactors is Shown {
  fn text(self) -> Text { "the zero polynomial can't be factored" }
}

// The irreducible factors, each listed once, in the order of their bits read as numbers. One has
// no factors.
pub fn Poly.factors(self) -> List<Factor> fails ZeroHasNoFactors {
  claim fails == @is_zero()
  claim if succeeds { Poly.from_factors(result) == self }
  claim if succeeds and is_proved_product_of(result) { product_of(result) == @value() }

  if @is_zero() { fail ZeroHasNoFactors {} }

  factors = in_order(find_factors(self))
  if Poly.from_factors(factors) != self { panic("the factors don't multiply back to the input") }
  factors
}

pub spec fn product_of(factors: [Factor]) -> Int {
  opaque

  decreases factors.size
  claim result >= 0

  last = factors.last() else return 1
  times(product_of(factors[..factors.size - 1]), power_of(last.poly.value(), last.multiplicity))
}

// A product this short needs no Fourier transform.
pub spec fn is_proved_product_of(factors: [Factor]) -> Bool {
  0 <= degree_of(product_of(factors)) < 1920
}

// Multiplies the factors, each as many times as its multiplicity says.
pub fn Poly.from_factors(factors: [Factor]) -> Poly {
  decreases factors.size
  claim if is_proved_product_of(factors) { result.value() == product_of(factors) }

  proof product_in_halves(factors, factors.size / 2)
  if factors.is_empty() { return Poly.one() }
  if factors.size == 1 { return factors[0].expanded() }

  // Halves keep the products balanced, which is where a transform pays.
  half = factors.size / 2
  Poly.from_factors(factors[..half]).times(Poly.from_factors(factors[half..]))
}

fn Factor.expanded(self) -> Poly {
  spec p = @poly.value()
  spec whole = power_of(p, @multiplicity)
  claim if 0 <= degree_of(whole) < 1920 { result.value() == whole }

  if @multiplicity == 0 { return Poly.one() }

  var total = copy @poly
  proof first_power(p, @multiplicity)
  for place in reverse 0..@multiplicity.bit_width() - 1 {
    invariant if 0 <= degree_of(whole) < 1920 {
      total.value() == power_of(p, @multiplicity >> place)
    }

    proof algebra.next_exponent_bit(p, @multiplicity, place)
    prove @multiplicity >= 2
    total = total.squared()
    if ((@multiplicity >> place) & 1) == 1 { total = total.times(@poly) }
  }

  total
}

// Sorts the factors, and merges those that are listed more than once.
fn in_order(take factors: List<Factor>) -> List<Factor> {
  factors.sort_with((a, b) => words.is_less(a.poly.words(), b.poly.words()))
  var count = min(factors.size, 1)
  for i in 1..factors.size {
    if factors[i].poly == factors[count - 1].poly {
      factors[count - 1].multiplicity += factors[i].multiplicity
    } else {
      if i != count { factors.swap(i, count) }
      count += 1
    }
  }

  factors.truncate(count)
  factors
}

// Without its largest square divisor, a polynomial has each factor of odd multiplicity once. So
// each pass finds one bit of every multiplicity, and lists the factors again.
fn find_factors(whole: Poly) -> List<Factor> {
  var found = List<Factor>(), multiplicity = 1
  found.reserve(8)
  lowest = words.lowest_bit(whole.words()) else return found
  if lowest > 0 { found.push(Factor { poly: Poly.x(), multiplicity: lowest }) }

  var rest = whole.shifted_down(lowest)
  while rest.degree() > 0 {
    root = rest.square_divisor_root()
    if not root.is_one() { rest = exact_quotient(rest, root.squared()) }
    split_squarefree(rest, poly => found.push(Factor { poly, multiplicity }))
    rest = root
    multiplicity *= 2
  }

  found
}

// The largest polynomial whose square divides this one. Any polynomial is a^2 + x * b^2, and it's
// the greatest common divisor of a and b.
fn Poly.square_divisor_root(self) -> Poly { @every_second_bit(0).gcd(@every_second_bit(1)) }

fn Poly.every_second_bit(self, first: rows.BitIndex) -> Poly {
  Poly.built(
    @words().size.ceil_div(2),
    (edit out) => squares.square_root(@words(), first, edit out),
  )
}

// The form that `word_factoring` takes, if there's a constant term and the degree is at most 64.
fn Poly.to_odd(self) -> word_factoring.Odd? {
  :short(short) = @store else return none
  if short.size > 2 or short.padded[1] > 1 or (short.padded[0] & 1) == 0 { return none }
  (short.padded[0] >> 1) | (short.padded[1] << 63)
}

fn Poly.from_odd(odd: word_factoring.Odd) -> Poly {
  Poly.from_short([(odd <<% 1) | 1, odd >> 63, 0, 0])
}

fn exact_quotient(whole: Poly, divisor: Poly) -> Poly {
  require not divisor.is_zero()

  if whole.to_odd() is some(a) and divisor.to_odd() is some(b) {
    return Poly.from_odd(word_factoring.exact_quotient(a, b))
  }

  divide(whole, divisor).quotient
}

// Gives `found` each factor of a polynomial that has no repeated factor.
inline fn split_squarefree(whole: Poly, found: fn(take Poly)) {
  if whole.to_odd() is some(odd) {
    pieces = word_factoring.split(odd)
    for piece in pieces.items[..pieces.count] { found(Poly.from_odd(piece)) }
  } else {
    for piece in take split_by_degrees(whole) { found(piece) }
  }
}

// One greatest common divisor costs as much as several degrees do, so this many share one.
const max_batch_size = 64

// Berlekamp's method takes n^2 / 32 bytes for degree n, which is 128 MB here. Anything longer is
// searched by degrees until it's no longer than this.
const max_berlekamp_degree = 1 << 16

// Whether to stop the search by degrees after this one. It's much quicker than Berlekamp's method
// if all the factors are short, so it gets about a tenth of the time that that would take.
fn is_berlekamp_due(rest: Poly, degree: Size) -> Bool {
  rest.degree() <= max_berlekamp_degree and degree >= 16 + rest.degree().pow(2) / 8_000_000
}

// Factors a polynomial that has no repeated factor. Once the factors of lower degree are gone, what
// it shares with x^(2^d) + x is the product of its factors of degree d.
fn split_by_degrees(take rest: Poly) -> List<Poly> {
  var found = List<Poly>(), ring = Modulus(rest), power = Poly.x(), degree = 0
  while degree < rest.degree() / 2 {
    if is_berlekamp_due(rest, degree) { return found + split_by_berlekamp(rest) }

    // The first batches are short, since they're the likeliest to find something.
    size = min(degree.clamp(16, max_batch_size), rest.degree() / 2 - degree)
    var probes = List<Poly>(), suspects = Poly.one()
    for _ in 0..size {
      power = ring.square(power)
      probe = power.plus(Poly.x())
      suspects = ring.multiply(suspects, probe)
      probes.push(probe)
    }

    shared = rest.gcd(suspects)
    if not shared.is_one() {
      rest = divide(rest, shared).quotient
      split_batch(shared, probes, degree + 1, edit found)

      // Any multiple of `rest` will do as the modulus, and one that folds is worth some length.
      if ring.reduction() is :barrett or 3 * rest.degree() < ring.poly.degree() {
        ring = Modulus(rest)
        power = ring.reduce(power)
      }
    }

    degree += size
  }

  // What's left has no factor of up to half its degree.
  if not rest.is_one() { found.push(rest) }
  found
}

// Factors what a batch found. Probe i is x^(2^d) + x for the degree d = `first_degree` + i.
fn split_batch(take rest: Poly, probes: [Poly], first_degree: Size, edit found: List<Poly>) {
  for at, probe in probes {
    degree = first_degree + at
    if rest.degree() < 2 * degree { break }

    shared = rest.gcd(probe)
    if not shared.is_one() {
      rest = divide(rest, shared).quotient
      split_equal_degree(shared, degree, edit found)
    }
  }

  if not rest.is_one() { found.push(rest) }
}

// Factors a product of different irreducible polynomials that all have this degree. The trace of a
// random polynomial is 0 modulo about half of them, and 1 modulo the others.
fn split_equal_degree(take whole: Poly, degree: Size, edit found: List<Poly>) {
  // The seed only affects how long this takes, and a fixed one needs no port.
  var rng = random.new(0), waiting: List<Poly> = [whole]
  while waiting.pop() is some(piece) {
    if piece.degree() == degree {
      found.push(piece)
      continue
    }

    if piece.to_odd() is some(odd) {
      pieces = word_factoring.split(odd)
      found.extend(pieces.items[..pieces.count].map(Poly.from_odd))
      continue
    }

    ring = Modulus(piece)
    var shared = Poly.one()
    while shared.is_one() or shared == piece {
      guess = ring.reduce(Poly.from_words(piece.words().map(_ => rng.next())))
      shared = piece.gcd(trace_of(guess, degree, ring))
    }

    waiting.push(divide(piece, shared).quotient)
    waiting.push(shared)
  }
}

// a + a^2 + a^4 + ..., with this many terms.
fn trace_of(a: Poly, terms: Size, ring: Modulus) -> Poly {
  var total = copy a
  for _ in 1..terms { total = ring.square(total).plus(a) }
  total
}
