// Factoring. The first stage goes by multiplicity. Short factors are then found by their degrees,
// and told apart by Cantor and Zassenhaus's method. What's left goes to Berlekamp's.

part of poly

pub data Factor { poly: Poly, multiplicity: Size }
pub data ZeroHasNoFactors {}

ZeroHasNoFactors is Shown {
  fn text(self) -> Text { "the zero polynomial can't be factored" }
}

// The irreducible factors, each listed once, in the order of their bits read as numbers. One has
// no factors.
pub fn Poly.factors(self) -> List<Factor> fails ZeroHasNoFactors {
  claim fails == @is_zero()
  claim if succeeds { Poly.from_factors(result) == self }
  claim if succeeds and is_proved_product_of(result) { product_of(result) == @value() }

  if @is_zero() { fail ZeroHasNoFactors {} }

  Factoring(self).finish(self)
}

pub spec fn product_of(factors: [Factor]) -> Int {
  opaque

  decreases factors.size
  claim result >= 0

  last = factors.last() else return 1
  times(product_of(factors[..factors.size - 1]), power_of(last.poly.value(), last.multiplicity))
}

// A product this short needs no Fourier transform.
pub spec fn is_proved_product_of(factors: [Factor]) -> Bool {
  0 <= degree_of(product_of(factors)) < proved_sizes.product_bits
}

// Multiplies the factors, each as many times as its multiplicity says.
pub fn Poly.from_factors(factors: [Factor]) -> Poly {
  decreases factors.size
  claim if is_proved_product_of(factors) { result.value() == product_of(factors) }

  proof product_in_halves(factors, factors.size / 2)
  if factors.is_empty() { return Poly.one() }
  if factors.size == 1 { return factors[0].expanded() }

  // Halves keep the products balanced, which is where a transform pays.
  half = factors.size / 2
  Poly.from_factors(factors[..half]).times(Poly.from_factors(factors[half..]))
}

fn Factor.expanded(self) -> Poly {
  spec p = @poly.value()
  spec whole = power_of(p, @multiplicity)
  claim if 0 <= degree_of(whole) < proved_sizes.product_bits { result.value() == whole }

  if @multiplicity == 0 { return Poly.one() }

  var total = copy @poly
  proof first_power(p, @multiplicity)
  for place in reverse 0..@multiplicity.bit_width() - 1 {
    invariant if 0 <= degree_of(whole) < proved_sizes.product_bits {
      total.value() == power_of(p, @multiplicity >> place)
    }

    proof algebra.next_exponent_bit(p, @multiplicity, place)
    prove @multiplicity >= 2
    total = total.squared()
    if ((@multiplicity >> place) & 1) == 1 { total = total.times(@poly) }
  }

  total
}

// Sorts the factors, and merges those that are listed more than once.
fn in_order(take factors: List<Factor>) -> List<Factor> {
  factors.sort_with((a, b) => words.is_less(a.poly.words(), b.poly.words()))
  var count = min(factors.size, 1)
  for i in 1..factors.size {
    if factors[i].poly == factors[count - 1].poly {
      factors[count - 1].multiplicity += factors[i].multiplicity
    } else {
      if i != count { factors.swap(i, count) }
      count += 1
    }
  }

  factors.truncate(count)
  factors
}

// A polynomial that's partly factored. It's the product of all that's here, and a factor can be in
// several places, each with some of its multiplicity.
type Factoring { factors: List<Factor>, groups: List<Group>, searches: List<DegreeSearch> }

// Without its largest square divisor, a polynomial has each factor of odd multiplicity once. So
// each pass takes the factors that have one bit of their multiplicity set.
fn Factoring.new(whole: Poly) -> Factoring {
  var factors = List<Factor>(), searches = List<DegreeSearch>(), multiplicity = 1
  factors.reserve(8)
  lowest = words.lowest_bit(whole.words()) else panic("zero can't be factored")
  if lowest > 0 {
    factors.push(Factor { poly: Poly.x(), multiplicity: lowest })
  }

  var rest = whole.shifted_down(lowest)
  while rest.degree() > 0 {
    root = rest.square_divisor_root()
    if not root.is_one() { rest = exact_quotient(rest, root.squared()) }
    if rest.to_odd() is some(odd) {
      push_word_factors(odd, multiplicity, edit factors)
    } else {
      searches.push(DegreeSearch(rest, multiplicity))
    }

    rest = root
    multiplicity *= 2
  }

  Factoring { factors, groups: [], searches }
}

// The least degree above `previous` that a factor has. The searches take turns, so that none has to
// go far past it.
fn Factoring.next_degree(edit self, previous: Size) -> Size? {
  loop {
    least = @least_found_degree(previous)
    @searches.retain(search => not search.is_done())
    behind = @searches.find_min_by(search => search.searched) else return least
    if least is some(degree) and degree <= @searches[behind].searched + 1 { return degree }
    @searches[behind].step(edit @groups)
  }
}

fn Factoring.least_found_degree(self, previous: Size) -> Size? {
  var least: Size? = none
  for factor in @factors {
    degree = factor.poly.degree()
    if degree > previous { least = min(degree, least else degree) }
  }

  for group in @groups {
    if group.degree > previous { least = min(group.degree, least else group.degree) }
  }

  least
}

// Finds the rest of the factors of `whole`, which is what this began with.
fn Factoring.finish(take self, whole: Poly) -> List<Factor> {
  claim Poly.from_factors(result) == whole

  for edit search in @searches {
    while not search.is_done() { search.step(edit @groups) }
  }

  for group in take @groups { group.split(edit @factors) }

  factors = in_order(take @factors)
  if Poly.from_factors(factors) != whole { panic("the factors don't multiply back to the input") }
  factors
}

// The largest polynomial whose square divides this one. Any polynomial is a^2 + x * b^2, and it's
// the greatest common divisor of a and b.
fn Poly.square_divisor_root(self) -> Poly { @every_second_bit(0).gcd(@every_second_bit(1)) }

fn Poly.every_second_bit(self, first: rows.BitIndex) -> Poly {
  Poly.built(
    @words().size.ceil_div(2),
    (edit out) => squares.square_root(@words(), first, edit out),
  )
}

// The form that `word_factoring` takes, if there's a constant term and the degree is at most 64.
fn Poly.to_odd(self) -> word_factoring.Odd? {
  :short(short) = @store else return none
  if short.size > 2 or short.padded[1] > 1 or (short.padded[0] & 1) == 0 { return none }
  (short.padded[0] >> 1) | (short.padded[1] << 63)
}

fn Poly.from_odd(odd: word_factoring.Odd) -> Poly {
  Poly.from_short([(odd <<% 1) | 1, odd >> 63, 0, 0])
}

fn exact_quotient(whole: Poly, divisor: Poly) -> Poly {
  require not divisor.is_zero()

  if whole.to_odd() is some(a) and divisor.to_odd() is some(b) {
    return Poly.from_odd(word_factoring.exact_quotient(a, b))
  }

  divide(whole, divisor).quotient
}

// Factors a polynomial that has no repeated factor.
inline fn push_word_factors(odd: word_factoring.Odd, multiplicity: Size, edit found: List<Factor>) {
  pieces = word_factoring.split(odd)
  for piece in pieces.items[..pieces.count] {
    found.push(Factor { poly: Poly.from_odd(piece), multiplicity })
  }
}
