// Times the package's operations. Give it a word to run only the cases that have it in their names.

import random
import extra/timing

import carryless { Field, Poly }

import /tests/large/helpers { random_of_degree }

// Eight pairs of polynomials that have this many bits.
fn random_pairs(bits: Size) -> timing.Inputs<(Poly, Poly)> {
  var rng = random.new(bits)
  timing.inputs(List.filled_by(8, _ => {
    (random_of_degree(edit rng, bits - 1), random_of_degree(edit rng, bits - 1))
  }))
}

fn time_arithmetic(options: timing.Options, bits: Size) -> timing.Report {
  pairs = random_pairs(bits)
  timing.run(options, (edit bench) => {
    bench.time("times, {bits} bits", pairs, ((a, b)) => a.times(b))
    bench.time("squared, {bits} bits", pairs, ((a, _)) => a.squared())
    bench.time("divided_by, {2 * bits} by {bits} bits", pairs, ((a, b)) => {
      a.squared().divided_by(b)
    })

    bench.time("gcd, {bits} bits", pairs, ((a, b)) => a.gcd(b))
    bench.time("extended_gcd, {bits} bits", pairs, ((a, b)) => a.extended_gcd(b))
  })
}

fn time_factoring(options: timing.Options, bits: Size) -> timing.Report {
  pairs = random_pairs(bits)
  timing.run(options, (edit bench) => {
    bench.time("factors, {bits} bits", pairs, ((a, _)) => a.factors())
    bench.time("is_irreducible, {bits} bits", pairs, ((a, _)) => a.is_irreducible())
  })
}

fn time_field(options: timing.Options, exponents: [Size]) -> timing.Report {
  modulus = Poly.from_exponents(exponents)
  folding = Field(modulus, :fold)
  general = Field(modulus, :barrett)
  bits = folding.degree()
  pairs = random_pairs(bits)
  timing.run(options, (edit bench) => {
    bench.time("multiply in GF(2^{bits}), fold", pairs, ((a, b)) => folding.multiply(a, b))
    bench.time("multiply in GF(2^{bits}), barrett", pairs, ((a, b)) => general.multiply(a, b))
    bench.time("inverse in GF(2^{bits})", pairs, ((a, _)) => folding.inverse(a))
  })
}

fn main() {
  filter = Env.args().map(word => "{word}").join(" ")
  options = timing.Options { time_per_case: 200ms, rounds: 8, filter }
  var cases = List<timing.Case>()
  for bits in [64, 256, 1000, 10_000, 100_000, 1_000_000] {
    cases.append(time_arithmetic(options, bits).cases)
  }

  for bits in [64, 1000, 10_000] { cases.append(time_factoring(options, bits).cases) }

  moduli: List<List<Size>> = [
    [8, 4, 3, 1, 0],
    [64, 4, 3, 1, 0],
    [128, 7, 2, 1, 0],
    [571, 10, 5, 2, 0],
    [19_937, 881, 0],
  ]

  for exponents in moduli { cases.append(time_field(options, exponents).cases) }

  Console.print(timing.Report { cases }.text())
}
