import /tests/samples { Texture, sample }

import ./poly { Poly }

fn system_of(equations: [Poly], unknown_count: Size) -> System {
  panels = List.filled_by(unknown_count.ceil_div(512), i => {
    equations.map(equation => rows.load_padded(equation.words(), 8 * i))
  })

  System { panels, unknown_count }
}

// Keeps one equation for each highest unknown.
fn plain_rank(equations: [Poly]) -> Int {
  var kept = Map<Int, Poly>()
  for equation in equations {
    var rest = copy equation
    while kept.get(rest.degree()) is some(other) { rest = rest.plus(other) }
    if not rest.is_zero() { kept[rest.degree()] = rest }
  }

  kept.size
}

fn is_solved_by(equation: Poly, values: [u64]) -> Bool {
  var count = 0
  for i, word in equation.words() { count += (word & values[i]).count_ones() }
  count % 2 == 0
}

test "a solution meets every equation, and the freedom is what the rank leaves" {
  (unknown_count, count) = each((1, 1), (63, 70), (64, 64), (130, 100), (520, 530), (1100, 90))
  texture = each(Texture.all)
  equations =
    List.filled_by(count, i => sample(unknown_count + 1, i, texture).low_bits(unknown_count))
  solved = system_of(equations, unknown_count).solved()
  expect solved.freedom() == unknown_count - plain_rank(equations)

  var rng = random.new(1)
  solutions = List.filled_by(20, _ => solved.random_solution(edit rng))
  expect solutions.all(values => equations.all(equation => is_solved_by(equation, values)))
  expect plain_rank(solutions.map(values => Poly.from_words(values))) >= min(solved.freedom(), 10)
}
