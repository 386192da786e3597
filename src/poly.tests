import /tests/samples { Sample }

// A small threshold makes short polynomials take all the paths that long ones do.
test "leaps take exactly the steps that shifts do" (a: Sample, b: Sample, goal: u8, leap_from: u8) {
  var leaped = Pair { upper: a.poly(), lower: b.poly() }, leaped_steps = identity()
  advance(edit leaped, edit leaped_steps, goal, leap_from)

  var shifted = Pair { upper: a.poly(), lower: b.poly() }, shifted_steps = identity()
  step_by_shifts(edit shifted, edit shifted_steps, goal)

  expect leaped == shifted and leaped_steps == shifted_steps
}
