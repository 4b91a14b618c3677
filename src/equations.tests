import random

test "a zero on the diagonal is swapped away" {
  expect solve([[0.0, 2.0, 6.0, 2.0], [4.0, 1.0, 11.0, 1.0]], 2) == [[2.0, 3.0], [0.0, 1.0]]
}

test "a singular system has no answer" {
  expect solve([[1.0, 2.0, 3.0], [2.0, 4.0, 5.0]], 1) is none
  expect solve([[F64.nan(), 1.0]], 1) is none
}

test "the answer satisfies every equation" {
  count = each(1, 2, 7, 150)
  var rng = random.new(7)
  var equations = List<List<F64>>()
  for _ in 0..count {
    equations.push(List.filled_by(count + 3, _ => rng.float() - 0.5))
  }

  answers = solve(equations, 3) else panic("a random system isn't singular")
  for side, unknowns in answers {
    for equation in equations {
      expect math.dot(equation[..count], unknowns).is_near(equation[count + side], 1e-10)
    }
  }
}
