// Solves a dense system of linear equations, by Gaussian elimination with partial pivoting.
import math

// Each of the n equations is n coefficients, followed by one value for each right-hand side.
// Returns the n unknowns for each right-hand side, or none if the system is singular.
pub fn solve(take equations: List<List<F64>>, sides: Size) -> List<List<F64>>? {
  require every equation in equations { equation.size == equations.size + sides }

  count = equations.size
  for column in 0..count {
    best = try equations[column..].find_max_by(equation => equation[column].abs())
    equations.swap(column, column + best)
    pivot = copy equations[column][column..]
    if pivot[0] == 0.0 or not pivot[0].is_finite() { return none }

    equations[column + 1..].parallel_chunks(64, (_, edit chunk) => {
      for edit equation in chunk { eliminate(edit equation[column..], pivot) }
    })
  }

  List.filled_by(sides, side => substitute_back(equations, count + side))
}

// Subtracts the multiple of `pivot` that clears the first coefficient of `equation`.
fn eliminate(edit equation: [F64], pivot: [F64]) {
  require equation.size == pivot.size and pivot.size > 0

  factor = equation[0] / pivot[0]
  for i in 0..equation.size { equation[i] -= factor * pivot[i] }
}

fn substitute_back(triangle: [List<F64>], side_column: Int) -> List<F64> {
  var unknowns = List.filled(triangle.size, 0.0)
  for i, equation in reverse triangle {
    known = math.dot(equation[i + 1..triangle.size], unknowns[i + 1..])
    unknowns[i] = (equation[side_column] - known) / equation[i]
  }

  unknowns
}
