// Finds the n unknowns that best satisfy many linear equations, by least squares.

// These are the normal equations.
pub data Equations<n> { rows: [[F64; n]; n], sums: [F64; n] }

pub fn Equations.new<n>() -> Equations<n> { Equations { rows: [[0.0; n]; n], sums: [0.0; n] } }

// Asks for the unknowns times these terms to add up to `value`.
pub fn Equations.add<n>(edit self, terms: [F64; n], value: F64, weight: F64 = 1.0) {
  for row in 0..n {
    weighted = weight * terms[row]
    for column in 0..n { @rows[row][column] += weighted * terms[column] }
    @sums[row] += weighted * value
  }
}

// With too few equations, the answer is wild or NaN.
pub fn Equations.solve<n>(self) -> [F64; n] {
  var rows = @rows, sums = @sums
  for pivot in 0..n {
    for row in 0..n {
      if row == pivot { continue }
      factor = rows[row][pivot] / rows[pivot][pivot]
      for column in pivot..n { rows[row][column] -= factor * rows[pivot][column] }
      sums[row] -= factor * sums[pivot]
    }
  }

  for row in 0..n { sums[row] /= rows[row][row] }
  sums
}

test "a line through three points, of which the last counts for nothing" {
  var equations = Equations.new<2>()
  equations.add([1.0, 0.0], 3.0)
  equations.add([1.0, 2.0], 7.0)
  equations.add([1.0, 5.0], -9.0, 0.0)
  expect equations.solve() == [3.0, 2.0]
}
