// Solves symmetric, positive definite equations by Cholesky's method.

// The lower triangle L of a matrix, such that L times its transpose is that matrix.
pub type Factored { rows: List<List<F64>> }

pub fn factor(matrix: [List<F64>]) -> Factored {
  var rows = List<List<F64>>()
  for i, given in matrix {
    var row = List<F64>()
    for j in 0..i { row.push((given[j] - dot(row, rows[j])) / rows[j][j]) }
    row.push((given[i] - dot(row, row)).sqrt())
    rows.push(row)
  }

  Factored { rows }
}

// Returns the x for which the matrix times x is `right_side`.
pub fn Factored.solve(self, right_side: [F64]) -> List<F64> {
  var x = List<F64>()
  for i, row in @rows { x.push((right_side[i] - dot(x, row)) / row[i]) }

  for i, row in reverse @rows {
    x[i] /= row[i]
    for j in 0..i { x[j] -= row[j] * x[i] }
  }

  x
}

fn dot(shorter: [F64], longer: [F64]) -> F64 {
  var total = 0.0
  for i, value in shorter { total += value * longer[i] }
  total
}

expect factor([[4.0, 2.0], [2.0, 10.0]]).solve([2.0, -8.0]) == [1.0, -1.0]
