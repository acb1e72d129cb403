// Linear algebra for tests, which shares nothing with the solver.

// Gaussian elimination modulo a prime that's larger than any minor of these small matrices.
pub fn rank(matrix: [List<Int>]) -> Int {
  prime = 2_147_483_647
  var pivots = List<(Int, List<Int>)>()
  for given in matrix {
    var row = given.map(number => number.floor_mod(prime))
    for (column, pivot) in pivots {
      row = List.filled_by(
        row.size,
        at => (row[at] * pivot[column] - pivot[at] * row[column]).floor_mod(prime),
      )
    }

    if row.find_where(number => number != 0) is some(column) { pivots.push((column, row)) }
  }

  pivots.size
}
