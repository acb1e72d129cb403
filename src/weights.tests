import ./examples { small_weights }

fn basis_of(solutions: Solutions) -> List<List<Int>> { solutions.basis.map(small_weights) }

test "each equation that's new removes one solution" {
  var solutions = Solutions.new(4)
  expect basis_of(solutions) == [[0, 1, 0, 0], [0, 0, 1, 0], [0, 0, 0, 1]]
  solutions.restrict([1, 2], [3, 0])
  expect basis_of(solutions) == [[0, 1, 0, 1], [0, 0, 1, 1]]
  solutions.restrict([3, 3], [1, 1, 2, 2])
  expect basis_of(solutions) == [[0, 1, 0, 1], [0, 0, 1, 1]]
  solutions.restrict([1, 1, 1], [2, 2, 0])
  expect basis_of(solutions) == [[0, 2, 3, 5]]
  solutions.restrict([3], [0])
  expect solutions.basis.is_empty()
}

test "weights are in lowest terms, and the first is positive" {
  var solutions = Solutions.new(3)
  if each(true, false) {
    solutions.restrict([1, 1, 2, 2], [0])
  } else {
    solutions.restrict([0], [1, 1, 2, 2])
  }

  expect basis_of(solutions) == [[0, 1, -1]]
}

test "weights may outgrow an Int" {
  var solutions = Solutions.new(80)
  for term in 1..79 { solutions.restrict([term, term], [term + 1, 0]) }

  expect solutions.basis.size == 1 and solutions.basis[0][79] == Integer.from_int(2).pow(78)
}

test "there may be more terms than a cell has states" {
  var solutions = Solutions.new(300)
  solutions.restrict([299, 0], [257, 257])
  expect solutions.basis.size == 298
  expect basis_of(solutions)[256]
    == List.filled_by(300, term => Int(term == 257) + 2 * Int(term == 299))
}
