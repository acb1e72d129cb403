import random
import ./matrix { rank }
import ./random_inputs { random_moving_rule }

// A 1 for each cell of an entry, at its state.
fn row_of(permutation: Permutation, number: u32) -> List<Int> {
  numbering = permutation.numbering
  cells = numbering.block(number) + numbering.block(permutation.results[number])
  cells.flat_map(cell => List.filled_by(numbering.state_count, state => Int(state == cell)))
}

test "the samples are few, and every entry is a combination of them" (seed: u32) {
  var rng = random.new(seed)
  permutation = random_moving_rule(edit rng).permutation
  rows = List.filled_by(permutation.results.size, number => row_of(permutation, u32(number)))
  samples = sample_entries(permutation)
  expect samples.size <= rows[0].size
  expect rank(samples.map(number => rows[number])) == rank(rows)
}
