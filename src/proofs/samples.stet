// Weights that the samples keep are a combination of solutions that every entry keeps.
part of samples

proof fn samples_are_enough(permutation: Permutation, samples: [u32], solutions: Solutions) {
  spec numbering = permutation.numbering

  require numbering.cell_count <= 1 << 32
  require solutions.weight_count == 2 * numbering.cell_count * numbering.state_count
  require every sample in samples { sample < numbering.block_count }
  require every number in 0..numbering.block_count {
    solutions.balance(terms_before(permutation, number), terms_after(permutation, number))
  }

  require every weights: Vector {
    if keep_weight(permutation, weights, samples) { solutions.includes(weights) }
  }

  claim stand_for(samples, permutation)

  prove every weights: Vector {
    every number in 0..numbering.block_count {
      if solutions.includes(weights) { keeps_weight(permutation, weights, number) }
    }
  } by {
    included_balances(
      solutions,
      weights,
      terms_before(permutation, number),
      terms_after(permutation, number),
    )
  }
}

spec fn terms_before(permutation: Permutation, number: Int) -> [Term] {
  require permutation.numbering.cell_count <= 1 << 32

  terms_from(permutation.numbering.cells_of(number), 0, permutation.numbering.state_count)
}

spec fn terms_after(permutation: Permutation, number: Int) -> [Term] {
  require permutation.numbering.cell_count <= 1 << 32

  numbering = permutation.numbering
  becomes = numbering.cells_of(permutation.results.get(number) else 0)
  terms_from(becomes, numbering.cell_count, numbering.state_count)
}

spec fn terms_from(cells: [State], first_slot: Int, state_count: StateCount) -> [Term] {
  opaque

  require cells.size <= 1 << 32, 0 <= first_slot <= 1 << 32
  claim result.size == cells.size
  claim every slot, term in result { term == (first_slot + slot) * state_count + cells[slot] }
  claim every weights: Vector {
    weights.sum(result) == weight_by_slot(weights, cells, first_slot, state_count)
  }

  range_list(0, cells.size).map(slot => (first_slot + slot) * state_count + cells[slot])
}
