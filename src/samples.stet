// Picks a few entries that stand for a whole table, so that it's read only once, however many kinds
// of step there are.
import ./permutation { Permutation }
import ./states { State, StateCount }
import ./weights { Solutions, Term, Vector, included_balances, tests_all, weigh }

part proofs/samples

// Give each cell of a block its own weights, and each cell of the result too. If the entries with
// these numbers then keep their weight, so does every entry.
pub fn sample_entries(permutation: Permutation) -> List<u32> {
  claim stand_for(result, permutation)

  numbering = permutation.numbering
  weight_count = 2 * numbering.cell_count * numbering.state_count
  if numbering.block_count <= weight_count {
    return List.filled_by(numbering.block_count, number => u32(number))
  }

  // These are most of the samples of a typical rule. Met one by one, far apart in the table, each
  // would cost a new packing.
  var samples = nearly_blank_blocks(numbering.cell_count, numbering.state_count)
    .map(block => numbering.number(block))
  var solutions = Solutions.new(weight_count)
  for number in samples {
    (before, after) = entry_terms(permutation, number)
    solutions.restrict(before, after)
  }

  var packed = solutions.packed(numbering.cell_count), wasted = 0
  for number in 0..numbering.block_count {
    invariant tests_all(packed, solutions.basis, numbering.cell_count)
    invariant every done in 0..number {
      solutions.balance(terms_before(permutation, done), terms_after(permutation, done))
    }

    // Only the samples have ruled any weights out.
    invariant every weights: Vector {
      if keep_weight(permutation, weights, samples) { solutions.includes(weights) }
    }

    (before, after) = entry_terms(permutation, u32(number))
    if weigh(packed, before) == weigh(packed, after) { continue }
    solution_count = solutions.basis.size
    solutions.restrict(before, after)
    if solutions.basis.size < solution_count {
      samples.push(u32(number))
    } else {
      // An old packing only lets through more entries than it needs to. It's replaced once they
      // have cost about as much as a new one does.
      wasted += 1
      if wasted % weight_count == 0 { packed = solutions.packed(numbering.cell_count) }
    }
  }

  proof samples_are_enough(permutation, samples, solutions)
  samples
}

// The blocks in which at most one cell isn't in state 0, in the order of their numbers.
pub fn nearly_blank_blocks(size: Size, state_count: StateCount) -> List<List<State>> {
  claim every block in result {
    block.size == size and every cell in block { cell < state_count }
  }

  claim every slot in 0..size { has_lone_cells(result, size, slot, state_count) }

  var blocks: List<List<State>> = [List.filled(size, u8(0))]
  for slot in reverse 0..size {
    for state in 1..state_count {
      var block = List.filled(size, u8(0))
      block[slot] = u8(state)
      blocks.push(block)
    }
  }

  blocks
}

fn entry_terms(permutation: Permutation, number: u32) -> (List<Term>, List<Term>) {
  proved require permutation.numbering.cell_count <= 1 << 32
  claim result.0 == terms_before(permutation, number)
    and result.1 == terms_after(permutation, number)

  numbering = permutation.numbering
  becomes = numbering.block(permutation.results[number])
  (
    slot_terms(numbering.block(number), 0, numbering.state_count),
    slot_terms(becomes, numbering.cell_count, numbering.state_count),
  )
}

fn slot_terms(cells: [State], first_slot: Size, state_count: StateCount) -> List<Term> {
  proved require cells.size <= 1 << 32 and first_slot <= 1 << 32
  claim result == terms_from(cells, first_slot, state_count)

  List.filled_by(cells.size, slot => Term((first_slot + slot) * state_count + cells[slot]))
}

pub spec fn stand_for(samples: [u32], permutation: Permutation) -> Bool {
  (every sample in samples { sample < permutation.results.size }) and every weights: Vector {
    if keep_weight(permutation, weights, samples) {
      every number in 0..permutation.results.size { keeps_weight(permutation, weights, number) }
    }
  }
}

pub spec fn keep_weight(permutation: Permutation, weights: Vector, samples: [u32]) -> Bool {
  every sample in samples { keeps_weight(permutation, weights, sample) }
}

pub spec fn keeps_weight(permutation: Permutation, weights: Vector, number: Int) -> Bool {
  numbering = permutation.numbering
  becomes = numbering.cells_of(permutation.results.get(number) else 0)
  weight_by_slot(weights, numbering.cells_of(number), 0, numbering.state_count)
    == weight_by_slot(weights, becomes, numbering.cell_count, numbering.state_count)
}

// The weights are listed by slot and then state. A result's slots come after its block's.
pub spec fn weight_by_slot(
  weights: Vector,
  cells: [State],
  first_slot: Int,
  state_count: Int,
) -> Int {
  opaque
  range_list(0, cells.size).sum(slot => weights.at((first_slot + slot) * state_count + cells[slot]))
}

pub spec fn has_lone_cells(
  blocks: [List<State>],
  size: Int,
  slot: Int,
  state_count: StateCount,
) -> Bool {
  every state in 0..state_count {
    any block in blocks { block == lone_cell(size, slot, u8(state)) }
  }
}

// A block whose other cells are in state 0.
pub spec fn lone_cell(size: Int, slot: Int, state: State) -> [State] {
  opaque

  claim result.size == max(size, 0)
  claim every at, cell in result {
    cell == if at == slot { state } else { 0 }
  }

  range_list(0, size).map(at => if at == slot { state } else { 0 })
}
