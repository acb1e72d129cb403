// Finds the weighted counts of states that a block rule never changes.
import big { Integer }
import ./grid { Grid }
import ./permutation { Permutation }
import ./states { State, States, max_states }
import ./sum_text { sum_text }
import ./total_error { TotalError }
import ./weights {
  Solutions, Term, generates, is_echelon, sum_of, tests_all, vector_of, weigh, weight_at, weight_of,
}

// A weight for each state, in the states' order. A grid's total is the sum of its cells' weights.
pub type Count { pub readonly states: States, pub readonly weights: List<Integer> }
  claim @weights.size == @states.count()

pub Count is Equal

pub Count is Shown {
  fn text(self) -> Text { sum_text(@states, @weights) }
}

pub fn Count.total(self, grid: Grid) -> Integer fails TotalError {
  claim succeeds == (grid.states == @states)
  claim if succeeds { result.value() == weight_of(@weights, grid.cells) }

  if grid.states != @states { fail :different_states }
  var tally = List.filled(max_states, 0)
  for at, cell in grid.cells {
    invariant every state in 0..max_states {
      tally[state] == grid.cells[..at].count(each => each == state)
    }

    tally[cell] += 1
  }

  var total = Integer.from_int(0)
  for state, weight in @weights {
    invariant total.value() == weight_of(@weights[..state], grid.cells)

    proof one_more_state(@weights, state, grid.cells)
    total = total.add(weight.mul_int(tally[state]))
  }

  total
}

// Solves for the counts that BlockRule.conserved_counts describes.
pub fn conserved_by(permutation: Permutation, states: States) -> List<Count> {
  claim every count in result {
    count.states == states and preserves(permutation, count.weights)
  }

  claim are_independent_plain(result)
  claim every weights: [Integer] {
    if preserves(permutation, weights) { is_plain_combination(result, weights, states) }
  }

  numbering = permutation.numbering
  var solutions = Solutions.new(states.count())
  var packed = solutions.packed(numbering.cell_count), solved = 0
  for number, becomes in permutation.results {
    invariant tests_all(packed, solutions.basis, numbering.cell_count)
    invariant every done in 0..number {
      solutions.balance(terms_of(numbering.cells_of(done)), terms_of(result_at(permutation, done)))
    }

    invariant every weights: [Integer] {
      if preserves(permutation, weights) { solutions.includes(vector_of(weights)) }
    }

    if solutions.basis.is_empty() { return [] }
    if becomes == number { continue }
    Reaction { consumed, produced } =
      Reaction.new(numbering.block(u32(number)), numbering.block(becomes))
    if weigh(packed, consumed) == weigh(packed, produced) { continue }
    solutions.restrict(consumed, produced)

    // An old packing only lets through more entries than it needs to. A new one costs as much as
    // solving an entry for each state, so it waits for that many.
    solved += 1
    if solved % states.count() == 0 { packed = solutions.packed(numbering.cell_count) }
  }

  solutions.basis.map(weights => Count { states, weights })
}

// What an entry does apart from moving cells.
data Reaction { consumed: List<Term>, produced: List<Term> }

fn Reaction.new(block: [State], after: [State]) -> Reaction {
  claim result.produced.size <= after.size
  claim result.produced.size - result.consumed.size == after.size - block.size
  claim every weights: [Integer] {
    sum_of(weights, result.produced) - sum_of(weights, result.consumed)
      == weight_of(weights, after) - weight_of(weights, block)
  }

  var consumed = List<Term>(), produced = after.map(cell => Term(cell))
  for at, cell in block {
    invariant every weights: [Integer] {
      sum_of(weights, produced) - sum_of(weights, consumed)
        == weight_of(weights, after) - weight_of(weights, block[..at])
    }

    if produced.find(cell) is some(moved) {
      _ = produced.swap_remove(moved)
    } else {
      consumed.push(cell)
    }
  }

  Reaction { consumed, produced }
}

// Every block of the table weighs the same as its result.
pub spec fn preserves(permutation: Permutation, weights: [Integer]) -> Bool {
  every number in 0..permutation.results.size {
    weight_of(weights, permutation.numbering.cells_of(number))
      == weight_of(weights, result_at(permutation, number))
  }
}

// The weights are a sum of multiples, maybe fractional, of these counts and the number of cells.
pub spec fn is_plain_combination(counts: [Count], weights: [Integer], states: States) -> Bool {
  generates(counts.map(count => count.weights), vector_of(weights), states.count())
}

pub spec fn are_independent_plain(counts: [Count]) -> Bool {
  is_echelon(counts.map(count => count.weights))
}

// What the block with this number becomes.
spec fn result_at(permutation: Permutation, number: Int) -> [State] {
  require 0 <= number < permutation.results.size

  permutation.numbering.cells_of(permutation.results[number])
}

spec fn terms_of(cells: [State]) -> [Term] {
  opaque

  claim result.size == cells.size
  claim every weights: [Integer] { sum_of(weights, result) == weight_of(weights, cells) }

  cells.map(cell => Term(cell))
}

proof fn one_more_state(weights: [Integer], state: Int, cells: [State]) {
  require 0 <= state < weights.size
  claim weight_of(weights[..state + 1], cells)
    == weight_of(weights[..state], cells)
      + weight_at(weights, state) * cells.count(each => each == state)

  if cells.size > 0 { one_more_state(weights, state, cells[..cells.size - 1]) }
}
