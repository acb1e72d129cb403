// Picks a few entries that stand for a whole table, so that it's read only once, however many kinds
// of step there are.
import ./permutation { Permutation }
import ./states { State, StateCount }
import ./weights { Solutions, Term, weigh }

// Give each cell of a block its own weights, and each cell of the result too. If the entries with
// these numbers then keep their weight, so does every entry.
pub fn sample_entries(permutation: Permutation) -> List<u32> {
  numbering = permutation.numbering
  term_count = 2 * numbering.cell_count * numbering.state_count
  if numbering.block_count <= term_count {
    return List.filled_by(numbering.block_count, number => u32(number))
  }

  // These are most of the samples of a typical rule. Met one by one, far apart in the table, each
  // would cost a new packing.
  var samples = nearly_blank_blocks(numbering.cell_count, numbering.state_count)
    .map(block => numbering.number(block))
  var solutions = Solutions.new(term_count)
  for number in samples {
    (before, after) = entry_terms(permutation, number)
    solutions.restrict(before, after)
  }

  var packed = solutions.packed(numbering.cell_count), wasted = 0
  for number in 0..numbering.block_count {
    (before, after) = entry_terms(permutation, u32(number))
    if weigh(packed, before) == weigh(packed, after) { continue }
    solution_count = solutions.basis.size
    solutions.restrict(before, after)
    if solutions.basis.size < solution_count {
      samples.push(u32(number))
    } else {
      // An old packing only lets through more entries than it needs to. It's replaced once they
      // have cost about as much as a new one does.
      wasted += 1
      if wasted % term_count == 0 { packed = solutions.packed(numbering.cell_count) }
    }
  }

  samples
}

// The blocks in which at most one cell isn't in state 0, in the order of their numbers.
pub fn nearly_blank_blocks(size: Size, state_count: StateCount) -> List<List<State>> {
  var blocks: List<List<State>> = [List.filled(size, u8(0))]
  for slot in reverse 0..size {
    for state in 1..state_count {
      var block = List.filled(size, u8(0))
      block[slot] = u8(state)
      blocks.push(block)
    }
  }

  blocks
}

fn entry_terms(permutation: Permutation, number: u32) -> (List<Term>, List<Term>) {
  numbering = permutation.numbering
  becomes = numbering.block(permutation.results[number])
  (
    slot_terms(numbering.block(number), 0, numbering.state_count),
    slot_terms(becomes, numbering.cell_count, numbering.state_count),
  )
}

fn slot_terms(cells: [State], first_slot: Size, state_count: Size) -> List<Term> {
  List.filled_by(cells.size, slot => Term((first_slot + slot) * state_count + cells[slot]))
}
