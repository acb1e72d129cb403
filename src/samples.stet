// Picks a few entries that stand for a whole table, so that it's read only once, however many kinds
// of step there are.
import ./permutation { Permutation }
import ./states { State }
import ./weights { Solutions, Term, weigh }

// Give each cell of a block its own weights, and each cell of the result too. If the entries with
// these numbers then keep their weight, so does every entry.
pub fn sample_entries(permutation: Permutation) -> List<u32> {
  numbering = permutation.numbering
  term_count = 2 * numbering.cell_count * numbering.state_count
  if numbering.block_count <= term_count {
    return List.filled_by(numbering.block_count, number => u32(number))
  }

  var samples = List<u32>(), solutions = Solutions.new(term_count)
  var packed = solutions.packed(numbering.cell_count), wasted = 0
  for number, becomes in permutation.results {
    before = slot_terms(numbering.block(u32(number)), 0, numbering.state_count)
    after = slot_terms(numbering.block(becomes), numbering.cell_count, numbering.state_count)
    if weigh(packed, before) == weigh(packed, after) { continue }
    solution_count = solutions.basis.size
    solutions.restrict(before, after)
    if solutions.basis.size < solution_count {
      samples.push(u32(number))
    } else {
      // An old packing only lets through more entries than it needs to. It's replaced once they
      // have cost about as much as a new one does.
      wasted += 1
      if wasted % term_count == 0 { packed = solutions.packed(numbering.cell_count) }
    }
  }

  samples
}

fn slot_terms(cells: [State], first_slot: Size, state_count: Size) -> List<Term> {
  List.filled_by(cells.size, slot => Term((first_slot + slot) * state_count + cells[slot]))
}
