// A reversible table that replaces each small block of cells with another.
import big { Integer }
import ./completion
import ./counts { Count, are_independent_plain, conserved_by, is_plain_combination, preserves }
import ./entries { Entry, complete_entries }
import ./notation { Notation, is_block_text, is_too_large }
import ./numbering { BlockCount, default_max_blocks, number_is_undone, number_of }
import ./permutation { Collision, Permutation, is_one_to_one }
import ./rule_error { RuleError }
import ./shape { Shape }
import ./states { State, States }
import ./symmetry { Symmetry }
import ./written { Written, obeying_table_obeys }

// What to do about the blocks that have no result, even after the symmetries are applied.
pub type Unlisted = refuse | keep

pub type BlockRule {
  pub readonly states: States,
  pub readonly shape: Shape,
  internal readonly permutation: Permutation,
}
  claim @permutation.numbering.state_count == @states.count()
  claim @permutation.numbering.cell_count == @shape.width * @shape.height

pub BlockRule is Equal

// Completes a table under the symmetries and all their combinations, and refuses it if it then
// can't be inverted.
pub fn BlockRule.new(
  states: States,
  shape: Shape,
  entries: [Entry],
  symmetries: [Symmetry] = [],
  unlisted: Unlisted = :refuse,
  max_blocks: BlockCount = default_max_blocks,
) -> BlockRule fails RuleError {
  spec written = Written { states, shape, entries, symmetries }

  claim if succeeds {
    result.states == states
      and result.shape == shape
      and written.is_well_formed()
      and written.is_consistent()
  }

  claim if succeeds {
    every entry in entries {
      result.becomes(states.cells_in(entry.0)) == states.cells_in(entry.1)
    }
  }

  claim every chosen in symmetries {
    every block: [State] {
      if succeeds and result.is_block(block) {
        result.becomes(chosen.image(block, states, shape))
          == chosen.image(result.becomes(block), states, shape)
      }
    }
  } by {
    if succeeds and result.is_block(block) {
      obeying_table_obeys(written, chosen, result.permutation, block)
    }
  }

  // The rule has nothing that doesn't follow from what was written.
  claim every block: [State] {
    if succeeds and result.is_block(block) { written.gives(block, result.becomes(block), unlisted) }
  } by {
    if succeeds and result.is_block(block) { number_is_undone(block, states.count()) }
  }

  // Each of these refusals is true of what was written.
  claim if fails :loses_information(first, second, shared_result) {
    written.is_consistent()
      and states.cells_in(first) != states.cells_in(second)
      and written.gives(states.cells_in(first), states.cells_in(shared_result), unlisted)
      and written.gives(states.cells_in(second), states.cells_in(shared_result), unlisted)
  }

  claim if fails :contradiction(_, _, _) { not written.is_consistent() }
  claim if fails :incomplete(block) {
    unlisted is :refuse and written.leaves_out(states.cells_in(block))
  }

  claim if fails :bad_block(_) | :not_square(_) | :bad_relabel(_) { not written.is_well_formed() }
  claim (fails :too_many_blocks(_)) == is_too_large(states, shape, max_blocks)
  claim never fails :bad_result(_, _)

  notation = Notation.new(states, shape, max_blocks)
  listed = complete_entries(notation, entries, symmetries)
  prove every number, found in listed {
    if found is some(becomes) {
      written.gives(written.cells(number), written.cells(becomes), unlisted)
    } else {
      written.leaves_out(written.cells(number))
        and written.gives(written.cells(number), written.cells(number), :keep)
    }
  }

  if unlisted is :refuse and listed.find_where(found => found is none) is some(missing) {
    // No further entries could mend a collision, so that's reported first.
    if completion.find_collision(listed) is some(collision) { fail loss_error(notation, collision) }
    fail :incomplete(notation.write(u32(missing)))
  }

  results = List.filled_by(listed.size, number => listed[number] else u32(number))
  prove every chosen in symmetries { written.is_obeyed_by(chosen, results) }

  rule_from(notation, results)
}

// Builds a rule by calling `replace_block` once for each block. Cells go row by row.
pub fn BlockRule.from_function(
  states: States,
  shape: Shape,
  replace_block: fn([State]) -> List<State>,
  max_blocks: BlockCount = default_max_blocks,
) -> BlockRule fails RuleError {
  claim if succeeds { result.states == states and result.shape == shape }

  notation = Notation.new(states, shape, max_blocks)
  results = List.filled_by(notation.numbering.block_count, number => {
    cells = replace_block(notation.numbering.block(u32(number)))
    notation.numbering.checked_number(cells)
      else fail RuleError.bad_result(notation.write(u32(number)), cells)
  })

  rule_from(notation, results)
}

// The rule that turns each result back into its block. That undoes the table alone: a run of it
// needs the shifts in reverse order to retrace a run of this rule. To rewind a run, use `backward`.
pub fn BlockRule.inverse(self) -> BlockRule {
  claim result.states == @states and result.shape == @shape
  claim every block: [State] {
    if @is_block(block) {
      result.becomes(@becomes(block)) == block and @becomes(result.becomes(block)) == block
    }
  }

  BlockRule { states: @states, shape: @shape, permutation: @permutation.inverse() }
}

// Returns what a block becomes. Both are written as they are in an Entry.
pub fn BlockRule.result_of(self, block: Str) -> Text fails RuleError {
  claim succeeds == is_block_text(block, @states, @shape)
  claim if succeeds {
    @is_block(@states.cells_in(block))
      and @states.cells_in(result) == @becomes(@states.cells_in(block))
  }

  notation = @notation()
  notation.write(@permutation.results[notation.read(block)])
}

// The whole table, in the order of the states.
pub fn BlockRule.entries(self) -> List<Entry> {
  claim result.size == @permutation.numbering.block_count
  claim every number, entry in result {
    @states.cells_in(entry.0) == @permutation.numbering.cells_of(number)
      and @states.cells_in(entry.1) == @becomes(@states.cells_in(entry.0))
  }

  notation = @notation()
  results = @permutation.results
  List.filled_by(
    results.size,
    number => (notation.write(u32(number)), notation.write(results[number])),
  )
}

// Returns independent counts that every entry preserves. Any other such count is a sum of multiples
// (maybe fractional) of these and of the number of cells, which is left out since no rule changes
// it. State 0 weighs 0 in each, and the weights are in lowest terms with the first one positive.
pub fn BlockRule.conserved_counts(self) -> List<Count> {
  claim every count in result {
    count.states == @states and preserves(@permutation, count.weights)
  }

  claim are_independent_plain(result)

  // No count is missed.
  claim every weights: [Integer] {
    if preserves(@permutation, weights) { is_plain_combination(result, weights, @states) }
  }

  conserved_by(@permutation, @states)
}

pub spec fn BlockRule.is_block(self, cells: [State]) -> Bool {
  @permutation.numbering.is_block(cells)
}

// What the table does to a block. Both are listed row by row.
pub spec fn BlockRule.becomes(self, block: [State]) -> [State] { @permutation.becomes(block) }

fn BlockRule.notation(self) -> Notation {
  Notation.with_numbering(@states, @shape, @permutation.numbering)
}

// The conditions are tested and not proved, so that no claim depends on a caller's closure.
fn rule_from(notation: Notation, results: [u32]) -> BlockRule fails RuleError {
  require results.size == notation.numbering.block_count
  require every number in results { number < results.size }
  claim succeeds == is_one_to_one(results)
  claim if succeeds {
    result.states == notation.states
      and result.shape == notation.shape
      and result.permutation.numbering == notation.numbering
      and result.permutation.results == results
  }

  claim if fails error {
    error is :loses_information(first, second, shared_result)
      and notation.states.cells_in(first) != notation.states.cells_in(second)
      and has_written_entry(notation, results, first, shared_result)
      and has_written_entry(notation, results, second, shared_result)
  }

  permutation = Permutation.new(notation.numbering, results) catch collision {
    fail loss_error(notation, collision)
  }

  BlockRule { states: notation.states, shape: notation.shape, permutation }
}

fn loss_error(notation: Notation, collision: Collision) -> RuleError {
  proved require collision.first < collision.second < notation.numbering.block_count
    and collision.result < notation.numbering.block_count
  claim result is :loses_information(first, second, shared_result)
    and notation.names(first, collision.first)
    and notation.names(second, collision.second)
    and notation.names(shared_result, collision.result)

  :loses_information(
    notation.write(collision.first),
    notation.write(collision.second),
    notation.write(collision.result),
  )
}

spec fn has_written_entry(notation: Notation, results: [u32], block: [u8], becomes: [u8]) -> Bool {
  number = number_of(notation.states.cells_in(block), notation.states.count())
  number < results.size
    and notation.names(block, number)
    and notation.names(becomes, results[number])
}
