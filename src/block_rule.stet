// A reversible table that replaces each small block of cells with another.
import ./completion
import ./counts { Count, conserved_by, preserves }
import ./grid { Side }
import ./numbering { BlockCount, Numbering, default_max_blocks }
import ./permutation { Collision, Permutation }
import ./states { State, States }
import ./symmetry { Motion, Symmetry, is_map_of_blocks }

// The size of a block. On a line of cells, its height is 1.
pub data Shape { width: Side, height: Side }

// A block and its result. Each is written row by row, with a slash between rows, as in "#./..".
pub type Entry = (Text, Text)

// What to do about the blocks that have no result, even after the symmetries are applied.
pub type Unlisted = refuse | keep

pub type BlockRule {
  pub readonly states: States,
  pub readonly shape: Shape,
  internal readonly permutation: Permutation,
}
  claim @permutation.numbering.state_count == @states.count()
  claim @permutation.numbering.cell_count == @shape.width * @shape.height

pub BlockRule is Equal

// Blocks are written as they are in an Entry. Entries are numbered from 0.
pub type RuleError =
  | loses_information(first: Text, second: Text, result: Text)
  | contradiction(block: Text, results: (Text, Text), entries: (Int, Int))
  | incomplete(block: Text)
  | bad_block(Text)
  | bad_result(block: Text, cells: List<State>)
  | not_square(Motion)
  | bad_relabel(Text)
  | too_many_blocks(max_blocks: Int)

pub RuleError is Shown {
  fn text(self) -> Text {
    match self {
      :loses_information(first, second, shared_result) =>
        "the table loses information: {first} and {second} both become {shared_result}"
      :contradiction(block, results, entries) => "{block} would become {results.0} by entry {entries.0}, but {results.1} by entry {entries.1}"
      :incomplete(block) => "the table doesn't say what {block} becomes"
      :bad_block(block) => "\"{block}\" isn't a block of the rule's shape and states"
      :bad_result(block, cells) => "{block} would become {cells.map(cell => Int(cell))}, which doesn't fit the rule's shape and states"
      :not_square(motion) => "{motion.name} needs a square block"
      :bad_relabel(symbols) => "\"{symbols}\" doesn't list each state once"
      :too_many_blocks(max_blocks) =>
        "the table would have more than max_blocks ({max_blocks}) entries"
    }
  }
}

// Completes a table under the symmetries and all their combinations, and refuses it if it then
// can't be inverted.
pub fn BlockRule.new(
  states: States,
  shape: Shape,
  entries: [Entry],
  symmetries: [Symmetry] = [],
  unlisted: Unlisted = :refuse,
  max_blocks: BlockCount = default_max_blocks,
) -> BlockRule fails RuleError {
  notation = Notation.new(states, shape, max_blocks)
  given = entries.map(((block, becomes)) => (notation.read(block), notation.read(becomes)))
  images = symmetries.map(chosen => notation.images(chosen))
  listed = completion.complete(notation.numbering.block_count, given, images) catch conflict {
    results = (notation.write(conflict.results.0), notation.write(conflict.results.1))
    fail :contradiction(notation.write(conflict.block), results, conflict.entries)
  }

  if unlisted is :refuse and listed.find_where(found => found is none) is some(missing) {
    // No further entries could mend a collision, so that's reported first.
    if completion.find_collision(listed) is some(collision) { fail notation.loss(collision) }
    fail :incomplete(notation.write(u32(missing)))
  }

  notation.rule(List.filled_by(listed.size, number => listed[number] else u32(number)))
}

// Builds a rule by calling `replace_block` once for each block. Cells go row by row.
pub fn BlockRule.from_function(
  states: States,
  shape: Shape,
  replace_block: fn([State]) -> List<State>,
  max_blocks: BlockCount = default_max_blocks,
) -> BlockRule fails RuleError {
  notation = Notation.new(states, shape, max_blocks)
  results = List.filled_by(notation.numbering.block_count, number => {
    cells = replace_block(notation.numbering.block(u32(number)))
    notation.numbering.checked_number(cells)
      else fail RuleError.bad_result(notation.write(u32(number)), cells)
  })

  notation.rule(results)
}

// The rule that turns each result back into its block.
pub fn BlockRule.inverse(self) -> BlockRule {
  claim result.states == @states and result.shape == @shape
  claim every block: [State] {
    if @is_block(block) {
      result.becomes(@becomes(block)) == block and @becomes(result.becomes(block)) == block
    }
  }

  BlockRule { states: @states, shape: @shape, permutation: @permutation.inverse() }
}

// Returns what a block becomes. Both are written as they are in an Entry.
pub fn BlockRule.result_of(self, block: Str) -> Text fails RuleError {
  claim if succeeds {
    @is_block(@states.cells_in(block))
      and @states.cells_in(result) == @becomes(@states.cells_in(block))
  }

  notation = @notation()
  notation.write(@permutation.results[notation.read(block)])
}

// The whole table, in the order of the states.
pub fn BlockRule.entries(self) -> List<Entry> {
  claim result.size == @permutation.numbering.block_count
  claim every number, entry in result {
    @states.cells_in(entry.0) == @permutation.numbering.cells_of(number)
      and @states.cells_in(entry.1) == @becomes(@states.cells_in(entry.0))
  }

  notation = @notation()
  results = @permutation.results
  List.filled_by(
    results.size,
    number => (notation.write(u32(number)), notation.write(results[number])),
  )
}

// Returns independent counts that every entry preserves. Any other such count is a sum of multiples
// (maybe fractional) of these and of the number of cells, which is left out since no rule changes
// it. State 0 weighs 0 in each, and the weights are in lowest terms with the first one positive.
pub fn BlockRule.conserved_counts(self) -> List<Count> {
  claim every count in result {
    count.states == @states and preserves(@permutation, count.weights)
  }

  conserved_by(@permutation, @states)
}

pub spec fn BlockRule.is_block(self, cells: [State]) -> Bool {
  @permutation.numbering.is_block(cells)
}

// What the table does to a block. Both are listed row by row.
pub spec fn BlockRule.becomes(self, block: [State]) -> [State] { @permutation.becomes(block) }

fn BlockRule.notation(self) -> Notation {
  Notation { states: @states, shape: @shape, numbering: @permutation.numbering }
}

// Converts between a block's text and its number.
type Notation { states: States, shape: Shape, numbering: Numbering }
  claim @numbering.state_count == @states.count()
  claim @numbering.cell_count == @shape.width * @shape.height

fn Notation.new(states: States, shape: Shape, max_blocks: BlockCount) -> Notation fails RuleError {
  cell_count = Size.of(shape.width * shape.height) else fail :too_many_blocks(max_blocks)
  numbering =
    Numbering.new(states.count(), cell_count, max_blocks) else fail :too_many_blocks(max_blocks)
  Notation { states, shape, numbering }
}

fn Notation.read(self, block: Str) -> u32 fails RuleError {
  claim if succeeds {
    result < @numbering.block_count and @numbering.cells_of(result) == @states.cells_in(block)
  }

  claim if fails error { error is :bad_block(text) and text == block }

  if block.split('/').any(row => row.char_count() != @shape.width) { fail :bad_block(block) }
  var cells = List<State>()
  for at, symbol in block.char_list() {
    invariant cells == @states.cells_named(utf8_chars(block)[..at])

    if symbol != '/' { cells.push(@states.find(symbol) else fail :bad_block(block)) }
  }

  @numbering.checked_number(cells) else fail :bad_block(block)
}

fn Notation.write(self, number: u32) -> Text {
  claim @states.cells_in(result) == @numbering.cells_of(number)

  @states.draw(@numbering.block(number), @shape.width, "/")
}

fn Notation.images(self, chosen: Symmetry) -> List<u32> fails RuleError {
  claim if succeeds { is_map_of_blocks(result, @numbering.block_count) }

  chosen.images(@states, @shape.width, @shape.height, @numbering) catch error {
    match error {
      :not_square(motion) => fail :not_square(motion)
      :bad_relabel(symbols) => fail :bad_relabel(symbols)
    }
  }
}

// The conditions are tested and not proved, so that no claim depends on a caller's closure.
fn Notation.rule(self, results: [u32]) -> BlockRule fails RuleError {
  require results.size == @numbering.block_count
  require every number in results { number < results.size }

  permutation = Permutation.new(@numbering, results) catch collision { fail @loss(collision) }
  BlockRule { states: @states, shape: @shape, permutation }
}

fn Notation.loss(self, collision: Collision) -> RuleError {
  :loses_information(@write(collision.first), @write(collision.second), @write(collision.result))
}
