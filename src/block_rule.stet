// A reversible table that replaces each small block of cells with another.
import big { Integer }
import ./completion
import ./counts { Count, are_independent_plain, conserved_by, is_plain_combination, preserves }
import ./numbering { BlockCount, Numbering, default_max_blocks, number_is_undone, number_of }
import ./permutation { Collision, Permutation, is_one_to_one }
import ./shape { Shape }
import ./states { State, States }
import ./symmetry { Motion, Symmetry, is_map_of_blocks }
import ./written { Written, fitting_is_completing, gaps_are_kept, obeying_table_obeys }

// A block and its result. Each is written row by row, with a slash between rows, as in "#./..".
pub type Entry = (Text, Text)

// What to do about the blocks that have no result, even after the symmetries are applied.
pub type Unlisted = refuse | keep

pub type BlockRule {
  pub readonly states: States,
  pub readonly shape: Shape,
  internal readonly permutation: Permutation,
}
  claim @permutation.numbering.state_count == @states.count()
  claim @permutation.numbering.cell_count == @shape.width * @shape.height

pub BlockRule is Equal

// Blocks are written as they are in an Entry. Entries are numbered from 0.
pub type RuleError =
  | loses_information(first: Text, second: Text, result: Text)
  | contradiction(block: Text, results: (Text, Text), entries: (Int, Int))
  | incomplete(block: Text)
  | bad_block(Text)
  | bad_result(block: Text, cells: List<State>)
  | not_square(Motion)
  | bad_relabel(Text)
  | too_many_blocks(max_blocks: Int)

pub RuleError is Shown {
  fn text(self) -> Text {
    match self {
      :loses_information(first, second, shared_result) =>
        "the table loses information: {first} and {second} both become {shared_result}"
      :contradiction(block, results, entries) => "{block} would become {results.0} by entry {entries.0}, but {results.1} by entry {entries.1}"
      :incomplete(block) => "the table doesn't say what {block} becomes"
      :bad_block(block) => "\"{block}\" isn't a block of the rule's shape and states"
      :bad_result(block, cells) => "{block} would become {cells.map(cell => Int(cell))}, which doesn't fit the rule's shape and states"
      :not_square(motion) => "{motion.name} needs a square block"
      :bad_relabel(symbols) => "\"{symbols}\" doesn't list each state once"
      :too_many_blocks(max_blocks) =>
        "the table would have more than max_blocks ({max_blocks}) entries"
    }
  }
}

// Completes a table under the symmetries and all their combinations, and refuses it if it then
// can't be inverted.
pub fn BlockRule.new(
  states: States,
  shape: Shape,
  entries: [Entry],
  symmetries: [Symmetry] = [],
  unlisted: Unlisted = :refuse,
  max_blocks: BlockCount = default_max_blocks,
) -> BlockRule fails RuleError {
  spec written = Written { states, shape, entries, symmetries }

  claim if succeeds {
    result.states == states
      and result.shape == shape
      and written.is_well_formed()
      and written.is_consistent()
  }

  claim if succeeds {
    every entry in entries {
      result.becomes(states.cells_in(entry.0)) == states.cells_in(entry.1)
    }
  }

  claim every chosen in symmetries {
    every block: [State] {
      if succeeds and result.is_block(block) {
        result.becomes(chosen.image(block, states, shape))
          == chosen.image(result.becomes(block), states, shape)
      }
    }
  } by {
    if succeeds and result.is_block(block) {
      obeying_table_obeys(written, chosen, result.permutation, block)
    }
  }

  // The rule has nothing that doesn't follow from what was written.
  claim every block: [State] {
    if succeeds and result.is_block(block) { written.gives(block, result.becomes(block), unlisted) }
  } by {
    if succeeds and result.is_block(block) { number_is_undone(block, states.count()) }
  }

  // Each of these refusals is true of what was written.
  claim if fails :loses_information(first, second, shared_result) {
    written.is_consistent()
      and states.cells_in(first) != states.cells_in(second)
      and written.gives(states.cells_in(first), states.cells_in(shared_result), unlisted)
      and written.gives(states.cells_in(second), states.cells_in(shared_result), unlisted)
  }

  claim if fails :contradiction(_, _, _) { not written.is_consistent() }
  claim if fails :incomplete(block) {
    unlisted is :refuse and written.leaves_out(states.cells_in(block))
  }

  claim if fails :bad_block(_) | :not_square(_) | :bad_relabel(_) { not written.is_well_formed() }
  claim (fails :too_many_blocks(_)) == is_too_large(states, shape, max_blocks)
  claim never fails :bad_result(_, _)

  notation = Notation.new(states, shape, max_blocks)
  listed = notation.complete(entries, symmetries)
  prove every number, found in listed {
    if found is some(becomes) {
      written.gives(written.cells(number), written.cells(becomes), unlisted)
    } else {
      written.leaves_out(written.cells(number))
        and written.gives(written.cells(number), written.cells(number), :keep)
    }
  }

  if unlisted is :refuse and listed.find_where(found => found is none) is some(missing) {
    // No further entries could mend a collision, so that's reported first.
    if completion.find_collision(listed) is some(collision) { fail notation.loss(collision) }
    fail :incomplete(notation.write(u32(missing)))
  }

  results = List.filled_by(listed.size, number => listed[number] else u32(number))
  prove every chosen in symmetries { written.is_obeyed_by(chosen, results) }

  notation.rule(results)
}

// Builds a rule by calling `replace_block` once for each block. Cells go row by row.
pub fn BlockRule.from_function(
  states: States,
  shape: Shape,
  replace_block: fn([State]) -> List<State>,
  max_blocks: BlockCount = default_max_blocks,
) -> BlockRule fails RuleError {
  claim if succeeds { result.states == states and result.shape == shape }

  notation = Notation.new(states, shape, max_blocks)
  results = List.filled_by(notation.numbering.block_count, number => {
    cells = replace_block(notation.numbering.block(u32(number)))
    notation.numbering.checked_number(cells)
      else fail RuleError.bad_result(notation.write(u32(number)), cells)
  })

  notation.rule(results)
}

// The rule that turns each result back into its block. That undoes the table alone: a run of it
// needs the shifts in reverse order to retrace a run of this rule. To rewind a run, use `backward`.
pub fn BlockRule.inverse(self) -> BlockRule {
  claim result.states == @states and result.shape == @shape
  claim every block: [State] {
    if @is_block(block) {
      result.becomes(@becomes(block)) == block and @becomes(result.becomes(block)) == block
    }
  }

  BlockRule { states: @states, shape: @shape, permutation: @permutation.inverse() }
}

// Returns what a block becomes. Both are written as they are in an Entry.
pub fn BlockRule.result_of(self, block: Str) -> Text fails RuleError {
  claim succeeds == @states.is_block_text(block, @shape.width, @shape.height)
  claim if succeeds {
    @is_block(@states.cells_in(block))
      and @states.cells_in(result) == @becomes(@states.cells_in(block))
  }

  notation = @notation()
  notation.write(@permutation.results[notation.read(block)])
}

// The whole table, in the order of the states.
pub fn BlockRule.entries(self) -> List<Entry> {
  claim result.size == @permutation.numbering.block_count
  claim every number, entry in result {
    @states.cells_in(entry.0) == @permutation.numbering.cells_of(number)
      and @states.cells_in(entry.1) == @becomes(@states.cells_in(entry.0))
  }

  notation = @notation()
  results = @permutation.results
  List.filled_by(
    results.size,
    number => (notation.write(u32(number)), notation.write(results[number])),
  )
}

// Returns independent counts that every entry preserves. Any other such count is a sum of multiples
// (maybe fractional) of these and of the number of cells, which is left out since no rule changes
// it. State 0 weighs 0 in each, and the weights are in lowest terms with the first one positive.
pub fn BlockRule.conserved_counts(self) -> List<Count> {
  claim every count in result {
    count.states == @states and preserves(@permutation, count.weights)
  }

  claim are_independent_plain(result)

  // No count is missed.
  claim every weights: [Integer] {
    if preserves(@permutation, weights) { is_plain_combination(result, weights, @states) }
  }

  conserved_by(@permutation, @states)
}

pub spec fn BlockRule.is_block(self, cells: [State]) -> Bool {
  @permutation.numbering.is_block(cells)
}

// What the table does to a block. Both are listed row by row.
pub spec fn BlockRule.becomes(self, block: [State]) -> [State] { @permutation.becomes(block) }

spec fn is_too_large(states: States, shape: Shape, max_blocks: Int) -> Bool {
  states.count().power(shape.width * shape.height) > max_blocks
    or shape.width * shape.height > 1 << 56
}

fn BlockRule.notation(self) -> Notation {
  Notation { states: @states, shape: @shape, numbering: @permutation.numbering }
}

// Converts between a block's text and its number.
type Notation { states: States, shape: Shape, numbering: Numbering }
  claim @numbering.state_count == @states.count()
  claim @numbering.cell_count == @shape.width * @shape.height

fn Notation.new(states: States, shape: Shape, max_blocks: BlockCount) -> Notation fails RuleError {
  claim if succeeds { result.states == states and result.shape == shape }
  claim fails == is_too_large(states, shape, max_blocks)
  claim if fails { fails :too_many_blocks(_) }

  cell_count = Size.of(shape.width * shape.height) else fail :too_many_blocks(max_blocks)
  numbering =
    Numbering.new(states.count(), cell_count, max_blocks) else fail :too_many_blocks(max_blocks)
  Notation { states, shape, numbering }
}

fn Notation.read(self, block: Str) -> u32 fails RuleError {
  claim succeeds == @can_read(block)
  claim if succeeds { @names(block, result) }
  claim if fails error { error is :bad_block(text) and text == block }

  if block.split('/').any(row => row.char_count() != @shape.width) { fail :bad_block(block) }
  var cells = List<State>()
  for at, symbol in block.char_list() {
    invariant cells == @states.cells_named(utf8_chars(block)[..at])

    if symbol != '/' { cells.push(@states.find(symbol) else fail :bad_block(block)) }
  }

  @numbering.checked_number(cells) else fail :bad_block(block)
}

fn Notation.read_entries(self, entries: [Entry]) -> List<(u32, u32)> fails RuleError {
  claim if succeeds {
    result.size == entries.size and every at, entry in entries {
      @names(entry.0, result[at].0) and @names(entry.1, result[at].1)
    }
  }

  claim succeeds == every entry in entries { @can_read(entry.0) and @can_read(entry.1) }
  claim if fails { fails :bad_block(_) }

  var given = List<(u32, u32)>()
  for done, (block, becomes) in entries {
    invariant given.size == done
    invariant every at in 0..done {
      @names(entries[at].0, given[at].0) and @names(entries[at].1, given[at].1)
    }

    given.push((@read(block), @read(becomes)))
  }

  given
}

fn Notation.write(self, number: u32) -> Text {
  claim if number < @numbering.block_count { @names(result, number) }

  @states.draw(@numbering.block(number), @shape.width, "/")
}

fn Notation.images(self, chosen: Symmetry) -> List<u32> fails RuleError {
  claim if succeeds {
    is_map_of_blocks(result, @numbering.block_count) and is_one_to_one(result)
  }

  claim if succeeds {
    every number, image in result {
      @numbering.cells_of(image) == chosen.image(@numbering.cells_of(number), @states, @shape)
    }
  }

  claim succeeds == chosen.is_well_formed(@states, @shape)
  claim if fails error { error is :not_square(_) | :bad_relabel(_) }

  chosen.images(@states, @shape, @numbering) catch error {
    match error {
      :not_square(motion) => fail :not_square(motion)
      :bad_relabel(symbols) => fail :bad_relabel(symbols)
    }
  }
}

// Returns each block's result, or none for a block that no entry leads to.
fn Notation.complete(self, entries: [Entry], symmetries: [Symmetry]) -> List<u32?> fails RuleError {
  spec written = Written { states: @states, shape: @shape, entries, symmetries }

  claim if succeeds {
    result.size == @numbering.block_count
      and completion.is_in_range(result)
      and written.is_completed(result)
  }

  claim if succeeds {
    every entry in entries {
      number = written.number(@states.cells_in(entry.0))
      number < result.size
        and result[number] is some(becomes)
        and @numbering.cells_of(becomes) == @states.cells_in(entry.1)
    }
  }

  claim if succeeds {
    every chosen in symmetries {
      written.has_images(chosen) and written.keeps_gaps(chosen, result)
    }
  }

  claim if fails :contradiction(_, _, _) { not written.is_consistent() }
  claim if written.is_well_formed() {
    succeeds or fails :contradiction(_, _, _)
  } else {
    fails :bad_block(_) | :not_square(_) | :bad_relabel(_)
  }

  given = @read_entries(entries)
  images = symmetries.map(chosen => @images(chosen))
  prove written.is_numbered_as(@numbering.block_count, given, images)
  prove every table: [u32?] {
    written.fits(table) == completion.is_completion(table, @numbering.block_count, given, images)
  } by {
    fitting_is_completing(written, @numbering.block_count, given, images, table)
  }

  prove every at, chosen in symmetries { is_one_to_one(images[at]) and written.has_images(chosen) }

  listed = completion.complete(@numbering.block_count, given, images) catch conflict {
    results = (@write(conflict.results.0), @write(conflict.results.1))
    fail :contradiction(@write(conflict.block), results, conflict.entries)
  }

  prove every at, chosen in symmetries { written.keeps_gaps(chosen, listed) } by {
    gaps_are_kept(written, chosen, images[at], listed)
  }

  listed
}

// The conditions are tested and not proved, so that no claim depends on a caller's closure.
fn Notation.rule(self, results: [u32]) -> BlockRule fails RuleError {
  require results.size == @numbering.block_count
  require every number in results { number < results.size }
  claim succeeds == is_one_to_one(results)
  claim if succeeds {
    result.states == @states
      and result.shape == @shape
      and result.permutation.numbering == @numbering
      and result.permutation.results == results
  }

  claim if fails error {
    error is :loses_information(first, second, shared_result)
      and @states.cells_in(first) != @states.cells_in(second)
      and @has_entry(results, first, shared_result)
      and @has_entry(results, second, shared_result)
  }

  permutation = Permutation.new(@numbering, results) catch collision { fail @loss(collision) }
  BlockRule { states: @states, shape: @shape, permutation }
}

fn Notation.loss(self, collision: Collision) -> RuleError {
  proved require collision.first < collision.second < @numbering.block_count
    and collision.result < @numbering.block_count
  claim result is :loses_information(first, second, shared_result)
    and @names(first, collision.first)
    and @names(second, collision.second)
    and @names(shared_result, collision.result)

  :loses_information(@write(collision.first), @write(collision.second), @write(collision.result))
}

spec fn Notation.can_read(self, text: [u8]) -> Bool {
  @states.is_block_text(text, @shape.width, @shape.height)
}

// The text lists the cells of the block that has this number.
spec fn Notation.names(self, text: [u8], number: Int) -> Bool {
  cells = @states.cells_in(text)
  number < @numbering.block_count
    and number == number_of(cells, @states.count())
    and cells == @numbering.cells_of(number)
}

spec fn Notation.has_entry(self, results: [u32], block: [u8], becomes: [u8]) -> Bool {
  number = number_of(@states.cells_in(block), @states.count())
  number < results.size and @names(block, number) and @names(becomes, results[number])
}
