// Converts between a block's text and its number.
import ./numbering { BlockCount, Numbering, number_of }
import ./rule_error { RuleError }
import ./shape { Shape }
import ./states { State, States }

pub type Notation {
  pub readonly states: States,
  pub readonly shape: Shape,
  pub readonly numbering: Numbering,
}
  claim @numbering.state_count == @states.count()
  claim @numbering.cell_count == @shape.width * @shape.height

pub fn Notation.new(states: States, shape: Shape, max_blocks: BlockCount) -> Notation
    fails RuleError {
  claim if succeeds { result.states == states and result.shape == shape }
  claim fails == is_too_large(states, shape, max_blocks)
  claim if fails { fails :too_many_blocks(_) }

  cell_count = Size.of(shape.width * shape.height) else fail :too_many_blocks(max_blocks)
  numbering =
    Numbering.new(states.count(), cell_count, max_blocks) else fail :too_many_blocks(max_blocks)
  Notation { states, shape, numbering }
}

// The notation for a table that's already built.
pub fn Notation.with_numbering(states: States, shape: Shape, numbering: Numbering) -> Notation {
  proved require numbering.state_count == states.count()
  proved require numbering.cell_count == shape.width * shape.height

  Notation { states, shape, numbering }
}

pub fn Notation.read(self, block: Str) -> u32 fails RuleError {
  claim succeeds == @can_read(block)
  claim if succeeds { @names(block, result) }
  claim if fails error { error is :bad_block(text) and text == block }

  if block.split('/').any(row => row.char_count() != @shape.width) { fail :bad_block(block) }
  var cells = List<State>()
  for at, symbol in block.char_list() {
    invariant cells == @states.cells_named(utf8_chars(block)[..at])

    if symbol != '/' { cells.push(@states.find(symbol) else fail :bad_block(block)) }
  }

  @numbering.checked_number(cells) else fail :bad_block(block)
}

pub fn Notation.write(self, number: u32) -> Text {
  claim if number < @numbering.block_count { @names(result, number) }

  @states.draw(@numbering.block(number), @shape.width, "/")
}

pub spec fn is_too_large(states: States, shape: Shape, max_blocks: Int) -> Bool {
  states.count().power(shape.width * shape.height) > max_blocks
    or shape.width * shape.height > 1 << 56
}

// The text has the right number of known symbols, in the shape's rows with slashes between them.
pub spec fn is_block_text(text: [u8], states: States, shape: Shape) -> Bool {
  (every row in text.parts('/') { utf8_chars(row).size == shape.width })
    and (every code in utf8_chars(text) { code == '/' or states.has_symbol(code) })
    and states.cells_in(text).size == shape.width * shape.height
}

pub spec fn Notation.can_read(self, text: [u8]) -> Bool { is_block_text(text, @states, @shape) }

// The text lists the cells of the block that has this number.
pub spec fn Notation.names(self, text: [u8], number: Int) -> Bool {
  cells = @states.cells_in(text)
  number < @numbering.block_count
    and number == number_of(cells, @states.count())
    and cells == @numbering.cells_of(number)
}
