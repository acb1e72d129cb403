// The symmetries under which a table can be completed.
import ./numbering { Numbering, number_of }
import ./permutation { is_one_to_one }
import ./shape { Shape }
import ./states { State, States }

part proofs/symmetry

// A way to move a block onto itself. The last three need a square block.
pub type Motion =
  | still
  | mirror_left_right
  | mirror_top_bottom
  | half_turn
  | quarter_turn             // Clockwise.
  | mirror_falling_diagonal  // The top left and bottom right corners stay.
  | mirror_rising_diagonal

// A change that the rule doesn't notice: changing a block in this way changes its result likewise.
// `relabel` lists what each state becomes, in the states' order, and applies together with the
// motion. So for the states ".<>", a mirror that also turns the arrows around has ".><".
pub data Symmetry { motion: Motion = :still, relabel: Text? = none }

pub type SymmetryError = not_square(Motion) | bad_relabel(Text)

// Returns the number that each block number becomes under the symmetry.
internal fn Symmetry.images(self, states: States, shape: Shape, numbering: Numbering) -> List<u32>
    fails SymmetryError {
  require numbering.state_count == states.count(),
    numbering.cell_count == shape.width * shape.height
  claim succeeds == @is_well_formed(states, shape)
  claim if succeeds {
    is_map_of_blocks(result, numbering.block_count) and is_one_to_one(result)
  }

  claim if succeeds {
    every number in 0..result.size {
      numbering.cells_of(result[number]) == @image(numbering.cells_of(number), states, shape)
    }
  }

  if shape.width != shape.height and @motion.needs_square() { fail :not_square(@motion) }
  labels = @labels(states)
  Shape { width, height } = shape
  sources = List.filled_by(width * height, at => {
    (x, y) = @motion.source(at % width, at / width, width - 1, height - 1)
    y * width + x
  })

  var images = List<u32>()
  for number in 0..numbering.block_count {
    invariant images.size == number
    invariant every done in 0..number {
      numbering.cells_of(images[done]) == @image(numbering.cells_of(done), states, shape)
    }

    block = numbering.block(u32(number))
    image = numbering.checked_number(sources.map(source => labels[block[source]]))
    images.push(image else panic("a symmetry turns a block into a block"))
  }

  prove every j in 0..images.size {
    every i in 0..j { images[i] != images[j] }
  } by {
    if images[i] == images[j] {
      image_is_undone(self, numbering.cells_of(i), numbering.cells_of(j), states, shape)
      prove number_of(numbering.cells_of(i), states.count()) == i
        and number_of(numbering.cells_of(j), states.count()) == j
    }
  }

  images
}

pub spec fn is_map_of_blocks(images: [u32], block_count: Int) -> Bool {
  images.size == block_count and every image in images { image < block_count }
}

fn Symmetry.labels(self, states: States) -> List<State> fails SymmetryError {
  claim succeeds == @lists_each_state_once(states)
  claim if succeeds { @keeps_states_apart(states) }
  claim if succeeds {
    result.size == states.count()
      and every state in 0..result.size { result[state] == @label(u8(state), states) }
  }

  symbols = @relabel else return List.filled_by(states.count(), state => u8(state))
  var labels = List<State>()
  for at, symbol in symbols.char_list() {
    invariant every done in 0..at { labels[done] == states.state_of(utf8_chars(symbols)[done]) }

    state = states.find(symbol) else fail :bad_relabel(symbols)
    if labels.has(state) { fail :bad_relabel(symbols) }
    labels.push(state)
  }

  if labels.size != states.count() { fail :bad_relabel(symbols) }
  labels
}

fn Motion.needs_square(self) -> Bool {
  match self {
    :still | :mirror_left_right | :mirror_top_bottom | :half_turn => false
    :quarter_turn | :mirror_falling_diagonal | :mirror_rising_diagonal => true
  }
}

// The cell that moves to (x, y), in a block whose last cell is at (right, bottom).
fn Motion.source(self, x: Int, y: Int, right: Int, bottom: Int) -> (Int, Int) {
  match self {
    :still => (x, y)
    :mirror_left_right => (right - x, y)
    :mirror_top_bottom => (x, bottom - y)
    :half_turn => (right - x, bottom - y)
    :quarter_turn => (y, bottom - x)
    :mirror_falling_diagonal => (y, x)
    :mirror_rising_diagonal => (right - y, bottom - x)
  }
}

internal spec fn Symmetry.is_well_formed(self, states: States, shape: Shape) -> Bool {
  swaps_axes = @motion is :quarter_turn | :mirror_falling_diagonal | :mirror_rising_diagonal
  (shape.width == shape.height or not swaps_axes) and @lists_each_state_once(states)
}

spec fn Symmetry.lists_each_state_once(self, states: States) -> Bool {
  symbols = @relabel else return true
  codes = utf8_chars(symbols)
  codes.size == states.count() and every j, code in codes {
    states.has_symbol(code) and every i in 0..j { codes[i] != code }
  }
}

// What the symmetry makes of a block.
pub spec fn Symmetry.image(self, block: [State], states: States, shape: Shape) -> [State] {
  opaque

  claim result.size == shape.width * shape.height
  claim every at in 0..shape.width * shape.height {
    result[at] == @label(block.get(@motion.origin(at, shape)) else 0, states)
  }

  range_list(0, shape.width * shape.height)
    .map(at => @label(block.get(@motion.origin(at, shape)) else 0, states))
}

spec fn Symmetry.label(self, state: State, states: States) -> State {
  symbols = @relabel else return state
  states.state_of(utf8_chars(symbols).get(state) else 0)
}

// Which of a block's cells moves to this one. It's worked out around the block's middle, in half
// cells, with y growing downward.
spec fn Motion.origin(self, at: Int, shape: Shape) -> Int {
  Shape { width, height } = shape
  x = 2 * (at % width) - (width - 1)
  y = 2 * (at / width) - (height - 1)
  (from_x, from_y) = match self {
    :still => (x, y)
    :mirror_left_right => (-x, y)
    :mirror_top_bottom => (x, -y)
    :half_turn => (-x, -y)
    :quarter_turn => (y, -x)
    :mirror_falling_diagonal => (y, x)
    :mirror_rising_diagonal => (-y, -x)
  }

  (from_y + height - 1) / 2 * width + (from_x + width - 1) / 2
}
