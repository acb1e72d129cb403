// A rectangle of cells. A line of cells is a grid that's one high.
import ./states { State, States }

// The limit lets any width times any height fit in an Int.
pub type Side = Int where 1 <= it < 1 << 31

// A distance to the right and down. From a grid's top left, that's a cell's column and row.
pub data Offset { x: Int, y: Int }

internal fn Offset.is_within(self, width: Side, height: Side) -> Bool {
  0 <= @x < width and 0 <= @y < height
}

// With `wrap`, each edge of a grid joins the opposite one. With `walls`, a block that would cross
// an edge is left as it is for that step, and a neighbor that's outside counts as state 0.
pub type Edges = wrap | walls

// The cells go row by row from the top left, so (x, y) is at `y * width + x`.
pub type Grid {
  pub readonly states: States,
  pub readonly width: Side,
  pub readonly height: Side,
  pub readonly cells: List<State>,
}
  claim @cells.size == @width * @height
  claim every cell in @cells { cell < @states.count() }

pub Grid is Equal

pub Grid is Shown {
  fn text(self) -> Text { @states.draw(@cells, @width, "\n") }
}

// Rows, like x and y, count from 0.
pub type GridError =
  | bad_size(width: Int, height: Int)
  | uneven_row(y: Int)
  | wrong_cell_count(expected: Int, found: Int)
  | unknown_symbol(Char)
  | unknown_state(State)
  | outside(x: Int, y: Int)

pub GridError is Shown {
  fn text(self) -> Text {
    match self {
      :bad_size(width, height) => "a grid can't be {width} by {height} cells"
      :uneven_row(y) => "row {y} isn't as long as row 0"
      :wrong_cell_count(expected, found) => "the grid needs {expected} cells, but has {found}"
      :unknown_symbol(symbol) => "no state has the symbol '{symbol}'"
      :unknown_state(state) => "there's no state {state}"
      :outside(x, y) => "({x}, {y}) is outside the grid"
    }
  }
}

// Makes a grid from its cells, row by row.
pub fn Grid.new(states: States, width: Int, height: Int, take cells: List<State>) -> Grid
    fails GridError {
  claim succeeds
    == (1 <= width < 1 << 31
      and 1 <= height < 1 << 31
      and cells.size == width * height
      and every cell in cells { cell < states.count() })
  claim if succeeds {
    result.states == states
      and result.width == width
      and result.height == height
      and result.cells == cells
  }

  columns = Side.of(width) else fail :bad_size(width, height)
  rows = Side.of(height) else fail :bad_size(width, height)
  if cells.size != columns * rows { fail :wrong_cell_count(columns * rows, cells.size) }
  if cells.first_where(cell => cell >= states.count()) is some(cell) { fail :unknown_state(cell) }
  Grid { states, width: columns, height: rows, cells }
}

// Makes a grid with every cell in state 0.
pub fn Grid.blank(states: States, width: Side, height: Side) -> Grid {
  claim result.states == states and result.width == width and result.height == height
  claim every cell in result.cells { cell == 0 }

  Grid { states, width, height, cells: List.filled(width * height, u8(0)) }
}

// Reads a grid that has a line for each row and a symbol for each cell.
pub fn Grid.parse(states: States, text: Str) -> Grid fails GridError {
  // `lines` drops a byte order mark at the start. If that's a state's symbol, it gets one to spare.
  marked = if states.find('\u{feff}') is none { "{text}" } else { "\u{feff}{text}" }
  rows = marked.lines()
  width = if rows.is_empty() { 0 } else { rows[0].char_count() }
  var cells = List<State>()
  for y, row in rows {
    if row.char_count() != width { fail :uneven_row(y) }
    for symbol in row.chars {
      cells.push(states.find(symbol) else fail :unknown_symbol(symbol))
    }
  }

  Grid.new(states, width, rows.size, cells)
}

pub fn Grid.get(self, x: Int, y: Int) -> State? {
  claim if 0 <= x < @width and 0 <= y < @height { result == @cell(x, y) } else { result is none }

  @cells[try @index_of(x, y)]
}

pub fn Grid.set(edit self, x: Int, y: Int, state: State) fails GridError {
  claim succeeds == (0 <= x < @width and 0 <= y < @height and state < @states.count())
  claim @cells
    == if succeeds { (old @cells).with_item_at(y * @width + x, state) } else { old @cells }

  at = @index_of(x, y) else fail :outside(x, y)
  if state >= @states.count() { fail :unknown_state(state) }
  @cells[at] = state
}

fn Grid.index_of(self, x: Int, y: Int) -> Int? {
  if 0 <= x < @width and 0 <= y < @height { y * @width + x } else { none }
}

internal fn Grid.set_cells(edit self, take cells: List<State>) {
  proved require cells.size == @cells.size and every cell in cells { cell < @states.count() }

  @cells = cells
}

// The cell at (x, y), wrapping around the edges.
pub spec fn Grid.cell(self, x: Int, y: Int) -> State {
  @cells.get(y.floor_mod(@height) * @width + x.floor_mod(@width)) else 0
}

// The cells of a rectangle, row by row.
pub spec fn Grid.block_at(self, left: Int, top: Int, width: Side, height: Side) -> [State] {
  opaque

  claim result.size == width * height
  claim every slot in 0..result.size {
    result[slot] == @cell(left + slot % width, top + slot / width)
  }

  range_list(0, width * height).map(slot => @cell(left + slot % width, top + slot / width))
}
