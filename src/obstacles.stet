// The cells of a grid that make their blocks sit out. Each function named `has_any_*` runs, and the
// spec function `lie_*` with the same ending says what it means.
import ./grid { Offset, Side }

pub type Obstacles {
  pub readonly width: Side,
  pub readonly height: Side,
  // Each is here once, row by row and from left to right.
  pub readonly cells: List<Offset>,
  // Whether each cell of the grid is an obstacle. It's empty if none is.
  mask: List<Bool>,
}
  claim is_in_reading_order(@cells)
  claim every cell in @cells { cell.is_within(@width, @height) }
  claim every y in 0..@height {
    every x in 0..@width { @lie_at_index(y * @width + x) == @cells.has(Offset { x, y }) }
  }

pub Obstacles is Equal

// The list may be in any order, and may give a cell twice.
pub fn Obstacles.new(width: Side, height: Side, listed: [Offset]) -> Obstacles {
  proved require every cell in listed { cell.is_within(width, height) }
  claim result.width == width and result.height == height
  claim every cell: Offset { result.cells.has(cell) == listed.has(cell) }

  var mask = List.filled(if listed.is_empty() { 0 } else { width * height }, false)
  for done, cell in listed {
    invariant every index in 0..mask.size {
      mask[index] == listed[..done].has(coordinates_of(index, width))
    }

    mask[cell.y * width + cell.x] = true
  }

  var cells = List<Offset>()
  for index, is_obstacle in mask {
    invariant every cell in cells { listed.has(cell) and cell.y * width + cell.x < index }
    invariant every cell in listed { cells.has(cell) or cell.y * width + cell.x >= index }

    if is_obstacle { cells.push(coordinates_of(index, width)) }
  }

  Obstacles { width, height, cells, mask }
}

fn coordinates_of(index: Size, width: Side) -> Offset {
  Offset { x: index % width, y: index / width }
}

// Whether there's an obstacle at any of these indexes in the grid's list of cells.
pub inline fn Obstacles.has_any_at_indexes(self, indexes: [Int]) -> Bool {
  claim result == @lie_at_indexes(indexes)

  not @mask.is_empty() and indexes.any(index => @mask[index])
}

// Whether there's one in a rectangle, which is given by coordinates and may wrap around the edges.
pub fn Obstacles.has_any_in_rectangle(
  self,
  left: Size,
  top: Size,
  width: Side,
  height: Side,
) -> Bool {
  claim result == @lie_in_rectangle(left, top, width, height)

  if @mask.is_empty() { return false }
  for slot in 0..width * height {
    (x, y) = (left + slot % width, top + slot / width)
    if @mask[y.floor_mod(@height) * @width + x.floor_mod(@width)] { return true }
  }

  false
}

pub spec fn Obstacles.lie_at_indexes(self, indexes: [Int]) -> Bool {
  any index in indexes { @lie_at_index(index) }
}

pub spec fn Obstacles.lie_at_index(self, index: Int) -> Bool { @mask.get(index) else false }

pub spec fn Obstacles.lie_in_rectangle(
  self,
  left: Int,
  top: Int,
  width: Side,
  height: Side,
) -> Bool {
  any slot in 0..width * height { @lie_at_coordinates(left + slot % width, top + slot / width) }
}

// The coordinates wrap around the edges.
pub spec fn Obstacles.lie_at_coordinates(self, x: Int, y: Int) -> Bool {
  opaque

  claim result == @lie_at_index(y.floor_mod(@height) * @width + x.floor_mod(@width))

  @cells.has(Offset { x: x.floor_mod(@width), y: y.floor_mod(@height) })
}

pub spec fn is_in_reading_order(cells: [Offset]) -> Bool {
  every j in 0..cells.size {
    every i in 0..j {
      cells[i].y < cells[j].y or (cells[i].y == cells[j].y and cells[i].x < cells[j].x)
    }
  }
}

pub proof fn obstacle_has_index(obstacles: Obstacles, cell: Offset) {
  spec index = cell.y * obstacles.width + cell.x

  require obstacles.cells.has(cell)

  claim 0 <= index < obstacles.width * obstacles.height and obstacles.lie_at_index(index)
}
