// The cells of a grid that make their blocks sit out.
import ./grid { Offset, Side }

pub type Obstacles {
  pub readonly width: Side,
  pub readonly height: Side,
  // Each is here once, row by row and from left to right.
  pub readonly cells: List<Offset>,
  // Whether each cell of the grid is an obstacle. It's empty if none is.
  mask: List<Bool>,
}

pub Obstacles is Equal

// The list may be in any order, and may give a cell twice.
pub fn Obstacles.new(width: Side, height: Side, listed: [Offset]) -> Obstacles {
  proved require every cell in listed { cell.is_within(width, height) }

  var mask = List.filled(if listed.is_empty() { 0 } else { width * height }, false)
  for cell in listed { mask[cell.y * width + cell.x] = true }

  var cells = List<Offset>()
  for place, is_obstacle in mask {
    if is_obstacle { cells.push(Offset { x: place % width, y: place / width }) }
  }

  Obstacles { width, height, cells, mask }
}

// Whether there's an obstacle at any of these indexes in the grid's list of cells.
pub inline fn Obstacles.has_any(self, places: [Int]) -> Bool {
  claim result == @obstruct(places)

  not @mask.is_empty() and places.any(place => @mask[place])
}

// The same for a rectangle, which may wrap around the edges.
pub fn Obstacles.has_any_in(self, left: Size, top: Size, width: Side, height: Side) -> Bool {
  if @mask.is_empty() { return false }
  for slot in 0..width * height {
    (x, y) = (left + slot % width, top + slot / width)
    if @mask[y.floor_mod(@height) * @width + x.floor_mod(@width)] { return true }
  }

  false
}

pub spec fn Obstacles.obstruct(self, places: [Int]) -> Bool {
  any place in places { @cover(place) }
}

pub spec fn Obstacles.cover(self, place: Int) -> Bool { @mask.get(place) else false }
