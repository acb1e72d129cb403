// Where a step's blocks are in the grid. However large the grid is, there are only nine kinds.
import ./block_rule { Shape }
import ./grid { Edges, Side }
import ./stepper { Stepper }

// The columns or rows of a block that are in the grid. If the edges wrap, they may go on past one.
pub data Span { start: Size, length: Side }

// The cells of a block that are in the grid.
pub data Area { across: Span, down: Span }

pub fn Area.size(self) -> Int { @across.length * @down.length }

// A block that isn't whole sits out.
pub fn Area.is_whole(self, shape: Shape) -> Bool {
  @across.length == shape.width and @down.length == shape.height
}

// Returns a block of each kind in the step after `time`. Every other block has the size of one of
// these, and covers the same places.
pub fn areas_at(stepper: Stepper, time: Int) -> List<Area> {
  corner = stepper.corner(time)
  columns = spans(stepper.width, stepper.shape.width, corner.x, stepper.edges)
  var areas = List<Area>()
  for down in spans(stepper.height, stepper.shape.height, corner.y, stepper.edges) {
    for across in columns { areas.push(Area { across, down }) }
  }

  areas
}

// The first whole block along one side of the grid, and what's cut off by each wall.
fn spans(length: Side, block_length: Side, shift: Int, edges: Edges) -> List<Span> {
  first = shift.floor_mod(block_length)
  whole = Span { start: first, length: block_length }
  if edges is :wrap { return [whole] }

  var found = List<Span>()
  if first > 0 { found.push(Span { start: 0, length: min(first, length) }) }
  if first + block_length <= length { found.push(whole) }
  left_over = max(length - first, 0) % block_length
  if left_over > 0 {
    found.push(Span { start: length - left_over, length: left_over })
  }

  found
}
