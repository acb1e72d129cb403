// Where a step's blocks are in the grid. However large the grid is, there are only ten kinds.
import ./grid { Edges, Offset, Side }
import ./obstacles { Obstacles }
import ./proofs/remainders { multiple_is_ignored }
import ./shape { Shape }
import ./stepper { Stepper, is_time }
import ./tiling { is_cut_off, splits }

part proofs/area

// The columns or rows of a block that are in the grid. If the edges wrap, they may go on past one.
pub data Span { start: Size, length: Side }

// The cells of a block that are in the grid.
pub data Area { across: Span, down: Span, has_obstacle: Bool }

fn Area.new(across: Span, down: Span, obstacles: Obstacles) -> Area {
  claim result == area_over(across, down, obstacles)

  has_obstacle =
    obstacles.has_any_in_rectangle(across.start, down.start, across.length, down.length)
  Area { across, down, has_obstacle }
}

pub fn Area.size(self) -> Int { @across.length * @down.length }

pub fn Area.sits_out(self, shape: Shape) -> Bool { @has_obstacle or not @is_whole(shape) }

pub fn Area.is_whole(self, shape: Shape) -> Bool {
  @across.length == shape.width and @down.length == shape.height
}

// Returns a block of each kind in the step after `time`. Every other block has the size of one of
// these, covers the same places, and sits out just if that one does.
pub fn areas_at(stepper: Stepper, time: Int) -> List<Area> {
  proved require stepper.blocks_fit()
  claim every area in result { has_area(stepper, time, area) }
  claim every area: Area {
    if has_area(stepper, time, area) {
      any listed in result { listed.is_like(area, stepper.shape) }
    }
  }

  corner = stepper.corner(time)
  columns = span_kinds(stepper.width, stepper.shape.width, corner.x, stepper.edges)
  rows = span_kinds(stepper.height, stepper.shape.height, corner.y, stepper.edges)
  var areas =
    rows.flat_map(down => columns.map(across => Area.new(across, down, stepper.obstacles)))
  prove every down in rows {
    every across in columns { areas.has(area_over(across, down, stepper.obstacles)) }
  }

  // Whole blocks are of two kinds, with an obstacle and without, and a step may lack either.
  if areas.first_where(area => area.is_whole(stepper.shape)) is some(whole) {
    other = if whole.has_obstacle {
      clear_block(stepper, time)
    } else {
      obstructed_block(stepper, time)
    }

    if other is some(area) { areas.push(area) }
  }

  areas
}

// Finds a whole block with no obstacle. Each one that it passes over has an obstacle, so the work
// doesn't grow with the grid.
fn clear_block(stepper: Stepper, time: Int) -> Area? {
  proved require stepper.blocks_fit()
  claim if result is some(area) { has_whole(stepper, time, area) and not area.has_obstacle }
  claim every area: Area {
    if result is none and has_whole(stepper, time, area) { area.has_obstacle }
  }

  (shape, corner, tiling) = (stepper.shape, stepper.corner(time), stepper.tiling(time))
  proof whole_spans_are_numbered(
    stepper.width,
    shape.width,
    corner.x,
    stepper.edges,
    tiling.columns(),
  )
  proof whole_spans_are_numbered(
    stepper.height,
    shape.height,
    corner.y,
    stepper.edges,
    tiling.rows(),
  )
  for row in 0..tiling.rows() {
    invariant every area: Area {
      if has_whole(stepper, time, area) and area.down.ordinal() < row { area.has_obstacle }
    }

    down = whole_span(row, shape.height, corner.y)
    for column in 0..tiling.columns() {
      invariant every area: Area {
        if has_whole(stepper, time, area) and area.down == down and area.across.ordinal() < column {
          area.has_obstacle
        }
      }

      area = Area.new(whole_span(column, shape.width, corner.x), down, stepper.obstacles)
      if not area.has_obstacle { return area }
    }
  }

  none
}

// Finds a whole block with an obstacle.
fn obstructed_block(stepper: Stepper, time: Int) -> Area? {
  proved require stepper.blocks_fit()
  claim if result is some(area) { has_whole(stepper, time, area) and area.has_obstacle }
  claim every area: Area {
    if result is none and has_whole(stepper, time, area) { not area.has_obstacle }
  } by {
    cut_off_obstacles_miss(stepper, time, area)
  }

  (shape, corner, edges) = (stepper.shape, stepper.corner(time), stepper.edges)
  for cell in stepper.obstacles.cells {
    across = whole_span_over(cell.x, stepper.width, shape.width, corner.x, edges) else continue
    down = whole_span_over(cell.y, stepper.height, shape.height, corner.y, edges) else continue
    proof obstacle_is_in_area(stepper.obstacles, cell, across, down)
    return Area { across, down, has_obstacle: true }
  }

  none
}

// One of the whole blocks along a side of the grid, counting from 0.
fn whole_span(ordinal: Size, block_length: Side, shift: Int) -> Span {
  claim result.is_aligned(block_length, shift) and result.ordinal() == ordinal
  claim every span: Span {
    if span.is_aligned(block_length, shift) and span.ordinal() == ordinal { span == result }
  }

  Span { start: shift.floor_mod(block_length) + ordinal * block_length, length: block_length }
}

// The block that has this position along a side of the grid, unless a wall cuts it off.
fn whole_span_over(
  position: Int,
  length: Side,
  block_length: Side,
  shift: Int,
  edges: Edges,
) -> Span? {
  proved require 0 <= position < length and (edges is :walls or length % block_length == 0)
  claim (result is none) == (edges is :walls and is_cut_off(position, length, block_length, shift))
  claim if result is some(span) {
    is_span(span, length, block_length, shift, edges)
      and span.length == block_length
      and span.has(position, length)
  }

  start = position - (position - shift.floor_mod(block_length)).floor_mod(block_length)
  proof boundary_is_found(position, length, block_length, shift, start)
  if edges is :walls and (start < 0 or start + block_length > length) { return none }
  span = Span { start: if start < 0 { start + length } else { start }, length: block_length }
  proof span_has_its_cell(span, length, position - start)
  span
}

// The first whole block along one side of the grid, and what's cut off by each wall.
fn span_kinds(length: Side, block_length: Side, shift: Int, edges: Edges) -> List<Span> {
  proved require edges is :walls or length % block_length == 0
  claim every span in result { is_span(span, length, block_length, shift, edges) }
  claim every span: Span {
    if is_span(span, length, block_length, shift, edges) {
      any listed in result { listed.is_like(span, block_length) }
    }
  } by {
    if is_span(span, length, block_length, shift, edges) {
      span_has_a_kind(span, length, block_length, shift, edges)
    }
  }

  first = shift.floor_mod(block_length)
  whole = Span { start: first, length: block_length }
  if edges is :wrap { return [whole] }

  var found = List<Span>()
  if first > 0 { found.push(Span { start: 0, length: min(first, length) }) }
  if first + block_length <= length { found.push(whole) }
  left_over = max(length - first, 0) % block_length
  if left_over > 0 {
    found.push(Span { start: length - left_over, length: left_over })
  }

  found
}

// Whether the step after `time` has a block here, which may sit out.
pub spec fn has_area(stepper: Stepper, time: Int, area: Area) -> Bool {
  require is_time(time)

  corner = stepper.shifts.corner(time)
  is_span(area.across, stepper.width, stepper.shape.width, corner.x, stepper.edges)
    and is_span(area.down, stepper.height, stepper.shape.height, corner.y, stepper.edges)
    and area == area_over(area.across, area.down, stepper.obstacles)
}

pub spec fn area_over(across: Span, down: Span, obstacles: Obstacles) -> Area {
  has_obstacle = obstacles.lie_in_rectangle(across.start, down.start, across.length, down.length)
  Area { across, down, has_obstacle }
}

spec fn has_whole(stepper: Stepper, time: Int, area: Area) -> Bool {
  require is_time(time)

  has_area(stepper, time, area) and area.is_whole(stepper.shape)
}

// A span goes from a boundary or a wall to the next one.
pub spec fn is_span(
  span: Span,
  length: Side,
  block_length: Side,
  shift: Int,
  edges: Edges,
) -> Bool {
  first = shift.floor_mod(block_length)
  room = if edges is :wrap { block_length } else { length - span.start }
  if span.start.floor_mod(block_length) == first {
    span.start < length and span.length == min(block_length, room)
  } else {
    edges is :walls and span.start == 0 and span.length == min(first, room)
  }
}

pub spec fn Area.is_like(self, other: Area, shape: Shape) -> Bool {
  @across.is_like(other.across, shape.width)
    and @down.is_like(other.down, shape.height)
    and @sits_out(shape) == other.sits_out(shape)
}

pub spec fn Span.is_like(self, other: Span, block_length: Side) -> Bool {
  @length == other.length and @start.floor_mod(block_length) == other.start.floor_mod(block_length)
}
