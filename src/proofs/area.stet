// Each span is whole, or is cut off by one of the two walls. An obstacle is in just the block
// whose spans have its column and its row.
part of area

proof fn span_has_a_kind(span: Span, length: Side, block_length: Side, shift: Int, edges: Edges) {
  spec first = shift.floor_mod(block_length)

  require is_span(span, length, block_length, shift, edges)

  claim if span.start.floor_mod(block_length) == first {
    span.start >= first
      and (span.length == block_length or span.length == (length - first) % block_length)
  }
}

// The span is whole and starts at a boundary, though it may be outside the grid.
spec fn Span.is_aligned(self, block_length: Side, shift: Int) -> Bool {
  opaque
  @length == block_length and @start.floor_mod(block_length) == shift.floor_mod(block_length)
}

spec fn Span.ordinal(self) -> Int {
  opaque
  @start / @length
}

proof fn whole_spans_are_numbered(
  length: Side,
  block_length: Side,
  shift: Int,
  edges: Edges,
  count: Int,
) {
  spec room = if edges is :wrap { length } else { max(length - shift.floor_mod(block_length), 0) }

  require count == room / block_length, edges is :walls or length % block_length == 0

  claim every span: Span {
    (is_span(span, length, block_length, shift, edges) and span.length == block_length)
      == (span.is_aligned(block_length, shift) and 0 <= span.ordinal() < count)
  }
}

// Whether the span has this position, along a side of the grid that's this long.
spec fn Span.has(self, position: Int, length: Side) -> Bool {
  any at in 0..@length { (@start + at).floor_mod(length) == position }
}

proof fn span_has_its_cell(span: Span, length: Side, at: Int) {
  require 0 <= at < span.length
  claim span.has((span.start + at).floor_mod(length), length)
}

proof fn boundary_is_found(
  position: Int,
  length: Side,
  block_length: Side,
  shift: Int,
  start: Int,
) {
  spec first = shift.floor_mod(block_length)

  require start == position - (position - first).floor_mod(block_length)

  claim start == position - (position - shift).floor_mod(block_length)
  claim start.floor_mod(block_length) == first
  claim if length % block_length == 0 {
    (start + length).floor_mod(block_length) == first and block_length <= length
  }
}

proof fn obstacle_is_in_area(obstacles: Obstacles, cell: Offset, across: Span, down: Span) {
  require obstacles.cells.has(cell)
  require across.has(cell.x, obstacles.width), down.has(cell.y, obstacles.height)
  claim area_over(across, down, obstacles).has_obstacle

  prove every y in 0..down.length {
    every x in 0..across.length {
      if obstacles.lie_at_coordinates(across.start + x, down.start + y) {
        area_over(across, down, obstacles).has_obstacle
      }
    }
  } by {
    splits(y, x, across.length)
  }
}

proof fn cut_off_obstacles_miss(stepper: Stepper, time: Int, area: Area) {
  spec shape = stepper.shape

  require is_time(time), has_whole(stepper, time, area)

  spec corner = stepper.shifts.corner(time)

  require every cell in stepper.obstacles.cells {
    stepper.edges is :walls
      and (is_cut_off(cell.x, stepper.width, shape.width, corner.x)
        or is_cut_off(cell.y, stepper.height, shape.height, corner.y))
  }

  claim not area.has_obstacle

  prove every slot in 0..area.size() {
    not stepper.obstacles.lie_at_coordinates(
      area.across.start + slot % shape.width,
      area.down.start + slot / shape.width,
    )
  } by {
    if stepper.edges is :walls {
      whole_span_is_uncut(area.across, stepper.width, corner.x, slot % shape.width)
      whole_span_is_uncut(area.down, stepper.height, corner.y, slot / shape.width)
    }
  }
}

proof fn whole_span_is_uncut(span: Span, length: Side, shift: Int, at: Int) {
  require is_span(span, length, span.length, shift, :walls), 0 <= at < span.length
  claim span.start + at < length and not is_cut_off(span.start + at, length, span.length, shift)

  multiple_is_ignored(
    at,
    span.start.floor_div(span.length) - shift.floor_div(span.length),
    span.length,
  )
}
