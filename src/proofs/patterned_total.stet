// A patterned count that a run conserves has the same total at every time.
import ../area { Area, Span, area_over, has_area, is_span }
import ../block_rule { BlockRule }
import ../conserving {
  Weighting, can_hold, is_conserved, is_conserved_at, is_conserved_in, outcome,
}
import ../grid { Edges, Side }
import ../lookup { cells_at, lookup_is_table }
import ../states { State }
import ../stepper { Stepper, is_time }
import ../sweep { block_is_swept, sweep_is_undone, swept }
import ../tiling { corner_starts_block, cut_block_has_no_owner, is_cut_off, joins }
import ./remainders { multiple_is_ignored }

pub proof fn moving_keeps_patterned_total(
  stepper: Stepper,
  rule: BlockRule,
  weighting: Weighting,
  cells: [State],
  from: Int,
  to: Int,
) {
  spec moved = stepper.moved(cells, from, to)

  require stepper.follows(rule), stepper.blocks_fit(), stepper.can_step(cells)
  require weighting.pattern.is_for(rule), is_conserved(rule, stepper, weighting)
  require cells.size <= Size.max_items(), is_time(from), is_time(to)
  decreases (to - from).abs()

  claim weighting.of_grid(to, stepper.width, moved) == weighting.of_grid(from, stepper.width, cells)

  if to > from {
    moving_keeps_patterned_total(stepper, rule, weighting, cells, from, to - 1)
    before = stepper.moved(cells, from, to - 1)
    step_keeps_total(Step { rule, stepper, weighting, time: to - 1, before, after: moved })
  }

  // A step backward keeps the total because the step forward that undoes it does.
  if to < from {
    moving_keeps_patterned_total(stepper, rule, weighting, cells, from, to + 1)
    after = stepper.moved(cells, from, to + 1)
    sweep_is_undone(after, stepper.tiling(to), stepper.obstacles, stepper.back, stepper.ahead)
    step_keeps_total(Step { rule, stepper, weighting, time: to, before: moved, after })
  }
}

spec data Step {
  rule: BlockRule,
  stepper: Stepper,
  weighting: Weighting,
  time: Int,
  before: List<State>,
  after: List<State>,
}

spec fn Step.is_taken(self) -> Bool {
  is_time(@time)
    and @stepper.follows(@rule)
    and @stepper.blocks_fit()
    and @stepper.can_step(@before)
    and @before.size <= Size.max_items()
    and @after == swept(@before, @stepper.tiling(@time), @stepper.obstacles, @stepper.ahead)
}

spec fn Step.conserves(self) -> Bool {
  @is_taken()
    and @weighting.pattern.is_for(@rule)
    and is_conserved_at(@rule, @stepper, @weighting, @time)
}

// Some columns and rows of the grid. Unlike an Area, they needn't be a block.
spec data Rectangle { across: Span, down: Span }

spec fn rectangle_of(area: Area) -> Rectangle { Rectangle { across: area.across, down: area.down } }

spec fn Rectangle.size(self) -> Int { @across.length * @down.length }

// The cell at (x, y), wrapping around the edges.
spec fn wrapped_cell(stepper: Stepper, cells: [State], x: Int, y: Int) -> State {
  opaque
  cells.get(y.floor_mod(stepper.height) * stepper.width + x.floor_mod(stepper.width)) else 0
}

// Picks the rectangle's cells out of the grid's, row by row.
spec fn Rectangle.cells(self, stepper: Stepper, cells: [State]) -> [State] {
  opaque

  claim result.size == @size()
  claim every slot, cell in result { cell == @cell(stepper, cells, slot) }

  range_list(0, @size()).map(slot => @cell(stepper, cells, slot))
}

spec fn Rectangle.cell(self, stepper: Stepper, cells: [State], slot: Int) -> State {
  wrapped_cell(
    stepper,
    cells,
    @across.start + slot % @across.length,
    @down.start + slot / @across.length,
  )
}

spec fn Step.rectangle_weight(self, time: Int, cells: [State], rectangle: Rectangle) -> Int {
  (across, down) = (rectangle.across, rectangle.down)
  @weighting.of_cells(
    time,
    across.start,
    down.start,
    across.length,
    rectangle.cells(@stepper, cells),
  )
}

spec fn Step.gain(self, x: Int, y: Int) -> Int {
  opaque
  @weighting.of_cell(@time + 1, x, y, wrapped_cell(@stepper, @after, x, y))
    - @weighting.of_cell(@time, x, y, wrapped_cell(@stepper, @before, x, y))
}

spec fn Step.row_gain(self, across: Span, y: Int) -> Int {
  range_list(across.start, across.start + across.length).sum(x => @gain(x, y))
}

spec fn Step.column_gain(self, x: Int, down: Span) -> Int {
  range_list(down.start, down.start + down.length).sum(y => @gain(x, y))
}

spec fn Step.rectangle_gain(self, rectangle: Rectangle) -> Int {
  opaque
  @rectangle_weight(@time + 1, @after, rectangle) - @rectangle_weight(@time, @before, rectangle)
}

// No block gains weight, so no row of blocks does, and so the grid doesn't.
proof fn step_keeps_total(step: Step) {
  spec stepper = step.stepper

  require step.conserves()

  claim step.weighting.of_grid(step.time + 1, stepper.width, step.after)
    == step.weighting.of_grid(step.time, stepper.width, step.before)

  corner = stepper.shifts.corner(step.time)
  across = Span { start: 0, length: stepper.width }
  prove every down: Span {
    if is_span(down, stepper.height, stepper.shape.height, corner.y, stepper.edges) {
      range_list(down.start, down.start + down.length).sum(y => step.row_gain(across, y)) == 0
    }
  } by {
    band_keeps_weight(step, down)
    gains_add_up(step, Rectangle { across, down })
  }

  if stepper.edges is :wrap {
    prove every y in 0..stepper.shape.height {
      step.row_gain(across, stepper.height + y) == step.row_gain(across, y)
    } by {
      prove every x in 0..stepper.width { step.gain(x, stepper.height + y) == step.gain(x, y) } by {
        gain_wraps(step, x, y)
      }
    }
  }

  spans_cover(
    stepper.height,
    stepper.shape.height,
    corner.y,
    stepper.edges,
    y => step.row_gain(across, y),
  )
  whole = Rectangle { across, down: Span { start: 0, length: stepper.height } }
  gains_add_up(step, whole)
  whole_rectangle_is_grid(stepper, step.before, whole)
  whole_rectangle_is_grid(stepper, step.after, whole)
}

proof fn whole_rectangle_is_grid(stepper: Stepper, cells: [State], rectangle: Rectangle) {
  require rectangle.across == Span { start: 0, length: stepper.width }
  require rectangle.down == Span { start: 0, length: stepper.height }
  require cells.size == stepper.grid_size()
  claim rectangle.cells(stepper, cells) == cells
}

proof fn band_keeps_weight(step: Step, down: Span) {
  spec stepper = step.stepper

  require step.conserves()
  require is_span(
    down,
    stepper.height,
    stepper.shape.height,
    stepper.shifts.corner(step.time).y,
    stepper.edges,
  )

  claim range_list(0, stepper.width).sum(x => step.column_gain(x, down)) == 0

  corner = stepper.shifts.corner(step.time)
  prove every across: Span {
    if is_span(across, stepper.width, stepper.shape.width, corner.x, stepper.edges) {
      range_list(across.start, across.start + across.length).sum(x => step.column_gain(x, down))
        == 0
    }
  } by {
    block_keeps_weight(step, area_over(across, down, stepper.obstacles))
    gains_add_up(step, Rectangle { across, down })
  }

  if stepper.edges is :wrap {
    prove every x in 0..stepper.shape.width {
      step.column_gain(stepper.width + x, down) == step.column_gain(x, down)
    } by {
      prove every y in down.start..down.start + down.length {
        step.gain(stepper.width + x, y) == step.gain(x, y)
      } by {
        gain_wraps(step, x, y)
      }
    }
  }

  spans_cover(
    stepper.width,
    stepper.shape.width,
    corner.x,
    stepper.edges,
    x => step.column_gain(x, down),
  )
}

proof fn block_keeps_weight(step: Step, area: Area) {
  require step.conserves(), has_area(step.stepper, step.time, area)
  claim step.rectangle_gain(rectangle_of(area)) == 0

  block = rectangle_of(area).cells(step.stepper, step.before)
  prove is_conserved_in(step.rule, step.weighting, step.time, area)
  prove area.across.length <= step.stepper.width and area.down.length <= step.stepper.height
  prove block.size <= step.before.size
  prove can_hold(step.rule, area, block)
  if area.is_whole(step.rule.shape) {
    whole_block_is_stepped(step, area)
  } else {
    cut_block_is_left(step, area)
  }

  prove step.weighting.of_block(step.time, area, block)
    == step.weighting.of_block(step.time + 1, area, outcome(step.rule, area, block))
}

proof fn whole_block_is_stepped(step: Step, area: Area) {
  spec stepper = step.stepper
  spec before = rectangle_of(area).cells(stepper, step.before)
  spec after = rectangle_of(area).cells(stepper, step.after)

  require step.is_taken(), has_area(stepper, step.time, area), area.is_whole(stepper.shape)

  claim after == outcome(step.rule, area, before)

  (shape, tiling, corner) =
    (stepper.shape, stepper.tiling(step.time), stepper.shifts.corner(step.time))
  (left, top) = (area.across.start, area.down.start)
  corner_starts_block(
    tiling, stepper.width, stepper.height, shape, corner, stepper.edges, left, top,
  )
  block = top / shape.height * tiling.columns() + left / shape.width
  block_is_swept(step.before, tiling, stepper.obstacles, stepper.ahead, block)
  prove cells_at(step.before, tiling.indexes_of(block)) == before
  prove cells_at(step.after, tiling.indexes_of(block)) == after
  prove every slot in 0..area.size() {
    stepper.obstacles.lie_at_index(tiling.indexes_of(block)[slot])
      == stepper.obstacles.lie_at_coordinates(left + slot % shape.width, top + slot / shape.width)
  }

  prove stepper.obstacles.lie_at_indexes(tiling.indexes_of(block)) == area.has_obstacle
  lookup_is_table(stepper.ahead, step.rule.permutation, before)
}

proof fn cut_block_is_left(step: Step, area: Area) {
  spec stepper = step.stepper
  spec before = rectangle_of(area).cells(stepper, step.before)
  spec after = rectangle_of(area).cells(stepper, step.after)

  require step.is_taken(), has_area(stepper, step.time, area), not area.is_whole(stepper.shape)

  claim after == before

  (shape, tiling, corner) =
    (stepper.shape, stepper.tiling(step.time), stepper.shifts.corner(step.time))
  prove every slot in 0..area.size() { after[slot] == before[slot] } by {
    joins(slot, area.down.length, area.across.length)
    x = area.across.start + slot % area.across.length
    y = area.down.start + slot / area.across.length
    short_span_is_cut_off(area.across, stepper.width, shape.width, corner.x, x)
    short_span_is_cut_off(area.down, stepper.height, shape.height, corner.y, y)
    cut_block_has_no_owner(tiling, stepper.width, stepper.height, shape, corner, x, y)
  }
}

proof fn short_span_is_cut_off(span: Span, length: Side, block_length: Side, shift: Int, at: Int) {
  require is_span(span, length, block_length, shift, :walls),
    span.start <= at < span.start + span.length
  claim at < length and (span.length == block_length or is_cut_off(at, length, block_length, shift))

  if span.start.floor_mod(block_length) == shift.floor_mod(block_length) {
    multiple_is_ignored(
      at - span.start,
      span.start.floor_div(block_length) - shift.floor_div(block_length),
      block_length,
    )
  }
}

// What a rectangle gains is the sum over its rows, and also over its columns.
proof fn gains_add_up(step: Step, rectangle: Rectangle) {
  spec rows = range_list(rectangle.down.start, rectangle.down.start + rectangle.down.length)
  spec columns =
    range_list(rectangle.across.start, rectangle.across.start + rectangle.across.length)

  claim step.rectangle_gain(rectangle) == rows.sum(y => step.row_gain(rectangle.across, y))
  claim step.rectangle_gain(rectangle) == columns.sum(x => step.column_gain(x, rectangle.down))

  rectangle_weighs_its_cells(step, step.time, step.before, rectangle)
  rectangle_weighs_its_cells(step, step.time + 1, step.after, rectangle)
  prove every slot in 0..rectangle.size() {
    step.slot_gain(rectangle, slot)
      == step.slot_weight(step.time + 1, step.after, rectangle, slot)
        - step.slot_weight(step.time, step.before, rectangle, slot)
  }

  prove step.rectangle_gain(rectangle)
    == range_list(0, rectangle.size()).sum(slot => step.slot_gain(rectangle, slot))
  rows_add_up(step, rectangle, rectangle.down.length)
  sum_by_rows_or_columns(
    rows,
    columns,
    (y, x) => step.gain(x, y),
    y => step.row_gain(rectangle.across, y),
    x => step.column_gain(x, rectangle.down),
  )
}

proof fn rectangle_weighs_its_cells(step: Step, time: Int, cells: [State], rectangle: Rectangle) {
  claim step.rectangle_weight(time, cells, rectangle)
    == range_list(0, rectangle.size()).sum(slot => step.slot_weight(time, cells, rectangle, slot))
}

spec fn Step.slot_weight(self, time: Int, cells: [State], rectangle: Rectangle, slot: Int) -> Int {
  x = rectangle.across.start + slot % rectangle.across.length
  y = rectangle.down.start + slot / rectangle.across.length
  @weighting.of_cell(time, x, y, wrapped_cell(@stepper, cells, x, y))
}

spec fn Step.slot_gain(self, rectangle: Rectangle, slot: Int) -> Int {
  @gain(
    rectangle.across.start + slot % rectangle.across.length,
    rectangle.down.start + slot / rectangle.across.length,
  )
}

proof fn rows_add_up(step: Step, rectangle: Rectangle, rows: Int) {
  spec width = rectangle.across.length

  require rows >= 0
  decreases rows

  claim range_list(0, rows * width).sum(slot => step.slot_gain(rectangle, slot))
    == range_list(rectangle.down.start, rectangle.down.start + rows)
      .sum(y => step.row_gain(rectangle.across, y))

  if rows > 0 {
    row = rows - 1
    rows_add_up(step, rectangle, row)

    shifted_sums_agree(
      row * width,
      rectangle.across.start,
      width,
      slot => step.slot_gain(rectangle, slot),
      x => step.gain(x, rectangle.down.start + row),
    )
  }
}

proof fn shifted_sums_agree(
  start: Int,
  other_start: Int,
  count: Int,
  term: fn(Int) -> Int,
  other: fn(Int) -> Int,
) {
  require every at in 0..count { term(start + at) == other(other_start + at) }
  decreases count
  claim range_list(start, start + count).sum(term)
    == range_list(other_start, other_start + count).sum(other)

  if count > 0 {
    shifted_sums_agree(start, other_start, count - 1, term, other)
  }
}

// Along one side of the grid, each position is in just one span.
proof fn spans_cover(
  length: Side,
  block_length: Side,
  shift: Int,
  edges: Edges,
  gain: fn(Int) -> Int,
) {
  require edges is :walls
    or (length % block_length == 0
      and every at in 0..block_length { gain(length + at) == gain(at) })
  require every span: Span {
    if is_span(span, length, block_length, shift, edges) {
      range_list(span.start, span.start + span.length).sum(gain) == 0
    }
  }

  claim range_list(0, length).sum(gain) == 0

  first = shift.floor_mod(block_length)
  spans_cover_from(length, block_length, shift, edges, gain, first)
  if edges is :wrap {
    shifted_sums_agree(length, 0, first, gain, gain)
  } else if first > 0 {
    prove is_span(Span { start: 0, length: min(first, length) }, length, block_length, shift, edges)
  }
}

proof fn spans_cover_from(
  length: Side,
  block_length: Side,
  shift: Int,
  edges: Edges,
  gain: fn(Int) -> Int,
  start: Int,
) {
  spec first = shift.floor_mod(block_length)
  spec end = if edges is :wrap { length + first } else { length }

  require edges is :walls or length % block_length == 0
  require start >= 0, start.floor_mod(block_length) == first
  require every span: Span {
    if is_span(span, length, block_length, shift, edges) {
      range_list(span.start, span.start + span.length).sum(gain) == 0
    }
  }

  decreases end - start

  claim range_list(start, end).sum(gain) == 0

  if start < end {
    spans_cover_from(length, block_length, shift, edges, gain, start + block_length)
    prove is_span(
      Span { start, length: min(block_length, end - start) },
      length,
      block_length,
      shift,
      edges,
    )
  }
}

proof fn gain_wraps(step: Step, x: Int, y: Int) {
  spec stepper = step.stepper

  require step.weighting.pattern.shape == stepper.shape,
    stepper.blocks_fit(),
    stepper.edges is :wrap

  claim step.gain(stepper.width + x, y) == step.gain(x, y)
  claim step.gain(x, stepper.height + y) == step.gain(x, y)

  multiple_is_ignored(x, 1, stepper.width)
  multiple_is_ignored(y, 1, stepper.height)
  multiple_is_ignored(x, stepper.width / stepper.shape.width, stepper.shape.width)
  multiple_is_ignored(y, stepper.height / stepper.shape.height, stepper.shape.height)
}
