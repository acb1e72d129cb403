// A step, seen from the grid's columns and rows.
part of block_automaton

pub proof fn block_is_stepped(before: BlockAutomaton, after: Grid, left: Int, top: Int) {
  spec shape = before.rule.shape
  spec cells = before.grid.block_at(left, top, shape.width, shape.height)

  require before.steps_to(after), before.has_block_at(left, top)

  claim after.block_at(left, top, shape.width, shape.height)
    == if before.block_has_obstacle(left, top) { cells } else { before.rule.becomes(cells) }

  grid = before.grid
  tiling = before.stepper.tiling(before.time)
  block = top / shape.height * tiling.columns() + left / shape.width
  corner_starts_block(
    tiling,
    grid.width,
    grid.height,
    shape,
    before.stepper.shifts.corner(before.time),
    before.stepper.edges,
    left,
    top,
  )
  block_is_swept(grid.cells, tiling, before.stepper.obstacles, before.stepper.ahead, block)
  prove cells_at(grid.cells, tiling.indexes_of(block))
    == grid.block_at(left, top, shape.width, shape.height)
  prove cells_at(after.cells, tiling.indexes_of(block))
    == after.block_at(left, top, shape.width, shape.height)
  prove before.stepper.obstacles.lie_at_indexes(tiling.indexes_of(block))
    == before.block_has_obstacle(left, top)
  lookup_is_table(
    before.stepper.ahead,
    before.rule.permutation,
    cells_at(grid.cells, tiling.indexes_of(block)),
  )
}

pub proof fn cell_is_left(before: BlockAutomaton, after: Grid, x: Int, y: Int) {
  require before.steps_to(after),
    0 <= x < after.width,
    0 <= y < after.height,
    before.block_crosses_wall(x, y)
  claim after.cell(x, y) == before.grid.cell(x, y)

  grid = before.grid
  tiling = before.stepper.tiling(before.time)
  cut_block_has_no_owner(
    tiling,
    grid.width,
    grid.height,
    before.rule.shape,
    before.stepper.shifts.corner(before.time),
    x,
    y,
  )
}

pub spec fn BlockAutomaton.steps_to(self, after: Grid) -> Bool {
  after.width == @grid.width
    and after.height == @grid.height
    and after.cells
      == swept(@grid.cells, @stepper.tiling(@time), @stepper.obstacles, @stepper.ahead)
}
