// One step of a block rule.
import ./lookup { Lookup, cells_at, result_is_undone }
import ./obstacles { Obstacles }
import ./states { State }
import ./tiling { Tiling }

part proofs/sweep

// Replaces every block of the tiling that has no obstacle, in place.
pub fn sweep(edit cells: [State], tiling: Tiling, obstacles: Obstacles, lookup: Lookup) {
  proved require fits(cells, tiling, lookup)
  claim cells == swept(old cells, tiling, obstacles, lookup)

  var indexes = List.filled(lookup.numbering.cell_count, 0)
  for row in 0..tiling.rows() {
    for column in 0..tiling.columns() {
      invariant cells
        == partly_swept(old cells, tiling, obstacles, lookup, row * tiling.columns() + column)

      spec block = row * tiling.columns() + column
      proof next_block_is_untouched(old cells, tiling, obstacles, lookup, block)
      if tiling.is_two_by_two() {
        four = tiling.four_indexes(row, column)
        if not obstacles.has_any_at_indexes(four) { lookup.replace_block(edit cells, four) }
      } else {
        tiling.find_indexes(row, column, edit indexes)
        if not obstacles.has_any_at_indexes(indexes) { lookup.replace_block(edit cells, indexes) }
      }

      proof next_block_is_replaced(old cells, tiling, obstacles, lookup, block, cells)
    }
  }
}

pub spec fn fits(cells: [State], tiling: Tiling, lookup: Lookup) -> Bool {
  cells.size == tiling.grid_size()
    and lookup.numbering.cell_count == tiling.block_size()
    and every cell in cells { cell < lookup.numbering.state_count }
}

// The cells after a step.
pub spec fn swept(cells: [State], tiling: Tiling, obstacles: Obstacles, lookup: Lookup) -> [State] {
  partly_swept(cells, tiling, obstacles, lookup, tiling.block_count())
}

// The cells after the first `done` blocks have been replaced, all at once.
pub spec fn partly_swept(
  cells: [State],
  tiling: Tiling,
  obstacles: Obstacles,
  lookup: Lookup,
  done: Int,
) -> [State] {
  opaque

  claim result.size == cells.size
  claim every index in 0..cells.size {
    result[index] == swept_cell(cells, tiling, obstacles, lookup, done, index)
  }

  claim if fits(cells, tiling, lookup) { fits(result, tiling, lookup) }

  range_list(0, cells.size).map(index => swept_cell(cells, tiling, obstacles, lookup, done, index))
}

spec fn swept_cell(
  cells: [State],
  tiling: Tiling,
  obstacles: Obstacles,
  lookup: Lookup,
  done: Int,
  index: Int,
) -> State {
  if tiling.owner(index) >= done { return cells.get(index) else 0 }
  indexes = tiling.indexes_of(tiling.owner(index))
  swept_block(cells, indexes, obstacles, lookup).get(tiling.slot(index)) else 0
}

// What a step makes of the block at these indexes.
pub spec fn swept_block(
  cells: [State],
  indexes: [Int],
  obstacles: Obstacles,
  lookup: Lookup,
) -> [State] {
  block = cells_at(cells, indexes)
  if obstacles.lie_at_indexes(indexes) { block } else { lookup.result_of(block) }
}
