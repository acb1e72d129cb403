// Replacing blocks one by one is the same as replacing them all at once, and can be undone.
part of sweep

pub proof fn next_block_is_untouched(
  cells: [State],
  tiling: Tiling,
  obstacles: Obstacles,
  lookup: Lookup,
  block: Int,
) {
  require fits(cells, tiling, lookup), 0 <= block < tiling.block_count()

  spec indexes = tiling.indexes_of(block)
  claim every index in indexes { 0 <= index < cells.size }
  claim every j in 0..indexes.size {
    every i in 0..j { indexes[i] != indexes[j] }
  }

  claim lookup.numbering.is_block(cells_at(cells, indexes))
  claim cells_at(partly_swept(cells, tiling, obstacles, lookup, block), indexes)
    == cells_at(cells, indexes)
}

proof fn next_block_is_replaced(
  cells: [State],
  tiling: Tiling,
  obstacles: Obstacles,
  lookup: Lookup,
  block: Int,
  after: [State],
) {
  spec indexes = tiling.indexes_of(block)
  spec before = partly_swept(cells, tiling, obstacles, lookup, block)

  require fits(cells, tiling, lookup), 0 <= block < tiling.block_count(), after.size == cells.size
  require cells_at(after, indexes) == swept_block(cells, indexes, obstacles, lookup)
  require every index in 0..cells.size { indexes.has(index) or after[index] == before[index] }

  claim after == partly_swept(cells, tiling, obstacles, lookup, block + 1)
}

// A step by one table is undone by a step by its inverse, over the same blocks.
pub proof fn sweep_is_undone(
  cells: [State],
  tiling: Tiling,
  obstacles: Obstacles,
  first: Lookup,
  second: Lookup,
) {
  require fits(cells, tiling, first), second.undoes(first)
  claim swept(swept(cells, tiling, obstacles, first), tiling, obstacles, second) == cells

  after = swept(cells, tiling, obstacles, first)
  prove every index in 0..cells.size {
    swept_cell(after, tiling, obstacles, second, tiling.block_count(), index) == cells[index]
  } by {
    if tiling.owner(index) < tiling.block_count() {
      indexes = tiling.indexes_of(tiling.owner(index))
      block_is_swept(cells, tiling, obstacles, first, tiling.owner(index))
      result_is_undone(first, second, cells_at(cells, indexes))
    }
  }
}

pub proof fn block_is_swept(
  cells: [State],
  tiling: Tiling,
  obstacles: Obstacles,
  lookup: Lookup,
  block: Int,
) {
  require fits(cells, tiling, lookup), 0 <= block < tiling.block_count()

  spec indexes = tiling.indexes_of(block)
  claim cells_at(swept(cells, tiling, obstacles, lookup), indexes)
    == swept_block(cells, indexes, obstacles, lookup)
}

pub proof fn obstacle_is_left(
  cells: [State],
  tiling: Tiling,
  obstacles: Obstacles,
  lookup: Lookup,
  index: Int,
) {
  require fits(cells, tiling, lookup), 0 <= index < cells.size, obstacles.lie_at_index(index)
  claim swept(cells, tiling, obstacles, lookup)[index] == cells[index]
}
