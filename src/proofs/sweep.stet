// Replacing blocks one by one is the same as replacing them all at once, and can be undone.
part of sweep

pub proof fn next_block_is_untouched(
  cells: [State],
  tiling: Tiling,
  obstacles: Obstacles,
  lookup: Lookup,
  block: Int,
) {
  require fits(cells, tiling, lookup), 0 <= block < tiling.block_count()

  spec places = tiling.places(block)
  claim every place in places { 0 <= place < cells.size }
  claim every j in 0..places.size {
    every i in 0..j { places[i] != places[j] }
  }

  claim lookup.numbering.is_block(cells_at(cells, places))
  claim cells_at(partly_swept(cells, tiling, obstacles, lookup, block), places)
    == cells_at(cells, places)
}

proof fn next_block_is_replaced(
  cells: [State],
  tiling: Tiling,
  obstacles: Obstacles,
  lookup: Lookup,
  block: Int,
  after: [State],
) {
  spec places = tiling.places(block)
  spec before = partly_swept(cells, tiling, obstacles, lookup, block)

  require fits(cells, tiling, lookup), 0 <= block < tiling.block_count(), after.size == cells.size
  require cells_at(after, places) == swept_block(cells, places, obstacles, lookup)
  require every place in 0..cells.size { places.has(place) or after[place] == before[place] }

  claim after == partly_swept(cells, tiling, obstacles, lookup, block + 1)
}

// A step by one table is undone by a step by its inverse, over the same blocks.
pub proof fn sweep_is_undone(
  cells: [State],
  tiling: Tiling,
  obstacles: Obstacles,
  first: Lookup,
  second: Lookup,
) {
  require fits(cells, tiling, first), second.undoes(first)
  claim swept(swept(cells, tiling, obstacles, first), tiling, obstacles, second) == cells

  after = swept(cells, tiling, obstacles, first)
  prove every place in 0..cells.size {
    swept_cell(after, tiling, obstacles, second, tiling.block_count(), place) == cells[place]
  } by {
    if tiling.owner(place) < tiling.block_count() {
      places = tiling.places(tiling.owner(place))
      block_is_swept(cells, tiling, obstacles, first, tiling.owner(place))
      result_is_undone(first, second, cells_at(cells, places))
    }
  }
}

pub proof fn block_is_swept(
  cells: [State],
  tiling: Tiling,
  obstacles: Obstacles,
  lookup: Lookup,
  block: Int,
) {
  require fits(cells, tiling, lookup), 0 <= block < tiling.block_count()

  spec places = tiling.places(block)
  claim cells_at(swept(cells, tiling, obstacles, lookup), places)
    == swept_block(cells, places, obstacles, lookup)
}

pub proof fn obstacle_is_left(
  cells: [State],
  tiling: Tiling,
  obstacles: Obstacles,
  lookup: Lookup,
  place: Int,
) {
  require fits(cells, tiling, lookup), 0 <= place < cells.size, obstacles.cover(place)
  claim swept(cells, tiling, obstacles, lookup)[place] == cells[place]
}
