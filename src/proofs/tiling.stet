// The blocks of a tiling lie inside the grid, and don't overlap.
part of tiling

pub proof fn place_is_owned(tiling: Tiling, block: Int, slot: Int) {
  require 0 <= block < tiling.block_count(), 0 <= slot < tiling.block_size()

  about tiling.place(block, slot)
  claim 0 <= tiling.place(block, slot) < tiling.grid_size()
  claim tiling.owner(tiling.place(block, slot)) == block
  claim tiling.slot(tiling.place(block, slot)) == slot

  across = tiling.across
  down = tiling.down
  position_is_found(down, block / across.count, slot / across.block_length)
  position_is_found(across, block % across.count, slot % across.block_length)
  y = down.position_of(block / across.count, slot / across.block_length)
  x = across.position_of(block % across.count, slot % across.block_length)
  splits(y, x, across.length)
}

pub proof fn owner_has_place(tiling: Tiling, place: Int) {
  require 0 <= place < tiling.grid_size()

  about tiling.owner(place)
  claim 0 <= tiling.owner(place) <= tiling.block_count()
  claim if tiling.owner(place) < tiling.block_count() {
    0 <= tiling.slot(place) < tiling.block_size()
      and tiling.place(tiling.owner(place), tiling.slot(place)) == place
  }

  across = tiling.across
  down = tiling.down
  y = place / across.length
  x = place % across.length
  unfold tiling.slot(place)
  if 0 <= down.block_at(y) < down.count and 0 <= across.block_at(x) < across.count {
    joins(place, down.length, across.length)
    cell_is_found(down, y)
    cell_is_found(across, x)
  }
}

proof fn position_is_found(cuts: Cuts, block: Int, cell: Int) {
  require 0 <= block < cuts.count, 0 <= cell < cuts.block_length
  claim 0 <= cuts.position_of(block, cell) < cuts.length
  claim cuts.block_at(cuts.position_of(block, cell)) == block
  claim cuts.cell_at(cuts.position_of(block, cell)) == cell
}

proof fn cell_is_found(cuts: Cuts, position: Int) {
  require 0 <= position < cuts.length, cuts.count > 0
  claim 0 <= cuts.cell_at(position) < cuts.block_length
  claim cuts.position_of(cuts.block_at(position), cuts.cell_at(position)) == position
}

// Two facts about the index `row * width + column`.

proof fn splits(row: Int, column: Int, width: Int) {
  require 0 <= row, 0 <= column < width
  claim (row * width + column) / width == row and (row * width + column) % width == column
}

proof fn joins(index: Int, height: Int, width: Int) {
  require width > 0, 0 <= index < height * width
  claim 0 <= index / width < height and 0 <= index % width < width
  claim index / width * width + index % width == index
}
