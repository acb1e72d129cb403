// The blocks of a tiling lie inside the grid, don't overlap, and are where the shift puts them.
part of tiling

pub proof fn index_is_owned(tiling: Tiling, block: Int, slot: Int) {
  require 0 <= block < tiling.block_count(), 0 <= slot < tiling.block_size()

  about tiling.index_of(block, slot)
  claim 0 <= tiling.index_of(block, slot) < tiling.grid_size()
  claim tiling.owner(tiling.index_of(block, slot)) == block
  claim tiling.slot(tiling.index_of(block, slot)) == slot

  across = tiling.across
  down = tiling.down
  position_is_found(down, block / across.count, slot / across.block_length)
  position_is_found(across, block % across.count, slot % across.block_length)
  y = down.position_of(block / across.count, slot / across.block_length)
  x = across.position_of(block % across.count, slot % across.block_length)
  splits(y, x, across.length)
}

pub proof fn owner_has_index(tiling: Tiling, index: Int) {
  require 0 <= index < tiling.grid_size()

  about tiling.owner(index)
  claim 0 <= tiling.owner(index) <= tiling.block_count()
  claim if tiling.owner(index) < tiling.block_count() {
    0 <= tiling.slot(index) < tiling.block_size()
      and tiling.index_of(tiling.owner(index), tiling.slot(index)) == index
  }

  across = tiling.across
  down = tiling.down
  y = index / across.length
  x = index % across.length
  unfold tiling.slot(index)
  if 0 <= down.block_over(y) < down.count and 0 <= across.block_over(x) < across.count {
    joins(index, down.length, across.length)
    cell_is_found(down, y)
    cell_is_found(across, x)
  }
}

pub proof fn corner_starts_block(
  tiling: Tiling,
  width: Side,
  height: Side,
  shape: Shape,
  shift: Offset,
  edges: Edges,
  left: Int,
  top: Int,
) {
  spec block = top / shape.height * tiling.columns() + left / shape.width

  require tiling.is_cut_for(width, height, shape, shift, edges)
  require edges is :walls or (width % shape.width == 0 and height % shape.height == 0)
  require starts_block(left, width, shape.width, shift.x, edges),
    starts_block(top, height, shape.height, shift.y, edges)

  claim 0 <= block < tiling.block_count()
  claim every slot in 0..tiling.block_size() {
    tiling.index_of(block, slot)
      == (top + slot / shape.width).floor_mod(height) * width
        + (left + slot % shape.width).floor_mod(width)
  }

  position_starts_block(tiling.across, shift.x, edges, left)
  position_starts_block(tiling.down, shift.y, edges, top)
  splits(top / shape.height, left / shape.width, tiling.columns())
  prove every slot in 0..tiling.block_size() {
    tiling.index_of(block, slot)
      == (top + slot / shape.width).floor_mod(height) * width
        + (left + slot % shape.width).floor_mod(width)
  } by {
    joins(slot, shape.height, shape.width)
  }
}

pub proof fn cut_block_has_no_owner(
  tiling: Tiling,
  width: Side,
  height: Side,
  shape: Shape,
  shift: Offset,
  x: Int,
  y: Int,
) {
  require tiling.is_cut_for(width, height, shape, shift, :walls), 0 <= x < width, 0 <= y < height
  require is_cut_off(x, width, shape.width, shift.x) or is_cut_off(y, height, shape.height, shift.y)
  claim tiling.owner(y * width + x) == tiling.block_count()

  position_is_cut_off(tiling.across, shift.x, x)
  position_is_cut_off(tiling.down, shift.y, y)
}

proof fn position_starts_block(cuts: Cuts, shift: Int, edges: Edges, position: Int) {
  spec block = position / cuts.block_length

  require cuts.are_for(cuts.length, cuts.block_length, shift, edges)
  require edges is :walls or cuts.length % cuts.block_length == 0
  require starts_block(position, cuts.length, cuts.block_length, shift, edges)

  claim 0 <= block < cuts.count
  claim every cell in 0..cuts.block_length {
    cuts.position_of(block, cell) == (position + cell).floor_mod(cuts.length)
  }

  blocks = (position - shift).floor_div(cuts.block_length) + shift.floor_div(cuts.block_length)
  splits(blocks, cuts.start, cuts.block_length)
}

proof fn position_is_cut_off(cuts: Cuts, shift: Int, position: Int) {
  require cuts.are_for(cuts.length, cuts.block_length, shift, :walls), 0 <= position < cuts.length
  claim if is_cut_off(position, cuts.length, cuts.block_length, shift) {
    cuts.block_over(position) >= cuts.count
  }

  prove (position - shift).floor_mod(cuts.block_length)
    == (position - cuts.start).floor_mod(cuts.block_length)
}

proof fn position_is_found(cuts: Cuts, block: Int, cell: Int) {
  require 0 <= block < cuts.count, 0 <= cell < cuts.block_length
  claim 0 <= cuts.position_of(block, cell) < cuts.length
  claim cuts.block_over(cuts.position_of(block, cell)) == block
  claim cuts.offset_in_block(cuts.position_of(block, cell)) == cell
}

proof fn cell_is_found(cuts: Cuts, position: Int) {
  require 0 <= position < cuts.length, cuts.count > 0
  claim 0 <= cuts.offset_in_block(position) < cuts.block_length
  claim cuts.position_of(cuts.block_over(position), cuts.offset_in_block(position)) == position
}

// Two facts about the index `row * width + column`.

pub proof fn splits(row: Int, column: Int, width: Int) {
  require 0 <= row, 0 <= column < width
  claim (row * width + column) / width == row and (row * width + column) % width == column
}

pub proof fn joins(index: Int, height: Int, width: Int) {
  require width > 0, 0 <= index < height * width
  claim 0 <= index / width < height and 0 <= index % width < width
  claim index / width * width + index % width == index
}
