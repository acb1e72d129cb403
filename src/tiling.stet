// How one step cuts a grid into blocks.
import ./grid { Edges, Offset, Side }
import ./shape { Shape }

part proofs/tiling

// The cuts along one side of the grid. The first block starts at `start`, and the last may wrap.
type Cuts { length: Side, block_length: Side, start: Int, count: Int }
  where 0 <= start < block_length and 0 <= count <= length and count * block_length <= length

fn Cuts.new(length: Side, block_length: Side, shift: Int, edges: Edges) -> Cuts {
  start = shift.floor_mod(block_length)
  room = match edges {
    :wrap => length
    :walls => max(length - start, 0)
  }

  Cuts { length, block_length, start, count: room / block_length }
}

// The position of a block's cell, counting both from 0.
inline fn Cuts.position(self, block: Int, cell: Int) -> Int {
  claim result == @position_of(block, cell)

  unwrapped = @start + block * @block_length + cell
  if unwrapped < @length { unwrapped } else { unwrapped - @length }
}

pub type Tiling { across: Cuts, down: Cuts }

// One block has its top left corner at `shift`.
pub fn Tiling.new(width: Side, height: Side, shape: Shape, shift: Offset, edges: Edges) -> Tiling {
  claim result.grid_size() == width * height and result.block_size() == shape.width * shape.height
  claim result.is_cut_for(width, height, shape, shift, edges)

  Tiling {
    across: Cuts.new(width, shape.width, shift.x, edges),
    down: Cuts.new(height, shape.height, shift.y, edges),
  }
}

pub fn Tiling.rows(self) -> Int { @down.count }
pub fn Tiling.columns(self) -> Int { @across.count }

// Sets `indexes` to where a block's cells are in the grid's list of cells.
pub inline fn Tiling.find_indexes(self, row: Int, column: Int, edit indexes: [Int]) {
  proved require 0 <= row < @rows() and 0 <= column < @columns() and indexes.size == @block_size()
  claim indexes == @indexes_of(row * @columns() + column)

  spec block = row * @columns() + column
  for y in 0..@down.block_length {
    invariant every slot in 0..y * @across.block_length { indexes[slot] == @index_of(block, slot) }

    for x in 0..@across.block_length {
      indexes[y * @across.block_length + x] = @index(row, column, y, x)
    }
  }
}

pub fn Tiling.is_two_by_two(self) -> Bool { @across.block_length == 2 and @down.block_length == 2 }

// The same for 2 by 2 blocks, as an array whose loops the compiler can unroll.
pub inline fn Tiling.four_indexes(self, row: Int, column: Int) -> [Int; 4] {
  proved require 0 <= row < @rows() and 0 <= column < @columns() and @is_two_by_two()
  claim result[..] == @indexes_of(row * @columns() + column)

  [
    @index(row, column, 0, 0),
    @index(row, column, 0, 1),
    @index(row, column, 1, 0),
    @index(row, column, 1, 1),
  ]
}

inline fn Tiling.index(self, row: Int, column: Int, y: Int, x: Int) -> Int {
  proved require 0 <= row and 0 <= column < @columns() and 0 <= y and 0 <= x < @across.block_length
  claim result == @index_of(row * @columns() + column, y * @across.block_length + x)

  @down.position(row, y) * @across.length + @across.position(column, x)
}

// An *index* is where a cell is in the grid's list of cells. Blocks are numbered row by row, and so
// are the *slots* in a block.

pub spec fn Tiling.grid_size(self) -> Int { @across.length * @down.length }
pub spec fn Tiling.block_size(self) -> Int { @across.block_length * @down.block_length }
pub spec fn Tiling.block_count(self) -> Int { @down.count * @across.count }

pub spec fn Tiling.index_of(self, block: Int, slot: Int) -> Int {
  opaque
  columns = max(@across.count, 1)
  y = @down.position_of(block / columns, slot / @across.block_length)
  x = @across.position_of(block % columns, slot % @across.block_length)
  y * @across.length + x
}

pub spec fn Tiling.indexes_of(self, block: Int) -> [Int] {
  claim result.size == @block_size()
  claim every slot in 0..result.size { result[slot] == @index_of(block, slot) }

  range_list(0, @block_size()).map(slot => @index_of(block, slot))
}

// The block that covers an index, or `block_count()` if none does.
pub spec fn Tiling.owner(self, index: Int) -> Int {
  opaque
  row = @down.block_over(index / @across.length)
  column = @across.block_over(index % @across.length)
  is_covered = 0 <= row < @down.count and 0 <= column < @across.count
  if is_covered { row * @across.count + column } else { @block_count() }
}

// The slot that an index has in the block that covers it.
pub spec fn Tiling.slot(self, index: Int) -> Int {
  opaque
  y = @down.offset_in_block(index / @across.length)
  y * @across.block_length + @across.offset_in_block(index % @across.length)
}

pub spec fn Tiling.is_cut_for(
  self,
  width: Side,
  height: Side,
  shape: Shape,
  shift: Offset,
  edges: Edges,
) -> Bool {
  @across.are_for(width, shape.width, shift.x, edges)
    and @down.are_for(height, shape.height, shift.y, edges)
}

spec fn Cuts.are_for(self, length: Side, block_length: Side, shift: Int, edges: Edges) -> Bool {
  @length == length
    and @block_length == block_length
    and @start == shift.floor_mod(block_length)
    and @count
      == if edges is :wrap { length / block_length } else { max(length - @start, 0) / block_length }
}

// Along one side of a grid, whether a step has a whole block that starts at this position.
pub spec fn starts_block(
  position: Int,
  length: Side,
  block_length: Side,
  shift: Int,
  edges: Edges,
) -> Bool {
  0 <= position < length
    and (position - shift).floor_mod(block_length) == 0
    and (edges is :wrap or position + block_length <= length)
}

// Along one side of a grid, whether the block that has this position would cross an edge.
pub spec fn is_cut_off(position: Int, length: Side, block_length: Side, shift: Int) -> Bool {
  first = position - (position - shift).floor_mod(block_length)
  first < 0 or first + block_length > length
}

spec fn Cuts.position_of(self, block: Int, cell: Int) -> Int {
  unwrapped = @start + block * @block_length + cell
  if unwrapped < @length { unwrapped } else { unwrapped - @length }
}

spec fn Cuts.distance_from_start(self, position: Int) -> Int {
  if position >= @start { position - @start } else { position - @start + @length }
}

spec fn Cuts.block_over(self, position: Int) -> Int {
  @distance_from_start(position) / @block_length
}

spec fn Cuts.offset_in_block(self, position: Int) -> Int {
  @distance_from_start(position) % @block_length
}
