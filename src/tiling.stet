// How one step cuts a grid into blocks.
import ./block_rule { Shape }
import ./grid { Edges, Offset, Side }

// The cuts along one side of the grid. The first block starts at `start`, and the last may wrap.
type Cuts { length: Side, block_length: Side, start: Int, count: Int }
  where 0 <= start < block_length and 0 <= count and count * block_length <= length

fn Cuts.new(length: Side, block_length: Side, shift: Int, edges: Edges) -> Cuts {
  start = shift.floor_mod(block_length)
  room = match edges {
    :wrap => length
    :walls => max(length - start, 0)
  }

  Cuts { length, block_length, start, count: room / block_length }
}

// The position of a block's cell, counting both from 0.
inline fn Cuts.position(self, block: Int, cell: Int) -> Int {
  unwrapped = @start + block * @block_length + cell
  if unwrapped < @length { unwrapped } else { unwrapped - @length }
}

// Blocks are numbered row by row.
pub type Tiling { across: Cuts, down: Cuts }

// One block has its top left corner at `shift`.
pub fn Tiling.new(width: Side, height: Side, shape: Shape, shift: Offset, edges: Edges) -> Tiling {
  Tiling {
    across: Cuts.new(width, shape.width, shift.x, edges),
    down: Cuts.new(height, shape.height, shift.y, edges),
  }
}

pub fn Tiling.rows(self) -> Int { @down.count }
pub fn Tiling.columns(self) -> Int { @across.count }

// Sets `places` to where a block's cells are in the grid's list of cells.
pub inline fn Tiling.find_places(self, row: Int, column: Int, edit places: [Int]) {
  for y in 0..@down.block_length {
    for x in 0..@across.block_length {
      places[y * @across.block_length + x] = @index(row, column, y, x)
    }
  }
}

pub fn Tiling.is_two_by_two(self) -> Bool { @across.block_length == 2 and @down.block_length == 2 }

// The same for 2 by 2 blocks, as an array whose loops the compiler can unroll.
pub inline fn Tiling.four_places(self, row: Int, column: Int) -> [Int; 4] {
  [
    @index(row, column, 0, 0),
    @index(row, column, 0, 1),
    @index(row, column, 1, 0),
    @index(row, column, 1, 1),
  ]
}

inline fn Tiling.index(self, row: Int, column: Int, y: Int, x: Int) -> Int {
  @down.position(row, y) * @across.length + @across.position(column, x)
}
