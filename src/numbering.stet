// Numbers the blocks of some size, so that a table can be a list. A block's cells are the digits of
// its number, with the first cell as the highest digit.
import ./states { State, StateCount }

// A table stores each block's number in a u32.
pub type BlockCount = Int where 1 <= it <= 1 << 32

// A table of this many blocks takes 128 MB.
pub const default_max_blocks = 1 << 24

pub type Numbering {
  pub readonly state_count: StateCount,
  pub readonly cell_count: Size,
  pub readonly block_count: BlockCount,
}
  claim @block_count == @state_count.power(@cell_count)

// Returns none if there would be more than `max_blocks` different blocks.
pub fn Numbering.new(
  state_count: StateCount,
  cell_count: Size,
  max_blocks: BlockCount,
) -> Numbering? {
  claim (result is none) == (state_count.power(cell_count) > max_blocks)
  claim if result is some(made) {
    made.state_count == state_count and made.cell_count == cell_count
  }

  block_count = try state_count.checked_pow(cell_count)
  if block_count > max_blocks { return none }
  Numbering { state_count, cell_count, block_count }
}

pub fn Numbering.number(self, block: [State]) -> u32 {
  // The condition is here twice. The second makes every caller prove it, but never runs, so the
  // first is what rules out the bad blocks that `stet test --thorough` makes up.
  require block.size == @cell_count, every cell in block { cell < @state_count }
  proved require @is_block(block)
  claim result == number_of(block, @state_count) and result < @block_count

  proof number_is_undone(block, @state_count)
  var number = 0
  for cell in block { number = number * @state_count + cell }

  u32(number)
}

// Returns none if these cells aren't a block.
pub fn Numbering.checked_number(self, cells: [State]) -> u32? {
  claim (result is not none) == @is_block(cells)
  claim if result is some(number) {
    number < @block_count
      and number == number_of(cells, @state_count)
      and @cells_of(number) == cells
  }

  if cells.size != @cell_count or cells.any(cell => cell >= @state_count) { return none }
  proof number_is_undone(cells, @state_count)
  @number(cells)
}

pub fn Numbering.block(self, number: u32) -> List<State> {
  claim result == block_of(number, @state_count, @cell_count)

  var block = List.filled(@cell_count, u8(0)), rest = number
  for at in reverse 0..@cell_count {
    invariant block_of(rest, @state_count, at) + block[at..]
      == block_of(number, @state_count, @cell_count)

    block[at] = u8(rest % u32(@state_count))
    rest /= u32(@state_count)
  }

  block
}

pub spec fn Numbering.is_block(self, block: [State]) -> Bool {
  block.size == @cell_count and every cell in block { cell < @state_count }
}

pub spec fn Numbering.cells_of(self, number: Int) -> [State] {
  block_of(number, @state_count, @cell_count)
}

pub spec fn number_of(block: [State], base: StateCount) -> Int {
  claim result >= 0

  last = block.last() else return 0
  number_of(block[..block.size - 1], base) * base + last
}

pub spec fn block_of(number: Int, base: StateCount, size: Int) -> [State] {
  decreases size
  claim result.size == max(size, 0)
  claim every cell in result { cell < base }

  if size <= 0 { return [] }
  block_of(number.floor_div(base), base, size - 1) + [u8(number.floor_mod(base))]
}

// Blocks and numbers match one to one.

pub proof fn number_is_undone(block: [State], base: StateCount) {
  require every cell in block { cell < base }
  claim number_of(block, base) < base.power(block.size)
  claim block_of(number_of(block, base), base, block.size) == block

  if block.size > 0 { number_is_undone(block[..block.size - 1], base) }
}

pub proof fn block_is_undone(number: Int, base: StateCount, size: Int) {
  require size >= 0, 0 <= number < base.power(size)
  decreases size

  about number_of(block_of(number, base, size), base)
  claim number_of(block_of(number, base, size), base) == number

  if size > 0 { block_is_undone(number / base, base, size - 1) }
}
