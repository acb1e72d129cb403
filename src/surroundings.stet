// Reads the cells around every cell of a grid, a row at a time.
import ./grid { Edges, Offset, Side }
import ./numbering { number_of }
import ./states { State, StateCount }

pub data Surroundings {
  width: Side,
  height: Side,
  edges: Edges,
  base: StateCount,
  offsets: List<Offset>,
}

// Returns a key for each cell, whose digits are the states at its offsets.
pub fn Surroundings.keys(self, cells: [State]) -> List<u32> {
  // The condition is here twice. The second makes every caller prove it, but never runs, so the
  // first is what rules out the bad cells that `stet test --thorough` makes up.
  require cells.size == @width * @height, every cell in cells { cell < @base }
  proved require @can_read(cells)
  claim result.size == cells.size
  claim every index in 0..cells.size { result[index] == @key(cells, index) }

  var keys = List<u32>()
  keys.reserve(cells.size)
  for y in 0..@height {
    invariant keys.size == y * @width

    row = @row_keys(cells, y)
    keys.extend(row)
  }

  keys
}

fn Surroundings.row_keys(self, cells: [State], y: Int) -> List<u32> {
  proved require @can_read(cells) and 0 <= y < @height
  claim result.size == @width
  claim every x in 0..@width { result[x] == @partial_key(cells, x, y, @offsets.size) }

  var keys = List.filled(@width, u32(0))
  for offset in @offsets {
    add_digits(edit keys, @shifted_row(cells, y, offset), u32(@base))
  }

  keys
}

fn add_digits(edit keys: [u32], digits: [State], base: u32) {
  require digits.size == keys.size
  claim every x in 0..keys.size { keys[x] == (old keys)[x] * base + digits[x] }

  for x in 0..keys.size { keys[x] = keys[x] * base + u32(digits[x]) }
}

// What each cell of row y sees at one offset.
fn Surroundings.shifted_row(self, cells: [State], y: Int, offset: Offset) -> List<State> {
  proved require @can_read(cells) and 0 <= y < @height
  claim result.size == @width
  claim every x in 0..@width {
    result[x] == @state_seen_at(cells, x + offset.x, y + offset.y)
  }

  match @edges {
    :wrap => {
      row = cells.chunk((y + offset.y.floor_mod(@height)) % @height, @width)
      split = offset.x.floor_mod(@width)
      proof wraps(y, offset.y, @height)
      prove every x in 0..@width {
        (x + offset.x).floor_mod(@width)
          == if x + split < @width { x + split } else { x + split - @width }
      }

      row[split..] + row[..split]
    }
    :walls => {
      is_in_sight = -y <= offset.y < @height - y and -@width < offset.x < @width
      if not is_in_sight { return List.filled(@width, u8(0)) }
      row = cells.chunk(y + offset.y, @width)
      outside = List.filled(offset.x.abs(), u8(0))
      if offset.x >= 0 { row[offset.x..] + outside } else { outside + row[..@width + offset.x] }
    }
  }
}

pub spec fn Surroundings.can_read(self, cells: [State]) -> Bool {
  cells.size == @width * @height and every cell in cells { cell < @base }
}

pub spec fn Surroundings.key(self, cells: [State], index: Int) -> Int {
  claim result >= 0 and if @can_read(cells) { result < @base.power(@offsets.size) } else { true }

  @partial_key(cells, index % @width, index / @width, @offsets.size)
}

// The number whose digits are the cells at the first `count` offsets from (x, y).
spec fn Surroundings.partial_key(self, cells: [State], x: Int, y: Int, count: Int) -> Int {
  require 0 <= count <= @offsets.size
  decreases count
  claim result >= 0 and if @can_read(cells) { result < @base.power(count) } else { true }

  if count == 0 { return 0 }
  offset = @offsets[count - 1]
  @partial_key(cells, x, y, count - 1) * @base + @state_seen_at(cells, x + offset.x, y + offset.y)
}

pub spec fn Surroundings.state_seen_at(self, cells: [State], x: Int, y: Int) -> State {
  claim if @can_read(cells) { result < @base }

  match @edges {
    :wrap => cells.get(y.floor_mod(@height) * @width + x.floor_mod(@width)) else 0
    :walls => if 0 <= x < @width and 0 <= y < @height {
      cells.get(y * @width + x) else 0
    } else {
      0
    }
  }
}

proof fn wraps(position: Int, offset: Int, length: Int) {
  require 0 <= position < length

  spec sum = position + offset.floor_mod(length)
  claim (position + offset).floor_mod(length) == sum % length
  claim sum % length == if sum < length { sum } else { sum - length }
}

// If the last offset is the cell itself, so is the last digit of its key.
pub proof fn key_ends_with_cell(around: Surroundings, cells: [State], index: Int) {
  require around.can_read(cells),
    0 <= index < cells.size,
    around.offsets.last() == Offset { x: 0, y: 0 }
  claim around.key(cells, index) % around.base == cells[index]
}

pub proof fn key_has_digits(around: Surroundings, cells: [State], x: Int, y: Int, seen: [State]) {
  require 0 <= x < around.width, 0 <= y, seen.size == around.offsets.size
  require every at, offset in around.offsets {
    seen[at] == around.state_seen_at(cells, x + offset.x, y + offset.y)
  }

  claim around.key(cells, y * around.width + x) == number_of(seen, around.base)

  prove every count in 0..=seen.size {
    around.partial_key(cells, x, y, count) == number_of(seen[..count], around.base)
  }
}
