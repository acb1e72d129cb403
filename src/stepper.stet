// The part of a block automaton that stays the same as it runs.
import ./block_rule { BlockRule }
import ./grid { Edges, Grid, Offset, Side }
import ./lookup { Lookup, inverse_lookup_undoes }
import ./obstacles { Obstacles, obstacle_has_index }
import ./shape { Shape }
import ./states { State }
import ./sweep { obstacle_is_left, sweep, sweep_is_undone, swept }
import ./tiling { Tiling }

// Where the block boundaries are at each time.
pub type Shifts =
  // At time t, a block has its top left corner at (t, t). For 2 by 2 blocks, that's Margolus's
  // scheme.
  | diagonal
  // The offsets take turns as a block's top left corner, starting with the first at time 0.
  | cycle(List<Offset>)

pub type Stepper {
  pub readonly width: Side,
  pub readonly height: Side,
  pub readonly shape: Shape,
  pub readonly edges: Edges,
  pub readonly shifts: Shifts,
  pub readonly obstacles: Obstacles,
  pub readonly ahead: Lookup,
  pub readonly back: Lookup,
}
  claim @ahead.numbering.cell_count == @shape.width * @shape.height
  claim @obstacles.width == @width and @obstacles.height == @height
  claim @back.undoes(@ahead) and @ahead.undoes(@back)
  claim if @shifts is :cycle(offsets) { offsets.size > 0 }

pub Stepper is Equal

pub fn Stepper.new(
  rule: BlockRule,
  grid: Grid,
  edges: Edges,
  take shifts: Shifts,
  obstacles: [Offset],
) -> Stepper {
  proved require if shifts is :cycle(offsets) { offsets.size > 0 }
  proved require every cell in obstacles { cell.is_within(grid.width, grid.height) }
  claim result.follows(rule) and result.width == grid.width and result.height == grid.height
  claim result.edges == edges and result.shifts == shifts
  claim every cell: Offset { result.obstacles.cells.has(cell) == obstacles.has(cell) }

  permutation = rule.permutation
  ahead = Lookup.new(permutation.numbering, permutation.results)
  back = Lookup.new(permutation.numbering, permutation.sources)
  proof inverse_lookup_undoes(ahead, back, permutation.results, permutation.sources)

  // A run may go backward first, so each table has to undo the other.
  proof inverse_lookup_undoes(back, ahead, permutation.sources, permutation.results)
  Stepper {
    width: grid.width,
    height: grid.height,
    shape: rule.shape,
    edges,
    shifts,
    obstacles: Obstacles.new(grid.width, grid.height, obstacles),
    ahead,
    back,
  }
}

// Turns the cells at one time into those at another, which may be earlier.
pub fn Stepper.move(self, edit cells: [State], from: Int, to: Int) {
  proved require @can_step(cells)
  claim cells == @moved(old cells, from, to)

  if from <= to {
    for time in from..to { sweep(edit cells, @tiling(time), @obstacles, @ahead) }
  } else {
    for time in reverse to..from { sweep(edit cells, @tiling(time), @obstacles, @back) }
  }
}

// The blocks of the step between `time` and the next.
pub fn Stepper.tiling(self, time: Int) -> Tiling {
  claim never panics
  claim result.grid_size() == @grid_size() and result.block_size() == @ahead.numbering.cell_count
  claim result.is_cut_for(@width, @height, @shape, @shifts.corner(time), @edges)

  Tiling.new(@width, @height, @shape, @corner(time), @edges)
}

pub fn Stepper.corner(self, time: Int) -> Offset {
  claim result == @shifts.corner(time)

  match @shifts {
    :diagonal => Offset { x: time, y: time }
    :cycle(offsets) => offsets[time.floor_mod(offsets.size)]
  }
}

// The top left corner of one of the blocks, in the step between `time` and the next.
pub spec fn Shifts.corner(self, time: Int) -> Offset {
  require is_time(time)

  if self is :cycle(offsets) and offsets.size > 0 {
    offsets[time.floor_mod(offsets.size)]
  } else {
    Offset { x: time, y: time }
  }
}

pub spec fn Stepper.grid_size(self) -> Int { @width * @height }

pub spec fn Stepper.follows(self, rule: BlockRule) -> Bool {
  @shape == rule.shape
    and @ahead.numbering == rule.permutation.numbering
    and @ahead.spells(rule.permutation.results)
}

pub spec fn Stepper.blocks_fit(self) -> Bool {
  @edges is :walls or (@width % @shape.width == 0 and @height % @shape.height == 0)
}

pub spec fn Stepper.can_step(self, cells: [State]) -> Bool {
  cells.size == @grid_size() and every cell in cells { cell < @ahead.numbering.state_count }
}

pub spec fn is_time(time: Int) -> Bool { Int.min_value() <= time <= Int.max_value() }

pub spec fn Stepper.moved(self, cells: [State], from: Int, to: Int) -> [State] {
  require is_time(from), is_time(to)
  decreases (to - from).abs()
  claim if @can_step(cells) { @can_step(result) }

  if to > from {
    return swept(@moved(cells, from, to - 1), @tiling(to - 1), @obstacles, @ahead)
  }

  if to < from {
    return swept(@moved(cells, from, to + 1), @tiling(to), @obstacles, @back)
  }

  cells
}

// The cells at a time don't depend on the route to it.
pub proof fn route_is_ignored(stepper: Stepper, cells: [State], from: Int, via: Int, to: Int) {
  require stepper.can_step(cells), is_time(from), is_time(via), is_time(to)
  decreases (to - via).abs()

  about stepper.moved(stepper.moved(cells, from, via), via, to)
  claim stepper.moved(stepper.moved(cells, from, via), via, to) == stepper.moved(cells, from, to)

  here = stepper.moved(cells, from, to)
  if to > via {
    route_is_ignored(stepper, cells, from, via, to - 1)

    // If `to` is before `from`, this last step forward undoes a step backward.
    sweep_is_undone(here, stepper.tiling(to - 1), stepper.obstacles, stepper.back, stepper.ahead)
  }

  if to < via {
    route_is_ignored(stepper, cells, from, via, to + 1)
    sweep_is_undone(here, stepper.tiling(to), stepper.obstacles, stepper.ahead, stepper.back)
  }
}

pub proof fn moving_keeps_obstacle(
  stepper: Stepper,
  cells: [State],
  from: Int,
  to: Int,
  cell: Offset,
) {
  spec index = cell.y * stepper.width + cell.x

  require stepper.can_step(cells), is_time(from), is_time(to)
  require stepper.obstacles.cells.has(cell)
  decreases (to - from).abs()

  claim 0 <= index < cells.size and stepper.moved(cells, from, to)[index] == cells[index]

  // A step finds its obstacles by their indexes.
  obstacle_has_index(stepper.obstacles, cell)

  // In either direction, the last step leaves the cell as the earlier ones did.
  if to > from {
    moving_keeps_obstacle(stepper, cells, from, to - 1, cell)
    before = stepper.moved(cells, from, to - 1)
    obstacle_is_left(before, stepper.tiling(to - 1), stepper.obstacles, stepper.ahead, index)
  }

  if to < from {
    moving_keeps_obstacle(stepper, cells, from, to + 1, cell)
    after = stepper.moved(cells, from, to + 1)
    obstacle_is_left(after, stepper.tiling(to), stepper.obstacles, stepper.back, index)
  }
}
