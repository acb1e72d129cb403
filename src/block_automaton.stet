// Runs a block rule on a grid, in either direction.
import ./block_rule { BlockRule }
import ./grid { Edges, Grid, Offset }
import ./lookup { Lookup }
import ./sweep { sweep }
import ./tiling { Tiling }

// Where the block boundaries are at each time.
pub type Shifts =
  // At time t, a block has its top left corner at (t, t). For 2 by 2 blocks, that's Margolus's
  // scheme.
  | diagonal
  // The offsets take turns as a block's top left corner, starting with the first at time 0.
  | cycle(List<Offset>)

// The limit leaves room for more steps than could ever be run.
pub type StartTime = Int where -(1 << 62) <= it <= 1 << 62

// It holds one grid and the time, and no history.
pub type BlockAutomaton {
  pub readonly rule: BlockRule,
  pub readonly grid: Grid,
  pub readonly edges: Edges,
  pub readonly shifts: Shifts,
  // Steps forward minus steps backward, added to the starting time.
  pub readonly time: Int,
  forward_lookup: Lookup,
  backward_lookup: Lookup,
}
  claim @grid.states == @rule.states
  claim @forward_lookup.numbering == @rule.permutation.numbering
  claim @backward_lookup.numbering == @rule.permutation.numbering

pub BlockAutomaton is Equal

pub type StartError = different_states | blocks_dont_fit | no_shifts

pub StartError is Shown {
  fn text(self) -> Text {
    match self {
      :different_states => "the grid's states aren't the rule's"
      :blocks_dont_fit => "a grid whose edges wrap has to be a whole number of blocks wide and high"
      :no_shifts => "a cycle of shifts needs at least one offset"
    }
  }
}

// To resume a run, pass its grid and its time, since the time says where the block boundaries are.
pub fn BlockAutomaton.new(
  take rule: BlockRule,
  take grid: Grid,
  edges: Edges = :wrap,
  take shifts: Shifts = :diagonal,
  time: StartTime = 0,
) -> BlockAutomaton fails StartError {
  if grid.states != rule.states { fail :different_states }
  blocks_fit = grid.width % rule.shape.width == 0 and grid.height % rule.shape.height == 0
  if edges is :wrap and not blocks_fit { fail :blocks_dont_fit }
  if shifts is :cycle(offsets) and offsets.is_empty() { fail :no_shifts }
  forward_lookup = Lookup.new(rule.permutation.numbering, rule.permutation.results)
  backward_lookup = Lookup.new(rule.permutation.numbering, rule.permutation.sources)
  BlockAutomaton { rule, grid, edges, shifts, time, forward_lookup, backward_lookup }
}

pub fn BlockAutomaton.forward(edit self, steps: Size = 1) {
  var cells = copy @grid.cells
  for step in 0..steps {
    invariant cells.size == @grid.cells.size and every cell in cells { cell < @grid.states.count() }

    sweep(edit cells, @tiling(@time + step), @forward_lookup)
  }

  @grid.set_cells(cells)
  @time += steps
}

// Undoes steps. It can go back past the start, to the grids that would have led to it.
pub fn BlockAutomaton.backward(edit self, steps: Size = 1) {
  var cells = copy @grid.cells
  for step in 0..steps {
    sweep(edit cells, @tiling(@time - 1 - step), @backward_lookup)
  }

  @grid.set_cells(cells)
  @time -= steps
}

// The blocks of the step from `time` to the next.
fn BlockAutomaton.tiling(self, time: Int) -> Tiling {
  shift = match @shifts {
    :diagonal => Offset { x: time, y: time }
    :cycle(offsets) => offsets[time.floor_mod(offsets.size)]
  }

  Tiling.new(@grid.width, @grid.height, @rule.shape, shift, @edges)
}
