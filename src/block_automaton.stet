// Runs a block rule on a grid, in either direction.
import big { Integer }
import ./block_rule { BlockRule }
import ./breach { Breach, first_breach }
import ./conserving { are_independent_patterned, is_conserved, is_patterned_combination }
import ./counts { preserves }
import ./grid { Edges, Grid, Offset }
import ./lookup { cells_at, lookup_is_table }
import ./obstacles { is_in_reading_order }
import ./patterned_count { Pattern, PatternError, PatternedCount, max_weights, weight_count_for }
import ./proofs/conservation { moving_keeps_total }
import ./proofs/patterned_total { moving_keeps_patterned_total }
import ./search { find_counts }
import ./start_error { StartError }
import ./stepper { Shifts, Stepper, moving_keeps_obstacle }
import ./sweep { block_is_swept, swept }
import ./tiling { corner_starts_block, cut_block_has_no_owner, is_cut_off, starts_block }
import ./weights { vector_of, weight_of }

part proofs/block_automaton

// The limit leaves room for more steps than could ever be run.
pub type StartTime = Int where -(1 << 62) <= it <= 1 << 62

// It holds one grid and the time, and no history.
pub type BlockAutomaton {
  pub readonly rule: BlockRule,
  pub readonly grid: Grid,
  // Steps forward minus steps backward, added to the starting time.
  pub readonly time: Int,
  internal readonly stepper: Stepper,
}
  claim @grid.states == @rule.states
  claim @stepper.follows(@rule)
    and @stepper.width == @grid.width
    and @stepper.height == @grid.height
  claim @stepper.edges is :walls
    or (@grid.width % @rule.shape.width == 0 and @grid.height % @rule.shape.height == 0)
  claim every method {
    @rule == old @rule
      and @stepper == old @stepper
      and @grid.width == old @grid.width
      and @grid.height == old @grid.height
  }

pub BlockAutomaton is Equal

// To resume a run, pass its grid, its obstacles and its time, since the time says where the block
// boundaries are.
pub fn BlockAutomaton.new(
  take rule: BlockRule,
  take grid: Grid,
  edges: Edges = :wrap,
  take shifts: Shifts = :diagonal,
  time: StartTime = 0,
  obstacles: [Offset] = [],
) -> BlockAutomaton fails StartError {
  claim succeeds
    == (grid.states == rule.states
      and (edges is :walls
        or (grid.width % rule.shape.width == 0 and grid.height % rule.shape.height == 0))
      and shifts != :cycle([])
      and every cell in obstacles { 0 <= cell.x < grid.width and 0 <= cell.y < grid.height })
  claim if succeeds {
    result.rule == rule
      and result.grid == grid
      and result.time == time
      and result.edges() == edges
      and result.shifts() == shifts
      and every cell: Offset { result.obstacles().has(cell) == obstacles.has(cell) }
  }

  if grid.states != rule.states { fail :different_states }
  blocks_fit = grid.width % rule.shape.width == 0 and grid.height % rule.shape.height == 0
  if edges is :wrap and not blocks_fit { fail :blocks_dont_fit }
  if shifts is :cycle(offsets) and offsets.is_empty() { fail :no_shifts }
  if obstacles.first_where(cell => not cell.is_within(grid.width, grid.height)) is some(cell) {
    fail :obstacle_outside(cell.x, cell.y)
  }

  stepper = Stepper.new(rule, grid, edges, shifts, obstacles)
  BlockAutomaton { rule, grid, time, stepper }
}

pub fn BlockAutomaton.edges(self) -> Edges { @stepper.edges }
pub fn BlockAutomaton.shifts(self) -> Shifts { @stepper.shifts }

// Returns each obstacle once, row by row and from left to right.
pub fn BlockAutomaton.obstacles(self) -> List<Offset> {
  claim is_in_reading_order(result)

  @stepper.obstacles.cells
}

pub fn BlockAutomaton.forward(edit self, steps: Size = 1) {
  claim @time == old @time + steps

  @go_to(@time + steps)
}

// Undoes steps. It can go back past the start, to the grids that would have led to it.
pub fn BlockAutomaton.backward(edit self, steps: Size = 1) {
  claim @time == old @time - steps

  @go_to(@time - steps)
}

// Steps forward or backward until it's that time.
pub fn BlockAutomaton.go_to(edit self, time: Int) {
  claim @time == time and @grid.cells == @stepper.moved(old @grid.cells, old @time, time)
  claim every cell in @obstacles() {
    @grid.cell(cell.x, cell.y) == (old @grid).cell(cell.x, cell.y)
  } by {
    moving_keeps_obstacle(@stepper, old @grid.cells, old @time, time, cell)
  }

  claim every weights: [Integer] {
    if preserves(@rule.permutation, weights) {
      weight_of(weights, @grid.cells) == weight_of(weights, old @grid.cells)
    }
  } by {
    if preserves(@rule.permutation, weights) {
      moving_keeps_total(@stepper, @rule, weights, old @grid.cells, old @time, time)
    }
  }

  claim every count: PatternedCount {
    if @conserves(count) {
      count.weight_of(@grid, time) == count.weight_of(old @grid, old @time)
    }
  } by {
    if @conserves(count) {
      moving_keeps_patterned_total(
        @stepper,
        @rule,
        count.weighting(),
        old @grid.cells,
        old @time,
        time,
      )
    }
  }

  var cells = copy @grid.cells
  @stepper.move(edit cells, @time, time)
  @grid.set_cells(cells)
  @time = time
}

// Returns independent counts with this period that the run conserves. Any other such count is a sum
// of multiples (maybe fractional) of these and of weights that ignore the state. The rule's plain
// counts come first, and then the others that are the same at every place. In each, state 0 weighs
// 0 throughout phase 0, and the weights are in lowest terms with the first one positive.
pub fn BlockAutomaton.patterned_counts(self, period: Int) -> List<PatternedCount>
    fails PatternError {
  claim succeeds
    == (period >= 1 and weight_count_for(@rule.states.count(), @rule.shape, period) <= 1024)
  claim if succeeds {
    every count in result { count.period == period and @conserves(count) }
  }

  claim if succeeds {
    are_independent_patterned(result.map(each => each.weights), Pattern {
      state_count: @rule.states.count(),
      shape: @rule.shape,
      period,
    })
  }

  // No count is missed.
  claim every count: PatternedCount {
    if succeeds and count.period == period and @conserves(count) {
      is_patterned_combination(
        result.map(each => each.weights),
        vector_of(count.weights),
        count.pattern(),
      )
    }
  }

  pattern = Pattern.new(@rule.states, @rule.shape, period)
  needed = pattern.big_weight_count()
  if needed.compare(Integer.from_int(max_weights)) > 0 { fail :too_many_weights(needed) }
  find_counts(@rule, @stepper, pattern)
    .map(weights => PatternedCount.from_integers(@rule.states, @rule.shape, period, weights))
}

// Returns none if the run conserves the count, so that every block keeps its weight at every time,
// whatever it holds. Otherwise it shows a block that doesn't, at the earliest time from 0 up. The
// run's cells and present time make no difference.
pub fn BlockAutomaton.find_breach(self, count: PatternedCount) -> Breach? fails PatternError {
  claim succeeds == (count.states == @rule.states and count.shape == @rule.shape)
  claim if succeeds { (result is none) == @conserves(count) }
  claim if succeeds and result is some(breach) {
    breach.is_real(@rule, @stepper, count.weighting())
      and breach.is_earliest(@rule, @stepper, count.weighting())
  }

  if count.states != @rule.states { fail :different_states }
  if count.shape != @rule.shape { fail :different_shape }
  first_breach(@rule, @stepper, count)
}

pub spec fn BlockAutomaton.conserves(self, count: PatternedCount) -> Bool {
  count.states == @rule.states
    and count.shape == @rule.shape
    and is_conserved(@rule, @stepper, count.weighting())
}

// Whether the next step has a block that crosses no wall, and whose top left corner is here.
pub spec fn BlockAutomaton.has_block_at(self, left: Int, top: Int) -> Bool {
  corner = @stepper.shifts.corner(@time)
  starts_block(left, @grid.width, @rule.shape.width, corner.x, @stepper.edges)
    and starts_block(top, @grid.height, @rule.shape.height, corner.y, @stepper.edges)
}

// Whether the block whose top left corner is here has an obstacle among its cells.
pub spec fn BlockAutomaton.block_has_obstacle(self, left: Int, top: Int) -> Bool {
  @stepper.obstacles.lie_in_rectangle(left, top, @rule.shape.width, @rule.shape.height)
}

// Whether this cell's block would cross a wall in the next step.
pub spec fn BlockAutomaton.block_crosses_wall(self, x: Int, y: Int) -> Bool {
  corner = @stepper.shifts.corner(@time)
  @stepper.edges is :walls
    and (is_cut_off(x, @grid.width, @rule.shape.width, corner.x)
      or is_cut_off(y, @grid.height, @rule.shape.height, corner.y))
}
