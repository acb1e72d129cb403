// A count whose weights change with a cell's place in a block, and with the time.
import big { Integer }
import ./block_rule { BlockRule }
import ./conserving { Weighting }
import ./grid { Grid }
import ./shape { Shape }
import ./states { State, StateCount, States }
import ./sum_text { sum_text }
import ./total_error { TotalError }
import ./weights { Term, Vector, vector_of }

// The most weights that a count in a search may have.
pub const max_weights = 1024

pub type Period = Int where it >= 1

pub type PatternError =
  | bad_period(Int)
  | wrong_weight_count(expected: Integer, found: Int)
  | too_many_weights(Integer)
  | different_states
  | different_shape

pub PatternError is Shown {
  fn text(self) -> Text {
    match self {
      :bad_period(period) => "a period has to be at least 1, not {period}"
      :wrong_weight_count(expected, found) => "the count needs {expected} weights, but has {found}"
      :too_many_weights(needed) =>
        "a count would have {needed} weights, but a search allows only {max_weights}"
      :different_states => "the count's states aren't the run's"
      :different_shape => "the count's block shape isn't the run's"
    }
  }
}

// The phase is the time modulo the period. A cell's place is its column and row in the grid, modulo
// the shape's width and height. Weights are listed by phase, then row, then column, then state.
pub type PatternedCount {
  pub readonly states: States,
  pub readonly shape: Shape,
  pub readonly period: Period,
  pub readonly weights: List<Integer>,
}
  claim @weights.size == weight_count_for(@states.count(), @shape, @period)

pub PatternedCount is Equal

pub fn PatternedCount.new(
  states: States,
  shape: Shape,
  period: Int,
  weights: [Int],
) -> PatternedCount fails PatternError {
  claim succeeds
    == (period >= 1 and weights.size == weight_count_for(states.count(), shape, period))
  claim if succeeds {
    result.has_layout(states, shape, period)
      and result.weights.map(weight => weight.value()) == weights
  }

  PatternedCount.from_integers(
    states,
    shape,
    period,
    weights.map(weight => Integer.from_int(weight)),
  )
}

// The same as `new`, for weights of any size, such as those of another count.
pub fn PatternedCount.from_integers(
  states: States,
  shape: Shape,
  period: Int,
  take weights: List<Integer>,
) -> PatternedCount fails PatternError {
  claim succeeds
    == (period >= 1 and weights.size == weight_count_for(states.count(), shape, period))
  claim if succeeds {
    result.has_layout(states, shape, period) and result.weights == weights
  }

  expected = Pattern.new(states, shape, period).big_weight_count()
  if expected.to_int() != weights.size { fail :wrong_weight_count(expected, weights.size) }
  PatternedCount { states, shape, period, weights }
}

// Writes a line for each phase, such as "phase 0: [#]", or "phase 0: [#], -[#] / 0, 0" if its
// places don't all agree.
pub PatternedCount is Shown {
  fn text(self) -> Text {
    sums = @weights.chunks(@states.count()).map(weights => sum_text(@states, weights))
    var lines = List<Text>()
    for phase, places in sums.chunks(@shape.width * @shape.height) {
      shown = if places.all(sum => sum == places[0]) {
        places[0]
      } else {
        places.chunks(@shape.width).map(row => row.join(", ")).join(" / ")
      }

      lines.push("phase {phase}: {shown}")
    }

    lines.join("\n")
  }
}

// The sum of the cells' weights at that time.
pub fn PatternedCount.total(self, grid: Grid, time: Int) -> Integer fails TotalError {
  claim succeeds == (grid.states == @states)
  claim if succeeds { result.value() == @weight_of(grid, time) }

  if grid.states != @states { fail :different_states }
  spec weighting = @weighting()
  pattern = @pattern()
  first = pattern.phase_start(time)
  var tally = List.filled(pattern.phase_size(), 0)
  for at, cell in grid.cells {
    invariant tally_weight(weighting.weights, first, tally, tally.size) == range_list(0, at)
      .sum(done => weighting.of_cell(time, done % grid.width, done / grid.width, grid.cells[done]))

    index = pattern.index_in_phase(at % grid.width, at / grid.width, cell)

    // So each item of the tally counts the cells that have one of this phase's weights.
    prove first + index == pattern.term_of(time, at % grid.width, at / grid.width, cell)
    spec before = tally
    tally[index] += 1
    proof one_more_cell(weighting.weights, first, before, tally, index, tally.size)
  }

  var total = Integer.from_int(0)
  for index, cell_count in tally {
    invariant total.value() == tally_weight(weighting.weights, first, tally, index)

    total = total.add(@weights[first + index].mul_int(cell_count))
  }

  total
}

internal fn PatternedCount.pattern(self) -> Pattern {
  Pattern { state_count: @states.count(), shape: @shape, period: @period }
}

// Where each weight is in a count's list.
pub data Pattern { state_count: StateCount, shape: Shape, period: Period }

pub fn Pattern.new(states: States, shape: Shape, period: Int) -> Pattern fails PatternError {
  if period < 1 { fail :bad_period(period) }
  Pattern { state_count: states.count(), shape, period }
}

// How many weights a count has. A caller's period may be so long that this doesn't fit in an Int.
pub fn Pattern.big_weight_count(self) -> Integer {
  claim result.value() == @weight_count()

  Integer.from_int(@shape.width * @shape.height).mul_int(@state_count).mul_int(@period)
}

// The same for a pattern that's within a search's limit.
pub fn Pattern.small_weight_count(self) -> Int { @period * @phase_size() }

// Which weight a cell at (x, y) in the grid has.
pub fn Pattern.term(self, time: Int, x: Int, y: Int, state: State) -> Term {
  claim result == @term_of(time, x, y, state)

  @phase_start(time) + @index_in_phase(x, y, state)
}

// The term with the same phase and place, for state 0.
pub fn Pattern.in_first_state(self, term: Term) -> Term { term - term % @state_count }

// The term with the same phase and state, for the top left place.
pub fn Pattern.at_first_place(self, term: Term) -> Term {
  term - term % @phase_size() + term % @state_count
}

pub fn Pattern.place_count(self) -> Int { @shape.width * @shape.height }

fn Pattern.phase_size(self) -> Int { @place_count() * @state_count }
fn Pattern.phase_start(self, time: Int) -> Int { time.floor_mod(@period) * @phase_size() }

fn Pattern.index_in_phase(self, x: Int, y: Int, state: State) -> Int {
  (y.floor_mod(@shape.height) * @shape.width + x.floor_mod(@shape.width)) * @state_count + state
}

pub spec fn Pattern.term_of(self, time: Int, x: Int, y: Int, state: Int) -> Int {
  opaque
  row = time.floor_mod(@period) * @shape.height + y.floor_mod(@shape.height)
  (row * @shape.width + x.floor_mod(@shape.width)) * @state_count + state
}

pub spec fn Pattern.weight_count(self) -> Int { weight_count_for(@state_count, @shape, @period) }

// The same for a period that hasn't been checked, and so may not make a Pattern.
pub spec fn weight_count_for(state_count: Int, shape: Shape, period: Int) -> Int {
  period * shape.width * shape.height * state_count
}

pub spec fn Pattern.is_for(self, rule: BlockRule) -> Bool {
  @state_count == rule.states.count() and @shape == rule.shape
}

pub spec fn PatternedCount.has_layout(self, states: States, shape: Shape, period: Int) -> Bool {
  @states == states and @shape == shape and @period == period
}

pub spec fn PatternedCount.weight_of(self, grid: Grid, time: Int) -> Int {
  @weighting().of_grid(time, grid.width, grid.cells)
}

internal spec fn PatternedCount.weighting(self) -> Weighting {
  Weighting { pattern: @pattern(), weights: vector_of(@weights) }
}

// What the cells in the first `count` items of a tally weigh.
spec fn tally_weight(weights: Vector, first: Int, tally: [Int], count: Int) -> Int {
  decreases count

  if count <= 0 { return 0 }
  tally_weight(weights, first, tally, count - 1)
    + weights.at(first + count - 1) * (tally.get(count - 1) else 0)
}

proof fn one_more_cell(
  weights: Vector,
  first: Int,
  before: [Int],
  after: [Int],
  index: Int,
  count: Int,
) {
  require 0 <= index < before.size, after == before.with_item_at(index, before[index] + 1)
  decreases count
  claim tally_weight(weights, first, after, count) - tally_weight(weights, first, before, count)
    == if index < count { weights.at(first + index) } else { 0 }

  if count > 0 {
    one_more_cell(weights, first, before, after, index, count - 1)
  }
}
