// Runs a two-step rule on a grid, in either direction.
import ./grid { Edges, Grid, Offset }
import ./pair_counts { Pair, entry_keeps_pairs, keeps_pairs }
import ./permutation { undoes }
import ./start_error { StartError }
import ./states { State }
import ./surroundings { Surroundings, key_ends_with_cell, key_has_digits }
import ./two_step_rule { TwoStepRule, changes_only_last, next_state }

part proofs/two_step_automaton

// It holds the last two grids, and no other history.
pub type TwoStepAutomaton {
  pub readonly rule: TwoStepRule,
  pub readonly previous: Grid,
  pub readonly grid: Grid,
  // Steps forward minus steps backward.
  pub readonly time: Int,
  around: Surroundings,
}
  claim @previous.states == @rule.states and @grid.states == @rule.states
  claim @previous.width == @grid.width and @previous.height == @grid.height
  claim @around.width == @grid.width and @around.height == @grid.height
  claim @around.offsets == @rule.sight.distinct
  claim can_step(@rule, @around, @frames())
  claim every method { @rule == old @rule and @around == old @around }

pub TwoStepAutomaton is Equal

// To start from one picture, pass it as both grids, or with a blank `previous`.
pub fn TwoStepAutomaton.new(
  take rule: TwoStepRule,
  take previous: Grid,
  take grid: Grid,
  edges: Edges = :wrap,
) -> TwoStepAutomaton fails StartError {
  claim succeeds
    == (previous.states == rule.states
      and grid.states == rule.states
      and previous.width == grid.width
      and previous.height == grid.height)
  claim if succeeds {
    result.rule == rule
      and result.previous == previous
      and result.grid == grid
      and result.time == 0
      and result.edges() == edges
  }

  if previous.states != rule.states or grid.states != rule.states { fail :different_states }
  if previous.width != grid.width or previous.height != grid.height { fail :different_sizes }
  around = Surroundings {
    width: grid.width,
    height: grid.height,
    edges,
    base: rule.states.count(),
    offsets: rule.sight.distinct,
  }

  TwoStepAutomaton { rule, previous, grid, time: 0, around }
}

pub fn TwoStepAutomaton.edges(self) -> Edges { @around.edges }

pub fn TwoStepAutomaton.forward(edit self, steps: Size = 1) {
  claim @time == old @time + steps

  @go_to(@time + steps)
}

// Undoes steps. It can go back past the start, to the grids that would have led to it.
pub fn TwoStepAutomaton.backward(edit self, steps: Size = 1) {
  claim @time == old @time - steps

  @go_to(@time - steps)
}

// Steps forward or backward until it's that time.
pub fn TwoStepAutomaton.go_to(edit self, time: Int) {
  spec start = (old self).frames()

  claim @time == time and @frames() == moved(@rule, @around, start, old @time, time)

  // No cell ever joins or leaves a count that every entry preserves.
  claim every pairs: [Pair] {
    if keeps_pairs(@rule.permutation, pairs) { @frames().counts_same_cells(start, pairs) }
  } by {
    if keeps_pairs(@rule.permutation, pairs) {
      moving_keeps_pairs(@rule, @around, pairs, start, old @time, time)
    }
  }

  var previous = copy @previous.cells, current = copy @grid.cells
  if @time <= time {
    for now in @time..time {
      invariant Frames { previous, current } == moved(@rule, @around, start, @time, now)

      overwrite(edit previous, current, @around, @rule.permutation.results)
      swap(edit previous, edit current)
    }
  } else {
    for now in reverse time..@time {
      invariant Frames { previous, current } == moved(@rule, @around, start, @time, now)

      swap(edit previous, edit current)
      overwrite(edit previous, current, @around, @rule.permutation.sources)
    }
  }

  @previous.set_cells(previous)
  @grid.set_cells(current)
  @time = time
}

// Turns the grid on one side of `middle` in time into the grid on its other side.
fn overwrite(edit cells: [State], middle: [State], around: Surroundings, results: [u32]) {
  proved require around.can_read(cells)
    and around.can_read(middle)
    and changes_only_last(results, around.base)
  claim cells == overwritten(old cells, middle, around, results)

  keys = around.keys(middle)
  for index, key in keys {
    invariant every done in 0..index {
      cells[done] == next_state(results, around.base, keys[done], (old cells)[done])
    }

    first_entry = Int(key) * around.base
    cells[index] = u8(Int(results[first_entry + cells[index]]) - first_entry)
  }
}

// The states of a cell's neighbors, in the rule's order, and then its own.
pub spec fn TwoStepAutomaton.seen_from(self, x: Int, y: Int) -> [State] {
  @rule.neighbors.map(offset => @neighbor(x + offset.x, y + offset.y)) + [@grid.cell(x, y)]
}

spec fn TwoStepAutomaton.neighbor(self, x: Int, y: Int) -> State {
  is_inside = 0 <= x < @grid.width and 0 <= y < @grid.height
  if is_inside or @around.edges is :wrap { @grid.cell(x, y) } else { 0 }
}

spec data Frames { previous: List<State>, current: List<State> }

spec fn TwoStepAutomaton.frames(self) -> Frames {
  Frames { previous: @previous.cells, current: @grid.cells }
}

spec fn Frames.counts_same_cells(self, other: Frames, pairs: [Pair]) -> Bool {
  every index in 0..@current.size {
    pairs.has(@pair_at(index)) == pairs.has(other.pair_at(index))
  }
}

spec fn Frames.pair_at(self, index: Int) -> Pair {
  (@previous.get(index) else 0, @current.get(index) else 0)
}

spec fn moved(
  rule: TwoStepRule,
  around: Surroundings,
  start: Frames,
  from: Int,
  to: Int,
) -> Frames {
  decreases (to - from).abs()
  claim if can_step(rule, around, start) { can_step(rule, around, result) }

  if to > from {
    last = moved(rule, around, start, from, to - 1)
    return Frames {
      previous: last.current,
      current: overwritten(last.previous, last.current, around, rule.permutation.results),
    }
  }

  if to < from {
    last = moved(rule, around, start, from, to + 1)
    return Frames {
      previous: overwritten(last.current, last.previous, around, rule.permutation.sources),
      current: last.previous,
    }
  }

  start
}

spec fn overwritten(
  cells: [State],
  middle: [State],
  around: Surroundings,
  results: [u32],
) -> [State] {
  opaque

  claim result.size == cells.size and every cell in result { cell < around.base }
  claim every index in 0..cells.size {
    result[index] == next_state(results, around.base, around.key(middle, index), cells[index])
  }

  range_list(0, cells.size)
    .map(index => next_state(results, around.base, around.key(middle, index), cells[index]))
}

spec fn can_step(rule: TwoStepRule, around: Surroundings, frames: Frames) -> Bool {
  around.base == rule.states.count()
    and around.offsets.size == rule.sight.distinct.size
    and around.can_read(frames.previous)
    and around.can_read(frames.current)
}
