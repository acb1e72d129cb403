// Laws about several calls. This file is only here for its proofs, and can't be imported.
import ./src/block_automaton { BlockAutomaton, block_is_stepped, cell_is_left }
import ./src/counts { Count }
import ./src/grid { Grid }
import ./src/pair_counts { PairCount }
import ./src/patterned_count { PatternedCount }
import ./src/two_step_automaton { TwoStepAutomaton, cell_follows_rule, return_restores }

// A step replaces each block by the table, with boundaries where the shifts put them at that time.
pub fn step_follows_the_table(edit run: BlockAutomaton) {
  spec before = old run
  spec shape = before.rule.shape

  // A block that crosses no wall follows the table, unless it has an obstacle.
  claim every top in 0..before.grid.height {
    every left in 0..before.grid.width {
      if before.has_block_at(left, top) {
        block = before.grid.block_at(left, top, shape.width, shape.height)
        run.grid.block_at(left, top, shape.width, shape.height)
          == if before.block_has_obstacle(left, top) { block } else { before.rule.becomes(block) }
      }
    }
  } by {
    block_is_stepped(before, run.grid, left, top)
  }

  // The cells of a block that would cross a wall stay as they are.
  claim every y in 0..before.grid.height {
    every x in 0..before.grid.width {
      if before.block_crosses_wall(x, y) { run.grid.cell(x, y) == before.grid.cell(x, y) }
    }
  } by {
    cell_is_left(before, run.grid, x, y)
  }

  run.forward()
}

pub fn forward_then_backward(edit run: BlockAutomaton, steps: Size) {
  claim run == old run

  run.forward(steps)
  run.backward(steps)
}

pub fn backward_then_forward(edit run: BlockAutomaton, steps: Size) {
  claim run == old run

  run.backward(steps)
  run.forward(steps)
}

// Each count that's reported has the same total at any other time.
pub fn total_never_changes(edit run: BlockAutomaton, which: Size, time: Int) -> Bool {
  claim succeeds and result

  counts = run.rule.conserved_counts()
  if which >= counts.size { return true }
  before = counts[which].total(run.grid)
  run.go_to(time)
  after = counts[which].total(run.grid)
  proof before.equals_by_value(after)
  before == after
}

// A patterned count that's confirmed has the same total at any other time.
pub fn confirmed_total_never_changes(
  edit run: BlockAutomaton,
  count: PatternedCount,
  time: Int,
) -> Bool {
  claim if succeeds { result }

  run.find_breach(count) is not none or keeps_total(edit run, count, time)
}

// So does each one that a search reports.
pub fn found_total_never_changes(
  edit run: BlockAutomaton,
  period: Int,
  which: Size,
  time: Int,
) -> Bool {
  claim if succeeds { result }

  counts = run.patterned_counts(period)
  which >= counts.size or keeps_total(edit run, counts[which], time)
}

fn keeps_total(edit run: BlockAutomaton, count: PatternedCount, time: Int) -> Bool {
  proved require run.conserves(count)
  claim succeeds and result

  before = count.total(run.grid, run.time)
  run.go_to(time)
  after = count.total(run.grid, run.time)
  proof before.equals_by_value(after)
  before == after
}

// A step gives each cell the table's entry for its neighbors, its state and its previous state.
pub fn two_step_follows_the_table(edit run: TwoStepAutomaton) {
  spec before = old run

  claim run.previous == before.grid
  claim every y in 0..before.grid.height {
    every x in 0..before.grid.width {
      run.grid.cell(x, y) == before.rule.next_of(before.seen_from(x, y), before.previous.cell(x, y))
    }
  } by {
    cell_follows_rule(before, run.grid, x, y)
  }

  run.forward()
}

pub fn two_step_forward_then_backward(edit run: TwoStepAutomaton, steps: Size) {
  claim run == old run

  run.forward(steps)
  proof return_restores(old run, run.time)
  run.backward(steps)
}

pub fn two_step_backward_then_forward(edit run: TwoStepAutomaton, steps: Size) {
  claim run == old run

  run.backward(steps)
  proof return_restores(old run, run.time)
  run.forward(steps)
}

pub fn two_step_total_never_changes(edit run: TwoStepAutomaton, which: Size, time: Int) -> Bool {
  claim succeeds and result

  counts = run.rule.conserved_counts()
  if which >= counts.size { return true }
  before = counts[which].total(run.previous, run.grid)
  run.go_to(time)
  before == counts[which].total(run.previous, run.grid)
}

// No grid crashes a total. That's claimed of a caller, since a total's own claims wouldn't cover a
// grid that a `require` ruled out.
pub fn any_grid_is_totaled_or_refused(count: Count, grid: Grid) {
  claim never panics

  _ = count.total(grid)
}

pub fn any_grid_is_totaled_or_refused_at_any_time(count: PatternedCount, grid: Grid, time: Int) {
  claim never panics

  _ = count.total(grid, time)
}

pub fn any_two_grids_are_totaled_or_refused(count: PairCount, previous: Grid, grid: Grid) {
  claim never panics

  _ = count.total(previous, grid)
}
