// A two-step rule's steps can be undone, and keep its counts.
part of two_step_automaton

proof fn overwrite_is_undone(
  cells: [State],
  middle: [State],
  around: Surroundings,
  first: [u32],
  second: [u32],
) {
  require around.can_read(cells), around.can_read(middle), undoes(second, first)
  require changes_only_last(first, around.base), changes_only_last(second, around.base)
  require first.size == around.base.power(around.offsets.size + 1)
  claim overwritten(overwritten(cells, middle, around, first), middle, around, second) == cells

  after = overwritten(cells, middle, around, first)
  prove every index in 0..cells.size {
    next_state(second, around.base, around.key(middle, index), after[index]) == cells[index]
  }
}

// The grids at a time don't depend on the route to it.
proof fn route_is_ignored(
  rule: TwoStepRule,
  around: Surroundings,
  start: Frames,
  from: Int,
  via: Int,
  to: Int,
) {
  require can_step(rule, around, start)
  decreases (to - via).abs()

  claim moved(rule, around, moved(rule, around, start, from, via), via, to)
    == moved(rule, around, start, from, to)

  here = moved(rule, around, start, from, to)
  ahead = rule.permutation.results
  back = rule.permutation.sources
  if to > via {
    route_is_ignored(rule, around, start, from, via, to - 1)
    overwrite_is_undone(here.current, here.previous, around, back, ahead)
  }

  if to < via {
    route_is_ignored(rule, around, start, from, via, to + 1)

    // If `to` is after `from`, this last step backward undoes a step forward.
    overwrite_is_undone(here.previous, here.current, around, ahead, back)
  }
}

pub proof fn return_restores(run: TwoStepAutomaton, via: Int) {
  spec away = moved(run.rule, run.around, run.frames(), run.time, via)
  claim moved(run.rule, run.around, away, via, run.time) == run.frames()

  route_is_ignored(run.rule, run.around, run.frames(), run.time, via, run.time)
}

proof fn moving_keeps_pairs(
  rule: TwoStepRule,
  around: Surroundings,
  pairs: [Pair],
  start: Frames,
  from: Int,
  to: Int,
) {
  require can_step(rule, around, start), around.offsets.last() == Offset { x: 0, y: 0 }
  require keeps_pairs(rule.permutation, pairs)
  decreases (to - from).abs()
  claim moved(rule, around, start, from, to).counts_same_cells(start, pairs)

  if to > from {
    moving_keeps_pairs(rule, around, pairs, start, from, to - 1)
    step_keeps_pairs(rule, around, pairs, moved(rule, around, start, from, to - 1))
  }

  // A step backward keeps them because the step forward that undoes it does.
  if to < from {
    later = moved(rule, around, start, from, to + 1)
    moving_keeps_pairs(rule, around, pairs, start, from, to + 1)
    overwrite_is_undone(
      later.current, later.previous, around, rule.permutation.sources, rule.permutation.results,
    )
    step_keeps_pairs(rule, around, pairs, moved(rule, around, start, from, to))
  }
}

proof fn step_keeps_pairs(rule: TwoStepRule, around: Surroundings, pairs: [Pair], frames: Frames) {
  spec after = Frames {
    previous: frames.current,
    current: overwritten(frames.previous, frames.current, around, rule.permutation.results),
  }

  require can_step(rule, around, frames), around.offsets.last() == Offset { x: 0, y: 0 }
  require keeps_pairs(rule.permutation, pairs)

  claim after.counts_same_cells(frames, pairs)

  prove every index in 0..frames.current.size {
    pairs.has(after.pair_at(index)) == pairs.has(frames.pair_at(index))
  } by {
    key_ends_with_cell(around, frames.current, index)
    entry_keeps_pairs(
      rule.permutation,
      pairs,
      around.key(frames.current, index),
      frames.previous[index],
    )
  }
}

pub proof fn cell_follows_rule(before: TwoStepAutomaton, after: Grid, x: Int, y: Int) {
  require after.width == before.grid.width,
    after.height == before.grid.height,
    0 <= x < after.width,
    0 <= y < after.height
  require after.cells == overwritten(
    before.previous.cells, before.grid.cells, before.around, before.rule.permutation.results,
  )
  claim after.cell(x, y) == before.rule.next_of(before.seen_from(x, y), before.previous.cell(x, y))

  key_has_digits(
    before.around,
    before.grid.cells,
    x,
    y,
    before.rule.sight.gathered(before.seen_from(x, y)),
  )
}
