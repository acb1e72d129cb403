// A count that every entry preserves has the same total over a grid at every time.
import big { Integer }
import ../block_rule { BlockRule }
import ../counts { preserves }
import ../lookup { Lookup, cells_at }
import ../numbering { number_is_undone }
import ../obstacles { Obstacles }
import ../states { State }
import ../stepper { Stepper, is_time }
import ../sweep { fits, next_block_is_untouched, partly_swept, sweep_is_undone, swept_block }
import ../tiling { Tiling }
import ../weights { weight_of }

pub proof fn moving_keeps_total(
  stepper: Stepper,
  rule: BlockRule,
  weights: [Integer],
  cells: [State],
  from: Int,
  to: Int,
) {
  require stepper.follows(rule), preserves(rule.permutation, weights)
  require stepper.can_step(cells), is_time(from), is_time(to)
  decreases (to - from).abs()
  claim weight_of(weights, stepper.moved(cells, from, to)) == weight_of(weights, cells)

  if to > from {
    moving_keeps_total(stepper, rule, weights, cells, from, to - 1)
    tiling = stepper.tiling(to - 1)
    sweep_keeps_total(
      stepper.ahead,
      rule,
      weights,
      stepper.moved(cells, from, to - 1),
      tiling,
      stepper.obstacles,
      tiling.block_count(),
    )
  }

  // A step backward keeps the total because the step forward that undoes it does.
  if to < from {
    moving_keeps_total(stepper, rule, weights, cells, from, to + 1)
    tiling = stepper.tiling(to)
    sweep_is_undone(
      stepper.moved(cells, from, to + 1),
      tiling,
      stepper.obstacles,
      stepper.back,
      stepper.ahead,
    )
    sweep_keeps_total(
      stepper.ahead,
      rule,
      weights,
      stepper.moved(cells, from, to),
      tiling,
      stepper.obstacles,
      tiling.block_count(),
    )
  }
}

proof fn sweep_keeps_total(
  lookup: Lookup,
  rule: BlockRule,
  weights: [Integer],
  cells: [State],
  tiling: Tiling,
  obstacles: Obstacles,
  done: Int,
) {
  require lookup.numbering == rule.permutation.numbering, lookup.spells(rule.permutation.results)
  require preserves(rule.permutation, weights)
  require fits(cells, tiling, lookup), 0 <= done <= tiling.block_count()
  decreases done
  claim weight_of(weights, partly_swept(cells, tiling, obstacles, lookup, done))
    == weight_of(weights, cells)

  after = partly_swept(cells, tiling, obstacles, lookup, done)
  if done == 0 {
    // No block has been replaced yet.
    prove after == cells
  } else {
    before = partly_swept(cells, tiling, obstacles, lookup, done - 1)
    indexes = tiling.indexes_of(done - 1)
    sweep_keeps_total(lookup, rule, weights, cells, tiling, obstacles, done - 1)
    next_block_is_untouched(cells, tiling, obstacles, lookup, done - 1)
    prove cells_at(after, indexes) == swept_block(cells, indexes, obstacles, lookup)

    block_keeps_weight(lookup, rule, weights, cells_at(cells, indexes))
    only_indexes_matter(weights, before, after, indexes)
  }
}

proof fn block_keeps_weight(lookup: Lookup, rule: BlockRule, weights: [Integer], block: [State]) {
  require lookup.numbering == rule.permutation.numbering, lookup.spells(rule.permutation.results)
  require preserves(rule.permutation, weights), lookup.numbering.is_block(block)
  claim weight_of(weights, lookup.result_of(block)) == weight_of(weights, block)

  number_is_undone(block, lookup.numbering.state_count)
}

// If two grids differ only at some indexes, their totals differ by as much as those cells do.
proof fn only_indexes_matter(weights: [Integer], before: [State], after: [State], indexes: [Int]) {
  require before.size == after.size, every index in indexes { 0 <= index < before.size }
  require every j in 0..indexes.size {
    every i in 0..j { indexes[i] != indexes[j] }
  }

  require every index in 0..before.size { indexes.has(index) or after[index] == before[index] }
  decreases indexes.size
  claim weight_of(weights, after) - weight_of(weights, before)
    == weight_of(weights, cells_at(after, indexes)) - weight_of(weights, cells_at(before, indexes))

  if indexes.size > 0 {
    last = indexes[indexes.size - 1]
    rest = indexes[..indexes.size - 1]
    middle = after.with_item_at(last, before[last])
    only_indexes_matter(weights, before, middle, rest)
    prove cells_at(after, indexes) == cells_at(middle, rest) + [after[last]]
  }
}
