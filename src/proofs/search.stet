// Each count that a search reports is conserved, and the solutions that are left hold all the rest.
part of search

spec data Goal { rule: BlockRule, stepper: Stepper, pattern: Pattern }

spec fn Goal.conserves(self, weights: Vector) -> Bool {
  is_conserved(@rule, @stepper, Weighting { pattern: @pattern, weights })
}

spec fn Goal.wants(self, weights: Vector) -> Bool {
  @conserves(weights)
    and weights.at(0) == 0
    and every place in 0..@pattern.place_count() { weights.at(place * @pattern.state_count) == 0 }
}

spec fn Search.is_valid(self, goal: Goal) -> Bool {
  @pattern == goal.pattern
    and (every count in @found {
      count.size == @pattern.weight_count() and goal.conserves(vector_of(count))
    })
    and are_independent_patterned(@found, @pattern)
    and @can_draw_from(@left, goal)
    and every weights: Vector {
      if goal.wants(weights) and is_unmarked(@found, weights, @pattern) { @left.includes(weights) }
    }
}

spec fn Search.can_draw_from(self, solutions: Solutions, goal: Goal) -> Bool {
  solutions.weight_count == @pattern.weight_count() and every weights: Vector {
    if solutions.allows(weights) { @can_report(weights, goal) }
  }
}

spec fn Search.can_report(self, weights: Vector, goal: Goal) -> Bool {
  goal.conserves(weights) and is_unmarked(@found, weights, @pattern)
}

// The weights are still a solution just if they pass.
spec fn narrows(before: Solutions, after: Solutions, weights: Vector, passes: Bool) -> Bool {
  (if after.allows(weights) { before.allows(weights) and passes })
    and if before.includes(weights) and passes { after.includes(weights) }
}

spec fn ignores_state(weights: Weights, pattern: Pattern) -> Bool {
  every term in 0..weights.size { excess(vector_of(weights), term, pattern) == 0 }
}

spec fn is_spread(weights: Weights, by_state: Weights, pattern: Pattern) -> Bool {
  opaque
  weights.size == pattern.weight_count() and every term in 0..weights.size {
    vector_of(weights).at(term) == weight_at(by_state, term % pattern.state_count)
  }
}

proof fn conserved_count_passes(goal: Goal, weights: Vector, trials: [Trial], time: Int) {
  spec weighting = Weighting { pattern: goal.pattern, weights }

  require goal.conserves(weights), is_time(time)
  require every trial in trials {
    has_area(goal.stepper, time, trial.area) and trial.follows(goal.rule)
  }

  claim are_passed(trials, weighting, time)

  prove is_conserved_at(goal.rule, goal.stepper, weighting, time)
}

proof fn plain_count_is_conserved(goal: Goal, weights: Weights, by_state: Weights) {
  require goal.pattern.is_for(goal.rule), is_spread(weights, by_state, goal.pattern)
  require preserves(goal.rule.permutation, by_state)
  claim weights.size == goal.pattern.weight_count() and goal.conserves(vector_of(weights))

  prove every time: Int {
    every area: Area {
      every block: [State] {
        if can_hold(goal.rule, area, block) {
          goal.gain(vector_of(weights), time, area, block) == 0
        }
      }
    }
  } by {
    number_is_undone(block, goal.rule.states.count())
    spread_weighs_alike(goal.pattern, weights, by_state, time, area, block)
    spread_weighs_alike(
      goal.pattern,
      weights,
      by_state,
      time + 1,
      area,
      outcome(goal.rule, area, block),
    )
  }

  no_gain_conserves(goal, vector_of(weights))
}

spec fn Goal.gain(self, weights: Vector, time: Int, area: Area, block: [State]) -> Int {
  weighting = Weighting { pattern: @pattern, weights }
  weighting.of_block(time + 1, area, outcome(@rule, area, block))
    - weighting.of_block(time, area, block)
}

proof fn no_gain_conserves(goal: Goal, weights: Vector) {
  claim goal.conserves(weights) == every time: Int {
    every area: Area {
      every block: [State] {
        if has_area(goal.stepper, time, area) and can_hold(goal.rule, area, block) {
          goal.gain(weights, time, area, block) == 0
        }
      }
    }
  }
}

proof fn spread_weighs_alike(
  pattern: Pattern,
  weights: Weights,
  by_state: Weights,
  time: Int,
  area: Area,
  cells: [State],
) {
  spec weighting = Weighting { pattern, weights: vector_of(weights) }

  require is_spread(weights, by_state, pattern), every cell in cells { cell < pattern.state_count }

  claim weighting.of_block(time, area, cells) == weight_of(by_state, cells)

  block_weighs_its_slots(weighting, time, area, cells)
  prove every slot, cell in cells {
    slot_weight(weighting, time, area, slot, cell) == weight_at(by_state, cell)
  } by {
    term_has_parts(
      pattern,
      time,
      area.across.start + slot % area.across.length,
      area.down.start + slot / area.across.length,
      cell,
    )
  }
}

proof fn term_has_parts(pattern: Pattern, time: Int, x: Int, y: Int, state: Int) {
  spec term = pattern.term_of(time, x, y, state)
  spec place =
    y.floor_mod(pattern.shape.height) * pattern.shape.width + x.floor_mod(pattern.shape.width)

  require 0 <= state < pattern.state_count

  claim 0 <= term < pattern.weight_count() and term % pattern.state_count == state
  claim term / pattern.state_count % pattern.place_count() == place

  phase = time.floor_mod(pattern.period)
  prove term == (phase * pattern.place_count() + place) * pattern.state_count + state
  splits(phase * pattern.place_count() + place, state, pattern.state_count)
}

// A plain count's mark is the state that it has to itself.
proof fn plain_count_is_unmarked(
  plain: [Weights],
  found: [Weights],
  weights: Weights,
  pattern: Pattern,
) {
  require is_echelon(plain), found.size < plain.size, is_spread(weights, plain[found.size], pattern)
  require are_independent_patterned(found, pattern),
    every at, count in found { is_spread(count, plain[at], pattern) }
  claim is_unmarked(found, vector_of(weights), pattern)

  prove every at, count in found {
    excess(vector_of(weights), mark_of(count, pattern), pattern) == 0
  } by {
    mark = mark_of(count, pattern)
    state = mark % pattern.state_count
    first_weight_is_alone(plain, at, found.size, state)
    spread_excess(count, plain[at], pattern, mark)
    spread_excess(weights, plain[found.size], pattern, mark)
  }
}

proof fn spread_excess(weights: Weights, by_state: Weights, pattern: Pattern, term: Int) {
  require is_spread(weights, by_state, pattern), 0 <= term < pattern.weight_count()
  claim excess(vector_of(weights), term, pattern)
    == weight_at(by_state, term % pattern.state_count) - weight_at(by_state, 0)
}

// Takes a multiple of each count from `first` on away from the weights, until no mark has an
// excess.
proof fn rest_are_enough(goal: Goal, search: Search, weights: Vector, first: Int) {
  spec pattern = goal.pattern

  require search.is_done(goal), goal.conserves(weights), 0 <= first <= search.found.size
  require every at in 0..first {
    excess(weights, mark_of(search.found[at], pattern), pattern) == 0
  }

  decreases search.found.size - first

  claim is_patterned_combination(search.found[first..], weights, pattern)

  if first == search.found.size {
    nothing_is_left(goal, search, weights)

    // This is the blend that `is_patterned_combination` asks for.
    prove Blend { scale: 1, factors: [] }.makes(weights, search.found[first..], pattern)
  } else {
    count = vector_of(search.found[first])
    mark = mark_of(search.found[first], pattern)
    (scale, share) = (excess(count, mark, pattern), excess(weights, mark, pattern))
    rest = difference(pattern, scale, weights, share, count)
    difference_is_conserved(goal, scale, weights, share, count)

    // That clears this count's mark, and leaves the earlier ones clear.
    prove every at in 0..first + 1 {
      excess(rest, mark_of(search.found[at], pattern), pattern) == 0
    }

    rest_are_enough(goal, search, rest, first + 1)
    blend_grows(pattern, search.found[first..], scale, weights, share)
  }
}

proof fn blend_grows(pattern: Pattern, counts: [Weights], scale: Int, weights: Vector, share: Int) {
  spec rest = difference(pattern, scale, weights, share, vector_of(counts[0]))

  require counts.size > 0, scale != 0, is_patterned_combination(counts[1..], rest, pattern)

  claim is_patterned_combination(counts, weights, pattern)

  prove every blend: Blend {
    if blend.makes(rest, counts[1..], pattern) {
      is_patterned_combination(counts, weights, pattern)
    }
  } by {
    longer = Blend { scale: blend.scale * scale, factors: [blend.scale * share] + blend.factors }

    // This is the blend that `is_patterned_combination` asks for.
    prove longer.makes(weights, counts, pattern)
  }
}

spec fn Search.is_done(self, goal: Goal) -> Bool {
  @is_valid(goal)
    and @pattern.is_for(goal.rule)
    and every weights in @left.basis { ignores_state(weights, @pattern) }
}

// Less what the first state weighs in phase 0, the weights are among the solutions that are left.
proof fn nothing_is_left(goal: Goal, search: Search, weights: Vector) {
  spec pattern = goal.pattern

  require search.is_done(goal), goal.conserves(weights), is_unmarked(search.found, weights, pattern)

  claim every term in 0..pattern.weight_count() { excess(weights, term, pattern) == 0 }

  base = base_of(pattern, weights)
  rest = difference(pattern, 1, weights, 1, base)
  base_is_conserved(goal, weights)
  difference_is_conserved(goal, 1, weights, 1, base)
  prove every place in 0..pattern.place_count() { rest.at(place * pattern.state_count) == 0 } by {
    splits(place, 0, pattern.state_count)
  }

  prove rest.at(0) == 0
  prove every term in 0..pattern.weight_count() {
    excess(rest, term, pattern) == excess(weights, term, pattern)
  } by {
    splits(term / pattern.state_count, 0, pattern.state_count)
    prove excess(base, term, pattern) == 0
  }

  prove is_unmarked(search.found, rest, pattern)
  prove search.left.includes(rest)
  prove every term in 0..pattern.weight_count() { excess(rest, term, pattern) == 0 } by {
    included_balances(search.left, rest, [term], [term - term % pattern.state_count])
  }
}

// Each term weighs what the first state does at its place in phase 0.
spec fn base_of(pattern: Pattern, weights: Vector) -> Vector {
  opaque

  claim every term in 0..pattern.weight_count() {
    result.at(term) == weights.at(base_term(pattern, term))
  }

  Vector {
    values: range_list(0, pattern.weight_count()).map(term => weights.at(base_term(pattern, term))),
  }
}

spec fn base_term(pattern: Pattern, term: Int) -> Int {
  term / pattern.state_count % pattern.place_count() * pattern.state_count
}

proof fn base_is_conserved(goal: Goal, weights: Vector) {
  spec base = base_of(goal.pattern, weights)

  require goal.pattern.is_for(goal.rule)

  claim goal.conserves(base)

  weighting = Weighting { pattern: goal.pattern, weights: base }
  prove every time: Int {
    every area: Area {
      every block: [State] {
        if can_hold(goal.rule, area, block) { goal.gain(base, time, area, block) == 0 }
      }
    }
  } by {
    becomes = outcome(goal.rule, area, block)
    block_weighs_its_slots(weighting, time, area, block)
    block_weighs_its_slots(weighting, time + 1, area, becomes)
    prove every slot in 0..block.size {
      slot_weight(weighting, time, area, slot, block[slot])
        == slot_weight(weighting, time + 1, area, slot, becomes[slot])
    } by {
      x = area.across.start + slot % area.across.length
      y = area.down.start + slot / area.across.length
      term_has_parts(goal.pattern, time, x, y, block[slot])
      term_has_parts(goal.pattern, time + 1, x, y, becomes[slot])
    }
  }

  no_gain_conserves(goal, base)
}

spec fn difference(pattern: Pattern, x: Int, a: Vector, y: Int, b: Vector) -> Vector {
  opaque

  claim every term in 0..pattern.weight_count() {
    result.at(term) == x * a.at(term) - y * b.at(term)
  }

  claim every term in 0..pattern.weight_count() {
    excess(result, term, pattern) == x * excess(a, term, pattern) - y * excess(b, term, pattern)
  }

  Vector {
    values: range_list(0, pattern.weight_count()).map(term => x * a.at(term) - y * b.at(term)),
  }
}

proof fn difference_is_conserved(goal: Goal, x: Int, a: Vector, y: Int, b: Vector) {
  spec rest = difference(goal.pattern, x, a, y, b)

  require goal.pattern.is_for(goal.rule), goal.conserves(a), goal.conserves(b)

  claim goal.conserves(rest)

  no_gain_conserves(goal, a)
  no_gain_conserves(goal, b)
  prove every time: Int {
    every area: Area {
      every block: [State] {
        if can_hold(goal.rule, area, block) {
          goal.gain(rest, time, area, block)
            == x * goal.gain(a, time, area, block) - y * goal.gain(b, time, area, block)
        }
      }
    }
  } by {
    block_weight_is_linear(goal.pattern, x, a, y, b, time, area, block)
    block_weight_is_linear(
      goal.pattern,
      x,
      a,
      y,
      b,
      time + 1,
      area,
      outcome(goal.rule, area, block),
    )
  }

  no_gain_conserves(goal, rest)
}

proof fn block_weight_is_linear(
  pattern: Pattern,
  x: Int,
  a: Vector,
  y: Int,
  b: Vector,
  time: Int,
  area: Area,
  cells: [State],
) {
  spec first = Weighting { pattern, weights: a }
  spec second = Weighting { pattern, weights: b }
  spec rest = Weighting { pattern, weights: difference(pattern, x, a, y, b) }

  require every cell in cells { cell < pattern.state_count }

  claim rest.of_block(time, area, cells)
    == x * first.of_block(time, area, cells) - y * second.of_block(time, area, cells)

  block_weighs_its_slots(first, time, area, cells)
  block_weighs_its_slots(second, time, area, cells)
  block_weighs_its_slots(rest, time, area, cells)
  prove every slot, cell in cells {
    slot_weight(rest, time, area, slot, cell)
      == x * slot_weight(first, time, area, slot, cell)
        - y * slot_weight(second, time, area, slot, cell)
  } by {
    term_has_parts(
      pattern,
      time,
      area.across.start + slot % area.across.length,
      area.down.start + slot / area.across.length,
      cell,
    )
  }

  sum_is_linear(
    cells.size,
    slot => slot_weight(rest, time, area, slot, cells.get(slot) else 0),
    x,
    slot => slot_weight(first, time, area, slot, cells.get(slot) else 0),
    y,
    slot => slot_weight(second, time, area, slot, cells.get(slot) else 0),
  )
}

proof fn sum_is_linear(
  count: Int,
  c: fn(Int) -> Int,
  x: Int,
  a: fn(Int) -> Int,
  y: Int,
  b: fn(Int) -> Int,
) {
  require every at in 0..count { c(at) == x * a(at) - y * b(at) }
  decreases count
  claim range_list(0, count).sum(c)
    == x * range_list(0, count).sum(a) - y * range_list(0, count).sum(b)

  if count > 0 { sum_is_linear(count - 1, c, x, a, y, b) }
}
