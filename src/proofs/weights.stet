// A basis spans all weights at first, and loses only those that an equation rules out.
part of weights

proof fn units_span(basis: [Weights], weights: [Integer], state_count: Int) {
  require basis.size == state_count - 1
  require every at, unit in basis {
    every state in 0..state_count { state_weight(unit, state) == Int(state == at + 1) }
  }

  claim spans(basis, weights, state_count)

  first = state_weight(weights, 0)
  factors = range_list(0, basis.size).map(at => state_weight(weights, at + 1) - first)
  combination = Combination { scale: 1, per_cell: first, factors }
  prove every state: State {
    if state < state_count {
      combination.total(basis, [state]) == state_weight(weights, state)
    }
  } by {
    if state < state_count { units_pick(basis, factors, state, basis.size) }
  }

  // This is the combination that `spans` asks for.
  prove combination.makes(weights, basis, state_count)
}

proof fn units_pick(basis: [Weights], factors: [Int], state: State, count: Int) {
  require factors.size == basis.size, 0 <= count <= basis.size
  require every at, unit in basis { state_weight(unit, state) == Int(state == at + 1) }
  decreases count
  claim partial_total(basis, factors, [state], count)
    == if 1 <= state <= count { factors[state - 1] } else { 0 }

  if count > 0 { units_pick(basis, factors, state, count - 1) }
}

// One step of elimination, which turns `basis` into `reduced` and drops the vector at `pivot`.
spec data Elimination {
  basis: List<Weights>,
  gains: List<Int>,
  pivot: Int,
  reduced: List<Weights>,
  divisors: List<Int>,
}

// Each reduced vector, times its divisor, is an old one with its gain canceled by the pivot.
spec fn Elimination.is_valid(self) -> Bool {
  @gains.size == @basis.size
    and 0 <= @pivot < @basis.size
    and @divisors.size == @reduced.size
    and @reduced.size < @basis.size
    and every kept, vector in @reduced {
      at = @source_of(kept)
      is_canceled(vector, @divisors[kept], @basis[at], @gains[at], @basis[@pivot], @gains[@pivot])
    }
}

spec fn Elimination.source_of(self, kept: Int) -> Int {
  if kept < @pivot { kept } else { kept + 1 }
}

spec fn Elimination.new_factors(self, factors: [Int]) -> [Int] {
  opaque

  claim result.size == @divisors.size
  claim every kept in 0..result.size {
    result[kept] == (factors.get(@source_of(kept)) else 0) * @divisors[kept]
  }

  range_list(0, @divisors.size)
    .map(kept => (factors.get(@source_of(kept)) else 0) * @divisors[kept])
}

proof fn elimination_keeps_echelon(step: Elimination) {
  spec gain = step.gains[step.pivot]

  require step.is_valid(), gain != 0, is_echelon(step.basis)
  require every at in step.pivot + 1..step.gains.size { step.gains[at] == 0 }
  require every divisor in step.divisors { divisor != 0 and (divisor < 0) == (gain < 0) }

  claim is_echelon(step.reduced)

  // Each vector that's kept has the leading state that it had.
  prove every kept in 0..step.reduced.size {
    every state: State {
      if leads(step.basis, step.source_of(kept), state) { leads(step.reduced, kept, state) }
    }
  }
}

proof fn elimination_keeps_span(
  step: Elimination,
  before: [State],
  after: [State],
  weights: [Integer],
  state_count: Int,
) {
  require step.is_valid(), step.reduced.size == step.basis.size - 1, step.gains[step.pivot] != 0
  require every at, vector in step.basis { step.gains[at] == gain_of(vector, before, after) }
  require before.size == after.size,
    every cell in before { cell < state_count },
    every cell in after { cell < state_count }
  require spans(step.basis, weights, state_count), gain_of(weights, before, after) == 0
  claim spans(step.reduced, weights, state_count)

  prove every combination: Combination {
    if combination.makes(weights, step.basis, state_count) {
      spans(step.reduced, weights, state_count)
    }
  } by {
    if combination.makes(weights, step.basis, state_count) {
      combination_survives(step, before, after, weights, state_count, combination)
    }
  }
}

proof fn combination_survives(
  step: Elimination,
  before: [State],
  after: [State],
  weights: [Integer],
  state_count: Int,
  combination: Combination,
) {
  require step.is_valid(), step.reduced.size == step.basis.size - 1, step.gains[step.pivot] != 0
  require every at, vector in step.basis { step.gains[at] == gain_of(vector, before, after) }
  require before.size == after.size,
    every cell in before { cell < state_count },
    every cell in after { cell < state_count }
  require combination.makes(weights, step.basis, state_count), gain_of(weights, before, after) == 0
  claim spans(step.reduced, weights, state_count)

  // The weights gain nothing, so the pivot's share of the combination cancels out.
  size = step.basis.size
  totals_agree(combination, weights, step.basis, state_count, before)
  totals_agree(combination, weights, step.basis, state_count, after)

  gain = step.gains[step.pivot]
  next = Combination {
    scale: gain * combination.scale,
    per_cell: gain * combination.per_cell,
    factors: step.new_factors(combination.factors),
  }

  prove every state: State {
    if state < state_count {
      next.total(step.reduced, [state]) == next.scale * state_weight(weights, state)
    }
  } by {
    if state < state_count {
      reduced_total(step, before, after, combination.factors, state, size)
      prove next.total(step.reduced, [state]) == gain * combination.total(step.basis, [state])
    }
  }

  // This is the combination that `spans` asks for.
  prove next.makes(weights, step.reduced, state_count)
}

proof fn reduced_total(
  step: Elimination,
  before: [State],
  after: [State],
  factors: [Int],
  state: State,
  count: Int,
) {
  spec kept = if count > step.pivot { count - 1 } else { count }
  spec gained = partial_total(step.basis, factors, after, count)
    - partial_total(step.basis, factors, before, count)

  require step.is_valid(), step.reduced.size == step.basis.size - 1
  require every at, vector in step.basis { step.gains[at] == gain_of(vector, before, after) }
  require factors.size == step.basis.size, 0 <= count <= step.basis.size
  decreases count

  claim partial_total(step.reduced, step.new_factors(factors), [state], kept)
    == step.gains[step.pivot] * partial_total(step.basis, factors, [state], count)
      - gained * state_weight(step.basis[step.pivot], state)

  if count > 0 {
    at = count - 1
    reduced_total(step, before, after, factors, state, at)
    prove gained
      == partial_total(step.basis, factors, after, at)
        - partial_total(step.basis, factors, before, at)
        + factors[at] * step.gains[at]
    if at != step.pivot {
      prove step.source_of(kept - 1) == at
      prove step.divisors[kept - 1] * state_weight(step.reduced[kept - 1], state)
        == step.gains[step.pivot] * state_weight(step.basis[at], state)
          - step.gains[at] * state_weight(step.basis[step.pivot], state)
    }
  }
}

// What holds for each state holds for any list of cells.
proof fn totals_agree(
  combination: Combination,
  weights: [Integer],
  basis: [Weights],
  state_count: Int,
  cells: [State],
) {
  require combination.makes(weights, basis, state_count), every cell in cells { cell < state_count }
  decreases cells.size
  claim combination.total(basis, cells) == combination.scale * weight_of(weights, cells)

  if cells.last() is some(last) {
    rest = cells[..cells.size - 1]
    totals_agree(combination, weights, basis, state_count, rest)
    totals_add(basis, combination.factors, rest, [last], basis.size)
  }
}

proof fn totals_add(basis: [Weights], factors: [Int], left: [State], right: [State], count: Int) {
  require factors.size == basis.size, 0 <= count <= basis.size
  decreases count
  claim partial_total(basis, factors, left + right, count)
    == partial_total(basis, factors, left, count) + partial_total(basis, factors, right, count)

  if count > 0 { totals_add(basis, factors, left, right, count - 1) }
}

proof fn weight_is_linear(
  c: [Integer],
  z: Int,
  a: [Integer],
  x: Int,
  b: [Integer],
  y: Int,
  cells: [State],
) {
  require a.size == c.size, b.size == c.size
  require every state in 0..c.size {
    z * c[state].value() == x * a[state].value() - y * b[state].value()
  }

  claim z * weight_of(c, cells) == x * weight_of(a, cells) - y * weight_of(b, cells)

  if cells.size > 0 { weight_is_linear(c, z, a, x, b, y, cells[..cells.size - 1]) }
}

proof fn weight_is_bounded(weights: [Integer], largest: Int, cells: [State]) {
  require largest >= 0, every weight in weights { weight.value().abs() <= largest }
  claim weight_of(weights, cells).abs() <= largest * cells.size

  if cells.size > 0 { weight_is_bounded(weights, largest, cells[..cells.size - 1]) }
}
