// A basis generates all weights at first, and loses only those that an equation rules out.
part of weights

proof fn units_generate(basis: [Weights], weights: Vector, weight_count: Int) {
  require basis.size == weight_count - 1
  require every at, unit in basis {
    every term in 0..weight_count { weight_at(unit, term) == Int(term == at + 1) }
  }

  claim generates(basis, weights, weight_count)

  first = weights.at(0)
  factors = range_list(0, basis.size).map(at => weights.at(at + 1) - first)
  combination = Combination { scale: 1, per_cell: first, factors }
  prove every term: Term {
    if term < weight_count { combination.total(basis, [term]) == weights.at(term) }
  } by {
    if term < weight_count { units_pick(basis, factors, term, basis.size) }
  }

  // This is the combination that `generates` asks for.
  prove combination.makes(weights, basis, weight_count)
}

proof fn units_pick(basis: [Weights], factors: [Int], term: Term, count: Int) {
  require factors.size == basis.size, 0 <= count <= basis.size
  require every at, unit in basis { weight_at(unit, term) == Int(term == at + 1) }
  decreases count
  claim partial_total(basis, factors, [term], count)
    == if 1 <= term <= count { factors[term - 1] } else { 0 }

  if count > 0 { units_pick(basis, factors, term, count - 1) }
}

// One step of elimination, which turns `basis` into `reduced` and drops the vector at `pivot`.
spec data Elimination {
  basis: List<Weights>,
  gains: List<Int>,
  pivot: Int,
  reduced: List<Weights>,
  divisors: List<Int>,
}

// Each reduced vector, times its divisor, is an old one with its gain canceled by the pivot.
spec fn Elimination.is_valid(self) -> Bool {
  @gains.size == @basis.size
    and 0 <= @pivot < @basis.size
    and @divisors.size == @reduced.size
    and @reduced.size < @basis.size
    and every kept, vector in @reduced {
      at = @source_of(kept)
      is_canceled(vector, @divisors[kept], @basis[at], @gains[at], @basis[@pivot], @gains[@pivot])
    }
}

spec fn Elimination.source_of(self, kept: Int) -> Int {
  if kept < @pivot { kept } else { kept + 1 }
}

spec fn Elimination.new_factors(self, factors: [Int]) -> [Int] {
  opaque

  claim result.size == @divisors.size
  claim every kept in 0..result.size {
    result[kept] == (factors.get(@source_of(kept)) else 0) * @divisors[kept]
  }

  range_list(0, @divisors.size)
    .map(kept => (factors.get(@source_of(kept)) else 0) * @divisors[kept])
}

proof fn elimination_keeps_echelon(step: Elimination) {
  spec gain = step.gains[step.pivot]

  require step.is_valid(), gain != 0, is_echelon(step.basis)
  require every at in step.pivot + 1..step.gains.size { step.gains[at] == 0 }
  require every divisor in step.divisors { divisor != 0 and (divisor < 0) == (gain < 0) }

  claim is_echelon(step.reduced)

  // Each vector that's kept has the leading term that it had.
  prove every kept in 0..step.reduced.size {
    every term: Term {
      if leads(step.basis, step.source_of(kept), term) { leads(step.reduced, kept, term) }
    }
  }
}

proof fn elimination_keeps_solution(
  step: Elimination,
  before: [Term],
  after: [Term],
  weights: Vector,
  weight_count: Int,
) {
  require step.is_valid(), step.reduced.size == step.basis.size - 1, step.gains[step.pivot] != 0
  require every at, vector in step.basis { step.gains[at] == gain_of(vector, before, after) }
  require before.size == after.size,
    every term in before { term < weight_count },
    every term in after { term < weight_count }
  require generates(step.basis, weights, weight_count), weights.sum(before) == weights.sum(after)
  claim generates(step.reduced, weights, weight_count)

  prove every combination: Combination {
    if combination.makes(weights, step.basis, weight_count) {
      generates(step.reduced, weights, weight_count)
    }
  } by {
    if combination.makes(weights, step.basis, weight_count) {
      combination_survives(step, before, after, weights, weight_count, combination)
    }
  }
}

proof fn combination_survives(
  step: Elimination,
  before: [Term],
  after: [Term],
  weights: Vector,
  weight_count: Int,
  combination: Combination,
) {
  require step.is_valid(), step.reduced.size == step.basis.size - 1, step.gains[step.pivot] != 0
  require every at, vector in step.basis { step.gains[at] == gain_of(vector, before, after) }
  require before.size == after.size,
    every term in before { term < weight_count },
    every term in after { term < weight_count }
  require combination.makes(weights, step.basis, weight_count),
    weights.sum(before) == weights.sum(after)
  claim generates(step.reduced, weights, weight_count)

  // The weights gain nothing, so the pivot's share of the combination cancels out.
  size = step.basis.size
  totals_agree(combination, weights, step.basis, weight_count, before)
  totals_agree(combination, weights, step.basis, weight_count, after)

  gain = step.gains[step.pivot]
  next = Combination {
    scale: gain * combination.scale,
    per_cell: gain * combination.per_cell,
    factors: step.new_factors(combination.factors),
  }

  prove every term: Term {
    if term < weight_count {
      next.total(step.reduced, [term]) == next.scale * weights.at(term)
    }
  } by {
    if term < weight_count {
      reduced_total(step, before, after, combination.factors, term, size)
    }
  }

  // This is the combination that `generates` asks for.
  prove next.makes(weights, step.reduced, weight_count)
}

proof fn reduced_total(
  step: Elimination,
  before: [Term],
  after: [Term],
  factors: [Int],
  term: Term,
  count: Int,
) {
  spec kept = if count > step.pivot { count - 1 } else { count }
  spec gained = partial_total(step.basis, factors, after, count)
    - partial_total(step.basis, factors, before, count)

  require step.is_valid(), step.reduced.size == step.basis.size - 1
  require every at, vector in step.basis { step.gains[at] == gain_of(vector, before, after) }
  require factors.size == step.basis.size, 0 <= count <= step.basis.size
  decreases count

  claim partial_total(step.reduced, step.new_factors(factors), [term], kept)
    == step.gains[step.pivot] * partial_total(step.basis, factors, [term], count)
      - gained * weight_at(step.basis[step.pivot], term)

  if count > 0 {
    at = count - 1
    reduced_total(step, before, after, factors, term, at)
    prove gained
      == partial_total(step.basis, factors, after, at)
        - partial_total(step.basis, factors, before, at)
        + factors[at] * step.gains[at]
    if at != step.pivot {
      prove step.source_of(kept - 1) == at
      prove step.divisors[kept - 1] * weight_at(step.reduced[kept - 1], term)
        == step.gains[step.pivot] * weight_at(step.basis[at], term)
          - step.gains[at] * weight_at(step.basis[step.pivot], term)
    }
  }
}

// What balances under every vector of the basis balances under any combination of them.
pub proof fn included_balances(
  solutions: Solutions,
  weights: Vector,
  before: [Term],
  after: [Term],
) {
  require solutions.includes(weights), solutions.balance(before, after), before.size == after.size
  require every term in before { term < solutions.weight_count }
  require every term in after { term < solutions.weight_count }
  claim weights.sum(before) == weights.sum(after)

  basis = solutions.basis
  prove every combination: Combination {
    if combination.makes(weights, basis, solutions.weight_count) {
      weights.sum(before) == weights.sum(after)
    }
  } by {
    totals_agree(combination, weights, basis, solutions.weight_count, before)
    totals_agree(combination, weights, basis, solutions.weight_count, after)
    totals_balance(basis, combination.factors, before, after, basis.size)
  }
}

proof fn totals_balance(
  basis: [Weights],
  factors: [Int],
  before: [Term],
  after: [Term],
  count: Int,
) {
  require every weights in basis { sum_of(weights, before) == sum_of(weights, after) }
  require 0 <= count <= basis.size
  decreases count
  claim partial_total(basis, factors, before, count) == partial_total(basis, factors, after, count)

  if count > 0 { totals_balance(basis, factors, before, after, count - 1) }
}

// What holds for each term holds for any list of them.
proof fn totals_agree(
  combination: Combination,
  weights: Vector,
  basis: [Weights],
  weight_count: Int,
  terms: [Term],
) {
  require combination.makes(weights, basis, weight_count),
    every term in terms { term < weight_count }
  decreases terms.size
  claim combination.total(basis, terms) == combination.scale * weights.sum(terms)

  if terms.last() is some(last) {
    rest = terms[..terms.size - 1]
    totals_agree(combination, weights, basis, weight_count, rest)
    totals_add(basis, combination.factors, rest, [last], basis.size)
  }
}

proof fn totals_add(basis: [Weights], factors: [Int], left: [Term], right: [Term], count: Int) {
  require factors.size == basis.size, 0 <= count <= basis.size
  decreases count
  claim partial_total(basis, factors, left + right, count)
    == partial_total(basis, factors, left, count) + partial_total(basis, factors, right, count)

  if count > 0 { totals_add(basis, factors, left, right, count - 1) }
}

proof fn weight_is_linear(
  c: [Integer],
  z: Int,
  a: [Integer],
  x: Int,
  b: [Integer],
  y: Int,
  terms: [Term],
) {
  require a.size == c.size, b.size == c.size
  require every term in 0..c.size {
    z * c[term].value() == x * a[term].value() - y * b[term].value()
  }

  claim z * sum_of(c, terms) == x * sum_of(a, terms) - y * sum_of(b, terms)

  if terms.size > 0 { weight_is_linear(c, z, a, x, b, y, terms[..terms.size - 1]) }
}

proof fn weight_is_bounded(weights: [Integer], largest: Int, terms: [Term]) {
  require largest >= 0, every weight in weights { weight.value().abs() <= largest }
  claim sum_of(weights, terms).abs() <= largest * terms.size

  if terms.size > 0 { weight_is_bounded(weights, largest, terms[..terms.size - 1]) }
}

pub proof fn first_weight_is_alone(basis: [Weights], at: Int, other: Int, term: Term) {
  require is_echelon(basis), 0 <= at < other < basis.size
  claim weight_at(basis[at], 0) == 0 and weight_at(basis[other], 0) == 0
  claim if weight_at(basis[at], term) != 0
      and every earlier in 0..term { weight_at(basis[at], earlier) == 0 } {
    weight_at(basis[other], term) == 0
  }
}
