// What it means for a run to conserve a patterned count. Only claims use these definitions.
import ./area { Area, has_area }
import ./block_rule { BlockRule }
import ./grid { Side }
import ./patterned_count { Pattern }
import ./states { State }
import ./stepper { Stepper, is_time }
import ./weights { Vector, Weights, vector_of }

// A patterned count as a proof has it.
pub spec data Weighting { pattern: Pattern, weights: Vector }

pub spec fn Weighting.of_cell(self, time: Int, x: Int, y: Int, state: Int) -> Int {
  @weights.at(@pattern.term_of(time, x, y, state))
}

// What these cells weigh in rows of `width`, with the first at (left, top).
pub spec fn Weighting.of_cells(
  self,
  time: Int,
  left: Int,
  top: Int,
  width: Side,
  cells: [State],
) -> Int {
  opaque
  range_list(0, cells.size)
    .sum(slot => @of_cell(time, left + slot % width, top + slot / width, cells[slot]))
}

pub spec fn Weighting.of_block(self, time: Int, area: Area, cells: [State]) -> Int {
  @of_cells(time, area.across.start, area.down.start, area.across.length, cells)
}

pub spec fn Weighting.of_grid(self, time: Int, width: Side, cells: [State]) -> Int {
  @of_cells(time, 0, 0, width, cells)
}

// At every time, every block keeps its weight, whatever it holds.
pub spec fn is_conserved(rule: BlockRule, stepper: Stepper, weighting: Weighting) -> Bool {
  every time: Int { is_conserved_at(rule, stepper, weighting, time) }
}

pub spec fn is_conserved_at(
  rule: BlockRule,
  stepper: Stepper,
  weighting: Weighting,
  time: Int,
) -> Bool {
  opaque

  require is_time(time)

  every area: Area {
    if has_area(stepper, time, area) { is_conserved_in(rule, weighting, time, area) }
  }
}

pub spec fn is_conserved_in(rule: BlockRule, weighting: Weighting, time: Int, area: Area) -> Bool {
  opaque
  every block: [State] {
    if can_hold(rule, area, block) {
      weighting.of_block(time, area, block)
        == weighting.of_block(time + 1, area, outcome(rule, area, block))
    }
  }
}

pub spec fn can_hold(rule: BlockRule, area: Area, block: [State]) -> Bool {
  block.size == area.size() and every cell in block { cell < rule.states.count() }
}

pub spec fn outcome(rule: BlockRule, area: Area, block: [State]) -> [State] {
  if area.sits_out(rule.shape) { block } else { rule.becomes(block) }
}

// How much more a term weighs than it would in state 0. Two counts differ by weights that ignore
// the state just when all their terms have the same excess.
pub spec fn excess(weights: Vector, term: Int, pattern: Pattern) -> Int {
  weights.at(term) - weights.at(term - term % pattern.state_count)
}

// The weights are a sum of multiples, maybe fractional, of these counts and of weights that ignore
// the state.
pub spec fn is_patterned_combination(counts: [Weights], weights: Vector, pattern: Pattern) -> Bool {
  any blend: Blend { blend.makes(weights, counts, pattern) }
}

// The multiple of each count is `factor / scale`.
pub spec data Blend { scale: Int, factors: List<Int> }

pub spec fn Blend.makes(self, weights: Vector, counts: [Weights], pattern: Pattern) -> Bool {
  @scale != 0 and every term in 0..pattern.weight_count() {
    @scale * excess(weights, term, pattern) == blended_excess(counts, @factors, term, pattern)
  }
}

pub spec fn blended_excess(counts: [Weights], factors: [Int], term: Int, pattern: Pattern) -> Int {
  if counts.size == 0 or factors.size == 0 { return 0 }
  factors[0] * excess(vector_of(counts[0]), term, pattern)
    + blended_excess(counts[1..], factors[1..], term, pattern)
}

// Each count has an excess at its mark, where those after it have none. So none is a combination of
// the others and of weights that ignore the state.
pub spec fn are_independent_patterned(counts: [Weights], pattern: Pattern) -> Bool {
  every at, count in counts {
    mark = mark_of(count, pattern)
    mark < count.size and every later in at + 1..counts.size {
      excess(vector_of(counts[later]), mark, pattern) == 0
    }
  }
}

pub spec fn is_unmarked(counts: [Weights], weights: Vector, pattern: Pattern) -> Bool {
  every count in counts { excess(weights, mark_of(count, pattern), pattern) == 0 }
}

// The first term that has an excess, or the weight count if none has.
pub spec fn mark_of(count: Weights, pattern: Pattern) -> Int {
  opaque

  claim 0 <= result <= count.size
  claim result == count.size or excess(vector_of(count), result, pattern) != 0
  claim every term in 0..result { excess(vector_of(count), term, pattern) == 0 }

  range_list(0, count.size).find_where(term => excess(vector_of(count), term, pattern) != 0)
    else count.size
}
