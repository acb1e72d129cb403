// Finds the patterned counts that a run conserves.
import ./area { Area, has_area }
import ./block_rule { BlockRule }
import ./conserving {
  Blend, Weighting, are_independent_patterned, can_hold, excess, is_conserved, is_conserved_at,
  is_patterned_combination, is_unmarked, mark_of, outcome,
}
import ./counts { preserves }
import ./numbering { number_is_undone }
import ./patterned_count { Pattern }
import ./samples { sample_entries }
import ./schedule { first_times }
import ./states { State }
import ./stepper { Stepper, is_time }
import ./tiling { splits }
import ./trial {
  Trial, are_passed, block_weighs_its_slots, covered_step_conserves, slot_weight, terms_in,
  trials_at,
}
import ./weights {
  Solutions, Term, Vector, Weights, first_weight_is_alone, included_balances, is_echelon, vector_of,
  weight_at, weight_of,
}

part proofs/search

// Returns the weights of the counts that BlockAutomaton.patterned_counts describes.
pub fn find_counts(rule: BlockRule, stepper: Stepper, pattern: Pattern) -> List<Weights> {
  proved require stepper.follows(rule) and stepper.blocks_fit() and pattern.is_for(rule)
  claim every weights in result {
    weights.size == pattern.small_weight_count()
      and is_conserved(rule, stepper, Weighting { pattern, weights: vector_of(weights) })
  }

  claim are_independent_patterned(result, pattern)
  claim every weights: Vector {
    if is_conserved(rule, stepper, Weighting { pattern, weights }) {
      is_patterned_combination(result, weights, pattern)
    }
  }

  spec goal = Goal { rule, stepper, pattern }
  var search = Search { pattern, found: [], left: solve(rule, stepper, pattern) }
  plain = rule.conserved_counts().map(count => count.weights)
  for at, by_state in plain {
    invariant search.is_valid(goal) and search.found.size == at

    weights = spread(by_state, pattern)
    proof plain_count_is_conserved(goal, weights, by_state)
    proof plain_count_is_unmarked(plain, search.found, weights, pattern)
    _ = search.report(weights)
  }

  // Next come the counts that are the same at every place.
  var uniform = copy search.left
  for term in 0..pattern.small_weight_count() {
    uniform.restrict([term], [pattern.at_first_place(term)])
  }

  while pick(uniform, pattern) is some(weights) {
    invariant search.is_valid(goal) and search.can_draw_from(uniform, goal)

    mark = search.report(weights)
    uniform.restrict([mark], [pattern.in_first_state(mark)])
  }

  while pick(search.left, pattern) is some(weights) {
    invariant search.is_valid(goal)

    _ = search.report(weights)
  }

  prove every weights: Vector {
    if goal.conserves(weights) { is_patterned_combination(search.found, weights, pattern) }
  } by {
    rest_are_enough(goal, search, weights, 0)
  }

  search.found
}

// All the conserved counts in which the first state weighs 0 throughout phase 0.
fn solve(rule: BlockRule, stepper: Stepper, pattern: Pattern) -> Solutions {
  spec goal = Goal { rule, stepper, pattern }

  proved require stepper.follows(rule) and stepper.blocks_fit() and pattern.is_for(rule)
  claim result.weight_count == pattern.weight_count()
  claim every weights: Vector {
    if result.allows(weights) { goal.conserves(weights) }
  }

  claim every weights: Vector {
    if goal.wants(weights) { result.includes(weights) }
  }

  var solutions = Solutions.new(pattern.small_weight_count())
  for place in 0..pattern.place_count() { solutions.restrict([place * pattern.state_count], [0]) }

  samples = sample_entries(rule.permutation)
  times = first_times(stepper, pattern.period)
  for step, time in times {
    invariant every weights: Vector {
      if solutions.allows(weights) {
        every done in 0..step {
          is_conserved_at(rule, stepper, Weighting { pattern, weights }, times[done])
        }
      }
    }

    trials = trials_at(rule, stepper, samples, time)
    prove every weights: Vector {
      if goal.conserves(weights) { are_passed(trials, Weighting { pattern, weights }, time) }
    } by {
      conserved_count_passes(goal, weights, trials, time)
    }

    restrict_to_passing(edit solutions, pattern, trials, time)
  }

  prove every weights: Vector {
    every time: Int {
      if solutions.allows(weights) {
        is_conserved_at(rule, stepper, Weighting { pattern, weights }, time)
      }
    }
  } by {
    covered_step_conserves(rule, stepper, Weighting { pattern, weights }, times, time)
  }

  solutions
}

fn restrict_to_passing(edit solutions: Solutions, pattern: Pattern, trials: [Trial], time: Int) {
  proved require every trial in trials { trial.becomes.size == trial.block.size }
  claim solutions.weight_count == old solutions.weight_count
  claim every weights: Vector {
    narrows(
      old solutions,
      solutions,
      weights,
      are_passed(trials, Weighting { pattern, weights }, time),
    )
  }

  for trial in trials {
    solutions.restrict(
      terms_in(pattern, time, trial.area, trial.block),
      terms_in(pattern, time + 1, trial.area, trial.becomes),
    )
  }
}

// Repeats a plain count's weights for every phase and place.
fn spread(by_state: Weights, pattern: Pattern) -> Weights {
  claim is_spread(result, by_state, pattern)

  List.filled_by(pattern.small_weight_count(), term => by_state[term % pattern.state_count])
}

// Each count that's found has a *mark*, which is a term that doesn't weigh the same as it would in
// the first state. In the solutions that are left, every mark does. So none of them that depends on
// the state is a combination of those found and of weights that ignore it.
type Search { pattern: Pattern, found: List<Weights>, left: Solutions }

// Adds a count, and returns its mark.
fn Search.report(edit self, take weights: Weights) -> Term {
  claim @found == old @found + [weights] and @pattern == old @pattern
  claim every other: Vector {
    is_unmarked(@found, other, @pattern)
      == (is_unmarked(old @found, other, @pattern) and excess(other, result, @pattern) == 0)
  }

  claim every goal: Goal {
    if (old self).is_valid(goal)
        and weights.size == @pattern.weight_count()
        and (old self).can_report(vector_of(weights), goal) {
      @is_valid(goal)
    }
  }

  mark = find_mark(weights, @pattern) else panic("a count depends on the state")
  @left.restrict([mark], [@pattern.in_first_state(mark)])
  @found.push(weights)
  mark
}

// Returns a solution that depends on the state, if there is one.
fn pick(solutions: Solutions, pattern: Pattern) -> Weights? {
  claim if result is some(weights) {
    weights.size == solutions.weight_count and solutions.allows(vector_of(weights))
  } else {
    every weights in solutions.basis { ignores_state(weights, pattern) }
  }

  solutions.basis.first_where(weights => find_mark(weights, pattern) is not none)
}

fn find_mark(weights: Weights, pattern: Pattern) -> Term? {
  claim if result is some(mark) {
    mark == mark_of(weights, pattern) and mark < weights.size
  } else {
    ignores_state(weights, pattern)
  }

  for term, weight in weights {
    proof weight.equals_by_value(weights[pattern.in_first_state(term)])
    if weight != weights[pattern.in_first_state(term)] { return term }
  }

  none
}
