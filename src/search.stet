// Finds the patterned counts that a run conserves.
import ./block_rule { BlockRule }
import ./patterned_count { Pattern }
import ./samples { sample_entries }
import ./schedule { first_times }
import ./stepper { Stepper }
import ./trial { terms_in, trials_at }
import ./weights { Solutions, Term, Weights }

// Returns the weights of the counts that BlockAutomaton.patterned_counts describes.
pub fn find_counts(rule: BlockRule, stepper: Stepper, pattern: Pattern) -> List<Weights> {
  proved require stepper.follows(rule) and stepper.blocks_fit()

  var search = Search { pattern, found: [], left: solve(rule, stepper, pattern) }
  for count in rule.conserved_counts() {
    _ = search.report(
      List.filled_by(pattern.size(), term => count.weights[term % pattern.state_count])
    )
  }

  var uniform = copy search.left
  for term in 0..pattern.size() { uniform.restrict([term], [pattern.at_first_place(term)]) }

  while pick(uniform, pattern) is some(weights) {
    mark = search.report(weights)
    uniform.restrict([mark], [pattern.in_first_state(mark)])
  }

  while pick(search.left, pattern) is some(weights) { _ = search.report(weights) }

  search.found
}

// All the conserved counts in which the first state weighs 0 throughout phase 0.
fn solve(rule: BlockRule, stepper: Stepper, pattern: Pattern) -> Solutions {
  proved require stepper.follows(rule) and stepper.blocks_fit()

  var solutions = Solutions.new(pattern.size())
  for place in 0..pattern.place_count() { solutions.restrict([place * pattern.state_count], [0]) }

  samples = sample_entries(rule.permutation)
  for time in first_times(stepper, pattern.period) {
    for trial in trials_at(rule, stepper, samples, time) {
      solutions.restrict(
        terms_in(pattern, time, trial.area, trial.block),
        terms_in(pattern, time + 1, trial.area, trial.becomes),
      )
    }
  }

  solutions
}

// Each count that's found has a *mark*, which is a term that doesn't weigh the same as it would in
// the first state. In the solutions that are left, every mark does. So none of them that depends on
// the state is a combination of those found and of weights that ignore it.
type Search { pattern: Pattern, found: List<Weights>, left: Solutions }

// Adds a count, and returns its mark.
fn Search.report(edit self, take weights: Weights) -> Term {
  mark = find_mark(weights, @pattern) else panic("a count depends on the state")
  @left.restrict([mark], [@pattern.in_first_state(mark)])
  @found.push(weights)
  mark
}

// Returns a solution that depends on the state, if there is one.
fn pick(solutions: Solutions, pattern: Pattern) -> Weights? {
  solutions.basis.first_where(weights => find_mark(weights, pattern) is not none)
}

fn find_mark(weights: Weights, pattern: Pattern) -> Term? {
  for term, weight in weights {
    if weight != weights[pattern.in_first_state(term)] { return term }
  }

  none
}
