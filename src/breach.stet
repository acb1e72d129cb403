// Checks a patterned count against a run.
import big { Integer }
import ./block_rule { BlockRule }
import ./patterned_count { PatternedCount }
import ./samples { sample_entries }
import ./schedule { first_times }
import ./stepper { Stepper }
import ./trial { terms_in, trials_at }
import ./weights { weigh }

// A block that would change a count in the step after `time`. Its top left cell in the grid is at
// (x, y). `block` and `becomes` are written as in an Entry, but without any cells beyond a wall.
pub data Breach {
  time: Int,
  x: Size,
  y: Size,
  block: Text,
  becomes: Text,
  weight_before: Integer,
  weight_after: Integer,
}

pub Breach is Shown {
  fn text(self) -> Text {
    change = if @becomes == @block { "stays as it is" } else { "becomes {@becomes}" }
    weights = "{@weight_before} before and {@weight_after} after"
    "at time {@time}, {@block} at ({@x}, {@y}) {change}, and weighs {weights}"
  }
}

// Does the work of BlockAutomaton.find_breach.
pub fn first_breach(rule: BlockRule, stepper: Stepper, count: PatternedCount) -> Breach? {
  proved require stepper.follows(rule) and stepper.blocks_fit()

  pattern = count.pattern()
  samples = sample_entries(rule.permutation)
  for time in first_times(stepper, count.period) {
    for trial in trials_at(rule, stepper, samples, time) {
      area = trial.area
      weight_before = weigh(count.weights, terms_in(pattern, time, area, trial.block))
      weight_after = weigh(count.weights, terms_in(pattern, time + 1, area, trial.becomes))
      if weight_before == weight_after { continue }
      return Breach {
        time,
        x: area.across.start,
        y: area.down.start,
        block: rule.states.draw(trial.block, area.across.length, "/"),
        becomes: rule.states.draw(trial.becomes, area.across.length, "/"),
        weight_before,
        weight_after,
      }
    }
  }

  none
}
