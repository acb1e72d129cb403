// Checks a patterned count against a run.
import big { Integer }
import ./area { Area, has_area }
import ./block_rule { BlockRule }
import ./conserving { Weighting, can_hold, is_conserved, is_conserved_at, is_conserved_in, outcome }
import ./patterned_count { PatternedCount }
import ./samples { sample_entries }
import ./schedule { first_times }
import ./stepper { Stepper }
import ./trial { covered_step_conserves, terms_in, trials_at }
import ./weights { weigh }

// A block that would change a count in the step after `time`. Its top left cell in the grid is at
// (x, y). `block` and `becomes` are written as in an Entry, but without any cells beyond a wall.
pub data Breach {
  time: Int,
  x: Size,
  y: Size,
  block: Text,
  becomes: Text,
  weight_before: Integer,
  weight_after: Integer,
}

pub Breach is Shown {
  fn text(self) -> Text {
    change = if @becomes == @block { "stays as it is" } else { "becomes {@becomes}" }
    weights = "{@weight_before} before and {@weight_after} after"
    "at time {@time}, {@block} at ({@x}, {@y}) {change}, and weighs {weights}"
  }
}

// Does the work of BlockAutomaton.find_breach.
pub fn first_breach(rule: BlockRule, stepper: Stepper, count: PatternedCount) -> Breach? {
  spec weighting = count.weighting()

  proved require stepper.follows(rule) and stepper.blocks_fit() and weighting.pattern.is_for(rule)
  claim (result is none) == is_conserved(rule, stepper, weighting)
  claim if result is some(breach) {
    breach.is_real(rule, stepper, weighting) and breach.is_earliest(rule, stepper, weighting)
  }

  pattern = count.pattern()
  samples = sample_entries(rule.permutation)
  times = first_times(stepper, count.period)
  for time in times {
    prove every earlier in 0..time { is_conserved_at(rule, stepper, weighting, earlier) } by {
      covered_step_conserves(rule, stepper, weighting, times, earlier)
    }

    trials = trials_at(rule, stepper, samples, time)
    for at, trial in trials {
      invariant every done in 0..at { trials[done].is_passed(weighting, time) }

      area = trial.area
      weight_before = weigh(count.weights, terms_in(pattern, time, area, trial.block))
      weight_after = weigh(count.weights, terms_in(pattern, time + 1, area, trial.becomes))
      proof weight_before.equals_by_value(weight_after)
      if weight_before == weight_after { continue }
      breach = Breach {
        time,
        x: area.across.start,
        y: area.down.start,
        block: rule.states.draw(trial.block, area.across.length, "/"),
        becomes: rule.states.draw(trial.becomes, area.across.length, "/"),
        weight_before,
        weight_after,
      }

      prove has_area(stepper, time, area) and breach.describes(rule, weighting, area)
      prove not is_conserved_in(rule, weighting, time, area)
      prove not is_conserved_at(rule, stepper, weighting, time)
      return breach
    }
  }

  prove every time: Int { is_conserved_at(rule, stepper, weighting, time) } by {
    covered_step_conserves(rule, stepper, weighting, times, time)
  }

  none
}

// The step at that time has a block there, and it does what the breach says.
internal spec fn Breach.is_real(
  self,
  rule: BlockRule,
  stepper: Stepper,
  weighting: Weighting,
) -> Bool {
  any area: Area {
    has_area(stepper, @time, area) and @describes(rule, weighting, area)
  }
}

spec fn Breach.describes(self, rule: BlockRule, weighting: Weighting, area: Area) -> Bool {
  (block, becomes) = (rule.states.cells_in(@block), rule.states.cells_in(@becomes))
  area.across.start == @x
    and area.down.start == @y
    and can_hold(rule, area, block)
    and becomes == outcome(rule, area, block)
    and @weight_before.value() == weighting.of_block(@time, area, block)
    and @weight_after.value() == weighting.of_block(@time + 1, area, becomes)
    and @weight_before.value() != @weight_after.value()
}

internal spec fn Breach.is_earliest(
  self,
  rule: BlockRule,
  stepper: Stepper,
  weighting: Weighting,
) -> Bool {
  @time >= 0 and every time in 0..@time { is_conserved_at(rule, stepper, weighting, time) }
}
