// Which steps of a run a patterned count can tell apart.
import ./patterned_count { Period }
import ./stepper { Stepper }

// A step's phase, and the place of its blocks' top left corners.
data StepKind { phase: Int, column: Int, row: Int }

// Returns the earliest time, from 0 up, of each kind of step, in order.
pub fn first_times(stepper: Stepper, period: Period) -> List<Int> {
  cycle = cycle_length(stepper)
  var times = List<Int>(), seen = Set<StepKind>()
  for time in 0..cycle {
    if seen.add(kind_at(stepper, period, time)) { times.push(time) }
  }

  // If a step repeats an earlier one, so does the step a cycle later. So only the new ones are
  // followed, and the work doesn't grow with the period times the cycle.
  var followed = 0
  while followed < times.size {
    time = times[followed] + cycle
    if seen.add(kind_at(stepper, period, time)) { times.push(time) }
    followed += 1
  }

  times
}

// A number of steps after which the boundaries are back where they were.
fn cycle_length(stepper: Stepper) -> Int {
  match stepper.shifts {
    :diagonal => stepper.shape.width * stepper.shape.height
    :cycle(offsets) => offsets.size
  }
}

fn kind_at(stepper: Stepper, period: Period, time: Int) -> StepKind {
  corner = stepper.corner(time)
  StepKind {
    phase: time.floor_mod(period),
    column: corner.x.floor_mod(stepper.shape.width),
    row: corner.y.floor_mod(stepper.shape.height),
  }
}
