// Which steps of a run a patterned count can tell apart.
import ./patterned_count { Period }
import ./proofs/remainders { multiple_is_ignored, remainders_stay_equal }
import ./stepper { Stepper }

part proofs/schedule

// A step's phase, and the place of its blocks' top left corners.
pub data StepKind { phase: Int, column: Int, row: Int }

// Returns the earliest time, from 0 up, of each kind of step, in order.
pub fn first_times(stepper: Stepper, period: Period) -> List<Int> {
  claim is_rising(result)
  claim every time: Int { is_covered(stepper, period, result, time) }

  cycle = cycle_length(stepper)
  var times = List<Int>(), seen = Set<StepKind>()
  for time in 0..cycle {
    invariant is_rising(times) and every first in times { first < time }
    invariant every kind in seen {
      any first in times { kind_of(stepper, period, first) == kind }
    }

    invariant every done in 0..time { is_covered(stepper, period, times, done) }

    if seen.add(kind_at(stepper, period, time)) { times.push(time) }
  }

  // If a step repeats an earlier one, so does the step a cycle later. So only the new ones are
  // followed, and the work doesn't grow with the period times the cycle.
  var followed = 0
  while followed < times.size {
    invariant 0 <= followed <= times.size and is_rising(times)
    invariant every first in times {
      if followed == 0 { first < cycle } else { first <= times[followed - 1] + cycle }
    }

    invariant every kind in seen {
      any first in times { kind_of(stepper, period, first) == kind }
    }

    invariant every done in 0..followed { is_covered(stepper, period, times, times[done] + cycle) }

    time = times[followed] + cycle
    if seen.add(kind_at(stepper, period, time)) { times.push(time) }
    followed += 1
  }

  prove every time: Int { is_covered(stepper, period, times, time) } by {
    time_is_covered(stepper, period, times, cycle, time)
  }

  times
}

// A number of steps after which the boundaries are back where they were.
fn cycle_length(stepper: Stepper) -> Int {
  claim result >= 1

  match stepper.shifts {
    :diagonal => stepper.shape.width * stepper.shape.height
    :cycle(offsets) => offsets.size
  }
}

fn kind_at(stepper: Stepper, period: Period, time: Int) -> StepKind {
  claim result == kind_of(stepper, period, time)

  corner = stepper.corner(time)
  StepKind {
    phase: time.floor_mod(period),
    column: corner.x.floor_mod(stepper.shape.width),
    row: corner.y.floor_mod(stepper.shape.height),
  }
}

// The same for a time of any size.
pub spec fn kind_of(stepper: Stepper, period: Period, time: Int) -> StepKind {
  opaque
  (x, y) = if stepper.shifts is :cycle(offsets) {
    (offsets[time.floor_mod(offsets.size)].x, offsets[time.floor_mod(offsets.size)].y)
  } else {
    (time, time)
  }

  StepKind {
    phase: time.floor_mod(period),
    column: x.floor_mod(stepper.shape.width),
    row: y.floor_mod(stepper.shape.height),
  }
}

// One of the times has the same kind of step as this one, and is no later unless this is before 0.
pub spec fn is_covered(stepper: Stepper, period: Period, times: [Int], time: Int) -> Bool {
  any first in times {
    kind_of(stepper, period, first) == kind_of(stepper, period, time)
      and (first <= time or time < 0)
  }
}

pub spec fn is_rising(times: [Int]) -> Bool {
  every j in 0..times.size {
    times[j] >= 0 and every i in 0..j { times[i] < times[j] }
  }
}
