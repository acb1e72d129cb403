// Following each new kind of step for one more cycle reaches every kind.
part of schedule

proof fn time_is_covered(stepper: Stepper, period: Period, times: [Int], cycle: Int, time: Int) {
  require cycle == cycle_length(stepper)
  require every early in 0..cycle { is_covered(stepper, period, times, early) }
  require every first in times {
    first >= 0 and is_covered(stepper, period, times, first + cycle)
  }

  decreases (Int(time < 0), time.abs())
  claim is_covered(stepper, period, times, time)

  if time < 0 {
    // Both the phase and the boundaries repeat after `period * cycle` steps.
    time_is_covered(stepper, period, times, cycle, time + period * cycle)
    boundaries_repeat(stepper, period, time, period)
    multiple_is_ignored(time, cycle, period)
  } else if time >= cycle {
    earlier = time - cycle
    time_is_covered(stepper, period, times, cycle, earlier)
    kind = kind_of(stepper, period, earlier)
    if times.first_where(first => kind_of(stepper, period, first) == kind and first <= earlier)
        is some(first) {
      boundaries_repeat(stepper, period, earlier, 1)
      boundaries_repeat(stepper, period, first, 1)
      remainders_stay_equal(first, earlier, cycle, period)
    }
  }
}

proof fn boundaries_repeat(stepper: Stepper, period: Period, time: Int, cycles: Int) {
  spec kind = kind_of(stepper, period, time)
  spec later = kind_of(stepper, period, time + cycles * cycle_length(stepper))

  claim later.column == kind.column and later.row == kind.row

  multiple_is_ignored(time, cycles, cycle_length(stepper))
  multiple_is_ignored(time, cycles * stepper.shape.height, stepper.shape.width)
  multiple_is_ignored(time, cycles * stepper.shape.width, stepper.shape.height)
}
