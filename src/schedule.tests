import random
import ./examples { conveyor, gas, picture, scattered }
import ./grid { Offset }

test "the period and the diagonal shifts combine" {
  stepper = Stepper.new(gas(), scattered(), :wrap, :diagonal, [])
  expect first_times(stepper, each(1, 2)) == [0, 1]
  expect first_times(stepper, 3) == [0, 1, 2, 3, 4, 5]
}

test "the times are those that a walk through every step finds" (seed: u32) {
  var rng = random.new(seed)
  offsets =
    List.filled_by(rng.between(1, 12), _ => Offset { x: rng.between(-4, 4), y: rng.between(-4, 4) })
  period = rng.between(1, 12)
  var seen = Set<(Int, Int)>(), expected = List<Int>()
  for time in 0..period * offsets.size {
    if seen.add((time % period, offsets[time % offsets.size].x.floor_mod(3))) {
      expected.push(time)
    }
  }

  expect first_times(Stepper.new(conveyor(), picture("..."), :wrap, :cycle(offsets), []), period)
    == expected
}

test "a long period and a long cycle aren't walked through together" {
  var offsets = List.filled(10_001, Offset { x: 0, y: 0 })
  offsets[10_000] = Offset { x: 1, y: 1 }
  times = first_times(Stepper.new(gas(), scattered(), :wrap, :cycle(offsets), []), 10_000)
  expect times.size == 20_000 and times.last() == 10_000 * 10_001 - 1
}
