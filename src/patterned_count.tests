import random
import ./block_automaton { BlockAutomaton }
import ./examples {
  alternating, conveyor, critters, dots, gas, momentum, moving_column, picture, refusal, scattered,
  square, top_difference, triple,
}
import ./random_inputs { random_grid }

fn totals(count: PatternedCount, take run: BlockAutomaton, times: [Int]) -> List<Int> {
  times.map(time => {
    run.go_to(time)
    count.total(run.grid, time).to_int() else panic("it's small")
  })
}

test "the gas keeps its momentum until it meets a wall" {
  expect totals(momentum(), BlockAutomaton.new(gas(), scattered()), [each(-1..5)]) == [3]
  expect totals(momentum(), BlockAutomaton.new(gas(), scattered(), :walls), [0, 1, 2]) == [3, 3, -3]
}

test "in Critters, live and dead cells trade numbers" {
  var run = BlockAutomaton.new(critters(), scattered())
  expect totals(alternating(), run, [each(-1..5)]) == [5]
  run.forward()
  expect run.grid == picture(".#.#/####/.#.#/###.")
}

test "a count can follow cells along a line" {
  var run = BlockAutomaton.new(conveyor(), picture("#..##."))
  expect totals(moving_column(), run, [-1, 0, 1]) == [2, 2, 2]
  run.go_to(-1)
  expect run.grid == picture("..##.#")
  run.go_to(1)
  expect run.grid == picture(".#..##")
}

test "a total is the sum of the cells' weights, on any grid at any time" (seed: u32, time: Int) {
  var rng = random.new(seed)
  states = States.numbered(rng.between(1, 4))
  shape = Shape { width: rng.between(1, 3), height: rng.between(1, 3) }
  (period, width, height) = (rng.between(1, 4), rng.between(1, 7), rng.between(1, 7))
  grid = random_grid(edit rng, states, width, height)

  var weights = List<Int>(), expected = 0
  for phase in 0..period {
    for row in 0..shape.height {
      for column in 0..shape.width {
        by_state = List.filled_by(states.count(), _ => rng.between(-99, 99))
        weights.extend(by_state)
        if phase != time.floor_mod(period) { continue }
        for y in row..height by shape.height {
          for x in column..width by shape.width { expected += by_state[grid.cells[y * width + x]] }
        }
      }
    }
  }

  count = PatternedCount.new(states, shape, period, weights)
  expect count.total(grid, time) == Integer.from_int(expected)
  expect count.weights == weights.map(weight => Integer.from_int(weight))
}

test "weights and totals may outgrow an Int" {
  huge = Integer.from_int(10).pow(30)
  count = PatternedCount.from_integers(dots(), Shape { width: 1, height: 1 }, 1, [huge.neg(), huge])
  expect count.total(scattered(), 0) == huge.mul_int(5 - 11)
}

test "each phase prints as one sum, or as a sum for each place" {
  expect "{alternating()}" == "phase 0: [#]\nphase 1: [.]"
  expect "{momentum()}" == "phase 0: [#], -[#] / [#], -[#]\nphase 1: -[#], [#] / -[#], [#]"
  expect "{top_difference()}" == "phase 0: [#], -[#] / 0, 0"

  weights = [0, 0, 0, 0, 0, 0, -2, -1, 1, 3, 0, 0]
  expect "{PatternedCount.new(dots(), triple, 2, weights)}"
    == "phase 0: 0\nphase 1: -2[.] - [#], [.] + 3[#], 0"
  column = Shape { width: 1, height: 3 }
  expect "{PatternedCount.new(dots(), column, 2, weights)}"
    == "phase 0: 0\nphase 1: -2[.] - [#] / [.] + 3[#] / 0"
}

test "the wrong number of weights is refused" {
  size = each(0, 15, 17)
  expect refusal(() => PatternedCount.new(dots(), square, 2, List.filled(size, 0)))
    == "the count needs 16 weights, but has {size}"
}

test "a count is refused if its period is below 1, or its size couldn't be reached" {
  expect PatternedCount.new(dots(), square, each(0, -1, Int.min_value()), []) fails :bad_period(_)
  vast = Shape { width: (1 << 31) - 1, height: (1 << 31) - 1 }
  expect PatternedCount.new(
    dots(),
    each(square, vast),
    each(1 << 61, Int.max_value()),
    [],
  ) fails :wrong_weight_count(_, 0)
}
