import random { Rng }
import ./block_automaton { BlockAutomaton }
import ./examples {
  alternating, billiards, conveyor, critters, cycle_of, dots, gas, momentum, moving_column, picture,
  scattered, small_weights, spots, square, top_difference, tron,
}
import ./grid { Grid }
import ./plain_blocks { plain_blocks, repeat_time }
import ./random_inputs { random_run }
import ./shape { Shape }
import ./states { States }

fn verdict(run: BlockAutomaton, count: PatternedCount) -> Text {
  breach = run.find_breach(count) else return "conserved"
  "{breach}"
}

test "a count that's conserved is confirmed" {
  expect verdict(BlockAutomaton.new(gas(), scattered()), momentum()) == "conserved"
  expect verdict(BlockAutomaton.new(critters(), scattered()), alternating()) == "conserved"
  expect verdict(BlockAutomaton.new(conveyor(), picture("#..##.")), moving_column()) == "conserved"
  walled = BlockAutomaton.new(tron(), Grid.blank(dots(), 5, 5), :walls)
  expect verdict(walled, top_difference()) == "conserved"
}

test "a block that sits out at a wall breaks momentum" {
  expect verdict(BlockAutomaton.new(gas(), scattered(), :walls), momentum())
    == "at time 1, # at (0, 0) stays as it is, and weighs -1 before and 1 after"
}

test "billiard balls break momentum at time 0, whatever time it is" {
  var run = BlockAutomaton.new(billiards(), scattered())
  run.go_to(each(0, 7, -3))
  expect verdict(run, momentum())
    == "at time 0, .#/.# at (0, 0) stays as it is, and weighs -2 before and 2 after"
}

test "the plain model has the blocks that are known to break momentum" {
  weights = small_weights(momentum().weights)
  at_walls = plain_breaches(BlockAutomaton.new(gas(), scattered(), :walls), 2, weights)
  expect at_walls
    .map(breach => "{breach}")
    .has("at time 1, # at (0, 0) stays as it is, and weighs -1 before and 1 after")
  of_balls = plain_breaches(BlockAutomaton.new(billiards(), scattered()), 2, weights)
  expect of_balls
    .map(breach => "{breach}")
    .has("at time 0, #./#. at (0, 0) stays as it is, and weighs 2 before and -2 after")
}

test "a breach says what its block becomes" {
  expect verdict(BlockAutomaton.new(gas(), scattered()), top_difference())
    == "at time 0, ../.# at (0, 0) becomes #./.., and weighs 0 before and 1 after"
}

test "walls break Critters' count only when a block sits out" {
  aligned = BlockAutomaton.new(critters(), scattered(), :walls, cycle_of([0]))
  expect aligned.find_breach(alternating()) is none
  shifts = each(cycle_of([0, 0, 1]), cycle_of([Int.min_value(), -2, Int.max_value()]))
  shifted = BlockAutomaton.new(critters(), scattered(), :walls, shifts)
  expect shifted.find_breach(alternating())?.time == 2
}

test "a block that sits out at an obstacle breaks momentum" {
  expect verdict(BlockAutomaton.new(gas(), scattered(), obstacles: spots([(3, 2)])), momentum())
    == "at time 0, ../.# at (2, 2) stays as it is, and weighs -1 before and 1 after"
}

test "a block that's shown to follow the table has no obstacle" {
  run = BlockAutomaton.new(gas(), scattered(), obstacles: spots([(0, 0), (3, 1), (1, 2)]))
  expect verdict(run, top_difference())
    == "at time 0, ../.# at (2, 2) becomes #./.., and weighs 0 before and 1 after"
}

test "the table breaks nothing in a step where every block has an obstacle" {
  middle = spots([(1, 1), (2, 1), (1, 2), (2, 2)])
  run = BlockAutomaton.new(gas(), scattered(), obstacles: middle)
  expect verdict(run, top_difference())
    == "at time 1, ../.# at (3, 1) becomes #./.., and weighs 1 before and 0 after"
  aligned = BlockAutomaton.new(gas(), scattered(), shifts: cycle_of([0]), obstacles: middle)
  expect verdict(aligned, top_difference()) == "conserved"
}

test "a block that wraps around to its obstacle is shown at its top left cell" {
  run = BlockAutomaton.new(critters(), scattered(), :wrap, cycle_of([1]), 0, spots([(0, 0)]))
  expect verdict(run, alternating())
    == "at time 0, ../.. at (3, 3) stays as it is, and weighs 0 before and 4 after"
}

test "a check tries states that an obstacle's cell never has" {
  (states, single) = (States.new(".ab"), Shape { width: 1, height: 1 })
  rule = BlockRule.new(states, single, [("a", "b"), ("b", "a")], unlisted: :keep)
  var run = BlockAutomaton.new(rule, Grid.parse(states, ".aab"), obstacles: spots([(0, 0)]))
  count = PatternedCount.new(states, single, 2, [0, 1, 0, 0, 0, 1])
  for time, line in [".aab", ".bba", ".aab", ".bba"] {
    run.go_to(time)
    expect "{run.grid}" == line and count.total(run.grid, time) == Integer.from_int(2)
  }

  expect verdict(run, count)
    == "at time 0, a at (0, 0) stays as it is, and weighs 1 before and 0 after"
}

test "a count with other states or another shape is refused" {
  run = BlockAutomaton.new(gas(), scattered())
  zeros = List.filled(8, 0)
  line = PatternedCount.new(dots(), Shape { width: 4, height: 1 }, 1, zeros)
  expect run.find_breach(each(moving_column(), line)) fails :different_shape
  swapped = PatternedCount.new(States.new("#."), square, 1, zeros)
  expect run.find_breach(swapped) fails :different_states
}

test "a count with a long period is checked to its last phase" {
  run = BlockAutomaton.new(gas(), scattered())
  var weights = List.filled_by(1001 * 8, at => at % 2)
  expect run.find_breach(PatternedCount.new(dots(), square, 1001, weights)) is none
  weights[weights.size - 1] = 2
  expect run.find_breach(PatternedCount.new(dots(), square, 1001, weights))?.time == 999
}

// Every block that breaks the count, at the earliest time that any does.
fn plain_breaches(run: BlockAutomaton, period: Int, weights: [Int]) -> List<Breach> {
  for time in 0..repeat_time(run, period) {
    blocks = plain_blocks(run, period, time).map(plain => Breach {
      time,
      x: plain.x,
      y: plain.y,
      block: plain.block,
      becomes: plain.becomes,
      weight_before: Integer.from_int(plain.before.sum(at => weights[at])),
      weight_after: Integer.from_int(plain.after.sum(at => weights[at])),
    })

    broken = blocks.filter(block => block.weight_before != block.weight_after)
    if not broken.is_empty() { return broken }
  }

  []
}

// A conserved count with up to two slips in it, since one that's all random breaks at once.
fn nearly_conserved(edit rng: Rng, run: BlockAutomaton, period: Int) -> List<Int> {
  (states, shape) = (run.rule.states, run.rule.shape)
  var weights = List.filled(period * shape.width * shape.height * states.count(), rng.below(3))
  for count in run.patterned_counts(period) {
    factor = rng.between(-2, 2)
    for at, weight in small_weights(count.weights) { weights[at] += factor * weight }
  }

  for _ in 0..rng.below(3) { weights[rng.below(weights.size)] += rng.between(-1, 1) }

  weights
}

test "a check agrees with trying everything in every block at every time" (seed: u32) {
  var rng = random.new(seed)
  run = random_run(edit rng)
  period = rng.between(1, 4)

  // A count of the same rule on an easier grid tends to break late, or at a wall.
  one_block = Grid.blank(run.rule.states, run.rule.shape.width, run.rule.shape.height)
  shifts = if rng.chance(0.5) { run.shifts() } else { cycle_of([0]) }
  easier = BlockAutomaton.new(run.rule, one_block, :wrap, shifts)
  weights = nearly_conserved(edit rng, if seed % 2 == 0 { run } else { easier }, period)
  expected = plain_breaches(run, period, weights)
  match run.find_breach(PatternedCount.new(run.rule.states, run.rule.shape, period, weights)) {
    some(breach) => expect expected.has(breach)
    none => expect expected.is_empty()
  }
}
