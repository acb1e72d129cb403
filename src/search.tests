import big { Integer }
import random
import ./block_automaton { BlockAutomaton }
import ./entries { Entry }
import ./examples {
  alternating, billiards, conveyor, critters, cycle_of, dots, gas, pair, picture, refusal,
  scattered, small_weights, spots, tron,
}
import ./grid { Grid }
import ./matrix { rank }
import ./plain_blocks { plain_blocks, repeat_time }
import ./random_inputs { random_run }
import ./states { States }

fn texts(run: BlockAutomaton, period: Int) -> List<Text> {
  run.patterned_counts(period).map(count => "{count}")
}

fn particles(period: Size) -> Text {
  List.filled_by(period, phase => "phase {phase}: [#]").join("\n")
}

test "the gas conserves its particles, those that go left and those that go up" {
  run = BlockAutomaton.new(gas(), scattered())
  expect texts(run, 2) == [
    particles(2),
    "phase 0: 0, [#] / 0, [#]\nphase 1: [#], 0 / [#], 0",
    "phase 0: 0, 0 / [#], [#]\nphase 1: [#], [#] / 0, 0",
  ]
  period = each(1, 3)
  expect texts(run, period) == [particles(period)]
}

test "walls and billiard balls leave only the number of particles" {
  expect texts(BlockAutomaton.new(gas(), scattered(), :walls), 2) == [particles(2)]
  expect texts(BlockAutomaton.new(billiards(), scattered()), 2) == [particles(2)]
}

test "a single obstacle leaves the gas only its number of particles" {
  run = BlockAutomaton.new(gas(), scattered(), obstacles: spots([(each(0..4), each(0..4))]))
  expect texts(run, 2) == [particles(2)]
}

test "if every block has an obstacle, each place has a count of its own" {
  obstacles = spots([(0, 0), (2, 0), (0, 2), (2, 2)])
  run = BlockAutomaton.new(critters(), scattered(), obstacles: obstacles)
  expect run.patterned_counts(each(1, 2)).size == 4
}

test "Critters has a count that alternates, and no plain one" {
  run = BlockAutomaton.new(critters(), scattered())
  expect run.patterned_counts(2) == [alternating()]
  expect run.patterned_counts(each(1, 3)) == []
  expect run.rule.conserved_counts() == []
}

test "Critters keeps its count within walls only if no block sits out" {
  aligned = BlockAutomaton.new(critters(), scattered(), :walls, cycle_of([0]))
  expect aligned.patterned_counts(2) == [alternating()]
  shifted =
    BlockAutomaton.new(critters(), scattered(), :walls, each(cycle_of([0, 0, 1]), :diagonal))
  expect shifted.patterned_counts(2) == []
}

test "Tron has three counts that depend only on the place" {
  expect BlockAutomaton.new(tron(), Grid.blank(dots(), 5, 5), :walls).patterned_counts(1).size == 3
}

test "the period needn't match the cycle of shifts" {
  run = BlockAutomaton.new(conveyor(), picture("#..##."))
  expect run.patterned_counts(2).size == 1 and run.patterned_counts(3).size == 3
}

test "a search may have 1,024 weights to a count" {
  expect BlockAutomaton.new(gas(), scattered()).patterned_counts(128).size == 3
}

test "a search with more weights, or a period below 1, is refused" {
  run = BlockAutomaton.new(gas(), scattered())
  expect refusal(() => run.patterned_counts(129))
    == "a count would have 1032 weights, but a search allows only 1024"
  expect refusal(() => run.patterned_counts(1 << 62))
    == "a count would have 36893488147419103232 weights, but a search allows only 1024"
  period = each(0, -2, Int.min_value())
  expect refusal(() => run.patterned_counts(period))
    == "a period has to be at least 1, not {period}"
}

test "the weights that are found may outgrow an Int" {
  states = States.numbered(67)
  var entries = List<Entry>()
  for state in 1..66 {
    two = "{states.symbol(u8(state))}".repeat(2)
    one = "{states.symbol(u8(state + 1))}0"
    entries.extend([(two, one), (one, two)])
  }

  rule = BlockRule.new(states, pair, entries, unlisted: :keep)
  run = BlockAutomaton.new(rule, Grid.blank(states, 2, 1), shifts: cycle_of([0]))
  found = run.patterned_counts(1)
  expect found.size == 2 * 66 - 65 and found[0].weights[66] == Integer.from_int(2).pow(65)
  expect run.find_breach(found[0]) is none and run.find_breach(found[1]) is none
}

// What each block that could occur adds to a total, as a factor for each weight.
fn plain_equations(run: BlockAutomaton, period: Int, size: Size) -> List<List<Int>> {
  var equations = Set<List<Int>>()
  for time in 0..repeat_time(run, period) {
    for block in plain_blocks(run, period, time) {
      var factors = List.filled(size, 0)
      for at in block.before { factors[at] -= 1 }
      for at in block.after { factors[at] += 1 }
      equations.add(factors)
    }
  }

  equations.keys()
}

fn dot(factors: [Int], weights: [Int]) -> Int {
  List.filled_by(factors.size, at => factors[at] * weights[at]).sum()
}

// Puts the weights in groups, and returns a count for each group in which just its weights are 1.
fn indicators(size: Size, group_count: Size, group_of: fn(Int) -> Int) -> List<List<Int>> {
  List.filled_by(group_count, group => List.filled_by(size, at => Int(group_of(at) == group)))
}

// How many independent combinations of these counts are conserved.
fn conserved_among(counts: [List<Int>], equations: [List<Int>]) -> Int {
  counts.size - rank(equations.map(factors => counts.map(count => dot(factors, count))))
}

test "the counts are conserved, independent and in order, and miss nothing" (seed: u32) {
  var rng = random.new(seed)
  run = random_run(edit rng)
  period = rng.between(1, 4)
  (states, places) = (run.rule.states.count(), run.rule.shape.width * run.rule.shape.height)
  size = period * places * states
  equations = plain_equations(run, period, size)
  found = run.patterned_counts(period).map(count => small_weights(count.weights))
  expect found.all(weights => equations.all(factors => dot(factors, weights) == 0))

  stateless = indicators(size, period * places, at => at / states)
  expect rank(found + stateless) == found.size + stateless.size
  expect found.size == size - rank(equations) - conserved_among(stateless, equations)

  uniform = indicators(size, period * states, at => at / states / places * states + at % states)
  by_phase = indicators(size, period, at => at / states / places)
  uniform_count = conserved_among(uniform, equations) - conserved_among(by_phase, equations)
  expect rank(uniform + found[..uniform_count]) == uniform.size

  for which, plain in run.rule.conserved_counts() {
    for at, weight in found[which] { expect plain.weights[at % states].to_int() == weight }
  }
}

test "each count starts from 0, is in lowest terms and has a positive first weight" (seed: u32) {
  var rng = random.new(seed)
  for count in random_run(edit rng).patterned_counts(rng.between(1, 6)) {
    weights = small_weights(count.weights)
    for at in 0..weights.size / count.period by count.states.count() { expect weights[at] == 0 }

    var common = 0
    for weight in weights { common = common.gcd(weight) }

    expect common == 1 and weights.first_where(weight => weight != 0) is some(first) and first > 0
  }
}

test "a count that's found is confirmed, keeps its total, and is found at any time" (
  seed: u32,
  time: i8,
) {
  var rng = random.new(seed)
  start = random_run(edit rng)
  period = rng.between(1, 6)
  var run = copy start
  run.go_to(time)
  found = start.patterned_counts(period)
  expect run.patterned_counts(period) == found
  expect found.all(count => count.total(run.grid, run.time) == count.total(start.grid, start.time))
  if rng.choice(found) is some(count) { expect run.find_breach(count) is none }
}
