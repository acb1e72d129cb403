// The examples in README.md, through the names that a user imports.
import reversible {
  BlockAutomaton, BlockRule, Entry, Grid, Shape, States, Symmetry, TwoStepAutomaton, TwoStepRule,
}

test "three billiard balls come back after a thousand steps" {
  states = States.new(".#")
  entries: List<Entry> = [("#./..", "../.#"), ("#./.#", ".#/#.")]
  turns = [Symmetry { motion: :quarter_turn }]
  rule = BlockRule.new(states, Shape { width: 2, height: 2 }, entries, turns, unlisted: :keep)

  start = Grid.parse(states, "#.....\n......\n...#..\n.....#")
  var run = BlockAutomaton.new(rule, start)
  run.forward(1000)
  expect run.grid != start
  expect rule.conserved_counts().map(count => "{count} = {count.total(run.grid)}") == ["[#] = 3"]
  run.backward(1000)
  expect run.grid == start
}

test "a line grows from one cell and shrinks back" {
  states = States.new(".#")
  rule = TwoStepRule.subtracting(states, :left_right, (_, neighbors) => neighbors.sum())
  var run = TwoStepAutomaton.new(rule, Grid.blank(states, 7, 1), Grid.parse(states, "...#..."))
  run.forward(3)
  expect "{run.grid}" == "#.#.#.#"
  run.backward(3)
  expect "{run.grid}" == "...#..."
}
