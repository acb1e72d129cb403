// The examples in README.md, through the names that a user imports.
import reversible {
  BlockAutomaton, BlockRule, Entry, Grid, Offset, PatternedCount, Shape, States, Symmetry,
  TwoStepAutomaton, TwoStepRule,
}

test "a picture dissolves, keeps its number of balls and comes back" {
  states = States.new(".#")
  entries: List<Entry> = [("#./..", "../.#"), ("#./.#", ".#/#.")]
  turns = [Symmetry { motion: :quarter_turn }]
  rule = BlockRule.new(states, Shape { width: 2, height: 2 }, entries, turns, unlisted: :keep)

  picture = Grid.parse(states, """
    ................
    ..#...#..#####..
    ..#...#....#....
    ..#####....#....
    ..#...#....#....
    ..#...#..#####..
    """)
  var run = BlockAutomaton.new(rule, picture)
  run.forward(1000)
  expect "{run.grid}" == """
    ....#..#......#.
    ..#..##..##..#.#
    ....##..###..#..
    .........#...#..
    #....#..#.#..#.#
    #............#..
    """
  totals = rule.conserved_counts()
    .map(count => "{count} was {count.total(picture)}, and is {count.total(run.grid)}")
  expect totals == ["[#] was 26, and is 26"]
  run.backward(1000)
  expect run.grid == picture
}

test "a ball gets through the hole in a divider" {
  states = States.new(".#")
  entries: List<Entry> = [("#./..", "../.#"), ("#./.#", ".#/#.")]
  turns = [Symmetry { motion: :quarter_turn }]
  rule = BlockRule.new(states, Shape { width: 2, height: 2 }, entries, turns, unlisted: :keep)

  start = Grid.parse(states, """
    #.#.#....
    ....#....
    #........
    ..#......
    .........
    ..#.#....
    ....#....
    """)
  divider = [0, 1, 5, 6].map(y => Offset { x: 4, y })
  var run = BlockAutomaton.new(rule, start, :walls, obstacles: divider)
  run.forward(4)
  expect "{run.grid}" == """
    ..#.#....
    .#..#.#..
    ...#.....
    .........
    .........
    ...##....
    ....#....
    """
}

test "a gas keeps its momentum, unless it has walls" {
  states = States.new(".#")
  square = Shape { width: 2, height: 2 }
  entries: List<Entry> = [
    ("#./..", "../.#"),
    ("#./.#", ".#/#."),
    ("##/..", "../##"),
    ("##/#.", ".#/##"),
  ]
  gas = BlockRule.new(states, square, entries, [Symmetry { motion: :quarter_turn }], :keep)
  start = Grid.parse(states, "#.#.\n....\n#..#\n..#.")
  var run = BlockAutomaton.new(gas, start)

  weights = [0, 1, 0, -1, 0, 1, 0, -1, 0, -1, 0, 1, 0, -1, 0, 1]
  momentum = PatternedCount.new(states, square, 2, weights)
  expect run.find_breach(momentum) is none
  run.forward(1001)
  expect "{momentum.total(start, 0)} {momentum.total(run.grid, run.time)}" == "3 3"
  expect BlockAutomaton.new(gas, start, :walls).find_breach(momentum)?.time == 1

  [particles, going_left, _] = run.patterned_counts(2) else panic("there are three")
  for at, weight in momentum.weights {
    expect weight == particles.weights[at].sub(going_left.weights[at].mul_int(2))
  }
}

test "a line grows from one cell and shrinks back" {
  states = States.new(".#")
  rule = TwoStepRule.subtracting(states, :left_right, (_, neighbors) => neighbors.sum())
  var run = TwoStepAutomaton.new(rule, Grid.blank(states, 7, 1), Grid.parse(states, "...#..."))
  run.forward(3)
  expect "{run.grid}" == "#.#.#.#"
  run.backward(3)
  expect "{run.grid}" == "...#..."
}
