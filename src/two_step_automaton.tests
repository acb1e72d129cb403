import random { Rng }
import ./states { States }
import ./two_step_rule { Neighborhood }

test "rule 90R grows from one cell, and shrinks back" {
  states = States.new(".#")
  rule = TwoStepRule.subtracting(states, :left_right, (_, neighbors) => neighbors.sum())
  var run = TwoStepAutomaton.new(rule, Grid.blank(states, 7, 1), Grid.parse(states, "...#..."))
  for row in ["..#.#..", ".#.#.#.", "#.#.#.#"] {
    run.forward()
    expect "{run.grid}" == row
  }

  run.backward(3)
  expect "{run.previous} {run.grid}" == "....... ...#..." and run.time == 0
}

test "grids that don't match the rule or each other are refused" {
  states = States.new(".#")
  rule = TwoStepRule.subtracting(states, :left_right, (cell, _) => cell)
  grid = Grid.blank(states, 3, 2)
  other = Grid.blank(States.new("ab"), 3, 2)
  expect TwoStepAutomaton.new(rule, Grid.blank(states, 2, 3), grid) fails :different_sizes
  expect TwoStepAutomaton.new(rule, other, grid) fails :different_states
  expect TwoStepAutomaton.new(rule, grid, other) fails :different_states
}

// A rule with its own shuffle of the previous state for each cell and neighbors, on any grids.
fn random_automaton(edit rng: Rng) -> TwoStepAutomaton {
  offsets =
    List.filled_by(rng.below(4), _ => Offset { x: rng.between(-7, 7), y: rng.between(-2, 2) })
  named: List<Neighborhood> = [:left_right, :von_neumann, :moore]
  neighborhood: Neighborhood = if rng.chance(0.5) { named[rng.below(3)] } else { :custom(offsets) }
  states = States.numbered(rng.between(1, if neighborhood is :moore { 2 } else { 3 }))
  var shuffles = Map<List<Int>, List<Int>>()
  rule = TwoStepRule.new(states, neighborhood, (previous, cell, neighbors) => {
    var order = List.filled_by(states.count(), state => state)
    rng.shuffle(edit order)
    shuffles.get_or_insert(neighbors + [cell], order)[previous]
  })

  (width, height) = (rng.between(1, 6), rng.between(1, 4))
  grids = List.filled_by(2, _ => {
    Grid.new(
      states,
      width,
      height,
      List.filled_by(width * height, _ => u8(rng.below(states.count()))),
    )
  })

  TwoStepAutomaton.new(rule, grids[0], grids[1], if rng.chance(0.5) { :wrap } else { :walls })
}

fn plain_cell(grid: Grid, edges: Edges, x: Int, y: Int) -> Int {
  match edges {
    :wrap => Int(grid.get(x.floor_mod(grid.width), y.floor_mod(grid.height)) else panic("inside"))
    :walls => Int(grid.get(x, y) else 0)
  }
}

fn plain_step(run: TwoStepAutomaton) -> Grid {
  var next = copy run.grid
  for y in 0..next.height {
    for x in 0..next.width {
      neighbors =
        run.rule.neighbors.map(at => plain_cell(run.grid, run.edges(), x + at.x, y + at.y))
      previous = plain_cell(run.previous, run.edges(), x, y)
      state = run.rule.next(previous, plain_cell(run.grid, run.edges(), x, y), neighbors)
      next.set(x, y, u8(state else panic("the table is complete")))
    }
  }

  next
}

test "each step does what the table says to every cell" (seed: u32) {
  var rng = random.new(seed)
  var run = random_automaton(edit rng)
  for _ in 0..3 {
    before = copy run
    run.forward()
    expect run.previous == before.grid and run.grid == plain_step(before)
  }
}

test "going back to the starting time, by any route, restores both grids" (
  seed: u32,
  times: List<i8>,
) {
  var rng = random.new(seed)
  start = random_automaton(edit rng)
  var run = copy start
  for time in times { run.go_to(time) }
  run.go_to(0)
  expect run == start
}

test "the inverse rule, run forward from the swapped grids, also goes back" (seed: u32) {
  var rng = random.new(seed)
  start = random_automaton(edit rng)
  var run = copy start
  run.forward(5)
  var mirrored = TwoStepAutomaton.new(run.rule.inverse(), run.grid, run.previous, run.edges())
  mirrored.forward(5)
  expect mirrored.previous == start.grid and mirrored.grid == start.previous
}
