import random { Rng }
import ./examples { dots }
import ./random_inputs { random_edges, random_grid }
import ./states { States }
import ./two_step_rule { Neighborhood }

test "rule 90R grows from one cell, and shrinks back" {
  states = dots()
  rule = TwoStepRule.subtracting(states, :left_right, (_, neighbors) => neighbors.sum())
  var run = TwoStepAutomaton.new(rule, Grid.blank(states, 7, 1), Grid.parse(states, "...#..."))
  for row in ["..#.#..", ".#.#.#.", "#.#.#.#"] {
    run.forward()
    expect "{run.grid}" == row
  }

  run.backward(3)
  expect "{run.previous} {run.grid}" == "....... ...#..." and run.time == 0
  run.backward()
  expect "{run.previous} {run.grid}" == "...#... ......." and run.time == -1
}

test "rule 90R grows the same way with emoji of one code point" {
  states = States.new("⬜\u{2764}")
  rule = TwoStepRule.subtracting(states, :left_right, (_, neighbors) => neighbors.sum())
  start = Grid.parse(states, "⬜⬜⬜\u{2764}⬜⬜⬜")
  var run = TwoStepAutomaton.new(rule, Grid.blank(states, 7, 1), start)
  run.forward(3)
  expect "{run.grid}" == "\u{2764}⬜\u{2764}⬜\u{2764}⬜\u{2764}"
}

test "a neighbor beyond an edge wraps around, unless the caller asks for walls" {
  states = dots()
  rule = TwoStepRule.subtracting(states, :left_right, (_, neighbors) => neighbors.sum())
  (previous, grid) = (Grid.blank(states, 4, 1), Grid.parse(states, "#..."))
  var wrapped = TwoStepAutomaton.new(rule, previous, grid)
  var walled = TwoStepAutomaton.new(rule, previous, grid, edges: :walls)
  wrapped.forward()
  walled.forward()
  expect "{wrapped.grid}" == ".#.#" and "{walled.grid}" == ".#.."
}

test "the caller's function gets custom neighbors in the order that they were listed" {
  states = dots()
  right_then_above: Neighborhood = :custom([Offset { x: 1, y: 0 }, Offset { x: 0, y: -1 }])
  (which, expected) = each((0, "...\n#..\n..."), (1, "...\n...\n.#."))
  rule = TwoStepRule.subtracting(states, right_then_above, (_, neighbors) => neighbors[which])
  var run =
    TwoStepAutomaton.new(rule, Grid.blank(states, 3, 3), Grid.parse(states, "...\n.#.\n..."))
  run.forward()
  expect "{run.grid}" == expected
}

test "grids that don't match the rule or each other are refused" {
  states = dots()
  rule = TwoStepRule.subtracting(states, :left_right, (cell, _) => cell)
  grid = Grid.blank(states, 3, 2)
  other = Grid.blank(States.new("ab"), 3, 2)
  expect TwoStepAutomaton.new(rule, Grid.blank(states, 2, 3), grid) fails :different_sizes
  expect TwoStepAutomaton.new(rule, other, grid) fails :different_states
  expect TwoStepAutomaton.new(rule, grid, other) fails :different_states
}

// What a caller passes in. The plain step reads only this, so a run can't make it agree.
data Setup {
  neighborhood: Neighborhood,
  offsets: List<Offset>,
  // For some neighbors followed by a cell, the next state after each previous one.
  shuffles: Map<List<Int>, List<Int>>,
  previous: Grid,
  grid: Grid,
  edges: Edges,
}

// A rule with its own shuffle of the previous state for each cell and neighbors, on any grids.
fn random_setup(edit rng: Rng) -> Setup {
  custom =
    List.filled_by(rng.below(4), _ => Offset { x: rng.between(-7, 7), y: rng.between(-2, 2) })
  named: List<Neighborhood> = [:left_right, :von_neumann, :moore]
  neighborhood: Neighborhood = if rng.chance(0.5) { named[rng.below(3)] } else { :custom(custom) }

  // two_step_rule.tests checks the named ones' offsets.
  offsets = if neighborhood is :custom(_) { custom } else { neighborhood.offsets() }
  base = rng.between(1, if neighborhood is :moore { 2 } else { 3 })
  var shuffles = Map<List<Int>, List<Int>>()
  for number in 0..base.pow(offsets.size + 1) {
    var order = List.filled_by(base, state => state)
    rng.shuffle(edit order)
    shuffles[List.filled_by(offsets.size + 1, at => number / base.pow(at) % base)] = order
  }

  (width, height) = (rng.between(1, 6), rng.between(1, 4))
  grids = List.filled_by(2, _ => random_grid(edit rng, States.numbered(base), width, height))
  edges = random_edges(edit rng)
  Setup { neighborhood, offsets, shuffles, previous: grids[0], grid: grids[1], edges }
}

fn Setup.next(self, previous: Int, cell: Int, neighbors: [Int]) -> Int {
  @shuffles[neighbors + [cell]][previous]
}

fn Setup.start(self) -> TwoStepAutomaton {
  rule = TwoStepRule.new(
    @grid.states,
    @neighborhood,
    (previous, cell, neighbors) => @next(previous, cell, neighbors),
  )
  TwoStepAutomaton.new(rule, @previous, @grid, @edges)
}

fn random_automaton(edit rng: Rng) -> TwoStepAutomaton { random_setup(edit rng).start() }

fn plain_cell(grid: Grid, edges: Edges, x: Int, y: Int) -> Int {
  match edges {
    :wrap => Int(grid.get(x.floor_mod(grid.width), y.floor_mod(grid.height)) else panic("inside"))
    :walls => Int(grid.get(x, y) else 0)
  }
}

fn Setup.plain_step(edit self) {
  var next = copy @grid
  for y in 0..next.height {
    for x in 0..next.width {
      neighbors = @offsets.map(at => plain_cell(@grid, @edges, x + at.x, y + at.y))
      previous = plain_cell(@previous, @edges, x, y)
      next.set(x, y, u8(@next(previous, plain_cell(@grid, @edges, x, y), neighbors)))
    }
  }

  @previous = replace(edit @grid, next)
}

test "each step does what the caller's function, neighborhood and edges say" (seed: u32) {
  var rng = random.new(seed)
  var plain = random_setup(edit rng)
  var run = plain.start()
  for _ in 0..3 {
    plain.plain_step()
    run.forward()
    expect run.previous == plain.previous and run.grid == plain.grid
  }
}

test "going back to the starting time, by any route, restores both grids" (
  seed: u32,
  times: List<i8>,
) {
  var rng = random.new(seed)
  start = random_automaton(edit rng)
  var run = copy start
  for time in times { run.go_to(time) }
  run.go_to(0)
  expect run == start
}

test "the inverse rule, run forward from the swapped grids, also goes back" (seed: u32) {
  var rng = random.new(seed)
  start = random_automaton(edit rng)
  var run = copy start
  run.forward(5)
  var mirrored = TwoStepAutomaton.new(run.rule.inverse(), run.grid, run.previous, run.edges())
  mirrored.forward(5)
  expect mirrored.previous == start.grid and mirrored.grid == start.previous
}
