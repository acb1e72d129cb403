import ./block_automaton { BlockAutomaton }
import ./examples { billiards, conveyor, dots, picture, refusal, spots, tron }
import ./grid { Edges, Grid }
import ./states { States }

fn blank_run(
  width: Side,
  height: Side,
  listed: [(Int, Int)],
  edges: Edges = :wrap,
) -> BlockAutomaton {
  BlockAutomaton.new(
    billiards(),
    Grid.blank(dots(), width, height),
    edges,
    obstacles: spots(listed),
  )
}

test "a run has no obstacles by default" {
  run = BlockAutomaton.new(billiards(), Grid.blank(dots(), 4, 4))
  expect run.obstacles() == [] and run == blank_run(4, 4, [])
}

test "obstacles read back once each, row by row and from left to right" {
  run = blank_run(each(4, 6), 4, [(1, 2), (3, 0), (1, 2), (0, 2)])
  expect run.obstacles() == spots([(3, 0), (0, 2), (1, 2)])
}

test "a refusal gives the first obstacle in the list that's outside the grid" {
  expect refusal(() => blank_run(4, 4, [(3, 3), (4, 0), (0, -1)]))
    == "the obstacle at (4, 0) is outside the grid"
  expect refusal(() => blank_run(4, 4, [(0, -1)])) == "the obstacle at (0, -1) is outside the grid"
}

test "an obstacle is refused beyond any edge, however far" {
  edges = each(Edges.all)
  (x, y) = each((-1, 1), (6, 0), (0, 4), (Int.max_value(), 1), (1, Int.min_value()))
  expect blank_run(6, 4, [(0, 0), (5, 3), (x, y)], edges) fails :obstacle_outside(x, y)
}

test "the other reasons to refuse a run come first" {
  expect blank_run(5, 4, [(9, 9)]) fails :blocks_dont_fit
  obstacles = spots([(9, 9)])
  (grid, swapped) = (Grid.blank(dots(), 4, 4), Grid.blank(States.new("#."), 4, 4))
  expect BlockAutomaton.new(billiards(), grid, :wrap, :cycle([]), 0, obstacles) fails :no_shifts
  expect BlockAutomaton.new(billiards(), swapped, obstacles: obstacles) fails :different_states
}

fn grid_at(take run: BlockAutomaton, time: Int) -> Grid {
  run.go_to(time)
  run.grid
}

fn ball_on_diagonal(at: Int) -> Grid {
  var grid = Grid.blank(dots(), 6, 6)
  grid.set(at, at, 1)
  grid
}

test "a ball bounces off an obstacle" {
  run = BlockAutomaton.new(billiards(), ball_on_diagonal(0), obstacles: spots([(3, 3)]))
  for time, at in [0, 1, 2, 2, 1, 0] { expect grid_at(run, time) == ball_on_diagonal(at) }

  free = BlockAutomaton.new(billiards(), ball_on_diagonal(0), obstacles: [])
  expect grid_at(free, 3) == ball_on_diagonal(3)
}

test "an obstacle may hold any state, and keeps it" {
  run = BlockAutomaton.new(billiards(), picture("#.#./..../..../...."), obstacles: spots([(0, 0)]))
  expect grid_at(run, 1) == picture("#.../...#/..../....")
  expect grid_at(run, 2) == picture("#.../..../#.../....")
  expect grid_at(run, -1) == picture("#.../..../..../.#..")
}

test "an obstacle's whole block sits out, even if it wraps around the edges" {
  run = BlockAutomaton.new(tron(), Grid.blank(dots(), 4, 4), obstacles: spots([(0, 0)]))
  expect grid_at(run, 1) == picture("..##/..##/####/####")
  expect grid_at(run, -1) == picture(".##./####/####/.##.")
}

test "blocks sit out at both obstacles and walls" {
  run = BlockAutomaton.new(tron(), Grid.blank(dots(), 5, 5), :walls, obstacles: spots([(2, 2)]))
  expect grid_at(run, 1) == picture("####./####./##.../##.../.....")
  expect grid_at(run, -1) == picture("...../...##/...##/.####/.####")
}

test "a line with an obstacle follows its cycle of shifts, and can be resumed" {
  offsets = spots([(0, 0), (2, 0)])
  var run =
    BlockAutomaton.new(conveyor(), picture("#..##."), :wrap, :cycle(offsets), 0, spots([(4, 0)]))
  run.forward()
  resumed =
    BlockAutomaton.new(conveyor(), run.grid, :wrap, :cycle(offsets), run.time, run.obstacles())
  for time, line in ["#..##.", ".#.##.", "...###", "...###", "#..##."] {
    expect grid_at(run, time) == picture(line) and grid_at(resumed, time) == picture(line)
  }
}

test "no ball gets past a divider" {
  start = picture("#.#...../......../#..#..../..#.....")
  divider = spots([(4, 0), (4, 1), (4, 2), (4, 3)])
  run = BlockAutomaton.new(billiards(), start, :walls, obstacles: divider)
  for time in -100..=100 {
    for row in grid_at(run, time).cells.chunks(8) { expect not row[4..].has(1) }
  }

  expect grid_at(run, 100) == picture("......../..##..../.##...../.#......")
}

test "no ball gets through a hole of two cells" {
  start = picture("#.#.#..../....#..../#......../..#....../....#..../..#.#..../....#....")
  divider = spots([(4, 0), (4, 1), (4, 4), (4, 5), (4, 6)])
  run = BlockAutomaton.new(billiards(), start, :walls, obstacles: divider)
  for time in -100..=100 {
    for row in grid_at(run, time).cells.chunks(9) { expect not row[5..].has(1) }
  }

  expect grid_at(run, 100)
    == picture("..#.#..../....#..../..#....../........./..#.#..../#.#.#..../....#....")
}
