import ./block_automaton { BlockAutomaton }
import ./examples { billiards, dots, spots }
import ./grid { Edges, Grid }
import ./states { States }

fn blank_run(
  width: Side,
  height: Side,
  listed: [(Int, Int)],
  edges: Edges = :wrap,
) -> BlockAutomaton {
  BlockAutomaton.new(
    billiards(),
    Grid.blank(dots(), width, height),
    edges,
    obstacles: spots(listed),
  )
}

test "a run has no obstacles by default" {
  run = BlockAutomaton.new(billiards(), Grid.blank(dots(), 4, 4))
  expect run.obstacles() == [] and run == blank_run(4, 4, [])
}

test "obstacles read back once each, row by row and from left to right" {
  run = blank_run(each(4, 6), 4, [(1, 2), (3, 0), (1, 2), (0, 2)])
  expect run.obstacles() == spots([(3, 0), (0, 2), (1, 2)])
}

fn refusal(listed: [(Int, Int)]) -> Text {
  _ = blank_run(4, 4, listed) catch error { return "{error}" }
  "allowed"
}

test "a refusal gives the first obstacle in the list that's outside the grid" {
  expect refusal([(3, 3), (4, 0), (0, -1)]) == "the obstacle at (4, 0) is outside the grid"
  expect refusal([(0, -1)]) == "the obstacle at (0, -1) is outside the grid"
}

test "an obstacle is refused beyond any edge, however far" {
  edges = each(Edges.all)
  (x, y) = each((-1, 1), (6, 0), (0, 4), (Int.max_value(), 1), (1, Int.min_value()))
  expect blank_run(6, 4, [(0, 0), (5, 3), (x, y)], edges) fails :obstacle_outside(x, y)
}

test "the other reasons to refuse a run come first" {
  expect blank_run(5, 4, [(9, 9)]) fails :blocks_dont_fit
  obstacles = spots([(9, 9)])
  (grid, swapped) = (Grid.blank(dots(), 4, 4), Grid.blank(States.new("#."), 4, 4))
  expect BlockAutomaton.new(billiards(), grid, :wrap, :cycle([]), 0, obstacles) fails :no_shifts
  expect BlockAutomaton.new(billiards(), swapped, obstacles: obstacles) fails :different_states
}
