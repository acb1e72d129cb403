// Finds the counts of the largest tables that are allowed by default, as a built program.
import reversible { BlockRule, Shape, State, States }

// Solving is timed against building the same table, so that the machine's speed doesn't matter.
const max_builds_to_solve = 25

fn solve(state_count: Int, width: Int, expected: Int, replace_block: fn([State]) -> List<State>) {
  began = Clock.monotonic()
  rule =
    BlockRule.from_function(States.numbered(state_count), Shape { width, height: 1 }, replace_block)
  built = Clock.monotonic()
  found = rule.conserved_counts().size
  (building, solving) = (built - began, Clock.monotonic() - built)

  Console.print("{state_count} states, {found} counts: built in {building}, solved in {solving}")
  if found != expected { panic("the number of counts is wrong") }
  if solving > building * max_builds_to_solve { panic("finding the counts took too long") }
}

fn main() {
  // The gray levels trade places in pairs.
  solve(256, 3, 127, cells => cells.map(cell => cell ^ 1))

  // Each cell has two layers, and one of them slides along.
  solve(
    256,
    3,
    30,
    cells => List.filled_by(3, at => (cells[at] & 15) | (cells[(at + 1) % 3] & 240)),
  )

  // With any number of states, some rules only move cells, and others change every one.
  for (state_count, width) in [(4, 12), (16, 6), (64, 4)] {
    solve(state_count, width, state_count - 1, cells => cells.reversed())
    solve(
      state_count,
      width,
      state_count / 2 - 1,
      cells => cells.map(cell => u8(state_count - 1) - cell),
    )
  }
}
