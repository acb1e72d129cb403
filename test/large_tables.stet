// Finds the counts of the largest tables that are allowed by default, as a built program.
import reversible { BlockRule, Shape, State, States }

// Solving is timed against building the same table, so that the machine's speed doesn't matter.
const max_builds_to_solve = 40

fn solve(state_count: Int, width: Int, expected: Int, replace_block: fn([State]) -> List<State>) {
  began = Clock.monotonic()
  rule =
    BlockRule.from_function(States.numbered(state_count), Shape { width, height: 1 }, replace_block)
  built = Clock.monotonic()
  found = rule.conserved_counts().size
  (building, solving) = (built - began, Clock.monotonic() - built)

  Console.print("{state_count} states, {found} counts: built in {building}, solved in {solving}")
  if found != expected { panic("the number of counts is wrong") }
  if solving > building * max_builds_to_solve { panic("finding the counts took too long") }
}

fn main() {
  // The gray levels trade places in pairs.
  solve(256, 3, 127, cells => cells.map(cell => cell ^ 1))
}
