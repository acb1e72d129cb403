// Dissolves a picture into a gas and reassembles it. With --play, it's animated in the terminal.
import reversible { BlockAutomaton, BlockRule, Entry, Grid, Shape, States, Symmetry }

const picture: Str = embed "picture.txt"
const steps = 120
const square = Shape { width: 2, height: 2 }

// Particles fly along the diagonals, and turn aside when two meet head on.
fn gas(states: States) -> BlockRule {
  entries: List<Entry> = [
    ("../..", "../.."),
    ("#./..", "../.#"),
    ("##/..", "../##"),
    ("#./.#", ".#/#."),
    ("##/#.", ".#/##"),
    ("##/##", "##/##"),
  ]

  BlockRule.new(states, square, entries, [Symmetry { motion: :quarter_turn }])
}

// Draws two rows of cells in each line, so that the cells come out square.
fn drawing(grid: Grid) -> Text {
  var text = ""
  for y in 0..grid.height by 2 {
    text.add("│")
    for x in 0..grid.width {
      text.add(match (grid.get(x, y) == 1, grid.get(x, y + 1) == 1) {
        (true, true) => "█"
        (true, false) => "▀"
        (false, true) => "▄"
        (false, false) => " "
      })
    }

    text.add("│\n")
  }

  text
}

fn show(run: BlockAutomaton) {
  totals = run.rule.conserved_counts().map(count => "{count} = {count.total(run.grid)}")
  Console.print("Time {run.time}: {totals.join(", ")}\n{drawing(run.grid)}")
}

fn play(edit run: BlockAutomaton) {
  for frame in 0..=2 * steps {
    run.go_to(steps - (steps - frame).abs())
    Console.print("\u{1b}[H\u{1b}[J")
    show(run)
    if Timer.sleep(if frame % steps == 0 { 1s } else { 40ms }) is not :woke { return }
  }
}

fn tell(edit run: BlockAutomaton) {
  start = run.grid
  for time in [0, 3, steps, 3, 0] {
    run.go_to(time)
    show(run)
  }

  Console.print("Every cell is back: {run.grid == start}\n")

  // The past is all still there, but it takes every cell to find it.
  run.forward(steps)
  var nudged = run.grid
  nudged.set(32, 12, if nudged.get(32, 12) == 1 { 0 } else { 1 })
  var spoiled = BlockAutomaton.new(copy run.rule, nudged, run.edges(), time: run.time)
  spoiled.backward(steps)
  Console.print("Going back again, after changing one cell at time {steps}:")
  show(spoiled)
}

fn main() {
  states = States.new(".#")
  var run = BlockAutomaton.new(gas(states), Grid.parse(states, picture), edges: :walls)
  if Env.args().any(arg => arg == "--play") { return play(edit run) }
  tell(edit run)

  // Sand that falls forgets where it fell from.
  _ = BlockRule.new(states, square, [("#./..", "../#.")], unlisted: :keep) catch error {
    Console.print("Falling sand is refused, as {error}")
  }
}
