// Runs a full HD picture with many obstacles, as a built program.
import random
import reversible { BlockAutomaton, BlockRule, Grid, Offset, Shape, States }

const steps = 20

// Steps are timed against a run with no obstacles, so that the machine's speed doesn't matter.
const max_slowdown = 10

// Returns how long a step took.
fn run_around(name: Str, obstacles: [Offset], shape: Shape) -> Duration {
  rule = BlockRule.from_function(States.numbered(2), shape, cells => cells.reversed())
  var rng = random.new(1)
  start = Grid.new(rule.states, 1920, 1080, List.filled_by(1920 * 1080, _ => u8(rng.below(2))))

  began = Clock.monotonic()
  var run = BlockAutomaton.new(rule, start, obstacles: obstacles)
  started = Clock.monotonic()
  for _ in 0..steps { run.forward() }
  stepped = Clock.monotonic()
  counts = run.patterned_counts(2)
  (step, search) = ((stepped - started) / steps, Clock.monotonic() - stepped)
  times = "{started - began} to start, {step} a step, {search} to search"
  Console.print("{shape.width} by {shape.height} blocks, {name}: {times}")

  if counts.any(count => count.total(run.grid, steps) != count.total(start, 0)) {
    panic("a total changed")
  }

  if obstacles.any(cell => run.grid.get(cell.x, cell.y) != start.get(cell.x, cell.y)) {
    panic("an obstacle's cell changed")
  }

  if run.grid == start and obstacles.size < start.cells.size { panic("nothing moved") }
  run.backward(steps)
  if run.grid != start { panic("the picture didn't come back") }
  step
}

fn main() {
  var rng = random.new(2)
  logo = List.filled_by(100_000, at => Offset { x: 710 + at % 500, y: 440 + at / 500 })
  dust = List.filled_by(100_000, _ => Offset { x: rng.below(1920), y: rng.below(1080) })
  solid = List.filled_by(1920 * 1080, at => Offset { x: at / 1080, y: at % 1080 })
  for side in [2, 3] {
    shape = Shape { width: side, height: side }
    limit = run_around("no obstacles", [], shape) * max_slowdown
    times = [
      run_around("a logo", logo, shape),
      run_around("scattered cells", dust, shape),
      run_around("every cell", solid, shape),
    ]

    if times.any(took => took > limit) { panic("obstacles made a step too slow") }
  }
}
