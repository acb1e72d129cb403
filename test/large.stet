// Runs a full HD picture through both kinds of automaton, as a built program.
import random
import reversible { BlockAutomaton, BlockRule, Grid, Shape, States, TwoStepAutomaton, TwoStepRule }

fn noise(states: States, seed: Int) -> Grid {
  var rng = random.new(seed)
  Grid.new(states, 1920, 1080, List.filled_by(1920 * 1080, _ => u8(rng.below(states.count()))))
}

fn run_blocks(state_count: Int, shape: Shape, steps: Size) {
  // Each block's cells move along by one or two places, depending on what's in it.
  rule = BlockRule.from_function(States.numbered(state_count), shape, cells => {
    split = 1 + cells.count(cell => cell == 1) % 2
    cells[split..] + cells[..split]
  })

  start = noise(rule.states, 1)
  var run = BlockAutomaton.new(rule, start)
  began = Clock.monotonic()
  run.forward(steps)
  Console.print(
    "{shape.width} by {shape.height} blocks: {(Clock.monotonic() - began) / steps} a step"
  )

  counts = rule.conserved_counts()
  if counts.size != state_count - 1 { panic("a state's count was missed") }
  if counts.any(count => count.total(run.grid) != count.total(start)) { panic("a total changed") }
  if run.grid == start { panic("nothing moved") }
  run.backward(steps)
  if run.grid != start { panic("the picture didn't come back") }
}

fn run_two_step(steps: Size) {
  rule = TwoStepRule.subtracting(
    States.numbered(3),
    :moore,
    (cell, neighbors) => cell * neighbors.sum() + neighbors[0],
  )
  start = TwoStepAutomaton.new(rule, noise(rule.states, 2), noise(rule.states, 3))
  var run = copy start
  began = Clock.monotonic()
  run.forward(steps)
  Console.print("two-step, eight neighbors: {(Clock.monotonic() - began) / steps} a step")

  if run.grid == start.grid { panic("nothing moved") }
  run.backward(steps)
  if run != start { panic("the picture didn't come back") }
}

fn main() {
  run_blocks(16, Shape { width: 2, height: 2 }, 20)
  run_blocks(2, Shape { width: 3, height: 3 }, 20)
  run_two_step(10)
}
