// Finds and checks patterned counts at large sizes, as a built program.
import random
import reversible { BlockAutomaton, BlockRule, Edges, Grid, Shape, Side, States }

const square = Shape { width: 2, height: 2 }

// Each block becomes another, drawn at random. Such tables are the slowest to solve.
fn shuffled(states: States, shape: Shape) -> BlockRule {
  blocks = BlockRule.new(states, shape, [], unlisted: :keep).entries().map(entry => entry.0)
  var results = copy blocks, rng = random.new(1)
  rng.shuffle(edit results)
  BlockRule.new(states, shape, List.filled_by(blocks.size, at => (blocks[at], results[at])))
}

// Returns how long a search took, together with a check of its last count.
fn search(rule: BlockRule, side: Side, edges: Edges, period: Int, expected: Int) -> Duration {
  run = BlockAutomaton.new(rule, Grid.blank(rule.states, side, side), edges)
  began = Clock.monotonic()
  found = run.patterned_counts(period)
  if found.last() is some(count) and run.find_breach(count) is some(breach) { panic("{breach}") }
  took = Clock.monotonic() - began

  Console.print("{rule.states.count()} states, period {period}, {side} cells a side: {took}")
  if found.size != expected { panic("there are {found.size} counts, not {expected}") }
  took
}

fn main() {
  // Every cell flies along a diagonal, so each state has a count for each of the four directions.
  flying = BlockRule.from_function(States.numbered(16), square, cells => cells.reversed())
  chaotic = shuffled(flying.states, square)
  times = [
    search(chaotic, 4, :wrap, 2, 0),
    search(flying, 4, :wrap, 2, 4 * 15),
    search(flying, 16_000, :wrap, 2, 4 * 15),
    search(flying, 16_001, :walls, 1, 2 * 15),
  ]

  if times.any(took => took > 1s) { panic("sixteen states took more than a second") }

  // Each of these has 1,024 weights to a count.
  _ = search(flying, 4, :wrap, 16, 4 * 15)
  _ = search(chaotic, 4, :wrap, 16, 0)
  _ = search(shuffled(States.numbered(256), Shape { width: 2, height: 1 }), 4, :wrap, 2, 0)
}
