import random { Rng }
import ./examples { dots }
import ./random_inputs { random_edges, random_grid }
import ./two_step_automaton { TwoStepAutomaton }
import ./two_step_rule { TwoStepRule }

fn count_texts(rule: TwoStepRule) -> List<Text> { rule.conserved_counts().map(count => "{count}") }

test "if each cell only swaps its two states, every unordered pair is conserved" {
  rule = TwoStepRule.new(dots(), :left_right, (previous, _, _) => previous)
  expect count_texts(rule) == ["[.#] + [#.]", "[##]"]
  total = rule.conserved_counts()[0]
    .total(Grid.parse(rule.states, "..###"), Grid.parse(rule.states, ".#..#"))
  expect total == 3
}

test "rule 90R conserves no count" {
  expect count_texts(
    TwoStepRule.subtracting(dots(), :left_right, (_, neighbors) => neighbors.sum())
  ) == []
}

// How often a cell's previous state differs from a neighbor's current one.
fn energy(run: TwoStepAutomaton) -> Int {
  (width, height) = (run.grid.width, run.grid.height)
  var total = 0
  for y in 0..height {
    for x in 0..width {
      for (column, row) in [(x - 1, y), (x + 1, y), (x, y - 1), (x, y + 1)] {
        neighbor = run.grid.get(column.floor_mod(width), row.floor_mod(height))
        total += Int(run.previous.get(x, y) != neighbor)
      }
    }
  }

  total
}

test "the Q2R magnet has no count, and still conserves its energy" (seed: u32, time: i8) {
  var rng = random.new(seed)
  rule = TwoStepRule.subtracting(dots(), :von_neumann, (_, neighbors) => Int(neighbors.sum() == 2))
  expect count_texts(rule) == []

  grid = random_grid(edit rng, rule.states, 6, 5)
  var run = TwoStepAutomaton.new(rule, grid, grid)
  before = energy(run)
  run.go_to(time)
  expect energy(run) == before
}

test "walls among busy cells are conserved" {
  rule = TwoStepRule.new(States.new(".#W"), :left_right, (previous, cell, neighbors) => {
    if previous == 2 or cell == 2 { previous } else { (previous + neighbors.sum()) % 2 }
  })

  expect count_texts(rule) == ["[.W] + [W.]", "[#W] + [W#]", "[WW]"]
}

test "all 256 states can be counted" {
  rule = TwoStepRule.new(States.numbered(256), :custom([]), (previous, _, _) => previous)
  expect rule.conserved_counts().size == 256 * 257 / 2 - 1
}

// Most cells just return to their previous state, so that something is left to conserve.
fn random_quiet_rule(edit rng: Rng) -> TwoStepRule {
  base = rng.between(1, 4)
  swaps = List.filled_by(rng.below(5), _ => List.filled_by(5, _ => rng.below(base)))
  TwoStepRule.new(States.numbered(base), :left_right, (previous, cell, neighbors) => {
    [.., a, b] = swaps.first_where(chosen => chosen[..3] == neighbors + [cell]) else return previous
    if previous == a { b } else if previous == b { a } else { previous }
  })
}

// The pairs that a cell can come to from this one, if its neighbors are free to be anything.
fn reachable(rule: TwoStepRule, start: Pair) -> Set<Pair> {
  base = rule.states.count()
  var found = Set.of([start])
  for _ in 0..base * base {
    for (previous, cell) in found.keys() {
      for both in 0..base * base {
        found.add(
          (cell, u8(rule.next(previous, cell, [both / base, both % base]) else panic("an entry")))
        )
      }
    }
  }

  found
}

test "the counts are just the sets of pairs that a cell can move among" (seed: u32) {
  var rng = random.new(seed)
  rule = random_quiet_rule(edit rng)
  var pairs = reachable(rule, (0, 0)).keys()
  for count in rule.conserved_counts() {
    expect Set.of(count.pairs) == reachable(rule, count.pairs[0])
    pairs.extend(count.pairs)
  }

  expect pairs.size == rule.states.count().pow(2) and Set.of(pairs).size == pairs.size
}

test "a total stays the same as a grid runs in either direction" (seed: u32, time: i8) {
  var rng = random.new(seed)
  rule = random_quiet_rule(edit rng)
  grids = List.filled_by(2, _ => random_grid(edit rng, rule.states, 20, 1))
  var run = TwoStepAutomaton.new(rule, grids[0], grids[1], random_edges(edit rng))
  run.go_to(time)
  for count in rule.conserved_counts() {
    expect count.total(run.previous, run.grid) == count.total(grids[0], grids[1])
  }
}
