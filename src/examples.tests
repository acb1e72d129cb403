// The fixed rules, grids and counts that several modules' tests share, and helpers to read answers.
import big { Integer }
import ./block_rule { BlockRule }
import ./entries { Entry }
import ./grid { Grid, Offset }
import ./patterned_count { PatternedCount }
import ./shape { Shape }
import ./states { States }
import ./stepper { Shifts }
import ./symmetry { Symmetry }

pub const pair = Shape { width: 2, height: 1 }
pub const square = Shape { width: 2, height: 2 }
pub const triple = Shape { width: 3, height: 1 }

// The sentence with which a call is refused, or "allowed".
pub fn refusal<T, E: Shown>(call: fn() -> T fails E) -> Text {
  _ = call() catch error { return "{error}" }
  "allowed"
}

pub fn dots() -> States { States.new(".#") }
pub fn picture(rows: Str) -> Grid { Grid.parse(dots(), rows.replace("/", "\n")) }
pub fn scattered() -> Grid { picture("#.#./..../#..#/..#.") }
pub fn spots(cells: [(Int, Int)]) -> List<Offset> { cells.map(((x, y)) => Offset { x, y }) }

fn with_turns(entries: [Entry]) -> BlockRule {
  BlockRule.new(dots(), square, entries, [Symmetry { motion: :quarter_turn }], :keep)
}

pub fn billiards() -> BlockRule { with_turns([("#./..", "../.#"), ("#./.#", ".#/#.")]) }

pub fn gas() -> BlockRule {
  with_turns([("#./..", "../.#"), ("#./.#", ".#/#."), ("##/..", "../##"), ("##/#.", ".#/##")])
}

pub fn tron() -> BlockRule { with_turns([("../..", "##/##"), ("##/##", "../..")]) }

pub fn critters() -> BlockRule {
  with_turns([("../..", "##/##"), ("##/##", "../.."), ("#./..", ".#/##"), ("##/#.", "#./..")])
}

// Moves each block's last cell to its front.
pub fn conveyor() -> BlockRule {
  BlockRule.from_function(dots(), triple, cells => [cells[2], cells[0], cells[1]])
}

pub fn momentum() -> PatternedCount {
  PatternedCount.new(dots(), square, 2, [0, 1, 0, -1, 0, 1, 0, -1, 0, -1, 0, 1, 0, -1, 0, 1])
}

// Live cells at even times, and dead ones at odd times.
pub fn alternating() -> PatternedCount {
  PatternedCount.new(dots(), square, 2, [0, 1, 0, 1, 0, 1, 0, 1, 1, 0, 1, 0, 1, 0, 1, 0])
}

pub fn top_difference() -> PatternedCount {
  PatternedCount.new(dots(), square, 1, [0, 1, 0, -1, 0, 0, 0, 0])
}

// Live cells whose place's column is the phase.
pub fn moving_column() -> PatternedCount {
  PatternedCount.new(dots(), triple, 3, [0, 1, 0, 0, 0, 0, 0, 0, 0, 1, 0, 0, 0, 0, 0, 0, 0, 1])
}

// Every block of this shape, as text and in the table's order.
pub fn all_blocks(states: States, shape: Shape) -> List<Text> {
  BlockRule.new(states, shape, [], unlisted: :keep).entries().map(entry => entry.0)
}

// A cycle of shifts along the diagonal.
pub fn cycle_of(distances: [Int]) -> Shifts {
  :cycle(distances.map(distance => Offset { x: distance, y: distance }))
}

pub fn small_weights(weights: [Integer]) -> List<Int> {
  weights.map(weight => weight.to_int() else panic("it's small"))
}
