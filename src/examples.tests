// Rules, grids and counts that the tests of patterned counts share.
import ./block_rule { BlockRule, Entry, Shape }
import ./grid { Grid }
import ./patterned_count { PatternedCount }
import ./states { States }
import ./symmetry { Symmetry }

pub const square = Shape { width: 2, height: 2 }
pub const triple = Shape { width: 3, height: 1 }

pub fn dots() -> States { States.new(".#") }
pub fn picture(rows: Str) -> Grid { Grid.parse(dots(), rows.replace("/", "\n")) }
pub fn scattered() -> Grid { picture("#.#./..../#..#/..#.") }

fn with_turns(entries: [Entry]) -> BlockRule {
  BlockRule.new(dots(), square, entries, [Symmetry { motion: :quarter_turn }], :keep)
}

pub fn billiards() -> BlockRule { with_turns([("#./..", "../.#"), ("#./.#", ".#/#.")]) }

pub fn gas() -> BlockRule {
  with_turns([("#./..", "../.#"), ("#./.#", ".#/#."), ("##/..", "../##"), ("##/#.", ".#/##")])
}

pub fn tron() -> BlockRule { with_turns([("../..", "##/##"), ("##/##", "../..")]) }

pub fn critters() -> BlockRule {
  with_turns([("../..", "##/##"), ("##/##", "../.."), ("#./..", ".#/##"), ("##/#.", "#./..")])
}

// Moves each block's last cell to its front.
pub fn conveyor() -> BlockRule {
  BlockRule.from_function(dots(), triple, cells => [cells[2], cells[0], cells[1]])
}

pub fn momentum() -> PatternedCount {
  PatternedCount.new(dots(), square, 2, [0, 1, 0, -1, 0, 1, 0, -1, 0, -1, 0, 1, 0, -1, 0, 1])
}

// Live cells at even times, and dead ones at odd times.
pub fn alternating() -> PatternedCount {
  PatternedCount.new(dots(), square, 2, [0, 1, 0, 1, 0, 1, 0, 1, 1, 0, 1, 0, 1, 0, 1, 0])
}

pub fn top_difference() -> PatternedCount {
  PatternedCount.new(dots(), square, 1, [0, 1, 0, -1, 0, 0, 0, 0])
}

// Live cells whose place's column is the phase.
pub fn moving_column() -> PatternedCount {
  PatternedCount.new(dots(), triple, 3, [0, 1, 0, 0, 0, 0, 0, 0, 0, 1, 0, 0, 0, 0, 0, 0, 0, 1])
}
