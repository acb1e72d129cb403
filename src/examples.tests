// Rules, grids, counts and texts that several modules' tests share.
import big { Integer }
import random { Rng }
import ./block_automaton { BlockAutomaton }
import ./block_rule { BlockRule, Entry, Shape }
import ./grid { Edges, Grid, Offset, Side }
import ./patterned_count { PatternedCount }
import ./states { States }
import ./stepper { Shifts }
import ./symmetry { Symmetry }

pub const pair = Shape { width: 2, height: 1 }
pub const square = Shape { width: 2, height: 2 }
pub const triple = Shape { width: 3, height: 1 }

// The sentence with which a call is refused, or "allowed".
pub fn refusal<T, E: Shown>(call: fn() -> T fails E) -> Text {
  _ = call() catch error { return "{error}" }
  "allowed"
}

pub fn dots() -> States { States.new(".#") }
pub fn picture(rows: Str) -> Grid { Grid.parse(dots(), rows.replace("/", "\n")) }
pub fn scattered() -> Grid { picture("#.#./..../#..#/..#.") }
pub fn spots(cells: [(Int, Int)]) -> List<Offset> { cells.map(((x, y)) => Offset { x, y }) }

fn with_turns(entries: [Entry]) -> BlockRule {
  BlockRule.new(dots(), square, entries, [Symmetry { motion: :quarter_turn }], :keep)
}

pub fn billiards() -> BlockRule { with_turns([("#./..", "../.#"), ("#./.#", ".#/#.")]) }

pub fn gas() -> BlockRule {
  with_turns([("#./..", "../.#"), ("#./.#", ".#/#."), ("##/..", "../##"), ("##/#.", ".#/##")])
}

pub fn tron() -> BlockRule { with_turns([("../..", "##/##"), ("##/##", "../..")]) }

pub fn critters() -> BlockRule {
  with_turns([("../..", "##/##"), ("##/##", "../.."), ("#./..", ".#/##"), ("##/#.", "#./..")])
}

// Moves each block's last cell to its front.
pub fn conveyor() -> BlockRule {
  BlockRule.from_function(dots(), triple, cells => [cells[2], cells[0], cells[1]])
}

pub fn momentum() -> PatternedCount {
  PatternedCount.new(dots(), square, 2, [0, 1, 0, -1, 0, 1, 0, -1, 0, -1, 0, 1, 0, -1, 0, 1])
}

// Live cells at even times, and dead ones at odd times.
pub fn alternating() -> PatternedCount {
  PatternedCount.new(dots(), square, 2, [0, 1, 0, 1, 0, 1, 0, 1, 1, 0, 1, 0, 1, 0, 1, 0])
}

pub fn top_difference() -> PatternedCount {
  PatternedCount.new(dots(), square, 1, [0, 1, 0, -1, 0, 0, 0, 0])
}

// Live cells whose place's column is the phase.
pub fn moving_column() -> PatternedCount {
  PatternedCount.new(dots(), triple, 3, [0, 1, 0, 0, 0, 0, 0, 0, 0, 1, 0, 0, 0, 0, 0, 0, 0, 1])
}

// A rule that moves and relabels cells, apart from some blocks whose results are shuffled. With few
// of those it conserves a lot, and with many it conserves nothing.
pub fn random_rule(edit rng: Rng) -> BlockRule {
  width = rng.between(1, 3)
  shape = Shape { width, height: rng.between(1, if width == 3 { 2 } else { 3 }) }
  size = shape.width * shape.height
  states = States.numbered(if rng.chance(0.05) { 1 } else { rng.between(2, max(2, 5 - size / 2)) })

  var origins = List.filled_by(size, slot => slot)
  var labels = List.filled_by(states.count(), state => u8(state))
  rng.shuffle(edit origins)
  if rng.chance(0.4) { rng.shuffle(edit labels) }
  var entries = BlockRule
    .from_function(states, shape, cells => origins.map(slot => labels[cells[slot]]))
    .entries()
  for _ in 0..[0, 0, 1, 1, 2, 3, 40][rng.below(7)] {
    (first, second) = (rng.below(entries.size), rng.below(entries.size))
    held = entries[first].1
    entries[first].1 = entries[second].1
    entries[second].1 = held
  }

  BlockRule.new(states, shape, entries)
}

// From none to nearly every cell, in any order and with repeats.
pub fn random_obstacles(edit rng: Rng, width: Side, height: Side) -> List<Offset> {
  count = [0, 0, 1, 1, 2, 3, width * height / 4, 2 * width * height][rng.below(8)]
  List.filled_by(count, _ => Offset { x: rng.below(width), y: rng.below(height) })
}

// Any edges, shifts and obstacles, on a grid that may be smaller than a block.
pub fn random_run(edit rng: Rng) -> BlockAutomaton {
  rule = random_rule(edit rng)
  edges: Edges = if rng.chance(0.5) { :wrap } else { :walls }
  (width, height) = match edges {
    :wrap => (rule.shape.width * rng.between(1, 2), rule.shape.height * rng.between(1, 2))
    :walls => (rng.between(1, 7), rng.between(1, 5))
  }

  cells = List.filled_by(width * height, _ => u8(rng.below(rule.states.count())))
  offsets =
    List.filled_by(rng.below(5), _ => Offset { x: rng.between(-5, 5), y: rng.between(-5, 5) })
  shifts: Shifts = if offsets.is_empty() { :diagonal } else { :cycle(offsets) }
  grid = Grid.new(rule.states, width, height, cells)
  obstacles = random_obstacles(edit rng, width, height)
  BlockAutomaton.new(rule, grid, edges, shifts, rng.between(-9, 9), obstacles)
}

// A cycle of shifts along the diagonal.
pub fn cycle_of(distances: [Int]) -> Shifts {
  :cycle(distances.map(distance => Offset { x: distance, y: distance }))
}

pub fn small_weights(weights: [Integer]) -> List<Int> {
  weights.map(weight => weight.to_int() else panic("it's small"))
}

// Code points that join their neighbors in each of Unicode's ways, and some that stand alone.
pub table CodePoint    | char: Char {
  dot                  | '.'
  letter               | 'e'
  slash                | '/'
  carriage_return      | '\r'
  line_feed            | '\n'
  byte_order_mark      | '\u{feff}'
  accent               | '\u{301}'
  heart                | '\u{2764}'
  thumb                | '\u{1f44d}'
  emoji_selector       | '\u{fe0f}'
  skin_tone            | '\u{1f3fd}'
  joiner               | '\u{200d}'
  flag_f               | '\u{1f1eb}'
  flag_r               | '\u{1f1f7}'
  hangul_consonant     | '\u{1100}'
  hangul_vowel         | '\u{1161}'
  devanagari_consonant | '\u{915}'
  devanagari_vowel     | '\u{93e}'
  virama               | '\u{94d}'
  arabic_number_sign   | '\u{600}'
}

// A longer one would nearly always be refused as states.
pub type Jumble = List<CodePoint> where it.size <= 5

pub fn jumbled_text(jumble: Jumble) -> Text { jumble.map(point => "{point.char}").join("") }
