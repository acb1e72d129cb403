// The random grids, runs and texts that several modules' tests share.
import random { Rng }
import ./block_automaton { BlockAutomaton }
import ./block_rule { BlockRule }
import ./grid { Edges, Grid, Offset, Side }
import ./shape { Shape }
import ./states { States }
import ./stepper { Shifts }

pub fn random_grid(edit rng: Rng, states: States, width: Side, height: Side) -> Grid {
  Grid.new(
    states,
    width,
    height,
    List.filled_by(width * height, _ => u8(rng.below(states.count()))),
  )
}

pub fn random_edges(edit rng: Rng) -> Edges {
  if rng.chance(0.5) { :wrap } else { :walls }
}

// From none to nearly every cell, in any order and with repeats.
fn random_obstacles(edit rng: Rng, width: Side, height: Side) -> List<Offset> {
  count = [0, 0, 1, 1, 2, 3, width * height / 4, 2 * width * height][rng.below(8)]
  List.filled_by(count, _ => Offset { x: rng.below(width), y: rng.below(height) })
}

// What a caller passes to start a block run, apart from the rule.
pub data Start { grid: Grid, edges: Edges, shifts: Shifts, time: Int, obstacles: List<Offset> }

// How large a grid may be drawn: in blocks a side if it wraps, and in cells if it has walls.
pub data Room { blocks: Int, width: Int, height: Int }

// Any edges, shifts and obstacles, on a grid that may be smaller than a block.
pub fn random_start(edit rng: Rng, states: States, shape: Shape, room: Room) -> Start {
  edges = random_edges(edit rng)
  (width, height) = match edges {
    :wrap => (shape.width * rng.between(1, room.blocks), shape.height * rng.between(1, room.blocks))
    :walls => (rng.between(1, room.width), rng.between(1, room.height))
  }

  offsets =
    List.filled_by(rng.below(5), _ => Offset { x: rng.between(-5, 5), y: rng.between(-5, 5) })
  Start {
    grid: random_grid(edit rng, states, width, height),
    edges,
    shifts: if offsets.is_empty() { :diagonal } else { :cycle(offsets) },
    time: rng.between(-9, 9),
    obstacles: random_obstacles(edit rng, width, height),
  }
}

pub fn Start.run(self, rule: BlockRule) -> BlockAutomaton {
  BlockAutomaton.new(rule, @grid, @edges, @shifts, @time, @obstacles)
}

// A rule that moves and relabels cells, apart from some blocks whose results are shuffled. With few
// of those it conserves a lot, and with many it conserves nothing.
pub fn random_moving_rule(edit rng: Rng) -> BlockRule {
  width = rng.between(1, 3)
  shape = Shape { width, height: rng.between(1, if width == 3 { 2 } else { 3 }) }
  size = shape.width * shape.height
  states = States.numbered(if rng.chance(0.05) { 1 } else { rng.between(2, max(2, 5 - size / 2)) })

  var origins = List.filled_by(size, slot => slot)
  var labels = List.filled_by(states.count(), state => u8(state))
  rng.shuffle(edit origins)
  if rng.chance(0.4) { rng.shuffle(edit labels) }
  var entries = BlockRule
    .from_function(states, shape, cells => origins.map(slot => labels[cells[slot]]))
    .entries()
  for _ in 0..[0, 0, 1, 1, 2, 3, 40][rng.below(7)] {
    (first, second) = (rng.below(entries.size), rng.below(entries.size))
    held = entries[first].1
    entries[first].1 = entries[second].1
    entries[second].1 = held
  }

  BlockRule.new(states, shape, entries)
}

// Its grid is small enough for the plain model, which tries everything in every block.
pub fn random_run(edit rng: Rng) -> BlockAutomaton {
  rule = random_moving_rule(edit rng)
  random_start(edit rng, rule.states, rule.shape, Room { blocks: 2, width: 7, height: 5 }).run(rule)
}

// Code points that join their neighbors in each of Unicode's ways, and some that stand alone.
pub table CodePoint    | char: Char {
  dot                  | '.'
  letter               | 'e'
  slash                | '/'
  carriage_return      | '\r'
  line_feed            | '\n'
  byte_order_mark      | '\u{feff}'
  accent               | '\u{301}'
  heart                | '\u{2764}'
  thumb                | '\u{1f44d}'
  emoji_selector       | '\u{fe0f}'
  skin_tone            | '\u{1f3fd}'
  joiner               | '\u{200d}'
  flag_f               | '\u{1f1eb}'
  flag_r               | '\u{1f1f7}'
  hangul_consonant     | '\u{1100}'
  hangul_vowel         | '\u{1161}'
  devanagari_consonant | '\u{915}'
  devanagari_vowel     | '\u{93e}'
  virama               | '\u{94d}'
  arabic_number_sign   | '\u{600}'
}

// A longer one would nearly always be refused as states.
pub type Jumble = List<CodePoint> where it.size <= 5

pub fn jumbled_text(jumble: Jumble) -> Text { jumble.map(point => "{point.char}").join("") }
