// A slow, plain model of what it takes to conserve a patterned count. It lists every block of the
// grid, with everything that it could hold.
import ./block_automaton { BlockAutomaton }
import ./grid { Offset }

// `before` and `after` say which weight each cell has.
pub data PlainBlock {
  x: Int,
  y: Int,
  block: Text,
  becomes: Text,
  before: List<Int>,
  after: List<Int>,
}

// By this time, the phase and the boundaries have been through all their combinations.
pub fn repeat_time(run: BlockAutomaton, period: Int) -> Int {
  period * match run.shifts() {
    :diagonal => run.rule.shape.width * run.rule.shape.height
    :cycle(offsets) => offsets.size
  }
}

pub fn plain_blocks(run: BlockAutomaton, period: Int, time: Int) -> List<PlainBlock> {
  (rule, shape, obstacles) = (run.rule, run.rule.shape, run.obstacles())
  corner = match run.shifts() {
    :diagonal => Offset { x: time, y: time }
    :cycle(offsets) => offsets[time % offsets.size]
  }

  var found = List<PlainBlock>()
  for ys in pieces(run, run.grid.height, shape.height, corner.y) {
    for xs in pieces(run, run.grid.width, shape.width, corner.x) {
      places = ys.flat_map(y => xs.map(x => y % shape.height * shape.width + x % shape.width))
      has_obstacle = obstacles.any(cell => xs.has(cell.x) and ys.has(cell.y))
      sits_out = has_obstacle or places.size < shape.width * shape.height
      for block in all_texts(run, xs.size, ys.size) {
        becomes = if sits_out { copy block } else { rule.result_of(block) }
        before = indexes(run, time % period, places, block)
        after = indexes(run, (time + 1) % period, places, becomes)
        found.push(PlainBlock { x: xs[0], y: ys[0], block, becomes, before, after })
      }
    }
  }

  found
}

// Cuts one side of the grid at each boundary.
fn pieces(run: BlockAutomaton, length: Int, block_length: Int, shift: Int) -> List<List<Int>> {
  var found = List<List<Int>>()
  for at in 0..length {
    if at == 0 or (at - shift) % block_length == 0 { found.push([]) }
    found[found.size - 1].push(at)
  }

  if run.edges() is :wrap and shift % block_length != 0 {
    wrapped = found.remove(0)
    found[found.size - 1].extend(wrapped)
  }

  found
}

fn all_texts(run: BlockAutomaton, width: Int, height: Int) -> List<Text> {
  states = run.rule.states
  var texts: List<Text> = [""]
  for at in 0..width * height {
    slash = if at > 0 and at % width == 0 { "/" } else { "" }
    texts = texts.flat_map(text => {
      List.filled_by(states.count(), state => "{text}{slash}{states.symbol(u8(state))}")
    })
  }

  texts
}

fn indexes(run: BlockAutomaton, phase: Int, places: [Int], block: Str) -> List<Int> {
  states = run.rule.states
  place_count = run.rule.shape.width * run.rule.shape.height
  cells = block.char_list().filter_map(symbol => states.find(symbol))
  List.filled_by(cells.size, at => (phase * place_count + places[at]) * states.count() + cells[at])
}
