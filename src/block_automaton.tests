import random { Rng }
import ./examples { all_blocks, billiards, pair, picture }
import ./random_inputs { Room, Start, random_start }
import ./shape { Shape }
import ./states { States }

test "a ball flies along a diagonal, and around the edges" {
  var run = BlockAutomaton.new(billiards(), picture("#.../..../..../...."))
  run.forward(3)
  expect run.grid == picture("..../..../..../...#") and run.time == 3
  run.forward()
  expect run.grid == picture("#.../..../..../....")
  run.backward(6)
  expect run.grid == picture("..../..../..#./....") and run.time == -2
  run.backward()
  expect run.grid == picture("..../.#../..../....") and run.time == -3
}

test "a run may start at the furthest time, and step beyond it" {
  time = each(1 << 62, -(1 << 62))
  start = BlockAutomaton.new(billiards(), picture("#.../..../..../...."), time: time)
  var later = copy start, earlier = copy start
  later.forward(3)
  expect later.grid == picture("..../..../..../...#") and later.time == time + 3
  earlier.backward(3)
  expect earlier.grid == picture("..../.#../..../....") and earlier.time == time - 3
}

test "a ball bounces off walls, in a grid of any size" {
  var run = BlockAutomaton.new(billiards(), picture("#../.../..."), edges: :walls)
  run.forward(3)
  expect run.grid == picture(".../.../..#")
  run.forward()
  expect run.grid == picture(".../.#./...")
}

test "boundaries follow the caller's cycle, from the caller's time" {
  swap_cells = BlockRule.from_function(States.new("abcd"), pair, cells => cells.reversed())
  shifts: Shifts = :cycle([Offset { x: 0, y: 0 }, Offset { x: 0, y: 0 }, Offset { x: 1, y: 0 }])
  var run =
    BlockAutomaton.new(swap_cells, Grid.parse(swap_cells.states, "abcd"), shifts: shifts, time: -3)
  for row in ["badc", "abcd", "dcba", "cdab"] {
    run.forward()
    expect "{run.grid}" == row
  }
}

test "a run that can't be cut into blocks is refused" {
  expect BlockAutomaton.new(
    billiards(),
    picture(each(".../...", "..", "././.")),
  ) fails :blocks_dont_fit
  expect BlockAutomaton.new(billiards(), picture("../.."), shifts: :cycle([])) fails :no_shifts
  expect BlockAutomaton.new(billiards(), Grid.blank(States.new("#."), 2, 2)) fails :different_states
}

// What a caller passes in. The plain step reads only this, so a run can't make it agree.
data Setup { shape: Shape, table: Map<Text, Text>, start: Start }

// Any shuffled table, on any grid that it's allowed on.
fn random_setup(edit rng: Rng) -> Setup {
  shape = Shape { width: rng.between(1, 3), height: rng.between(1, 3) }
  states = States.numbered(rng.between(1, if shape.width * shape.height > 4 { 2 } else { 4 }))
  blocks = all_blocks(states, shape)
  var results = copy blocks
  rng.shuffle(edit results)

  Setup {
    shape,
    table: Map.of_pairs(List.filled_by(blocks.size, at => (blocks[at], results[at]))),
    start: random_start(edit rng, states, shape, Room { blocks: 3, width: 8, height: 8 }),
  }
}

fn Setup.run(self) -> BlockAutomaton {
  entries = @table.map((block, becomes) => (block, becomes))
  @start.run(BlockRule.new(@start.grid.states, @shape, entries))
}

fn random_automaton(edit rng: Rng) -> BlockAutomaton { random_setup(edit rng).run() }

fn Setup.corner_at(self, time: Int) -> Offset {
  match @start.shifts {
    :diagonal => Offset { x: time, y: time }
    :cycle(offsets) => offsets[time.floor_mod(offsets.size)]
  }
}

// Moves the start on a step by the table as text, trying each cell as a block's corner.
fn Setup.plain_step(edit self) {
  grid = @start.grid
  corner = @corner_at(@start.time)
  for top in 0..grid.height {
    for left in 0..grid.width {
      if (left - corner.x) % @shape.width != 0 or (top - corner.y) % @shape.height != 0 { continue }
      crosses_edge = left + @shape.width > grid.width or top + @shape.height > grid.height
      if crosses_edge and @start.edges is :walls { continue }

      var block = "", spots = List<(Int, Int)>()
      for y in top..top + @shape.height {
        if y > top { block.add("/") }
        for x in left..left + @shape.width {
          spots.push((x % grid.width, y % grid.height))
          block.push_char(
            grid.states.symbol(grid.get(x % grid.width, y % grid.height) else panic("inside"))
          )
        }
      }

      if @start.obstacles.any(cell => spots.has((cell.x, cell.y))) { continue }
      for at, symbol in @table[block].replace("/", "").char_list() {
        @start.grid.set(spots[at].0, spots[at].1, grid.states.find(symbol) else panic("a state"))
      }
    }
  }

  @start.time += 1
}

test "each step does what the caller's table, edges, shifts and obstacles say" (seed: u32) {
  var rng = random.new(seed)
  var plain = random_setup(edit rng)
  var run = plain.run(), at_once = plain.run()
  for _ in 0..4 {
    plain.plain_step()
    run.forward()
    expect run.grid == plain.start.grid and run.time == plain.start.time
  }

  at_once.forward(4)
  expect at_once == run
}

test "going back to the starting time, by any route, restores every cell" (
  seed: u32,
  moves: List<i8>,
) {
  var rng = random.new(seed)
  start = random_automaton(edit rng)
  var run = copy start
  for move in moves {
    if move >= 0 { run.forward(Size(move)) } else { run.backward(-Int(move)) }
  }

  run.go_to(start.time)
  expect run == start
}

test "a grid, its obstacles and its time are enough to go back" (seed: u32) {
  var rng = random.new(seed)
  start = random_automaton(edit rng)
  var run = copy start
  run.forward(7)
  var resumed =
    BlockAutomaton.new(run.rule, run.grid, run.edges(), run.shifts(), run.time, run.obstacles())
  resumed.backward(7)
  expect resumed == start
}

test "the inverse rule takes a ball onward, unless the shifts are reversed" {
  start = picture("#...../....../....../....../....../......")
  var run = BlockAutomaton.new(billiards(), start)
  run.forward(2)
  expect run.grid == picture("....../....../..#.../....../....../......")

  var onward = BlockAutomaton.new(run.rule.inverse(), run.grid)
  onward.forward(2)
  expect onward.grid == picture("....../....../....../....../....#./......")

  reversed: Shifts = :cycle([Offset { x: 1, y: 1 }, Offset { x: 0, y: 0 }])
  var back = BlockAutomaton.new(run.rule.inverse(), run.grid, shifts: reversed)
  back.forward(2)
  expect back.grid == start
}

test "the inverse rule retraces any run, given its shifts in reverse order" (seed: u32) {
  var rng = random.new(seed)
  setup = random_setup(edit rng)
  steps = rng.between(1, 7)
  var run = setup.run()
  run.forward(steps)

  reversed: Shifts = :cycle(List.filled_by(steps, step => setup.corner_at(run.time - 1 - step)))
  var back = BlockAutomaton.new(
    run.rule.inverse(),
    run.grid,
    setup.start.edges,
    reversed,
    0,
    setup.start.obstacles,
  )
  back.forward(steps)
  expect back.grid == setup.start.grid
}
