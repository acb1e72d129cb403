import random
import ./examples { dots }
import ./random_inputs { Jumble, jumbled_text, random_grid }

test "a grid is read and written a line to a row" {
  grid = Grid.parse(States.new(".é"), "é..\r\n.éé\n")
  expect grid.width == 3 and grid.height == 2 and grid.cells == [1, 0, 0, 0, 1, 1]
  expect "{grid}" == "é..\n.éé"
}

test "a byte order mark that isn't a state is skipped" {
  expect Grid.parse(dots(), "\u{feff}#.").cells == [1, 0]
}

test "text that isn't a rectangle of known symbols is refused" {
  states = dots()
  expect Grid.parse(states, "") fails :bad_size(0, 0)
  expect Grid.parse(states, "..\n.\n...") fails :uneven_row(1)
  expect Grid.parse(states, ".x") fails :unknown_symbol('x')
}

test "cells that don't fit the size or the states are refused" {
  states = dots()
  expect Grid.new(states, -1, -1, [0]) fails :bad_size(-1, -1)
  expect Grid.new(states, 1 << 40, 1 << 40, []) fails :bad_size(_, _)
  expect Grid.new(states, 2, 2, [0, 1, 0]) fails :wrong_cell_count(4, 3)
  expect Grid.new(states, 2, 1, [0, 2]) fails :unknown_state(2)
  expect Grid.new(states, 2, 1, [7, 0]) fails :unknown_state(7)
}

test "any grid is read back from its text" (seed: u32) {
  var rng = random.new(seed)
  states = States.numbered(rng.between(1, 256))
  (width, height) = (rng.between(1, 9), rng.between(1, 9))
  grid = random_grid(edit rng, states, width, height)
  expect Grid.parse(states, "{grid}") == grid
}

test "a cell is set and read by its column and row" {
  var grid = Grid.blank(dots(), 3, 2)
  grid.set(2, 0, 1)
  expect grid.set(3, 0, 1) fails :outside(3, 0)
  expect grid.set(0, 0, 2) fails :unknown_state(2)
  expect "{grid}" == "..#\n..."
  expect grid.get(2, 0) == 1 and grid.get(-1, 1) is none and grid.get(0, 2) is none
}

test "a grid is read back from its text, even if its symbols are invisible" {
  states = States.new(each(" #", "\t#", "\u{feff}#", "\u{2028}#", "\u{0}#"))
  grid = Grid.new(states, 2, 3, [0, 1, 1, 0, 0, 0])
  expect Grid.parse(states, "{grid}") == grid
}

test "two cells that print as one flag are read back as two" {
  states = States.new("\u{1f1eb}.\u{1f1f7}")
  line = Grid.new(states, 2, 1, [0, 2])
  expect states.count() == 3 and "{line}" == "\u{1f1eb}\u{1f1f7}"
  expect Grid.parse(states, "{line}") == line
}

test "a grid is read back from its text, even if its symbols join" (jumble: Jumble, seed: u32) {
  states = States.new(jumbled_text(jumble)) catch _ { return }
  var rng = random.new(seed)
  (width, height) = (rng.between(1, 5), rng.between(1, 5))
  grid = random_grid(edit rng, states, width, height)
  expect Grid.parse(states, "{grid}") == grid
}
