// The sentences that a caller is refused with, and which of several faults is reported.
import reversible {
  BlockAutomaton, BlockRule, Grid, PatternedCount, States, Symmetry, TwoStepAutomaton, TwoStepRule,
}
import /src/examples { billiards, dots, pair, refusal, scattered }

const other_states = "the grid's states aren't the rule's"

test "a text of states is refused in these words" {
  expect refusal(() => States.new("")) == "there must be 1 to 256 states, not 0"
  expect refusal(() => States.new("aba")) == "two states have the symbol 'a'"
  expect refusal(() => States.new("a/"))
    == "a slash or a line break separates rows, so it can't be a state's symbol"
}

test "a grid is refused in these words" {
  expect refusal(() => Grid.parse(dots(), "")) == "a grid can't be 0 by 0 cells"
  expect refusal(() => Grid.parse(dots(), "..\n.")) == "row 1 isn't as long as row 0"
  expect refusal(() => Grid.parse(dots(), ".x")) == "no state has the symbol 'x'"
  expect refusal(() => Grid.new(dots(), 2, 2, [0, 1, 0])) == "the grid needs 4 cells, but has 3"
  expect refusal(() => Grid.new(dots(), 2, 1, [0, 2])) == "there's no state 2"
}

test "a rule is refused in these words" {
  expect refusal(() => BlockRule.new(dots(), pair, [("#", "..")]))
    == `"#" isn't a block of the rule's shape and states`
  expect refusal(() => BlockRule.new(dots(), pair, [], [Symmetry { motion: :quarter_turn }]))
    == "quarter_turn needs a square block"
  expect refusal(() => BlockRule.new(dots(), pair, [], [Symmetry { relabel: "##" }]))
    == `"##" doesn't list each state once`
  expect refusal(() => BlockRule.new(dots(), pair, [], max_blocks: 3))
    == "the table would have more than max_blocks (3) entries"
  expect refusal(() => BlockRule.from_function(dots(), pair, _ => [0, 2]))
    == ".. would become [0, 2], which doesn't fit the rule's shape and states"
  expect refusal(() => TwoStepRule.new(dots(), :left_right, (_, _, _) => 2))
    == "the rule returned 2, which isn't a state"
}

test "a block run is refused for its states, then for its size, and then for its shifts" {
  (swapped, grid) = (Grid.blank(States.new("#."), 3, 2), Grid.blank(dots(), 3, 2))
  expect refusal(() => BlockAutomaton.new(billiards(), swapped, :wrap, :cycle([]))) == other_states
  expect refusal(() => BlockAutomaton.new(billiards(), grid, :wrap, :cycle([])))
    == "a grid whose edges wrap has to be a whole number of blocks wide and high"
  expect refusal(() => BlockAutomaton.new(billiards(), grid, :walls, :cycle([])))
    == "a cycle of shifts needs at least one offset"
}

test "a two-step run is refused for its states, and then for its sizes" {
  rule = TwoStepRule.subtracting(dots(), :left_right, (cell, _) => cell)
  (swapped, previous) = (Grid.blank(States.new("#."), 3, 2), Grid.blank(dots(), 3, 2))
  current = Grid.blank(dots(), 2, 2)
  expect refusal(() => TwoStepAutomaton.new(rule, swapped, current)) == other_states
  expect refusal(() => TwoStepAutomaton.new(rule, previous, current))
    == "the previous grid isn't the size of the current one"
}

test "a check is refused for its count's states, and then for its shape" {
  run = BlockAutomaton.new(billiards(), scattered())
  swapped = PatternedCount.new(States.new("#."), pair, 1, [0, 1, 0, 1])
  count = PatternedCount.new(dots(), pair, 1, [0, 1, 0, 1])
  expect refusal(() => run.find_breach(swapped)) == "the count's states aren't the run's"
  expect refusal(() => run.find_breach(count)) == "the count's block shape isn't the run's"
}
