// Totals of all three kinds of count, over grids that may not fit them.
import reversible { Grid, States, TwoStepRule }
import /src/examples { billiards, dots, momentum, picture, refusal }

const other_states = "the grid's states aren't the count's"
const other_size = "the previous grid isn't the size of the current one"

fn read_with(symbols: Str, text: Str) -> Grid { Grid.parse(States.new(symbols), text) }

test "a plain total is refused over a grid with other states" {
  balls = billiards().conserved_counts()[0]
  (line, misread) = (picture("#.#"), read_with(each("#.", ".#o"), "#.#"))
  expect "{balls.total(line)}" == "2"
  expect refusal(() => balls.total(misread)) == other_states
}

test "a patterned total is refused over a grid with other states" {
  count = momentum()
  (line, misread) = (picture("#.#"), read_with(each("#.", ".#o"), "#.#"))
  (time, expected) = each((0, "2"), (1, "-2"))
  expect "{count.total(line, time)}" == expected
  expect refusal(() => count.total(misread, time)) == other_states
}

test "a two-step total is refused for either grid's states, and then for their sizes" {
  count = TwoStepRule.subtracting(dots(), :left_right, (_, _) => 0).conserved_counts()[0]
  expect "{count}" == "[.#] + [#.]"
  expect count.total(picture("#.."), picture("##.")) == 1
  (previous, current, expected) = each(
    (picture("#."), picture("##."), other_size),
    (picture("#/./."), picture("##."), other_size),
    (picture("#../..."), picture("##."), other_size),
    (read_with("#.", "#.."), picture("##."), other_states),
    (picture("#.."), read_with("#.", "##."), other_states),
    (read_with("#.", "#."), picture("##."), other_states),
    (picture("#."), read_with("#.", "##."), other_states),
  )
  expect refusal(() => count.total(previous, current)) == expected
}
