// Totals of all three kinds of count, over grids that may not fit them.
import reversible { Grid, States, TwoStepRule }
import /src/examples { billiards, dots, momentum, picture }

const other_states = "the grid's states aren't the count's"
const other_size = "the previous grid isn't the size of the current one"

// The total or its refusal, as a caller would show it.
fn shown<T: Shown, E: Shown>(total: fn() -> T fails E) -> Text {
  answer = total() catch error { return "{error}" }
  "{answer}"
}

fn read_with(symbols: Str, text: Str) -> Grid { Grid.parse(States.new(symbols), text) }

test "a plain total is refused over a grid with other states" {
  balls = billiards().conserved_counts()[0]
  (line, misread) = (picture("#.#"), read_with(each("#.", ".#o"), "#.#"))
  expect shown(() => balls.total(line)) == "2"
  expect shown(() => balls.total(misread)) == other_states
}

test "a patterned total is refused over a grid with other states" {
  count = momentum()
  (line, misread) = (picture("#.#"), read_with(each("#.", ".#o"), "#.#"))
  (time, expected) = each((0, "2"), (1, "-2"))
  expect shown(() => count.total(line, time)) == expected
  expect shown(() => count.total(misread, time)) == other_states
}

test "a two-step total is refused for either grid's states, and then for their sizes" {
  count = TwoStepRule.subtracting(dots(), :left_right, (_, _) => 0).conserved_counts()[0]
  expect "{count}" == "[.#] + [#.]"
  (previous, current, expected) = each(
    (picture("#.."), picture("##."), "1"),
    (picture("#."), picture("##."), other_size),
    (picture("#/./."), picture("##."), other_size),
    (picture("#../..."), picture("##."), other_size),
    (read_with("#.", "#.."), picture("##."), other_states),
    (picture("#.."), read_with("#.", "##."), other_states),
    (read_with("#.", "#."), picture("##."), other_states),
    (picture("#."), read_with("#.", "##."), other_states),
  )
  expect shown(() => count.total(previous, current)) == expected
}
