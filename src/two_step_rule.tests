import random
import ./examples { dots, refusal }

test "subtracting makes a reversible rule out of one that forgets everything" {
  rule = TwoStepRule.subtracting(States.new("abc"), :left_right, (_, _) => Int.min_value())
  expect [0, 1, 2].map(previous => rule.next(previous, 0, [0, 0]) else -1) == [1, 0, 2]
  expect rule.inverse() == rule
}

test "subtracting makes a reversible rule out of one that's drawn at random" {
  var rng = random.new(1)
  expect TwoStepRule.subtracting(dots(), :moore, (_, _) => rng.below(2)) succeeds
}

test "subtracting passes on the cell and its neighbors, and takes away the previous state" {
  // Each argument has its own factor, and the answer falls on both sides of the states' range.
  rule = TwoStepRule.subtracting(States.numbered(5), :left_right, (cell, neighbors) => {
    cell + 2 * neighbors[0] - 7 * neighbors[1]
  })

  (previous, cell, left, right) = (each(0..5), each(0..5), each(0..5), each(0..5))
  expect rule.next(previous, cell, [left, right])
    == (35 + cell + 2 * left - 7 * right - previous) % 5
}

test "a custom neighborhood keeps its order, its repeats and the cell itself" {
  offsets = [(2, 0), (-1, 3), (0, 0), (2, 0), (-4, -1)].map(((x, y)) => Offset { x, y })
  expect TwoStepRule.subtracting(dots(), :custom(offsets), (cell, _) => cell).neighbors == offsets
}

fn whole_row() -> Neighborhood { :custom([-1, 0, 1].map(x => Offset { x, y: 0 })) }

test "a cell that's in its own neighborhood has one state, so a reversible rule isn't refused" {
  expect TwoStepRule.new(dots(), whole_row(), (previous, cell, row) => {
    match row.sum() - cell {
      0 | 2 => previous
      1 => 1 - previous
      else => 0
    }
  }) succeeds
}

test "a rule that reads its cell as one of the neighbors has the same counts" {
  rule = TwoStepRule.new(States.new(".#W"), whole_row(), (previous, _, row) => {
    if previous == 2 or row[1] == 2 { previous } else { (previous + row[0] + row[2]) % 2 }
  })

  expect rule.conserved_counts().map(count => "{count}") == ["[.W] + [W.]", "[#W] + [W#]", "[WW]"]
}

// Every way to put some cells in states below `base`.
fn all_lists(base: Int, size: Int) -> List<List<Int>> {
  List.filled_by(base.pow(size), number => List.filled_by(size, at => number / base.pow(at) % base))
}

// Up to five offsets in a 2 by 2 square, so that they often repeat or name the cell itself.
fn crowded_offsets(edit rng: random.Rng) -> List<Offset> {
  List.filled_by(rng.below(6), _ => Offset { x: rng.below(2), y: rng.below(2) })
}

// The neighbors and then the cell, as the top left cell of each such square sees them.
fn real_views(offsets: [Offset], base: Int) -> Set<List<Int>> {
  Set.of(all_lists(base, 4).map(square => offsets.map(at => square[2 * at.y + at.x]) + [square[0]]))
}

test "a table has an entry for just what a cell could see in a grid" (seed: u32) {
  var rng = random.new(seed)
  offsets = crowded_offsets(edit rng)
  var answers = Map<List<Int>, Int>()
  rule = TwoStepRule.subtracting(States.numbered(3), :custom(offsets), (cell, neighbors) => {
    answer = rng.below(3)
    expect answers.put(neighbors + [cell], answer) is none
    answer
  })

  expect Set.of(answers.keys()) == real_views(offsets, 3)
  for seen in all_lists(3, offsets.size + 1) {
    expect rule.next(0, seen[offsets.size], seen[..offsets.size]) == answers.get(seen)
  }
}

test "a refusal shows the neighbors as the caller listed them, and as a grid could have them" (
  seed: u32,
) {
  var rng = random.new(seed)
  offsets = crowded_offsets(edit rng)
  views = real_views(offsets, 3).keys()
  faulty = views[rng.below(views.size)]
  digits = faulty.map(state => "{state}").join("")
  (shown_cell, shown_neighbors) = (Char(digits[offsets.size]), digits[..offsets.size])
  expect TwoStepRule.new(States.numbered(3), :custom(offsets), (previous, cell, neighbors) => {
    if neighbors + [cell] == faulty { min(previous, 1) } else { previous }
  }) fails :loses_information(('1', '2'), shown_cell, shown_neighbors, '1')
}

test "the table has what the function returned, and its inverse gives back the previous state" {
  rule = TwoStepRule.new(States.numbered(4), :left_right, (previous, cell, neighbors) => {
    (previous + cell + 2 * neighbors[0] + 3 * neighbors[1]) % 4
  })

  (previous, cell, left, right) = (each(0..4), each(0..4), each(0..4), each(0..4))
  next = (previous + cell + 2 * left + 3 * right) % 4
  expect rule.next(previous, cell, [left, right]) == next
  expect rule.inverse().next(next, cell, [left, right]) == previous
}

test "the caller's function is asked each question once, and the table keeps that answer" (
  seed: u32,
) {
  var rng = random.new(seed)
  base = rng.between(1, 4)
  states = States.numbered(base)
  (neighborhood, size) = each((Neighborhood.left_right, 2), (:von_neumann, 4))

  var updates = List<(List<Int>, Int)>()
  subtracted = TwoStepRule.subtracting(states, neighborhood, (cell, neighbors) => {
    answer = rng.between(-9, 9)
    updates.push((neighbors + [cell], answer))
    answer
  })

  update_of = Map.of_pairs(updates)
  expect updates.size == base.pow(size + 1) and update_of.size == updates.size

  var asked = Set<List<Int>>()
  spelled_out = TwoStepRule.new(states, neighborhood, (previous, cell, neighbors) => {
    expect asked.add(neighbors + [cell, previous])
    (update_of[neighbors + [cell]] - previous).floor_mod(base)
  })

  expect asked.size == base.pow(size + 2) and subtracted == spelled_out
}

fn forgetful_rule() -> TwoStepRule {
  TwoStepRule.new(States.new("abc"), :left_right, (previous, cell, neighbors) => {
    if previous == 2 and cell == 1 and neighbors == [0, 2] { 0 } else { previous }
  })
}

test "a table that loses information is refused with two previous states that have one result" {
  expect forgetful_rule() fails :loses_information(('a', 'c'), 'b', "ac", 'a')
  expect refusal(() => forgetful_rule())
    .ends_with(`'b' among "ac" becomes 'a' whether it was 'a' or 'c' before`)
}

test "a result that isn't a state is refused" {
  state = each(-1, 2, 256)
  expect TwoStepRule.new(dots(), :moore, (_, _, _) => state) fails TwoStepError.unknown_state(state)
}

test "a table that's too large is refused before it's built" {
  expect TwoStepRule.subtracting(
    States.numbered(6),
    :moore,
    (cell, _) => cell,
  ) fails :too_many_blocks(16_777_216)
}

test "the caller's limit on a table is exact" {
  states = dots()
  expect TwoStepRule.subtracting(states, :left_right, (cell, _) => cell, max_blocks: 16) succeeds
  expect TwoStepRule.subtracting(
    states,
    :left_right,
    (cell, _) => cell,
    max_blocks: 15,
  ) fails :too_many_blocks(15)
}

test "there's no entry for numbers that aren't states, or for another neighborhood" {
  rule = TwoStepRule.subtracting(dots(), :left_right, (cell, _) => cell)
  expect rule.next(2, 0, [0, 0]) is none
    and rule.next(0, -1, [0, 0]) is none
    and rule.next(0, 0, [0]) is none
}

test "the named neighborhoods go row by row" {
  var square = List<Offset>()
  for y in -1..=1 {
    for x in -1..=1 { square.push(Offset { x, y }) }
  }

  expect Neighborhood.moore.offsets() == square.filter(at => at.x != 0 or at.y != 0)
  expect Neighborhood.von_neumann.offsets() == square.filter(at => at.x.abs() + at.y.abs() == 1)
  expect Neighborhood.left_right.offsets() == square.filter(at => at.x != 0 and at.y == 0)
}
