import random
import ./examples { all_blocks, dots, pair, square }

test "a table is kept as it was written, and its inverse is derived" {
  entries: List<Entry> = [("..", ".#"), (".#", "#."), ("#.", ".."), ("##", "##")]
  rule = BlockRule.new(dots(), pair, entries)
  expect rule.entries() == entries
  expect rule.inverse().entries() == [("..", "#."), (".#", ".."), ("#.", ".#"), ("##", "##")]
  expect rule.inverse().inverse() == rule
}

test "a table that loses information is refused with two blocks that have the same result" {
  falling: List<Entry> = [("#./..", "../#.")]
  expect BlockRule.new(dots(), square, falling, unlisted: :keep) fails :loses_information(
    "../#.",
    "#./..",
    "../#.",
  )
  expect "{RuleError.loses_information("a", "b", "c")}"
    == "the table loses information: a and b both become c"
}

test "a shuffled table is accepted, and refused once any result is repeated" (seed: u32) {
  var rng = random.new(seed)
  states = States.new("abc")
  blocks = all_blocks(states, square)
  var results = copy blocks
  rng.shuffle(edit results)
  var entries = List.filled_by(81, at => (blocks[at], results[at]))
  inverse = BlockRule.new(states, square, entries).inverse()
  expect entries.all(entry => inverse.result_of(entry.1) == entry.0)

  second = rng.between(1, 80)
  first = rng.below(second)
  (earlier, later, shared_result) = (blocks[first], blocks[second], results[first])
  entries[second].1 = shared_result
  expect BlockRule.new(states, square, entries) fails :loses_information(
    earlier, later, shared_result,
  )
}

test "a block with no entry is refused, unless it's to be kept" {
  entries: List<Entry> = [(".#", "#."), ("#.", ".#")]
  expect BlockRule.new(dots(), pair, entries) fails :incomplete("..")
  expect BlockRule.new(dots(), pair, entries, unlisted: :keep).result_of("##") == "##"
}

test "lost information is reported even if the table has gaps" {
  expect BlockRule.new(dots(), pair, [("##", ".#"), (".#", ".#")]) fails :loses_information(
    ".#",
    "##",
    ".#",
  )
}

// Each table mends the fault that was reported for the one before it.
test "of several faults, a malformed one comes first, then a contradiction, a loss and a gap" {
  entries: List<Entry> = [("..", "##"), ("##", "##"), ("##", ".."), ("x.", "..")]
  expect BlockRule.new(dots(), pair, entries) fails :bad_block("x.")
  expect BlockRule.new(dots(), pair, entries[..3], [Symmetry { relabel: "#" }]) fails :bad_relabel(
    "#"
  )
  expect BlockRule.new(dots(), pair, entries[..3]) fails :contradiction("##", ("##", ".."), (1, 2))
  expect BlockRule.new(dots(), pair, entries[..2]) fails :loses_information("..", "##", "##")
  expect BlockRule.new(dots(), pair, entries[..1]) fails :incomplete(".#")
}

test "a refusal's sentence names what's at fault" {
  expect "{RuleError.contradiction("a", ("b", "c"), (1, 2))}"
    == "a would become b by entry 1, but c by entry 2"
  expect "{RuleError.incomplete("a")}" == "the table doesn't say what a becomes"
}

test "an entry may be repeated, but not contradicted" {
  expect BlockRule.new(dots(), pair, [("..", ".."), ("..", "..")], unlisted: :keep).result_of("..")
    == ".."
  expect BlockRule.new(dots(), pair, [
    ("##", "##"),
    ("..", ".."),
    ("..", ".#"),
  ]) fails :contradiction("..", ("..", ".#"), (1, 2))
}

test "a block of another shape or with other symbols is refused" {
  block = each("", "....", "../..\n", "../../", "../../..", ".../.", "..", "x./..")
  expect BlockRule.new(dots(), square, [(block, "../..")]) fails :bad_block(_)
  expect BlockRule.new(dots(), square, [("../..", block)]) fails :bad_block(_)
}

test "a block's rows are measured in symbols, however many bytes those take" {
  entries: List<Entry> = [("é→/..", "../→é"), ("../→é", "é→/..")]
  rule = BlockRule.new(States.new(".é→"), square, entries, unlisted: :keep)
  expect rule.result_of("é→/..") == "../→é"
  expect rule.result_of(each("é/..", "é→./.")) fails :bad_block(_)
}

test "a function can stand for the table, and is checked like one" {
  rule = BlockRule.from_function(States.new("abcd"), square, cells => [
    cells[2],
    cells[0],
    cells[3],
    cells[1],
  ])
  expect rule.result_of("ab/cd") == "ca/db"
  expect BlockRule.from_function(dots(), pair, cells => cells.sorted()) fails :loses_information(
    ".#",
    "#.",
    ".#",
  )
  expect BlockRule.from_function(dots(), pair, _ => [0]) fails :bad_result("..", [0])
  expect BlockRule.from_function(dots(), pair, _ => [0, 2]) fails :bad_result("..", [0, 2])
  expect BlockRule.from_function(dots(), pair, cells => [2 * cells[0], cells[1]]) fails :bad_result(
    "#.",
    [2, 0],
  )
}

test "the caller's function is asked about each block once, and the table keeps that answer" (
  seed: u32,
) {
  var rng = random.new(seed)
  var results = List.filled_by(9, number => (u8(number / 3), u8(number % 3)))
  rng.shuffle(edit results)
  var answers = List<Entry>()
  rule = BlockRule.from_function(States.numbered(3), pair, cells => {
    (left, right) = results[answers.size]
    answers.push(("{cells[0]}{cells[1]}", "{left}{right}"))
    [left, right]
  })

  expect rule.entries() == answers.sorted()
}

test "a table that's too large is refused before it's built" {
  expect BlockRule.new(dots(), Shape { width: 5, height: 5 }, []) fails :too_many_blocks(16_777_216)
  expect BlockRule.new(dots(), square, [], max_blocks: 15) fails :too_many_blocks(15)
  expect BlockRule.from_function(
    dots(),
    square,
    cells => copy cells,
    max_blocks: 15,
  ) fails :too_many_blocks(15)
  expect BlockRule.from_function(dots(), square, cells => copy cells, max_blocks: 16) succeeds
  expect BlockRule.new(
    dots(),
    Shape { width: 1 << 30, height: 1 << 30 },
    [],
  ) fails :too_many_blocks(_)
}

test "with one state there's one block, and counting it takes no longer if it's huge" {
  huge = Shape { width: 1 << 28, height: 1 << 28 }
  expect BlockRule.new(States.new("."), huge, [], unlisted: :keep, max_blocks: 1) succeeds
}
