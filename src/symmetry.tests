import ./block_rule { BlockRule }
import ./entries { Entry }
import ./examples { billiards, dots, pair, square }
import ./rule_error { RuleError }

const turn = Symmetry { motion: :quarter_turn }

fn image_of(block: Str, chosen: Symmetry) -> Text {
  states = States.new("abcdef")
  rows = block.split('/').list()
  cells = rows.join("").char_list().map(symbol => states.find(symbol) else panic("a known symbol"))
  numbering = Numbering.new(6, cells.size, 1 << 16) else panic("six cells fit")
  images = chosen.images(states, Shape { width: rows[0].size, height: rows.size }, numbering)
  number = numbering.checked_number(cells) else panic("a block")
  states.draw(numbering.block(images[number]), rows[0].size, "/")
}

test "each motion moves the cells as its name says" {
  (motion, block, image) = each(
    (Motion.still, "abc/def", "abc/def"),
    (Motion.mirror_left_right, "abc/def", "cba/fed"),
    (Motion.mirror_top_bottom, "abc/def", "def/abc"),
    (Motion.half_turn, "ab/cd/ef", "fe/dc/ba"),
    (Motion.quarter_turn, "ab/cd", "ca/db"),
    (Motion.mirror_falling_diagonal, "ab/cd", "ac/bd"),
    (Motion.mirror_rising_diagonal, "ab/cd", "db/ca"),
  )

  expect image_of(block, Symmetry { motion }) == image
}

// A picture of a block, as its rows.
type Rows = List<List<State>>

fn flipped(rows: Rows) -> Rows { rows.map(row => row.reversed()) }

// Turning clockwise makes each column, read upward, into a row.
fn turned(rows: Rows) -> Rows {
  List.filled_by(rows[0].size, x => rows.reversed().map(row => row[x]))
}

// Every motion is some turns and at most one flip.
fn plain_image(rows: Rows, motion: Motion) -> Rows {
  match motion {
    :still => rows
    :quarter_turn => turned(rows)
    :half_turn => turned(turned(rows))
    :mirror_left_right => flipped(rows)
    :mirror_falling_diagonal => flipped(turned(rows))
    :mirror_top_bottom => flipped(turned(turned(rows)))
    :mirror_rising_diagonal => turned(flipped(rows))
  }
}

// Where each lone cell goes settles a motion, since it only moves cells.
test "each motion moves every cell of every shape as turning and flipping its picture does" {
  (motion, width, height) = (each(Motion.all), each(1..=4), each(1..=4))
  numbering = Numbering.new(2, width * height, 1 << 16) else panic("sixteen cells fit")
  shape = Shape { width, height }
  images = Symmetry { motion }.images(States.numbered(2), shape, numbering) catch error {
    expect error == :not_square(motion)
    expect plain_image(List.filled(height, List.filled(width, u8(0))), motion).size != height
    return
  }

  for lone in 0..width * height {
    rows = List.filled_by(height, y => List.filled_by(width, x => u8(y * width + x == lone)))
    image = numbering.block(images[numbering.number(rows.flat_map(row => row))])
    expect image.chunks(width).map(row => copy row) == plain_image(rows, motion)
  }
}

test "a quarter turn completes a 3 by 3 table with turns, and not with mirror images" {
  // A lone cell moves clockwise around the middle.
  entries: List<Entry> = [("#../.../...", ".#./.../..."), (".#./.../...", "..#/.../...")]
  rule = BlockRule.new(dots(), Shape { width: 3, height: 3 }, entries, [turn], :keep)
  ring = [
    "#../.../...", ".#./.../...", "..#/.../...", ".../..#/...",
    ".../.../..#", ".../.../.#.", ".../.../#..", ".../#../...",
  ]
  for at, block in ring { expect rule.result_of(block) == ring[(at + 1) % 8] }
  expect rule.entries().count(entry => entry.0 != entry.1) == 8
}

test "relabeling lists what each state becomes" {
  expect image_of("aab", Symmetry { relabel: "bcadef" }) == "bbc"
  expect image_of("aab", Symmetry { motion: :half_turn, relabel: "bcadef" }) == "cbb"
}

test "two entries and a quarter turn give the billiard ball machine" {
  expect billiards().entries().filter(entry => entry.0 != entry.1) == [
    ("../.#", "#./.."),
    ("../#.", ".#/.."),
    (".#/..", "../#."),
    (".#/#.", "#./.#"),
    ("#./..", "../.#"),
    ("#./.#", ".#/#."),
  ]
}

test "symmetries are combined with each other" {
  mirrors = [
    Symmetry { motion: :mirror_left_right },
    Symmetry { motion: :mirror_top_bottom },
    Symmetry { relabel: "#." },
  ]
  rule = BlockRule.new(dots(), square, [("#./..", ".#/..")], mirrors, :keep)
  expect rule.result_of("##/#.") == "##/.#"
  expect rule.entries().count(entry => entry.0 != entry.1) == 8
}

test "a mirror can turn arrows around" {
  mirror = Symmetry { motion: :mirror_left_right, relabel: ".><" }
  entries: List<Entry> = [(">.", ".>"), (".>", ">.")]
  rule = BlockRule.new(States.new(".<>"), pair, entries, [mirror], :keep)
  expect rule.result_of(".<") == "<." and rule.result_of("<.") == ".<"
}

test "a relabeling may cycle all 256 states" {
  states = States.numbered(256)
  relabel = states.draw(List.filled_by(256, state => u8((state + 1) % 256)), 256, "")
  rule = BlockRule.new(states, Shape { width: 1, height: 1 }, [("0", "3")], [Symmetry { relabel }])
  for state in 0..256 {
    expect rule.result_of("{states.symbol(u8(state))}") == "{states.symbol(u8((state + 3) % 256))}"
  }
}

test "an entry that contradicts a symmetry is refused" {
  states = dots()

  // The empty block is its own image, so its result has to be too.
  expect BlockRule.new(states, square, [("../..", "#./..")], [turn]) fails :contradiction(
    "../..",
    ("#./..", ".#/.."),
    (0, 0),
  )
  expect BlockRule.new(
    states,
    square,
    [("#./..", "../.#"), ("../.#", "../.#")],
    [turn],
  ) fails :contradiction(_, _, _)
}

test "information that's lost only in the completed table is noticed" {
  expect BlockRule.new(
    dots(),
    square,
    [("#./..", "##/##")],
    [turn],
    :keep,
  ) fails :loses_information("../.#", "../#.", "##/##")
}

test "a symmetry that doesn't fit the block or the states is refused" {
  states = dots()
  motion = each(Motion.quarter_turn, :mirror_falling_diagonal, :mirror_rising_diagonal)
  expect BlockRule.new(states, pair, [], [Symmetry { motion }]) fails RuleError.not_square(motion)
  relabel = each("", "#", "##", "#x", "#..")
  expect BlockRule.new(states, square, [], [Symmetry { relabel }]) fails RuleError.bad_relabel(
    "{relabel}"
  )
}
