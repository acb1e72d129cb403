import unicode
import ./examples { refusal }
import ./random_inputs { Jumble, jumbled_text }

test "states are numbered in the order of their symbols" {
  states = States.new(".#é")
  expect states.count() == 3 and states.symbol(2) == 'é'
  expect states.find('#') == 1 and states.find('x') is none
}

test "symbols that would make a block ambiguous are refused" {
  expect States.new("") fails :bad_count(0)
  expect States.new("aba") fails :repeated('a')
  expect States.new("a/") fails :reserved('/')
  expect States.new("a\n") fails :reserved('\n')
  expect States.new("a\r") fails :reserved('\r')
}

test "there can be 256 states, each with its own symbol, and no more" {
  states = States.numbered(256)
  symbols = states.draw(List.filled_by(256, state => u8(state)), 256, "")
  expect symbols.starts_with("0123456789abcdefghijklmnopqrstuvwxyzĀ")
  expect States.new(symbols) == states
  expect States.new(symbols + "#") fails :bad_count(257)
}

const heart = "\u{2764}\u{fe0f}"

test "a character of several code points is refused, and shown whole" {
  expect refusal(() => States.new("⬜{heart}"))
    == "'{heart}' is 2 code points, but a state's symbol has to be one"

  (character, size) = each(
    ("\u{1f44d}\u{1f3fd}", 2),
    ("\u{1f1eb}\u{1f1f7}", 2),
    ("\u{1f469}\u{200d}\u{1f52c}", 3),
    ("e\u{301}", 2),
  )
  expect refusal(() => States.new(".{character}"))
    == "'{character}' is {size} code points, but a state's symbol has to be one"
}

test "an emoji or an accented letter of one code point is a state" {
  expect States.new(each("⬜\u{2764}", ".\u{e9}")).count() == 2
}

test "the first character of several code points is reported before any other fault" {
  expect refusal(() => States.new("⬜\u{fe0f}⬛\u{fe0f}"))
    .starts_with("'⬜\u{fe0f}' is 2 code points")
  faulty: Text = each("aa", "/", "\r\n", "a".repeat(257))
  expect refusal(() => States.new(faulty + heart)).starts_with("'{heart}' is 2 code points")
}

test "a carriage return with a line feed is refused as a line break" {
  expect States.new("a\r\n") fails :reserved('\r')
}

test "there's a state for each character that a person sees, or else a refusal" (jumble: Jumble) {
  text = jumbled_text(jumble)
  seen = unicode.graphemes(text).map(character => "{character}")
  if seen.first_where(character => character.char_count() > 1 and character != "\r\n")
      is some(long) {
    expect refusal(() => States.new(text))
      == "'{long}' is {long.char_count()} code points, but a state's symbol has to be one"
  } else if seen.is_empty() {
    expect States.new(text) fails :bad_count(0)
  } else if Set.of(seen).size < seen.size or text.has('/') or text.has('\r') or text.has('\n') {
    expect States.new(text) fails :repeated(_) | :reserved(_)
  } else {
    expect States.new(text).symbols.map(symbol => "{symbol}") == seen
  }
}
