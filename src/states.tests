test "states are numbered in the order of their symbols" {
  states = States.new(".#é")
  expect states.count() == 3 and states.symbol(2) == 'é'
  expect states.find('#') == 1 and states.find('x') is none
}

test "symbols that would make a block ambiguous are refused" {
  expect States.new("") fails :bad_count(0)
  expect States.new("aba") fails :repeated('a')
  expect States.new("a/") fails :reserved('/')
  expect States.new("a\n") fails :reserved('\n')
  expect States.new("a\r") fails :reserved('\r')
}

test "there can be 256 states, each with its own symbol, and no more" {
  states = States.numbered(256)
  symbols = states.draw(List.filled_by(256, state => u8(state)), 256, "")
  expect symbols.starts_with("0123456789abcdefghijklmnopqrstuvwxyzĀ")
  expect States.new(symbols) == states
  expect States.new(symbols + "#") fails :bad_count(257)
}
