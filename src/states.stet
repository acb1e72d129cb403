// The finite set of states that a cell can be in.
import unicode

// A state is its position in a set of States, counting from 0.
pub type State = u8

// A cell is stored in one byte.
pub const max_states = 256

pub type StateCount = Int where 1 <= it <= max_states

// Each state has a symbol, by which blocks and grids are written as text.
pub type States { symbols: List<Char> } where 1 <= symbols.size <= max_states
  claim every j in 0..@symbols.size {
    every i in 0..j { @symbols[i] != @symbols[j] }
  }
  claim every symbol in @symbols { symbol != '/' }

pub States is Equal

pub type StatesError = bad_count(Int) | repeated(Char) | reserved(Char) | several_code_points(Text)

pub StatesError is Shown {
  fn text(self) -> Text {
    match self {
      :bad_count(count) => "there must be 1 to {max_states} states, not {count}"
      :repeated(symbol) => "two states have the symbol '{symbol}'"
      :reserved(_) => "a slash or a line break separates rows, so it can't be a state's symbol"
      :several_code_points(seen) =>
        "'{seen}' is {seen.char_count()} code points, but a state's symbol has to be one"
    }
  }
}

// Makes a state for each character. With ".#", state 0 is '.' and state 1 is '#'. What a person
// sees as one character has to be one code point, which many emoji aren't.
pub fn States.new(symbols: Str) -> States fails StatesError {
  claim if succeeds { result.symbols == symbols.char_list() }

  for seen in unicode.graphemes(symbols) {
    // Unicode joins CR and LF too, but they're refused below as a line break.
    if seen.char_count() > 1 and seen != "\r\n" { fail :several_code_points(seen) }
  }

  chars = symbols.char_list()
  if not (1 <= chars.size <= max_states) { fail :bad_count(chars.size) }
  for at, symbol in chars {
    if symbol is '/' | '\n' | '\r' { fail :reserved(symbol) }
    if chars[..at].has(symbol) { fail :repeated(symbol) }
  }

  States { symbols: chars }
}

// Makes states for callers who work with numbers, such as gray levels. Their symbols are 0 to 9,
// a to z, and then the letters from U+0100 on.
pub fn States.numbered(count: StateCount) -> States {
  States { symbols: List.filled_by(count, numbered_symbol) }
}

fn numbered_symbol(state: Int) -> Char {
  code = if state < 10 {
    0x30 + state
  } else if state < 36 {
    0x61 + state - 10
  } else {
    0x100 + state - 36
  }

  Char.of(u32(code)) else panic("every code point below the surrogates is a character")
}

pub fn States.count(self) -> StateCount { @symbols.size }

pub fn States.symbol(self, state: State) -> Char {
  require state < @count()
  claim @state_of(Int(result)) == state

  @symbols[state]
}

// Returns the state that has this symbol.
pub fn States.find(self, symbol: Char) -> State? {
  claim (result is not none) == @has_symbol(Int(symbol))
  claim if result is some(state) { state == @state_of(Int(symbol)) and @symbol(state) == symbol }

  u8(try @symbols.find(symbol))
}

// Writes cells as rows of `width` symbols, with a separator between the rows.
internal fn States.draw(self, cells: [State], width: Int, separator: Str) -> Text {
  require width >= 1, every cell in cells { cell < @count() }
  claim if separator == "/" or separator == "" { @cells_in(result) == cells }

  var text = ""
  for at, cell in cells {
    invariant if separator == "/" or separator == "" { @cells_in(text) == cells[..at] }

    proof cells_in_join(self, text, separator)
    if at > 0 and at % width == 0 { text.add(separator) }
    proof utf8_push(text, Int(@symbol(cell)))
    prove @state_of(Int(@symbol(cell))) == cell
    text.push_char(@symbol(cell))
  }

  text
}

internal spec fn States.has_symbol(self, code: Int) -> Bool {
  any symbol in @symbols { Int(symbol) == code }
}

// The cells that a block's text lists, without the slashes between its rows.
internal spec fn States.cells_in(self, text: [u8]) -> [State] { @cells_named(utf8_chars(text)) }

internal spec fn States.cells_named(self, codes: [Int]) -> [State] {
  codes.filter(code => code != '/').map(code => @state_of(code))
}

// The state whose symbol has this code point, or 0 if there's none.
internal spec fn States.state_of(self, code: Int) -> State {
  u8(@symbols.find_where(symbol => Int(symbol) == code) else 0)
}

proof fn cells_in_join(states: States, first: [u8], second: [u8]) {
  require is_utf8(first)
  claim states.cells_in(first + second) == states.cells_in(first) + states.cells_in(second)
}
