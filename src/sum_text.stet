// How plain and patterned counts print their weights.
import big { Integer }
import ./states { States }

// Writes a sum such as "[a] + 2[b] - [c]", where [a] is the number of cells in state a.
pub fn sum_text(states: States, weights: [Integer]) -> Text {
  var text = ""
  for state, weight in weights {
    if weight.is_zero() { continue }
    if not text.is_empty() {
      text.add(if weight.negative { " - " } else { " + " })
    } else if weight.negative {
      text.add("-")
    }

    if weight.abs() != Integer.from_int(1) { text.add(weight.abs().decimal()) }
    text.add("[{states.symbol(u8(state))}]")
  }

  if text.is_empty() { "0" } else { text }
}
