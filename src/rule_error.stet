// Why a block rule is refused.
import ./states { State }
import ./symmetry { Motion }

// Blocks are written as they are in an Entry. Entries are numbered from 0.
pub type RuleError =
  | loses_information(first: Text, second: Text, result: Text)
  | contradiction(block: Text, results: (Text, Text), entries: (Int, Int))
  | incomplete(block: Text)
  | bad_block(Text)
  | bad_result(block: Text, cells: List<State>)
  | not_square(Motion)
  | bad_relabel(Text)
  | too_many_blocks(max_blocks: Int)

pub RuleError is Shown {
  fn text(self) -> Text {
    match self {
      :loses_information(first, second, shared_result) =>
        "the table loses information: {first} and {second} both become {shared_result}"
      :contradiction(block, results, entries) =>
        "{block} would become {results.0} by entry {entries.0}, "
          + "but {results.1} by entry {entries.1}"
      :incomplete(block) => "the table doesn't say what {block} becomes"
      :bad_block(block) => "\"{block}\" isn't a block of the rule's shape and states"
      :bad_result(block, cells) => "{block} would become {cells.map(cell => Int(cell))}, "
        + "which doesn't fit the rule's shape and states"
      :not_square(motion) => "{motion.name} needs a square block"
      :bad_relabel(symbols) => "\"{symbols}\" doesn't list each state once"
      :too_many_blocks(max_blocks) =>
        "the table would have more than max_blocks ({max_blocks}) entries"
    }
  }
}
