import random { Rng }
import ./block_automaton { BlockAutomaton }
import ./block_rule { BlockRule }
import ./entries { Entry }
import ./examples { all_blocks, billiards, pair, small_weights }
import ./matrix { rank }
import ./random_inputs { random_edges, random_grid }
import ./shape { Shape }

fn count_texts(rule: BlockRule) -> List<Text> { rule.conserved_counts().map(count => "{count}") }

// A rule on pairs of cells in which each of these entries also runs the other way.
fn chemistry(symbols: Str, reactions: [Entry]) -> BlockRule {
  entries = reactions + reactions.map(entry => (entry.1, entry.0))
  BlockRule.new(States.new(symbols), pair, entries, unlisted: :keep)
}

test "the billiard ball machine conserves its balls" { expect count_texts(billiards()) == ["[#]"] }

test "reactions conserve atoms and charge, and not molecules" {
  expect count_texts(chemistry(".aA", [("aa", "A.")])) == ["[a] + 2[A]"]
  expect count_texts(chemistry(".pn", [("pn", "..")])) == ["[p] - [n]"]
  expect count_texts(chemistry(".abc", [("ab", "c.")])) == ["[a] + [c]", "[b] + [c]"]
}

test "a rule may conserve nothing but the number of cells" {
  expect count_texts(chemistry(".#", [("..", "##")])) == []
  expect count_texts(chemistry(".", [])) == []
}

test "a total is the sum of the cells' weights" {
  rule = chemistry(".pn", [("pn", "..")])
  expect rule.conserved_counts()[0].total(Grid.parse(rule.states, "nnp\n.n."))
    == Integer.from_int(-2)
}

// A rule that shuffles some blocks among others of the same weight, so that it conserves something.
fn random_conserving_rule(edit rng: Rng) -> BlockRule {
  states = States.numbered(rng.between(2, 6))
  shape = Shape { width: rng.between(1, 3), height: 1 }
  planted = List.filled_by(states.count(), _ => rng.between(-3, 3))
  blocks = all_blocks(states, shape)
  share = rng.float()
  chosen = blocks.filter(_ => rng.chance(share))
  var entries = List<Entry>()
  for _, group in chosen.group_by(block => plain_weight(states, planted, block)) {
    var results = copy group
    rng.shuffle(edit results)
    for at, block in group { entries.push((block, results[at])) }
  }

  BlockRule.new(states, shape, entries, unlisted: :keep)
}

fn plain_weight(states: States, weights: [Int], block: Str) -> Int {
  block.char_list().sum(symbol => weights[states.find(symbol) else panic("a state")])
}

test "the counts are preserved by every entry, are independent, and miss nothing" (seed: u32) {
  var rng = random.new(seed)
  rule = random_conserving_rule(edit rng)
  states = rule.states
  found = rule.conserved_counts().map(count => small_weights(count.weights))
  for (block, becomes) in rule.entries() {
    expect found.all(
      weights => plain_weight(states, weights, block) == plain_weight(states, weights, becomes)
    )
  }

  changes = rule.entries().map(((block, becomes)) => List.filled_by(states.count(), state => {
    symbol = "{states.symbol(u8(state))}"
    becomes.count(symbol) - block.count(symbol)
  }))

  expect rank(found + [List.filled(states.count(), 1)]) == found.size + 1
  expect found.size + 1 == states.count() - rank(changes)
}

test "each count is in lowest terms, and its text gives its weights" (seed: u32) {
  var rng = random.new(seed)
  rule = random_conserving_rule(edit rng)
  for count in rule.conserved_counts() {
    var weights = List.filled(rule.states.count(), 0), common = 0
    for term in "{count}".replace("+ ", "").replace("- ", "-").words() {
      (factor, rest) = term.cut('[')
      state = rest?.trim_suffix("]").to_int() else panic("a state in brackets")
      weights[state] = match factor {
        "" => 1
        "-" => -1
        else => factor.to_int() else panic("a number")
      }

      common = common.gcd(weights[state])
    }

    expect weights == small_weights(count.weights) and common == 1
  }
}

test "a total stays the same as a grid runs in either direction" (seed: u32, time: i8) {
  var rng = random.new(seed)
  rule = random_conserving_rule(edit rng)
  start = random_grid(edit rng, rule.states, 12, 2)
  var run = BlockAutomaton.new(rule, start, random_edges(edit rng))
  run.go_to(time)
  expect rule.conserved_counts().all(count => count.total(run.grid) == count.total(start))
}
