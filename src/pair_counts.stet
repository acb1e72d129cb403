// Finds the counts that a two-step rule never changes. With two-step memory, all that there is to
// know about a cell is its pair of states (previous, current), so those pairs are what's counted.
import big { Integer }
import graph { UnionFind }
import ./grid { Grid }
import ./permutation { Permutation }
import ./states { State, StateCount, States, max_states }
import ./total_error { TotalError }
import ./two_step_rule { changes_only_last, next_state }
import ./weights { weight_at }

// A cell's previous and current states.
pub type Pair = (State, State)

// Counts the cells that have one of these pairs. In other words, they weigh 1 and the rest weigh 0.
pub type PairCount { pub readonly states: States, pub readonly pairs: List<Pair> }

pub PairCount is Equal

// Writes a sum such as "[ab] + [ba]", where [ab] is the number of cells that were a and are b.
pub PairCount is Shown {
  fn text(self) -> Text {
    @pairs.map(pair => "[{@states.symbol(pair.0)}{@states.symbol(pair.1)}]").join(" + ")
  }
}

pub fn PairCount.total(self, previous: Grid, grid: Grid) -> Int fails TotalError {
  claim succeeds
    == (previous.states == @states
      and grid.states == @states
      and previous.width == grid.width
      and previous.height == grid.height)
  claim if succeeds { result == pair_total(@pairs, previous.cells, grid.cells) }

  if previous.states != @states or grid.states != @states { fail :different_states }
  if previous.width != grid.width or previous.height != grid.height { fail :different_sizes }
  counted = Set.of(@pairs)
  var total = 0
  for index, cell in grid.cells { total += Int(counted.has((previous.cells[index], cell))) }
  total
}

// Solves for the counts that TwoStepRule.conserved_counts describes. An entry turns one pair into
// another, so a count has to weigh alike all the pairs that entries join.
pub fn pairs_conserved_by(permutation: Permutation, states: States) -> List<PairCount> {
  proved require permutation.numbering.cell_count >= 2
  claim every count in result {
    count.states == states and keeps_pairs(permutation, count.pairs)
  }

  claim are_separate(result)
  claim every weights: [Integer] {
    if keeps_weights(permutation, weights) {
      are_enough_for(result, weights, permutation.numbering.state_count)
    }
  }

  base = permutation.numbering.state_count
  results = permutation.results
  var joined = UnionFind.new()
  for number, becomes in results {
    invariant every done in 0..number {
      joined.smallest_in_set(pair_index(pair_before(u32(done), base)))
        == joined.smallest_in_set(pair_index(pair_after(results[done], base)))
    }

    invariant every weights: [Integer] {
      if keeps_weights(permutation, weights) {
        every index in 0..max_states * base {
          weight_at(weights, index) == weight_at(weights, joined.smallest_in_set(index))
        }
      }
    }

    _ = joined.union(
      pair_index(pair_before(u32(number), base)),
      pair_index(pair_after(becomes, base)),
    )
  }

  labels = joined.labels(max_states * base)
  all_pairs =
    List.filled_by(max_states * base, index => (u8(index / max_states), u8(index % max_states)))
  pairs = all_pairs.filter(pair => pair.1 < base)
  prove every pair: Pair {
    if pair.0 < base and pair.1 < base { pairs.has(pair) }
  } by {
    if pair.0 < base { prove all_pairs[pair_index(pair)] == pair }
  }

  counts_by_label(pairs, labels, states)
}

// Makes a count of each label's pairs, apart from the label of (0, 0).
fn counts_by_label(pairs: [Pair], labels: [Size], states: States) -> List<PairCount> {
  proved require labels.size > 0 and every pair in pairs { pair_index(pair) < labels.size }
  claim are_separate(result)
  claim every count in result {
    count.states == states and is_group(count.pairs, pairs, labels)
  }

  claim every pair in pairs {
    labels[pair_index(pair)] == labels[0] or any count in result { count.pairs.has(pair) }
  }

  groups = pairs.group_by(pair => labels[pair_index(pair)])
  var counts = List<PairCount>()
  for label, members in groups {
    invariant every count in counts {
      count.states == states
        and is_group(count.pairs, pairs, labels)
        and not _rest.has(label_of(count.pairs[0], labels))
    }

    invariant every pair in pairs {
      _rest.has(labels[pair_index(pair)])
        or labels[pair_index(pair)] == labels[0]
        or any count in counts { count.pairs.has(pair) }
    }

    prove every pair: Pair {
      members.has(pair) == (pairs.has(pair) and label_of(pair, labels) == label)
    }

    if label != labels[0] { counts.push(PairCount { states, pairs: members }) }
  }

  counts
}

spec fn label_of(pair: Pair, labels: [Size]) -> Size { labels.get(pair_index(pair)) else 0 }

// The members are all the pairs that have one label.
spec fn is_group(members: [Pair], pairs: [Pair], labels: [Size]) -> Bool {
  members.size > 0 and every pair: Pair {
    members.has(pair)
      == (pairs.has(pair) and label_of(pair, labels) == label_of(members[0], labels))
  }
}

// Pairs are numbered as if there were the most states that there can be. So no two have the same
// number, whatever they hold, and neither this nor the claims need to know the number of states.
fn pair_index(pair: Pair) -> Size { Int(pair.0) * max_states + pair.1 }

// An entry's block ends with the cell and its previous state, and its result with the cell and its
// next state.
fn pair_before(block: u32, base: StateCount) -> Pair {
  (u8(Int(block) % base), u8(Int(block) / base % base))
}

fn pair_after(becomes: u32, base: StateCount) -> Pair {
  (u8(Int(becomes) / base % base), u8(Int(becomes) % base))
}

// How many cells have one of these pairs.
pub spec fn pair_total(pairs: [Pair], previous: [State], current: [State]) -> Int {
  range_list(0, current.size)
    .count(index => pairs.has((previous.get(index) else 0, current.get(index) else 0)))
}

// No entry moves a cell into or out of these pairs.
pub spec fn keeps_pairs(permutation: Permutation, pairs: [Pair]) -> Bool {
  every number, becomes in permutation.results {
    (cell, previous) = last_two(permutation, number)
    (same_cell, next) = last_two(permutation, becomes)
    pairs.has((previous, cell)) == pairs.has((same_cell, next))
  }
}

// No entry changes a cell's weight.
pub spec fn keeps_weights(permutation: Permutation, weights: [Integer]) -> Bool {
  every number, becomes in permutation.results {
    (cell, previous) = last_two(permutation, number)
    pair_weight(weights, (previous, cell)) == pair_weight(weights, last_two(permutation, becomes))
  }
}

// Each count has a pair, no two share one, and none has (0, 0). So they're independent.
pub spec fn are_separate(counts: [PairCount]) -> Bool {
  every j, count in counts {
    count.pairs.size > 0 and not count.pairs.has((0, 0)) and every i in 0..j {
      every pair in count.pairs { not counts[i].pairs.has(pair) }
    }
  }
}

// The pairs of each count weigh the same, and those in no count weigh as (0, 0) does. If the counts
// are separate, that makes the weights a combination of them and the number of cells.
pub spec fn are_enough_for(counts: [PairCount], weights: [Integer], base: StateCount) -> Bool {
  (every count in counts {
    every pair in count.pairs {
      pair_weight(weights, pair) == pair_weight(weights, count.pairs[0])
    }
  })
    and every pair: Pair {
      if pair.0 < base and pair.1 < base {
        pair_weight(weights, pair) == pair_weight(weights, (0, 0))
          or any count in counts { count.pairs.has(pair) }
      }
    }
}

// Weights are listed with room for every pair of bytes, so that no two pairs share one.
spec fn pair_weight(weights: [Integer], pair: Pair) -> Int {
  weight_at(weights, Int(pair.0) * 256 + pair.1)
}

spec fn last_two(permutation: Permutation, number: Int) -> (State, State) {
  opaque
  block = permutation.numbering.cells_of(number)
  if block.size < 2 { (0, 0) } else { (block[block.size - 2], block[block.size - 1]) }
}

proof fn pairs_end_blocks(permutation: Permutation, number: Int) {
  spec base = permutation.numbering.state_count
  spec ending = last_two(permutation, number)

  require permutation.numbering.cell_count >= 2, 0 <= number < permutation.results.size

  about last_two(permutation, number)
  claim pair_before(u32(number), base) == (ending.1, ending.0)
  claim pair_after(u32(number), base) == ending
}

pub proof fn entry_keeps_pairs(permutation: Permutation, pairs: [Pair], key: Int, previous: State) {
  spec base = permutation.numbering.state_count
  spec cell = u8(key % base)

  require permutation.numbering.cell_count >= 2,
    keeps_pairs(permutation, pairs),
    changes_only_last(permutation.results, base)
  require key >= 0, previous < base, key * base + previous < permutation.results.size

  claim pairs.has((previous, cell))
    == pairs.has((cell, next_state(permutation.results, base, key, previous)))
}
