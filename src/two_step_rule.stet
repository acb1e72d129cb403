// A rule with two-step memory: a cell's next state comes from its previous state, its current state
// and its neighbors' current states. It's reversible if different previous states always lead to
// different next ones.
import big { Integer }
import ./grid { Offset }
import ./numbering { BlockCount, Numbering, default_max_blocks, number_is_undone, number_of }
import ./pair_counts {
  PairCount, are_enough_for, are_separate, keeps_pairs, keeps_weights, pairs_conserved_by,
}
import ./permutation { Permutation, undoes }
import ./sight { Sight, own_cell }
import ./states { State, StateCount, States }

// The cells that a cell looks at. The named ones go row by row from the top left.
pub type Neighborhood =
  | left_right
  // Above, left, right and below.
  | von_neumann
  // All eight.
  | moore
  // It may list a cell twice, or the cell itself.
  | custom(List<Offset>)

pub fn Neighborhood.offsets(self) -> List<Offset> {
  claim if self is :custom(offsets) { result == offsets }

  steps: List<(Int, Int)> = match self {
    :left_right => [(-1, 0), (1, 0)]
    :von_neumann => [(0, -1), (-1, 0), (1, 0), (0, 1)]
    :moore => [(-1, -1), (0, -1), (1, -1), (-1, 0), (1, 0), (-1, 1), (0, 1), (1, 1)]
    :custom(offsets) => return offsets
  }

  steps.map(((x, y)) => Offset { x, y })
}

// The table is kept as a permutation of blocks that list each neighbor once, the cell, and last its
// previous state. An entry changes only that last one, to the next state.
pub type TwoStepRule {
  pub readonly states: States,
  pub readonly neighbors: List<Offset>,
  internal readonly sight: Sight,
  internal readonly permutation: Permutation,
}
  claim @permutation.numbering.state_count == @states.count()
  claim @sight.listed == @neighbors + [own_cell]
  claim @permutation.numbering.cell_count == @sight.distinct.size + 1
  claim changes_only_last(@permutation.results, @states.count())
  claim changes_only_last(@permutation.sources, @states.count())

pub TwoStepRule is Equal

pub spec fn changes_only_last(results: [u32], base: Int) -> Bool {
  base > 0 and every number in 0..results.size { results[number] / base == number / base }
}

// States are shown by their symbols.
pub type TwoStepError =
  | loses_information(previous: (Char, Char), cell: Char, neighbors: Text, next: Char)
  | unknown_state(Int)
  | too_many_blocks(max_blocks: Int)

pub TwoStepError is Shown {
  fn text(self) -> Text {
    match self {
      :loses_information(previous, cell, neighbors, next) =>
        "the table loses information: '{cell}' among \"{neighbors}\" becomes '{next}' "
          + "whether it was '{previous.0}' or '{previous.1}' before"
      :unknown_state(state) => "the rule returned {state}, which isn't a state"
      :too_many_blocks(max_blocks) =>
        "the table would have more than max_blocks ({max_blocks}) entries"
    }
  }
}

// Builds the table by calling `next(previous, cell, neighbors)` once for each combination of states
// that a grid could have, and refuses it if it can't be inverted. States are passed as Ints, so
// that they can be subtracted.
pub fn TwoStepRule.new(
  states: States,
  neighborhood: Neighborhood,
  next: fn(Int, Int, [Int]) -> Int,
  max_blocks: BlockCount = default_max_blocks,
) -> TwoStepRule fails TwoStepError {
  claim if succeeds {
    result.states == states and result.neighbors == neighborhood.offsets()
  }

  tabulate(states, neighborhood, max_blocks, (cell, neighbors, edit next_states) => {
    for previous in 0..states.count() { next_states.push(next(previous, cell, neighbors)) }
  })
}

// Calls `add_row(cell, neighbors, edit next_states)` once for each combination of states. That adds
// the next state after each previous one, in order.
fn tabulate(
  states: States,
  neighborhood: Neighborhood,
  max_blocks: BlockCount,
  add_row: fn(Int, [Int], edit List<Int>),
) -> TwoStepRule fails TwoStepError {
  neighbors = neighborhood.offsets()
  sight = Sight.new(neighbors)
  numbering = Numbering.new(states.count(), sight.distinct.size + 1, max_blocks)
    else fail :too_many_blocks(max_blocks)
  slots = sight.slots()
  var next_states = List<Int>()
  next_states.reserve(numbering.block_count)
  for number in 0..numbering.block_count by states.count() {
    block = numbering.block(u32(number))
    seen = slots.map(slot => Int(block[slot]))
    add_row(seen[neighbors.size], seen[..neighbors.size], edit next_states)
  }

  from_table(states, sight, numbering, next_states)
}

// This takes no closure, so that the rule's claims are proved whatever a caller's function returns.
fn from_table(states: States, sight: Sight, numbering: Numbering, next_states: [Int]) -> TwoStepRule
    fails TwoStepError {
  require numbering.state_count == states.count(), numbering.cell_count == sight.distinct.size + 1
  require next_states.size == numbering.block_count
  claim succeeds == is_reversible(next_states, states.count())
  claim if succeeds { result.states == states and result.sight == sight }
  claim every seen: [State] {
    every previous: State {
      if succeeds and result.has_entry(seen, previous) {
        next_states.get(number_of(sight.gathered(seen) + [previous], states.count()))
          == Int(result.next_of(seen, previous))
      }
    }
  } by {
    block = sight.gathered(seen) + [previous]
    if numbering.is_block(block) { number_is_undone(block, states.count()) }
  }

  // The two previous states in a refusal do lead to the same next one.
  claim if fails :loses_information(previous, cell, around, next) {
    seen = states.cells_in(around) + [states.state_of(Int(cell))]
    sight.is_possible(seen)
      and previous.0 != previous.1
      and every symbol in [previous.0, previous.1] {
        block = sight.gathered(seen) + [states.state_of(Int(symbol))]
        numbering.is_block(block)
          and next_states.get(number_of(block, states.count())) == Int(states.state_of(Int(next)))
      }
  }

  size = sight.distinct.size
  neighbors = sight.listed[..sight.listed.size - 1]
  base = states.count()
  var results = List<u32>()
  for number, state in next_states {
    invariant results.size == number and changes_only_last(results, base)
    invariant every done in 0..number {
      0 <= next_states[done] < base and results[done] == done / base * base + next_states[done]
    }

    if not (0 <= state < base) { fail :unknown_state(state) }
    results.push(u32(number / base * base + state))
  }

  permutation = Permutation.new(numbering, results) catch collision {
    first = numbering.block(collision.first)
    second = numbering.block(collision.second)
    prove next_states[collision.first] == next_states[collision.second]
    prove second == first[..size] + [second[size]]
    prove number_of(first, base) == collision.first and number_of(second, base) == collision.second
    shown = sight.spread(first[..size])
    prove shown[..neighbors.size] + [shown[neighbors.size]] == shown
    fail :loses_information(
      (states.symbol(first[size]), states.symbol(second[size])),
      states.symbol(shown[neighbors.size]),
      states.draw(shown[..neighbors.size], shown.size, ""),
      states.symbol(u8(next_states[collision.first])),
    )
  }

  TwoStepRule { states, neighbors, sight, permutation }
}

// The table lists the next state for each previous one, in a run of `base` for each cell and
// neighbors.
spec fn is_reversible(next_states: [Int], base: StateCount) -> Bool {
  every j, state in next_states {
    0 <= state < base and every i in 0..j { i / base != j / base or next_states[i] != state }
  }
}

// Makes any rule reversible, by Fredkin's method: the next state is `update(cell, neighbors)` minus
// the previous state, modulo the number of states. `update` is called once for each combination, so
// it may draw its answers at random.
pub fn TwoStepRule.subtracting(
  states: States,
  neighborhood: Neighborhood,
  update: fn(Int, [Int]) -> Int,
  max_blocks: BlockCount = default_max_blocks,
) -> TwoStepRule fails TwoStepError {
  claim if succeeds {
    result.states == states and result.neighbors == neighborhood.offsets()
  }

  base = states.count()
  tabulate(states, neighborhood, max_blocks, (cell, neighbors, edit next_states) => {
    updated = update(cell, neighbors).floor_mod(base)
    for previous in 0..base { next_states.push((updated - previous).floor_mod(base)) }
  })
}

// The rule that gives the previous state when it's passed the next one.
pub fn TwoStepRule.inverse(self) -> TwoStepRule {
  claim result.states == @states and result.neighbors == @neighbors
  claim every seen: [State] {
    every state: State {
      if @has_entry(seen, state) {
        result.next_of(seen, @next_of(seen, state)) == state
          and @next_of(seen, result.next_of(seen, state)) == state
      }
    }
  } by {
    if @has_entry(seen, state) {
      number_is_undone(@sight.gathered(seen) + [state], @states.count())
      key = number_of(@sight.gathered(seen), @states.count())
      entry_is_undone(@permutation.results, @permutation.sources, @states.count(), key, state)
    }
  }

  TwoStepRule {
    states: @states,
    neighbors: @neighbors,
    sight: @sight,
    permutation: @permutation.inverse(),
  }
}

// Looks up one entry. Returns none if a number isn't a state, if there are too many or too few, or
// if a cell that the rule reads twice is given two states.
pub fn TwoStepRule.next(self, previous: Int, cell: Int, neighbors: [Int]) -> Int? {
  claim if result is not none {
    neighbors.size == @neighbors.size
      and every state in neighbors + [cell, previous] { 0 <= state < @states.count() }
  }

  claim every seen: [State] {
    if seen == neighbors + [cell] and 0 <= previous < @states.count() {
      (result is not none) == @has_entry(seen, u8(previous))
    }
  }

  claim every seen: [State] {
    if result is some(found) and seen == neighbors + [cell] {
      found == @next_of(seen, u8(previous))
    }
  }

  if (neighbors + [cell, previous]).any(state => not (0 <= state < @states.count())) { return none }
  cells = try @sight.gather((neighbors + [cell]).map(state => u8(state)))
  Int(@permutation.results[@permutation.numbering.number(cells + [u8(previous)])]) % @states.count()
}

// Returns independent counts of (previous, current) pairs that every entry preserves. Any other
// such count is a sum of multiples of these and of the number of cells. The pair (0, 0) is in none.
pub fn TwoStepRule.conserved_counts(self) -> List<PairCount> {
  claim every count in result {
    count.states == @states and keeps_pairs(@permutation, count.pairs)
  }

  claim are_separate(result)

  // No count is missed.
  claim every weights: [Integer] {
    if keeps_weights(@permutation, weights) { are_enough_for(result, weights, @states.count()) }
  }

  pairs_conserved_by(@permutation, @states)
}

// In proofs, `seen` lists the states of a cell's neighbors, and then its own.

pub spec fn TwoStepRule.has_entry(self, seen: [State], previous: State) -> Bool {
  claim if result {
    @permutation.numbering.is_block(@sight.gathered(seen) + [previous])
  }

  @sight.is_possible(seen)
    and previous < @states.count()
    and every state in seen { state < @states.count() }
}

pub spec fn TwoStepRule.next_of(self, seen: [State], previous: State) -> State {
  key = number_of(@sight.gathered(seen), @states.count())
  next_state(@permutation.results, @states.count(), key, previous)
}

// The last digit of an entry's result.
pub spec fn next_state(results: [u32], base: StateCount, key: Int, state: State) -> State {
  opaque

  claim result < base

  u8(Int(results.get(key * base + state) else 0) % base)
}

proof fn entry_is_undone(first: [u32], second: [u32], base: StateCount, key: Int, state: State) {
  require undoes(second, first), changes_only_last(first, base)
  require key >= 0, state < base, key * base + state < first.size
  claim next_state(second, base, key, next_state(first, base, key, state)) == state
}
