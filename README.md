# reversible
A Stet package for cellular automata that run backward. You give it a set of cell states and a rule. It completes the rule under the symmetries that you choose, refuses it if it loses information, runs it in either direction without keeping history, and finds the weighted counts of states that it never changes. For block rules, those include counts like momentum, whose weights depend on place and time.

Add it to your project with `stet add DIR local/reversible`, where DIR is this folder.

```stet
import local/reversible { BlockAutomaton, BlockRule, Entry, Grid, Shape, States, Symmetry }

fn main() {
  // The billiard ball machine: a lone ball crosses its block, and two that meet turn aside.
  states = States.new(".#")
  entries: List<Entry> = [("#./..", "../.#"), ("#./.#", ".#/#.")]
  turns = [Symmetry { motion: :quarter_turn }]
  rule = BlockRule.new(states, Shape { width: 2, height: 2 }, entries, turns, unlisted: :keep)

  start = Grid.parse(states, "#.....\n......\n...#..\n.....#")
  var run = BlockAutomaton.new(rule, start)
  run.forward(1000)
  Console.print("{run.grid}")
  for count in rule.conserved_counts() { Console.print("{count} = {count.total(run.grid)}") }

  run.backward(1000)
  Console.print("{run.grid == start}")
}
```
After the grid, that prints `[#] = 3` and `true`.

demo/main.stet dissolves a picture into a gas and brings it back. Build it with `stet build demo/main.stet -o tmp/demo`, and run `tmp/demo`, or `tmp/demo --play` for an animation.

## States and grids
`States.new(".#")` makes a state for each character, and `States.numbered(16)` is for work with numbers. A cell is a byte, so there can be 256 states. `Grid.parse`, `Grid.new` and `Grid.blank` make a grid, which has `get`, `set` and `cells`, and prints as text. A line of cells is a grid that's one high.

**A symbol has to be one Unicode code point.** Many characters that look like one (extended grapheme clusters) are several, such as ❤️, a flag, an emoji with a skin tone, or a letter with a separate accent. `States.new` refuses those, and its `StatesError` shows the first: `'❤️' is 2 code points, but a state's symbol has to be one`. That heart is U+2764 and an invisible U+FE0F, and U+2764 alone is accepted. Grids, blocks and relabelings are read one code point to a symbol, so a printed grid reads back the same even if two of its cells look joined.

## Block rules
A block can be any rectangle, and is written row by row with slashes between the rows.

| Call | What it does |
|-|-|
| `BlockRule.new(states, shape, entries, symmetries, unlisted)` | Completes a table under the symmetries and all their combinations. A block that still has no result is refused, or with `unlisted: :keep` stays as it is. |
| `BlockRule.from_function(states, shape, cells => …)` | Makes the table by calling your function on each block. |
| `rule.entries()`, `rule.result_of(block)` | Read the completed table. |
| `rule.inverse()` | The rule that turns each result back into its block. This undoes the table alone, so to rewind a run, use `run.backward(steps)`. A run of the inverse needs the shifts in reverse order to retrace it. |
| `rule.conserved_counts()` | Independent counts, such as `[a] + 2[A]`, where `[a]` is the number of cells in state a. Each has `weights` and `total(grid)`, which are `big.Integer`s. The first state always weighs 0, since the number of cells never changes anyway. |
| `BlockAutomaton.new(rule, grid, edges, shifts, time, obstacles)` | Starts a run, which has `forward(steps)`, `backward(steps)`, `go_to(time)`, `grid`, `time` and `obstacles()`. It can go back past its start. |

- **A symmetry** has a `motion`, a `relabel` or both. The motions are `:quarter_turn`, `:half_turn`, `:mirror_left_right`, `:mirror_top_bottom`, `:mirror_falling_diagonal` and `:mirror_rising_diagonal`. `relabel` lists what each state becomes, so for the states `".<>"`, `Symmetry { motion: :mirror_left_right, relabel: ".><" }` also turns the arrows around.
- **A refusal** is a `RuleError`, which prints as a sentence: `the table loses information: ../#. and #./.. both become ../#.`
- **A total is refused** with a `TotalError` unless the grid has the count's states, in the same order: `the grid's states aren't the count's`. That goes for every kind of count.
- **Block boundaries** move one cell right and one down at each step. `shifts: :cycle(offsets)` chooses other positions. To resume a run, keep its `time` as well as its grid.
- **Retracing with the inverse** starts from the last step's shift. Two steps of the billiard rule above take a ball from (0, 0) to (2, 2) on a 6 by 6 grid. From there, two steps of its inverse take the ball on to (4, 4) with the usual shifts, and back to (0, 0) with the cycle (1, 1), (0, 0).
- **Edges** are `:wrap` by default, which needs a whole number of blocks each way. With `:walls` a grid can be any size, and a block that would cross an edge sits out that step.

## Obstacles
A run of a block rule can have obstacles, which stay where they are for the whole run. A block that has one among its cells sits out that step, so all of its cells stay as they are.

```stet
import local/reversible { BlockAutomaton, BlockRule, Entry, Grid, Offset, Shape, States, Symmetry }

fn main() {
  states = States.new(".#")
  entries: List<Entry> = [("#./..", "../.#"), ("#./.#", ".#/#.")]
  turns = [Symmetry { motion: :quarter_turn }]
  rule = BlockRule.new(states, Shape { width: 2, height: 2 }, entries, turns, unlisted: :keep)

  // The divider is column 4, with a hole in rows 2 to 4. Its cells hold # so that it shows.
  start = Grid.parse(states, """
    #.#.#....
    ....#....
    #........
    ..#......
    .........
    ..#.#....
    ....#....
    """)
  divider = [0, 1, 5, 6].map(y => Offset { x: 4, y })
  var run = BlockAutomaton.new(rule, start, :walls, obstacles: divider)
  run.forward(4)
  Console.print("{run.grid}")
}
```
One ball has gone through the hole:
```text
..#.#....
.#..#.#..
...#.....
.........
.........
...##....
....#....
```
- **An obstacle is a cell,** given by its column `x` and row `y`, from 0 at the top left. It isn't a state. Its cell may hold any state, and the grid reads and prints as usual.
- **The list** may be in any order, and may give a cell twice. `run.obstacles()` returns each once, row by row and from left to right. Pass them in again to resume the run.
- **One outside the grid** is refused, even where the edges wrap, unless there's another reason to refuse the run. The `StartError` gives the first in your list: `the obstacle at (4, 0) is outside the grid`.
- **A hole has to fit the blocks** that go through it. With 2 by 2 blocks and the usual shifts, a hole in a divider that's one cell thick needs three cells.

## Counts that depend on place and time
In a lattice gas, which way a particle is going depends on where it is and on the step. So momentum is a *patterned count*, which has a period, and a weight for each phase, place and state.

```stet
import local/reversible {
  BlockAutomaton, BlockRule, Entry, Grid, PatternedCount, Shape, States, Symmetry,
}

fn main() {
  states = States.new(".#")
  square = Shape { width: 2, height: 2 }
  entries: List<Entry> =
    [("#./..", "../.#"), ("#./.#", ".#/#."), ("##/..", "../##"), ("##/#.", ".#/##")]
  gas = BlockRule.new(states, square, entries, [Symmetry { motion: :quarter_turn }], :keep)
  start = Grid.parse(states, "#.#.\n....\n#..#\n..#.")
  var run = BlockAutomaton.new(gas, start)

  // A particle is going right where its column plus the phase is even, and left where it's odd.
  weights = [0, 1, 0, -1, 0, 1, 0, -1, 0, -1, 0, 1, 0, -1, 0, 1]
  momentum = PatternedCount.new(states, square, 2, weights)
  Console.print("{momentum}")
  Console.print("conserved: {run.find_breach(momentum) is none}")
  run.forward(1001)
  Console.print("{momentum.total(start, 0)}, and later {momentum.total(run.grid, run.time)}")

  walled = BlockAutomaton.new(gas, start, :walls)
  if walled.find_breach(momentum) is some(breach) { Console.print("{breach}") }

  for count in run.patterned_counts(2) { Console.print("\n{count}") }
}
```
```text
phase 0: [#], -[#] / [#], -[#]
phase 1: -[#], [#] / -[#], [#]
conserved: true
3, and later 3
at time 1, # at (0, 0) stays as it is, and weighs -1 before and 1 after

phase 0: [#]
phase 1: [#]

phase 0: 0, [#] / 0, [#]
phase 1: [#], 0 / [#], 0

phase 0: 0, 0 / [#], [#]
phase 1: [#], [#] / 0, 0
```
The search finds the number of particles, the number going left and the number going up. Momentum is the first minus twice the second.

| Call | What it does |
|-|-|
| `run.patterned_counts(period)` | Finds independent counts that the run conserves. Any other is a combination, maybe with fractions, of these and of weights that ignore the state. A search with more than 1,024 weights to a count is refused. |
| `PatternedCount.new(states, shape, period, weights)` | Makes a count from weights that are listed by phase, then row, then column, then state. `from_integers` does the same from `big.Integer`s. |
| `run.find_breach(count)` | Returns none if the run conserves the count. Otherwise it returns a block that breaks it at the earliest `time` from 0 up, with its top left cell `x` and `y`, the `block`, what it `becomes`, `weight_before` and `weight_after`. |
| `count.weights`, `count.total(grid, time)` | The weights, and the sum of a grid's, as `big.Integer`s. |

- **The phase** is the time modulo the period, and is never negative. The period needn't match the cycle of shifts.
- **A cell's place** is its column and row in the grid, modulo the block's width and height. Places don't move with the boundaries.
- **A run conserves a count** if at every time, every block, whatever it holds, weighs what its result does at the next phase. The cells of a block that sits out, at a wall or an obstacle, count as a block that stays as it is. So the answer depends on the rule, shifts, edges, obstacles and grid size, and not on the run's cells or present time. One obstacle is enough to break the gas's momentum.
- **A search lists** the rule's plain counts first, then enough counts that are the same at every place to cover all such, and then the rest. In each, the first state weighs 0 throughout phase 0, the weights have no common factor, and the first that isn't 0 is positive.
- **A refusal** is a `PatternError`. Besides a search that's too large, it's for a period below 1, the wrong number of weights, or checking a count whose states or block shape aren't the run's. A total over a grid with other states is refused with a `TotalError`.

## Two-step rules
Here a cell's next state depends on its previous state, its current state and its neighbors. `TwoStepRule.subtracting` makes any rule reversible, by subtracting the previous state from your function's answer, modulo the number of states.

```stet
import local/reversible { Grid, States, TwoStepAutomaton, TwoStepRule }

fn main() {
  states = States.new(".#")
  rule = TwoStepRule.subtracting(states, :left_right, (_, neighbors) => neighbors.sum())
  var run = TwoStepAutomaton.new(rule, Grid.blank(states, 7, 1), Grid.parse(states, "...#..."))
  run.forward(3)
  Console.print("{run.grid}")  // #.#.#.#
  run.backward(3)
  Console.print("{run.grid}")  // ...#...
}
```
- `TwoStepRule.new(states, neighborhood, (previous, cell, neighbors) => …)` takes any rule, and refuses one in which two previous states lead to the same next one. `inverse()` and `next(…)` work on its table.
- Your function is called once for each combination of its arguments, while the table is built. So `subtracting` can be given one that draws its answers at random.
- A neighborhood is `:left_right`, `:von_neumann`, `:moore` or `:custom(offsets)`. With `edges: :walls`, a neighbor outside the grid is in state 0.
- `conserved_counts()` counts cells by their (previous, current) pair of states, as in `[.#] + [#.]`. Each has `total(run.previous, run.grid)`. That's refused with a `TotalError` if either grid's states aren't the count's, or else if the grids differ in width or height.
- An empty list of counts doesn't mean that nothing is conserved, since they leave out what neighbors share. The Q2R magnet (`subtracting` with `:von_neumann`, from 1 if exactly two neighbors are `#` and otherwise 0) has no counts, yet on a grid that wraps it conserves its energy, which is how often a cell's previous state differs from a neighbor's current one.

## Size and speed
A table has an entry for every block. One of more than 2^24 entries is refused, unless you raise `max_blocks`, which goes up to 2^32. At 2^24, building a rule took up to 3 seconds, and as long again for each symmetry. Finding its counts took up to 8 seconds, and starting a run up to 4 seconds and 900 MB. Those were all for two states in a 24-cell block, and fewer cells cost less.

A patterned count has period × cells in a block × states weights, and a search allows 1,024. A check has no limit. Neither takes longer on a larger grid, but each reads the whole table once, even for a count that breaks at time 0. A table that's shuffled at random was the slowest kind with many states. These times are for the slowest of several kinds of rule:

| States | Block | Period | Weights | Search | Check |
|-|-|-|-|-|-|
| 16 | 2 by 2 | 2 | 128 | 0.04 s | 0.02 s |
| 2 | 2 by 2 | 128 | 1,024 | 0.2 s | under 0.001 s |
| 16 | 2 by 2 | 16 | 1,024 | 0.6 s | 0.02 s |
| 256 | 2 by 1 | 2 | 1,024 | 1 s, or 7 s if shuffled | 0.5 s, or 3 s if shuffled |
| 2 | 24 cells | 21 | 1,008 | 19 s | 14 s |
| 256 | 3 by 1 | 1 | 768 | 14 s, or 68 s if shuffled | 4 s, or 66 s if shuffled |

On one core, a step of a 1920 by 1080 grid took 2 to 3 ms with 2 by 2 blocks, 5 ms with 3 by 3, and 9 ms for a two-step rule with eight neighbors.

With 100,000 obstacles in that grid, a step of a block rule took up to half as long again, and starting the run took about 3 ms. A run that has obstacles keeps a byte for each cell of the grid, and 16 for each obstacle. For 2 by 2 blocks at period 128, those obstacles added up to 0.1 s to a search or a check, and an obstacle in every cell added 0.7 s.

## What's proved
The proofs cover every rule and grid, for calls that return. They rely on the claims of Stet's own `big`, `graph` and standard library.

**Running,** for both kinds of automaton (proved.stet)
- Any number of steps forward and then as many backward restores every cell, and so does going backward first.
- A run starts with the rule, grids, edges, shifts, time and obstacles that you passed, and is refused only if they don't fit together. An obstacle outside the grid is always refused. Obstacles read back once each, row by row and from left to right.
- A step of a block rule replaces each block as the table says, with the boundaries where your shifts put them at that time. A block that has an obstacle or would cross a wall is left as it is, and no other sits out.
- An obstacle's cell has the same state at every time, forward and backward.
- A step of a two-step rule gives each cell the table's entry for its previous state, its state and the cells at the rule's offsets, wrapped or walled.

**States**
- When `States.new` accepts your text, the symbols are its code points, in your order.

**Tables**
- The rule that `BlockRule.new` returns has every entry that you wrote, and obeys every symmetry on every block, kept ones included. It has nothing that doesn't follow from those, or from `unlisted: :keep`.
- No rule loses information, and `inverse()` undoes its rule on every entry, for both kinds.
- When `BlockRule.new` refuses a table for losing information, the refusal holds two different blocks and a result that your table really gives to both. It reports a contradiction only if no table could have your entries and symmetries, and a missing block only if nothing gives it a result.
- `BlockRule.new` never accepts a malformed block or symmetry, and never calls a table malformed that isn't. It refuses a table as too large just when it has more than `max_blocks` entries, or a block of more than 2^56 cells.
- Once your function's answers are collected into a table, the rule made from it has just those entries. It's refused for losing information only if it does, with two entries that really collide. Collecting the answers is only tested.
- `result_of`, `entries` and `next` report what's in the table.

**Totals,** for plain, patterned and two-step counts
- A total is the sum of the cells' weights, and no grid or time makes it panic.
- It's refused just when a grid's states aren't the count's, or a two-step count's grids differ in width or height.

**Counts,** for both kinds of rule
- Every reported count is preserved by every entry in the table, and its total over a grid is the same at every time.
- No count is missed. Any whole-number weights that every entry preserves are a combination of the reported counts and the number of cells. For a two-step rule, that covers only weights that each cell keeps by itself, and not what neighbors share or trade, such as a magnet's energy.
- The counts are independent. In a block rule's, the first state weighs 0, and the first weight that isn't 0 is positive.

**Patterned counts,** with or without obstacles

Here "conserved" means that every block keeps its weight whatever it holds, even with another state in an obstacle's cell (src/conserving.stet). So a count whose total never changes in your run may still fail a check, and be left out of a search.
- A count that's reported or confirmed for a run has the same total at every time of that run, forward and backward.
- Every reported count is conserved, and none is missed. Every conserved count of that period is a combination of the reported ones and of weights that ignore the state.
- No reported count is a combination of the others and of such weights.
- A check confirms a count if it's conserved, and otherwise shows a block that breaks it, at the earliest time from 0 up. That step does have a block in that position, and the cells shown would have the result and the two different weights shown. Your run may never have those cells there.
- A count has the weights that you passed. Making one, checking one and searching are refused just in the cases listed above.

## What's checked at run time
A failed check panics, so it can't give a wrong answer.
- Indexes and overflow that aren't proved safe.
- That a table made from your function has the right size, and that reducing a count to lowest terms leaves no remainder.
- That each count that a search is about to report depends on the state.

## What's only tested
- Calling your function to make a table, in `from_function`, `TwoStepRule.new` and `subtracting`: which arguments it gets and how often, the subtraction, the `max_blocks` limit, and that the rule you get back has its answers, your states, and your shape or neighbors.
- Which texts `States.new` refuses, and so that each state is one character as a person sees it. Stet's `unicode` library says where a character ends.
- Which `StartError` is given and which obstacle it names, and the time that a step takes with obstacles.
- Which `TotalError` is given.
- The offsets of the three named neighborhoods.
- Which of several faults is reported, which block or symmetry is named as malformed, and the details of a contradiction.
- Where the slashes go when a block is written as text. Reading and writing grids as text, and printing counts and refusals.
- That a block rule's counts are in lowest terms, and the time that it takes to find them.
- The order of a search's patterned counts, that those which are the same at every place cover all such, and their form: 0 for the first state in phase 0, lowest terms and a positive first weight. Which `PatternError` is given, and the time that a search or a check takes.

The tests also check what the proofs take as definitions. Each motion is compared with turning and flipping a picture, on every shape up to 4 by 4. Both kinds of step are compared with plain versions that read only what the caller passed, on random rules, grids and obstacles. Searches and checks are compared with a plain version that tries everything in every block of the grid at every time.
