# reversible
This is a Stet package for cellular automata that run backward. A cellular automaton is a grid of cells that change in steps, by a rule that looks only at nearby cells. Most such rules forget the past. The ones here never do, so a picture can dissolve into noise and then come back exactly, with no history kept. That makes a good transition, and a good physics lesson, since the package also finds the quantities that a rule conserves.

The main kind of rule is a *block rule*. A step cuts the grid into small blocks, such as 2 by 2 squares, and replaces each block with the result that a table gives for it. The boundaries between the blocks then shift, so that what happens in one block can spread to its neighbors. If no two blocks have the same result, the table can be read backward, and so every step can be undone. The package refuses any other table.

Add it to your project with `stet add DIR local/reversible`, where DIR is this folder.

## Dissolve a picture and bring it back
This program uses the billiard ball rule, in which `#` is a ball and `.` is empty space. A block is written row by row, with a slash between the rows, so the first entry moves a ball from the top left corner to the bottom right.

```stet
import local/reversible { BlockAutomaton, BlockRule, Entry, Grid, Shape, States, Symmetry }

fn main() {
  // A lone ball crosses its block, and two that meet turn aside. The same happens in a block that's
  // turned a quarter, and every other block is kept as it is.
  states = States.new(".#")
  entries: List<Entry> = [("#./..", "../.#"), ("#./.#", ".#/#.")]
  turns = [Symmetry { motion: :quarter_turn }]
  rule = BlockRule.new(states, Shape { width: 2, height: 2 }, entries, turns, unlisted: :keep)

  picture = Grid.parse(states, """
    ................
    ..#...#..#####..
    ..#...#....#....
    ..#####....#....
    ..#...#....#....
    ..#...#..#####..
    """)
  var run = BlockAutomaton.new(rule, picture)
  run.forward(1000)
  Console.print("After 1000 steps:\n{run.grid}")
  for count in rule.conserved_counts() {
    Console.print("{count} was {count.total(picture)}, and is {count.total(run.grid)}")
  }

  run.backward(1000)
  Console.print("After 1000 steps back:\n{run.grid}")
}
```
```text
After 1000 steps:
....#..#......#.
..#..##..##..#.#
....##..###..#..
.........#...#..
#....#..#.#..#.#
#............#..
[#] was 26, and is 26
After 1000 steps back:
................
..#...#..#####..
..#...#....#....
..#####....#....
..#...#....#....
..#...#..#####..
```
`[#]` is the number of cells in the state `#`. The package worked out from the table that it never changes.

demo/main.stet does the same with a larger picture. Build it with `stet build demo/main.stet -o tmp/demo`, and run `tmp/demo`, or `tmp/demo --play` for an animation.

## Making a block rule
A block can be any rectangle.

| Call | What it does |
|-|-|
| `BlockRule.new(states, shape, entries, symmetries, unlisted)` | Completes your table under the symmetries and all their combinations. A block that still has no result is refused, or with `unlisted: :keep` stays as it is. |
| `BlockRule.from_function(states, shape, cells => …)` | Makes the table by calling your function on each block. |
| `rule.entries()`, `rule.result_of(block)` | Read the completed table. |
| `rule.inverse()` | Returns the rule that turns each result back into its block. |

A *symmetry* is a change that the rule doesn't notice: if you change a block in that way, its result changes likewise. It saves you from writing those entries out. A symmetry has a `motion`, a `relabel` or both. The motions are `:quarter_turn`, `:half_turn`, `:mirror_left_right`, `:mirror_top_bottom`, `:mirror_falling_diagonal` and `:mirror_rising_diagonal`. `relabel` lists what each state becomes, so for the states `".<>"`, `Symmetry { motion: :mirror_left_right, relabel: ".><" }` also turns the arrows around.

A table is refused with a `RuleError`, which prints as a sentence. For example, sand that falls forgets where it fell from: `the table loses information: ../#. and #./.. both become ../#.`

## Running a block rule
`BlockAutomaton.new(rule, grid, edges, shifts, time, obstacles)` starts a run, and needs only the first two. You move a run with `forward(steps)`, `backward(steps)` or `go_to(time)`, and read its `grid` and `time`. It can go back past its start.

- **The edges** are `:wrap` by default, so each joins the opposite one. That needs a whole number of blocks each way. With `:walls` a grid can be any size, and a block that would cross an edge *sits out* that step, which means that its cells stay as they are.
- **The block boundaries** move one cell right and one down at each step. `shifts: :cycle(offsets)` chooses other positions.
- **To resume a run,** keep its `time` as well as its grid, since the time says where the boundaries are.
- **To rewind a run, use `backward`, and not the inverse rule.** The inverse undoes the table alone, so a run of it retraces yours only if it has your shifts in reverse order, starting from the last step's. Two steps of the billiard rule take a ball from (0, 0) to (2, 2) on a 6 by 6 grid. From there, two steps of its inverse take the ball on to (4, 4) with the usual shifts, and back to (0, 0) with the cycle (1, 1), (0, 0).

## Obstacles
A run of a block rule has no obstacles unless you give it some. They stay where they are for the whole run, and a block that has one among its cells sits out, as it would at a wall.

```stet
import local/reversible { BlockAutomaton, BlockRule, Entry, Grid, Offset, Shape, States, Symmetry }

fn main() {
  states = States.new(".#")
  entries: List<Entry> = [("#./..", "../.#"), ("#./.#", ".#/#.")]
  turns = [Symmetry { motion: :quarter_turn }]
  rule = BlockRule.new(states, Shape { width: 2, height: 2 }, entries, turns, unlisted: :keep)

  // The divider is column 4, with a hole in rows 2 to 4. Its cells hold # so that it shows.
  start = Grid.parse(states, """
    #.#.#....
    ....#....
    #........
    ..#......
    .........
    ..#.#....
    ....#....
    """)
  divider = [0, 1, 5, 6].map(y => Offset { x: 4, y })
  var run = BlockAutomaton.new(rule, start, :walls, obstacles: divider)
  run.forward(4)
  Console.print("{run.grid}")
}
```
One ball has gone through the hole:
```text
..#.#....
.#..#.#..
...#.....
.........
.........
...##....
....#....
```
- **An obstacle is a cell,** given by its column `x` and row `y`, from 0 at the top left. It isn't a state. Its cell may hold any state, and the grid reads and prints as usual.
- **The list** may be in any order, and may give a cell twice. `run.obstacles()` returns each once, row by row and from left to right. Pass them in again to resume the run.
- **One outside the grid** is refused, even where the edges wrap. If there's no other reason to refuse the run, the `StartError` gives the first such obstacle in your list: `the obstacle at (4, 0) is outside the grid`.
- **A hole has to fit the blocks** that go through it. With 2 by 2 blocks and the usual shifts, a hole in a divider that's one cell thick needs three cells.

## What a rule conserves
A *count* gives each state a weight, and its *total* over a grid is the sum of the cells' weights. In a rule where two atoms `a` join to make a molecule `A`, the count `[a] + 2[A]` is the number of atoms.

`rule.conserved_counts()` returns the counts that no entry of the table changes. These are the rule's *plain* counts. They're independent, which means that none is a combination of the others. Each has `weights` and `total(grid)`, whose numbers are `big.Integer`s. The first state always weighs 0, since the number of cells never changes anyway.

A total of any kind of count, including the two kinds below, is refused with a `TotalError` unless each grid has the count's states, in the same order: `the grid's states aren't the count's`. If the states do match, a two-step count's total is still refused when its two grids differ in width or height.

## Counts that depend on place and time
In a gas of particles on a grid, which way a particle is going depends on where it is and on the step. So momentum isn't a plain count. It's a *patterned count*, whose weights repeat across the grid and over time. Such a count has a *period*, and a weight for each phase, place and state.

- **The phase** is the time modulo the period, and is never negative. The period needn't match the cycle of shifts.
- **A cell's place** is its column and row in the grid, modulo the block's width and height. Places don't move with the boundaries.

```stet
import local/reversible {
  BlockAutomaton, BlockRule, Entry, Grid, PatternedCount, Shape, States, Symmetry,
}

fn main() {
  states = States.new(".#")
  square = Shape { width: 2, height: 2 }
  entries: List<Entry> =
    [("#./..", "../.#"), ("#./.#", ".#/#."), ("##/..", "../##"), ("##/#.", ".#/##")]
  gas = BlockRule.new(states, square, entries, [Symmetry { motion: :quarter_turn }], :keep)
  start = Grid.parse(states, "#.#.\n....\n#..#\n..#.")
  var run = BlockAutomaton.new(gas, start)

  // A particle is going right where its column plus the phase is even, and left where it's odd.
  weights = [0, 1, 0, -1, 0, 1, 0, -1, 0, -1, 0, 1, 0, -1, 0, 1]
  momentum = PatternedCount.new(states, square, 2, weights)
  Console.print("{momentum}")
  Console.print("conserved: {run.find_breach(momentum) is none}")
  run.forward(1001)
  Console.print("{momentum.total(start, 0)}, and later {momentum.total(run.grid, run.time)}")

  walled = BlockAutomaton.new(gas, start, :walls)
  if walled.find_breach(momentum) is some(breach) { Console.print("{breach}") }

  for count in run.patterned_counts(2) { Console.print("\n{count}") }
}
```
```text
phase 0: [#], -[#] / [#], -[#]
phase 1: -[#], [#] / -[#], [#]
conserved: true
3, and later 3
at time 1, # at (0, 0) stays as it is, and weighs -1 before and 1 after

phase 0: [#]
phase 1: [#]

phase 0: 0, [#] / 0, [#]
phase 1: [#], 0 / [#], 0

phase 0: 0, 0 / [#], [#]
phase 1: [#], [#] / 0, 0
```
A patterned count prints a line for each phase, with its places row by row, or just one sum if they all agree. The search at the end finds the number of particles, the number going left and the number going up. Momentum is the first minus twice the second.

| Call | What it does |
|-|-|
| `run.patterned_counts(period)` | Searches for independent counts that the run conserves. Any other is a combination, maybe with fractions, of these and of weights that ignore the state. |
| `PatternedCount.new(states, shape, period, weights)` | Makes a count from weights that are listed by phase, then row, then column, then state. It keeps them as they are. `from_integers` does the same from `big.Integer`s. |
| `run.find_breach(count)` | Checks a count, and returns none if the run conserves it. Otherwise it returns a block that breaks it at the earliest `time` from 0 up, with its top left cell `x` and `y`, the `block`, what it `becomes`, `weight_before` and `weight_after`. |
| `count.weights`, `count.total(grid, time)` | Give the weights, and the total over a grid of any size at any time, as `big.Integer`s. |

- **A run conserves a count** if at every time, every block, whatever it holds, weighs what its result does at the next phase. The cells of a block that sits out, at a wall or an obstacle, count as a block that stays as it is. So the answer depends on the rule, shifts, edges, obstacles and grid size, and not on the run's cells or present time. One obstacle is enough to break the gas's momentum.
- **A count whose total never changes in your run may still fail a check,** and be left out of a search. That's because both consider blocks that your run never has, even ones with another state in an obstacle's cell.
- **A search lists** the rule's plain counts first, then enough counts that are the same at every place to cover all such, and then the rest. In each, the first state weighs 0 throughout phase 0, the weights have no common factor, and the first that isn't 0 is positive.
- **A refusal** is a `PatternError`. You get one for a period below 1, for making a count with the wrong number of weights, for checking a count whose states or block shape aren't the run's, and for a search with more than 1,024 weights to a count. A count of any size can be made and checked.

## Two-step rules
The second kind of rule has no blocks. A cell's next state depends on its previous state, its current state and its neighbors, so a run keeps its last two grids. `TwoStepRule.subtracting` makes any rule reversible, by subtracting the previous state from your function's answer, modulo the number of states.

```stet
import local/reversible { Grid, States, TwoStepAutomaton, TwoStepRule }

fn main() {
  states = States.new(".#")
  rule = TwoStepRule.subtracting(states, :left_right, (_, neighbors) => neighbors.sum())
  var run = TwoStepAutomaton.new(rule, Grid.blank(states, 7, 1), Grid.parse(states, "...#..."))
  run.forward(3)
  Console.print("{run.grid}")
  run.backward(3)
  Console.print("{run.grid}")
}
```
```text
#.#.#.#
...#...
```
- `TwoStepRule.new(states, neighborhood, (previous, cell, neighbors) => …)` takes any rule, and refuses one in which two previous states lead to the same next one. `inverse()` and `next(…)` work on its table.
- Your function is called once for each combination of its arguments, while the table is built. So `subtracting` can be given one that draws its answers at random.
- A neighborhood is `:left_right`, `:von_neumann` (the four nearest cells), `:moore` (all eight) or `:custom(offsets)`. With `edges: :walls`, a neighbor outside the grid is in state 0.
- `conserved_counts()` counts cells by their (previous, current) pair of states, as in `[.#] + [#.]`. Each count has `total(run.previous, run.grid)`.
- An empty list of counts doesn't mean that nothing is conserved, since they leave out what neighbors share. The Q2R magnet uses `subtracting` with `:von_neumann`, and a function that gives 1 if exactly two neighbors are `#` and otherwise 0. It has no counts, yet on a grid that wraps it conserves its energy, which is how often a cell's previous state differs from a neighbor's current one.

## States and grids
`States.new(".#")` makes a state for each character, and `States.numbered(16)` is for work with numbers. A cell is a byte, so there can be 256 states. `Grid.parse`, `Grid.new` and `Grid.blank` make a grid, which has `get`, `set` and `cells`, and prints as text. A line of cells is a grid that's one high.

A state's symbol has to be one Unicode code point. Many characters that look like one (extended grapheme clusters) are several, such as ❤️, a flag, an emoji with a skin tone, or a letter with a separate accent. `States.new` refuses those, and its `StatesError` shows the first: `'❤️' is 2 code points, but a state's symbol has to be one`. That heart is U+2764 and an invisible U+FE0F, and U+2764 alone is accepted. Grids, blocks and relabelings are read one code point to a symbol, so a printed grid reads back the same even if two of its cells look joined.

## Size and speed
A table has an entry for every block. One of more than 2^24 entries is refused, unless you raise `max_blocks`, which goes up to 2^32. At 2^24, building a rule took up to 3 seconds, and as long again for each symmetry. Finding its counts took up to 8 seconds, and starting a run up to 4 seconds and 900 MB. Those were all for two states in a 24-cell block, and fewer cells cost less.

A patterned count has period × cells in a block × states weights. Neither a search nor a check takes longer on a larger grid, but each reads the whole table once, even for a count that breaks at time 0. A table that's shuffled at random was the slowest kind with many states. These times are for the slowest of several kinds of rule:

| States | Block | Period | Weights | Search | Check |
|-|-|-|-|-|-|
| 16 | 2 by 2 | 2 | 128 | 0.04 s | 0.02 s |
| 2 | 2 by 2 | 128 | 1,024 | 0.2 s | under 0.001 s |
| 16 | 2 by 2 | 16 | 1,024 | 0.6 s | 0.02 s |
| 256 | 2 by 1 | 2 | 1,024 | 1 s, or 7 s if shuffled | 0.5 s, or 3 s if shuffled |
| 2 | 24 cells | 21 | 1,008 | 19 s | 14 s |
| 256 | 3 by 1 | 1 | 768 | 14 s, or 68 s if shuffled | 4 s, or 66 s if shuffled |

On one core, a step of a 1920 by 1080 grid took 2 to 3 ms with 2 by 2 blocks, 5 ms with 3 by 3, and 9 ms for a two-step rule with eight neighbors.

With 100,000 obstacles in that grid, a step of a block rule took up to half as long again, and starting the run took about 3 ms. A run that has obstacles keeps a byte for each cell of the grid, and 16 for each obstacle. For 2 by 2 blocks at period 128, those obstacles added up to 0.1 s to a search or a check, and an obstacle in every cell added 0.7 s.

## What's proved
The proofs cover every rule and grid, for calls that return. They rely on the claims of Stet's own `big`, `graph` and standard library. proved.stet has the laws that are about several calls.

**Running,** for both kinds of automaton
- Any number of steps forward and then as many backward restores every cell, and so does going backward first.
- A run starts with the rule, grids, edges, shifts, time and obstacles that you passed, and is refused only if they don't fit together. An obstacle outside the grid is always refused. Obstacles read back once each, row by row and from left to right.
- A step of a block rule replaces each block as the table says, with the boundaries where your shifts put them at that time. A block that has an obstacle or would cross a wall is left as it is, and no other sits out.
- An obstacle's cell has the same state at every time, forward and backward.
- A step of a two-step rule gives each cell the table's entry for its previous state, its state and the cells at the rule's offsets, wrapped or walled.

**States**
- When `States.new` accepts your text, the symbols are its code points, in your order.

**Tables**
- The rule that `BlockRule.new` returns has every entry that you wrote, and obeys every symmetry on every block, kept ones included. It has nothing that doesn't follow from those, or from `unlisted: :keep`.
- No rule loses information, and `inverse()` undoes its rule on every entry, for both kinds.
- When `BlockRule.new` refuses a table for losing information, the refusal holds two different blocks and a result that your table really gives to both. It reports a contradiction only if no table could have your entries and symmetries, and a missing block only if nothing gives it a result.
- `BlockRule.new` never accepts a malformed block or symmetry, and never calls a table malformed that isn't. It refuses a table as too large just when it has more than `max_blocks` entries, or a block of more than 2^56 cells.
- Once your function's answers are collected into a table, the rule made from it has just those entries. It's refused for losing information only if it does, with two entries that really collide. Collecting the answers is only tested.
- `result_of`, `entries` and `next` report what's in the table.

**Totals,** for plain, patterned and two-step counts
- A total is the sum of the cells' weights, and no grid or time makes it panic.
- It's refused just when a grid's states aren't the count's, or a two-step count's grids differ in width or height.

**Counts,** for both kinds of rule
- Every reported count is preserved by every entry in the table, and its total over a grid is the same at every time.
- No count is missed. Any whole-number weights that every entry preserves are a combination of the reported counts and the number of cells. For a two-step rule, that covers only weights that each cell keeps by itself, and not what neighbors share or trade, such as a magnet's energy.
- The counts are independent. In a block rule's, the first state weighs 0, and the first weight that isn't 0 is positive.

**Patterned counts,** with or without obstacles, where "conserved" has the meaning given above (src/conserving.stet)
- A count that's reported or confirmed for a run has the same total at every time of that run, forward and backward.
- Every reported count is conserved, and none is missed. Every conserved count of that period is a combination of the reported ones and of weights that ignore the state.
- No reported count is a combination of the others and of such weights.
- A check confirms a count if it's conserved, and otherwise shows a block that breaks it, at the earliest time from 0 up. That step does have a block in that position, and the cells shown would have the result and the two different weights shown. Your run may never have those cells there.
- A count has the weights that you passed. Making one, checking one and searching are refused just in the cases listed above.

## What's checked at run time
These things aren't proved, but they're checked on every call. A failed check panics, so it can't give a wrong answer.
- Indexes are in range, and arithmetic doesn't overflow, wherever that isn't proved.
- A table that's made from your function has the right size.
- Reducing a count to lowest terms leaves no remainder.
- Each count that a search is about to report depends on the state.

## What's only tested
No proof covers the following, so they rest on tests.
- **Making a table from your function.** For `from_function`, `TwoStepRule.new` and `subtracting`, tests check which arguments your function gets and how often, the subtraction and the `max_blocks` limit. They also check that the rule you get back has your function's answers, your states, and your shape or neighbors.
- **Neighborhoods.** Tests check the offsets of the three named ones.
- **States.** Tests check which texts `States.new` refuses, and so that each state is one character as a person sees it. Stet's `unicode` library says where a character ends.
- **The details of a refusal.** Tests check which reason is given when a run, a total, a patterned count, a search or a check is refused. They also check which of several faults is reported, which obstacle, block or symmetry is named as being at fault, and what a contradiction shows.
- **Text.** Tests check how grids are read and written, how counts and refusals print, and where the slashes go when a block is written.
- **The form of a count.** Tests check that a block rule's counts are in lowest terms. For a search, they check the order of its counts, and that those which are the same at every place cover all such. They also check that each has 0 for the first state in phase 0, is in lowest terms and has a positive first weight.
- **Speed.** Scripts time finding a rule's counts, a search, a check, and a step with obstacles.

The tests also check what the proofs take as definitions. Each motion is compared with turning and flipping a picture, on every shape up to 4 by 4. Both kinds of step are compared with plain versions that read only what the caller passed, on random rules, grids and obstacles. Searches and checks are compared with a plain version that tries everything in every block of the grid at every time.
