# Reviews

## 2027-01-08, after obstacles were added
**No bug found.** Everything was tried from a separate project that imports the package.

- 3,000 random block runs agreed with a plain model written in Python: steps both ways, obstacles read back, plain counts, searches (complete, independent, in order and in lowest terms), breaches and totals. They had up to 3 states, blocks up to 3 by 2, both edges, grids smaller than a block, repeated obstacles, shifts at the ends of Int and times of ±2^62.
- 2,000 random two-step runs agreed with direct arithmetic, kept their counts and came back, including neighbors that are repeated or very far away.
- Odd text (CR LF, blank lines, a byte order mark, spaces, control characters and emoji as states), faulty tables and runs with several faults were read or refused as documented. The demo's picture comes back.
- On 1920 by 1080 with 100,000 obstacles, as a logo, scattered or a band, a step took 4 to 21 ms for blocks from 1 by 1 to 4 by 4. Searches and checks on 35 sparse, arithmetic and shuffled tables near the limits took at most 8 s, or 48 s with 2^24 entries.

### For the owner to decide
NOTES.md names each of these, so none is counted as a bug.

1. **A check can blame a state that an obstacle never has.** Take the states `.ab`, 1 by 1 blocks, a rule that swaps `a` and `b`, and the line `.aab` with an obstacle at (0, 0). The count "phase 0: [a], phase 1: [b]" is 2 at every time. But `find_breach` says `at time 0, a at (0, 0) stays as it is, and weighs 1 before and 0 after`, though that cell is always `.`, and `patterned_counts(2)` leaves the count out. The README's gas likewise shows `../.#` at (0, 0) for an empty obstacle at (1, 1), although there the verdict is right. Should an obstacle's cell be taken to hold only its own state? The answer would then depend on the run's cells.
2. **A two-step rule can report no counts and still conserve something.** For the Q2R magnet (`subtracting`, `:von_neumann`, 1 if two neighbors are `#`), `conserved_counts()` is empty, since its energy is a matter of neighboring cells. In a physics lesson, that could be read as "nothing is conserved". Should such quantities be found?
3. **A total over a grid with other states panics,** even if they're the same symbols in another order, as with a count for `.ab` and a grid of `.ba`. Starting a run refuses that mistake with a sentence. Should `total` do so too?

A check with a very long period slows down if obstacles fill the top rows. At period 10,000 with 2 by 2 blocks, a band of 100,000 took 2.5 s, and the same number as a logo took 0.09 s.

## 2027-01-08, a second look, at tables, two-step rules and speed
**No bug found.** This tried what the review above didn't, from callers that aren't committed.

- 5,000 random written tables, with up to 7 states and three symmetries (every motion, with and without relabeling), agreed with a Python model. That covered the completed table, its inverse, the counts and how they print. For the 2,264 that were refused, the blocks and entry numbers in the sentence were right.
- 3,000 random rules from `TwoStepRule.new` agreed with a model too: the named neighborhoods' order, refusals as printed, steps both ways, runs of the inverse, and the full set of pair counts with their totals.
- Runs with no obstacles ended in the same grids as before obstacles were added, and were as fast, for six block shapes and both edges on 1920 by 1080.
- 39 tables near the limits were searched in at most 9 s, or 27 s with 2^24 entries. They were a few random swaps on top of a simple rule, which gives huge weights, or arithmetic, or shuffles built to keep hidden sums. The shuffles gave as many counts as were hidden.
- With `max_blocks` raised, 5 by 5 blocks of two states and 4 by 4 of three ran and came back. So did grids of 2 by 1,000,000, and a million steps with a cycle of 100,000 shifts. Setting every cell of a full HD grid, reading its text back and rebuilding a rule from its 2^24 entries took at most 5 s.
- The README's four programs print what it says, and a ball gets through a hole of three cells but not of two. The demo's `--play` shows the same frames going back. A program that imports the package can be released, and the tests that can run as JavaScript and Wasm pass there.

### For the owner to decide
Neither goes against the documents, so neither is counted as a bug. The three questions above are still open.

1. **An emoji that looks like one symbol can become two states, with no warning.** `States.new("⬜❤️")` makes three states, since the heart is two code points, and the two rows `❤️⬜` and `⬜❤️` are read as a grid of 3 by 2. A two-step rule then runs on those cells, and subtracts modulo 3. `States.new("❤️☀️")` is refused for repeating a symbol that can't be seen. NOTES.md names the rule. Should such a symbol be one state, or be refused?
2. **A run of a block rule's inverse doesn't retrace the run.** Under the billiard rule on 6 by 6, a ball goes from (0, 0) to (2, 2) in two steps. Start `rule.inverse()` on that grid at time 2 or 0, and two steps forward take it on to (4, 4), since the boundaries come in the wrong order. `backward` does bring it back, and a two-step rule's inverse does retrace its run once the grids are swapped. Should the README warn of this?

The owner has since settled all five questions. A symbol of several code points and a total over other states are now refused. The other three behave as before, and README.md describes them.
