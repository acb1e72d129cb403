# Reviews

## 2027-01-08, after obstacles were added
**No bug found.** Everything was tried from a separate project that imports the package.

- 3,000 random block runs agreed with a plain model written in Python: steps both ways, obstacles read back, plain counts, searches (complete, independent, in order and in lowest terms), breaches and totals. They had up to 3 states, blocks up to 3 by 2, both edges, grids smaller than a block, repeated obstacles, shifts at the ends of Int and times of ±2^62.
- 2,000 random two-step runs agreed with direct arithmetic, kept their counts and came back, including neighbors that are repeated or very far away.
- Odd text (CR LF, blank lines, a byte order mark, spaces, control characters and emoji as states), faulty tables and runs with several faults were read or refused as documented. The demo's picture comes back.
- On 1920 by 1080 with 100,000 obstacles, as a logo, scattered or a band, a step took 4 to 21 ms for blocks from 1 by 1 to 4 by 4. Searches and checks on 35 sparse, arithmetic and shuffled tables near the limits took at most 8 s, or 48 s with 2^24 entries.

### For the owner to decide
NOTES.md names each of these, so none is counted as a bug.

1. **A check can blame a state that an obstacle never has.** Take the states `.ab`, 1 by 1 blocks, a rule that swaps `a` and `b`, and the line `.aab` with an obstacle at (0, 0). The count "phase 0: [a], phase 1: [b]" is 2 at every time. But `find_breach` says `at time 0, a at (0, 0) stays as it is, and weighs 1 before and 0 after`, though that cell is always `.`, and `patterned_counts(2)` leaves the count out. The README's gas likewise shows `../.#` at (0, 0) for an empty obstacle at (1, 1), although there the verdict is right. Should an obstacle's cell be taken to hold only its own state? The answer would then depend on the run's cells.
2. **A two-step rule can report no counts and still conserve something.** For the Q2R magnet (`subtracting`, `:von_neumann`, 1 if two neighbors are `#`), `conserved_counts()` is empty, since its energy is a matter of neighboring cells. In a physics lesson, that could be read as "nothing is conserved". Should such quantities be found?
3. **A total over a grid with other states panics,** even if they're the same symbols in another order, as with a count for `.ab` and a grid of `.ba`. Starting a run refuses that mistake with a sentence. Should `total` do so too?

A check with a very long period slows down if obstacles fill the top rows. At period 10,000 with 2 by 2 blocks, a band of 100,000 took 2.5 s, and the same number as a logo took 0.09 s.
