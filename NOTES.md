# Notes

## Open questions about the spec
None.

## Rules that must always hold
1. Any number of steps forward, followed by as many backward, restores every cell exactly. So does
   going backward first.
2. A table that loses information is refused, and the refusal shows two different blocks that really
   have the same result. A table that loses none isn't refused for that.
3. Every count that's reported for a rule is preserved by every entry in the table, so its total over
   a grid never changes.
4. No such count is missed: any weighted count that every entry preserves is a combination of the
   reported ones and the number of cells.
5. A completed table has every entry that I wrote and obeys every symmetry that I chose. If those
   contradict each other, it's refused.
6. A step does what the table says to every block that has no obstacle and crosses no wall, and the
   block boundaries shift between steps.
7. A patterned count that's reported or confirmed for a run has the same total at every time of that
   run, forward and backward.
8. No patterned count is missed: every conserved count of that period is a combination of the reported
   ones and of weights that ignore the state.
9. A block that's shown to break a count really does.
10. An obstacle's cell has the same state at every time.
11. A run with no obstacles is started without mentioning them, and they cost it no time and change
    none of its answers.
12. When my states are accepted, there's exactly one for each character that I see in my text, in my
    order.
13. Any grid that I print reads back as the same grid.
14. A total is either right, or refused because a grid's states aren't the count's or a two-step
    count's grids differ in size. No grid makes it crash.

## Other rules
- Of the faults in a text of states, the first character of several code points is reported before any
  other. A carriage return with a line feed isn't such a character, and is refused as a line break.
- Of a table's faults, a malformed block or symmetry is reported first, then a contradiction, then
  lost information, and last a missing block.
- An entry may be given twice, or also follow from another by symmetry, if its results agree.
- Blocks that are kept by `unlisted: :keep` count as entries, so an entry whose result is such a block
  loses information.
- Symmetries are combined with each other, but a motion and a relabeling in one symmetry apply only
  together.
- A state's symbol can't be a slash or a line break.
- A byte order mark at the start of a grid's text is skipped, unless it's a state's symbol.
- A grid has at least one cell, and has to have the same states, in the same order, as its rule.
- A run can start or resume only at a time within 2^62 of 0. Any other is the caller's mistake, and
  panics.
- A `:custom` neighborhood may list a cell twice, or the cell itself. That cell has one state, so the
  table has no entry that gives it two, and it counts once toward `max_blocks`.
- A period below 1 is refused, both in a search and in making a count.
- The limit of 1,024 weights is only on a search. A count of any size can be made and checked.
- A count that I make keeps my weights as they are. They aren't put in lowest terms.
- A patterned count's total can be taken over a grid of any size, at any time.
- If a count has both other states and another block shape than the run, the states are reported.
- A block that sits out is shown as just the cells of it that are in the grid.
- For patterned counts, a block with an obstacle is one that stays as it is, whatever it holds. That
  includes any state in the obstacle's own cell, and not just the one that it has in this run.
- If every block of a step sits out, the table has no say in what that step conserves.
