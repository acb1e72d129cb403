# Notes

## Open questions about the spec
None.

## Rules that must always hold
1. Any number of steps forward, followed by as many backward, restores every cell exactly. So does
   going backward first.
2. A step does what the table says to every block that has no obstacle and crosses no wall, and the
   block boundaries shift between steps. An obstacle's cell has the same state at every time.
3. A completed table has every entry that the caller wrote, and obeys every symmetry that they chose.
   If those contradict each other, it's refused.
4. A table that loses information is refused, and the refusal shows two different blocks that really
   have the same result. A table that loses none isn't refused for that.
5. A count that's reported or confirmed has the same total at every time of a run, forward and
   backward. One that's reported for a rule is preserved by every entry in its table.
6. No count is missed. Every count that a rule's entries preserve, and every patterned count of a
   given period that a run conserves, is a combination of the reported ones and of weights that ignore
   the state, such as the number of cells.
7. A block that's shown to break a count really does.
8. A total is either right, or refused because a grid's states aren't the count's or a two-step
   count's grids differ in size. No grid makes it crash.
9. When a text of states is accepted, there's exactly one state for each character that a person sees
   in it, in the same order.
10. Any grid that's printed reads back as the same grid.

## Other rules
**States and grids**
- A state's symbol can't be a slash or a line break.
- Of the faults in a text of states, the first character of several code points is reported before any
  other. A carriage return with a line feed isn't such a character, and is refused as a line break.
- A grid has at least one cell.
- A byte order mark at the start of a grid's text is skipped, unless it's a state's symbol.

**Tables**
- An entry may be given twice, or also follow from another by symmetry, if its results agree.
- A motion and a relabeling in one symmetry apply only together.
- Blocks that are kept by `unlisted: :keep` count as entries, so an entry whose result is such a block
  loses information.
- Of a table's faults, a malformed block or symmetry is reported first, then a contradiction, then
  lost information, and last a missing block.
- A `:custom` neighborhood may list a cell twice, or the cell itself. That cell has one state, so the
  table has no entry that gives it two, and it counts once toward `max_blocks`.

**Runs and checks**
- A run's grids have to have the same states as its rule, in the same order.
- Other states are reported before any other fault, both in starting a run and in checking a count.
  A grid that isn't a whole number of blocks is reported before an empty cycle of shifts.
- A run can start or resume only at a time within 2^62 of 0, though its steps may take it further.
  Any other start is the caller's mistake, and panics.
- A breach shows a block that sits out as just the cells of it that are in the grid.
- If every block of a step sits out, the table has no say in what that step conserves.
