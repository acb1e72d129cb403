# Notes

## Open questions about the spec
- **What does a two-step rule conserve?** The spec speaks of counts that every entry of the table
  preserves. A two-step entry changes one cell, so its counts are taken to be counts of cells by their
  (previous, current) pair of states. Quantities that only balance between neighbors, such as the
  energy of the Q2R magnet, aren't preserved entry by entry, and aren't reported. The alternative is
  to also solve for weights of neighboring cells, which no single entry could confirm.
- **What happens to a block that the table leaves out, even after its symmetries?** The table is
  refused and the block is named, unless the caller asks for such blocks to stay as they are. The
  alternative is to keep them by default, which would hide a forgotten entry.
- **Should a count that alternates be reported?** In Critters, live and dead cells trade numbers at
  each step. No fixed weights are preserved, so it has no counts. The alternative is to also
  report counts whose weights change from step to step.
- **Is a state's symbol a code point, or what a person sees as one character?** It's a code point, so
  an emoji that's made of two becomes two states, and two cells in a grid's text. The alternatives
  are to refuse such symbols, or to make each symbol a text.

## Rules that must always hold
1. Any number of steps forward, followed by as many backward, restores every cell exactly. So does
   going backward first.
2. A table that loses information is refused, and the refusal shows two different blocks that really
   have the same result. A table that loses none isn't refused for that.
3. Every reported count is preserved by every entry in the table, so its total over a grid never
   changes.
4. No count is missed: any weighted count that every entry preserves is a combination of the reported
   ones and the number of cells.
5. A completed table has every entry that I wrote and obeys every symmetry that I chose. If those
   contradict each other, it's refused.
6. A step does what the table says to every block, and the block boundaries shift between steps.

## Other rules
- Of a table's faults, a malformed block or symmetry is reported first, then a contradiction, then
  lost information, and last a missing block.
- An entry may be given twice, or also follow from another by symmetry, if its results agree.
- Blocks that are kept by `unlisted: :keep` count as entries, so an entry whose result is such a block
  loses information.
- Symmetries are combined with each other, but a motion and a relabeling in one symmetry apply only
  together.
- A state's symbol can't be a slash or a line break.
- A byte order mark at the start of a grid's text is skipped, unless it's a state's symbol.
- A grid has at least one cell, and has to have the same states, in the same order, as its rule.
  Taking a count's total over a grid with other states is the caller's mistake, and panics.
- A run can start or resume only at a time within 2^62 of 0. Any other is the caller's mistake, and
  panics.
- A `:custom` neighborhood may list a cell twice, or the cell itself. That cell has one state, so the
  table has no entry that gives it two, and it counts once toward `max_blocks`.
