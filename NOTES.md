# Notes

## Open questions about the spec
- **What does a two-step rule conserve?** The spec speaks of counts that every entry of the table
  preserves. A two-step entry changes one cell, so its counts are taken to be counts of cells by their
  (previous, current) pair of states. Quantities that only balance between neighbors, such as the
  energy of the Q2R magnet, aren't preserved entry by entry, and aren't reported.
- **What happens to a block that the table leaves out, even after its symmetries?** The table is
  refused and the block is named, unless the caller asks for such blocks to stay as they are.

## Rules that must always hold
1. Any number of steps forward, followed by as many backward, restores every cell exactly. So does
   going backward first.
2. A table that loses information is refused, and the refusal shows two different blocks that really
   have the same result. A table that loses none isn't refused for that.
3. Every reported count is preserved by every entry in the table, so its total over a grid never
   changes.
4. No count is missed: any weighted count that every entry preserves is a combination of the reported
   ones and the number of cells.
5. A completed table has every entry that I wrote and obeys every symmetry that I chose. If those
   contradict each other, it's refused.
6. A step does what the table says to every block, and the block boundaries shift between steps.
