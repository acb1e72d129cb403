// The size of a block.
import ./grid { Side }

// On a line of cells, a block's height is 1.
pub data Shape { width: Side, height: Side }
