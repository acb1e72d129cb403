// One step of a block rule.
import ./lookup { Lookup, cells_at, result_is_undone }
import ./states { State }
import ./tiling { Tiling }

part proofs/sweep

// Replaces every block of the tiling, in place.
pub fn sweep(edit cells: [State], tiling: Tiling, lookup: Lookup) {
  proved require fits(cells, tiling, lookup)
  claim cells == swept(old cells, tiling, lookup)

  var places = List.filled(lookup.numbering.cell_count, 0)
  for row in 0..tiling.rows() {
    for column in 0..tiling.columns() {
      invariant cells == partly_swept(old cells, tiling, lookup, row * tiling.columns() + column)

      spec block = row * tiling.columns() + column
      proof next_block_is_untouched(old cells, tiling, lookup, block)
      if tiling.is_two_by_two() {
        lookup.replace_block(edit cells, tiling.four_places(row, column))
      } else {
        tiling.find_places(row, column, edit places)
        lookup.replace_block(edit cells, places)
      }

      proof next_block_is_replaced(old cells, tiling, lookup, block, cells)
    }
  }
}

pub spec fn fits(cells: [State], tiling: Tiling, lookup: Lookup) -> Bool {
  cells.size == tiling.grid_size()
    and lookup.numbering.cell_count == tiling.block_size()
    and every cell in cells { cell < lookup.numbering.state_count }
}

// The cells after a step.
pub spec fn swept(cells: [State], tiling: Tiling, lookup: Lookup) -> [State] {
  partly_swept(cells, tiling, lookup, tiling.block_count())
}

// The cells after the first `done` blocks have been replaced, all at once.
pub spec fn partly_swept(cells: [State], tiling: Tiling, lookup: Lookup, done: Int) -> [State] {
  opaque

  claim result.size == cells.size
  claim every place in 0..cells.size {
    result[place] == swept_cell(cells, tiling, lookup, done, place)
  }

  claim if fits(cells, tiling, lookup) { fits(result, tiling, lookup) }

  range_list(0, cells.size).map(place => swept_cell(cells, tiling, lookup, done, place))
}

spec fn swept_cell(cells: [State], tiling: Tiling, lookup: Lookup, done: Int, place: Int) -> State {
  if tiling.owner(place) >= done { return cells.get(place) else 0 }
  block = cells_at(cells, tiling.places(tiling.owner(place)))
  lookup.result_of(block).get(tiling.slot(place)) else 0
}
