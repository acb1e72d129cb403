// One step of a block rule.
import ./lookup { Lookup }
import ./states { State }
import ./tiling { Tiling }

// Replaces every block of the tiling, in place.
pub fn sweep(edit cells: [State], tiling: Tiling, lookup: Lookup) {
  var places = List.filled(lookup.numbering.cell_count, 0)
  for row in 0..tiling.rows() {
    for column in 0..tiling.columns() {
      if tiling.is_two_by_two() {
        lookup.replace_block(edit cells, tiling.four_places(row, column))
      } else {
        tiling.find_places(row, column, edit places)
        lookup.replace_block(edit cells, places)
      }
    }
  }
}
