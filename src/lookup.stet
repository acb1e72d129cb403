// A table in the form that's quickest to run, with each result spelled out as cells.
import ./numbering { Numbering }
import ./states { State }

// The results are joined end to end, in the order of their blocks' numbers.
pub type Lookup { pub readonly numbering: Numbering, spelled: List<State> }

pub Lookup is Equal

pub fn Lookup.new(numbering: Numbering, results: [u32]) -> Lookup {
  var spelled = List<State>()
  for number in results { spelled.extend(numbering.block(number)) }
  Lookup { numbering, spelled }
}

// Replaces the block whose cells are at these places.
pub inline fn Lookup.replace_block(self, edit cells: [State], places: [Int]) {
  var number = 0
  for place in places { number = number * @numbering.state_count + cells[place] }
  becomes = @spelled.chunk(number, places.size)
  for at, place in places { cells[place] = becomes[at] }
}
