// Which cells a two-step rule reads. A neighborhood may list a cell twice, or list the cell itself,
// but a cell is only ever in one state, so the rule's table has each of them once.
import ./grid { Offset }
import ./states { State }

pub const own_cell = Offset { x: 0, y: 0 }

// Both lists end with the cell itself.
pub type Sight { pub readonly listed: List<Offset>, pub readonly distinct: List<Offset> }
  claim @listed.last() == own_cell and @distinct.last() == own_cell
  claim every offset in @listed { @distinct.has(offset) }
  claim every offset in @distinct { @listed.has(offset) }
  claim every j in 0..@distinct.size {
    every i in 0..j { @distinct[i] != @distinct[j] }
  }

pub Sight is Equal

pub fn Sight.new(neighbors: [Offset]) -> Sight {
  claim result.listed == neighbors + [own_cell]

  others = Set.of(neighbors.filter(offset => offset != own_cell)).keys()
  Sight { listed: neighbors + [own_cell], distinct: others + [own_cell] }
}

// Where each listed cell is among the distinct ones.
pub fn Sight.slots(self) -> List<Size> {
  claim result.size == @listed.size
  claim every at, slot in result { slot < @distinct.size and @distinct[slot] == @listed[at] }

  @listed.map(offset => @distinct.find(offset) else panic("every listed cell is read"))
}

// Turns the states of the distinct cells into those of the listed ones.
pub fn Sight.spread(self, cells: [State]) -> List<State> {
  require cells.size == @distinct.size
  claim @is_possible(result) and @gathered(result) == cells and result.last() == cells.last()

  @slots().map(slot => cells[slot])
}

// Undoes `spread`. Returns none if no grid could have these states in the listed cells.
pub fn Sight.gather(self, seen: [State]) -> List<State>? {
  claim (result is not none) == @is_possible(seen)
  claim if result is some(cells) { cells == @gathered(seen) }

  if seen.size != @listed.size { return none }
  cells =
    @distinct.map(offset => seen[@listed.find(offset) else panic("only listed cells are read")])
  if @spread(cells) == seen { cells } else { none }
}

// There's a state for each listed cell, and the same one wherever a cell is listed again.
pub spec fn Sight.is_possible(self, seen: [State]) -> Bool {
  seen.size == @listed.size and every j in 0..seen.size {
    every i in 0..j { @listed[i] != @listed[j] or seen[i] == seen[j] }
  }
}

pub spec fn Sight.gathered(self, seen: [State]) -> [State] {
  opaque

  claim result.size == @distinct.size
  claim every slot in 0..result.size { result[slot] == (seen.get(@first_listing(slot)) else 0) }

  range_list(0, @distinct.size).map(slot => seen.get(@first_listing(slot)) else 0)
}

spec fn Sight.first_listing(self, slot: Int) -> Int {
  opaque

  require 0 <= slot < @distinct.size
  claim 0 <= result < @listed.size and @listed[result] == @distinct[slot]

  @listed.find_where(offset => offset == @distinct[slot]) else 0
}
