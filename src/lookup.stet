// A table in the form that's quickest to run, with each result spelled out as cells.
import ./numbering { Numbering, block_of, number_is_undone, number_of }
import ./permutation { Permutation, undoes }
import ./states { State }

// The results are joined end to end, in the order of their blocks' numbers.
pub type Lookup { pub readonly numbering: Numbering, spelled: List<State> }
  claim @spelled.size == @numbering.block_count * @numbering.cell_count
  claim every cell in @spelled { cell < @numbering.state_count }

pub Lookup is Equal

pub fn Lookup.new(numbering: Numbering, results: [u32]) -> Lookup {
  proved require results.size == numbering.block_count
  claim result.numbering == numbering and result.spells(results)

  spec size = numbering.cell_count
  var spelled = List<State>()
  for done, number in results {
    invariant spelled.size == done * size
    invariant every at in 0..done {
      at * size + size <= spelled.size
        and spelled[at * size..at * size + size]
          == block_of(results[at], numbering.state_count, size)
    }

    spelled.extend(numbering.block(number))
  }

  Lookup { numbering, spelled }
}

// Replaces the block whose cells are at these indexes.
pub inline fn Lookup.replace_block(self, edit cells: [State], indexes: [Int]) {
  spec block = cells_at(old cells, indexes)

  proved require every index in indexes { 0 <= index < cells.size }
  proved require every j in 0..indexes.size {
    every i in 0..j { indexes[i] != indexes[j] }
  }

  proved require @numbering.is_block(block)
  claim every slot in 0..indexes.size { cells[indexes[slot]] == @result_of(block)[slot] }
  claim every index in 0..cells.size { indexes.has(index) or cells[index] == (old cells)[index] }

  var number = 0
  for slot, index in indexes {
    invariant number == number_of(block[..slot], @numbering.state_count)

    number = number * @numbering.state_count + cells[index]
  }

  becomes = @spelled.chunk(number, indexes.size)
  prove becomes == @result_of(block) by {
    number_is_undone(block, @numbering.state_count)
    unfold @result_of(block)
  }

  for slot, index in indexes { cells[index] = becomes[slot] }
}

pub spec fn cells_at(cells: [State], indexes: [Int]) -> [State] {
  claim result.size == indexes.size
  claim every slot in 0..indexes.size {
    if 0 <= indexes[slot] < cells.size { result[slot] == cells[indexes[slot]] }
  }

  indexes.map(index => cells.get(index) else 0)
}

// Whether this is the table that has these results.
pub spec fn Lookup.spells(self, results: [u32]) -> Bool {
  results.size == @numbering.block_count and every number in 0..results.size {
    @entry(number) == block_of(results[number], @numbering.state_count, @numbering.cell_count)
  }
}

pub spec fn Lookup.result_of(self, block: [State]) -> [State] {
  opaque

  claim @numbering.is_block(result)

  @entry(min(number_of(block, @numbering.state_count), @numbering.block_count - 1))
}

pub spec fn Lookup.entry(self, number: Int) -> [State] {
  require 0 <= number < @numbering.block_count
  claim @numbering.is_block(result)

  size = @numbering.cell_count
  @spelled[number * size..number * size + size]
}

pub spec fn Lookup.undoes(self, other: Lookup) -> Bool {
  @numbering == other.numbering and every number in 0..@numbering.block_count {
    @result_of(other.entry(number))
      == block_of(number, @numbering.state_count, @numbering.cell_count)
  }
}

pub proof fn inverse_lookup_undoes(first: Lookup, second: Lookup, results: [u32], sources: [u32]) {
  require first.numbering == second.numbering, first.spells(results), second.spells(sources)
  require undoes(sources, results)
  claim second.undoes(first)
}

pub proof fn result_is_undone(first: Lookup, second: Lookup, block: [State]) {
  require second.undoes(first), first.numbering.is_block(block)
  claim second.result_of(first.result_of(block)) == block

  number_is_undone(block, first.numbering.state_count)
}

pub proof fn lookup_is_table(lookup: Lookup, table: Permutation, block: [State]) {
  require lookup.numbering == table.numbering,
    lookup.spells(table.results),
    lookup.numbering.is_block(block)
  claim lookup.result_of(block) == table.becomes(block)

  number_is_undone(block, lookup.numbering.state_count)
}
