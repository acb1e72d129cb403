// What a caller's entries and symmetries say, for the claims on BlockRule.new. None of it runs.
import ./block_rule { Unlisted }
import ./completion { gap_stays_a_gap, is_completion, is_in_range, is_part_of, obeys }
import ./entries { Entry }
import ./notation { is_block_text }
import ./numbering { block_of, number_is_undone, number_of }
import ./permutation { Permutation, is_one_to_one }
import ./shape { Shape }
import ./states { State, States }
import ./symmetry { Symmetry, is_map_of_blocks }

part proofs/written

pub spec data Written {
  states: States,
  shape: Shape,
  entries: List<Entry>,
  symmetries: List<Symmetry>,
}

pub spec fn Written.is_well_formed(self) -> Bool {
  (every entry in @entries {
    is_block_text(entry.0, @states, @shape) and is_block_text(entry.1, @states, @shape)
  }) and every chosen in @symmetries { chosen.is_well_formed(@states, @shape) }
}

// The block has this result in every table that fits, or it needn't have any and is to be kept.
pub spec fn Written.gives(self, block: [State], becomes: [State], unlisted: Unlisted) -> Bool {
  opaque
  @is_block(block)
    and @is_block(becomes)
    and (@forces(@number(block), @number(becomes))
      or (unlisted is :keep and becomes == block and @leaves_out(block)))
}

spec fn Written.forces(self, block: Int, becomes: Int) -> Bool {
  every table: [u32?] {
    if @fits(table) { has_entry(table, block, becomes) }
  }
}

pub spec fn Written.leaves_out(self, block: [State]) -> Bool {
  opaque
  @is_block(block) and any table: [u32?] {
    @fits(table) and @number(block) < table.size and table[@number(block)] is none
  }
}

pub spec fn Written.is_consistent(self) -> Bool {
  any table: [u32?] { @fits(table) }
}

// A table of block numbers, which may have gaps, fits if it has every entry that was written, and
// the image of each of its own entries under each symmetry.
pub spec fn Written.fits(self, table: [u32?]) -> Bool {
  opaque
  table.size == @states.count().power(@cell_count())
    and is_in_range(table)
    and (every entry in @entries {
      has_entry(table, @number(@states.cells_in(entry.0)), @number(@states.cells_in(entry.1)))
    })
    and every chosen in @symmetries {
      every block, listed in table {
        if listed is some(becomes) {
          has_entry(table, @image(chosen, block), @image(chosen, becomes))
        }
      }
    }
}

// It fits, and has nothing that it could do without.
pub spec fn Written.is_completed(self, table: [u32?]) -> Bool {
  @fits(table) and every other: [u32?] {
    if @fits(other) { is_part_of(table, other) }
  }
}

spec fn has_entry(table: [u32?], block: Int, becomes: Int) -> Bool {
  0 <= block < table.size and table[block] is some(listed) and listed == becomes
}

pub spec fn Written.image(self, chosen: Symmetry, number: Int) -> Int {
  opaque
  @number(chosen.image(@cells(number), @states, @shape))
}

spec fn Written.cell_count(self) -> Int { @shape.width * @shape.height }
pub spec fn Written.number(self, block: [State]) -> Int { number_of(block, @states.count()) }

pub spec fn Written.cells(self, number: Int) -> [State] {
  block_of(number, @states.count(), @cell_count())
}

spec fn Written.is_block(self, cells: [State]) -> Bool {
  cells.size == @cell_count() and every cell in cells { cell < @states.count() }
}
