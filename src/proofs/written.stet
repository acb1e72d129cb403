// Carries the facts about a table of numbers over to the entries and symmetries that it came from.
part of written

pub spec fn Written.is_numbered_as(
  self,
  block_count: Int,
  given: [(u32, u32)],
  images: [List<u32>],
) -> Bool {
  block_count == @states.count().power(@cell_count())
    and given.size == @entries.size
    and images.size == @symmetries.size
    and (every at, entry in @entries {
      given[at].0 == @number(@states.cells_in(entry.0))
        and given[at].1 == @number(@states.cells_in(entry.1))
    })
    and every at, chosen in @symmetries {
      is_map_of_blocks(images[at], block_count)
        and every number in 0..block_count { images[at][number] == @image(chosen, number) }
    }
}

pub proof fn fitting_is_completing(
  written: Written,
  block_count: Int,
  given: [(u32, u32)],
  images: [List<u32>],
  table: [u32?],
) {
  require written.is_numbered_as(block_count, given, images)
  claim written.fits(table) == is_completion(table, block_count, given, images)
}

// The rest shows that a table still obeys a symmetry once its gaps are filled with kept blocks.

pub spec fn Written.has_images(self, chosen: Symmetry) -> Bool {
  every number in 0..@states.count().power(@cell_count()) {
    0 <= @image(chosen, number) < @states.count().power(@cell_count())
      and @cells(@image(chosen, number)) == chosen.image(@cells(number), @states, @shape)
  }
}

pub spec fn Written.keeps_gaps(self, chosen: Symmetry, table: [u32?]) -> Bool {
  every number, listed in table {
    0 <= @image(chosen, number) < table.size
      and (listed is not none or table[@image(chosen, number)] is none)
  }
}

pub spec fn Written.is_obeyed_by(self, chosen: Symmetry, results: [u32]) -> Bool {
  every number, becomes in results {
    0 <= @image(chosen, number) < results.size
      and results[@image(chosen, number)] == @image(chosen, becomes)
  }
}

pub proof fn gaps_are_kept(written: Written, chosen: Symmetry, images: [u32], table: [u32?]) {
  require is_in_range(table), is_map_of_blocks(images, table.size), is_one_to_one(images)
  require every number in 0..table.size {
    images[number] == written.image(chosen, number) and obeys(table, images, number)
  }

  claim written.keeps_gaps(chosen, table)

  prove every number, listed in table { listed is not none or table[images[number]] is none } by {
    if listed is none { gap_stays_a_gap(table, images, number) }
  }
}

pub proof fn obeying_table_obeys(
  written: Written,
  chosen: Symmetry,
  table: Permutation,
  block: [State],
) {
  spec states = written.states
  spec shape = written.shape

  require table.numbering.state_count == states.count(),
    table.numbering.cell_count == written.cell_count()
  require written.has_images(chosen),
    written.is_obeyed_by(chosen, table.results),
    table.numbering.is_block(block)

  claim table.becomes(chosen.image(block, states, shape))
    == chosen.image(table.becomes(block), states, shape)

  number_is_undone(block, states.count())
  number = written.number(block)
  prove table.results[written.image(chosen, number)] == written.image(chosen, table.results[number])
}
