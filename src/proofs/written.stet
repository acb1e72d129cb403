// Carries the facts about a table of numbers over to the entries and symmetries that it came from.
part of written

pub spec fn Written.is_numbered_as(
  self,
  block_count: Int,
  given: [(u32, u32)],
  images: [List<u32>],
) -> Bool {
  block_count == @states.count().power(@cell_count())
    and given.size == @entries.size
    and images.size == @symmetries.size
    and (every at, entry in @entries {
      given[at].0 == @number(@states.cells_in(entry.0))
        and given[at].1 == @number(@states.cells_in(entry.1))
    })
    and every at, chosen in @symmetries {
      is_map_of_blocks(images[at], block_count)
        and every number in 0..block_count { images[at][number] == @image(chosen, number) }
    }
}

pub proof fn fitting_is_completing(
  written: Written,
  block_count: Int,
  given: [(u32, u32)],
  images: [List<u32>],
  table: [u32?],
) {
  require written.is_numbered_as(block_count, given, images)
  claim written.fits(table) == is_completion(table, block_count, given, images)

  unfold written.fits(table)
}

pub proof fn completed_table_is_given(
  written: Written,
  table: [u32?],
  unlisted: Unlisted,
  number: Int,
) {
  require written.is_completed(table), 0 <= number < table.size
  claim if table[number] is some(becomes) {
    written.gives(written.cells(number), written.cells(becomes), unlisted)
  }

  claim if table[number] is none {
    written.leaves_out(written.cells(number))
      and written.gives(written.cells(number), written.cells(number), :keep)
  }

  unfold written.fits(table)
}
