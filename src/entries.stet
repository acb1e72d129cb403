// Turns a caller's entries and symmetries into a table of block numbers, which may have gaps.
import ./completion
import ./notation { Notation }
import ./permutation { is_one_to_one }
import ./rule_error { RuleError }
import ./symmetry { Symmetry, is_map_of_blocks }
import ./written { Written, fitting_is_completing, gaps_are_kept }

// A block and its result. Each is written row by row, with a slash between rows, as in "#./..".
pub type Entry = (Text, Text)

// Returns each block's result, or none for a block that no entry leads to.
pub fn complete_entries(notation: Notation, entries: [Entry], symmetries: [Symmetry]) -> List<u32?>
    fails RuleError {
  spec written = Written { states: notation.states, shape: notation.shape, entries, symmetries }

  claim if succeeds {
    result.size == notation.numbering.block_count
      and completion.is_in_range(result)
      and written.is_completed(result)
  }

  claim if succeeds {
    every entry in entries {
      number = written.number(notation.states.cells_in(entry.0))
      number < result.size
        and result[number] is some(becomes)
        and notation.numbering.cells_of(becomes) == notation.states.cells_in(entry.1)
    }
  }

  claim if succeeds {
    every chosen in symmetries {
      written.has_images(chosen) and written.keeps_gaps(chosen, result)
    }
  }

  claim if fails :contradiction(_, _, _) { not written.is_consistent() }
  claim if written.is_well_formed() {
    succeeds or fails :contradiction(_, _, _)
  } else {
    fails :bad_block(_) | :not_square(_) | :bad_relabel(_)
  }

  given = read_entries(notation, entries)
  images = symmetries.map(chosen => images_under(notation, chosen))
  prove written.is_numbered_as(notation.numbering.block_count, given, images)
  prove every table: [u32?] {
    written.fits(table)
      == completion.is_completion(table, notation.numbering.block_count, given, images)
  } by {
    fitting_is_completing(written, notation.numbering.block_count, given, images, table)
  }

  prove every at, chosen in symmetries { is_one_to_one(images[at]) and written.has_images(chosen) }

  listed = completion.complete(notation.numbering.block_count, given, images) catch conflict {
    results = (notation.write(conflict.results.0), notation.write(conflict.results.1))
    fail :contradiction(notation.write(conflict.block), results, conflict.entries)
  }

  prove every at, chosen in symmetries { written.keeps_gaps(chosen, listed) } by {
    gaps_are_kept(written, chosen, images[at], listed)
  }

  listed
}

fn read_entries(notation: Notation, entries: [Entry]) -> List<(u32, u32)> fails RuleError {
  claim if succeeds {
    result.size == entries.size and every at, entry in entries {
      notation.names(entry.0, result[at].0) and notation.names(entry.1, result[at].1)
    }
  }

  claim succeeds
    == every entry in entries { notation.can_read(entry.0) and notation.can_read(entry.1) }
  claim if fails { fails :bad_block(_) }

  var given = List<(u32, u32)>()
  for done, (block, becomes) in entries {
    invariant given.size == done
    invariant every at in 0..done {
      notation.names(entries[at].0, given[at].0) and notation.names(entries[at].1, given[at].1)
    }

    given.push((notation.read(block), notation.read(becomes)))
  }

  given
}

// Returns the number that each block number becomes under the symmetry.
fn images_under(notation: Notation, chosen: Symmetry) -> List<u32> fails RuleError {
  claim if succeeds {
    is_map_of_blocks(result, notation.numbering.block_count) and is_one_to_one(result)
  }

  claim if succeeds {
    every number, image in result {
      notation.numbering.cells_of(image)
        == chosen.image(notation.numbering.cells_of(number), notation.states, notation.shape)
    }
  }

  claim succeeds == chosen.is_well_formed(notation.states, notation.shape)
  claim if fails error { error is :not_square(_) | :bad_relabel(_) }

  chosen.images(notation.states, notation.shape, notation.numbering) catch error {
    match error {
      :not_square(motion) => fail :not_square(motion)
      :bad_relabel(symbols) => fail :bad_relabel(symbols)
    }
  }
}
