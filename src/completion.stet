// Gathers the entries that a user wrote into a table of block numbers.

// A block that would have two results, and the entry that each comes from.
pub data Contradiction { block: u32, results: (u32, u32), entries: (Int, Int) }

// Returns each block's result, or none for a block that has no entry.
pub fn complete(block_count: Size, entries: [(u32, u32)]) -> List<u32?> fails Contradiction {
  proved require every entry in entries { entry.0 < block_count and entry.1 < block_count }
  claim if succeeds { result.size == block_count and is_in_range(result) }
  claim if succeeds {
    every entry in entries { result[entry.0] == entry.1 }
  }

  var results = List<u32?>.filled(block_count, none), origins = List.filled(block_count, 0)
  for origin, (block, becomes) in entries {
    if results[block] is some(known) and known != becomes {
      fail Contradiction { block, results: (known, becomes), entries: (origins[block], origin) }
    }

    results[block] = becomes
    origins[block] = origin
  }

  results
}

pub spec fn is_in_range(results: [u32?]) -> Bool {
  every listed in results {
    if listed is some(number) { number < results.size }
  }
}
