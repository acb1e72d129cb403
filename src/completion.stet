// Completes a table of block numbers with all that follows from its entries by symmetry.
import ./permutation { Collision, is_one_to_one }
import ./symmetry { is_map_of_blocks }

part proofs/completion

// A block that would have two results, and the entry that each follows from.
pub data Contradiction { block: u32, results: (u32, u32), entries: (Int, Int) }

// Returns each block's result, or none for a block that no entry leads to. Each symmetry lists the
// image of every block.
pub fn complete(block_count: Size, entries: [(u32, u32)], symmetries: [List<u32>]) -> List<u32?>
    fails Contradiction {
  proved require every entry in entries { entry.0 < block_count and entry.1 < block_count }
  proved require every images in symmetries { is_map_of_blocks(images, block_count) }
  claim if succeeds { is_completion(result, block_count, entries, symmetries) }

  // It adds only what's forced, and fails only if no table would do.
  claim every other: [u32?] {
    if is_completion(other, block_count, entries, symmetries) {
      succeeds and is_part_of(result, other)
    }
  }

  var draft = Draft {
    results: List<u32?>.filled(block_count, none),
    origins: List.filled(block_count, 0),
    found: [],
  }

  for origin, (block, becomes) in entries {
    invariant every entry in entries[..origin] { draft.results[entry.0] == entry.1 }
    invariant every other: [u32?] {
      if is_completion(other, block_count, entries, symmetries) { is_part_of(draft.results, other) }
    }

    draft.add(block, becomes, origin)
  }

  // An image is itself an entry that has images, which covers every combination of symmetries.
  var next: Size = 0
  while next < draft.found.size {
    decreases block_count - next
    invariant every other: [u32?] {
      if is_completion(other, block_count, entries, symmetries) { is_part_of(draft.results, other) }
    }

    // The blocks before `next` have had all their images added.
    invariant every images in symmetries {
      every at in 0..next { obeys(draft.results, images, draft.found[at]) }
    }

    block = draft.found[next]
    becomes = draft.results[block] else panic("a block that was found has a result")
    for done, images in symmetries {
      invariant draft.found[next] == block and draft.results[block] == becomes
      invariant every other: [u32?] {
        if is_completion(other, block_count, entries, symmetries) {
          is_part_of(draft.results, other)
        }
      }

      invariant every others in symmetries {
        every at in 0..next { obeys(draft.results, others, draft.found[at]) }
      }

      invariant every others in symmetries[..done] { obeys(draft.results, others, block) }

      draft.add(images[block], images[becomes], draft.origins[block])
    }

    next += 1
  }

  draft.results
}

// Finds two blocks with the same result in a table that may still have gaps.
pub fn find_collision(results: [u32?]) -> Collision? {
  claim if result is none {
    every j in 0..results.size {
      every i in 0..j { results[j] is none or results[i] != results[j] }
    }
  }

  claim if result is some(found) {
    found.first < found.second < results.size
      and results[found.first] == found.result
      and results[found.second] == found.result
  }

  var sources = Map<u32, u32>()
  for block, listed in results {
    invariant every reached, source in sources { source < block and results[source] == reached }
    invariant every done in 0..block {
      if results[done] is some(reached) { sources.get(reached) == u32(done) }
    }

    becomes = listed else continue
    if sources.get(becomes) is some(first) {
      return Collision { first, second: u32(block), result: becomes }
    }

    sources[becomes] = u32(block)
  }

  none
}

// The table has every entry, and the image of each of its own entries under each symmetry.
pub spec fn is_completion(
  results: [u32?],
  block_count: Int,
  entries: [(u32, u32)],
  symmetries: [List<u32>],
) -> Bool {
  results.size == block_count
    and is_in_range(results)
    and (every entry in entries { entry.0 < block_count and results[entry.0] == entry.1 })
    and every images in symmetries {
      is_map_of_blocks(images, block_count)
        and every block in 0..block_count { obeys(results, images, block) }
    }
}

pub spec fn is_part_of(smaller: [u32?], larger: [u32?]) -> Bool {
  smaller.size == larger.size
    and every block, listed in smaller { listed is none or larger[block] == listed }
}

pub spec fn is_in_range(results: [u32?]) -> Bool {
  every listed in results {
    if listed is some(number) { number < results.size }
  }
}

// If the block has a result, then its image becomes the image of that result.
pub spec fn obeys(results: [u32?], images: [u32], block: Int) -> Bool {
  if results[block] is some(becomes) { results[images[block]] == images[becomes] } else { true }
}

// `found` lists the blocks that have a result, in the order they got it.
type Draft { results: List<u32?>, origins: List<Int>, found: List<u32> }
  claim is_in_range(@results)
  claim @found.size == @results.count(listed => listed is not none)
  claim every block in @found { block < @results.size and @results[block] is not none }
  claim every block in 0..@results.size {
    if @results[block] is not none {
      any listed in @found { listed == block }
    }
  }

fn Draft.add(edit self, block: u32, becomes: u32, origin: Int) fails Contradiction {
  proved require block < @results.size and becomes < @results.size

  if @results[block] is some(known) {
    if known == becomes { return }
    fail Contradiction { block, results: (known, becomes), entries: (@origins[block], origin) }
  }

  @results[block] = becomes
  @origins[block] = origin
  @found.push(block)
}
