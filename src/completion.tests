import random

// Adds the image of every pair until there are no new ones.
fn all_pairs(entries: [(u32, u32)], symmetries: [List<u32>]) -> Set<(u32, u32)> {
  var pairs = Set.of(entries)
  loop {
    before = pairs.keys()
    for images in symmetries {
      pairs.extend(before.map(pair => (images[pair.0], images[pair.1])))
    }

    if pairs.size == before.size { return pairs }
  }
}

test "a table has just what follows from its entries, or a real contradiction" (seed: u32) {
  var rng = random.new(seed)
  entries = List.filled_by(rng.below(4), _ => (u32(rng.below(6)), u32(rng.below(6))))
  symmetries = List.filled_by(rng.below(3), _ => {
    var images: List<u32> = [0, 1, 2, 3, 4, 5]
    for _ in 0..rng.below(4) { images.swap(rng.below(6), rng.below(6)) }
    images
  })

  results = complete(6, entries, symmetries) catch found {
    expect found.results.0 != found.results.1
    expect all_pairs([entries[found.entries.0]], symmetries).has((found.block, found.results.0))
    expect all_pairs([entries[found.entries.1]], symmetries).has((found.block, found.results.1))
    return
  }

  var pairs = Set<(u32, u32)>()
  for block, listed in results {
    if listed is some(becomes) { pairs.add((u32(block), becomes)) }
  }

  expect pairs == all_pairs(entries, symmetries)
}
