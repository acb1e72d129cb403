// A block that a completed table leaves out has images that it leaves out too.
part of completion

// A symmetry shuffles the blocks that have a result among themselves, so it also shuffles the rest.
pub proof fn gap_stays_a_gap(results: [u32?], images: [u32], gap: Int) {
  require is_in_range(results), is_map_of_blocks(images, results.size), is_one_to_one(images)
  require every block in 0..results.size { obeys(results, images, block) }
  require 0 <= gap < results.size, results[gap] is none
  claim results[images[gap]] is none

  // Otherwise the gap and the blocks with a result would all have different images among the
  // latter.
  if results[images[gap]] is not none {
    listed = with_results(results, results.size)
    prove every block in listed + [gap] {
      0 <= block < results.size and listed.has(image_of(images, block))
    }

    prove (listed + [gap]).all_distinct(block => image_of(images, block))
    pigeonhole(listed + [gap], block => image_of(images, block), listed)
  }
}

spec fn image_of(images: [u32], block: Int) -> Int { Int(images.get(block) else 0) }

// The blocks below `end` that have a result.
spec fn with_results(results: [u32?], end: Int) -> [Int] {
  require 0 <= end <= results.size
  decreases end
  claim every block in result { 0 <= block < end and results[block] is not none }
  claim every block in 0..end { results[block] is none or result.has(block) }
  claim result.all_distinct(block => block)

  if end == 0 { return [] }
  earlier = with_results(results, end - 1)
  if results[end - 1] is none { earlier } else { earlier + [end - 1] }
}
