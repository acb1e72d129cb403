// A table of block numbers that's known to lose no information, together with its inverse.
import ./numbering { Numbering, number_is_undone, number_of }
import ./states { State }

pub type Permutation {
  pub readonly numbering: Numbering,
  pub readonly results: List<u32>,
  pub readonly sources: List<u32>,
}
  claim @results.size == @numbering.block_count and @sources.size == @numbering.block_count
  claim undoes(@sources, @results) and undoes(@results, @sources)

pub spec fn undoes(second: [u32], first: [u32]) -> Bool {
  every number in 0..first.size {
    first[number] < second.size and second[first[number]] == number
  }
}

pub spec fn is_one_to_one(results: [u32]) -> Bool {
  every j in 0..results.size {
    every i in 0..j { results[i] != results[j] }
  }
}

// Two blocks with the same result.
pub data Collision { first: u32, second: u32, result: u32 }

// Derives the inverse of a table that has a result for each block number.
pub fn Permutation.new(numbering: Numbering, results: [u32]) -> Permutation fails Collision {
  proved require results.size == numbering.block_count
  proved require every number in results { number < results.size }
  claim succeeds == is_one_to_one(results)
  claim if succeeds { result.numbering == numbering and result.results == results }
  claim if fails Collision { first, second, result: shared_result } {
    first < second < results.size
      and results[first] == shared_result
      and results[second] == shared_result
  }

  var sources = List.filled(results.size, u32(0)), is_reached = List.filled(results.size, false)
  for number, reached in results {
    invariant is_reached.count(flag => flag) == number
    invariant every done in 0..number {
      is_reached[results[done]] and sources[results[done]] == done
    }

    invariant every at in 0..results.size {
      if is_reached[at] { sources[at] < number and results[sources[at]] == at }
    }

    if is_reached[reached] {
      fail Collision { first: sources[reached], second: u32(number), result: reached }
    }

    is_reached[reached] = true
    sources[reached] = u32(number)
  }

  Permutation { numbering, results, sources }
}

pub fn Permutation.inverse(self) -> Permutation {
  claim result.numbering == @numbering and result.results == @sources and result.sources == @results
  claim every block: [State] {
    if @numbering.is_block(block) {
      result.becomes(@becomes(block)) == block and @becomes(result.becomes(block)) == block
    }
  } by {
    if @numbering.is_block(block) { number_is_undone(block, @numbering.state_count) }
  }

  Permutation { numbering: @numbering, results: @sources, sources: @results }
}

// What the table does to a block's cells.
pub spec fn Permutation.becomes(self, block: [State]) -> [State] {
  @numbering.cells_of(@results.get(number_of(block, @numbering.state_count)) else 0)
}
