// With ten states, a key's decimal digits are the cells that were read.
fn keys(edges: Edges, offsets: [(Int, Int)]) -> List<u32> {
  around = Surroundings {
    width: 3,
    height: 2,
    edges,
    base: 10,
    offsets: offsets.map(((x, y)) => Offset { x, y }),
  }

  around.keys([1, 2, 3, 4, 5, 6])
}

test "neighbors wrap around the edges" {
  expect keys(:wrap, [(-1, 0), (1, 1), (0, 0)]) == [351, 162, 243, 624, 435, 516]
}

test "a neighbor beyond a wall is in state 0" {
  expect keys(:walls, [(-1, 0), (1, 1), (0, 0)]) == [51, 162, 203, 4, 405, 506]
}

test "an offset may be larger than the grid" {
  far = [(Int.max_value(), Int.min_value()), (Int.min_value(), Int.max_value())]
  expect keys(:wrap, far) == [25, 36, 14, 52, 63, 41]
  expect keys(:walls, far) == [0, 0, 0, 0, 0, 0]
}
