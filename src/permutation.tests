fn four_blocks() -> Numbering { Numbering.new(2, 2, 4) else panic("4 blocks fit") }

test "of the 256 tables on four blocks, just the 24 permutations are accepted" {
  var accepted = 0
  for choice in 0..256 {
    results = List.filled_by(4, at => u32((choice >> (2 * at)) & 3))
    permutation = Permutation.new(four_blocks(), results) catch collision {
      expect collision.first != collision.second
      expect results[collision.first] == collision.result
      expect results[collision.second] == collision.result
      continue
    }

    expect results.map(number => permutation.inverse().results[number]) == [0, 1, 2, 3]
    accepted += 1
  }

  expect accepted == 24
}
