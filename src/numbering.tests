test "the first cell is the highest digit" {
  numbering = Numbering.new(3, 4, 100) else panic("81 blocks fit")
  expect numbering.block_count == 81
  expect numbering.number([1, 0, 0, 2]) == 29 and numbering.block(29) == [1, 0, 0, 2]
}

test "the limit on blocks is exact" {
  expect Numbering.new(3, 4, 81) is not none and Numbering.new(3, 4, 80) is none
  expect Numbering.new(2, 1 << 50, 1 << 32) is none
}

test "the highest number fits" {
  numbering = Numbering.new(256, 4, 1 << 32) else panic("2^32 blocks fit")
  expect numbering.number([255, 255, 255, 255]) == 0xffff_ffff
  expect numbering.block(0xffff_ffff) == [255, 255, 255, 255]
}
