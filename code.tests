test slope_of {
  0 => 0
  1 => 1
  2 => -1
  3 => 2
  4 => -2
}

test "a parity slides each packet further than the one before" {
  code = Code.new(3, 4)
  expect [0, 1, 2].map(source => code.offset(0, source)) == [0, 0, 0]
  expect [0, 1, 2].map(source => code.offset(1, source)) == [0, 8, 16]
  expect [0, 1, 2].map(source => code.offset(2, source)) == [16, 8, 0]
  expect [0, 1, 2].map(source => code.offset(3, source)) == [0, 16, 32]
}

test "the overhang, worked by hand" {
  code = Code.new(10, 4)
  expect [0, 1, 2, 3].map(parity => code.overhang(parity)) == [8, 80, 80, 152]
  expect code.max_overhang() == 152 and code.shards() == 14
  expect Code.new(1, 100).max_overhang() == 8
  expect Code.new(100, 1).max_overhang() == 8
  expect Code.new(100, 0).max_overhang() == 8
  expect Code.new(max_count, max_count).max_overhang() == 8 + (1 << 54) - (1 << 28)
}

test "counts that are out of range are refused" {
  (sources, parities) = each((0, 1), (-1, 1), (1, -1), (max_count + 1, 1), (1, max_count + 1))
  expect Code.new(sources, parities) fails InvalidCode { .. }
  expect "{InvalidCode { sources, parities }}".ends_with("not {sources} and {parities}")
}
