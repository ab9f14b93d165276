import zigzag { Block, Code, Rejected }

test "a block counts down as different shards arrive" {
  var block = Block.new(Code.new(3, 2))
  expect block.needed() == 3
  for (index, needed) in [(4, 2), (4, 2), (0, 1), (3, 0), (1, 0)] {
    block.add(index, [7])
    expect block.needed() == needed
  }
}

test "an empty packet is not a missing one" {
  var block = Block.new(Code.new(2, 1))
  block.add(1, [])
  expect block.shard(1) is some([]) and block.shard(0) is none and block.needed() == 1
}

test "a second shard with other bytes doesn't replace the first" {
  var block = Block.new(Code.new(2, 1))
  block.add(0, [1])
  expect block.add(0, [2]) fails :conflicting(0)
  expect block.shard(0) is some([1]) and block.needed() == 1
  expect "{Rejected.conflicting(0)}" == "shard 0 is already here, with other bytes"
}

test "an index outside the code is refused" {
  var block = Block.new(Code.new(2, 1))
  index = each(Int.min_value(), -1, 3, Int.max_value())
  expect block.add(index, [1]) fails :no_such_shard(_)
  expect block.shard(index) is none and block.needed() == 2
  expect "{Rejected.no_such_shard(index)}" == "the code has no shard {index}"
}
