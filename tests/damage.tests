import zigzag { Block, Code, Decoder }
import ./samples { Length, block_of, packets_of, shards_of }

// Three packets, of which the second is the longest, and then three parities.
fn sample_shards() -> List<List<u8>> { shards_of(Code.new(3, 3), packets_of([20, 30, 10])) }

fn expect_damaged(shards: [List<u8>], arrived: [Int]) {
  var block = block_of(Code.new(3, 3), shards, arrived), decoder = Decoder.new()
  expect decoder.repair(edit block) fails :damaged
  expect every i, shard in shards {
    block.shard(i) == if arrived.has(i) { some(shard) } else { none }
  }
}

test "a parity that's cut short anywhere is noticed" {
  var shards = sample_shards()
  shards[4].truncate(each(0..shards[4].size))
  expect_damaged(shards, each([0, 1, 4], [0, 2, 4], [3, 4, 5], [1, 4, 5]))
}

test "a parity that's longer than the others is noticed" {
  var shards = sample_shards()
  shards[5].push(0)
  expect_damaged(shards, [1, 3, 5])
}

test "a packet that's too long for the parities is noticed" {
  var shards = sample_shards()
  shards[1].push(0)
  expect_damaged(shards, [0, 1, 3])
}

test "a longest packet that's cut short is noticed" {
  var shards = sample_shards()
  shards[1].truncate(29)
  expect_damaged(shards, each([0, 1, 3], [1, 2, 4], [1, 3, 4]))
}

test "a parity from a block of longer packets is noticed" {
  var shards = sample_shards()
  shards[3] = shards_of(Code.new(3, 3), packets_of([33, 40, 25], seed: 2))[3]
  expect_damaged(shards, [0, 1, 3])
}

test "an impossible length leaves even the other lost packets out" {
  var shards = sample_shards()

  // Parity 2 starts with the last packet's length.
  shards[5].store_le64(0, each(31, 1 << 63, u64.max_value()))
  expect_damaged(shards, [1, 4, 5])
}

test "only the lowest parities that a repair needs are looked at" {
  code = Code.new(3, 2)
  shards = shards_of(code, ["Four!", "Dot ball.", "Out!"].map(ball => copy ball.bytes))
  var decoder = Decoder.new()

  var bad_second = block_of(code, shards, [0, 2, 3])
  bad_second.add(4, [0])
  decoder.repair(edit bad_second)
  expect bad_second.shard(1) == some("Dot ball.".bytes)

  var no_first = block_of(code, shards, [0, 2, 4])
  decoder.repair(edit no_first)
  expect no_first.shard(1) == some("Dot ball.".bytes) and no_first.shard(3) is none

  var bad_first = block_of(code, shards, [0, 2, 4])
  bad_first.add(3, [0])
  expect decoder.repair(edit bad_first) fails :damaged
  expect bad_first.shard(1) is none
}

type Sources = Int where 1 <= it <= 6
type Index = Int where -1 <= it <= 12

// Random sizes would seldom get past the first check, so most shards get the size that they should.
test "junk is repaired or refused, and never rewritten" (
  sources: Sources,
  longest: Length,
  arrivals: List<(Index, List<u8>, Bool)>,
) {
  code = Code.new(sources, 6)
  sizes = shards_of(code, packets_of(List.filled(sources, longest))).map(shard => shard.size)
  var block = Block.new(code), decoder = Decoder.new(), kept = Map<Int, List<u8>>()
  for (index, junk, has_wrong_size) in arrivals {
    var bytes = junk
    if not has_wrong_size and sizes.get(index) is some(size) {
      bytes.grow_to(size, 0)
      bytes.truncate(size)
    }

    block.add(index, bytes) catch _ { continue }
    kept[index] = bytes
    decoder.repair(edit block) catch _ { continue }
    expect every source in 0..sources { block.shard(source) is not none }
  }

  for index, bytes in kept { expect block.shard(index) == some(bytes) }
}
