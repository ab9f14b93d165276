import zigzag { Block, Code, Decoder, Unrecoverable }
import ./samples { Lengths, Parities, block_of, has_packets, packets_of, shards_of, shuffled }

test "every set of shards of every small code restores the packets, or says how many it lacks" {
  var decoder = Decoder.new()
  code = Code.new(each(1..=6), each(0..=6))
  packets = packets_of([41, 0, 64, 7, 67, 8][..code.sources])
  shards = shards_of(code, packets)
  for set in 0..1 << shards.size {
    arrived = List.filled_by(shards.size, i => i).filter(i => (set >> i) & 1 == 1)
    var block = block_of(code, shards, arrived)
    if arrived.size >= packets.size {
      decoder.repair(edit block)
      expect has_packets(block, packets)
    } else {
      expect decoder.repair(edit block) fails :too_few(more) and more == packets.size - arrived.size
    }

    expect every i, shard in shards {
      block.shard(i) == some(shard) or (block.shard(i) is none and not arrived.has(i))
    }
  }
}

test "any shards will do, in any order" (lengths: Lengths, parities: Parities, seed: Int) {
  code = Code.new(lengths.size, parities)
  packets = packets_of(lengths, seed)
  arrived = shuffled(code.shards(), seed)[..packets.size]
  var block = block_of(code, shards_of(code, packets), arrived), decoder = Decoder.new()
  decoder.repair(edit block)
  expect has_packets(block, packets)
}

test "parities alone restore packets that are empty or all zeros" {
  packets = each([0, 0, 0], [0, 1, 0], [9, 8, 16]).map(length => List.filled(length, u8(0)))
  code = Code.new(3, 3)
  var block = block_of(code, shards_of(code, packets), [3, 4, 5]), decoder = Decoder.new()
  decoder.repair(edit block)
  expect has_packets(block, packets)
}

test "a block that had too few shards can be repaired when more arrive" {
  code = Code.new(3, 2)
  packets = packets_of([30, 20, 10])
  shards = shards_of(code, packets)
  var block = block_of(code, shards, [4]), decoder = Decoder.new()
  expect decoder.repair(edit block) fails :too_few(2)
  block.add(1, shards[1])
  expect decoder.repair(edit block) fails :too_few(1)
  block.add(3, shards[3])
  decoder.repair(edit block)

  // A packet that was only late is now a repeat, and a second repair has nothing to do.
  block.add(0, shards[0])
  decoder.repair(edit block)
  expect has_packets(block, packets)
}

test "a failure says what's wrong" {
  expect "{Unrecoverable.too_few(1)}" == "the block needs 1 more shard"
  expect "{Unrecoverable.too_few(2)}" == "the block needs 2 more shards"
  expect "{Unrecoverable.damaged}" == "the shards are damaged, or aren't all from one block"
}

// Each small number of losses has its own loop, and short packets end before later lanes start.
test "any number of losses, together or far apart" {
  lost = each(1..=12)
  gap = each(1, 3)
  longest = each(3, 200)
  code = Code.new(40, 12)
  packets = packets_of(List.filled_by(40, i => longest - i % 3))
  survivors = List.filled_by(40, i => i).filter(i => i % gap != 0 or i / gap >= lost)
  arrived = survivors + shuffled(12, lost)[..lost].map(parity => 40 + parity)
  var block = block_of(code, shards_of(code, packets), arrived), decoder = Decoder.new()
  decoder.repair(edit block)
  expect has_packets(block, packets)
}
