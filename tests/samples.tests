// Blocks of packets for the tests.

import random
import zigzag { Block, Code }

// Generated lists are short, so the tests generate lengths, and fill the packets from a seed.
pub type Length = Int where 0 <= it <= 200
pub type Lengths = List<Length> where 1 <= it.size <= 16
pub type Parities = Int where 0 <= it <= 12

pub fn packets_of(lengths: [Int], seed: Int = 1) -> List<List<u8>> {
  var rng = random.new(seed)
  lengths.map(length => List.filled_by(length, _ => u8(rng.below(256))))
}

pub fn sizes(datagrams: [List<u8>]) -> List<Int> { datagrams.map(datagram => datagram.size) }

// All that a sender sends: the packets, and then their parities.
pub fn shards_of(code: Code, packets: [List<u8>]) -> List<List<u8>> {
  packets + code.encode(packets)
}

pub fn block_of(code: Code, shards: [List<u8>], arrived: [Int]) -> Block {
  var block = Block.new(code)
  for index in arrived { block.add(index, shards[index]) }
  block
}

// The numbers below `size`, in an order that the seed chooses.
pub fn shuffled(size: Int, seed: Int) -> List<Int> {
  var numbers = List.filled_by(size, i => i), rng = random.new(seed)
  rng.shuffle(edit numbers)
  numbers
}

pub fn has_packets(block: Block, packets: [List<u8>]) -> Bool {
  every i, packet in packets { block.shard(i) == some(packet) }
}
