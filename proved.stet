// Rules that span several calls. Each function makes the real calls, and is proved for all inputs.

import ./block { Block, Rejected }
import ./code { Code, WrongPacketCount }
import ./decoder { Decoder, Shard, Unrecoverable, count_different, has_index, has_just }

// Encodes a block, and decodes the shards that have these indexes, with any decoder.
pub fn send(
  edit decoder: Decoder,
  code: Code,
  packets: [List<u8>],
  arrived: [Int],
) -> List<List<u8>> fails WrongPacketCount | Rejected | Unrecoverable {
  require packets.size == code.sources
  require arrived.all(index => 0 <= index < code.sources + code.parities)

  // Any k different shards give back the packets, in any order and with any repeats. With fewer,
  // the decoder says how many more it needs.
  spec different = range_list(0, code.sources + code.parities).count(index => arrived.has(index))
  claim if different >= code.sources {
    succeeds and result == packets
  } else {
    fails :too_few(more) and more == code.sources - different
  }

  sent = packets + code.encode(packets)
  shards = arrived.map(index => Shard { index, bytes: sent[index] })

  prove count_different(code, shards) == different by {
    count_same(
      range_list(0, code.sources + code.parities),
      index => has_index(shards, index),
      index => arrived.has(index),
    )
  }

  decoder.decode(code, shards)
}

// Repairs a copy of any block with each of two decoders, whatever they have decoded before.
pub fn repair_alike(edit first: Decoder, edit second: Decoder, block: Block) -> Bool {
  claim result

  var one = block, other = block
  failure_of(edit first, edit one) == failure_of(edit second, edit other)
    and every index in 0..block.code.shards() { one.shard(index) == other.shard(index) }
}

// Decodes any shards with one decoder, and repairs a block of the same shards with another.
pub fn decode_like_repair(
  edit first: Decoder,
  edit second: Decoder,
  shards: List<Shard>,
  block: Block,
) -> Bool {
  claim if has_just(block, shards) { result }

  var repaired = block
  failure = failure_of(edit second, edit repaired)
  packets = first.decode(block.code, shards) catch e {
    return e is Unrecoverable(reason) and failure == some(reason)
  }

  failure is none and every source, packet in packets { repaired.shard(source) == some(packet) }
}

inline fn failure_of(edit decoder: Decoder, edit block: Block) -> Unrecoverable? {
  decoder.repair(edit block) catch e { return e }
  none
}
