// Rules that span several calls. Each function makes the real calls, and is proved for all inputs.

import ./block { Block, Rejected }
import ./code { Code, WrongPacketCount }
import ./datagram { First, Header, is_datagram }
import ./decoder { Decoder, Shard, Unrecoverable, count_different, has_index, has_just }
import ./sender { is_packet_datagram, is_parity_datagram }
import ./sent { Sent }
import ./settings { Settings }

// Encodes a block, and decodes the shards that have these indexes, with any decoder.
pub fn round_trip(
  edit decoder: Decoder,
  code: Code,
  packets: [List<u8>],
  arrived: [Int],
) -> List<List<u8>> fails WrongPacketCount | Rejected | Unrecoverable {
  require packets.size == code.sources
  require arrived.all(index => 0 <= index < code.sources + code.parities)

  // Any k different shards give back the packets, in any order and with any repeats. With fewer,
  // the decoder says how many more it needs.
  spec different = range_list(0, code.sources + code.parities).count(index => arrived.has(index))
  claim if different >= code.sources {
    succeeds and result == packets
  } else {
    fails :too_few(more) and more == code.sources - different
  }

  sent = packets + code.encode(packets)
  shards = arrived.map(index => Shard { index, bytes: sent[index] })

  prove count_different(code, shards) == different by {
    count_same(
      range_list(0, code.sources + code.parities),
      index => has_index(shards, index),
      index => arrived.has(index),
    )
  }

  decoder.decode(code, shards)
}

// Repairs a copy of any block with each of two decoders, whatever they have decoded before.
pub fn repair_alike(edit first: Decoder, edit second: Decoder, block: Block) -> Bool {
  claim result

  var one = block, other = block
  failure_of(edit first, edit one) == failure_of(edit second, edit other)
    and every index in 0..block.code.shards() { one.shard(index) == other.shard(index) }
}

// Decodes any shards with one decoder, and repairs a block of the same shards with another.
pub fn decode_like_repair(
  edit first: Decoder,
  edit second: Decoder,
  shards: List<Shard>,
  block: Block,
) -> Bool {
  claim if has_just(block, shards) { result }

  var repaired = block
  failure = failure_of(edit second, edit repaired)
  packets = first.decode(block.code, shards) catch e {
    return e is Unrecoverable(reason) and failure == some(reason)
  }

  failure is none and every source, packet in packets { repaired.shard(source) == some(packet) }
}

inline fn failure_of(edit decoder: Decoder, edit block: Block) -> Unrecoverable? {
  decoder.repair(edit block) catch e { return e }
  none
}

// This joins a Sender's claims to a Receiver's. Each datagram that's sent for a block has a header
// that the receiver reads, and is allowed by that block and by every other block of the stream.
pub proof fn senders_are_allowed(
  settings: Settings,
  first: First,
  packets: List<List<u8>>,
  index: Int,
  bytes: [u8],
  sent: Sent,
) {
  require (0 <= index < packets.size
      and is_packet_datagram(bytes, settings, first, index, packets[index]))
    or is_parity_datagram(bytes, settings, first, packets, index)
  require (sent.first == first and sent.packets == packets)
    or sent.end() <= first
    or sent.first >= first + packets.size
  require not sent.packets.is_empty()
  claim any header: Header {
    is_datagram(bytes, settings, header) and sent.allows(header, bytes[20..])
  }
}
