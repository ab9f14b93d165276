// Round trips that are too large for the ordinary tests.

import random
import zigzag { Block, Code, Decoder }

fn random_packet(edit rng: random.Rng, size: Size) -> List<u8> {
  var packet = List<u8>()
  while packet.size < size { packet.put_le32(u32(rng.below(1 << 32))) }
  packet.truncate(size)
  packet
}

// Loses as many packets as there are parities, spread evenly over the block. The first packet is
// the longest, and the rest are a few bytes short of `others`.
fn round_trip(sources: Size, parities: Size, longest: Size, others: Size) {
  var rng = random.new(sources), decoder = Decoder.new()
  code = Code.new(sources, parities)
  packets = List.filled_by(
    sources,
    i => random_packet(edit rng, if i == 0 { longest } else { others - i % 5 }),
  )
  start = Clock.monotonic()

  var block = Block.new(code)
  for i, parity in take code.encode(packets) { block.add(sources + i, parity) }
  gap = sources / parities
  for i, packet in packets {
    if i % gap != 0 or i / gap >= parities { block.add(i, packet) }
  }

  decoder.repair(edit block)
  for i, packet in packets {
    if block.shard(i) != some(packet) { panic("packet {i} of {sources} came back wrong") }
  }

  Console.print("{sources} + {parities} of {longest} bytes: {Clock.monotonic() - start}")
}

fn main() {
  round_trip(sources: 8, parities: 4, longest: 16 << 20, others: 16 << 20)
  round_trip(sources: 1_000_000, parities: 4, longest: 20, others: 20)
  round_trip(sources: 256, parities: 256, longest: 1316, others: 1316)
  round_trip(sources: 100_000, parities: 4, longest: 4 << 20, others: 20)
}
