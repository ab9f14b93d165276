// Sends an over of cricket commentary across a link that loses half of it. The receiver collects
// the shards as they arrive, and rebuilds the lost packets as soon as it has enough.

import zigzag { Block, Code, Decoder }

const over: List<Text> = [
  "Dot ball.",
  "Driven through the covers for four!",
  "A quick single.",
  "Pulled over midwicket, and that's six!",
  "Beaten.",
  "Edged, and taken at second slip!",
]

// Three packets and a parity never arrive, and another packet arrives twice.
const arrivals = [0, 2, 2, 4, 6, 8, 9]

fn main() {
  // The sender sends six packets as they are, and then four parities.
  code = Code.new(sources: 6, parities: 4)
  packets = over.map(ball => copy ball.bytes)
  shards = packets + code.encode(packets)
  for index, shard in shards {
    fate = if arrivals.has(index) { "" } else { ", and lost" }
    Console.print("sent shard {index}, of {shard.size} bytes{fate}")
  }

  // The receiver keeps one decoder for the whole match, and makes a Block for each over.
  var decoder = Decoder.new(), block = Block.new(code)
  for index in arrivals {
    block.add(index, shards[index])
    Console.print("got shard {index}, and need {block.needed()} more")
    if block.needed() == 0 { break }
  }

  decoder.repair(edit block)
  for index in 0..code.sources {
    packet = block.shard(index) else panic("a repaired block has every packet")
    Console.print(
      "{if arrivals.has(index) { "arrived" } else { "rebuilt" }}: {packet.utf8_lossy()}"
    )
  }
}
