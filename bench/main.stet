// Times encoding and repair. Each rate counts all of a block's packets.
//
// These were its times for packets of 1,316 bytes, on one core of an Intel Xeon with AVX-512.
//
// | k + m  | Most overhang | Encode | Repair 1 loss | Repair m losses |
// | 10 + 4 | 152 bytes     | 0.8 µs | 0.5 µs        | 1.7 µs          |
// | 32 + 8 | 1,000 bytes   | 3.4 µs | 1.1 µs        | 7.4 µs          |

import random
import zigzag { Block, Code, Decoder }
import extra/timing

// The usual payload of a video packet: seven MPEG-TS cells.
const video_size = 1316

// Blocks that have each lost this many packets, in different places.
fn blocks_after_loss(code: Code, packets: [List<u8>], lost: Int) -> List<Block> {
  shards = packets + code.encode(packets)
  var rng = random.new(lost), sources = List.filled_by(code.sources, i => i)
  List.filled_by(16, _ => {
    rng.shuffle(edit sources)
    var block = Block.new(code)
    for index in sources[lost..] { block.add(index, shards[index]) }
    for index in code.sources..code.shards() { block.add(index, shards[index]) }
    block
  })
}

fn time_code(code: Code, packet_size: Size, losses: [Int]) {
  var rng = random.new(1), decoder = Decoder.new()
  packets = List.filled_by(code.sources, _ => List.filled_by(packet_size, _ => u8(rng.below(256))))
  block_size = code.sources * packet_size
  whole = timing.inputs_with_size([packets], "B", _ => block_size)
  lossy = losses.map(lost => {
    timing.inputs_with_size(blocks_after_loss(code, packets, lost), "B", _ => block_size)
  })

  report = timing.run((edit bench) => {
    bench.time("encode", whole, input => code.encode(input))
    for i, lost in losses {
      bench.time_with_setup(
        "repair {lost}",
        lossy[i],
        block => copy block,
        (take block) => {
          decoder.repair(edit block)
          block
        },
      )
    }

    // A new decoder has no schedule to reuse.
    name = "repair {losses[losses.size - 1]}, cold"
    bench.time_with_setup(
      name,
      lossy[lossy.size - 1],
      block => copy block,
      (take block) => {
        var new_decoder = Decoder.new()
        new_decoder.repair(edit block)
        block
      },
    )
  })

  Console.print("{code.sources} packets of {packet_size} bytes, and {code.parities} parities")
  Console.print(report.text())
}

fn main() {
  time_code(Code.new(10, 4), video_size, [1, 2, 3, 4])
  time_code(Code.new(32, 8), video_size, [1, 4, 6, 8])
  time_code(Code.new(100, 20), video_size, [2, 20])

  // Blocks that are nothing like video.
  time_code(Code.new(3, 2), 10, [1, 2])
  time_code(Code.new(200, 8), 40, [1, 8])
  time_code(Code.new(8, 4), 200_000, [1, 4])
}
