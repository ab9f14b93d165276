// Sends blocks of video across a lossy link to one decoder, with no Sender or Receiver, and times
// encoding and receiving. The one argument is the number of blocks. What was received goes to
// standard output, so that two builds can be compared, and the times go to standard error.
//
// These were its times for an average block, on one core of an Intel Xeon server. Receiving
// includes collecting the shards, reading every packet and freeing the block. The whole benchmark
// ran in under 600 KB.
//
// | Vectors | Encode | Receive |
// | AVX-512 | 1.5 µs | 1.8 µs  |
// | AVX2    | 2.2 µs | 2.0 µs  |

import random
import zigzag { Block, Code, Decoder, Shard, Unrecoverable }
import ./link { Link }

// The usual payload of a video packet: seven MPEG-TS cells.
const full_size = 1316
const shortest = 100

// The packets are cut from this much video.
const footage_size = 16 << 10

fn carry(edit link: Link, take shards: List<List<u8>>) -> List<Shard> {
  var arrived = List<Shard>()
  arrived.reserve(shards.size)
  for index, bytes in take shards {
    if link.delivers() { arrived.push(Shard { index, bytes }) }
  }

  arrived
}

type Player { decoder: Decoder, checksum: u64 = 0 }

fn Player.receive_one_by_one(edit self, code: Code, take shards: List<Shard>) {
  var block = Block.new(code)
  for shard in take shards { block.add(shard.index, shard.bytes) }
  @decoder.repair(edit block)
  for index in 0..code.sources {
    @play(block.shard(index) else panic("a repaired block has every packet"))
  }
}

fn Player.receive_at_once(edit self, code: Code, take shards: List<Shard>) {
  for packet in @decoder.decode(code, shards) { @play(packet) }
}

// Reads every byte.
simd fn Player.play(edit self, packet: [u8]) {
  var sum = u64(packet.size)
  words = packet.size / 8
  for word in 0..words { sum +%= packet.load_le64(word * 8) }
  @checksum = @checksum.rotate_left(1) ^ sum ^ packet[words * 8..].load_le64_padded()
}

fn next_packet(edit rng: random.Rng, footage: [u8]) -> List<u8> {
  size = if rng.below(5) == 0 { rng.between(shortest, full_size) } else { full_size }
  start = rng.below(footage.size - size)
  copy footage[start..start + size]
}

fn main() {
  blocks = Env.args().first()?.to_int() else 1_000_000
  codes = [Code.new(10, 4), Code.new(10, 4), Code.new(20, 5), Code.new(32, 8)]
  var rng = random.new(1), link = Link.new()
  var player = Player { decoder: Decoder.new() }
  footage = rng.bytes(footage_size)

  var encoding = 0s, receiving = 0s, sent = 0, delivered = 0, given_up = 0
  for _ in 0..blocks {
    code = codes[rng.below(codes.size)]
    var shards = List.filled_by(code.sources, _ => next_packet(edit rng, footage))
    encode_start = Clock.monotonic()
    parities = code.encode(shards)
    encoding += Clock.monotonic() - encode_start

    shards.append(parities)
    arrived = carry(edit link, shards)
    sent += code.shards()
    delivered += arrived.size

    is_one_call = rng.below(4) == 0
    receive_start = Clock.monotonic()
    {
      if is_one_call {
        player.receive_at_once(code, arrived)
      } else {
        player.receive_one_by_one(code, arrived)
      }
    } catch Unrecoverable.too_few(_) {
      given_up += 1
    }

    receiving += Clock.monotonic() - receive_start
  }

  Console.print("{delivered} of {sent} shards arrived, and {given_up} blocks had too few")
  Console.print("{player.decoder.schedules_built} schedules, checksum {player.checksum.hex(16)}")
  Log.line("encode: {encoding.micros() * 1000 / blocks} ns a block")
  Log.line("receive: {receiving.micros() * 1000 / blocks} ns a block")
}
