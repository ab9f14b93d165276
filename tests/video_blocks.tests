// Compares the package with the plain version on single blocks, like those of real video.

import random
import zigzag { Block, Code, Decoder, Shard }
import ./plain
import ./samples { has_packets }

// Most packets are as long as the longest.
fn any_packets(edit rng: random.Rng, count: Size, longest: Size) -> List<List<u8>> {
  List.filled_by(
    count,
    _ => rng.bytes(if rng.below(4) == 0 { rng.between(0, longest) } else { longest }),
  )
}

// Loses as many shards as the code can spare, or fewer, in bursts.
fn after_loss(edit rng: random.Rng, code: Code, shards: [List<u8>]) -> List<List<u8>?> {
  var slots = shards.map(shard => some(shard)), spare = rng.between(1, code.parities)
  while spare > 0 {
    start = rng.below(slots.size)
    burst = min(rng.between(1, 4), spare)
    for edit slot in slots[start..].first_items(burst) { slot = none }
    spare -= burst
  }

  slots
}

// The ends of a shard are where a shortcut is likeliest to treat damage differently.
fn damage(edit rng: random.Rng, edit slots: [List<u8>?]) {
  for edit slot in slots {
    if edit slot is some(bytes) and not bytes.is_empty() and rng.below(4) == 0 {
      depth = rng.below(if rng.below(2) == 0 { min(bytes.size, 64) } else { bytes.size })
      bytes[if rng.below(8) == 0 { depth } else { bytes.size - 1 - depth }] ^= u8(
        rng.between(1, 255)
      )
    }
  }
}

pub fn expect_plain_repair(edit decoder: Decoder, code: Code, slots: [List<u8>?]) {
  var block = Block.new(code), shards = List<Shard>()
  for index, slot in slots {
    bytes = slot else continue
    block.add(index, bytes)
    shards.push(Shard { index, bytes })
  }

  if plain.repair(code.sources, slots) is some(packets) {
    decoder.repair(edit block)
    expect has_packets(block, packets)
    expect decoder.decode(code, shards) == packets
  } else {
    expect decoder.repair(edit block) fails :damaged
    expect decoder.decode(code, shards) fails :damaged
  }
}

fn compare_block(edit rng: random.Rng, edit decoder: Decoder, code: Code, longest: Size) {
  packets = any_packets(edit rng, code.sources, longest)
  parities = code.encode(packets)
  expect parities == plain.encode(packets, code.parities)

  var slots = after_loss(edit rng, code, packets + parities)
  expect plain.repair(code.sources, slots) == some(packets)
  expect_plain_repair(edit decoder, code, slots)
  damage(edit rng, edit slots)
  expect_plain_repair(edit decoder, code, slots)
}

test "video blocks match the plain version, intact or damaged" {
  var rng = random.new(each(0..4)), decoder = Decoder.new()
  for (sources, parities) in [(10, 4), (32, 8), (20, 5), (10, 4)] {
    compare_block(edit rng, edit decoder, Code.new(sources, parities), 1316)
  }
}

test "generated blocks match the plain version, intact or damaged" (seed: Int) {
  var rng = random.new(seed), decoder = Decoder.new(max_schedules: 2)
  for (most_sources, most_bytes) in [(4, 5000), (20, 600), (80, 200)] {
    code = Code.new(rng.between(1, most_sources), rng.between(1, 14))
    compare_block(edit rng, edit decoder, code, rng.between(0, most_bytes))
  }
}

// The decoder keeps its workspace, so each block finds the scraps of the one before.
test "blocks of very different sizes can share a decoder" {
  var rng = random.new(each(0..4)), decoder = Decoder.new()
  for longest in [1500, 0, 700, 20_000, 9, 1500, 64, 56] {
    compare_block(edit rng, edit decoder, Code.new(rng.between(4, 12), 9), longest)
  }
}
