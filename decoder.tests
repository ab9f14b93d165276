// Tests of the workspace that a decoder keeps between blocks, which callers can't see.

import random
import ./tests/samples { block_of, has_packets, packets_of, shards_of, shuffled }

// A block of 4 + 4 that has lost its first packets. Damage gives one an impossible length, which
// only comes to light after the workspace has been used.
fn block_after_loss(packets: [List<u8>], lost: Size, is_damaged: Bool = false) -> Block {
  code = Code.new(4, 4)
  var shards = shards_of(code, packets)
  if is_damaged { shards[4][7] ^= 0x80 }
  block_of(code, shards, List.filled_by(4, i => lost + i))
}

fn Decoder.workspace_size(self) -> Int { @rows.bytes.size + 8 * @rows.starts.size }

test "at most 64 KiB of workspace is kept, after a good repair or a failed one" {
  lost = each(1, 4)
  is_damaged = each(false, true)
  var decoder = Decoder.new(), most = 0

  // The workspace grows in steps, up to the limit and then past it.
  for longest in (61 << 10) / lost..(65 << 10) / lost by 64 {
    var block = block_after_loss(List.filled(4, List.filled(longest, u8(7))), lost, is_damaged)
    if is_damaged {
      expect decoder.repair(edit block) fails :damaged
    } else {
      decoder.repair(edit block)
    }

    expect decoder.workspace_size() <= 64 << 10
    most = max(most, decoder.workspace_size())
  }

  expect most > 63 << 10 and decoder.workspace_size() == 0
}

test "whatever is left in the workspace, the packets are the same" (seed: Int) {
  var rng = random.new(seed), decoder = Decoder.new()
  code = Code.new(rng.between(1, 14), 14)
  longest = rng.between(0, 300)
  packets = packets_of(List.filled_by(code.sources, _ => rng.between(0, longest)), seed)
  arrived = shuffled(code.shards(), seed)[..code.sources]
  var block = block_of(code, shards_of(code, packets), arrived)
  decoder.rows.bytes = rng.bytes(32 << 10)
  decoder.repair(edit block)
  expect has_packets(block, packets)
}
