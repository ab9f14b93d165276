// Gives the decoder shards that no sender made, in blocks that are large enough to reach all of
// its loops, and both of the forms in which it remembers a loss.

import random
import zigzag { Code, Decoder }
import ./samples { shuffled }
import ./video_blocks { expect_plain_repair }

// Returns `lost` of the parities and the packets that make up the rest of a block. Their sizes fit
// together, and their bytes are mostly zeros, so that a rebuilt length is sometimes a possible one.
fn junk_slots(edit rng: random.Rng, code: Code, lost: Size, longest: Size) -> List<List<u8>?> {
  parities = code.encode(List.filled(code.sources, List.filled(longest, u8(0))))
  var slots = List<List<u8>?>.filled(code.shards(), none)
  for source in shuffled(code.sources, rng.below(1000))[lost..] {
    slots[source] = List.filled(longest, u8(0))
  }

  for parity in shuffled(code.parities, rng.below(1000))[..lost] {
    slots[code.sources + parity] = parities[parity]
  }

  for edit slot in slots {
    if edit slot is some(bytes) and not bytes.is_empty() and rng.below(lost + 1) == 0 {
      bytes[rng.below(bytes.size)] = u8(rng.below(256))
    }
  }

  slots
}

// Changes one shard's size, or all the parities' alike, which is harder to notice.
fn resize(edit rng: random.Rng, code: Code, edit slots: [List<u8>?]) {
  change = [-1000, -64, -9, -8, -1, 1, 7, 8, 64][rng.below(9)]
  present = List.filled_by(slots.size, i => i).filter(i => slots[i] is not none)
  chosen = present[rng.below(present.size)]
  is_every_parity = rng.below(2) == 0
  for index, edit slot in slots {
    is_changed = if is_every_parity { index >= code.sources } else { index == chosen }
    if is_changed and edit slot is some(bytes) {
      size = max(bytes.size + change, 0)
      bytes.grow_to(size, 0)
      bytes.truncate(size)
    }
  }
}

fn try_junk(edit rng: random.Rng, edit decoder: Decoder, code: Code, lost: Size, longest: Size) {
  var slots = junk_slots(edit rng, code, lost, longest)
  expect_plain_repair(edit decoder, code, slots)
  resize(edit rng, code, edit slots)
  expect_plain_repair(edit decoder, code, slots)
}

test "shards of the wrong size meet every kind of loss" {
  (sources, parities) = each((12, 12), (64, 12), (65, 12), (12, 65), (70, 70))
  var rng = random.new(sources + parities), decoder = Decoder.new()
  for lost in 1..=12 {
    for longest in [0, 7, 70] {
      try_junk(edit rng, edit decoder, Code.new(sources, parities), lost, longest)
    }
  }
}

test "shards of the wrong size meet more than 64 losses" {
  var rng = random.new(each(0..4)), decoder = Decoder.new()
  try_junk(edit rng, edit decoder, Code.new(66, 66), lost: 65, longest: 3)
}

test "generated junk gets the plain version's answer" (seed: Int) {
  var rng = random.new(seed), decoder = Decoder.new(max_schedules: 2)
  for (most_shards, most_bytes) in [(10, 300), (80, 80)] {
    code = Code.new(rng.between(1, most_shards), rng.between(1, most_shards))
    lost = rng.between(1, min(min(code.sources, code.parities), 12))
    try_junk(edit rng, edit decoder, code, lost, rng.between(0, most_bytes))
  }
}
