// Lemmas about the shards that a block has and lacks.

part of block

pub proof fn counts_its_shards(block: Block) {
  claim block.shards_here() == block.code.sources - block.lost().size + block.parities_here().size
  claim every count in 0..=block.code.parities {
    block.arrived(count).is_prefix_of(block.parities_here())
  }

  sources = block.code.sources
  prove every count in 0..=sources {
    block.slots[..count].count(slot => slot is not none) == count - block.missing(count).size
  }

  prove every count in 0..=block.code.parities {
    block.slots[..sources + count].count(slot => slot is not none)
      == sources - block.lost().size + block.arrived(count).size
  }

  prove every count in 0..=block.code.parities {
    block.arrived(count).is_prefix_of(block.parities_here())
  } by {
    arrivals_grow(block, count, block.code.parities)
  }
}

proof fn arrivals_grow(block: Block, fewer: Int, more: Int) {
  require 0 <= fewer <= more <= block.code.parities
  claim block.arrived(fewer).is_prefix_of(block.arrived(more))

  if fewer < more { arrivals_grow(block, fewer, more - 1) }
}

pub proof fn counts_by_index(block: Block) {
  claim block.shards_here()
    == range_list(0, block.code.shards()).count(index => block.shard(index) is not none)
}

pub proof fn losses_grow(block: Block, fewer: Int, more: Int) {
  require 0 <= fewer <= more <= block.code.sources
  claim block.missing(fewer).is_prefix_of(block.missing(more))

  if fewer < more { losses_grow(block, fewer, more - 1) }
}

// A rebuilt packet is shorter than the parities that it came from.
pub proof fn repair_adds_nothing_longer(arrived: Block, repaired: Block, size: Int) {
  require arrived.is_within(size) and arrived.needed() == 0 and repaired.keeps_all_of(arrived)
  require every parity in arrived.parities_here().first_items(arrived.lost().size) {
    repaired.has_size_right(parity)
  }

  claim every source in 0..repaired.code.sources { repaired.contents(source).size <= size }

  counts_its_shards(arrived)
  if not arrived.lost().is_empty() {
    parity = arrived.parities_here()[0]
    prove repaired.has_size_right(parity)
  }
}
