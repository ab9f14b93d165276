// Finds a block's loss pattern, in the form that a decoder remembers it by.

import masks
import ./block { Block }
import ./code { Count }
import ./schedule { Pattern, ascends }

const mask_bits = 64

// A pattern whose numbers are all below 64 is always a pair of masks, which are quick to hash and
// take no allocation. So equal patterns are equal here too, whatever the size of their blocks.
pub type Loss = low(Masks) | high(Box<Pattern>)

pub data Masks { lost: u64, parities: u64 }

// Returns none if no packet is lost. If there are parities to spare, this picks the first, which
// have the gentlest slopes.
pub fn Loss.of(block: Block) -> Loss? {
  require block.needed() == 0
  claim if result is some(loss) { loss.is_ascending() }
  claim every source in 0..block.code.sources {
    block.shard(source) is not none or (result is some(loss) and loss.lacks(source))
  }

  code = block.code
  if code.sources > mask_bits or code.parities > mask_bits { return Loss.of_large(block) }

  var lost = u64(0)
  for source in 0..code.sources {
    invariant every done in 0..source { block.shard(done) is not none or has_bit(lost, done) }

    lost |= if block.has(source) { 0 } else { u64(1) << source }
  }

  if lost == 0 { return none }

  var arrived = u64(0)
  for parity in 0..code.parities {
    arrived |= if block.has(code.sources + parity) { u64(1) << parity } else { 0 }
  }

  var spare = arrived
  for _ in 0..lost.count_ones() { spare = masks.clear_first_set_bit(spare) }
  :low(Masks { lost, parities: arrived ^ spare })
}

fn Loss.of_large(block: Block) -> Loss? {
  require block.needed() == 0
  claim if result is some(loss) { loss.is_ascending() }
  claim every source in 0..block.code.sources {
    block.shard(source) is not none or (result is some(loss) and loss.lacks(source))
  }

  pattern = pattern_of(block)
  if pattern.lost.is_empty() { return none }
  if mask_of(pattern.lost) is some(lost) and mask_of(pattern.parities) is some(parities) {
    return :low(Masks { lost, parities })
  }

  :high(Box.of(pattern))
}

pub fn Loss.pattern(self) -> Pattern {
  claim if @is_ascending() { result.is_ascending() }
  claim every source: Count { not @lacks(source) or result.lost.has(source) }

  match self {
    :low(bits) => Pattern { lost: numbers_in(bits.lost), parities: numbers_in(bits.parities) }
    :high(pattern) => pattern
  }
}

fn pattern_of(block: Block) -> Pattern {
  require block.needed() == 0
  claim result.is_ascending()
  claim every source in 0..block.code.sources {
    block.shard(source) is not none or result.lost.has(source)
  }

  var lost = List<Count>(), parities = List<Count>()
  for source in 0..block.code.sources {
    if block.shard(source) is none { lost.push(source) }
  }

  for parity in 0..block.code.parities {
    if parities.size == lost.size { break }
    if block.shard(block.code.sources + parity) is not none { parities.push(parity) }
  }

  Pattern { lost, parities }
}

fn mask_of(numbers: [Count]) -> u64? {
  claim if result is some(mask) {
    every number in numbers { number < mask_bits and has_bit(mask, number) }
  }

  var mask = u64(0)
  for number in numbers {
    if number >= mask_bits { return none }
    mask |= u64(1) << number
  }

  mask
}

fn numbers_in(mask: u64) -> List<Count> {
  claim ascends(result)
  claim every bit in 0..mask_bits { not has_bit(mask, bit) or result.has(bit) }

  var numbers = List<Count>(), left = mask
  spec var from = 0
  numbers.reserve(mask.count_ones())
  while left != 0 {
    invariant 0 <= from <= mask_bits
      and ascends(numbers)
      and every number in numbers { number < from }
    invariant every bit in 0..mask_bits {
      has_bit(left, bit) == (bit >= from and has_bit(mask, bit))
    }

    invariant every bit in 0..from { not has_bit(mask, bit) or numbers.has(bit) }

    spec from = masks.first_set_bit(left) + 1
    numbers.push(masks.first_set_bit(left))
    left = masks.clear_first_set_bit(left)
  }

  numbers
}

// The claims are written in terms of these definitions.

pub spec fn Loss.is_ascending(self) -> Bool {
  match self {
    :low(_) => true
    :high(pattern) => pattern.is_ascending()
  }
}

pub spec fn Loss.lacks(self, source: Count) -> Bool {
  match self {
    :low(bits) => source < mask_bits and has_bit(bits.lost, source)
    :high(pattern) => pattern.lost.has(source)
  }
}
