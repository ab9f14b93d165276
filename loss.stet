// Finds a block's loss pattern, in the form that a decoder remembers it by.

import masks
import ./block { Block }
import ./code { Count }
import ./schedule { Pattern }

const mask_bits = 64

// A pattern whose numbers are all below 64 is always a pair of masks, which are quick to hash and
// take no allocation. So equal patterns are equal here too, whatever the size of their blocks.
pub type Loss = low(Masks) | high(Box<Pattern>)

pub data Masks { lost: u64, parities: u64 }

// Returns none if no packet is lost. If there are parities to spare, this picks the first, which
// have the gentlest slopes.
pub fn Loss.of(block: Block) -> Loss? {
  require block.needed() == 0

  code = block.code
  if code.sources > mask_bits or code.parities > mask_bits { return Loss.of_large(block) }

  var lost = u64(0)
  for source in reverse 0..code.sources { lost = (lost <<% 1) | u64(Int(not block.has(source))) }
  if lost == 0 { return none }

  var arrived = u64(0)
  for parity in reverse 0..code.parities {
    arrived = (arrived <<% 1) | u64(Int(block.has(code.sources + parity)))
  }

  var spare = arrived
  for _ in 0..lost.count_ones() { spare = masks.clear_first_set_bit(spare) }
  :low(Masks { lost, parities: arrived ^ spare })
}

fn Loss.of_large(block: Block) -> Loss? {
  pattern = pattern_of(block)
  if pattern.lost.is_empty() { return none }
  if mask_of(pattern.lost) is some(lost) and mask_of(pattern.parities) is some(parities) {
    return :low(Masks { lost, parities })
  }

  :high(Box.of(pattern))
}

pub fn Loss.pattern(self) -> Pattern {
  match self {
    :low(bits) => Pattern { lost: numbers_in(bits.lost), parities: numbers_in(bits.parities) }
    :high(pattern) => pattern
  }
}

fn pattern_of(block: Block) -> Pattern {
  require block.needed() == 0
  tested claim result.is_ascending()
  tested claim every source in 0..block.code.sources {
    block.shard(source) is not none or result.lost.has(source)
  }

  var lost = List<Count>(), parities = List<Count>()
  for source in 0..block.code.sources {
    if block.shard(source) is none { lost.push(source) }
  }

  for parity in 0..block.code.parities {
    if parities.size == lost.size { break }
    if block.shard(block.code.sources + parity) is not none { parities.push(parity) }
  }

  Pattern { lost, parities }
}

fn mask_of(numbers: [Count]) -> u64? {
  var mask = u64(0)
  for number in numbers {
    if number >= mask_bits { return none }
    mask |= u64(1) << number
  }

  mask
}

fn numbers_in(mask: u64) -> List<Count> {
  var numbers = List<Count>(), left = mask
  numbers.reserve(mask.count_ones())
  while left != 0 {
    numbers.push(masks.first_set_bit(left))
    left = masks.clear_first_set_bit(left)
  }

  numbers
}
