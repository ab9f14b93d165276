// Finds a block's loss pattern, in the form that a decoder remembers it by.

part proofs/loss

import masks
import ./ascending { ascends, same_members }
import ./block { Block, counts_its_shards }
import ./code { Count }
import ./schedule { Pattern }

const mask_bits = 64

// A pattern whose numbers are all below 64 is always a pair of masks, which are quick to hash and
// take no allocation. So equal patterns are equal here too, whatever the size of their blocks.
pub type Loss = low(Masks) | high(Box<Pattern>)

pub data Masks { lost: u64, parities: u64 }

// Returns none if no packet is lost. If there are parities to spare, this picks the first, which
// have the gentlest slopes.
pub fn Loss.of(block: Block) -> Loss? {
  require block.needed() == 0
  claim (result is none) == block.lost().is_empty()
  claim if result is some(loss) { loss.is_of(block) and loss.is_valid() }

  code = block.code
  if code.sources > mask_bits or code.parities > mask_bits { return Loss.of_large(block) }

  var lost = u64(0)
  for source in 0..code.sources {
    invariant every bit in 0..mask_bits {
      has_bit(lost, bit) == (bit < source and block.shard(bit) is none)
    }

    lost |= if block.has(source) { 0 } else { u64(1) << source }
  }

  proof same_members(bits_of(lost), block.lost())

  if lost == 0 { return none }

  var arrived = u64(0)
  for parity in 0..code.parities {
    invariant every bit in 0..mask_bits {
      has_bit(arrived, bit) == (bit < parity and block.shard(code.sources + bit) is not none)
    }

    arrived |= if block.has(code.sources + parity) { u64(1) << parity } else { 0 }
  }

  proof {
    same_members(bits_of(arrived), block.parities_here())
    counts_its_shards(block)
  }

  var spare = arrived
  for taken in 0..lost.count_ones() {
    invariant bits_of(spare) == bits_of(arrived)[taken..]

    proof first_bit_comes_first(spare)

    spare = masks.clear_first_set_bit(spare)
  }

  proof the_rest_come_first(arrived, spare, lost.count_ones())

  :low(Masks { lost, parities: arrived ^ spare })
}

fn Loss.of_large(block: Block) -> Loss? {
  require block.needed() == 0
  claim (result is none) == block.lost().is_empty()
  claim if result is some(loss) { loss.is_of(block) and loss.is_valid() }

  pattern = pattern_of(block)
  if pattern.lost.is_empty() { return none }
  if mask_of(pattern.lost) is some(lost) and mask_of(pattern.parities) is some(parities) {
    return :low(Masks { lost, parities })
  }

  :high(Box.of(pattern))
}

pub fn Loss.pattern(self) -> Pattern {
  proved require @is_valid()
  claim never panics
  claim terminates
  claim result.lost == @lost() and result.parities == @parities() and result.is_ascending()

  match self {
    :low(bits) => Pattern { lost: numbers_in(bits.lost), parities: numbers_in(bits.parities) }
    :high(pattern) => pattern
  }
}

fn pattern_of(block: Block) -> Pattern {
  require block.needed() == 0
  claim result.is_ascending()
  claim result.lost == block.lost()
  claim result.parities.is_prefix_of(block.parities_here())

  proof counts_its_shards(block)

  var lost = List<Count>(), parities = List<Count>()
  for source in 0..block.code.sources {
    invariant lost == block.missing(source)

    if block.shard(source) is none { lost.push(source) }
  }

  for parity in 0..block.code.parities {
    invariant parities == block.arrived(parity) and parities.size <= lost.size

    if parities.size == lost.size { break }
    if block.shard(block.code.sources + parity) is not none { parities.push(parity) }
  }

  Pattern { lost, parities }
}

fn mask_of(numbers: [Count]) -> u64? {
  proved require ascends(numbers)
  claim if result is some(mask) { bits_of(mask) == numbers }

  var mask = u64(0)
  for at, number in numbers {
    invariant every bit in 0..mask_bits { has_bit(mask, bit) == numbers[..at].has(bit) }

    if number >= mask_bits { return none }
    mask |= u64(1) << number
  }

  proof same_members(bits_of(mask), numbers)

  mask
}

fn numbers_in(mask: u64) -> List<Count> {
  claim result == bits_of(mask)

  var numbers = List<Count>(), left = mask
  numbers.reserve(mask.count_ones())
  while left != 0 {
    invariant numbers + bits_of(left) == bits_of(mask)

    proof first_bit_comes_first(left)

    numbers.push(masks.first_set_bit(left))
    left = masks.clear_first_set_bit(left)
  }

  numbers
}

// The claims are written in terms of these definitions.

// It has all the block's missing packets and no others, and as many of the parities that have
// arrived, starting with the lowest.
pub spec fn Loss.is_of(self, block: Block) -> Bool {
  @lost() == block.lost()
    and @parities().size == block.lost().size
    and @parities().is_prefix_of(block.parities_here())
}

pub spec fn Loss.is_valid(self) -> Bool {
  @lost().size == @parities().size and ascends(@lost()) and ascends(@parities())
}

pub spec fn Loss.lost(self) -> [Int] {
  match self {
    :low(bits) => bits_of(bits.lost)
    :high(pattern) => pattern.lost
  }
}

pub spec fn Loss.parities(self) -> [Int] {
  match self {
    :low(bits) => bits_of(bits.parities)
    :high(pattern) => pattern.parities
  }
}

// The positions of the bits that are set.
spec fn bits_of(mask: u64) -> [Int] {
  opaque

  claim ascends(result) and result.size == mask.count_ones()
  claim every bit in result { 0 <= bit < mask_bits and has_bit(mask, bit) }
  claim every bit in 0..mask_bits { not has_bit(mask, bit) or result.has(bit) }

  proof {
    counts_its_bits(mask)
    filter_is(range_list(0, mask_bits), bit => has_bit(mask, bit))
  }

  range_list(0, mask_bits).filter(bit => has_bit(mask, bit))
}
