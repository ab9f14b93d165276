// Lemmas about a mask as a list of numbers.

part of loss

proof fn first_bit_comes_first(mask: u64) {
  require mask != 0
  claim bits_of(mask) == [masks.first_set_bit(mask)] + bits_of(masks.clear_first_set_bit(mask))

  same_members(
    bits_of(mask),
    [masks.first_set_bit(mask)] + bits_of(masks.clear_first_set_bit(mask)),
  )
}

proof fn the_rest_come_first(all: u64, last: u64, count: Int) {
  require 0 <= count <= bits_of(all).size and bits_of(last) == bits_of(all)[count..]
  claim bits_of(all ^ last) == bits_of(all)[..count]

  same_members(bits_of(all ^ last), bits_of(all)[..count])
}

proof fn counts_its_bits(mask: u64) {
  claim mask.count_ones() == range_list(0, mask_bits).count(bit => has_bit(mask, bit))
}
