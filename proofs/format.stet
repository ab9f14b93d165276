// Lemmas about the format.

part of format

pub proof fn slides_are_within_spread(sources: Int, parity: Int, source: Int) {
  require 0 <= source < sources
  claim 0 <= slide(sources, parity, source) <= spread(sources, parity)
}

// Past a parity's end, the mix is all zeros.
proof fn mix_ends(packets: [[u8]], parity: Int, count: Int, word: Int, i: Int) {
  require 0 <= count <= packets.size and 0 <= i < 8
  require 8 * word + i >= 8 + longest_of(packets) + 8 * spread(packets.size, parity)
  claim byte_of(mixed(packets, parity, count, word), i) == 0

  if count > 0 {
    in_frame = word - slide(packets.size, parity, count - 1)
    mix_ends(packets, parity, count - 1, word, i)
    slides_are_within_spread(packets.size, parity, count - 1)
    word_has_bytes(packets[count - 1], in_frame - 1)
    xor_is_by_byte(
      mixed(packets, parity, count - 1, word),
      frame_word(packets[count - 1], in_frame),
    )
  }
}

pub proof fn cut_to_size(packets: [[u8]], parity: Int, bytes: [u8], size: Int) {
  require has_mix(bytes, packets, parity, packets.size) and 0 <= size <= bytes.size
  require size == 8 + longest_of(packets) + 8 * spread(packets.size, parity)
  claim is_parity(packets, parity, bytes[..size])

  prove every word in 0..(size + 7) / 8 {
    word_of(bytes[..size], word) == word_of(bytes, word)
  } by {
    prove every i in 0..8 {
      byte_of(word_of(bytes[..size], word), i) == byte_of(word_of(bytes, word), i)
    } by {
      if 8 * word + i >= size { mix_ends(packets, parity, packets.size, word, i) }
    }
  }
}

pub proof fn parity_is_unique(packets: [[u8]], parity: Int, one: [u8], other: [u8]) {
  require is_parity(packets, parity, one) and is_parity(packets, parity, other)
  claim one == other

  prove every at in 0..one.size { one[at] == other[at] } by {
    word_has_bytes(one, at / 8)
    word_has_bytes(other, at / 8)
  }
}
