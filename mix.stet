// XORs a packet into a parity. This is how parities are built, and also how the packets that
// arrived are taken out of them again.
//
// A packet is mixed in as a frame: one little-endian word with its length, and then its bytes. So
// the code that rebuilds a packet's bytes rebuilds its length too.

import ./code { word_size }
import ./format { frame_word }
import ./words { load_word, store_word, word_of, xored_word }

// XORs a packet's frame into target, starting at byte `at`, which is a whole number of words. The
// decoder's target is only a stretch of a parity, so the frame may stick out at either end.
pub inline fn mix_frame(edit target: [u8], packet: [u8], at: Int) {
  proved require at % word_size == 0 and -(1 << 56) <= at <= 1 << 56

  // A target that ends in the middle of a word has room for the whole frame.
  proved require target.size % word_size == 0 or at + word_size + packet.size <= target.size
  claim every word in 0..(target.size + 7) / 8 {
    word_of(target, word) == word_of(old target, word) ^ frame_word(packet, word - at / 8)
  }

  if 0 <= at <= target.size - word_size {
    store_word(edit target, at, load_word(target, at) ^ u64(packet.size))
  }

  spec with_length = target
  packet_at = at + word_size
  start = max(packet_at, 0)
  end = min(packet_at + packet.size, target.size)
  if start < end {
    xor_bytes(edit target[start..end], packet[start - packet_at..end - packet_at])
  }

  prove every word in 0..(target.size + 7) / 8 {
    word_of(target, word) == word_of(with_length, word) ^ word_of(packet, word - at / 8 - 1)
  } by {
    xored_word(target, with_length, word, packet, word - at / 8 - 1)
  }
}

// Returns the packet in a frame that's followed by padding, or none if its length is impossible.
pub fn read_frame(frame: [u8]) -> [u8]? {
  spec size = Int(word_of(frame, 0))
  claim (result is not none) == (word_size + size <= frame.size)
  claim if result is some(packet) { packet == frame[word_size..word_size + size] }

  length = try frame.le64(0)
  if length > u64(frame.size - word_size) { return none }
  frame[word_size..word_size + Int(length)]
}

inline fn xor_bytes(edit target: [u8], source: [u8]) {
  require target.size == source.size
  claim every i in 0..target.size { target[i] == (old target)[i] ^ source[i] }

  for i in 0..target.size { target[i] ^= source[i] }
}
