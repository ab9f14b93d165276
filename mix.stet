// XORs a packet into a parity. This is how parities are built, and also how the packets that
// arrived are taken out of them again.
//
// A packet is mixed in as a frame: one little-endian word with its length, and then its bytes. So
// the code that rebuilds a packet's bytes rebuilds its length too.

import ./code { word_size }

// XORs a packet's frame into target, starting at byte `at`, which is a whole number of words.
pub inline fn mix_frame(edit target: [u8], packet: [u8], at: Size) {
  require at + word_size + packet.size <= target.size

  target.store_le64(at, target.load_le64(at) ^ u64(packet.size))
  xor_bytes(edit target[at + word_size..at + word_size + packet.size], packet)
}

inline fn xor_bytes(edit target: [u8], source: [u8]) {
  require target.size == source.size

  for i in 0..target.size { target[i] ^= source[i] }
}
