// XORs a packet into a parity. This is how parities are built, and also how the packets that
// arrived are taken out of them again.
//
// A packet is mixed in as a frame: one little-endian word with its length, and then its bytes. So
// the code that rebuilds a packet's bytes rebuilds its length too.

import ./code { word_size }

// XORs a packet's frame into target, starting at byte `at`, which is a whole number of words. The
// decoder's target is only a stretch of a parity, so the frame may stick out at either end.
pub inline fn mix_frame(edit target: [u8], packet: [u8], at: Int) {
  if 0 <= at <= target.size - word_size {
    target.store_le64(at, target.load_le64(at) ^ u64(packet.size))
  }

  packet_at = at + word_size
  start = max(packet_at, 0)
  end = min(packet_at + packet.size, target.size)
  if start < end {
    xor_bytes(edit target[start..end], packet[start - packet_at..end - packet_at])
  }
}

// Returns the packet in a frame that's followed by padding, or none if its length is impossible.
pub fn read_frame(frame: [u8]) -> [u8]? {
  length = try frame.le64(0)
  if length > u64(frame.size - word_size) { return none }
  frame[word_size..word_size + Int(length)]
}

inline fn xor_bytes(edit target: [u8], source: [u8]) {
  require target.size == source.size

  for i in 0..target.size { target[i] ^= source[i] }
}
