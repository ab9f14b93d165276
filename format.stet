// The format that README.md describes, for claims. None of this is compiled, and it calls none of
// the package's code.

part proofs/format

import ./words { word_has_bytes, word_of, xor_is_by_byte }

// A packet's frame is its length and then its bytes, with zeros before and after.
pub spec fn frame_word(packet: [u8], word: Int) -> u64 {
  if word == 0 { u64.wrap(packet.size) } else { word_of(packet, word - 1) }
}

// 0, 1, -1, 2, -2…
pub spec fn slope(parity: Int) -> Int {
  if parity % 2 == 0 { -(parity / 2) } else { parity / 2 + 1 }
}

// How many words a parity slides a packet, compared with the packet that it slides least.
pub spec fn slide(sources: Int, parity: Int, source: Int) -> Int {
  opaque

  slope(parity) * source - min(0, slope(parity) * (sources - 1))
}

// The furthest that a parity slides a packet.
pub spec fn spread(sources: Int, parity: Int) -> Int {
  opaque

  max(slope(parity), -slope(parity)) * (sources - 1)
}

// One word of the XOR of the first `count` frames, each slid as this parity slides it.
pub spec fn mixed(packets: [[u8]], parity: Int, count: Int, word: Int) -> u64 {
  require 0 <= count <= packets.size

  if count == 0 { return 0 }
  mixed(packets, parity, count - 1, word)
    ^ frame_word(packets[count - 1], word - slide(packets.size, parity, count - 1))
}

pub spec fn longest_of(packets: [[u8]]) -> Int {
  claim result >= 0 and every packet in packets { packet.size <= result }
  claim packets.is_empty() or any packet in packets { packet.size == result }

  if packets.is_empty() { return 0 }
  max(longest_of(packets[..packets.size - 1]), packets[packets.size - 1].size)
}

pub spec fn parity_size(packets: [[u8]], parity: Int) -> Int {
  8 + longest_of(packets) + 8 * spread(packets.size, parity)
}

// Whether the bytes are this parity of these packets.
pub spec fn is_parity(packets: [[u8]], parity: Int, bytes: [u8]) -> Bool {
  bytes.size == parity_size(packets, parity) and has_mix(bytes, packets, parity, packets.size)
}

pub spec fn has_mix(bytes: [u8], packets: [[u8]], parity: Int, count: Int) -> Bool {
  require 0 <= count <= packets.size

  every word in 0..(bytes.size + 7) / 8 {
    word_of(bytes, word) == mixed(packets, parity, count, word)
  }
}

// Whether the bytes are the shard with this index, just as it was sent.
pub spec fn is_shard(packets: [[u8]], index: Int, bytes: [u8]) -> Bool {
  if 0 <= index < packets.size {
    bytes == packets[index]
  } else {
    is_parity(packets, index - packets.size, bytes)
  }
}
