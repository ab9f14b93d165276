// The sender's side.

part of code

import ./mix { mix_frame }

pub data WrongPacketCount { expected: Int, given: Int }

pub WrongPacketCount is Shown {
  fn text(self) -> Text { "the code takes {@expected} packets at a time, not {@given}" }
}

// Returns the parities of a block of packets, which may have any lengths. The packets themselves
// are sent as they are, as shards 0 to sources - 1, and parity j is shard sources + j.
pub fn Code.encode(self, packets: [List<u8>]) -> List<List<u8>> fails WrongPacketCount {
  claim fails == (packets.size != @sources)
  claim if succeeds { result.size == @parities }
  claim if succeeds {
    every parity in result {
      any packet in packets { parity.size <= packet.size + @max_overhang() }
    }
  }

  if packets.size != @sources {
    fail WrongPacketCount { expected: @sources, given: packets.size }
  }

  longest = packets.max_by(packet => packet.size) else panic("a code has at least one source")
  List.filled_by(@parities, parity => @build_parity(packets, parity, longest.size))
}

simd fn Code.build_parity(self, packets: [List<u8>], parity: Count, longest: Size) -> List<u8> {
  require packets.size == @sources
  claim result.size == longest + @overhang(parity)

  var bytes = List.filled(longest + @overhang(parity), u8(0))
  for source, packet in packets { mix_frame(edit bytes, packet, @offset(parity, source)) }
  bytes
}
