// The sender's side.

part of code

import ./format { is_parity, longest_of, mixed }
import ./words { word_of, zero_word }
import ./mix { mix_frame }
import ./quad { Chunks, Quad, chunk_size, max_gentle, most_chunks, quad_size, xor_chunk }

pub data WrongPacketCount { expected: Int, given: Int }

pub WrongPacketCount is Shown {
  fn text(self) -> Text { "the code takes {@expected} packets at a time, not {@given}" }
}

// Returns the parities of a block of packets, which may have any lengths. The packets themselves
// are sent as they are, as shards 0 to sources - 1, and parity j is shard sources + j.
pub fn Code.encode(self, packets: [List<u8>]) -> List<List<u8>> fails WrongPacketCount {
  claim fails == (packets.size != @sources)
  claim if succeeds { result.size == @parities }
  claim if succeeds {
    every parity in result {
      any packet in packets { parity.size <= packet.size + @max_overhang() }
    }
  }

  if packets.size != @sources {
    fail WrongPacketCount { expected: @sources, given: packets.size }
  }

  longest = packets.max_by(packet => packet.size) else panic("a code has at least one source")
  gentle = @count_gentle(longest.size)
  var parities = @build_gentle(packets, gentle, longest.size)
  for parity in gentle..@parities { parities.push(@build_parity(packets, parity, longest.size)) }
  parities
}

// How many of the first parities to build from quads. Packets that are shorter than a chunk have to
// be padded first, which only pays if they go into several parities.
fn Code.count_gentle(self, longest: Size) -> Count {
  pays = @sources >= quad_size and (longest >= chunk_size or @parities > 2)
  if pays { min(@parities, max_gentle) } else { 0 }
}

// Builds the first few parities together, four packets at a time.
fn Code.build_gentle(self, packets: [List<u8>], count: Count, longest: Size) -> List<List<u8>> {
  require packets.size == @sources

  var parities = List<List<u8>>()
  parities.reserve_exact(@parities)
  if count == 0 { return parities }

  // A quad writes whole chunks, so the parities start out a little too long.
  chunks = most_chunks(count, longest)
  for parity in 0..count {
    last_quad = word_size * slope_of(parity).abs() * (@sources - quad_size)
    parities.push(List.filled(last_quad + chunks * chunk_size, 0))
  }

  match count {
    1 => @mix_quads<1>(edit parities, packets)
    2 => @mix_quads<2>(edit parities, packets)
    3 => @mix_quads<3>(edit parities, packets)
    4 => @mix_quads<4>(edit parities, packets)
    5 => @mix_quads<5>(edit parities, packets)
    6 => @mix_quads<6>(edit parities, packets)
    7 => @mix_quads<7>(edit parities, packets)
    else => @mix_quads<max_gentle>(edit parities, packets)
  }

  for parity, edit bytes in parities { bytes.truncate(longest + @overhang(parity)) }
  parities
}

simd fn Code.mix_quads<n>(self, edit parities: [List<u8>], packets: [List<u8>]) {
  require n <= parities.size and quad_size <= @sources == packets.size

  for next in 0..@sources by quad_size {
    quad = Quad.new(@sources, next, source => packets[source])

    // allow(slow-guard): Checking each parity once saves checking it for every chunk.
    xor_quad<n>(edit parities, quad, quad.chunks(n))
  }
}

inline fn xor_quad<n>(edit parities: [List<u8>], quad: Quad, chunks: Chunks) {
  require every parity in 0..n {
    quad.offset(parity) + chunks * chunk_size <= parities[parity].size
  }

  quad.mix<n>(chunks, (parity, at, sum) => {
    xor_chunk(edit parities[parity], quad.offset(parity) + at, sum)
  })
}

simd fn Code.build_parity(self, packets: [List<u8>], parity: Count, longest: Size) -> List<u8> {
  require packets.size == @sources
  proved require longest == longest_of(packets)
  claim result.size == longest + @overhang(parity)
  claim is_parity(packets, parity, result)

  var bytes = List.filled(longest + @overhang(parity), u8(0))
  prove every word in 0..bytes.size { word_of(bytes, word) == 0 } by { zero_word(bytes, word) }

  for source, packet in packets {
    invariant every word in 0..(bytes.size + 7) / 8 {
      word_of(bytes, word) == mixed(packets, parity, source, word)
    }

    mix_frame(edit bytes, packet, @offset(parity, source))
  }

  bytes
}
