// Builds a block's parities from its packets.

part of code

import ./format { cut_to_size, has_mix, is_parity, longest_of }
import ./mix { mix_frame }
import ./quad {
  Chunks, Quad, adds_chunk, adds_quad, chunk_size, max_gentle, most_chunks, quad_size, xor_chunk,
}

pub data WrongPacketCount { expected: Int, given: Int }

pub WrongPacketCount is Shown {
  fn text(self) -> Text { "the code takes {@expected} packets at a time, not {@given}" }
}

// Returns the parities of a block of packets, which may have any lengths. The packets themselves
// are sent as they are, as shards 0 to sources - 1, and parity j is shard sources + j.
pub fn Code.encode(self, packets: [List<u8>]) -> List<List<u8>> fails WrongPacketCount {
  claim never panics
  claim terminates
  claim fails == (packets.size != @sources)
  claim if succeeds { result.size == @parities }
  claim if succeeds {
    every parity in result {
      any packet in packets { parity.size <= packet.size + @max_overhang() }
    }
  }

  claim if succeeds {
    every parity, bytes in result { is_parity(packets, parity, bytes) }
  }

  if packets.size != @sources {
    fail WrongPacketCount { expected: @sources, given: packets.size }
  }

  longest = packets.max_by(packet => packet.size) else panic("a code has at least one source")
  gentle = @count_gentle_parities(longest.size)
  var parities = @build_gentle(packets, gentle, longest.size)
  for parity in gentle..@parities {
    invariant every built, bytes in parities { is_parity(packets, built, bytes) }

    parities.push(@build_parity(packets, parity, longest.size))
  }

  parities
}

// How many of the first parities to build from quads. The encoder needs the whole of each, so it's
// all the gentle ones or none. Packets that are shorter than a chunk have to be padded first, which
// only pays if they go into several parities.
fn Code.count_gentle_parities(self, longest: Size) -> Count {
  pays = @sources >= quad_size and (longest >= chunk_size or @parities > 2)
  if pays { min(@parities, max_gentle) } else { 0 }
}

// Builds the first few parities together, four packets at a time.
fn Code.build_gentle(self, packets: [List<u8>], count: Count, longest: Size) -> List<List<u8>> {
  require packets.size == @sources
  proved require longest == longest_of(packets) and count <= max_gentle
  proved require count == 0 or @sources >= quad_size
  claim result.size == count
  claim every parity, bytes in result {
    is_parity(packets, parity, bytes) and bytes.size == longest + @overhang(parity)
  }

  var parities = List<List<u8>>()
  parities.reserve_exact(@parities)
  if count == 0 { return parities }

  // A quad writes whole chunks, so the parities start out a little too long.
  chunks = most_chunks(count, longest)
  for parity in 0..count {
    invariant parities.size == parity
    invariant every p, bytes in parities {
      bytes.size == @room_for(p, chunks) and bytes.all(byte => byte == 0)
    }

    last_quad = word_size * slope_of(parity).abs() * (@sources - quad_size)
    parities.push(List.filled(last_quad + chunks * chunk_size, 0))
  }

  match count {
    1 => @mix_into_parities<1>(edit parities, packets)
    2 => @mix_into_parities<2>(edit parities, packets)
    3 => @mix_into_parities<3>(edit parities, packets)
    4 => @mix_into_parities<4>(edit parities, packets)
    5 => @mix_into_parities<5>(edit parities, packets)
    6 => @mix_into_parities<6>(edit parities, packets)
    7 => @mix_into_parities<7>(edit parities, packets)
    else => @mix_into_parities<max_gentle>(edit parities, packets)
  }

  for parity, edit bytes in parities {
    proof cut_to_size(packets, parity, bytes, longest + @overhang(parity))

    bytes.truncate(longest + @overhang(parity))
  }

  parities
}

// Mixes every packet into each of the first n parities. The decoder's twin is `mix_into_rows`.
simd fn Code.mix_into_parities<n>(self, edit parities: [List<u8>], packets: [List<u8>]) {
  require n <= parities.size and quad_size <= @sources == packets.size
  proved require n <= max_gentle
  spec most = (8 + longest_of(packets) + 8 * (n / 2) * (quad_size - 1) + 63) / chunk_size
  proved require every parity in 0..n {
    parities[parity].size == @room_for(parity, most) and parities[parity].all(byte => byte == 0)
  }

  claim every parity in 0..n {
    parities[parity].size == (old parities)[parity].size
      and has_mix(parities[parity], packets, parity, @sources)
  }

  var next = 0
  while next < @sources {
    invariant next >= 0 and every parity in 0..n {
      parities[parity].size == (old parities)[parity].size
        and has_mix(parities[parity], packets, parity, min(next, @sources))
    }

    quad = Quad.new(@sources, next, source => packets[source])
    chunks = quad.chunks(n)
    spec before = parities
    prove chunks <= most

    // allow(slow-guard): Checking each parity once saves checking it for every chunk.
    xor_into_parities<n>(edit parities, quad, chunks)

    prove every parity in 0..n {
      parities[parity].size == before[parity].size
        and has_mix(parities[parity], packets, parity, min(next + quad_size, @sources))
    } by {
      adds_quad(quad, packets, next, n, chunks, parity, parities[parity], before[parity])
    }

    next += quad_size
  }
}

// XORs one quad into each of the first n parities.
inline fn xor_into_parities<n>(edit parities: [List<u8>], quad: Quad, chunks: Chunks) {
  require n <= parities.size and every parity in 0..n {
    quad.offset(parity) + chunks * chunk_size <= parities[parity].size
  }

  proved require n <= max_gentle
  claim every p in 0..n { quad.is_added(parities[p], (old parities)[p], p, chunks * 8) }

  quad.mix<n>(chunks, (parity, at, sum) => {
    invariant every p in 0..n {
      quad.is_added(parities[p], (old parities)[p], p, at / 8 + if p < parity { 8 } else { 0 })
    }

    spec before = parities[parity]
    xor_chunk(edit parities[parity], quad.offset(parity) + at, sum)

    // This is what Quad.mix hands over.
    prove every j in 0..8 { sum[j] == quad.word(parity, quad_size, at / 8 + j) }
    proof adds_chunk(quad, parities[parity], before, (old parities)[parity], parity, at, sum)
  })
}

simd fn Code.build_parity(self, packets: [List<u8>], parity: Count, longest: Size) -> List<u8> {
  require packets.size == @sources
  proved require longest == longest_of(packets)
  claim result.size == longest + @overhang(parity)
  claim is_parity(packets, parity, result)

  var bytes = List.filled(longest + @overhang(parity), u8(0))
  for source, packet in packets { mix_frame(edit bytes, packet, @offset(parity, source)) }
  bytes
}

// The size of a parity while quads are mixed into it.
spec fn Code.room_for(self, parity: Int, chunks: Int) -> Int {
  8 * ((parity + 1) / 2) * (@sources - quad_size) + chunks * chunk_size
}
