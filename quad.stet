// Mixes four neighboring packets into several parities in one pass.
//
// Mixing one packet at a time loads it again for each parity, and loads and stores each parity
// again for each packet. Here a chunk of each packet is loaded once, and slid in registers. That
// takes slopes that are known as the code is compiled, so it's only for the first few parities,
// which are called gentle, and there's a loop for each number of them.

import ./code { Count, word_size }

pub const quad_size = 4
pub const max_gentle = 8

const chunk_words = 8
pub const chunk_size = chunk_words * word_size

pub type Chunk = [u64; chunk_words]
pub type Chunks = Int where 0 <= it <= 1 << 50

// A packet that's missing is empty here, since an empty packet's frame is all zeros.
pub type Quad { packets: [[u8]; quad_size], before: Count, after: Count }

// Returns the quad that has the packets from `next` on. If fewer than four are left, it starts
// earlier and leaves out the packets before `next`, so that it doesn't stick out of the parities.
pub inline fn Quad.new(sources: Count, next: Count, packet_at: fn(Count) -> [u8]) -> Quad {
  require quad_size <= sources and next < sources

  first = min(next, sources - quad_size)
  packets: [[u8]; quad_size] = [
    if first == next { packet_at(first) } else { [] },
    if first + 1 >= next { packet_at(first + 1) } else { [] },
    if first + 2 >= next { packet_at(first + 2) } else { [] },
    packet_at(first + 3),
  ]

  Quad { packets, before: first, after: sources - quad_size - first }
}

// The offset in bytes at which the quad starts in a parity.
pub inline fn Quad.offset(self, parity: Int) -> Size {
  word_size * steepness(parity) * if rises(parity) { @before } else { @after }
}

// How many chunks the quad covers in each of the first n parities. It goes by its own packets, so
// one long packet doesn't slow down the rest of its block.
pub fn Quad.chunks(self, n: Count) -> Chunks {
  var longest: Size = 0
  for i in 0..quad_size { longest = max(longest, @packets[i].size) }
  if longest == 0 { 0 } else { most_chunks(n, longest) }
}

// The most chunks that a quad can cover, if none of its packets is longer than this.
pub fn most_chunks(n: Count, longest: Size) -> Chunks {
  (word_size + longest + word_size * (n / 2) * (quad_size - 1)).ceil_div(chunk_size)
}

// Calls `emit` with each chunk that the quad adds to each of the first n parities. The arguments
// are the parity, the chunk's offset from the quad's start, and the chunk.
pub inline fn Quad.mix<n>(self, chunks: Chunks, emit: fn(Size, Size, Chunk)) {
  var ends = [[u8(0); 2 * chunk_size]; quad_size]
  var older = [[u64(0); chunk_words]; quad_size], previous = older, current = older
  for i in 0..quad_size {
    keep_end(edit ends[i], @packets[i])
    length = [u64(@packets[i].size); chunk_words]
    xor_slid(edit current[i], length, length, chunk_at(@packets[i], ends[i], 0), 1)
  }

  for at in 0..chunks * chunk_size by chunk_size {
    for parity in 0..n {
      var sum = [u64(0); chunk_words]
      for i in 0..quad_size {
        words = steepness(parity) * if rises(parity) { i } else { quad_size - 1 - i }
        xor_slid(edit sum, older[i], previous[i], current[i], words)
      }

      emit(parity, at, sum)
    }

    older = previous
    previous = current
    for i in 0..quad_size {
      current[i] = chunk_at(@packets[i], ends[i], at + chunk_size - word_size)
    }
  }
}

inline fn steepness(parity: Int) -> Int { (parity + 1) / 2 }
inline fn rises(parity: Int) -> Bool { parity % 2 == 1 }

// Puts the packet's last bytes just before a chunk of zeros. This is done long before they're
// loaded again, since a load that straddles a recent store has to wait for it.
inline fn keep_end(edit end: [u8; 2 * chunk_size], packet: [u8]) {
  if packet.size >= chunk_size {
    store(edit end, 0, load(packet, packet.size - chunk_size))
  } else if packet.size > 0 {
    end[chunk_size - packet.size..chunk_size].copy_from(packet)
  }
}

// Returns the packet's bytes from `at` on, padded with zeros.
inline fn chunk_at(packet: [u8], end: [u8; 2 * chunk_size], at: Int) -> Chunk {
  if at + chunk_size <= packet.size { return load(packet, at) }
  load(end, min(at + chunk_size - packet.size, chunk_size))
}

// XORs in the chunk that starts this many words before `current` does.
inline fn xor_slid(edit sum: Chunk, older: Chunk, previous: Chunk, current: Chunk, words: Int) {
  for i in 0..chunk_words {
    from = i - words
    sum[i] ^= if from >= 0 {
      current[from]
    } else if from >= -chunk_words {
      previous[from + chunk_words]
    } else {
      older[from + 2 * chunk_words]
    }
  }
}

pub inline fn xor_chunk(edit bytes: [u8], at: Int, chunk: Chunk) {
  var sum = load(bytes, at)
  for i in 0..chunk_words { sum[i] ^= chunk[i] }
  store(edit bytes, at, sum)
}

inline fn load(bytes: [u8], at: Int) -> Chunk {
  var chunk = [u64(0); chunk_words]
  for i in 0..chunk_words { chunk[i] = bytes.load_le64(at + i * word_size) }
  chunk
}

inline fn store(edit bytes: [u8], at: Int, chunk: Chunk) {
  for i in 0..chunk_words { bytes.store_le64(at + i * word_size, chunk[i]) }
}
