// Mixes four neighboring packets into several parities in one pass.
//
// Mixing one packet at a time loads it again for each parity, and loads and stores each parity
// again for each packet. Here a chunk of each packet is loaded once, and slid in registers. That
// takes slopes that are known as the code is compiled, so it's only for the first few parities,
// which are called gentle, and there's a loop for each number of them.
//
// encode.stet and isolate.stet each have their own loop over a block's quads, since they put the
// chunks in different places. The encoder writes every gentle parity, each to a list of its own.
// The decoder writes only those that a repair uses, all to one workspace, where it keeps just a row
// of each. So they also have different rules for when quads pay, and different claims.

part proofs/quad

import ./code { Count, slope_of, word_size }
import ./format { frame_word, has_mix, mixed, slide }
import ./words { byte_at, store_word, word_has_bytes, word_of }

pub const quad_size = 4
pub const max_gentle = 8

const chunk_words = 8
pub const chunk_size = chunk_words * word_size

pub type Chunk = [u64; chunk_words]
pub type Chunks = Int where 0 <= it <= 1 << 50

// A packet that's missing is empty here, since an empty packet's frame is all zeros.
pub type Quad { packets: [[u8]; quad_size], before: Count, after: Count }

// Returns the quad that has the packets from `next` on. If fewer than four are left, it starts
// earlier and leaves out the packets before `next`, so that it doesn't stick out of the parities.
pub inline fn Quad.new(sources: Count, next: Count, packet_at: fn(Count) -> [u8]) -> Quad {
  require quad_size <= sources and next < sources

  first = min(next, sources - quad_size)
  packets: [[u8]; quad_size] = [
    if first == next { packet_at(first) } else { [] },
    if first + 1 >= next { packet_at(first + 1) } else { [] },
    if first + 2 >= next { packet_at(first + 2) } else { [] },
    packet_at(first + 3),
  ]

  Quad { packets, before: first, after: sources - quad_size - first }
}

// The offset in bytes at which the quad starts in a parity.
pub inline fn Quad.offset(self, parity: Int) -> Size {
  require 0 <= parity < max_gentle

  word_size * words_slid(parity, @before, @after)
}

// How many chunks the quad covers in each of the first n parities. It goes by its own packets, so
// one long packet doesn't slow down the rest of its block.
pub fn Quad.chunks(self, n: Count) -> Chunks {
  claim @fits_in(result, n)
  claim @needs(result, n)

  var longest: Size = 0
  for i in 0..quad_size { longest = max(longest, @packets[i].size) }
  if longest == 0 { 0 } else { most_chunks(n, longest) }
}

// The most chunks that a quad can cover, if none of its packets is longer than this.
pub fn most_chunks(n: Count, longest: Size) -> Chunks {
  proved require longest <= 1 << 48  // No list is longer.

  (word_size + longest + word_size * (n / 2) * (quad_size - 1)).ceil_div(chunk_size)
}

// Calls `emit` with each chunk that the quad adds to each of the first n parities. The arguments
// are the parity, the chunk's offset from the quad's start, and the chunk.
pub inline fn Quad.mix<n>(self, chunks: Chunks, emit: fn(Int, Int, Chunk)) {
  proved require n <= max_gentle

  var ends = [[u8(0); 2 * chunk_size]; quad_size]
  var older = [[u64(0); chunk_words]; quad_size], previous = older, current = older
  for i in 0..quad_size {
    invariant every j in 0..i {
      has_end(ends[j], @packets[j]) and is_chunk(current[j], @packets[j], 0)
    }

    keep_end(edit ends[i], @packets[i])
    length = [u64(@packets[i].size); chunk_words]
    xor_slid(edit current[i], length, length, chunk_at(@packets[i], ends[i], 0), 1)
  }

  var at = 0
  while at < chunks * chunk_size {
    invariant 0 <= at <= chunks * chunk_size and at % chunk_size == 0
    invariant every i in 0..quad_size {
      is_chunk(older[i], @packets[i], at / 8 - 16)
        and is_chunk(previous[i], @packets[i], at / 8 - 8)
        and is_chunk(current[i], @packets[i], at / 8)
    }

    for parity in 0..n {
      var sum = [u64(0); chunk_words]
      for i in 0..quad_size {
        invariant every j in 0..chunk_words { sum[j] == @word(parity, i, at / 8 + j) }

        words = words_slid(parity, i, quad_size - 1 - i)
        xor_slid(edit sum, older[i], previous[i], current[i], words)
      }

      emit(parity, at, sum)
    }

    older = previous
    previous = current
    for i in 0..quad_size {
      invariant every j in 0..i { is_chunk(current[j], @packets[j], at / 8 + 8) }

      current[i] = chunk_at(@packets[i], ends[i], at + chunk_size - word_size)
    }

    at += chunk_size
  }
}

// How far a parity slides what has this many packets before it and after it. A parity whose slope
// is negative starts with the last packet.
inline fn words_slid(parity: Int, before: Int, after: Int) -> Int {
  step = slope_of(parity)
  step.abs() * if step > 0 { before } else { after }
}

// Puts the packet's last bytes just before a chunk of zeros. This is done long before they're
// loaded again, since a load that straddles a recent store has to wait for it.
inline fn keep_end(edit end: [u8; 2 * chunk_size], packet: [u8]) {
  proved require end.all(byte => byte == 0)
  claim has_end(end, packet)

  if packet.size >= chunk_size {
    store(edit end, 0, load(packet, packet.size - chunk_size))
    prove every at in 0..2 * chunk_size {
      end[at] == byte_at(packet, packet.size - chunk_size + at)
    } by {
      word_has_bytes(end, at / 8)
      word_has_bytes(old end, at / 8)
      if at < chunk_size {
        loaded_word_has_bytes(packet, packet.size - chunk_size + at / 8 * 8)
      }
    }
  } else if packet.size > 0 {
    end[chunk_size - packet.size..chunk_size].copy_from(packet)
  }
}

// Returns the packet's bytes from `at` on, padded with zeros.
inline fn chunk_at(packet: [u8], end: [u8; 2 * chunk_size], at: Int) -> Chunk {
  proved require has_end(end, packet) and at >= 0 and at % word_size == 0
  claim every i in 0..chunk_words { result[i] == word_of(packet, at / 8 + i) }

  if at + chunk_size <= packet.size { return load(packet, at) }
  load(end, min(at + chunk_size - packet.size, chunk_size))
}

// XORs in the chunk that starts this many words before `current` does.
inline fn xor_slid(edit sum: Chunk, older: Chunk, previous: Chunk, current: Chunk, words: Int) {
  proved require 0 <= words <= 2 * chunk_words
  claim every i in 0..chunk_words {
    sum[i] == (old sum)[i] ^ (older + previous + current)[2 * chunk_words + i - words]
  }

  for i in 0..chunk_words {
    from = i - words
    sum[i] ^= if from >= 0 {
      current[from]
    } else if from >= -chunk_words {
      previous[from + chunk_words]
    } else {
      older[from + 2 * chunk_words]
    }
  }
}

pub inline fn xor_chunk(edit bytes: [u8], at: Int, chunk: Chunk) {
  require 0 <= at <= bytes.size - chunk_size
  claim if at % word_size == 0 {
    every word in 0..bytes.size {
      word_of(bytes, word) == word_of(old bytes, word) ^ (chunk.get(word - at / 8) else 0)
    }
  }

  var sum = load(bytes, at)
  prove every i in 0..chunk_words {
    if at % word_size == 0 { sum[i] == word_of(bytes, at / 8 + i) }
  }

  for i in 0..chunk_words { sum[i] ^= chunk[i] }
  store(edit bytes, at, sum)
}

inline fn load(bytes: [u8], at: Int) -> Chunk {
  claim 0 <= at <= bytes.size - chunk_size
  claim every i in 0..chunk_words { result[i] == bytes.load_le64(at + 8 * i) }

  var chunk = [u64(0); chunk_words]
  for i in 0..chunk_words { chunk[i] = bytes.load_le64(at + i * word_size) }
  chunk
}

inline fn store(edit bytes: [u8], at: Int, chunk: Chunk) {
  claim if at % word_size == 0 {
    every word in 0..bytes.size {
      word_of(bytes, word) == (chunk.get(word - at / 8) else word_of(old bytes, word))
    }
  }

  for i in 0..chunk_words {
    invariant if at % word_size == 0 {
      every word in 0..bytes.size {
        word_of(bytes, word)
          == if 0 <= word - at / 8 < i { chunk[word - at / 8] } else { word_of(old bytes, word) }
      }
    }

    store_word(edit bytes, at + i * word_size, chunk[i])
  }
}

// The claims are written in terms of these definitions.

// Whether it has the packets from `next` on, as Quad.new describes.
pub spec fn Quad.is_of(self, packets: [[u8]], next: Int) -> Bool {
  0 <= next < packets.size
    and @before == min(next, packets.size - quad_size)
    and @before + quad_size + @after == packets.size
    and every i in 0..quad_size {
      if @before + i >= next { @packets[i] == packets[@before + i] } else { @packets[i].is_empty() }
    }
}

// Whether this many chunks cover all that it adds to any of the first n parities.
pub spec fn Quad.fits_in(self, chunks: Int, n: Int) -> Bool {
  every packet in @packets {
    packet.is_empty() or 8 + packet.size + 8 * (n / 2) * (quad_size - 1) <= chunks * chunk_size
  }
}

// Whether fewer chunks than this might not do.
pub spec fn Quad.needs(self, chunks: Int, n: Int) -> Bool {
  chunks == 0 or any packet in @packets {
    (chunks - 1) * chunk_size < 8 + packet.size + 8 * (n / 2) * (quad_size - 1)
  }
}

// One word of what the quad's first `count` packets add to a parity, counting from the quad's
// start.
pub spec fn Quad.word(self, parity: Int, count: Int, word: Int) -> u64 {
  require 0 <= count <= quad_size

  if count == 0 { return 0 }
  @word(parity, count - 1, word) ^ frame_word(@packets[count - 1], word - lag(parity, count - 1))
}

// Whether the first `words` words of the quad have been XORed into a parity.
pub spec fn Quad.is_added(self, bytes: [u8], was: [u8], parity: Int, words: Int) -> Bool {
  opaque

  require 0 <= parity < max_gentle

  first = @offset(parity) / 8
  bytes.size == was.size and every word in 0..bytes.size {
    word_of(bytes, word)
      == word_of(was, word)
        ^ if 0 <= word - first < words { @word(parity, quad_size, word - first) } else { 0 }
  }
}

// How many words after the quad's start its packet starts.
spec fn lag(parity: Int, packet: Int) -> Int {
  (parity + 1) / 2 * if parity % 2 == 1 { packet } else { quad_size - 1 - packet }
}

spec fn is_chunk(chunk: Chunk, packet: [u8], first_word: Int) -> Bool {
  every i in 0..chunk_words { chunk[i] == frame_word(packet, first_word + i) }
}

spec fn has_end(end: [u8; 2 * chunk_size], packet: [u8]) -> Bool {
  every at in 0..2 * chunk_size { end[at] == byte_at(packet, packet.size - chunk_size + at) }
}
