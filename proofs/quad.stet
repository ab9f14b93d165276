// Lemmas that tie a quad to the format.

part of quad

// XORing in the next chunk adds eight more words.
pub proof fn adds_chunk(
  quad: Quad,
  bytes: [u8],
  before: [u8],
  was: [u8],
  parity: Int,
  at: Int,
  sum: Chunk,
) {
  require 0 <= parity < max_gentle and at >= 0 and at % 8 == 0 and quad.offset(parity) % 8 == 0
  require quad.is_added(before, was, parity, at / 8) and bytes.size == before.size
  require every j in 0..chunk_words { sum[j] == quad.word(parity, quad_size, at / 8 + j) }
  require every word in 0..bytes.size {
    word_of(bytes, word)
      == word_of(before, word) ^ (sum.get(word - (quad.offset(parity) + at) / 8) else 0)
  }

  claim quad.is_added(bytes, was, parity, at / 8 + 8)

  unfold quad.is_added(before, was, parity, at / 8)
  unfold quad.is_added(bytes, was, parity, at / 8 + 8)
}

// A quad adds just what its packets would add one at a time, and all of that is in its chunks.
pub proof fn mixes_its_packets(
  quad: Quad,
  packets: [[u8]],
  next: Int,
  n: Int,
  chunks: Int,
  parity: Int,
  word: Int,
) {
  require quad.is_of(packets, next) and quad.fits_in(chunks, n) and 0 <= parity < n <= max_gentle

  spec at = word - quad.offset(parity) / 8
  claim mixed(packets, parity, min(next + quad_size, packets.size), word)
    == mixed(packets, parity, next, word)
      ^ if 0 <= at < chunks * 8 { quad.word(parity, quad_size, at) } else { 0 }

  first_packets(quad, packets, next, parity, quad_size, word)
}

proof fn first_packets(quad: Quad, packets: [[u8]], next: Int, parity: Int, count: Int, word: Int) {
  require quad.is_of(packets, next) and 0 <= parity < max_gentle and 0 <= count <= quad_size
  claim mixed(packets, parity, max(next, quad.before + count), word)
    == mixed(packets, parity, next, word) ^ quad.word(parity, count, word - quad.offset(parity) / 8)

  if count > 0 {
    first_packets(quad, packets, next, parity, count - 1, word)
    lags_as_it_slides(quad, parity, count - 1)
    at = word - quad.offset(parity) / 8
    frame = frame_word(quad.packets[count - 1], at - lag(parity, count - 1))
    prove mixed(packets, parity, max(next, quad.before + count), word)
      == mixed(packets, parity, max(next, quad.before + count - 1), word) ^ frame
  }
}

proof fn lags_as_it_slides(quad: Quad, parity: Int, packet: Int) {
  require 0 <= parity < max_gentle and 0 <= packet < quad_size

  spec sources = quad.before + quad_size + quad.after
  claim slide(sources, parity, quad.before + packet)
    == quad.offset(parity) / 8 + lag(parity, packet)
}

pub proof fn adds_quad(
  quad: Quad,
  packets: [[u8]],
  next: Int,
  n: Int,
  chunks: Int,
  parity: Int,
  bytes: [u8],
  was: [u8],
) {
  require quad.is_of(packets, next) and quad.fits_in(chunks, n) and 0 <= parity < n <= max_gentle
  require has_mix(was, packets, parity, next) and quad.is_added(bytes, was, parity, chunks * 8)

  spec count = min(next + quad_size, packets.size)
  claim bytes.size == was.size and has_mix(bytes, packets, parity, count)

  prove every word in 0..(bytes.size + 7) / 8 {
    word_of(bytes, word) == mixed(packets, parity, count, word)
  } by {
    mixes_its_packets(quad, packets, next, n, chunks, parity, word)
  }
}

// A quad's chunks run at most one chunk past the end of the longest of the first n parities.
pub proof fn stays_in_span(quad: Quad, packets: [[u8]], next: Int, n: Int, chunks: Int, span: Int) {
  require quad.is_of(packets, next) and 0 <= n <= max_gentle and quad.needs(chunks, n)
  require every packet in packets {
    8 + packet.size + 8 * (n / 2) * (packets.size - 1) + chunk_size <= span
  }

  claim every parity in 0..n { quad.offset(parity) + chunks * chunk_size <= span }
}
