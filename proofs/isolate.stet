// Quads write past the ends of their rows, where two targets may overlap. So these lemmas only say
// what becomes of a word that's left to one parity, and then show that every row's words are.

part of isolate

spec fn Targets.uses(self, parity: Int) -> Bool { 0 <= parity < max_gentle and @in_use[parity] }

// Whether the last parity in use is number n - 1.
spec fn Targets.end_at(self, n: Int) -> Bool {
  @uses(n - 1) and every parity in 0..max_gentle {
    @origins[parity] % 8 == 0 and (parity < n or not @in_use[parity])
  }
}

// Whether the targets are the gentle parities of the first `count` lanes.
spec fn Targets.are_for(
  self,
  code: Code,
  lanes: [Lane],
  count: Int,
  gentle: Int,
  starts: [Int],
) -> Bool {
  0 <= count <= lanes.size == starts.size
    and (every i in 0..count {
      lanes[i].parity >= gentle
        or (@uses(lanes[i].parity)
          and @origins[lanes[i].parity]
            == starts[i] - 8 * slide(code.sources, lanes[i].parity, lanes[i].source))
    })
    and every parity in 0..max_gentle {
      if @in_use[parity] {
        parity < gentle and any i in 0..count { lanes[i].parity == parity }
      } else {
        @origins[parity] == 0
      }
    }
}

spec fn before_quads(block: Block, lane: Lane, gentle: Int, word: Int) -> u64 {
  if lane.parity >= gentle { return isolated(block, lane, word) }
  at = slide(block.code.sources, lane.parity, lane.source) + word
  word_of(block.contents(block.code.sources + lane.parity), at)
}

// Whether this word of the workspace is outside every other parity's span.
spec fn Targets.leave_to(self, parity: Int, word: Int) -> Bool {
  opaque

  every other in 0..max_gentle {
    other == parity or not @in_use[other] or not (0 <= 8 * word - @origins[other] < @span)
  }
}

// Whether the first `count` packets have been mixed into each target.
spec fn Targets.have_mix(self, bytes: [u8], was: [u8], packets: [[u8]], count: Int) -> Bool {
  require 0 <= count <= packets.size

  every parity in 0..=max_count {
    every word in 0..bytes.size {
      if @leave_to(parity, word) {
        word_of(bytes, word)
          == word_of(was, word)
            ^ if @uses(parity) {
              mixed(packets, parity, count, word - @origins[parity] / 8)
            } else {
              0
            }
      }
    }
  }
}

// Whether each target has the quad's first `words` words, and those before `turn` a chunk more.
spec fn Targets.have_quad(self, bytes: [u8], was: [u8], quad: Quad, words: Int, turn: Int) -> Bool {
  every parity in 0..=max_count {
    every word in 0..bytes.size {
      if @leave_to(parity, word) {
        word_of(bytes, word)
          == word_of(was, word)
            ^ @part_of(quad, parity, words + if parity < turn { 8 } else { 0 }, word)
      }
    }
  }
}

// What the quad's first `words` words in this parity add to a word of the workspace.
spec fn Targets.part_of(self, quad: Quad, parity: Int, words: Int, word: Int) -> u64 {
  if not @uses(parity) { return 0 }
  at = word - @origins[parity] / 8 - quad.offset(parity) / 8
  if 0 <= at < words { quad.word(parity, quad_size, at) } else { 0 }
}

proof fn chunk_joins_quad(
  targets: Targets,
  quad: Quad,
  n: Int,
  bytes: [u8],
  before: [u8],
  was: [u8],
  turn: Int,
  at: Int,
  sum: Chunk,
) {
  require targets.end_at(n)
    and 0 <= turn < n
    and at >= 0
    and at % 8 == 0
    and bytes.size == before.size
  require quad.offset(turn) % 8 == 0 and quad.offset(turn) + at + chunk_size <= targets.span
  require targets.have_quad(before, was, quad, at / 8, turn)
  require every j in 0..8 { sum[j] == quad.word(turn, quad_size, at / 8 + j) }

  spec first = (targets.origins[turn] + quad.offset(turn) + at) / 8

  require every word in 0..bytes.size {
    word_of(bytes, word)
      == word_of(before, word) ^ if targets.in_use[turn] { sum.get(word - first) else 0 } else { 0 }
  }

  claim targets.have_quad(bytes, was, quad, at / 8, turn + 1)

  prove every parity in 0..=max_count {
    every word in 0..bytes.size {
      if targets.leave_to(parity, word) {
        word_of(bytes, word)
          == word_of(was, word)
            ^ targets.part_of(quad, parity, at / 8 + if parity < turn + 1 { 8 } else { 0 }, word)
      }
    }
  } by {
    unfold targets.leave_to(parity, word)
  }
}

proof fn quad_joins_mix(
  targets: Targets,
  quad: Quad,
  packets: [[u8]],
  next: Int,
  n: Int,
  chunks: Int,
  bytes: [u8],
  before: [u8],
  was: [u8],
) {
  require targets.end_at(n)
    and quad.is_of(packets, next)
    and quad.fits_in(chunks, n)
    and bytes.size == before.size
  require targets.have_mix(before, was, packets, next)
    and targets.have_quad(bytes, before, quad, chunks * 8, 0)

  spec count = min(next + quad_size, packets.size)
  claim targets.have_mix(bytes, was, packets, count)

  prove every parity in 0..=max_count {
    every word in 0..bytes.size {
      if targets.leave_to(parity, word) {
        word_of(bytes, word)
          == word_of(was, word)
            ^ if targets.uses(parity) {
              mixed(packets, parity, count, word - targets.origins[parity] / 8)
            } else {
              0
            }
      }
    }
  } by {
    if targets.uses(parity) {
      mixes_its_packets(quad, packets, next, n, chunks, parity, word - targets.origins[parity] / 8)
      earlier = mixed(packets, parity, next, word - targets.origins[parity] / 8)
      added = targets.part_of(quad, parity, chunks * 8, word)
      prove word_of(before, word) == word_of(was, word) ^ earlier
      prove word_of(bytes, word) == word_of(before, word) ^ added
      prove mixed(packets, parity, count, word - targets.origins[parity] / 8) == earlier ^ added
      xor_regroups(word_of(was, word), earlier, added)
    }
  }
}

proof fn row_is_left_alone(
  targets: Targets,
  code: Code,
  schedule: Schedule,
  gentle: Int,
  rows: Rows,
  spill: Int,
  lane: Int,
  word: Int,
) {
  spec lanes = schedule.lanes

  require targets.are_for(code, lanes, lanes.size, gentle, rows.starts) and rows.has_gaps(spill)
  require targets.span <= 8 * rows.words + spill
  require every each in lanes {
    each.parity >= gentle or 0 <= 8 * slide(code.sources, each.parity, each.source) <= spill
  }

  require 0 <= lane < lanes.size and 0 <= word < rows.words

  claim targets.leave_to(lanes[lane].parity, rows.starts[lane] / 8 + word)
}

// The last gentle parity is the longest, so its overhang is room enough for any of them.
proof fn gentle_slides_are_short(code: Code, lane: Lane, gentle: Int) {
  require lane.parity < gentle <= max_gentle and lane.source < code.sources
  claim 0 <= slide(code.sources, lane.parity, lane.source) <= spread(code.sources, gentle - 1)
}

proof fn frame_joins_mix(
  packets: [[u8]],
  parity: Int,
  source: Int,
  first: Int,
  row: [u8],
  before: [u8],
  was: [u8],
) {
  require 0 <= source < packets.size

  spec at = slide(packets.size, parity, source) - first

  require every word in 0..row.size / 8 {
    word_of(before, word) == word_of(was, word) ^ mixed(packets, parity, source, first + word)
      and word_of(row, word) == word_of(before, word) ^ frame_word(packets[source], word - at)
  }

  claim every word in 0..row.size / 8 {
    word_of(row, word) == word_of(was, word) ^ mixed(packets, parity, source + 1, first + word)
  }

  prove every word in 0..row.size / 8 {
    word_of(row, word) == word_of(was, word) ^ mixed(packets, parity, source + 1, first + word)
  } by {
    earlier = mixed(packets, parity, source, first + word)
    added = frame_word(packets[source], word - at)
    xor_regroups(word_of(was, word), earlier, added)
  }
}
