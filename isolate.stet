// Takes the packets that arrived out of the parities. What's left is a mix of lost packets alone.

part proofs/isolate

import ./block { Block }
import ./code { Code, Count, max_count, word_size }
import ./format { frame_word, mixed, slide, spread }
import ./mix { mix_frame }
import ./quad {
  Chunk, Chunks, Quad, chunk_size, max_gentle, mixes_its_packets, quad_size, stays_in_span,
  xor_chunk,
}
import ./rows { Rows, is_vast, out_of_memory }
import ./schedule { Lane, Schedule, parities_differ, starts_within_spread }
import ./words { keeps_other_words, word_of, words_of_slice, xor_regroups }

// Quads cover a whole parity, where `mix_one_by_one` only covers a row. They're faster for each
// byte, so they pay until the overhang is about this many frames long. It's a rule of thumb, and
// isn't `quad_size`: with two to seven lanes, the two ways have been timed to break even from 2
// to 8.
const max_overhang_frames = 4

// Where quads are mixed into the workspace. An origin is where a gentle parity would start, if a
// lane uses it, and quads change at most `span` bytes from there on.
type Targets { origins: [Size; max_gentle], in_use: [Bool; max_gentle], span: ProofOnly<Int> }

// Lays out the rows, and fills each with its lane's stretch of the mix.
pub fn isolate_lost(block: Block, schedule: Schedule, frame_size: Size, edit rows: Rows) {
  proved require sizes_fit(block, schedule.lanes, frame_size - word_size)
  claim before out_of_memory() {
    any lane in schedule.lanes {
      is_vast(block.code, frame_size + 8 * spread(block.code.sources, lane.parity))
    }
  }

  claim rows.words == (frame_size + 7) / 8
    and rows.is_laid_out(schedule)
    and rows.has_clear_margins()
  claim every i, lane in schedule.lanes {
    every word in 0..rows.words { rows.word(i, word) == isolated(block, lane, word) }
  }

  code = block.code
  gentle = count_gentle_targets(code, schedule.lanes, frame_size)

  // Quads cover a whole parity, so they write past both ends of its row.
  spill = if gentle > 0 { code.overhang(gentle - 1) + chunk_size } else { 0 }
  proof if not schedule.lanes.is_empty() { starts_within_spread(schedule, code.sources) }

  rows.arrange(code, schedule, frame_size, spill)

  prove every lane in schedule.lanes {
    lane.parity >= gentle or 0 <= 8 * slide(code.sources, lane.parity, lane.source) <= spill
  } by {
    if lane.parity < gentle { gentle_slides_are_short(code, lane, gentle) }
  }

  var targets = Targets {
    origins: [0; max_gentle],
    in_use: [false; max_gentle],
    span: proof_only(frame_size + spill),
  }

  fill_rows(block, schedule, gentle, edit rows, edit targets)

  prove gentle == 0
    or every parity in 0..max_gentle { targets.origins[parity] + targets.span <= rows.bytes.size }

  spec filled = rows
  match gentle {
    0 => {}
    1 => mix_into_rows<1>(block, edit rows.bytes, targets)
    2 => mix_into_rows<2>(block, edit rows.bytes, targets)
    3 => mix_into_rows<3>(block, edit rows.bytes, targets)
    4 => mix_into_rows<4>(block, edit rows.bytes, targets)
    5 => mix_into_rows<5>(block, edit rows.bytes, targets)
    6 => mix_into_rows<6>(block, edit rows.bytes, targets)
    7 => mix_into_rows<7>(block, edit rows.bytes, targets)
    else => mix_into_rows<max_gentle>(block, edit rows.bytes, targets)
  }

  prove rows.bytes.size == filled.bytes.size
    and targets.have_mix(rows.bytes, filled.bytes, block.packets_here(), code.sources)
  prove every i, lane in schedule.lanes {
    every word in 0..rows.words { rows.word(i, word) == isolated(block, lane, word) }
  } by {
    row_is_left_alone(targets, code, schedule, gentle, filled, spill, i, word)
  }

  rows.clear_margins()
}

// Copies each lane's stretch of its parity. Quads will take the packets out of the gentle ones, so
// those become targets, and the others are done here.
inline fn fill_rows(
  block: Block,
  schedule: Schedule,
  gentle: Count,
  edit rows: Rows,
  edit targets: Targets,
) {
  proved require gentle <= max_gentle and rows.is_laid_out(schedule) and rows.words >= 1
  proved require every lane in schedule.lanes {
    has_parity(block, lane) and 8 * rows.words < longest_by(block, lane) + 16
  }

  proved require every parity in 0..max_gentle {
    not targets.in_use[parity] and targets.origins[parity] == 0
  }

  claim rows.has_layout_of(old rows)
  claim targets.span == old targets.span
  claim targets.are_for(block.code, schedule.lanes, schedule.lanes.size, gentle, rows.starts)
  claim every i, lane in schedule.lanes {
    every word in 0..rows.words {
      rows.word(i, word) == before_quads(block, lane, gentle, word)
    }
  }

  proof parities_differ(schedule)

  for i, lane in schedule.lanes {
    invariant targets.are_for(block.code, schedule.lanes, i, gentle, rows.starts)
    invariant every done in 0..i {
      every word in 0..rows.words {
        rows.word(done, word) == before_quads(block, schedule.lanes[done], gentle, word)
      }
    }

    spec was = rows.bytes
    offset = block.code.offset(lane.parity, lane.source)
    copy_stretch(block, lane, offset, edit rows.row(i))
    if lane.parity < gentle {
      targets.origins[lane.parity] = rows.starts[i] - offset
      targets.in_use[lane.parity] = true
    } else {
      mix_one_by_one(block, lane, offset, edit rows.row(i))
    }

    proof {
      words_of_slice(rows.bytes, rows.starts[i] / 8, rows.words)
      keeps_other_words(rows.bytes, was, rows.starts[i] / 8, rows.starts[i] / 8 + rows.words)
    }
  }
}

// How many of the first parities to mix a quad at a time. Unlike the encoder, it stops at the last
// one that a lane uses and that pays. None pays for packets that are shorter than a chunk.
fn count_gentle_targets(code: Code, lanes: [Lane], frame_size: Size) -> Count {
  claim result <= max_gentle
  claim result == 0
    or (code.sources >= quad_size and any lane in lanes { lane.parity == result - 1 })

  if code.sources < quad_size or frame_size < word_size + chunk_size { return 0 }

  var count: Count = 0
  for lane in lanes {
    if lane.parity < max_gentle and code.overhang(lane.parity) / max_overhang_frames <= frame_size {
      count = max(count, lane.parity + 1)
    }
  }

  count
}

pub fn parity_of(block: Block, lane: Lane) -> [u8] {
  proved require has_parity(block, lane)

  block.shard(block.code.sources + lane.parity) else panic("a lane's parity has arrived")
}

// A row is whole words, and a parity may stop short of that.
fn copy_stretch(block: Block, lane: Lane, offset: Size, edit row: [u8]) {
  spec parity = block.contents(block.code.sources + lane.parity)
  proved require offset % word_size == 0 and row.size % word_size == 0
  proved require has_parity(block, lane) and row.size >= word_size
  proved require offset + row.size < parity.size + word_size
  claim every word in 0..row.size / 8 { word_of(row, word) == word_of(parity, offset / 8 + word) }

  stretch = parity_of(block, lane)[offset..].first_items(row.size)
  row.store_le64(row.size - word_size, 0)
  row[..stretch.size].copy_from(stretch)
}

simd fn mix_one_by_one(block: Block, lane: Lane, offset: Size, edit row: [u8]) {
  proved require offset % word_size == 0 and row.size % word_size == 0
  claim every word in 0..row.size / 8 {
    word_of(row, word)
      == word_of(old row, word)
        ^ mixed(block.packets_here(), lane.parity, block.code.sources, offset / 8 + word)
  }

  for source in 0..block.code.sources {
    invariant every word in 0..row.size / 8 {
      word_of(row, word)
        == word_of(old row, word)
          ^ mixed(block.packets_here(), lane.parity, source, offset / 8 + word)
    }

    spec before = row
    if block.shard(source) is some(packet) {
      mix_frame(edit row, packet, block.code.offset(lane.parity, source) - offset)
    }

    proof frame_joins_mix(
      block.packets_here(),
      lane.parity,
      source,
      offset / 8,
      row,
      before,
      old row,
    )
  }
}

// Mixes the packets that arrived into the targets' rows, which takes them out of those parities.
// The encoder's twin is `mix_into_parities`.
simd fn mix_into_rows<n>(block: Block, edit bytes: [u8], targets: Targets) {
  require quad_size <= block.code.sources
  spec packets = block.packets_here()
  proved require targets.end_at(n)
  proved require every parity in 0..n { targets.origins[parity] + targets.span <= bytes.size }
  proved require every packet in packets {
    8 + packet.size + 8 * (n / 2) * (packets.size - 1) + chunk_size <= targets.span
  }

  claim targets.have_mix(bytes, old bytes, packets, packets.size)

  var next = 0
  while next < block.code.sources {
    invariant next >= 0 and targets.have_mix(bytes, old bytes, packets, min(next, packets.size))

    quad = Quad.new(block.code.sources, next, source => block.bytes_of(source))
    chunks = quad.chunks(n)
    spec before = bytes
    prove quad.is_of(packets, next)
    proof stays_in_span(quad, packets, next, n, chunks, targets.span)

    // allow(slow-guard): Checking each row once saves checking it for every chunk.
    xor_into_rows<n>(edit bytes, targets, quad, chunks)

    proof quad_joins_mix(targets, quad, packets, next, n, chunks, bytes, before, old bytes)

    next += quad_size
  }
}

// XORs one quad into the workspace, and skips each of the first n parities that no lane uses.
inline fn xor_into_rows<n>(edit bytes: [u8], targets: Targets, quad: Quad, chunks: Chunks) {
  require every parity in 0..n {
    targets.origins[parity] + quad.offset(parity) + chunks * chunk_size <= bytes.size
  }

  proved require targets.end_at(n)
  proved require every parity in 0..n { quad.offset(parity) + chunks * chunk_size <= targets.span }
  claim targets.have_quad(bytes, old bytes, quad, chunks * 8, 0)

  // The last parity is always in use, since that's how n was chosen.
  quad.mix<n>(chunks, (parity, at, sum) => {
    invariant targets.have_quad(bytes, old bytes, quad, at / 8, parity)

    // The quad's chunks were checked against the workspace as a whole.
    prove 0 <= parity < n and 0 <= at and at + chunk_size <= chunks * chunk_size
    prove targets.origins[parity] + quad.offset(parity) + chunks * chunk_size <= bytes.size

    spec before = bytes
    if parity == n - 1 or targets.in_use[parity] {
      xor_chunk(edit bytes, targets.origins[parity] + quad.offset(parity) + at, sum)
    }

    prove every j in 0..8 { sum[j] == quad.word(parity, quad_size, at / 8 + j) }
    proof chunk_joins_quad(targets, quad, n, bytes, before, old bytes, parity, at, sum)
  })
}

// The claims are written in terms of these definitions.

// A word of the lane's stretch of its parity, with the packets that arrived taken out.
pub spec fn isolated(block: Block, lane: Lane, word: Int) -> u64 {
  sources = block.code.sources
  at = slide(sources, lane.parity, lane.source) + word
  word_of(block.contents(sources + lane.parity), at)
    ^ mixed(block.packets_here(), lane.parity, sources, at)
}

// Whether the lanes' parities, and the packets that arrived, could be from a block whose longest
// packet has this length.
pub spec fn sizes_fit(block: Block, lanes: [Lane], longest: Int) -> Bool {
  longest >= 0
    and (every packet in block.packets_here() { packet.size <= longest })
    and every lane in lanes {
      has_parity(block, lane) and longest_by(block, lane) == longest
    }
}

// Whether the lane is for one of the block's packets, and the parity that it reads has arrived.
pub spec fn has_parity(block: Block, lane: Lane) -> Bool {
  lane.source < block.code.sources and block.shard(block.code.sources + lane.parity) is not none
}

// The length of the longest packet, going by the size of this lane's parity.
pub spec fn longest_by(block: Block, lane: Lane) -> Int {
  block.contents(block.code.sources + lane.parity).size
    - 8
    - 8 * spread(block.code.sources, lane.parity)
}
