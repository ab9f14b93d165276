// Takes the packets that arrived out of the parities. What's left is a mix of lost packets alone.

import ./block { Block }
import ./code { Code, Count, word_size }
import ./mix { mix_frame }
import ./quad { Chunks, Quad, chunk_size, max_gentle, quad_size, xor_chunk }
import ./rows { Rows }
import ./schedule { Lane, Schedule }

// Lays out the rows, and fills each with its lane's stretch of the mix.
pub fn isolate_lost(block: Block, schedule: Schedule, frame_size: Size, edit rows: Rows) {
  proved require every lane in schedule.lanes { lane.source < block.code.sources }
  claim rows.words == (frame_size + 7) / 8
    and rows.is_laid_out(schedule)
    and rows.has_clear_margins()

  code = block.code
  gentle = count_gentle(code, schedule.lanes, frame_size)

  // Quads cover a whole parity, so they write past both ends of its row.
  spill = if gentle > 0 { code.overhang(gentle - 1) + chunk_size } else { 0 }
  rows.arrange(code, schedule, frame_size, spill)

  // An origin is where a gentle parity would start in the workspace, if a lane uses it.
  var origins = [Size(0); max_gentle], in_use = [false; max_gentle]
  for i, lane in schedule.lanes {
    offset = code.offset(lane.parity, lane.source)
    copy_stretch(block, lane, offset, edit rows.row(i))
    if lane.parity < gentle {
      origins[lane.parity] = rows.starts[i] - offset
      in_use[lane.parity] = true
    } else {
      mix_one_by_one(block, lane, offset, edit rows.row(i))
    }
  }

  match gentle {
    0 => {}
    1 => mix_quads<1>(block, edit rows.bytes, origins, in_use)
    2 => mix_quads<2>(block, edit rows.bytes, origins, in_use)
    3 => mix_quads<3>(block, edit rows.bytes, origins, in_use)
    4 => mix_quads<4>(block, edit rows.bytes, origins, in_use)
    5 => mix_quads<5>(block, edit rows.bytes, origins, in_use)
    6 => mix_quads<6>(block, edit rows.bytes, origins, in_use)
    7 => mix_quads<7>(block, edit rows.bytes, origins, in_use)
    else => mix_quads<max_gentle>(block, edit rows.bytes, origins, in_use)
  }

  rows.clear_margins()
}

// How many of the first parities to mix a quad at a time. That covers a whole parity, so it doesn't
// pay where a row is only a small part of one. Nor does it for packets shorter than a chunk.
fn count_gentle(code: Code, lanes: [Lane], frame_size: Size) -> Count {
  if code.sources < quad_size or frame_size < word_size + chunk_size { return 0 }

  var count: Count = 0
  for lane in lanes {
    if lane.parity < max_gentle and code.overhang(lane.parity) / 4 <= frame_size {
      count = max(count, lane.parity + 1)
    }
  }

  count
}

pub fn parity_of(block: Block, lane: Lane) -> [u8] {
  block.shard(block.code.sources + lane.parity) else panic("a lane's parity has arrived")
}

// A row is whole words, and a parity may stop short of that.
fn copy_stretch(block: Block, lane: Lane, offset: Size, edit row: [u8]) {
  stretch = parity_of(block, lane)[offset..].first_items(row.size)
  row.store_le64(row.size - word_size, 0)
  row[..stretch.size].copy_from(stretch)
}

simd fn mix_one_by_one(block: Block, lane: Lane, offset: Size, edit row: [u8]) {
  proved require offset % word_size == 0 and row.size % word_size == 0

  for source in 0..block.code.sources {
    if block.shard(source) is some(packet) {
      mix_frame(edit row, packet, block.code.offset(lane.parity, source) - offset)
    }
  }
}

simd fn mix_quads<n>(
  block: Block,
  edit bytes: [u8],
  origins: [Size; max_gentle],
  in_use: [Bool; max_gentle],
) {
  require quad_size <= block.code.sources

  for next in 0..block.code.sources by quad_size {
    quad = Quad.new(block.code.sources, next, source => block.bytes_of(source))

    // allow(slow-guard): Checking each row once saves checking it for every chunk.
    xor_quad<n>(edit bytes, origins, in_use, quad, quad.chunks(n))
  }
}

inline fn xor_quad<n>(
  edit bytes: [u8],
  origins: [Size; max_gentle],
  in_use: [Bool; max_gentle],
  quad: Quad,
  chunks: Chunks,
) {
  require every parity in 0..n {
    origins[parity] + quad.offset(parity) + chunks * chunk_size <= bytes.size
  }

  // The last parity is always in use, since that's how n was chosen.
  quad.mix<n>(chunks, (parity, at, sum) => {
    if parity == n - 1 or in_use[parity] {
      xor_chunk(edit bytes, origins[parity] + quad.offset(parity) + at, sum)
    }
  })
}
