// The decoder's workspace, with a row for each lane. A row starts as the stretch of a parity that
// the lane's packet lies in, and ends as that packet's frame.

import ./code { Code, word_size }
import ./quad { chunk_size }
import ./schedule { Schedule }
import ./words { word_of }

// A decoder keeps a workspace of up to this many bytes for its next block.
const max_kept = 64 << 10

// No list is longer than this.
const max_workspace = 1 << 48

pub type Rows {
  pub bytes: List<u8> = [],
  // The offset of each lane's row.
  pub readonly starts: List<Size> = [],
  // The length of a row.
  pub readonly words: Size = 0,
  // The bytes on each side of a row that other lanes read in place of words outside its frame.
  margin: Size = 0,
}

pub fn Rows.new() -> Rows { Rows {} }

// Makes room for a schedule's rows, and for `spill` bytes of scrap on each side of them.
pub fn Rows.arrange(edit self, code: Code, schedule: Schedule, frame_size: Size, spill: Size) {
  proved require every lane in schedule.lanes { lane.source < code.sources }
  spec widest = max(frame_size, max(spill - chunk_size, 8 * schedule.last_start))
  claim before out_of_memory() { is_vast(code, widest) }
  claim @words == (frame_size + 7) / 8 and @is_laid_out(schedule) and @has_gaps(spill)

  @words = frame_size.ceil_div(word_size)
  @margin = min(schedule.reach, @words) * word_size
  gap = max(@margin, spill).round_up(chunk_size)

  // A lane's place moves on in every round, even before it starts and after it has finished.
  idle = (schedule.last_start * word_size).round_up(chunk_size)

  var at = idle + gap
  @starts.clear()
  for i, lane in schedule.lanes {
    invariant @starts.size == i and at % word_size == 0 and at >= idle + gap
    invariant every start in @starts {
      start % word_size == 0 and start >= idle + gap and start + 8 * @words + gap <= at
    }

    invariant at <= (i + 1) * (2 * widest + 256)
    invariant are_apart(@starts, 8 * @words + gap)

    prove (i + 1) * (2 * widest + 256) <= code.sources * (2 * widest + 256)

    // A row keeps the place in a chunk that it has in its parity, so that quads are aligned.
    if at > max_workspace { out_of_memory() }
    @starts.push(at + code.offset(lane.parity, lane.source) % chunk_size)
    at += frame_size.round_up(chunk_size) + chunk_size + gap
  }

  if @bytes.size < at + idle {
    @bytes = []  // Freeing the old bytes first lets the new ones take their place.
    @bytes = List.filled(at + idle, 0)
  }
}

// It would take terabytes of shards to get here.
pub fn out_of_memory() -> never { panic("the workspace is larger than any memory") }

pub fn Rows.row(self, lane: Size) -> edit [u8] {
  @bytes[@starts[lane]..@starts[lane] + @words * word_size]
}

pub fn Rows.clear_margins(edit self) {
  proved require @margin % word_size == 0 and @has_gaps(@margin)
  claim @bytes.size == old @bytes.size and @has_clear_margins()
  claim every lane in 0..@starts.size {
    every word in 0..@words { @word(lane, word) == (old self).word(lane, word) }
  }

  if @margin == 0 { return }
  for start in @starts {
    end = start + @words * word_size
    clear(edit @bytes, start - @margin, start)
    clear(edit @bytes, end, end + @margin)
  }
}

inline fn clear(edit bytes: [u8], start: Int, end: Int) {
  require 0 <= start <= end <= bytes.size
  proved require start % word_size == 0 and end % word_size == 0
  claim every word in 0..bytes.size {
    word_of(bytes, word) == if start <= 8 * word < end { 0 } else { word_of(old bytes, word) }
  }

  bytes[start..end].fill(0)
}

// One huge block shouldn't cost memory for the rest of the stream.
pub fn Rows.free_if_large(edit self) {
  if @bytes.size + word_size * @starts.size > max_kept { self = Rows.new() }
}

// The claims are written in terms of these definitions.

// Whether a block of packets of this size would be over 2^46 bytes, which is 70 terabytes.
pub spec fn is_vast(code: Code, size: Int) -> Bool { code.sources * size > 1 << 46 }

// A word of a lane's row, or of the margins on either side of it.
pub spec fn Rows.word(self, lane: Int, word: Int) -> u64 {
  require 0 <= lane < @starts.size

  word_of(@bytes, @starts[lane] / 8 + word)
}

// Each lane has a row, with margins that cover the schedule's reach, and room to idle.
pub spec fn Rows.is_laid_out(self, schedule: Schedule) -> Bool {
  room = @margin + 8 * schedule.last_start
  @starts.size == schedule.lanes.size
    and @margin == 8 * min(schedule.reach, @words)
    and @has_gaps(@margin)
    and every start in @starts { room <= start <= @bytes.size - 8 * @words - room }
}

// Each row has this many bytes on either side of it that aren't in any row.
pub spec fn Rows.has_gaps(self, gap: Int) -> Bool {
  are_apart(@starts, 8 * @words + gap) and every start in @starts {
    start % 8 == 0 and gap <= start <= @bytes.size - 8 * @words - gap
  }
}

pub spec fn Rows.has_layout_of(self, other: Rows) -> Bool {
  @bytes.size == other.bytes.size
    and @starts == other.starts
    and @words == other.words
    and @margin == other.margin
}

pub spec fn Rows.has_clear_margins(self) -> Bool {
  every lane in 0..@starts.size {
    every word in -@margin / 8..@words + @margin / 8 {
      0 <= word < @words or @word(lane, word) == 0
    }
  }
}

pub spec fn are_apart(starts: [Int], distance: Int) -> Bool {
  every later in 0..starts.size {
    every earlier in 0..later { starts[earlier] + distance <= starts[later] }
  }
}
