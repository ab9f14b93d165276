// The decoder's workspace, with a row for each lane. A row starts as the stretch of a parity that
// the lane's packet lies in, and ends as that packet's frame.

import ./code { Code, word_size }
import ./quad { chunk_size }
import ./schedule { Schedule }

// A decoder keeps a workspace of up to this many bytes for its next block.
const max_kept = 64 << 10

pub type Rows {
  pub bytes: List<u8> = [],
  // The offset of each lane's row.
  pub readonly starts: List<Size> = [],
  // The length of a row.
  pub readonly words: Size = 0,
  // The bytes on each side of a row that other lanes read in place of words outside its frame.
  margin: Size = 0,
}

pub fn Rows.new() -> Rows { Rows {} }

// Makes room for a schedule's rows, and for `spill` bytes of scrap on each side of them.
pub fn Rows.arrange(edit self, code: Code, schedule: Schedule, frame_size: Size, spill: Size) {
  @words = frame_size.ceil_div(word_size)
  @margin = min(schedule.reach, @words) * word_size
  gap = max(@margin, spill).round_up(chunk_size)

  // A lane's place moves on in every round, even before it starts and after it has finished.
  idle = (schedule.last_start * word_size).round_up(chunk_size)

  var at = idle + gap
  @starts.clear()
  for lane in schedule.lanes {
    // A row keeps the place in a chunk that it has in its parity, so that quads are aligned.
    @starts.push(at + code.offset(lane.parity, lane.source) % chunk_size)
    at += frame_size.round_up(chunk_size) + chunk_size + gap
  }

  if @bytes.size < at + idle {
    @bytes = []  // Freeing the old bytes first lets the new ones take their place.
    @bytes = List.filled(at + idle, 0)
  }
}

pub fn Rows.row(self, lane: Size) -> edit [u8] {
  @bytes[@starts[lane]..@starts[lane] + @words * word_size]
}

pub fn Rows.clear_margins(edit self) {
  if @margin == 0 { return }
  for start in @starts {
    end = start + @words * word_size
    @bytes[start - @margin..start].fill(0)
    @bytes[end..end + @margin].fill(0)
  }
}

// One huge block shouldn't cost memory for the rest of the stream.
pub fn Rows.free_if_large(edit self) {
  if @bytes.size + word_size * @starts.size > max_kept { self = Rows.new() }
}
