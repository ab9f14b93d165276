// The decoder's workspace, with a row for each lane. A row starts as the stretch of a parity that
// the lane's packet lies in, and ends as that packet's frame.

import ./code { Code, word_size }
import ./quad { chunk_size }
import ./schedule { Schedule }

// A decoder keeps a workspace up to this size for its next block.
const max_kept = 64 << 10

pub type Rows {
  pub bytes: List<u8> = [],
  pub readonly words: Size = 0,
  // The zeros on each side of a row, which other lanes read in place of words outside the frame.
  margin: Size = 0,
  first: Size = 0,
  stride: Size = 0,
}

pub fn Rows.new() -> Rows { Rows {} }

// Makes room for a schedule's rows, and for `spill` bytes of scrap on either side of each.
pub fn Rows.arrange(edit self, schedule: Schedule, frame_size: Size, spill: Size) {
  @words = frame_size.ceil_div(word_size)
  @margin = min(schedule.reach, @words) * word_size
  gap = max(@margin, spill).round_up(chunk_size)
  idle = (schedule.last_start * word_size).round_up(chunk_size)
  @first = idle + gap
  @stride = frame_size.round_up(chunk_size) + chunk_size + gap
  size = @first + schedule.lanes.size * @stride + idle
  if @bytes.size < size { @bytes = List.filled(size, 0) }
}

pub fn Rows.release(edit self) {
  if @bytes.size > max_kept { @bytes = [] }
}

// Where a row starts, given where it starts in its parity. It keeps its place within a chunk, so
// that a quad's stores don't straddle cache lines.
pub fn Rows.start(self, lane: Size, offset: Size) -> Size {
  @first + lane * @stride + offset % chunk_size
}

pub fn Rows.clear_margins(edit self, start: Size) {
  end = start + @words * word_size
  @bytes[start - @margin..start].fill(0)
  @bytes[end..end + @margin].fill(0)
}
