// Carries out a schedule, a word at a time.

import ./code { word_size }
import ./schedule { Schedule }

// The decoder's workspace, with a row for each lane and a column for each round. A row starts as a
// stretch of a parity, and ends as a lost packet's frame. It has zeros on both sides, for the words
// that another lane reads from before the frame's start or past its end.
pub type Rows { bytes: List<u8>, row_size: Size, margin: Size, frame_words: Size }

pub fn Rows.new(schedule: Schedule, frame_size: Size) -> Rows {
  frame_words = frame_size.ceil_div(word_size)
  margin = schedule.longest_delay * word_size
  row_size = margin + (schedule.last_start + frame_words) * word_size
  Rows { bytes: List.filled(schedule.lanes.size * row_size, 0), row_size, margin, frame_words }
}

// The part of a lane's row that holds its frame.
pub fn Rows.frame(self, schedule: Schedule, lane: Size) -> edit [u8] {
  at = lane * @row_size + @margin + schedule.lanes[lane].start * word_size
  @bytes[at..at + @frame_words * word_size]
}

// Takes the other lost packets out of each row, which leaves the row's own.
pub fn Rows.unzip(edit self, schedule: Schedule) {
  lanes = schedule.lanes.size
  for round in 0..schedule.last_start + @frame_words {
    column = @margin + round * word_size
    for reader, lane in schedule.lanes {
      if not (lane.start <= round < lane.start + @frame_words) { continue }

      // A lane's delay from itself is 0, so this starts from the parity's word too.
      var word = u64(0)
      for writer in 0..lanes {
        delay = schedule.delays[reader * lanes + writer]
        word ^= @bytes.load_le64(writer * @row_size + column - delay * word_size)
      }

      @bytes.store_le64(reader * @row_size + column, word)
    }
  }
}
