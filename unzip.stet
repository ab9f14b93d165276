// Carries out a schedule, a word at a time.

import ./code { word_size }
import ./schedule { Lane, Schedule }

// The decoder's workspace, with a row for each lane and a column for each round. A row starts as a
// stretch of a parity, and ends as a lost packet's frame. It has zeros on both sides, for the words
// that another lane reads from before the frame's start or past its end.
pub type Rows { bytes: List<u8>, row_size: Size, margin: Size, frame_words: Size }

pub fn Rows.new(schedule: Schedule, frame_size: Size) -> Rows {
  frame_words = frame_size.ceil_div(word_size)
  margin = schedule.longest_delay * word_size
  row_size = margin + (schedule.last_start + frame_words) * word_size
  Rows { bytes: List.filled(schedule.lanes.size * row_size, 0), row_size, margin, frame_words }
}

// The part of a lane's row that holds its frame.
pub fn Rows.frame(self, schedule: Schedule, lane: Size) -> edit [u8] {
  at = lane * @row_size + @margin + schedule.lanes[lane].start * word_size
  @bytes[at..at + @frame_words * word_size]
}

// Takes the other lost packets out of each row, which leaves the row's own.
pub fn Rows.unzip(edit self, schedule: Schedule) {
  // Small losses are the usual ones, so each has its own unrolled loop.
  match schedule.lanes.size {
    0 | 1 => {}
    2 => @unzip_few<2>(schedule)
    3 => @unzip_few<3>(schedule)
    4 => @unzip_few<4>(schedule)
    5 => @unzip_few<5>(schedule)
    6 => @unzip_few<6>(schedule)
    else => @unzip_many(schedule)
  }
}

// The offset of the word in the writer's row that the reader uses in round 0. Each round moves it
// on by a word. A lane's tap on its own row is the word that it's recovering.
fn Rows.tap(self, schedule: Schedule, reader: Size, writer: Size) -> Size {
  delay = schedule.delays[reader * schedule.lanes.size + writer]
  writer * @row_size + @margin - delay * word_size
}

fn Rows.unzip_few<n>(edit self, schedule: Schedule) {
  var taps = [[Size(0); n]; n], starts = [Size(0); n]
  for reader in 0..n {
    starts[reader] = schedule.lanes[reader].start
    for writer in 0..n { taps[reader][writer] = @tap(schedule, reader, writer) }
  }

  // allow(slow-guard): Checking each tap once saves checking it in every round.
  run_unrolled<n>(edit @bytes, taps, starts, @frame_words, schedule.last_start + @frame_words)
}

fn Rows.unzip_many(edit self, schedule: Schedule) {
  var taps = List<Size>()
  taps.reserve(schedule.delays.size)
  for reader in 0..schedule.lanes.size {
    for writer in 0..schedule.lanes.size { taps.push(@tap(schedule, reader, writer)) }
  }

  // allow(slow-guard): Checking each tap once saves checking it in every round.
  run(edit @bytes, taps, schedule.lanes, @frame_words, schedule.last_start + @frame_words)
}

fn run(edit bytes: [u8], taps: [Size], lanes: [Lane], words: Size, rounds: Size) {
  require taps.size == lanes.size * lanes.size
  require every tap in taps { tap + rounds * word_size <= bytes.size }

  for round in 0..rounds {
    column = round * word_size
    for reader, lane in lanes {
      if not (0 <= round - lane.start < words) { continue }

      first = reader * lanes.size
      var word = u64(0)
      for i in first..first + lanes.size { word ^= bytes.load_le64(taps[i] + column) }
      bytes.store_le64(taps[first + reader] + column, word)
    }
  }
}

// Does what `run` does. A lane always needs the word that the lane before has just recovered, so
// that one is passed on in a register, and doesn't wait for its store.
inline fn run_unrolled<n>(
  edit bytes: [u8],
  taps: [[Size; n]; n],
  starts: [Size; n],
  words: Size,
  rounds: Size,
) {
  require every row in taps {
    every tap in row { tap + rounds * word_size <= bytes.size }
  }

  for round in 0..rounds {
    column = round * word_size
    var word = u64(0)
    for reader in 0..n {
      if not (0 <= round - starts[reader] < words) {
        word = 0
        continue
      }

      var others = u64(0)
      for writer in 0..n {
        if writer != reader - 1 { others ^= bytes.load_le64(taps[reader][writer] + column) }
      }

      word ^= others
      bytes.store_le64(taps[reader][reader] + column, word)
    }
  }
}
