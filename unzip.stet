// Carries out a schedule, a word at a time.

import ./code { Code, word_size }
import ./rows { Rows }
import ./schedule { Lane, Schedule }

// Takes the other lost packets out of each row, which leaves the row's own.
pub fn unzip(edit rows: Rows, code: Code, schedule: Schedule) {
  // Small losses are the usual ones, so each has its own unrolled loop.
  match schedule.lanes.size {
    0 | 1 => {}
    2 => unzip_few<2>(edit rows, code, schedule)
    3 => unzip_few<3>(edit rows, code, schedule)
    4 => unzip_few<4>(edit rows, code, schedule)
    5 => unzip_few<5>(edit rows, code, schedule)
    6 => unzip_few<6>(edit rows, code, schedule)
    else => unzip_many(edit rows, code, schedule)
  }
}

// The offset of the word in the writer's row that the reader uses in round 0. Each round moves it
// on by a word. A lane's tap on its own row is the word that it's recovering. A packet that's slid
// further than its length only ever gives zeros, and the row's margin has enough of those.
fn tap(rows: Rows, code: Code, lanes: [Lane], reader: Size, writer: Size) -> Size {
  shift = lanes[reader].shift(lanes[writer]).clamp(-rows.words, rows.words)
  row = rows.start(writer, code.offset(lanes[writer].parity, lanes[writer].source))
  row + (shift - lanes[reader].start) * word_size
}

fn unzip_few<n>(edit rows: Rows, code: Code, schedule: Schedule) {
  var taps = [[Size(0); n]; n], starts = [Size(0); n]
  for reader in 0..n {
    starts[reader] = schedule.lanes[reader].start
    for writer in 0..n {
      taps[reader][writer] = tap(rows, code, schedule.lanes, reader, writer)
    }
  }

  // allow(slow-guard): Checking each tap once saves checking it in every round.
  run_unrolled<n>(edit rows.bytes, taps, starts, rows.words, schedule.last_start + rows.words)
}

fn unzip_many(edit rows: Rows, code: Code, schedule: Schedule) {
  var taps = List<Size>()
  taps.reserve(schedule.lanes.size * schedule.lanes.size)
  for reader in 0..schedule.lanes.size {
    for writer in 0..schedule.lanes.size {
      taps.push(tap(rows, code, schedule.lanes, reader, writer))
    }
  }

  // allow(slow-guard): Checking each tap once saves checking it in every round.
  run(edit rows.bytes, taps, schedule.lanes, rows.words, schedule.last_start + rows.words)
}

fn run(edit bytes: [u8], taps: [Size], lanes: [Lane], words: Size, rounds: Size) {
  require taps.size == lanes.size * lanes.size
  require every tap in taps { tap + rounds * word_size <= bytes.size }

  for round in 0..rounds {
    column = round * word_size
    for reader, lane in lanes {
      if not (0 <= round - lane.start < words) { continue }

      first = reader * lanes.size
      var word = u64(0)
      for i in first..first + lanes.size { word ^= bytes.load_le64(taps[i] + column) }
      bytes.store_le64(taps[first + reader] + column, word)
    }
  }
}

// Does what `run` does. A lane always needs the word that the lane before has just recovered, so
// that one is passed on in a register, and doesn't wait for its store.
inline fn run_unrolled<n>(
  edit bytes: [u8],
  taps: [[Size; n]; n],
  starts: [Size; n],
  words: Size,
  rounds: Size,
) {
  require every row in taps {
    every tap in row { tap + rounds * word_size <= bytes.size }
  }

  for round in 0..rounds {
    column = round * word_size
    var word = u64(0)
    for reader in 0..n {
      if not (0 <= round - starts[reader] < words) {
        word = 0
        continue
      }

      var others = u64(0)
      for writer in 0..n {
        if writer != reader - 1 { others ^= bytes.load_le64(taps[reader][writer] + column) }
      }

      word ^= others
      bytes.store_le64(taps[reader][reader] + column, word)
    }
  }
}
