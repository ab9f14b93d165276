// Carries out a schedule, a word at a time.

import ./code { word_size }
import ./rows { Rows }
import ./schedule { Lane, Schedule }

// With more lanes than this, the number of loads matters more than waiting for a store.
const max_burst = 4

// Takes the other lost packets out of each row, which leaves the row's own.
pub fn unzip(edit rows: Rows, schedule: Schedule) {
  // Small losses are the usual ones, so each has its own unrolled loop.
  match schedule.lanes.size {
    0 | 1 => {}
    2 => unzip_few<2>(edit rows, schedule)
    3 => unzip_few<3>(edit rows, schedule)
    4 => unzip_few<4>(edit rows, schedule)
    5 => unzip_few<5>(edit rows, schedule)
    6 => unzip_few<6>(edit rows, schedule)
    7 => unzip_few<7>(edit rows, schedule)
    8 => unzip_few<8>(edit rows, schedule)
    else => unzip_many(edit rows, schedule)
  }
}

// The offset of the word in the writer's row that the reader uses in round 0. Each round moves it
// on by a word. A lane's tap on its own row is the word that it's recovering. A packet that's slid
// further than its length only ever gives zeros, so its row's margin serves however far that is.
inline fn tap(rows: Rows, lanes: [Lane], reader: Size, writer: Size) -> Int {
  shift = max(-rows.words, min(lanes[reader].shift(lanes[writer]), rows.words))
  rows.starts[writer] + (shift - lanes[reader].start) * word_size
}

fn unzip_few<n>(edit rows: Rows, schedule: Schedule) {
  require schedule.lanes.size == n and rows.starts.size == n

  var taps = [[0; n]; n], starts = [Size(0); n]
  for reader in 0..n {
    starts[reader] = schedule.lanes[reader].start
    for writer in 0..n {
      taps[reader][writer] = tap(rows, schedule.lanes, reader, writer)
    }
  }

  // allow(slow-guard): Checking each tap once saves checking it in every round.
  run_unrolled<n>(
    edit rows.bytes,
    taps,
    starts,
    schedule,
    rows.words,
    schedule.last_start + rows.words,
  )
}

fn unzip_many(edit rows: Rows, schedule: Schedule) {
  lanes = schedule.lanes
  var taps = List<Int>()
  taps.reserve(lanes.size * lanes.size)
  for reader in 0..lanes.size {
    for writer in 0..lanes.size { taps.push(tap(rows, lanes, reader, writer)) }
  }

  // allow(slow-guard): Checking each tap once saves checking it in every round.
  run(edit rows.bytes, taps, lanes, rows.words, schedule.last_start + rows.words)
}

fn run(edit bytes: [u8], taps: [Int], lanes: [Lane], words: Size, rounds: Size) {
  require taps.size == lanes.size * lanes.size
  require every tap in taps { 0 <= tap <= bytes.size - rounds * word_size }

  for round in 0..rounds {
    column = round * word_size
    for reader, lane in lanes {
      if not (0 <= round - lane.start < words) { continue }

      first = reader * lanes.size
      var word = u64(0)
      for i in first..first + lanes.size { word ^= bytes.load_le64(taps[i] + column) }
      bytes.store_le64(taps[first + reader] + column, word)
    }
  }
}

// Does what `run` does. In most rounds every lane is busy, and those don't have to ask.
inline fn run_unrolled<n>(
  edit bytes: [u8],
  taps: [[Int; n]; n],
  starts: [Size; n],
  schedule: Schedule,
  words: Size,
  rounds: Size,
) {
  require words <= rounds and every row in taps {
    every tap in row { 0 <= tap <= bytes.size - rounds * word_size }
  }

  var round: Size = 0
  while round < rounds {
    if not (schedule.last_start <= round < words) {
      run_round<n>(edit bytes, taps, round, lane => 0 <= round - starts[lane] < words)
      round += 1
      continue
    }

    if n <= max_burst and schedule.is_burst {
      run_burst<n>(edit bytes, taps, round, words)
    } else {
      for busy in round..words { run_round<n>(edit bytes, taps, busy, _ => true) }
    }

    round = words
  }
}

// A lane always needs the word that the lane before has just recovered, so that one is passed on in
// a register, and doesn't wait for its store. The next lane's word is the next newest, so it's
// last.
inline fn run_round<n>(
  edit bytes: [u8],
  taps: [[Int; n]; n],
  round: Size,
  is_busy: fn(Size) -> Bool,
) {
  column = round * word_size
  var word = u64(0)
  for reader in 0..n {
    if not is_busy(reader) {
      word = 0
      continue
    }

    var others = u64(0)
    for writer in 0..n {
      if writer != reader - 1 and writer != reader + 1 {
        others ^= bytes.load_le64(taps[reader][writer] + column)
      }
    }

    if reader + 1 < n { others ^= bytes.load_le64(taps[reader][reader + 1] + column) }
    word ^= others
    bytes.store_le64(taps[reader][reader] + column, word)
  }
}

// Runs rounds in which every lane is busy. In a burst, a lane also needs the last round's words
// from the next lane and from the one two before, so those stay in registers too.
inline fn run_burst<n>(edit bytes: [u8], taps: [[Int; n]; n], first: Size, end: Size) {
  var last = [u64(0); n]
  for lane in 0..n {
    last[lane] = bytes.load_le64(taps[lane][lane] + (first - 1) * word_size)
  }

  for round in first..end {
    column = round * word_size
    var words = [u64(0); n]
    for reader in 0..n {
      for writer in 0..n {
        if writer == reader or not (reader - 2 <= writer <= reader + 1) {
          words[reader] ^= bytes.load_le64(taps[reader][writer] + column)
        }
      }

      if reader >= 2 { words[reader] ^= last[reader - 2] }
      if reader + 1 < n { words[reader] ^= last[reader + 1] }
      if reader >= 1 { words[reader] ^= words[reader - 1] }
      bytes.store_le64(taps[reader][reader] + column, words[reader])
    }

    last = words
  }
}
