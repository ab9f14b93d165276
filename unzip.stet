// Carries out a schedule, a word at a time.

part proofs/unzip

import ./code { word_size }
import ./puzzle { Puzzle }
import ./rows { Rows }
import ./schedule { Lane, Schedule, shift_of }
import ./words { load_word, store_word, word_has_bytes, word_of }

// With more lanes than this, the number of loads matters more than waiting for a store.
const max_burst = 4

// Takes the other lost packets out of each row, which leaves the row's own.
pub fn unzip(edit rows: Rows, schedule: Schedule, puzzle: ProofOnly<Puzzle>) {
  proved require identical(puzzle.schedule, schedule) and puzzle.words == rows.words
  proved require rows.is_laid_out(schedule) and rows.has_clear_margins() and has_mixes(rows, puzzle)
  claim rows.has_layout_of(old rows) and is_solved(rows, puzzle)

  board: ProofOnly<Board> = proof_only(Board { puzzle, rows })

  // Small losses are the usual ones, so each has its own unrolled loop.
  match schedule.lanes.size {
    0 | 1 => {}
    2 => unzip_few<2>(edit rows, schedule, board)
    3 => unzip_few<3>(edit rows, schedule, board)
    4 => unzip_few<4>(edit rows, schedule, board)
    5 => unzip_few<5>(edit rows, schedule, board)
    6 => unzip_few<6>(edit rows, schedule, board)
    7 => unzip_few<7>(edit rows, schedule, board)
    8 => unzip_few<8>(edit rows, schedule, board)
    else => unzip_many(edit rows, schedule, board)
  }

  proof if schedule.lanes.size <= 1 { one_lane_is_solved(puzzle, rows) }
}

// The offset of the word in the writer's row that the reader uses in round 0. Each round moves it
// on by a word. A lane's tap on its own row is the word that it's recovering. A packet that's slid
// further than its length only ever gives zeros, so its row's margin serves however far that is.
inline fn tap(rows: Rows, lanes: [Lane], reader: Size, writer: Size) -> Int {
  shift = max(-rows.words, min(lanes[reader].shift(lanes[writer]), rows.words))
  rows.starts[writer] + (shift - lanes[reader].start) * word_size
}

fn unzip_few<n>(edit rows: Rows, schedule: Schedule, board: ProofOnly<Board>) {
  require schedule.lanes.size == n and rows.starts.size == n
  proved require identical(board.puzzle.schedule, schedule) and rows.has_layout_of(board.rows)
  proved require board.is_at(rows.bytes, 0, 0)
  claim rows.has_layout_of(board.rows)
    and board.is_at(rows.bytes, schedule.last_start + rows.words, 0)

  var taps = [[0; n]; n], starts = [Size(0); n]
  for reader in 0..n {
    invariant every done in 0..reader {
      starts[done] == schedule.lanes[done].start
        and every writer in 0..n { taps[done][writer] == board.tap(done, writer) }
    }

    starts[reader] = schedule.lanes[reader].start
    for writer in 0..n {
      invariant every done in 0..writer { taps[reader][done] == board.tap(reader, done) }

      proof unfold board.tap(reader, writer)

      taps[reader][writer] = tap(rows, schedule.lanes, reader, writer)
    }
  }

  // allow(slow-guard): Checking each tap once saves checking it in every round.
  run_unrolled<n>(
    edit rows.bytes,
    taps,
    starts,
    schedule,
    rows.words,
    schedule.last_start + rows.words,
    board,
  )
}

fn unzip_many(edit rows: Rows, schedule: Schedule, board: ProofOnly<Board>) {
  proved require not schedule.lanes.is_empty()
  proved require identical(board.puzzle.schedule, schedule) and rows.has_layout_of(board.rows)
  proved require board.is_at(rows.bytes, 0, 0)
  claim rows.has_layout_of(board.rows)
    and board.is_at(rows.bytes, schedule.last_start + rows.words, 0)

  lanes = schedule.lanes
  var taps = List<Int>()
  taps.reserve(lanes.size * lanes.size)
  for reader in 0..lanes.size {
    invariant taps.size == reader * lanes.size and board.has_flat_taps(taps)

    for writer in 0..lanes.size {
      proof flat_tap_is(board, reader, writer)

      taps.push(tap(rows, lanes, reader, writer))
    }
  }

  // allow(slow-guard): Checking each tap once saves checking it in every round.
  run(edit rows.bytes, taps, lanes, rows.words, schedule.last_start + rows.words, board)
}

fn run(
  edit bytes: [u8],
  taps: [Int],
  lanes: [Lane],
  words: Size,
  rounds: Size,
  board: ProofOnly<Board>,
) {
  require taps.size == lanes.size * lanes.size
  require every tap in taps { 0 <= tap <= bytes.size - rounds * word_size }
  proved require board.lanes() == lanes
    and board.puzzle.words == words
    and board.has_flat_taps(taps)
  proved require board.is_at(bytes, 0, 0)
  claim board.is_at(bytes, rounds, 0)

  for round in 0..rounds {
    // The words of earlier rounds are solved, and the rest are still the mix.
    invariant board.is_at(bytes, round, 0)

    column = round * word_size
    for reader, lane in lanes {
      invariant board.is_at(bytes, round, reader)

      if not (0 <= round - lane.start < words) {
        proof skips_turn(board, bytes, round, reader)

        continue
      }

      proof sums_its_terms(board, round, reader)

      first = reader * lanes.size
      var word = u64(0)
      for i in first..first + lanes.size {
        invariant word == board.sum(reader, round, i - first)

        proof {
          flat_tap_is(board, reader, i - first)
          taps_its_term(board, bytes, round, reader, i - first)
          adds_next_term(board, round, reader, i - first)
        }

        word ^= load_word(bytes, taps[i] + column)
      }

      proof flat_tap_is(board, reader, reader)
      spec before = bytes
      store_word(edit bytes, taps[first + reader] + column, word)
      proof takes_turn(board, bytes, before, round, reader)
    }
  }
}

// Does what `run` does. In most rounds every lane is busy, and those don't have to ask.
inline fn run_unrolled<n>(
  edit bytes: [u8],
  taps: [[Int; n]; n],
  starts: [Size; n],
  schedule: Schedule,
  words: Size,
  rounds: Size,
  board: ProofOnly<Board>,
) {
  require words <= rounds and every row in taps {
    every tap in row { 0 <= tap <= bytes.size - rounds * word_size }
  }

  proved require identical(board.puzzle.schedule, schedule) and board.puzzle.words == words
  proved require board.has_taps(taps)
    and every lane in 0..n { starts[lane] == schedule.lanes[lane].start }
  proved require board.is_at(bytes, 0, 0)
  claim board.is_at(bytes, rounds, 0)

  var round: Size = 0
  while round < rounds {
    // As in `run`, the words of earlier rounds are solved.
    invariant round <= rounds and board.is_at(bytes, round, 0)

    if not (schedule.last_start <= round < words) {
      run_round<n>(edit bytes, taps, round, board, lane => 0 <= round - starts[lane] < words)
      round += 1
      continue
    }

    if n <= max_burst and schedule.is_burst {
      run_burst<n>(edit bytes, taps, round, words, board)
    } else {
      for busy in round..words { run_round<n>(edit bytes, taps, busy, board, _ => true) }
    }

    round = words
  }
}

// A lane always needs the word that the lane before has just recovered, so that one is passed on in
// a register, and doesn't wait for its store. The next lane's word is the next newest, so it's
// last.
inline fn run_round<n>(
  edit bytes: [u8],
  taps: [[Int; n]; n],
  round: Size,
  board: ProofOnly<Board>,
  is_busy: fn(Size) -> Bool,
) {
  proved require board.has_taps(taps) and board.is_at(bytes, round, 0)
  proved require every lane in 0..n { is_busy(lane) == board.is_busy(lane, round) }
  claim board.is_at(bytes, round + 1, 0)

  column = round * word_size
  var word = u64(0)
  for reader in 0..n {
    invariant board.is_at(bytes, round, reader) and word == board.recovered(reader - 1, round)

    if not is_busy(reader) {
      proof skips_turn(board, bytes, round, reader)

      word = 0
      continue
    }

    proof registers_have_the_rest(board, round, reader)

    var others = u64(0)
    for writer in 0..n {
      invariant others == board.loaded(reader, round, 1, writer)

      proof taps_its_term(board, bytes, round, reader, writer)

      if writer != reader - 1 and writer != reader + 1 {
        others ^= load_word(bytes, taps[reader][writer] + column)
      }
    }

    proof if reader + 1 < n { taps_its_term(board, bytes, round, reader, reader + 1) }

    if reader + 1 < n {
      others ^= load_word(bytes, taps[reader][reader + 1] + column)
    }

    word ^= others
    prove word == board.recovered(reader, round)
    spec before = bytes
    store_word(edit bytes, taps[reader][reader] + column, word)
    proof takes_turn(board, bytes, before, round, reader)
  }

  proof ends_round(board, bytes, round)
}

// Runs rounds in which every lane is busy. In a burst, a lane also needs the last round's words
// from the next lane and from the one two before, so those stay in registers too.
inline fn run_burst<n>(
  edit bytes: [u8],
  taps: [[Int; n]; n],
  first: Size,
  end: Size,
  board: ProofOnly<Board>,
) {
  proved require board.has_taps(taps) and board.is_at(bytes, first, 0) and n >= 2
  proved require board.puzzle.schedule.is_burst
  proved require board.puzzle.schedule.last_start <= first < end <= board.puzzle.words
  claim board.is_at(bytes, end, 0)

  var last = [u64(0); n]
  for lane in 0..n {
    invariant every done in 0..lane { last[done] == board.recovered(done, first - 1) }

    proof has_last_round(board, bytes, first, lane)

    last[lane] = load_word(bytes, taps[lane][lane] + (first - 1) * word_size)
  }

  for round in first..end {
    invariant board.is_at(bytes, round, 0)
    invariant every lane in 0..n { last[lane] == board.recovered(lane, round - 1) }

    column = round * word_size
    var words = [u64(0); n]
    for reader in 0..n {
      invariant board.is_at(bytes, round, reader)
      invariant every done in 0..reader { words[done] == board.recovered(done, round) }

      proof registers_have_the_rest(board, round, reader)

      var word = u64(0)
      for writer in 0..n {
        invariant word == board.loaded(reader, round, 2, writer)

        proof taps_its_term(board, bytes, round, reader, writer)

        if writer == reader or not (reader - 2 <= writer <= reader + 1) {
          word ^= load_word(bytes, taps[reader][writer] + column)
        }
      }

      if reader >= 2 { word ^= last[reader - 2] }
      if reader + 1 < n { word ^= last[reader + 1] }
      if reader >= 1 { word ^= words[reader - 1] }
      prove word == board.recovered(reader, round)
      words[reader] = word
      spec before = bytes
      store_word(edit bytes, taps[reader][reader] + column, word)
      proof takes_turn(board, bytes, before, round, reader)
    }

    last = words
  }
}

// The claims are written in terms of these definitions.

pub spec fn has_mixes(rows: Rows, puzzle: Puzzle) -> Bool {
  rows.starts.size == puzzle.schedule.lanes.size and every lane in 0..rows.starts.size {
    every word in 0..rows.words { rows.word(lane, word) == puzzle.mix(lane, word) }
  }
}

pub spec fn is_solved(rows: Rows, puzzle: Puzzle) -> Bool {
  rows.starts.size == puzzle.schedule.lanes.size and every lane in 0..rows.starts.size {
    every word in 0..rows.words { rows.word(lane, word) == puzzle.solved(lane, word) }
  }
}
