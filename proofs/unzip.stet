// Follows the workspace through the rounds. Before each turn, a word of a row is solved if its
// turn has passed, and is otherwise still the mix.

part of unzip

// A puzzle, and the rows as they were laid out for it.
spec type Board { puzzle: Puzzle, rows: Rows }
  claim @rows.words == @puzzle.words and @rows.is_laid_out(@puzzle.schedule)

spec fn Board.lanes(self) -> [Lane] { @puzzle.schedule.lanes }

// The word of its packet that a lane recovers in a round.
spec fn Board.word(self, lane: Int, round: Int) -> Int {
  require 0 <= lane < @lanes().size

  round - @lanes()[lane].start
}

spec fn Board.is_busy(self, lane: Int, round: Int) -> Bool {
  0 <= lane < @lanes().size and 0 <= @word(lane, round) < @puzzle.words
}

// What a lane recovers in a round, or 0 if it's idle.
spec fn Board.recovered(self, lane: Int, round: Int) -> u64 {
  if 0 <= lane < @lanes().size { @puzzle.solved(lane, @word(lane, round)) } else { 0 }
}

// The XOR of the first `count` terms of what a lane recovers in a round.
spec fn Board.sum(self, lane: Int, round: Int, count: Int) -> u64 {
  opaque

  if @is_busy(lane, round) and 0 <= count <= @lanes().size {
    @puzzle.peeled(lane, @word(lane, round), count)
  } else {
    0
  }
}

spec fn Board.term(self, lane: Int, round: Int, other: Int) -> u64 {
  opaque

  if 0 <= lane < @lanes().size and 0 <= other < @lanes().size {
    @puzzle.term(lane, @word(lane, round), other)
  } else {
    0
  }
}

// The XOR of those of the first `count` terms that an unrolled loop loads first. It leaves out the
// next lane's, and those of the lanes that are up to `behind` before.
spec fn Board.loaded(self, lane: Int, round: Int, behind: Int, count: Int) -> u64 {
  if count <= 0 { return 0 }
  other = count - 1
  earlier = @loaded(lane, round, behind, other)
  if other != lane and lane - behind <= other <= lane + 1 {
    earlier
  } else {
    earlier ^ @term(lane, round, other)
  }
}

// A term that a loop leaves for later, if it's among the first `count`.
spec fn Board.skipped(self, lane: Int, round: Int, other: Int, count: Int) -> u64 {
  if 0 <= other < count { @term(lane, round, other) } else { 0 }
}

spec fn Board.tap(self, reader: Int, writer: Int) -> Int {
  opaque

  require 0 <= reader < @lanes().size and 0 <= writer < @lanes().size
  claim result % 8 == 0
  claim 0 <= result <= @rows.bytes.size - 8 * (@puzzle.schedule.last_start + @puzzle.words)

  shift = max(-@rows.words, min(shift_of(@lanes()[reader], @lanes()[writer]), @rows.words))
  @rows.starts[writer] + 8 * (shift - @lanes()[reader].start)
}

spec fn Board.has_taps(self, taps: [[Int]]) -> Bool {
  taps.size == @lanes().size and every reader, row in taps {
    row.size == taps.size and every writer, tap in row { tap == @tap(reader, writer) }
  }
}

// Whether these are the first taps, a reader at a time.
spec fn Board.has_flat_taps(self, taps: [Int]) -> Bool {
  every at, tap in taps { tap == @flat_tap(at) }
}

spec fn Board.flat_tap(self, at: Int) -> Int {
  opaque

  require at >= 0
  claim 0 <= result <= @rows.bytes.size - 8 * (@puzzle.schedule.last_start + @puzzle.words)
    or @lanes().is_empty()

  count = @lanes().size
  if count == 0 { 0 } else { @tap(min(at / count, count - 1), at % count) }
}

// What a word of a row or its margins holds, just before lane `turn` has its turn in a round.
spec fn Board.cell(self, lane: Int, word: Int, round: Int, turn: Int) -> u64 {
  require 0 <= lane < @lanes().size

  due = @lanes()[lane].start + word
  is_to_come = 0 <= word < @puzzle.words and (due > round or (due == round and lane >= turn))
  if is_to_come { @puzzle.mix(lane, word) } else { @puzzle.solved(lane, word) }
}

spec fn Board.margin(self) -> Int { min(@puzzle.schedule.reach, @puzzle.words) }

spec fn Board.is_at(self, bytes: [u8], round: Int, turn: Int) -> Bool {
  opaque

  bytes.size == @rows.bytes.size and every lane in 0..@lanes().size {
    every word in -@margin()..@puzzle.words + @margin() {
      word_of(bytes, @rows.starts[lane] / 8 + word) == @cell(lane, word, round, turn)
    }
  }
}

proof fn one_lane_is_solved(puzzle: Puzzle, rows: Rows) {
  require puzzle.schedule.lanes.size <= 1 and rows.words == puzzle.words and has_mixes(rows, puzzle)
  claim is_solved(rows, puzzle)
}

// A tap has the term that its reader needs.
proof fn taps_its_term(board: Board, bytes: [u8], round: Int, reader: Int, writer: Int) {
  require board.is_at(bytes, round, reader) and board.is_busy(reader, round)
  require 0 <= writer < board.lanes().size
  claim word_of(bytes, board.tap(reader, writer) / 8 + round) == board.term(reader, round, writer)

  lanes = board.lanes()
  words = board.puzzle.words
  word = board.word(reader, round)
  at = word + max(-words, min(shift_of(lanes[reader], lanes[writer]), words))
  unfold board.is_at(bytes, round, reader)
  unfold board.tap(reader, writer)
  unfold board.term(reader, round, writer)
  prove -board.margin() <= at < words + board.margin()
  prove word_of(bytes, board.rows.starts[writer] / 8 + at) == board.cell(writer, at, round, reader)
  prove board.cell(writer, at, round, reader) == board.puzzle.term(reader, word, writer)
}

proof fn adds_next_term(board: Board, round: Int, reader: Int, writer: Int) {
  require board.is_busy(reader, round) and 0 <= writer < board.lanes().size
  claim board.sum(reader, round, writer + 1)
    == board.sum(reader, round, writer) ^ board.term(reader, round, writer)
}

proof fn sums_its_terms(board: Board, round: Int, reader: Int) {
  require board.is_busy(reader, round)
  claim board.sum(reader, round, 0) == 0
  claim board.sum(reader, round, board.lanes().size) == board.recovered(reader, round)
}

// These are the terms that the unrolled loops keep in registers.
proof fn newest_terms(board: Board, round: Int, reader: Int) {
  require 0 <= reader < board.lanes().size
  claim board.term(reader, round, reader - 1) == board.recovered(reader - 1, round)
  claim if board.puzzle.schedule.is_burst {
    board.term(reader, round, reader + 1) == board.recovered(reader + 1, round - 1)
      and board.term(reader, round, reader - 2) == board.recovered(reader - 2, round - 1)
  }
}

proof fn registers_have_the_rest(board: Board, round: Int, reader: Int) {
  require board.is_busy(reader, round)

  spec count = board.lanes().size
  spec previous = board.recovered(reader - 1, round)
  claim board.recovered(reader, round)
    == previous
      ^ (board.loaded(reader, round, 1, count) ^ board.skipped(reader, round, reader + 1, count))
  claim if board.puzzle.schedule.is_burst {
    board.recovered(reader, round)
      == board.loaded(reader, round, 2, count)
        ^ board.recovered(reader - 2, round - 1)
        ^ board.recovered(reader + 1, round - 1)
        ^ previous
  }

  newest_terms(board, round, reader)
  skips_its_neighbors(board, round, reader, 1, count)
  skips_its_neighbors(board, round, reader, 2, count)
}

proof fn skips_its_neighbors(board: Board, round: Int, reader: Int, behind: Int, count: Int) {
  require board.is_busy(reader, round) and 1 <= behind <= 2 and 0 <= count <= board.lanes().size
  claim board.sum(reader, round, count)
    == board.loaded(reader, round, behind, count)
      ^ (if behind == 2 { board.skipped(reader, round, reader - 2, count) } else { 0 })
      ^ board.skipped(reader, round, reader + 1, count)
      ^ board.skipped(reader, round, reader - 1, count)

  if count > 0 {
    writer = count - 1
    skips_its_neighbors(board, round, reader, behind, writer)
    adds_next_term(board, round, reader, writer)
    xor_takes_any_order(
      board.loaded(reader, round, behind, writer),
      if behind == 2 { board.skipped(reader, round, reader - 2, writer) } else { 0 },
      board.skipped(reader, round, reader + 1, writer),
      board.skipped(reader, round, reader - 1, writer),
      board.term(reader, round, writer),
    )
  }
}

proof fn xor_takes_any_order(a: u64, b: u64, c: u64, d: u64, last: u64) {
  claim a ^ b ^ c ^ d ^ last == a ^ last ^ b ^ c ^ d
  claim a ^ b ^ c ^ d ^ last == a ^ (b ^ last) ^ c ^ d
  claim a ^ b ^ c ^ d ^ last == a ^ b ^ (c ^ last) ^ d
  claim a ^ b ^ c ^ d ^ last == a ^ b ^ c ^ (d ^ last)
}

// A lane that has only just started finds a zero in its margin, as the last round's word.
proof fn has_last_round(board: Board, bytes: [u8], round: Int, lane: Int) {
  require board.is_at(bytes, round, 0) and board.is_busy(lane, round)
  require board.puzzle.schedule.is_burst and board.lanes().size >= 2
  claim board.tap(lane, lane) + 8 * (round - 1) >= 0
  claim word_of(bytes, board.tap(lane, lane) / 8 + round - 1) == board.recovered(lane, round - 1)
}

proof fn takes_turn(board: Board, bytes: [u8], before: [u8], round: Int, reader: Int) {
  require board.is_at(before, round, reader)
    and board.is_busy(reader, round)
    and bytes.size == before.size

  spec stored = board.tap(reader, reader) / 8 + round

  require every word in 0..bytes.size {
    word_of(bytes, word)
      == if word == stored { board.recovered(reader, round) } else { word_of(before, word) }
  }

  claim board.is_at(bytes, round, reader + 1)
}

proof fn skips_turn(board: Board, bytes: [u8], round: Int, reader: Int) {
  require board.is_at(bytes, round, reader) and not board.is_busy(reader, round)
  claim board.is_at(bytes, round, reader + 1)
}

proof fn ends_round(board: Board, bytes: [u8], round: Int) {
  require board.is_at(bytes, round, board.lanes().size)
  claim board.is_at(bytes, round + 1, 0)
}

proof fn flat_tap_is(board: Board, reader: Int, writer: Int) {
  spec count = board.lanes().size

  require 0 <= reader < count and 0 <= writer < count

  claim 0 <= reader * count + writer < count * count
  claim board.flat_tap(reader * count + writer) == board.tap(reader, writer)
}

pub proof fn row_has_packet(rows: Rows, puzzle: Puzzle, lane: Int, frame_size: Int) {
  require rows.is_laid_out(puzzle.schedule) and is_solved(rows, puzzle)
  require 0 <= lane < rows.starts.size and 8 <= frame_size <= 8 * rows.words

  spec start = rows.starts[lane]
  spec frame = rows.bytes[start..start + frame_size]
  spec size = Int(puzzle.solved(lane, 0))
  claim word_of(frame, 0) == puzzle.solved(lane, 0)
  claim if 8 + size <= frame_size { frame[8..8 + size] == puzzle.packet(lane) }

  prove rows.word(lane, 0) == puzzle.solved(lane, 0)

  // Each byte of the packet is a byte of one of the row's words.
  if 8 + size <= frame_size {
    prove every at in 0..size { frame[8 + at] == puzzle.packet(lane)[at] } by {
      prove rows.word(lane, 1 + at / 8) == puzzle.solved(lane, 1 + at / 8)
      word_has_bytes(rows.bytes, start / 8 + 1 + at / 8)
      prove byte_of(rows.word(lane, 1 + at / 8), at % 8) == frame[8 + at]
    }
  }
}
