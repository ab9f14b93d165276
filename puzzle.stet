// What unzipping makes of a block, for claims. This needs no workspace, and has no order of rounds.

import ./block { Block }
import ./isolate { isolated }
import ./schedule { Schedule, shift_of }

// A block whose frames are this many words long, and the schedule for its loss.
pub spec data Puzzle { block: Block, schedule: Schedule, words: Int }

// A word of the frame of a lane's packet. It has zeros before and after it.
pub spec fn Puzzle.solved(self, lane: Int, word: Int) -> u64 {
  require 0 <= lane < @schedule.lanes.size

  if 0 <= word < @words { @peeled(lane, word, @schedule.lanes.size) } else { 0 }
}

// The XOR of the first `count` lanes' terms. This recursion ends because the schedule can run.
pub spec fn Puzzle.peeled(self, lane: Int, word: Int, count: Int) -> u64 {
  opaque

  require 0 <= lane < @schedule.lanes.size and word >= 0 and 0 <= count <= @schedule.lanes.size
  decreases (@schedule.lanes[lane].start + word, lane, count)

  if count == 0 { return 0 }
  lanes = @schedule.lanes
  other = count - 1
  at = word + shift_of(lanes[lane], lanes[other])
  term = if other == lane {
    @mix(lane, word)
  } else if 0 <= at < @words {
    @peeled(other, at, lanes.size)
  } else {
    0
  }

  @peeled(lane, word, other) ^ term
}

// A lane's own term is its word of the mix. Another's is the word of its packet that lies there.
pub spec fn Puzzle.term(self, lane: Int, word: Int, other: Int) -> u64 {
  require 0 <= lane < @schedule.lanes.size and 0 <= other < @schedule.lanes.size

  if other == lane { return @mix(lane, word) }
  @solved(other, word + shift_of(@schedule.lanes[lane], @schedule.lanes[other]))
}

pub spec fn Puzzle.mix(self, lane: Int, word: Int) -> u64 {
  opaque

  require 0 <= lane < @schedule.lanes.size

  isolated(@block, @schedule.lanes[lane], word)
}

pub proof fn peels_in_turn(puzzle: Puzzle, lane: Int, word: Int, other: Int) {
  require 0 <= lane < puzzle.schedule.lanes.size and 0 <= other < puzzle.schedule.lanes.size
  require word >= 0
  claim puzzle.peeled(lane, word, 0) == 0
  claim puzzle.peeled(lane, word, other + 1)
    == puzzle.peeled(lane, word, other) ^ puzzle.term(lane, word, other)

  unfold puzzle.peeled(lane, word, 0)
  unfold puzzle.peeled(lane, word, other + 1)
}
