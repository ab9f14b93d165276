// What unzipping makes of a block, for claims. This needs no workspace, and has no order of rounds.

part proofs/puzzle

import ./block { Block, losses_grow }
import ./format { frame_word, longest_of, mixed, slide, slides_are_within_spread }
import ./isolate { has_parity, isolated, longest_by, sizes_fit }
import ./schedule { Lane, Schedule, shift_of }
import ./words { word_has_bytes, word_of }

// A block whose frames are this many words long, and the schedule for its loss.
pub spec data Puzzle { block: Block, schedule: Schedule, words: Int }

pub spec fn Puzzle.of(block: Block, schedule: Schedule) -> Puzzle {
  Puzzle { block, schedule, words: (8 + longest_in(block, schedule) + 7) / 8 }
}

pub spec fn longest_in(block: Block, schedule: Schedule) -> Int {
  if schedule.lanes.is_empty() { 0 } else { longest_by(block, schedule.lanes[0]) }
}

// Whether the shards' sizes fit together, and the longest packet is just as long as they say.
pub spec fn Puzzle.has_answer(self) -> Bool {
  longest = longest_in(@block, @schedule)
  sizes_fit(@block, @schedule.lanes, longest)
    and every lane in 0..@schedule.lanes.size { Int(@solved(lane, 0)) <= longest }
    and @has_length(longest, @schedule.lanes.size)
}

// Whether a packet that arrived has this length, or one in the first `count` lanes does.
pub spec fn Puzzle.has_length(self, length: Int, count: Int) -> Bool {
  require 0 <= count <= @schedule.lanes.size

  (any packet in @block.packets_here() { packet.size == length })
    or any lane in 0..count { Int(@solved(lane, 0)) == length }
}

// Whether this block has each lane's packet, and is otherwise the same as the puzzle's.
pub spec fn Puzzle.is_answer(self, block: Block) -> Bool {
  block.code == @block.code
    and (every i, lane in @schedule.lanes {
      block.shard(lane.source) is some(packet) and packet == @packet(i)
    })
    and every index in 0..block.code.shards() {
      block.shard(index) == @block.shard(index)
        or any lane in @schedule.lanes { lane.source == index }
    }
}

// Whether each of these packets is the one that arrived, or else its lane's.
pub spec fn Puzzle.gives(self, packets: [List<u8>]) -> Bool {
  every source, packet in packets {
    @block.shard(source) == some(packet)
      or any i, lane in @schedule.lanes { lane.source == source and packet == @packet(i) }
  }
}

// The packet in a lane's frame.
pub spec fn Puzzle.packet(self, lane: Int) -> [u8] {
  opaque

  require 0 <= lane < @schedule.lanes.size
  claim result.size == Int(@solved(lane, 0))
  claim every at, byte in result { byte == byte_of(@solved(lane, 1 + at / 8), at % 8) }

  range_list(0, Int(@solved(lane, 0))).map(at => byte_of(@solved(lane, 1 + at / 8), at % 8))
}

// A word of the frame of a lane's packet. It has zeros before and after it.
pub spec fn Puzzle.solved(self, lane: Int, word: Int) -> u64 {
  require 0 <= lane < @schedule.lanes.size

  if 0 <= word < @words { @peeled(lane, word, @schedule.lanes.size) } else { 0 }
}

// The XOR of the first `count` lanes' terms. This recursion ends because the schedule can run.
pub spec fn Puzzle.peeled(self, lane: Int, word: Int, count: Int) -> u64 {
  opaque

  require 0 <= lane < @schedule.lanes.size and word >= 0 and 0 <= count <= @schedule.lanes.size
  decreases (@schedule.lanes[lane].start + word, lane, count)

  if count == 0 { return 0 }
  lanes = @schedule.lanes
  other = count - 1
  at = word + shift_of(lanes[lane], lanes[other])
  term = if other == lane {
    @mix(lane, word)
  } else if 0 <= at < @words {
    @peeled(other, at, lanes.size)
  } else {
    0
  }

  @peeled(lane, word, other) ^ term
}

// A lane's own term is its word of the mix. Another's is the word of its packet that lies there.
pub spec fn Puzzle.term(self, lane: Int, word: Int, other: Int) -> u64 {
  require 0 <= lane < @schedule.lanes.size and 0 <= other < @schedule.lanes.size

  if other == lane { return @mix(lane, word) }
  @solved(other, word + shift_of(@schedule.lanes[lane], @schedule.lanes[other]))
}

pub spec fn Puzzle.mix(self, lane: Int, word: Int) -> u64 {
  opaque

  require 0 <= lane < @schedule.lanes.size

  isolated(@block, @schedule.lanes[lane], word)
}

pub proof fn peels_in_turn(puzzle: Puzzle, lane: Int, word: Int, other: Int) {
  require 0 <= lane < puzzle.schedule.lanes.size and 0 <= other < puzzle.schedule.lanes.size
  require word >= 0
  claim puzzle.peeled(lane, word, 0) == 0
  claim puzzle.peeled(lane, word, other + 1)
    == puzzle.peeled(lane, word, other) ^ puzzle.term(lane, word, other)
}

// Whether the schedule has a lane for each missing packet and no others, on a parity that's here.
pub spec fn is_for(schedule: Schedule, block: Block) -> Bool {
  not schedule.lanes.is_empty()
    and schedule.lanes.map(lane => lane.source) == block.lost()
    and every lane in schedule.lanes { has_parity(block, lane) }
}
