// Why the answer to a puzzle is the packets that were sent, if its shards are intact.

part of puzzle

pub proof fn intact_block_is_solved(block: Block, schedule: Schedule, packets: [List<u8>]) {
  require is_for(schedule, block) and block.is_from(packets)

  spec puzzle = Puzzle.of(block, schedule)
  claim puzzle.has_answer()
  claim every i, lane in schedule.lanes { puzzle.packet(i) == packets[lane.source] }

  prove every lane in schedule.lanes { longest_by(block, lane) == longest_of(packets) }

  prove longest_in(block, schedule) == longest_of(packets)
  prove every i, lane in schedule.lanes {
    puzzle.packet(i) == packets[lane.source] and Int(puzzle.solved(i, 0)) <= longest_of(packets)
  } by {
    packet_is_solved(puzzle, packets, i)
  }

  prove every source, packet in packets { puzzle.has_length(packet.size, schedule.lanes.size) } by {
    if block.shard(source) is none {
      prove any lane in schedule.lanes { lane.source == source }
    } else {
      prove block.packets_here()[source] == packet
    }
  }
}

// Whatever the damage, an answer's longest packet is the one that its parities' sizes call for.
pub proof fn answer_fits_its_parities(puzzle: Puzzle, block: Block) {
  require is_for(puzzle.schedule, puzzle.block) and puzzle.has_answer() and puzzle.is_answer(block)
  claim every lane in puzzle.schedule.lanes { block.has_size_right(lane.parity) }

  spec lanes = puzzle.schedule.lanes
  spec longest = longest_in(puzzle.block, puzzle.schedule)
  prove every i, lane in lanes {
    block.packets_here()[lane.source].size == Int(puzzle.solved(i, 0))
  }

  prove every source, packet in puzzle.block.packets_here() {
    block.packets_here()[source] == packet
      or (packet.is_empty() and any lane in lanes { lane.source == source })
  }

  prove every packet in block.packets_here() { packet.size <= longest }
  prove any packet in block.packets_here() { packet.size == longest }
  prove longest_of(block.packets_here()) == longest
}

pub proof fn answer_has_its_packets(puzzle: Puzzle, block: Block, packets: [List<u8>]) {
  require puzzle.is_answer(block) and packets.size == block.code.sources and block.has_all(packets)
  claim puzzle.gives(packets)
}

// A puzzle that was made from intact shards of these packets.
spec fn Puzzle.is_from(self, packets: [List<u8>]) -> Bool {
  is_for(@schedule, @block)
    and @block.is_from(packets)
    and @words == (8 + longest_of(packets) + 7) / 8
}

proof fn packet_is_solved(puzzle: Puzzle, packets: [List<u8>], lane: Int) {
  require puzzle.is_from(packets) and 0 <= lane < puzzle.schedule.lanes.size

  spec packet = packets[puzzle.schedule.lanes[lane].source]
  claim puzzle.packet(lane) == packet

  word_is_solved(puzzle, packets, lane, 0)
  prove puzzle.packet(lane).size == packet.size
  prove every at, byte in packet { puzzle.packet(lane)[at] == byte } by {
    word_is_solved(puzzle, packets, lane, 1 + at / 8)
    word_has_bytes(packet, at / 8)
    prove byte_of(word_of(packet, at / 8), at % 8) == byte
  }
}

// By induction on the order in which words are recovered. Taking every other lost packet's word out
// of the mix leaves the lane's own.
proof fn word_is_solved(puzzle: Puzzle, packets: [List<u8>], lane: Int, word: Int) {
  spec lanes = puzzle.schedule.lanes

  require puzzle.is_from(packets) and 0 <= lane < lanes.size and 0 <= word < puzzle.words
  decreases (lanes[lane].start + word, lane, lanes.size + 1)

  claim puzzle.solved(lane, word) == frame_word(packets[lanes[lane].source], word)

  peels_lost_packets(puzzle, packets, lane, word, lanes.size)
  mix_is_of_lost_packets(puzzle, packets, lane, word)
  xor_cancels(puzzle.mix(lane, word), frame_word(packets[lanes[lane].source], word), 0)
}

proof fn peels_lost_packets(puzzle: Puzzle, packets: [List<u8>], lane: Int, word: Int, count: Int) {
  spec lanes = puzzle.schedule.lanes

  require puzzle.is_from(packets) and 0 <= lane < lanes.size and 0 <= word < puzzle.words
  require 0 <= count <= lanes.size
  decreases (lanes[lane].start + word, lane, count)

  spec own = frame_word(packets[lanes[lane].source], word)
  claim puzzle.peeled(lane, word, count)
    == lost_mix(packets, lanes, lane, word, count)
      ^ if lane < count { puzzle.mix(lane, word) ^ own } else { 0 }

  peels_in_turn(puzzle, lane, word, max(count - 1, 0))
  if count > 0 {
    other = count - 1
    at = word + shift_of(lanes[lane], lanes[other])
    theirs = frame_word(packets[lanes[other].source], at)
    earlier = lost_mix(packets, lanes, lane, word, other)
    peels_lost_packets(puzzle, packets, lane, word, other)
    prove lost_mix(packets, lanes, lane, word, count) == earlier ^ theirs
    if other == lane {
      xor_cancels(earlier, own, puzzle.mix(lane, word))
    } else {
      if 0 <= at < puzzle.words { word_is_solved(puzzle, packets, other, at) }
      prove puzzle.term(lane, word, other) == theirs
      xor_swaps(earlier, puzzle.mix(lane, word) ^ own, theirs)
    }
  }
}

// The XOR of the words of the first `count` lanes' packets that lie on a word of this lane's.
spec fn lost_mix(packets: [List<u8>], lanes: [Lane], lane: Int, word: Int, count: Int) -> u64 {
  require 0 <= lane < lanes.size and 0 <= count <= lanes.size
  require every each in lanes { each.source < packets.size }

  if count == 0 { return 0 }
  other = lanes[count - 1]
  lost_mix(packets, lanes, lane, word, count - 1)
    ^ frame_word(packets[other.source], word + shift_of(lanes[lane], other))
}

proof fn mix_is_of_lost_packets(puzzle: Puzzle, packets: [List<u8>], lane: Int, word: Int) {
  spec lanes = puzzle.schedule.lanes

  require puzzle.is_from(packets) and 0 <= lane < lanes.size and 0 <= word < puzzle.words

  claim puzzle.mix(lane, word) == lost_mix(packets, lanes, lane, word, lanes.size)

  parity = lanes[lane].parity
  slides_are_within_spread(packets.size, parity, lanes[lane].source)
  arrivals_cancel(puzzle, packets, lane, word, packets.size)
}

// Among the first `count` packets, those that arrived are in both mixes, which leaves the lost
// ones.
proof fn arrivals_cancel(puzzle: Puzzle, packets: [List<u8>], lane: Int, word: Int, count: Int) {
  spec lanes = puzzle.schedule.lanes
  spec block = puzzle.block

  require puzzle.is_from(packets) and 0 <= lane < lanes.size and 0 <= count <= packets.size

  spec parity = lanes[lane].parity
  spec at = slide(packets.size, parity, lanes[lane].source) + word

  decreases count

  claim block.missing(count).size <= lanes.size
  claim mixed(packets, parity, count, at) ^ mixed(block.packets_here(), parity, count, at)
    == lost_mix(packets, lanes, lane, word, block.missing(count).size)

  losses_grow(block, count, packets.size)
  if count > 0 {
    source = count - 1
    lost = block.missing(source).size
    sent = mixed(packets, parity, source, at)
    here = mixed(block.packets_here(), parity, source, at)
    frame = frame_word(packets[source], at - slide(packets.size, parity, source))
    arrivals_cancel(puzzle, packets, lane, word, source)
    if block.shard(source) is none {
      shift_is_difference_of_slides(packets.size, lanes[lane], lanes[lost])
      prove mixed(block.packets_here(), parity, count, at) == here
      xor_swaps(sent, frame, here)
    } else {
      prove block.packets_here()[source] == packets[source]
      xor_cancels(sent, frame, here)
    }
  }
}

proof fn shift_is_difference_of_slides(sources: Int, reader: Lane, writer: Lane) {
  claim shift_of(reader, writer)
    == slide(sources, reader.parity, reader.source) - slide(sources, reader.parity, writer.source)
}

proof fn xor_cancels(a: u64, b: u64, c: u64) {
  claim (a ^ b) ^ (c ^ b) == a ^ c
  claim a ^ (a ^ b) == b
}

proof fn xor_swaps(a: u64, b: u64, c: u64) { claim a ^ b ^ c == a ^ c ^ b }
