// Works out the order in which lost packets can be unzipped.
//
// Each lost packet gets a lane, and a parity to be read from. In each round, the lanes take turns
// to recover one word. That word is in the parity, XORed with one word of each other lost packet,
// so those have to be known by then. They are if the first packet takes the highest slope, the
// second takes the next, and so on, and each lane starts just late enough to follow the one before.
//
// A schedule doesn't depend on the packets' lengths, or on how many packets a block has.

part proofs/schedule

import ./ascending { ascends }
import ./code { Count, Slope, max_count, slope_of }
import ./format { slope, spread }

// Which packets were lost, and which parities stand in for them, both in ascending order.
pub data Pattern { lost: List<Count>, parities: List<Count> } where lost.size == parities.size

// The lane recovers word w of its packet in round start + w.
pub data Lane { source: Count, parity: Count, start: Size }

pub type Schedule {
  pub readonly lanes: List<Lane>,
  // The most words by which a lane's parity slides another lost packet from the lane's own.
  pub readonly reach: Size,
  pub readonly last_start: Size,
  // Whether the lost packets are neighbors, and so are the lanes' slopes.
  pub readonly is_burst: Bool,
}
  claim can_run(@lanes) and is_chain(@lanes)
  claim @lanes.size <= max_count + 1 and every i, lane in @lanes { i <= lane.source }
  claim is_within_reach(@lanes, @reach)
  claim every lane in @lanes { lane.start <= @last_start }
  claim @lanes.is_empty() or @lanes.any(lane => lane.start == 0)
  claim @lanes.is_empty() or @lanes.any(lane => lane.start == @last_start)
  claim if @is_burst { uses_last_round(@lanes) }

pub fn Schedule.new(pattern: Pattern) -> Schedule {
  proved require pattern.is_ascending()
  claim result.lanes.map(lane => lane.source) == pattern.lost
  claim every lane in result.lanes { pattern.parities.has(lane.parity) }
  claim every parity in pattern.parities {
    any lane in result.lanes { lane.parity == parity }
  }

  parities = pattern.parities.sorted_by(parity => -slope_of(parity))
  starts = start_rounds(pattern.lost, parities.map(parity => slope_of(parity)))
  first = starts.min() else 0
  lanes = List.filled_by(starts.size, i => Lane {
    source: pattern.lost[i],
    parity: parities[i],
    start: starts[i] - first,
  })

  prove every i in 1..lanes.size { follows(lanes[i - 1], lanes[i]) } by {
    unfold shift_of(lanes[i], lanes[i - 1])
  }

  prove every i in 0..lanes.size { lanes[i].source >= i }
  prove can_run(lanes) by { a_chain_can_run(lanes) }

  var reach: Size = 0
  for at, lane in lanes {
    invariant every done in lanes[..at] {
      -reach <= shift_of(done, lanes[0]) <= reach
        and -reach <= shift_of(done, lanes[lanes.size - 1]) <= reach
    }

    reach = max(reach, lane.shift(lanes[0]).abs())
    reach = max(reach, lane.shift(lanes[lanes.size - 1]).abs())
  }

  is_burst = every i in 1..lanes.size {
    lanes[i].source == lanes[i - 1].source + 1
      and slope_of(lanes[i].parity) == slope_of(lanes[i - 1].parity) - 1
  }

  proof {
    ends_are_furthest(lanes, reach)
    if is_burst { a_burst_uses_last_round(lanes) }
  }

  Schedule { lanes, reach, last_start: (starts.max() else 0) - first, is_burst }
}

// In this lane's parity, its word w lies on the other lane's word w + shift.
pub fn Lane.shift(self, other: Lane) -> Int {
  claim result == shift_of(self, other)

  slope_of(@parity) * (@source - other.source)
}

// Each lane starts so that it needs the very word that the lane before has just recovered. The
// rounds are counted from the first lane's start, so some may be negative.
fn start_rounds(lost: [Count], slopes: [Slope]) -> List<Int> {
  require slopes.size == lost.size
  proved require ascends(lost)
  claim every start in result { -(1 << 51) <= start <= 1 << 51 }
  claim result.size == lost.size and every i in 1..lost.size {
    result[i] == result[i - 1] + slopes[i] * (lost[i] - lost[i - 1])
  }

  var starts = List.filled(lost.size, 0)
  for i in 1..lost.size {
    invariant every j, start in starts { -(1 << 25) * lost[j] <= start <= (1 << 25) * lost[j] }

    starts[i] = starts[i - 1] + slopes[i] * (lost[i] - lost[i - 1])
  }

  starts
}

// The claims are written in terms of these definitions.

pub spec fn Pattern.is_ascending(self) -> Bool { ascends(@lost) and ascends(@parities) }

// In the reader's parity, its word w lies on the writer's word w + shift.
pub spec fn shift_of(reader: Lane, writer: Lane) -> Int {
  opaque

  claim if reader.source == writer.source { result == 0 }

  slope(reader.parity) * (reader.source - writer.source)
}

// The round in which the writer recovers the word that lies on the reader's first word.
pub spec fn ready_in(reader: Lane, writer: Lane) -> Int { writer.start + shift_of(reader, writer) }

// No lane needs a word before it's there. Within a round, earlier lanes go first.
pub spec fn can_run(lanes: [Lane]) -> Bool {
  every later in 0..lanes.size {
    every earlier in 0..later {
      ready_in(lanes[later], lanes[earlier]) <= lanes[later].start
        and ready_in(lanes[earlier], lanes[later]) < lanes[earlier].start
    }
  }
}

// Each lane needs the very word that the lane before has just recovered.
pub spec fn is_chain(lanes: [Lane]) -> Bool {
  every i in 1..lanes.size { follows(lanes[i - 1], lanes[i]) }
}

spec fn follows(earlier: Lane, later: Lane) -> Bool {
  earlier.source < later.source
    and slope(earlier.parity) > slope(later.parity)
    and ready_in(later, earlier) == later.start
}

// Whether each lane needs the last round's words from the next lane, and from the one two before.
pub spec fn uses_last_round(lanes: [Lane]) -> Bool {
  (every i in 1..lanes.size { ready_in(lanes[i - 1], lanes[i]) == lanes[i - 1].start - 1 })
    and every i in 2..lanes.size { ready_in(lanes[i], lanes[i - 2]) == lanes[i].start - 1 }
}

pub spec fn is_within_reach(lanes: [Lane], reach: Int) -> Bool {
  every reader in lanes {
    every writer in lanes { -reach <= shift_of(reader, writer) <= reach }
  }
}
