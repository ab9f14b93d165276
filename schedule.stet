// Works out the order in which lost packets can be unzipped.
//
// Each lost packet gets a lane, and a parity to be read from. In each round, the lanes take turns
// to recover one word. That word is in the parity, XORed with one word of each other lost packet,
// so those have to be known by then. They are if the first packet takes the highest slope, the
// second takes the next, and so on, and each lane starts just late enough to follow the one before.
//
// A schedule doesn't depend on the packets' lengths, or on how many packets a block has.

import ./ascending { ascends }
import ./code { Count, Slope, slope_of }

// Which packets were lost, and which parities stand in for them, both in ascending order.
pub data Pattern { lost: List<Count>, parities: List<Count> } where lost.size == parities.size

// The lane recovers word w of its packet in round start + w.
pub data Lane { source: Count, parity: Count, start: Size }

pub type Schedule {
  pub readonly lanes: List<Lane>,
  // The most words by which a lane's parity slides another lost packet from the lane's own.
  pub readonly reach: Size,
  pub readonly last_start: Size,
  // Whether the lost packets are neighbors, and so are the lanes' slopes.
  pub readonly is_burst: Bool,
}
  claim can_run(@lanes)

pub fn Schedule.new(pattern: Pattern) -> Schedule {
  proved require pattern.is_ascending()
  claim result.lanes.map(lane => lane.source) == pattern.lost

  parities = pattern.parities.sorted_by(parity => -slope_of(parity))
  starts = start_rounds(pattern.lost, parities.map(parity => slope_of(parity)))
  first = starts.min() else 0
  lanes = List.filled_by(starts.size, i => Lane {
    source: pattern.lost[i],
    parity: parities[i],
    start: starts[i] - first,
  })

  prove can_run(lanes) by { a_chain_can_run(lanes) }

  var reach: Size = 0
  for lane in lanes {
    reach = max(reach, lane.shift(lanes[0]).abs())
    reach = max(reach, lane.shift(lanes[lanes.size - 1]).abs())
  }

  is_burst = every i in 1..lanes.size {
    lanes[i].source == lanes[i - 1].source + 1
      and slope_of(lanes[i].parity) == slope_of(lanes[i - 1].parity) - 1
  }

  Schedule { lanes, reach, last_start: (starts.max() else 0) - first, is_burst }
}

// In this lane's parity, its word w lies on the other lane's word w + shift.
pub fn Lane.shift(self, other: Lane) -> Int { slope_of(@parity) * (@source - other.source) }

// Each lane starts so that it needs the very word that the lane before has just recovered. The
// rounds are counted from the first lane's start, so some may be negative.
fn start_rounds(lost: [Count], slopes: [Slope]) -> List<Int> {
  require slopes.size == lost.size
  claim result.size == lost.size and every i in 1..lost.size {
    result[i] == result[i - 1] + slopes[i] * (lost[i] - lost[i - 1])
  }

  var starts = List.filled(lost.size, 0)
  for i in 1..lost.size {
    starts[i] = starts[i - 1] + slopes[i] * (lost[i] - lost[i - 1])
  }

  starts
}

// The claims are written in terms of these definitions.

pub spec fn Pattern.is_ascending(self) -> Bool { ascends(@lost) and ascends(@parities) }

// The round in which the writer recovers the word that lies on the reader's first word.
spec fn ready_in(reader: Lane, writer: Lane) -> Int {
  writer.start + slope_of(reader.parity) * (reader.source - writer.source)
}

// No lane needs a word before it's there. Within a round, earlier lanes go first.
spec fn can_run(lanes: [Lane]) -> Bool {
  every later in 0..lanes.size {
    every earlier in 0..later {
      ready_in(lanes[later], lanes[earlier]) <= lanes[later].start
        and ready_in(lanes[earlier], lanes[later]) < lanes[earlier].start
    }
  }
}

spec fn follows(earlier: Lane, later: Lane) -> Bool {
  earlier.source < later.source
    and slope_of(earlier.parity) > slope_of(later.parity)
    and ready_in(later, earlier) == later.start
}

proof fn a_chain_can_run(lanes: [Lane]) {
  require every i in 1..lanes.size { follows(lanes[i - 1], lanes[i]) }
  claim can_run(lanes)

  prove every later in 0..lanes.size {
    every earlier in 0..later {
      ready_in(lanes[later], lanes[earlier]) <= lanes[later].start
        and ready_in(lanes[earlier], lanes[later]) < lanes[earlier].start
    }
  } by {
    between(lanes, earlier, later)
  }
}

// Plotted against their packets, the lanes' starts make a concave curve, so the line between any
// two is less steep than the first one's slope, and at least as steep as the second one's.
proof fn between(lanes: [Lane], earlier: Int, later: Int) {
  require 0 <= earlier < later < lanes.size
  require every i in 1..lanes.size { follows(lanes[i - 1], lanes[i]) }
  decreases later
  claim lanes[earlier].source < lanes[later].source
  claim slope_of(lanes[earlier].parity) > slope_of(lanes[later].parity)
  claim ready_in(lanes[later], lanes[earlier]) <= lanes[later].start
  claim ready_in(lanes[earlier], lanes[later]) < lanes[earlier].start

  prove follows(lanes[later - 1], lanes[later])

  if earlier < later - 1 { between(lanes, earlier, later - 1) }
}
