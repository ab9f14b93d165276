// Works out the order in which lost packets can be unzipped.
//
// Each lost packet gets a lane, and a parity to be read from. In each round, the lanes take turns
// to recover one word. That word is in the parity, XORed with one word of each other lost packet,
// so those have to be known by then. They are if the first packet takes the highest slope, the
// second takes the next, and so on, and each lane starts just late enough to follow the one before.
//
// A schedule doesn't depend on the packets' lengths, or on how many packets a block has.

import ./code { Count, Slope, slope_of }

// Which packets were lost, and which parities stand in for them, both in ascending order.
pub data Pattern { lost: List<Count>, parities: List<Count> } where lost.size == parities.size

// The lane recovers word w of its packet in round start + w.
pub data Lane { source: Count, parity: Count, start: Size }

pub type Schedule {
  pub readonly lanes: List<Lane>,
  // For lanes a and b, item a * lanes.size + b says how many rounds ago b recovered the word that
  // a needs now.
  pub readonly delays: List<Size>,
  pub readonly longest_delay: Size,
  pub readonly last_start: Size,
} where delays.size == lanes.size * lanes.size

pub fn Schedule.new(pattern: Pattern) -> Schedule {
  parities = pattern.parities.sorted_by(parity => -slope_of(parity))
  starts = start_rounds(pattern.lost, parities.map(parity => slope_of(parity)))
  first = starts.min() else 0
  lanes = List.filled_by(starts.size, i => Lane {
    source: pattern.lost[i],
    parity: parities[i],
    start: starts[i] - first,
  })

  var delays = List<Size>()
  for reader in lanes {
    for writer in lanes { delays.push(delay(reader, writer)) }
  }

  longest_delay = delays.max() else 0
  Schedule { lanes, delays, longest_delay, last_start: (starts.max() else 0) - first }
}

// Each lane starts so that it needs the very word that the lane before has just recovered. The
// rounds are counted from the first lane's start, so some may be negative.
fn start_rounds(lost: [Count], slopes: [Slope]) -> List<Int> {
  require slopes.size == lost.size

  var starts = List.filled(lost.size, 0)
  for i in 1..lost.size {
    starts[i] = starts[i - 1] + slopes[i] * (lost[i] - lost[i - 1])
  }

  starts
}

fn delay(reader: Lane, writer: Lane) -> Int {
  // In the reader's parity, its word w lies on the writer's word w + shift.
  shift = slope_of(reader.parity) * (reader.source - writer.source)
  reader.start - writer.start - shift
}
