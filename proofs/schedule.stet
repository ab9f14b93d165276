// Lemmas about a chain of lanes, in which each follows the one before.

part of schedule

proof fn a_chain_can_run(lanes: [Lane]) {
  require is_chain(lanes)
  claim can_run(lanes)

  prove every later in 0..lanes.size {
    every earlier in 0..later {
      ready_in(lanes[later], lanes[earlier]) <= lanes[later].start
        and ready_in(lanes[earlier], lanes[later]) < lanes[earlier].start
    }
  } by {
    between(lanes, earlier, later)
  }
}

// Plotted against their packets, the lanes' starts make a concave curve, so the line between any
// two is less steep than the first one's slope, and at least as steep as the second one's.
proof fn between(lanes: [Lane], earlier: Int, later: Int) {
  require 0 <= earlier < later < lanes.size
  require is_chain(lanes)
  decreases later
  claim lanes[earlier].source < lanes[later].source
  claim slope(lanes[earlier].parity) > slope(lanes[later].parity)
  claim ready_in(lanes[later], lanes[earlier]) <= lanes[later].start
  claim ready_in(lanes[earlier], lanes[later]) < lanes[earlier].start

  prove follows(lanes[later - 1], lanes[later])

  unfold shift_of(lanes[later], lanes[later - 1])
  unfold shift_of(lanes[earlier], lanes[later])
  unfold shift_of(lanes[later - 1], lanes[earlier])
  unfold shift_of(lanes[earlier], lanes[later - 1])

  if earlier < later - 1 { between(lanes, earlier, later - 1) }
}

// The first and last lanes have the packets that are furthest from any other.
proof fn ends_are_furthest(lanes: [Lane], reach: Int) {
  require is_chain(lanes)
  require every lane in lanes {
    -reach <= shift_of(lane, lanes[0]) <= reach
      and -reach <= shift_of(lane, lanes[lanes.size - 1]) <= reach
  }

  claim is_within_reach(lanes, reach)

  prove every reader in lanes {
    every i in 0..lanes.size { -reach <= shift_of(reader, lanes[i]) <= reach }
  } by {
    last = lanes.size - 1
    shift_is_between(reader, lanes[0], lanes[i], lanes[last])
  }
}

proof fn shift_is_between(reader: Lane, first: Lane, middle: Lane, last: Lane) {
  require first.source <= middle.source <= last.source
  claim shift_of(reader, first) <= shift_of(reader, middle) <= shift_of(reader, last)
    or shift_of(reader, first) >= shift_of(reader, middle) >= shift_of(reader, last)
}

proof fn a_burst_uses_last_round(lanes: [Lane]) {
  require is_chain(lanes)
  require every i in 1..lanes.size {
    lanes[i].source == lanes[i - 1].source + 1
      and slope(lanes[i].parity) == slope(lanes[i - 1].parity) - 1
  }

  claim uses_last_round(lanes)
}

pub proof fn parities_differ(schedule: Schedule) {
  spec lanes = schedule.lanes
  claim every later in 0..lanes.size {
    every earlier in 0..later { lanes[earlier].parity != lanes[later].parity }
  }
}

// The lane that starts first would need a word of the one that starts last, if that were any later.
pub proof fn starts_within_spread(schedule: Schedule, sources: Int) {
  spec lanes = schedule.lanes

  require not lanes.is_empty() and every lane in lanes { lane.source < sources }

  claim any lane in lanes { schedule.last_start <= spread(sources, lane.parity) }

  prove every reader in 0..lanes.size {
    every writer in 0..lanes.size {
      lanes[writer].start - lanes[reader].start <= spread(sources, lanes[reader].parity)
    }
  } by {
    shift_is_within_spread(lanes[reader], lanes[writer], sources)
  }
}

proof fn shift_is_within_spread(reader: Lane, writer: Lane, sources: Int) {
  require reader.source < sources and writer.source < sources
  claim spread(sources, reader.parity) >= 0
  claim -shift_of(reader, writer) <= spread(sources, reader.parity)
}
