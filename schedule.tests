test "two lost packets, worked by hand" {
  // Parity 1 slides packet 3 two words past packet 1, which exposes two words of packet 1. Each of
  // those uncovers a word of packet 3 in parity 0, and that uncovers one more of packet 1.
  schedule = Schedule.new(Pattern { lost: [1, 3], parities: [0, 1] })
  expect schedule.lanes
    == [Lane { source: 1, parity: 1, start: 0 }, Lane { source: 3, parity: 0, start: 0 }]
  expect schedule.lanes[0].shift(schedule.lanes[1]) == -2
  expect schedule.lanes[1].shift(schedule.lanes[0]) == 0
}

test "the lanes take the slopes from highest to lowest" {
  schedule = Schedule.new(Pattern { lost: [0, 2, 3, 7], parities: [0, 1, 2, 3] })
  expect schedule.lanes.map(lane => lane.parity) == [3, 1, 0, 2]
  expect schedule.lanes.map(lane => lane.start) == [2, 4, 4, 0]
  expect schedule.last_start == 4 and schedule.reach == 14
}

test "a burst has no gap in its packets or in its slopes" {
  expect Schedule.new(Pattern { lost: [4, 5, 6], parities: [0, 1, 2] }).is_burst
  expect not Schedule.new(Pattern { lost: [4, 5, 7], parities: [0, 1, 2] }).is_burst
  expect not Schedule.new(Pattern { lost: [4, 5, 6], parities: [1, 2, 3] }).is_burst
}

test "no word is needed before it has been recovered" (lost_bits: u16, parity_bits: u16) {
  size = min(lost_bits.count_ones(), parity_bits.count_ones())
  pattern = Pattern { lost: set_bits(lost_bits)[..size], parities: set_bits(parity_bits)[..size] }
  schedule = Schedule.new(pattern)

  words = 20
  var recovered = List.filled(size, 0)
  for round in 0..schedule.last_start + words {
    for i, lane in schedule.lanes {
      word = round - lane.start
      if not (0 <= word < words) { continue }
      for j, other in schedule.lanes {
        needed = word + slope_of(lane.parity) * (lane.source - other.source)
        expect i == j or needed < recovered[j] or needed >= words
      }

      recovered[i] += 1
    }
  }

  expect recovered.all(count => count == words)
}

fn set_bits(bits: u16) -> List<Count> {
  List<Count>.filled_by(16, bit => bit).filter(bit => (bits >> bit) & 1 == 1)
}
