import zigzag { Code, Decoder }
import ./samples { Length, block_of, has_packets, packets_of, shards_of, shuffled }

// Repairs a block that has three parities, and checks the packets.
fn repair(edit decoder: Decoder, lengths: [Int], arrived: [Int]) {
  code = Code.new(lengths.size, 3)
  packets = packets_of(lengths)
  var block = block_of(code, shards_of(code, packets), arrived)
  decoder.repair(edit block)
  expect has_packets(block, packets)
}

test "a recurring loss reuses its schedule, whatever the packets' lengths and number" {
  var decoder = Decoder.new()
  repair(edit decoder, [10, 20, 30], [1, 3, 4])
  repair(edit decoder, [500, 0, 3], [4, 3, 1])
  repair(edit decoder, [5, 6, 7, 8], [1, 3, 4, 5, 6])
  expect decoder.schedules_built == 1
}

// Patterns are kept in two forms, by whether their numbers are below 64.
test "a loss is the same loss in a block of any size" {
  var decoder = Decoder.new()
  for (sources, parities, lost, parity, built) in [
    (64, 64, 63, 63, 1),
    (65, 64, 63, 63, 1),
    (64, 65, 63, 63, 1),
    (65, 64, 64, 63, 2),
    (70, 70, 64, 63, 2),
    (64, 65, 63, 64, 3),
    (64, 65, 0, 0, 4),
  ] {
    code = Code.new(sources, parities)
    packets = packets_of(List.filled(sources, 5))
    arrived = List.filled_by(sources, i => if i == lost { sources + parity } else { i })
    var block = block_of(code, shards_of(code, packets), arrived)
    decoder.repair(edit block)
    expect has_packets(block, packets) and decoder.schedules_built == built
  }
}

test "other losses, or other parities, get their own schedule" {
  var decoder = Decoder.new()
  for arrived in [[1, 3, 4], [0, 3, 4], [1, 3, 5]] { repair(edit decoder, [10, 20, 30], arrived) }
  expect decoder.schedules_built == 3
}

test "a block that lost no packet needs no schedule" {
  var decoder = Decoder.new()
  repair(edit decoder, [10, 20, 30], [0, 1, 2])
  expect decoder.schedules_built == 0
}

test "a full decoder forgets the pattern that it has gone longest without" {
  var decoder = Decoder.new(max_schedules: 2)
  for (survivor, built) in [(0, 1), (1, 2), (0, 2), (2, 3), (0, 3), (1, 4)] {
    repair(edit decoder, [10, 20, 30], [survivor, 3, 4])
    expect decoder.schedules_built == built
  }
}

// With so few packets, patterns often recur, and are often forgotten in between.
type FewLengths = List<Length> where 2 <= it.size <= 3

test "what was decoded before makes no difference" (blocks: List<(FewLengths, Int)>) {
  var decoder = Decoder.new(max_schedules: 3)
  for (lengths, seed) in blocks {
    repair(edit decoder, lengths, shuffled(lengths.size + 3, seed)[..lengths.size])
  }
}
