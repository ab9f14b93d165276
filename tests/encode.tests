import zigzag { Code, WrongPacketCount }
import ./plain
import ./samples { Lengths, Parities, packets_of }

test "the format, worked by hand" {
  [flat, rising, falling] = Code.new(2, 3).encode([[0xa1, 0xa2], [0xb1]]) else panic("3 parities")
  expect flat == [2 ^ 1, 0, 0, 0, 0, 0, 0, 0, 0xa1 ^ 0xb1, 0xa2]
  expect rising == [2, 0, 0, 0, 0, 0, 0, 0, 0xa1 ^ 1, 0xa2, 0, 0, 0, 0, 0, 0, 0xb1, 0]
  expect falling == [1, 0, 0, 0, 0, 0, 0, 0, 0xb1 ^ 2, 0, 0, 0, 0, 0, 0, 0, 0xa1, 0xa2]
}

test "the parities match a plain version" (lengths: Lengths, parities: Parities, seed: Int) {
  packets = packets_of(lengths, seed)
  expect Code.new(packets.size, parities).encode(packets) == plain.encode(packets, parities)
}

// The encoder takes four packets at a time, in chunks of 64 bytes, for up to eight parities.
test "a packet may end anywhere in a chunk, and a block anywhere in a quad" {
  code = Code.new(each(3..=8), 9)
  for length in 0..=200 {
    packets = packets_of(List.filled_by(code.sources, i => max(0, length - i % 3 * 37)))
    expect code.encode(packets) == plain.encode(packets, code.parities)
  }
}

test "the longest parity meets the bound exactly" (lengths: Lengths, parities: Parities) {
  code = Code.new(lengths.size, parities + 1)
  longest_parity = code.encode(packets_of(lengths)).map(parity => parity.size).max()
  expect longest_parity == lengths.max().map(longest => longest + code.max_overhang())
}

test "a block with too few or too many packets is refused" {
  code = Code.new(2, 1)
  expect code.encode([]) fails WrongPacketCount { expected: 2, given: 0 }
  expect code.encode([[1], [2], [3]]) fails WrongPacketCount { expected: 2, given: 3 }
  expect "{WrongPacketCount { expected: 2, given: 3 }}"
    == "the code takes 2 packets at a time, not 3"
}
