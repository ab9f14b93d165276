import zigzag { Code, Decoder, Shard }
import ./plain
import ./samples { packets_of, shards_of, shuffled }

test "the packets come back in order, at their own lengths" {
  code = Code.new(3, 2)
  packets: List<List<u8>> = ["four", "", "and that's out!"].map(text => copy text.bytes)
  parities = code.encode(packets)
  var decoder = Decoder.new()
  arrived: List<Shard> = [
    Shard { index: 4, bytes: parities[1] },
    Shard { index: 1, bytes: packets[1] },
    Shard { index: 3, bytes: parities[0] },
  ]

  expect decoder.decode(code, arrived) == packets
}

test "repeats don't count, and shards that can't be right are refused" {
  code = Code.new(3, 2)
  shard = Shard { index: 0, bytes: [1] }
  var decoder = Decoder.new()
  expect decoder.decode(code, []) fails :too_few(3)
  expect decoder.decode(code, [shard, shard, shard]) fails :too_few(2)
  expect decoder.decode(code, [shard, Shard { ..shard, bytes: [2] }]) fails :conflicting(0)
  expect decoder.decode(code, [Shard { ..shard, index: 5 }]) fails :no_such_shard(5)
}

type ShortLength = Int where 0 <= it <= 40
type ShortLengths = List<ShortLength> where 1 <= it.size <= 6

test "given enough shards, it agrees with a plain decoder" (lengths: ShortLengths, seed: Int) {
  code = Code.new(lengths.size, 6)
  packets = packets_of(lengths, seed)
  shards = shards_of(code, packets)
  var decoder = Decoder.new()
  for count in packets.size - 1..=packets.size + 1 {
    arrived = shuffled(shards.size, seed)[..count].map(index => (index, shards[index]))
    given = arrived.map(((index, bytes)) => Shard { index, bytes })
    if count >= packets.size {
      expect decoder.decode(code, given) == packets
      expect plain.decode(packets.size, arrived) == some(packets)
    } else {
      expect decoder.decode(code, given) fails :too_few(1)
    }
  }
}

// Tiny packets hardly overlap in a parity, so a search can be lucky. The decoder's count doesn't
// depend on luck, or it couldn't say how many more shards it needs.
test "fewer shards than packets are too few, even where a search could manage" {
  code = Code.new(6, 6)
  packets = packets_of([0, 0, 0, 0, 0, 0])
  shards = shards_of(code, packets)
  arrived = [1, 2, 3, 7, 8].map(index => (index, shards[index]))
  var decoder = Decoder.new()
  expect plain.decode(6, arrived) == some(packets)
  expect decoder.decode(code, arrived.map(((index, bytes)) => Shard {
    index,
    bytes,
  })) fails :too_few(1)
}
