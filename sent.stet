// One block as it was sent, and what has become of it, for claims. A claim about every such block
// covers every packet of a stream, however it was flushed. None of this is compiled.

import ./code { Code }
import ./datagram { Header }
import ./format { is_parity }

// `first` is the number of the first packet. `arrived` has the index of each of the block's shards
// that has reached the receiver, however late, where the parities' indexes follow the packets'.
pub spec data Sent { first: Int, packets: List<List<u8>>, arrived: [Int] }

pub spec fn Sent.end(self) -> Int { @first + @packets.size }

// Every sender's blocks are.
pub spec fn Sent.is_within_limits(self) -> Bool {
  @packets.size <= 255 and every packet in @packets { packet.size <= 65_507 }
}

// Whether this is an intact shard of the block, or else is any shard of a block that's clear of it.
pub spec fn Sent.allows(self, header: Header, shard: [u8]) -> Bool {
  if header.first != @first {
    header.first + (if header.count > 0 { header.count } else { header.index + 1 }) <= @first
      or header.first >= @end()
  } else if header.count > 0 {
    header.count == @packets.size and is_parity(@packets, header.index, shard)
  } else {
    header.index < @packets.size and shard == @packets[header.index]
  }
}

// The block once a datagram with this header has arrived.
pub spec fn Sent.after(self, header: Header) -> Sent {
  if header.first != @first { return self }
  index = if header.count > 0 { @packets.size + header.index } else { Int(header.index) }
  Sent { ..self, arrived: @arrived + [index] }
}

// Whether the packet with this number is one of the block's, and it has arrived, or as many
// different shards have as the block has packets.
pub spec fn Sent.is_owed(self, code: Code, number: Int) -> Bool {
  @first <= number < @end() and (@arrived.has(number - @first) or @has_enough(code))
}

pub spec fn Sent.has_enough(self, code: Code) -> Bool {
  range_list(0, @packets.size + code.parities).count(index => @arrived.has(index)) >= @packets.size
}

// Whether the bytes are right for this number, if it's one of the block's.
pub spec fn Sent.agrees(self, number: Int, bytes: [u8]) -> Bool {
  not (@first <= number < @end()) or bytes == @packets[number - @first]
}
