// A datagram is a header and then one shard. README.md gives the header's layout.

import ./settings { Settings, header_size }

// "Z", and then the layout's version.
const magic: u16 = 0x5A01

// No block begins later, which keeps sums of packets' numbers within an Int.
pub const max_first = 1 << 62

pub type First = Int where 0 <= it <= max_first

// The part of a header that says which shard follows it.
pub data Header {
  // The number of the block's first packet.
  first: First,
  // How many packets a parity's block has. A packet is sent before that's known, so it says 0.
  count: u8,
  // The shard's position among its block's packets, or among its parities.
  index: u8,
}

pub fn write(settings: Settings, header: Header, shard: [u8]) -> List<u8> {
  require shard.size <= settings.limit - header_size

  var bytes = List<u8>()
  bytes.reserve_exact(header_size + shard.size)
  bytes.put_be16(magic)
  bytes.push(u8(settings.code.sources))
  bytes.push(u8(settings.code.parities))
  bytes.put_be32(settings.stream)
  bytes.put_be64(u64(header.first))
  bytes.push(header.count)
  bytes.push(header.index)
  bytes.put_be16(u16(shard.size))
  bytes.extend(shard)
  bytes
}
