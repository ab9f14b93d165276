// A datagram is a header and then one shard. README.md gives the header's layout.

import ./format { spread }
import ./settings { Settings, header_size, max_shards }

// "Z", and then the layout's version.
const magic: u16 = 0x5A01

// No block begins later, which keeps sums of packets' numbers within an Int.
pub const max_first = 1 << 62

// No packet's number is this high, since a block has at most `max_shards` packets.
pub const max_end = max_first + max_shards

pub type First = Int where 0 <= it <= max_first

// The part of a header that says which shard follows it.
pub data Header {
  // The number of the block's first packet.
  first: First,
  // How many packets a parity's block has. A packet is sent before that's known, so it says 0.
  count: u8,
  // The shard's position among its block's packets, or among its parities.
  index: u8,
}

// Why a datagram is refused. `conflicting` means that it contradicts one that the receiver holds.
pub type Refused =
  | over_limit
  | cut
  | padded
  | other_stream(u32)
  | other_code
  | bad_header
  | conflicting

pub Refused is Shown {
  fn text(self) -> Text {
    match self {
      :over_limit => "the datagram is over the limit"
      :cut => "the datagram has been cut short"
      :padded => "the datagram is longer than its header says"
      :other_stream(stream) => "the datagram is from stream {stream}"
      :other_code => "the datagram is from a sender with another code"
      :bad_header => "no sender would write the datagram's header"
      :conflicting => "the datagram contradicts one that's already here"
    }
  }
}

pub fn Header.is_parity(self) -> Bool { @count > 0 }

// How many packets the datagram shows its block to have.
pub fn Header.extent(self) -> Size {
  if @is_parity() { Int(@count) } else { Int(@index) + 1 }
}

// One more than the number of the last packet that the datagram shows to have been sent.
pub fn Header.end(self) -> Int { @first + @extent() }

pub fn write(settings: Settings, header: Header, shard: [u8]) -> List<u8> {
  require shard.size <= settings.starting_limit - header_size
  claim result.size == 20 + shard.size and has_header(result, settings, header)
  claim result[20..] == shard

  var bytes = List<u8>()
  bytes.reserve_exact(header_size + shard.size)
  bytes.put_be16(magic)
  bytes.push(u8(settings.code.sources))
  bytes.push(u8(settings.code.parities))
  bytes.put_be32(settings.stream)
  bytes.put_be64(u64(header.first))
  bytes.push(header.count)
  bytes.push(header.index)
  bytes.put_be16(u16(shard.size))
  bytes.extend(shard)
  bytes
}

// Returns the header of a datagram that a sender with these settings could have written.
pub fn read_header(settings: Settings, bytes: [u8]) -> Header fails Refused {
  claim never panics
  claim if succeeds { is_datagram(bytes, settings, result) }
  claim every header: Header {
    if is_datagram(bytes, settings, header) { succeeds and result == header }
  }

  if bytes.size > settings.starting_limit { fail :over_limit }
  if bytes.size < header_size { fail :cut }
  if bytes.load_be16(0) != magic { fail :bad_header }
  if bytes.load_be32(4) != settings.stream { fail :other_stream(bytes.load_be32(4)) }
  if bytes[2] != settings.code.sources or bytes[3] != settings.code.parities { fail :other_code }

  size = Int(bytes.load_be16(18))
  if bytes.size < header_size + size { fail :cut }
  if bytes.size > header_size + size { fail :padded }

  first = First.of(bytes.load_be64(8)) else fail :bad_header
  header = Header { first, count: bytes[16], index: bytes[17] }
  if not header.is_possible(settings, size) { fail :bad_header }
  header
}

// Whether a sender could put this header on a shard of this size.
fn Header.is_possible(self, settings: Settings, size: Size) -> Bool {
  claim result == @fits(settings, size)

  code = settings.code
  if not @is_parity() {
    return @index < code.sources and size <= settings.max_packet()
  }

  @count <= code.sources
    and @index < code.parities
    and 0 <= size - code.shortened(@count).overhang(@index) <= settings.max_packet()
}

// The claims are written in terms of these definitions.

// Whether a sender with these settings could have written the bytes, with this header.
pub spec fn is_datagram(bytes: [u8], settings: Settings, header: Header) -> Bool {
  bytes.size <= settings.starting_limit
    and has_header(bytes, settings, header)
    and header.fits(settings, bytes.size - 20)
}

// The layout in README.md.
pub spec fn has_header(bytes: [u8], settings: Settings, header: Header) -> Bool {
  bytes.size >= 20
    and bytes.load_be16(0) == 0x5A01
    and bytes[2] == settings.code.sources
    and bytes[3] == settings.code.parities
    and bytes.load_be32(4) == settings.stream
    and bytes.load_be64(8) == header.first
    and bytes[16] == header.count
    and bytes[17] == header.index
    and bytes.load_be16(18) == bytes.size - 20
}

// Whether the code has such a shard, and packets that are allowed could give it this size.
pub spec fn Header.fits(self, settings: Settings, size: Int) -> Bool {
  if @count == 0 {
    return @index < settings.code.sources and size <= settings.max_packet()
  }

  @count <= settings.code.sources
    and @index < settings.code.parities
    and 0 <= size - 8 - 8 * spread(@count, @index) <= settings.max_packet()
}
