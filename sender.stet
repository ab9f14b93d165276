// Turns a stream's packets into datagrams.

import ./code { Code }
import ./datagram { First, Header, write }
import ./settings { InvalidSettings, Settings }

// `packets` are those of the block that's open, and `first` is the number that it begins at.
pub type Sender { settings: Settings, first: First = 0, packets: List<List<u8>> = [] }

pub data PacketTooLong { size: Size, max: Size }

pub PacketTooLong is Shown {
  fn text(self) -> Text {
    "a packet can have {@max.with_noun("byte", "bytes")}, not {@size}"
  }
}

// The receiver needs the same code, stream number and limit, which is the most bytes in a datagram.
pub fn Sender.new(code: Code, stream: u32, limit: Int) -> Sender fails InvalidSettings {
  Sender { settings: Settings.new(code, stream, limit) }
}

// The most bytes that a packet may have, so that its block's parities are within the limit too.
pub fn Sender.max_packet_size(self) -> Size { @settings.max_packet }

// Returns the packet's datagram, followed by its block's parities if it fills the block.
pub fn Sender.send(edit self, packet: [u8]) -> List<List<u8>> fails PacketTooLong {
  if packet.size > @max_packet_size() {
    fail PacketTooLong { size: packet.size, max: @max_packet_size() }
  }

  header = Header { first: @first, count: 0, index: u8(@packets.size) }
  var datagrams: List<List<u8>> = [write(@settings, header, packet)]
  @packets.push(copy packet)
  if @packets.size == @settings.code.sources { datagrams.append(@flush()) }
  datagrams
}

// Closes the block early, and returns its parities. An empty block has none.
pub fn Sender.flush(edit self) -> List<List<u8>> {
  count = @packets.size
  if count == 0 { return [] }

  // A short block has a code of its own, whose overhang is no greater.
  parities = @settings.code.shortened(count).encode(@packets) catch _ {
    panic("the code was made for these packets")
  }

  var datagrams = List<List<u8>>()
  for index, parity in parities {
    header = Header { first: @first, count: u8(count), index: u8(index) }
    datagrams.push(write(@settings, header, parity))
  }

  @first = First.of(@first + count) else numbers_ran_out()
  @packets.clear()
  datagrams
}

// This takes 2^62 packets, which is over a century of one every nanosecond.
fn numbers_ran_out() -> never { panic("the stream has run out of packet numbers") }
