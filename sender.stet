// Turns a stream's packets into datagrams.

import ./code { Code, overhang_is_bounded }
import ./datagram { First, Header, is_datagram, write }
import ./format { is_parity, longest_of }
import ./settings { InvalidSettings, Settings, are_allowed }

pub type Sender {
  settings: Settings,
  // The most bytes in a datagram now.
  pub readonly limit: Size,
  // The number that the open block begins at, and its packets.
  first: First = 0,
  packets: List<List<u8>> = [],
}
  claim 20 + @settings.code.max_overhang() < @limit <= @settings.starting_limit
  claim @packets.size < @settings.code.sources
  claim every packet in @packets { packet.size <= @settings.max_packet() }
  claim @settings.code.parities == 0 or leave_room(@packets, @settings.code, @limit)
  claim every method { @settings == old @settings }
  claim every method { @starting_limit() == (old self).starting_limit() }
  claim every method except [set_limit] { @limit == old @limit }

pub data PacketTooLong { size: Size, max: Size }

pub PacketTooLong is Shown {
  fn text(self) -> Text {
    "a packet can have {@max.with_noun("byte", "bytes")}, not {@size}"
  }
}

// Why a change of limit is refused. Each case has the bound that the limit would have broken.
pub type LimitRefused = too_low(Int) | above_start(Int) | open_block_needs(Int)

pub LimitRefused is Shown {
  fn text(self) -> Text {
    match self {
      :too_low(least) => "a limit under {least} bytes leaves this code no room for a packet"
      :above_start(most) => "the limit can't go above the {most} bytes that it started at"
      :open_block_needs(least) => "the open block needs a limit of {least} bytes until it's flushed"
    }
  }
}

// The receiver needs the same code, stream number and limit, which is the most bytes in a datagram.
// Pick a fresh stream number each time, or a receiver may mix this sender's shards with the last
// one's, and rebuild a packet that neither sent.
pub fn Sender.new(code: Code, stream: u32, limit: Int) -> Sender fails InvalidSettings {
  claim never panics
  claim succeeds == are_allowed(code, limit)
  claim if succeeds {
    result.settings == Settings.new(code, stream, limit)
      and result.limit == limit
      and result.starting_limit() == limit
      and result.first == 0
      and result.packets.is_empty()
  }

  Sender { settings: Settings.new(code, stream, limit), limit }
}

// The limit that it was made with, and can go back up to. Give this one to a viewer who joins.
pub fn Sender.starting_limit(self) -> Size {
  claim @limit <= result

  @settings.starting_limit
}

// Changes the limit at once, to any up to the starting one, which the receiver keeps. If it's
// refused because of the open block, flush and try again. A refusal changes nothing.
pub fn Sender.set_limit(edit self, limit: Int) fails LimitRefused {
  claim never panics
  claim terminates
  claim succeeds
    == (are_allowed(@settings.code, limit)
      and limit <= @settings.starting_limit
      and (@settings.code.parities == 0 or leave_room(@packets, @settings.code, limit)))
  claim if fails { identical(self, old self) }
  claim if succeeds {
    @limit == limit and @first == old @first and @packets == old @packets
  }

  if limit > @settings.starting_limit { fail :above_start(@settings.starting_limit) }
  if limit <= @settings.overhead { fail :too_low(@settings.overhead + 1) }

  // The open block's parities are still to be sent, and their size follows its longest packet. The
  // block may yet fill, so they need room for the whole overhang.
  if @settings.code.parities > 0 and @packets.max_by(packet => packet.size) is some(longest) {
    needed = @settings.overhead + longest.size
    if limit < needed { fail :open_block_needs(needed) }
  }

  @limit = limit
}

// The most bytes that a packet may have, so that its block's parities are within the limit too.
pub fn Sender.max_packet_size(self) -> Size {
  claim result == @limit - 20 - @settings.code.max_overhang()

  @limit - @settings.overhead
}

// Returns the packet's datagram, followed by its block's parities if it fills the block.
pub fn Sender.send(edit self, packet: [u8]) -> List<List<u8>> fails PacketTooLong {
  claim never panics except [numbers_ran_out]
  claim before numbers_ran_out() { old @first > (1 << 62) - 255 }
  claim terminates
  claim fails == (packet.size > @max_packet_size())
  claim if fails { identical(self, old self) }
  claim if succeeds {
    every datagram in result { datagram.size <= @limit }
  }

  spec block = old @packets + [packet]
  claim if succeeds {
    not result.is_empty()
      and is_packet_datagram(result[0], @settings, old @first, block.size - 1, packet)
      and if block.size < @settings.code.sources {
        result.size == 1 and @first == old @first and @packets == block
      } else {
        are_parities(result[1..], @settings, old @first, block)
          and @first == old @first + block.size
          and @packets.is_empty()
      }
  }

  if packet.size > @max_packet_size() {
    fail PacketTooLong { size: packet.size, max: @max_packet_size() }
  }

  header = Header { first: @first, count: 0, index: u8(@packets.size) }
  var datagrams: List<List<u8>> = [write(@settings, header, packet)]
  @packets.push(copy packet)
  if @packets.size == @settings.code.sources {
    datagrams.append(close(@settings, edit @first, edit @packets))
  }

  datagrams
}

// Closes the block early, and returns its parities. An empty block has none.
pub fn Sender.flush(edit self) -> List<List<u8>> {
  claim never panics except [numbers_ran_out]
  claim before numbers_ran_out() { old @first > (1 << 62) - 255 }
  claim terminates
  claim every datagram in result { datagram.size <= @limit }
  claim @first == old @first + old @packets.size and @packets.is_empty()
  claim if old @packets.is_empty() {
    result.is_empty()
  } else {
    are_parities(result, @settings, old @first, old @packets)
  }

  if @packets.is_empty() { [] } else { close(@settings, edit @first, edit @packets) }
}

// Returns the datagrams of a block's parities, and begins the next block.
fn close(settings: Settings, edit first: First, edit packets: List<List<u8>>) -> List<List<u8>> {
  require 1 <= packets.size <= settings.code.sources
  proved require every packet in packets { packet.size <= settings.max_packet() }
  claim never panics except [numbers_ran_out]
  claim before numbers_ran_out() { old first > (1 << 62) - 255 }
  claim are_parities(result, settings, old first, old packets)
  claim every datagram in result {
    datagram.size <= 20 + longest_of(old packets) + settings.code.max_overhang()
  }

  claim first == old first + old packets.size and packets.is_empty()

  // A short block has a code of its own, whose overhang is no greater.
  count = packets.size
  parities = settings.code.shortened(count).encode(packets) catch _ {
    panic("the code was made for these packets")
  }

  var datagrams = List<List<u8>>()
  for index, parity in parities {
    invariant datagrams.size == index

    // This is why a parity is within the limit.
    proof overhang_is_bounded(settings.code, count, index)

    header = Header { first, count: u8(count), index: u8(index) }
    datagrams.push(write(settings, header, parity))
  }

  first = First.of(first + count) else numbers_ran_out()
  packets.clear()
  datagrams
}

// This takes 2^62 packets, which is over a century of one every nanosecond.
fn numbers_ran_out() -> never { panic("the stream has run out of packet numbers") }

// The claims are written in terms of these definitions.

// Whether a full block's parities would be within the limit, as far as these packets decide it.
pub spec fn leave_room(packets: [[u8]], code: Code, limit: Int) -> Bool {
  every packet in packets { 20 + packet.size + code.max_overhang() <= limit }
}

// Whether the bytes are the datagram of the packet at this index in the block that begins at
// `first`.
pub spec fn is_packet_datagram(
  bytes: [u8],
  settings: Settings,
  first: First,
  index: Int,
  packet: [u8],
) -> Bool {
  0 <= index < settings.code.sources
    and is_datagram(bytes, settings, Header { first, count: 0, index: u8(index) })
    and bytes[20..] == packet
}

// Whether the bytes are the datagram of this parity of a block.
pub spec fn is_parity_datagram(
  bytes: [u8],
  settings: Settings,
  first: First,
  packets: [[u8]],
  index: Int,
) -> Bool {
  1 <= packets.size <= settings.code.sources
    and 0 <= index < settings.code.parities
    and is_datagram(bytes, settings, Header { first, count: u8(packets.size), index: u8(index) })
    and is_parity(packets, index, bytes[20..])
}

// Whether these are the datagrams of all of a block's parities, in order.
pub spec fn are_parities(
  datagrams: [[u8]],
  settings: Settings,
  first: First,
  packets: [[u8]],
) -> Bool {
  datagrams.size == settings.code.parities and every index, bytes in datagrams {
    is_parity_datagram(bytes, settings, first, packets, index)
  }
}
