// The two ends of a stream, for the tests. Unless a test says otherwise, it's 3 + 2, with stream
// number 7, a limit of 100 and a window of 6.

import zigzag { Code, Event, Receiver, Sender }
import ./samples { packets_of }

pub fn new_sender() -> Sender { Sender.new(Code.new(3, 2), stream: 7, limit: 100) }

pub fn new_receiver() -> Receiver {
  Receiver.new(Code.new(3, 2), stream: 7, limit: 100, window: 6)
}

// `own` is the number of the packet that a datagram carries, and is none for a parity.
pub data Datagram { bytes: List<u8>, block: Size, own: Int? }
pub data Span { first: Int, count: Size }

// A sender, and a record of all that it has sent. The blocks are counted here, and not read from
// the datagrams, so that the record can be used to check them.
pub data Stream {
  code: Code,
  sender: Sender,
  packets: List<List<u8>> = [],
  blocks: List<Span> = [],
  has_open_block: Bool = false,
  sent: List<Datagram> = [],
}

pub fn new_stream() -> Stream { Stream { code: Code.new(3, 2), sender: new_sender() } }

pub fn Stream.send(edit self, packets: [List<u8>]) {
  for packet in packets {
    datagrams = @sender.send(packet)
    if not @has_open_block { @blocks.push(Span { first: @packets.size, count: 0 }) }
    block = @blocks.size - 1
    @blocks[block].count += 1
    @has_open_block = @blocks[block].count < @code.sources
    @sent.push(Datagram { bytes: datagrams[0], block, own: @packets.size })
    @record_parities(datagrams[1..])
    @packets.push(packet)
  }
}

pub fn Stream.flush(edit self) {
  parities = @sender.flush()
  @record_parities(parities)
  @has_open_block = false
}

fn Stream.record_parities(edit self, parities: [List<u8>]) {
  for bytes in parities {
    @sent.push(Datagram { bytes, block: @blocks.size - 1, own: none })
  }
}

// Sends this many packets, and flushes after those whose numbers are in `flushes`.
pub fn send(count: Size, flushes: [Int] = []) -> Stream {
  send_packets(packets_of(List.filled_by(count, number => 5 + number % 4)), flushes)
}

// Sends `ball 0` to `ball 8`, which fill three blocks if there's no flush.
pub fn send_balls(flushes: [Int] = []) -> Stream {
  send_packets(List.filled_by(9, n => concat(["ball {n}"])), flushes)
}

fn send_packets(packets: [List<u8>], flushes: [Int]) -> Stream {
  var stream = new_stream()
  for number, packet in packets {
    stream.send([packet])
    if flushes.has(number) { stream.flush() }
  }

  stream
}

// All the datagrams, in the order that they were sent.
pub fn Stream.in_order(self) -> List<List<u8>> { @sent.map(datagram => datagram.bytes) }

// Each packet's own datagram.
pub fn Stream.datagrams(self) -> List<List<u8>> {
  @sent.filter(datagram => datagram.own is not none).map(datagram => datagram.bytes)
}

// The datagrams of all the blocks' parities, in order.
pub fn Stream.parities(self) -> List<List<u8>> {
  @sent.filter(datagram => datagram.own is none).map(datagram => datagram.bytes)
}

// The packet that the datagram at this position shows: its own, or for a parity its block's last.
pub fn Stream.shown_by(self, which: Int) -> Int {
  block = @blocks[@sent[which].block]
  @sent[which].own else (block.first + block.count - 1)
}

// Describes events as in "lost 0-1, 2, 3", and calls a packet wrong if it isn't the one sent.
pub fn Stream.describe(self, events: [Event]) -> Text {
  words = events.map(event => match event {
    :lost(run) => "lost {run.first}-{run.last}"
    :packet(packet) if @packets.get(packet.number) == some(packet.bytes) => "{packet.number}"
    :packet(packet) => "wrong {packet.number}"
  })

  words.join(", ")
}

// Gives a receiver each datagram in turn, and describes what each one returns.
pub fn Stream.feed(self, edit receiver: Receiver, datagrams: [List<u8>]) -> List<Text> {
  datagrams.map(datagram => @describe(receiver.receive(datagram)))
}

// Does the same with the datagrams of the packets that have these numbers.
pub fn Stream.feed_packets(self, edit receiver: Receiver, numbers: [Int]) -> List<Text> {
  datagrams = @datagrams()
  @feed(edit receiver, numbers.map(number => datagrams[number]))
}

pub fn with_byte(datagram: [u8], at: Int, byte: u8) -> List<u8> {
  var changed = copy datagram
  changed[at] = byte
  changed
}

pub fn with_last_byte_changed(datagram: [u8]) -> List<u8> {
  last = datagram.size - 1
  with_byte(datagram, at: last, datagram[last] ^ 1)
}

// Rewrites the number that a datagram's block begins at.
pub fn moved_to(first: Int, datagram: [u8]) -> List<u8> {
  var moved = copy datagram
  moved.store_be64(8, u64(first))
  moved
}
