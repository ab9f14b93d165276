// The two ends of a small stream, for the tests: 3 + 2, with a limit of 100 and a window of 6.

import zigzag { Code, Event, Receiver, Sender }
import ./samples { packets_of }

pub fn new_sender() -> Sender { Sender.new(Code.new(3, 2), stream: 7, limit: 100) }

pub fn new_receiver() -> Receiver {
  Receiver.new(Code.new(3, 2), stream: 7, limit: 100, window: 6)
}

// `datagrams` has each packet's own, and `parities` has those of all the blocks, in order.
pub data Sent { packets: List<List<u8>>, datagrams: List<List<u8>>, parities: List<List<u8>> }

// Sends this many packets, and flushes after those whose numbers are in `flushes`.
pub fn send(count: Size, flushes: [Int] = []) -> Sent {
  send_packets(packets_of(List.filled_by(count, number => 5 + number % 4)), flushes)
}

// Sends `ball 0` to `ball 8`, which fill three blocks.
pub fn send_balls() -> Sent {
  send_packets(List.filled_by(9, n => concat(["ball {n}"])), [])
}

fn send_packets(packets: List<List<u8>>, flushes: [Int]) -> Sent {
  var sender = new_sender(), sent = Sent { packets, datagrams: [], parities: [] }
  for number, packet in packets {
    datagrams = sender.send(packet)
    sent.datagrams.push(datagrams[0])
    sent.parities.extend(datagrams[1..])
    if flushes.has(number) { sent.parities += sender.flush() }
  }

  sent
}

// All the datagrams of a stream of full blocks, in the order that they were sent.
pub fn Sent.in_order(self) -> List<List<u8>> {
  var all = List<List<u8>>()
  for block in 0..@packets.size / 3 {
    all.extend(@datagrams[3 * block..][..3])
    all.extend(@parities[2 * block..][..2])
  }

  all
}

// Describes events as in "lost 0-1, 2, 3", and calls a packet wrong if it isn't the one sent.
pub fn Sent.describe(self, events: [Event]) -> Text {
  words = events.map(event => match event {
    :lost(run) => "lost {run.first}-{run.last}"
    :packet(packet) if @packets.get(packet.number) == some(packet.bytes) => "{packet.number}"
    :packet(packet) => "wrong {packet.number}"
  })

  words.join(", ")
}

pub fn with_last_byte_changed(datagram: [u8]) -> List<u8> {
  var changed = copy datagram
  changed[changed.size - 1] ^= 1
  changed
}

// Rewrites the number that a datagram's block begins at.
pub fn moved_to(first: Int, datagram: [u8]) -> List<u8> {
  var moved = copy datagram
  moved.store_be64(8, u64(first))
  moved
}
