// Streams that are too large for the ordinary tests.

import random
import zigzag { Code, Event, Packet, Receiver, Run, Sender }

const max_limit = 65_507
const max_window = 65_536

fn check(holds: Bool, rule: Str) {
  if not holds { panic("it isn't so that {rule}") }
}

fn packet_for(number: Int, size: Size) -> List<u8> {
  var packet = List.filled(size, u8.wrap(number))
  if size >= 8 { packet.store_le64(size - 8, u64(number)) }
  packet
}

fn is_packet(event: Event, number: Int, size: Size) -> Bool {
  event == :packet(Packet { number, bytes: packet_for(number, size) })
}

fn lost(first: Int, last: Int) -> Event { :lost(Run { first, last }) }

fn join_late() {
  code = Code.new(3, 2)
  var sender = Sender.new(code, stream: 7, limit: 100)
  var receiver = Receiver.new(code, stream: 7, limit: 100, window: 6)
  for number in 0..999_999 { _ = sender.send(packet_for(number, 9)) }

  first = receiver.receive(sender.send(packet_for(999_999, 9))[0])
  check(first == [lost(0, 999_993)], "joining late reports one run")
  [run, packet] = receiver.stop_waiting() else panic("stopping gives a run and a packet")
  check(run == lost(999_994, 999_998) and is_packet(packet, 999_999, 9), "stopping gives up")
  [next] = receiver.receive(sender.send(packet_for(1_000_000, 9))[0]) else panic("one packet")
  check(is_packet(next, 1_000_000, 9), "the stream goes on")
}

// Sends a block of the longest packets under each of the limits, and loses the first `losses`
// packets of each.
fn carry_blocks(code: Code, limits: [Int], losses: Int) {
  var sender = Sender.new(code, stream: 7, max_limit), next = 0
  var receiver = Receiver.new(code, stream: 7, max_limit, max_window)
  for block, limit in limits {
    for index in 0..code.sources {
      sender.set_limit(limit)
      size = sender.max_packet_size()
      datagrams = sender.send(packet_for(block * code.sources + index, size))
      check(datagrams.all(datagram => datagram.size <= limit), "datagrams are within the limit")
      for datagram in datagrams[if index < losses { 1 } else { 0 }..] {
        for event in receiver.receive(datagram) {
          check(is_packet(event, next, size), "packets are as sent")
          next += 1
        }
      }
    }
  }

  check(next == limits.size * code.sources, "every packet is handed over")
}

// Each block loses as many packets as it has parities.
fn largest_blocks(code: Code) { carry_blocks(code, [max_limit; 4], losses: code.parities) }

// The limit swings between its extremes.
fn widest_changes(code: Code) {
  least = 21 + code.max_overhang()
  carry_blocks(code, [max_limit, least, max_limit, least], losses: 1)
}

// The most blocks that a receiver can hold, in random order, all waiting for packet 0.
fn fullest_window() {
  code = Code.new(254, 1)
  var sender = Sender.new(code, stream: 7, limit: 100), rng = random.new(1)
  var receiver = Receiver.new(code, stream: 7, limit: 100, max_window), parities = List<List<u8>>()
  for number in 0..max_window {
    _ = sender.send(packet_for(number, 72))
    parities += sender.flush()
  }

  rng.shuffle(edit parities[1..])
  for parity in parities[1..] { check(receiver.receive(parity).is_empty(), "packets wait") }
  events = receiver.receive(parities[0])
  check(events.size == max_window, "a whole window is handed over")
  for number, event in events { check(is_packet(event, number, 72), "packets are as sent") }
}

// If a run's cost grew with its length, or with the window, this would take many minutes.
fn long_runs() {
  code = Code.new(3, 2)
  var sender = Sender.new(code, stream: 7, limit: 100)
  var receiver = Receiver.new(code, stream: 7, limit: 100, max_window)
  var datagram = copy sender.send("")[0]
  for jump in 1..=2_000_000 {
    datagram.store_be64(8, u64(jump * max_window))
    events = receiver.receive(datagram)
    check(events.size == min(jump, 2) and events[0] is :lost(_), "each jump reports one run")
  }
}

fn main() {
  start = Clock.monotonic()
  join_late()
  for (sources, parities) in [(255, 0), (200, 55), (128, 127), (1, 254)] {
    largest_blocks(Code.new(sources, parities))
  }

  for (sources, parities) in [(254, 1), (128, 127), (1, 254)] {
    widest_changes(Code.new(sources, parities))
  }

  fullest_window()
  long_runs()
  Console.print("all the streams took {Clock.monotonic() - start}")
}
