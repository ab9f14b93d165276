// Changes a running sender's limit.

import random
import zigzag { Code, Event, LimitRefused, Packet, PacketTooLong, Receiver, Sender }
import ./link { new_receiver, new_sender, new_stream }
import ./samples { packets_of, sizes }

fn send_all(edit sender: Sender, packets: [List<u8>]) -> List<List<u8>> {
  packets.flat_map(packet => sender.send(packet))
}

test "the limit goes down and up again, and the longest packet follows it" {
  var sender = Sender.new(Code.new(8, 4), stream: 7, limit: 1472)
  expect sender.limit == 1472
  sender.set_limit(1232)
  expect sender.limit == 1232 and sender.max_packet_size() == 1092
  sender.set_limit(1472)
  expect sender.limit == 1472 and sender.max_packet_size() == 1332
}

test "a viewer who is given the starting limit while it's lowered misses nothing when it rises" {
  code = Code.new(10, 4)
  var sender = Sender.new(code, stream: 7, limit: 1472)
  sender.set_limit(1232)
  expect sender.limit == 1232 and sender.starting_limit() == 1472

  var receiver = Receiver.new(code, stream: 7, sender.starting_limit(), window: 256)
  sender.set_limit(1472)
  packets = packets_of(List.filled(100, 1300))
  datagrams = send_all(edit sender, packets)
  expect datagrams.size == 140
  expect datagrams.flat_map(datagram => receiver.receive(datagram))
    == List.filled_by(100, number => Event.packet(Packet { number, bytes: packets[number] }))
}

test "a limit above the starting one, or with no room for a packet, is refused" {
  var sender = new_sender()
  for limit in [101, Int.max_value()] {
    expect sender.set_limit(limit) fails :above_start(100)
    expect sender.limit == 100 and sender.max_packet_size() == 56
  }

  for limit in [44, 0, -1, Int.min_value()] {
    expect sender.set_limit(limit) fails :too_low(45)
    expect sender.limit == 100 and sender.max_packet_size() == 56
  }

  for (limit, longest) in [(45, 1), (100, 56), (100, 56)] {
    sender.set_limit(limit)
    expect sender.limit == limit and sender.max_packet_size() == longest
  }
}

test "a lower limit holds at once, and its blocks are repaired" {
  var stream = new_stream(), receiver = new_receiver()
  stream.sender.set_limit(80)
  expect stream.sender.send(List.filled(37, 1)) fails PacketTooLong { size: 37, max: 36 }

  stream.send(packets_of([36, 36, 36]))
  expect sizes(stream.in_order()) == [56, 56, 56, 64, 80]
  expect stream.feed(edit receiver, stream.in_order()[2..]) == ["", "", "0, 1, 2"]
}

test "datagrams from before a change may arrive after those that follow it" {
  packets = packets_of([56, 56, 56, 16, 16, 16])
  var stream = new_stream(), receiver = new_receiver()
  stream.send(packets[..3])
  stream.sender.set_limit(60)
  stream.send(packets[3..])
  datagrams = stream.in_order()
  expect sizes(datagrams) == [76, 76, 76, 84, 100, 36, 36, 36, 44, 60]

  // Packets 0 and 4 are lost.
  expect stream.feed(edit receiver, [9, 8, 7, 5, 4, 3, 2, 1].map(i => datagrams[i]))
    == ["", "", "", "", "", "", "0, 1, 2, 3, 4, 5", ""]
}

test "a change in mid-block doesn't show in the datagrams" {
  packets = packets_of([10, 20, 5])
  var sender = new_sender(), steady = new_sender(), datagrams = sender.send(packets[0])
  sender.set_limit(80)
  datagrams += send_all(edit sender, packets[1..])
  expect sizes(datagrams) == [30, 40, 25, 48, 64]
  expect datagrams == send_all(edit steady, packets)
}

test "a block can take longer packets as soon as the limit rises" {
  packets = packets_of([16, 56])
  var stream = new_stream(), receiver = new_receiver()
  stream.sender.set_limit(60)
  stream.send(packets[..1])
  stream.sender.set_limit(100)
  stream.send(packets[1..])
  stream.flush()
  expect sizes(stream.in_order()) == [36, 76, 84, 92]
  expect stream.feed(edit receiver, stream.parities()) == ["", "0, 1"]
}

test "a limit that the open block's parities could break is refused until it's flushed" {
  packets = packets_of(each([36, 5], [5, 36], [36, 36]))
  var sender = new_sender(), steady = new_sender()
  expect send_all(edit sender, packets) == send_all(edit steady, packets)
  expect sender.set_limit(79) fails :open_block_needs(80)
  expect sender.set_limit(45) fails :open_block_needs(80)
  expect sender.set_limit(44) fails :too_low(45)
  expect sender.limit == 100 and sender.max_packet_size() == 56

  expect sender.flush() == steady.flush()
  sender.set_limit(45)
  expect sender.send("a") == steady.send("a")
}

test "the limit can fall to exactly what the open block needs" {
  var sender = new_sender()
  _ = sender.send(List.filled(36, 1))
  sender.set_limit(80)
  expect sizes(send_all(edit sender, packets_of([0, 0]))) == [20, 20, 64, 80]
}

test "an open block doesn't hold the limit up if the code has no parities" {
  var sender = Sender.new(Code.new(3, 0), stream: 7, limit: 100)
  _ = sender.send(List.filled(72, 1))
  sender.set_limit(29)
  expect sizes(sender.send("a")) == [21]
  expect sizes(if each(true, false) { sender.send("b")[1..] } else { sender.flush() }).is_empty()
}

test "a block of one packet is never open, so the limit can go straight down" {
  var sender = Sender.new(Code.new(1, 2), stream: 7, limit: 100)
  expect sizes(sender.send(List.filled(72, 1))) == [92, 100, 100]
  sender.set_limit(29)
  expect sender.max_packet_size() == 1 and sender.starting_limit() == 100
}

test "the largest overhang leaves the limit little room to fall" {
  var sender = Sender.new(Code.new(128, 127), stream: 7, limit: 65_507)
  sender.set_limit(64_037)
  expect sender.max_packet_size() == 1
  expect sender.set_limit(64_036) fails :too_low(64_037)
}

test "a refused change says what's wrong" {
  reasons: List<LimitRefused> = [:too_low(45), :above_start(100), :open_block_needs(80)]
  expect reasons.map(reason => "{reason}") == [
    "a limit under 45 bytes leaves this code no room for a packet",
    "the limit can't go above the 100 bytes that it started at",
    "the open block needs a limit of 80 bytes until it's flushed",
  ]
}

// Fills a copy of the open block with empty packets, and measures its parities.
fn longest_parity_to_come(sender: Sender, held: Size, code: Code) -> Int {
  if held == 0 { return 0 }
  var trial = copy sender
  for _ in held + 1..code.sources { _ = trial.send("") }
  sizes(trial.send("")[1..]).max() else 0
}

// The steady sender's limit never changes, and it's spared the packets that the other refuses.
test "changes only decide which packets are taken, and aren't refused without need" (seed: Int) {
  var rng = random.new(seed)
  code = Code.new(rng.between(1, 6), rng.between(0, 5))
  overhead = 20 + code.max_overhang()
  start = overhead + rng.between(1, 12)
  var sender = Sender.new(code, stream: 7, start), steady = Sender.new(code, stream: 7, start)
  var limit = start, held = 0
  for _ in 0..100 {
    var datagrams = List<List<u8>>()
    match rng.below(10) {
      0 => {
        datagrams = sender.flush()
        expect datagrams == steady.flush()
        held = 0
      }
      1..=4 => {
        wanted = rng.between(overhead - 1, start + 1)
        needed = longest_parity_to_come(steady, held, code)
        if wanted > start {
          expect sender.set_limit(wanted) fails :above_start(most) and most == start
        } else if wanted <= overhead {
          expect sender.set_limit(wanted) fails :too_low(least) and least == overhead + 1
        } else if wanted < needed {
          expect sender.set_limit(wanted) fails :open_block_needs(least) and least == needed
        } else {
          sender.set_limit(wanted)
          limit = wanted
        }
      }
      else => {
        packet = rng.bytes(rng.between(0, limit - overhead + 1))
        if packet.size > limit - overhead {
          expect sender.send(packet) fails PacketTooLong { .. }
        } else {
          datagrams = sender.send(packet)
          expect datagrams == steady.send(packet)
          held = (held + 1) % code.sources
        }
      }
    }

    expect sender.limit == limit and sender.max_packet_size() == limit - overhead
    expect sender.starting_limit() == start
    expect datagrams.all(datagram => datagram.size <= limit)
  }
}
