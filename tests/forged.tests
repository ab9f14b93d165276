// Gives a receiver datagrams that no honest link would.

import random
import zigzag { Event }
import ./link { moved_to, new_receiver, send }

// Random bytes would seldom get past the header, so this alters a real datagram.
fn forge(edit rng: random.Rng, real: [u8]) -> List<u8> {
  var bytes = copy real
  match rng.below(8) {
    0 => bytes = moved_to(rng.below(30), bytes)
    1 => bytes[rng.between(16, 17)] = u8(rng.below(4))
    2 => bytes[rng.between(20, bytes.size - 1)] ^= u8(rng.between(1, 255))
    3 => {
      bytes.grow_to(110, 0)
      bytes.truncate(rng.between(20, 110))
      bytes.store_be16(18, u16(bytes.size - 20))
    }
    4 if rng.below(10) == 0 => bytes[rng.below(20)] = u8(rng.below(256))
    else => {}
  }

  bytes
}

// Checks that the events carry on from packet `next`, with no gap and no repeat.
fn follow(edit next: Int, events: [Event]) {
  for event in events {
    match event {
      :packet(packet) => {
        expect packet.number == next and packet.bytes.size <= 56
        next += 1
      }
      :lost(run) => {
        expect next == run.first <= run.last
        next = run.last + 1
      }
    }
  }
}

// The twin is spared whatever the receiver refuses, and gets the rest twice.
test "forgeries can't upset the order, and refusals and repeats change nothing" (seed: Int) {
  var rng = random.new(seed), receiver = new_receiver(), twin = new_receiver(), next = 0
  stream = send(30, flushes: List.filled_by(4, _ => rng.below(30)))
  for step in 0..120 {
    if rng.below(25) == 0 {
      events = receiver.stop_waiting()
      expect twin.stop_waiting() == events
      follow(edit next, events)
    }

    from = if rng.below(2) == 0 { stream.datagrams() } else { stream.parities() }
    datagram = forge(edit rng, from[(step + rng.below(30)) * from.size / 150])
    events = receiver.receive(datagram) catch _ { continue }
    expect twin.receive(datagram) == events
    expect twin.receive(datagram).is_empty()
    follow(edit next, events)
  }
}

test "one forged number makes the receiver give up on the real stream" {
  stream = send(3)
  var receiver = new_receiver()
  expect receiver.receive(moved_to(1 << 40, stream.datagrams()[0])).size == 1
  for datagram in stream.datagrams() + stream.parities() {
    expect receiver.receive(datagram).is_empty()
  }
}
