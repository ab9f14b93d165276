import zigzag { Code, Packet, Receiver, Run, Sender }
import ./link {
  Stream, moved_to, new_receiver, send, send_balls, with_byte, with_last_byte_changed,
}

test "a window is from one block to 65,536 packets" {
  code = Code.new(3, 2)
  expect Receiver.new(code, stream: 7, limit: 100, window: each(3, 65_536)) succeeds
  expect Receiver.new(code, stream: 7, limit: 100, window: 2) fails :bad_window(2)
  expect Receiver.new(code, stream: 7, limit: 100, window: 65_537) fails :bad_window(65_537)
  expect Receiver.new(code, stream: 7, limit: 44, window: 6) fails :limit_too_low(44)
}

test "settings with several faults get one reason" {
  expect Receiver.new(
    Code.new(200, 56),
    stream: 7,
    limit: 70_000,
    window: 0,
  ) fails :too_many_shards(256)

  code = Code.new(3, 2)
  expect Receiver.new(code, stream: 7, limit: 70_000, window: 0) fails :limit_too_high(70_000)
  expect Receiver.new(code, stream: 7, limit: 44, window: 0) fails :limit_too_low(44)
  expect Receiver.new(code, stream: 7, limit: 45, window: 0) fails :bad_window(0)
}

test "a datagram with two faults gets one reason" {
  p0 = send_balls().datagrams()[0]
  expect p0.size == 26

  var receiver = new_receiver()
  foreign = with_byte(p0, at: 7, 8)
  expect receiver.receive(foreign + List.filled(101 - 26, u8(0))) fails :over_limit
  expect receiver.receive(foreign[..19]) fails :cut
  expect receiver.receive(with_byte(foreign, at: 1, 2)) fails :bad_header
  expect receiver.receive(foreign[..25]) fails :other_stream(8)
  expect receiver.receive(with_byte(foreign, at: 2, 4)) fails :other_stream(8)
  expect receiver.receive(with_byte(p0, at: 2, 4) + [0]) fails :other_code
}

test "a packet is handed over once all the earlier ones have been" {
  stream = send(5)
  var receiver = new_receiver()
  heard = stream.feed_packets(edit receiver, [1, 0, 0, 4, 3, 4, 2, 1])
  expect heard == ["", "0, 1", "", "", "", "", "2, 3, 4", ""]
}

test "a packet a window ahead gives up on the missing ones, in their places" {
  stream = send(13)
  var receiver = new_receiver()
  heard = stream.feed_packets(edit receiver, [2, 5, 6, 12, 7])
  expect heard == ["", "", "lost 0-0", "lost 1-1, 2, lost 3-4, 5, 6", "7"]
  expect stream.describe(receiver.stop_waiting()) == "lost 8-11, 12"
}

test "a parity shows its block's last packet" {
  stream = send(8, flushes: [7])
  var receiver = new_receiver()
  expect stream.feed(edit receiver, [stream.parities()[4]]) == ["lost 0-1"]
  expect stream.describe(receiver.stop_waiting()) == "lost 2-7"
}

test "stopping waiting gives up on what has been shown, and the stream goes on" {
  stream = send(4)
  var receiver = new_receiver()
  expect receiver.stop_waiting().is_empty()
  expect receiver.receive(stream.parities()[0]).is_empty()
  expect stream.describe(receiver.stop_waiting()) == "lost 0-2"
  expect receiver.stop_waiting().is_empty()
  expect stream.feed_packets(edit receiver, [0, 1, 3]) == ["", "", "3"]
}

// test/stream.stet does this with a sender that really has sent a million packets.
test "a viewer who joins late hears of one run of losses" {
  stream = send(2)
  first = each(999_999, 1 << 62)
  var receiver = new_receiver()
  expect receiver.receive(moved_to(first, stream.datagrams()[0]))
    == [:lost(Run { first: 0, last: first - 6 })]
  expect receiver.stop_waiting() == [
    :lost(Run { first: first - 5, last: first - 1 }),
    :packet(Packet { number: first, bytes: stream.packets[0] }),
  ]

  expect receiver.receive(moved_to(first, stream.datagrams()[1]))
    == [:packet(Packet { number: first + 1, bytes: stream.packets[1] })]
}

test "a viewer who joins in mid-stream hears no packet for a whole window" {
  code = Code.new(8, 4)
  var stream = Stream { code, sender: Sender.new(code, stream: 7, limit: 1472) }
  var receiver = Receiver.new(code, stream: 7, limit: 1472, window: 256)
  stream.send(List.filled_by(1256, n => concat(["ball {n}"])))

  // Packet 1,000 begins a block, so 125 blocks of twelve datagrams have gone before it.
  joined = stream.sent[125 * 12..]
  expect stream.feed(edit receiver, joined.map(datagram => datagram.bytes))
    == joined.map(datagram => match datagram.own {
      none => ""
      some(1000) => "lost 0-744"
      some(1255) => "lost 999-999, " + List.filled_by(256, i => "{1000 + i}").join(", ")
      some(number) => "lost {number - 256}-{number - 256}"
    })
}

test "a packet with other bytes is refused while the first is held" {
  stream = send(3)
  var receiver = new_receiver()
  for n in [0, 2] {
    _ = receiver.receive(stream.datagrams()[n])
    expect receiver.receive(with_last_byte_changed(stream.datagrams()[n])) fails :conflicting
  }

  expect stream.feed_packets(edit receiver, [1]) == ["1, 2"]
  expect receiver.receive(with_last_byte_changed(stream.datagrams()[2])).is_empty()
}

test "datagrams that disagree about a block's ends are refused, whichever comes second" {
  whole = send(6)
  short = send(6, flushes: [1])
  (one, other) = each(
    // One ends the first block at two packets, and the other doesn't.
    (short.parities()[0], whole.parities()[1]),
    (short.parities()[0], whole.datagrams()[2]),
    // One begins a block at packet 2, and the other has that packet in the first block.
    (short.datagrams()[2], whole.datagrams()[2]),
    (short.datagrams()[4], whole.parities()[0]),
    // One has packet 3 in a block that begins at 2, and the other begins a block there.
    (short.datagrams()[3], whole.datagrams()[5]),
  )

  var receiver = new_receiver(), reversed = new_receiver()
  expect receiver.receive(one).is_empty() and reversed.receive(other).is_empty()
  expect receiver.receive(other) fails :conflicting
  expect reversed.receive(one) fails :conflicting
}
