import zigzag { Code, Packet, Receiver, Sender }
import ./link {
  Stream, new_receiver, new_sender, new_stream, send, send_balls, with_last_byte_changed,
}
import ./samples { packets_of }

test "packets come back at their own lengths, even an empty one" {
  var stream = new_stream(), receiver = new_receiver()
  stream.send(packets_of([5, 0, 56]))
  expect stream.feed(edit receiver, stream.in_order()[2..]) == ["", "", "0, 1, 2"]
}

test "a repair counts packets that were handed over, and later shards are ignored" {
  stream = send(3)
  [p0, p1, p2] = stream.datagrams() else panic("three were sent")
  [a, b] = stream.parities() else panic("one block was sent")
  var receiver = new_receiver()
  expect stream.feed(edit receiver, [p0, p2, b, p1, a, p2]) == ["0", "", "1, 2", "", "", ""]
}

test "a flushed block is repaired from as many shards as it has packets" {
  stream = send(3, flushes: [1])
  [a, b] = stream.parities() else panic("one block was closed")
  var receiver = new_receiver()
  expect stream.feed(edit receiver, [stream.datagrams()[2], b, a]) == ["", "", "0, 1, 2"]
  expect receiver.stop_waiting().is_empty()
}

test "a packet that was reported lost isn't handed over when it's rebuilt" {
  stream = send(9)
  var receiver = new_receiver()
  arrivals = [1, 3, 4, 5, 6].map(n => stream.datagrams()[n]) + stream.parities()[..2]
  expect stream.feed(edit receiver, arrivals)
    == ["", "", "", "", "lost 0-0, 1", "", "2, 3, 4, 5, 6"]
}

test "packets that were reported lost still help to repair the rest of their block" {
  stream = send(9)
  var receiver = new_receiver()
  arrivals = [7, 0, 1].map(n => stream.datagrams()[n]) + [stream.parities()[1]]
  expect stream.feed(edit receiver, arrivals) == ["lost 0-1", "", "", "2"]
}

test "a block can still be repaired after the receiver has stopped waiting for part of it" {
  stream = send_balls()
  var receiver = new_receiver()
  expect stream.feed_packets(edit receiver, [1]) == [""]
  expect stream.describe(receiver.stop_waiting()) == "lost 0-0, 1"
  expect stream.feed(edit receiver, stream.parities()[..2]) == ["", "2"]
  expect stream.feed_packets(edit receiver, [2]) == [""]
}

test "refused datagrams leave no trace in a repair" {
  stream = send(3)
  [p0, _, p2] = stream.datagrams() else panic("three were sent")
  var other_stream = Sender.new(Code.new(3, 2), stream: 8, limit: 100)
  var other_code = Sender.new(Code.new(4, 2), stream: 7, limit: 100)
  var receiver = new_receiver()
  expect receiver.receive([]) fails :cut
  expect receiver.receive(p0[..p0.size - 1]) fails :cut
  expect receiver.receive(p0 + [0]) fails :padded
  expect receiver.receive(other_stream.send(stream.packets[0])[0]) fails :other_stream(8)
  expect receiver.receive(other_code.send(stream.packets[0])[0]) fails :other_code
  expect receiver.receive(p2).is_empty()
  expect receiver.receive(with_last_byte_changed(p2)) fails :conflicting
  expect stream.feed(edit receiver, [p0, stream.parities()[0]]) == ["0", "1, 2"]
}

test "a parity counts once, and is refused if it comes again with other bytes" {
  stream = send(3)
  [a, b] = stream.parities() else panic("one block was sent")
  var receiver = new_receiver()
  expect stream.feed(edit receiver, [a, a, a, b]) == ["", "", "", ""]
  expect receiver.receive(with_last_byte_changed(a)) fails :conflicting
  expect stream.feed(edit receiver, [stream.datagrams()[1]]) == ["0, 1, 2"]
}

test "a damaged block's missing packets stay missing, unless they arrive" {
  stream = send(4)
  [p0, p1, p2, p3] = stream.datagrams() else panic("four were sent")
  var receiver = new_receiver(), bad = stream.parities()[1]

  // This parity starts with packet 0's length.
  bad.store_le64(20, 1000)
  expect stream.feed(edit receiver, [p2, p3, stream.parities()[0], bad, p1]) == ["", "", "", "", ""]
  if each(true, false) {
    expect stream.feed(edit receiver, [p0]) == ["0, 1, 2, 3"]
  } else {
    expect stream.describe(receiver.stop_waiting()) == "lost 0-0, 1, 2, 3"
  }
}

test "only a fresh stream number keeps a restarted sender's shards out of a repair" {
  var first_run = new_sender(), same = new_sender(), receiver = new_receiver()
  stale = first_run.send("Four!")[0]
  balls = ["Wide.", "Out!!", "Bye.."]
  reused = balls.flat_map(ball => same.send(ball))
  _ = receiver.receive(stale)
  _ = receiver.receive(reused[1])
  expect receiver.receive(reused[3])
    == [:packet(Packet { number: 2, bytes: copy "S\u{7f}t9!".bytes })]

  code = Code.new(3, 2)
  var fresh = Stream { code, sender: Sender.new(code, stream: 8, limit: 100) }
  fresh.send(balls.map(ball => copy ball.bytes))
  receiver = Receiver.new(code, stream: 8, limit: 100, window: 6)
  expect receiver.receive(stale) fails :other_stream(7)
  expect fresh.feed(edit receiver, [1, 3, 4].map(i => fresh.sent[i].bytes)) == ["", "", "0, 1, 2"]
}
