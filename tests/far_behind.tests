// The count of datagrams in a row that were far behind.

import zigzag { Code, Receiver, Sender }
import ./link { moved_to, new_receiver, send_balls, with_byte, with_last_byte_changed }

// A receiver that has had all fifteen datagrams, none of which was far behind.
fn caught_up() -> Receiver {
  var receiver = new_receiver()
  expect receiver.far_behind == 0
  for datagram in send_balls().in_order() {
    _ = receiver.receive(datagram)
    expect receiver.far_behind == 0
  }

  receiver
}

// Says what the count is after each of these datagrams, which have to return nothing.
fn counts(edit receiver: Receiver, datagrams: [List<u8>]) -> List<Int> {
  datagrams.map(datagram => {
    expect receiver.receive(datagram).is_empty()
    receiver.far_behind
  })
}

test "after a flipped bit every real datagram is far behind, and a new receiver recovers" {
  stream = send_balls()
  var datagrams = stream.in_order(), receiver = new_receiver()
  datagrams[0][12] ^= 1
  expect stream.feed(edit receiver, datagrams[..1]) == ["lost 0-16777210"]
  expect receiver.far_behind == 0
  expect counts(edit receiver, datagrams[1..]) == List.filled_by(14, i => i + 1)
  _ = receiver.stop_waiting()
  expect receiver.far_behind == 14

  receiver = new_receiver()
  expect stream.feed(edit receiver, datagrams[10..]) == ["lost 0-0", "lost 1-1", "lost 2-2", "", ""]
  expect stream.describe(receiver.stop_waiting()) == "lost 3-5, 6, 7, 8"
}

test "a refused datagram leaves the count alone, and one within the window clears it" {
  [p0, p1, p2, p3, ..] = send_balls().datagrams() else panic("nine were sent")
  var receiver = caught_up()
  expect counts(edit receiver, [p2, p1]) == [1, 2]
  expect receiver.receive(p0[..p0.size - 1]) fails :cut
  expect receiver.far_behind == 2
  expect counts(edit receiver, [p3]) == [0]
}

test "a restarted sender is far behind, unless it has a new stream number" {
  var receiver = caught_up()
  var other = Sender.new(Code.new(3, 2), stream: 8, limit: 100)
  for datagram in ["a", "b", "c"].flat_map(packet => other.send(packet)) {
    expect receiver.receive(datagram) fails :other_stream(8)
    expect receiver.far_behind == 0
  }

  var same = Sender.new(Code.new(3, 2), stream: 7, limit: 100)
  datagrams = ["a", "b", "c"].flat_map(packet => same.send(packet))
  expect counts(edit receiver, datagrams) == [1, 2, 3, 4, 5]
}

test "a datagram that helps a repair can be far behind, but one that conflicts isn't counted" {
  stream = send_balls()
  [p0, p1, ..] = stream.datagrams() else panic("nine were sent")
  var receiver = new_receiver()
  _ = receiver.receive(stream.datagrams()[7])
  expect counts(edit receiver, [stream.parities()[0], p0]) == [0, 1]
  expect receiver.receive(with_last_byte_changed(p0)) fails :conflicting
  expect receiver.receive(moved_to(7, p0)) fails :conflicting
  expect stream.feed(edit receiver, [p1]) == ["2"] and receiver.far_behind == 2
}

test "a packet that's far behind helps to repair a block that a flush has moved" {
  stream = send_balls(flushes: [1])
  expect stream.datagrams().map(datagram => datagram.load_be64(8)) == [0, 0, 2, 2, 2, 5, 5, 5, 8]

  var receiver = new_receiver()
  expect stream.feed_packets(edit receiver, [0, 1, 8, 4, 2]) == ["0", "1", "lost 2-2", "", ""]
  expect receiver.far_behind == 1
  expect stream.feed(edit receiver, [stream.parities()[2]]) == ["3, 4"]
  expect receiver.far_behind == 0
}

test "a datagram that begins inside a finished block clears the count, and shows no packet" {
  [_, _, p2, .., p8] = send_balls().datagrams() else panic("nine were sent")
  var receiver = caught_up()
  expect p8[15] == 6
  expect counts(edit receiver, [p2, with_byte(p8, at: 15, 7)]) == [1, 0]
  expect receiver.stop_waiting().is_empty()
}
