// Gives a receiver datagrams whose blocks begin inside one that it has finished with.

import ./link { moved_to, new_receiver, send_balls }

test "a datagram that overlaps a block that lost nothing is ignored" {
  stream = send_balls()
  datagrams = stream.in_order()
  var receiver = new_receiver()
  for datagram in datagrams[..each(5, 3)] { _ = receiver.receive(datagram) }
  expect receiver.receive(moved_to(2, stream.datagrams()[4])).is_empty()
  expect stream.feed(edit receiver, datagrams[5..])
    == ["3", "4", "5", "", "", "6", "7", "8", "", ""]
}

test "a datagram that overlaps a block that was given up on is ignored" {
  stream = send_balls()
  var receiver = new_receiver()
  expect stream.feed_packets(edit receiver, [0, 1, 8]) == ["0", "1", "lost 2-2"]
  expect receiver.receive(moved_to(1, stream.datagrams()[5])).is_empty()
  expect stream.feed_packets(edit receiver, [3, 4, 5]) == ["3", "4", "5"]
}
