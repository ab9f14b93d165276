// Gives a receiver datagrams whose blocks begin inside one that it has finished with.

import ./link { moved_to, new_receiver, send_balls }

test "a datagram that overlaps a block that lost nothing is ignored" {
  sent = send_balls()
  datagrams = sent.in_order()
  var receiver = new_receiver()
  for datagram in datagrams[..each(5, 3)] { _ = receiver.receive(datagram) }
  expect sent.describe(receiver.receive(moved_to(2, sent.datagrams[4]))) == ""

  events = datagrams[5..].flat_map(datagram => receiver.receive(datagram))
  expect sent.describe(events) == "3, 4, 5, 6, 7, 8"
}

test "a datagram that overlaps a block that was given up on is ignored" {
  sent = send_balls()
  var receiver = new_receiver()
  expect [0, 1, 8].map(n => sent.describe(receiver.receive(sent.datagrams[n])))
    == ["0", "1", "lost 2-2"]
  expect sent.describe(receiver.receive(moved_to(1, sent.datagrams[5]))) == ""
  expect [3, 4, 5].map(n => sent.describe(receiver.receive(sent.datagrams[n]))) == ["3", "4", "5"]
}
