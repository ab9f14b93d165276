import ./sender { Sender }

test "a loss that recurs in later blocks needs just one schedule" {
  code = Code.new(3, 2)
  var sender = Sender.new(code, stream: 7, limit: 100)
  var receiver = Receiver.new(code, stream: 7, limit: 100, window: 6), heard = 0
  for number in 0..30 {
    datagrams = sender.send("ball {number}")
    if number % 3 == 1 { continue }
    for datagram in datagrams { heard += receiver.receive(datagram).size }
  }

  expect heard == 30 and receiver.decoder.schedules_built == 1
}

test "a full count of datagrams that are far behind doesn't panic" {
  code = Code.new(1, 0)
  var sender = Sender.new(code, stream: 7, limit: 100)
  var receiver = Receiver.new(code, stream: 7, limit: 100, window: 1)
  first = sender.send("a")[0]
  _ = receiver.receive(sender.send("b")[0])
  receiver.far_behind = Int.max_value()
  expect receiver.receive(first).is_empty() and receiver.far_behind == Int.max_value()
}
