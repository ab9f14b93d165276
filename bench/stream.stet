// Carries video from a Sender to a Receiver across a lossy link, and times each end. The one
// argument is the number of packets for each code.

import random
import zigzag { Code, Receiver, Sender }
import ./link { Link }

const limit = 1472
const window = 256

// Reading the clock for each packet would cost too much of what's being timed.
const batch_size = 100

fn time_code(code: Code, packets: Int) {
  stream = u32(Random.below(1 << 32))
  var sender = Sender.new(code, stream, limit)
  var receiver = Receiver.new(code, stream, limit, window)
  var rng = random.new(1), link = Link.new()
  batch = List.filled_by(batch_size, _ => rng.bytes(sender.max_packet_size()))

  var sending = 0s, receiving = 0s, played = 0
  for _ in 0..packets / batch_size {
    var datagrams = List<List<u8>>()
    send_start = Clock.monotonic()
    for packet in batch { datagrams.append(sender.send(packet)) }
    sending += Clock.monotonic() - send_start

    datagrams.retain(_ => link.delivers())
    receive_start = Clock.monotonic()
    for datagram in datagrams {
      played += receiver.receive(datagram).count(event => event is :packet(_))
    }

    receiving += Clock.monotonic() - receive_start
  }

  Console.print(
    "{code.sources} + {code.parities}, {sender.max_packet_size()} bytes: {played} played, "
      + "{sending.micros() * 1000 / packets} ns to send a packet, "
      + "{receiving.micros() * 1000 / packets} ns to receive one"
  )
}

fn main() {
  packets = Env.args().first()?.to_int() else 10_000_000
  for (sources, parities) in [(8, 4), (10, 4), (20, 5), (32, 8)] {
    time_code(Code.new(sources, parities), packets)
  }
}
