// Fills a receiver in one of several ways, and prints the process's peak memory in bytes. The
// arguments are k, m, the limit, the window, and then a way that `main` lists. test/memory.sh
// compares the answers with README.md's figure.

import unix { Process }
import zigzag { Code, Receiver, Sender }

type Link { code: Code, window: Int, sender: Sender, receiver: Receiver }

// The first block and every parity are lost, so a window of the longest packets has to wait.
fn Link.stall(edit self) {
  packet = List.filled(@sender.max_packet_size(), u8(1))
  for number in 0..@window {
    datagrams = @sender.send(packet)
    if number >= @code.sources { _ = @receiver.receive(datagrams[0]) }
  }
}

// Sends `count` packets of each of `steps` sizes, which go evenly from `first` to `last` bytes.
// Every sixteenth block is lost, so the window stays full.
fn Link.ramp(edit self, count: Int, steps: Int, first: Int, last: Int) {
  for step in 0..steps {
    packet = List.filled(first + (last - first) * step / (steps - 1), u8(1))
    for number in step * count..(step + 1) * count {
      datagrams = @sender.send(packet)
      if number / @code.sources % 16 == 0 { continue }
      for datagram in datagrams { _ = @receiver.receive(datagram) }
    }
  }
}

fn number(word: Str) -> Int { word.to_int() else panic("{word} isn't a number") }

fn main() {
  words: List<Text> = Env.args().map(word => "{word}")
  [k, m, limit, window] = words[..4].map(word => number(word)) else panic("four were taken")
  code = Code.new(k, m)
  stream = u32(Random.below(1 << 32))
  var link = Link {
    code,
    window,
    sender: Sender.new(code, stream, limit),
    receiver: Receiver.new(code, stream, limit, window),
  }

  match words[4..] {
    ["stall"] => link.stall()
    ["ramp", count, steps, first, last] =>
      link.ramp(number(count), number(steps), number(first), number(last))
    else => panic("there's no such way to fill a receiver")
  }

  :ok(_, _, peak) = Process.resource_usage() else panic("the peak memory can't be read")
  Console.print("{peak}")
}
