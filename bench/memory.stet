// Fills a receiver in one of several ways, and prints the process's peak memory in bytes. The
// arguments are k, m, the limit, the window, and then a way that `main` lists. test/memory.sh
// compares the answers with README.md's figure. `stall` and `ramp` use a real sender, so their
// peaks include its parities, which the figure doesn't allow for.

import random
import unix { Process }
import zigzag { Code, Receiver, Sender }

// The allocator cuts small lists of one size from pages of this many bytes.
const page_size = 4096

// The offsets of the fields that a forgery sets, from README.md's table of the header.
const first_at = 8
const count_at = 16
const index_at = 17
const length_at = 18

// The receiver that's being filled, and a real sender for it. `header` is a real datagram's, and
// forgeries start from it.
type Rig { code: Code, window: Int, sender: Sender, receiver: Receiver, header: List<u8> }

// The first block and every parity are lost, so a window of the longest packets has to wait.
fn Rig.stall(edit self) {
  packet = List.filled(@sender.max_packet_size(), u8(1))
  for number in 0..@window {
    datagrams = @sender.send(packet)
    if number >= @code.sources { _ = @receiver.receive(datagrams[0]) }
  }
}

// Sends `count` packets of each of `steps` sizes, which go evenly from `first` to `last` bytes.
// Every sixteenth block is lost, so the window stays full.
fn Rig.ramp(edit self, count: Int, steps: Int, first: Int, last: Int) {
  for step in 0..steps {
    packet = List.filled(first + (last - first) * step / (steps - 1), u8(1))
    for number in step * count..(step + 1) * count {
      datagrams = @sender.send(packet)
      if number / @code.sources % 16 == 0 { continue }
      for datagram in datagrams { _ = @receiver.receive(datagram) }
    }
  }
}

// Gives the receiver a shard of zeros, for a block whose longest packet has `size` bytes. A count
// of 0 makes it a packet, as in a header.
fn Rig.forge(edit self, first: Int, count: Int, index: Int, size: Int) {
  overhang = if count == 0 { 0 } else { overhang_of(count, index) }
  var datagram = copy @header
  datagram.store_be64(first_at, u64(first))
  datagram[count_at] = u8(count)
  datagram[index_at] = u8(index)
  datagram.store_be16(length_at, u16(size + overhang))
  datagram.grow_by(size + overhang, 0)
  _ = @receiver.receive(datagram) catch :conflicting { return }
}

// No earlier parity overhangs by more, so it's the bound of a code that ends with this one.
fn overhang_of(packets: Int, parity: Int) -> Int {
  Code.new(packets, parities: parity + 1).max_overhang()
}

fn Rig.forge_packet(edit self, number: Int, size: Int) {
  index = number % @code.sources
  @forge(number - index, 0, index, size)
}

// Leaves gaps that longer packets can't use. The last fifth of a window arrives spread thinly among
// the rest, and stays when they have gone. Then the window fills with the longest packets.
fn Rig.scatter(edit self) {
  k = @code.sources
  longest = @sender.max_packet_size()
  blocks = @window / k
  gap = blocks * 4 / 5
  var kept = (gap + 1) * k

  // Parities come first, and are freed when the packets complete their blocks.
  for (count, shards, percent) in [(k, min(@code.parities, k - 1), 60), (0, k, 80)] {
    size = max(1, longest * percent / 100)
    for n in shards..gap * shards {
      @forge(n / shards * k, count, n % shards, size)
      if n % max(1, page_size / size - 2) == 0 and kept < blocks * k {
        @forge_packet(kept, size)
        kept += 1
      }
    }
  }

  for number in reverse blocks * k..(blocks + gap) * k { @forge_packet(number, longest) }
}

// Each block has two packets and one parity, which takes the most bookkeeping for each packet.
fn Rig.collect(edit self) {
  for first in 2..@window - 1 by 2 {
    @forge(first, 2, @code.parities - 1, @sender.max_packet_size())
  }
}

// Each round gives about a window of blocks in random order, with sizes and losses of its own.
fn Rig.draw(edit self, seed: Int, rounds: Int) {
  var rng = random.new(seed), start = 0
  (k, m) = (@code.sources, @code.parities)
  longest = @sender.max_packet_size()
  for _ in 0..rounds {
    high = if rng.chance(0.5) { longest } else { rng.between(0, longest) }
    low = if rng.chance(0.5) { high } else { rng.between(0, high) }
    loss = rng.float() * 0.5
    var firsts = List.filled_by(@window / k, block => start + block * k)
    rng.shuffle(edit firsts)
    for first in firsts {
      size = rng.between(low, high)
      for index in 0..k + m {
        if rng.chance(loss) { continue }
        if index < k { @forge(first, 0, index, size) } else { @forge(first, k, index - k, size) }
      }
    }

    start += rng.between(1, firsts.size) * k
  }
}

fn number(word: Str) -> Int { word.to_int() else panic("{word} isn't a number") }

fn main() {
  words: List<Text> = Env.args().map(word => "{word}")
  [k, m, limit, window] = words[..4].map(word => number(word)) else panic("four were taken")
  code = Code.new(k, m)
  stream = u32(Random.below(1 << 32))
  var spare = Sender.new(code, stream, limit)
  var rig = Rig {
    code,
    window,
    sender: Sender.new(code, stream, limit),
    receiver: Receiver.new(code, stream, limit, window),
    header: spare.send("")[0],
  }

  match words[4..] {
    ["stall"] => rig.stall()
    ["ramp", count, steps, first, last] =>
      rig.ramp(number(count), number(steps), number(first), number(last))
    ["scatter"] => rig.scatter()
    ["collect"] => rig.collect()
    ["draw", seed, rounds] => rig.draw(number(seed), number(rounds))
    else => panic("there's no such way to fill a receiver")
  }

  // Everything that's waiting is now returned by one call.
  _ = rig.receiver.stop_waiting()

  :ok(_, _, peak) = Process.resource_usage() else panic("the peak memory can't be read")
  Console.print("{peak}")
}
