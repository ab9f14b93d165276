# zigzag

An erasure code that rebuilds lost packets with shifted XORs alone. A sender adds m parities to each block of k packets, and any k of those *shards* give back all the packets, at their original lengths. There's no multiplication of data and no lookup table. The price is that a parity is a little longer than the longest packet.

Add it to a project with `stet add PATH/TO/THIS/FOLDER fec/zigzag`.

## A stream
A `Sender` turns packets into datagrams, and a `Receiver` turns those that arrive back into packets, in order. Neither uses the network or a clock.

```stet
import fec/zigzag { Code, Event, Receiver, Sender }

fn play(events: [Event]) {
  for event in events {
    match event {
      :packet(packet) => Console.print("{packet.number}: {packet.bytes.utf8_lossy()}")
      :lost(run) => Console.print("lost {run.first} to {run.last}")
    }
  }
}

fn main() {
  code = Code.new(sources: 3, parities: 2)

  // Pick a fresh number every time that the sender starts, and tell the player what it is.
  stream = u32(Random.below(1 << 32))
  var sender = Sender.new(code, stream, limit: 1472), datagrams = List<List<u8>>()
  for ball in ["Four!", "Dot ball.", "Six!", "Wide.", "Out!"] { datagrams += sender.send(ball) }
  datagrams += sender.flush()

  // Two of the first block's five datagrams get lost, and three of the second's four.
  var receiver = Receiver.new(code, stream, limit: 1472, window: 256)
  for i in [2, 0, 6, 4] {
    events = receiver.receive(datagrams[i]) catch reason {
      Log.line("refused: {reason}")
      continue
    }

    play(events)
  }

  play(receiver.stop_waiting())
}
```

That prints packets 0, 1 and 2, then `lost 3 to 3`, and then packet 4.

**Never start a sender with a fixed stream number.** A new sender counts its packets from 0 again, so only that number tells its datagrams from the last run's. If it's the same, a receiver can mix the two runs in a repair, and hand over a packet that neither sent. **The player has to be told the number,** by whatever tells it the code and the limit, and has to make a new receiver whenever it changes.

| Call | What it does |
|-|-|
| `Sender.new(code, stream, limit)` | Takes a code of up to 255 shards, a fresh 32-bit stream number, and the most bytes in a datagram, up to 65,507. That limit needs room for the header, the code's overhang and a one-byte packet. |
| `sender.limit`, `sender.set_limit(limit)` | Says what the limit is now, and changes it, as shown below. |
| `sender.starting_limit()` | The limit that it started with, which is the one that a receiver needs. |
| `sender.max_packet_size()` | The present limit, less the 20-byte header and the code's overhang. |
| `sender.send(packet)` | Returns the packet's datagram, and after a block's kth packet its m parities too. A longer packet fails with `PacketTooLong`, and takes no number. |
| `sender.flush()` | Closes a block early, and returns its m parities. Call it when the stream pauses or ends, or its last packets have no protection. |
| `Receiver.new(code, stream, limit, window)` | Takes the settings that the sender started with, and a window of k to 65,536 packets. Once it knows that packet n was sent, it gives up on missing packets up to n − window. |
| `receiver.receive(datagram)` | Returns the packets, and the runs of losses, that now come next. An exact repeat, or a datagram too late to help, returns none. |
| `receiver.stop_waiting()` | Gives up on every missing packet up to the highest that's known to have been sent. Call it at a deadline or at the end. The stream can go on. |
| `receiver.far_behind` | How many datagrams in a row have been far behind. If it keeps rising, make a new receiver, as shown below. |

`receive` refuses a datagram as `:over_limit`, `:cut`, `:padded`, `:other_stream(n)`, `:other_code`, `:bad_header` or `:conflicting`. That changes nothing, so catch the failure and carry on.

With the 1,472 bytes that UDP usually has room for:

| k + m | Longest packet | Send a packet | Receive a packet |
|-|-:|-:|-:|
| 8 + 4 | 1,332 bytes | 190 ns | 290 ns |
| 10 + 4 | 1,300 bytes | 190 ns | 280 ns |
| 20 + 5 | 1,140 bytes | 170 ns | 250 ns |
| 32 + 8 | 452 bytes | 120 ns | 210 ns |

The times are from bench/stream.stet, which sends ten million of the longest packets across a link that loses one datagram in ten, in bursts. They include parities and repairs, on one core of an Intel Xeon server with AVX-512. With AVX2, sending took up to 30% longer, and receiving up to 10%. **It hasn't been timed on a phone.**

### Changing the limit
When the path changes, call `sender.set_limit`. The limit can go down, and up again as far as the starting one, so start with the largest that you may want. The receiver isn't told, and keeps the starting limit.

**Give a viewer who joins `sender.starting_limit()`, and not `sender.limit`.** A receiver that's made with a lowered limit works at first, and then refuses the longer datagrams once the limit goes back up.

```stet
import fec/zigzag { Code, Sender }

fn main() {
  code = Code.new(sources: 8, parities: 4)
  stream = u32(Random.below(1 << 32))
  var sender = Sender.new(code, stream, limit: 1472)
  var datagrams = sender.send(List.filled(1332, 0))

  // That packet's parities would be over the new limit, so its block has to be closed first.
  sender.set_limit(1232) catch :open_block_needs(_) {
    datagrams += sender.flush()
    sender.set_limit(1232)
  }

  Console.print("{datagrams.size} datagrams so far")
  Console.print("limit {sender.limit}, longest packet {sender.max_packet_size()}")
  Console.print("a viewer who joins needs {sender.starting_limit()}")
}
```

That prints `5 datagrams so far`, `limit 1232, longest packet 1092`, and `a viewer who joins needs 1472`.

A change takes effect at once. It gives no datagrams and doesn't close the block, and packet numbers go on without a gap. Changing to the present limit does nothing. A refusal changes nothing, and is the first of these `LimitRefused` that applies:

| Reason | When | n is |
|-|-|-|
| `:above_start(n)` | The limit is above the starting one. | The starting limit |
| `:too_low(n)` | It has no room for a one-byte packet. | The least limit that has |
| `:open_block_needs(n)` | The open block has a packet that's too long for it, so the parities still to come could be over it. A code with no parities never gets this. | The least limit that the block allows |

After `:open_block_needs`, flush and try again, or try again once the block has filled. Either way, that block's parities go out under the old limit, so a path that has already shrunk may drop them.

### Recovering from a corrupted number
One flipped bit can make a datagram name a packet far ahead. The receiver can't tell that from a long outage, so it reports the packets between as lost, and then returns nothing for the real datagrams. Only a new receiver recovers, and `receiver.far_behind` is the sign to make one.

A datagram is *far behind* if the packet that it shows is a window or more below the highest that's known to have been sent. A packet's datagram shows that packet, and a parity shows its block's last. `far_behind` starts at 0, and counts such datagrams in a row. Any other datagram sets it back to 0, except that a refused one leaves it alone. So does `stop_waiting`.

```stet
import fec/zigzag { Code, Event, Receiver, Sender }

// More datagrams than the link is likely to deliver a window late, one after another.
const patience = 9

fn play(events: [Event]) {
  for event in events {
    if event is :packet(packet) { Console.print(packet.bytes.utf8_lossy()) }
  }
}

fn main() {
  code = Code.new(sources: 3, parities: 2)
  stream = u32(Random.below(1 << 32))
  var sender = Sender.new(code, stream, limit: 100), datagrams = List<List<u8>>()
  for ball in 0..9 { datagrams += sender.send("ball {ball}") }

  // The first datagram now names packet 16,777,216.
  datagrams[0][12] ^= 1

  var receiver = Receiver.new(code, stream, limit: 100, window: 6)
  for datagram in datagrams {
    events = receiver.receive(datagram) catch _ { continue }
    play(events)
    if receiver.far_behind >= patience {
      Console.print("starting again")
      receiver = Receiver.new(code, stream, limit: 100, window: 6)
    }
  }

  play(receiver.stop_waiting())
}
```

That prints `starting again`, and then balls 6, 7 and 8.

- **Delayed datagrams count too,** and so do late repeats. So a healthy stream can raise the count for a while. Wait for more than your link would delay together.
- **The new receiver may report packets that the old one already has,** as packets or as lost, since it starts from packet 0. If your player mustn't play one twice, it has to skip those that it has played. Don't go by the old receiver's losses, which reach up to the corrupted number.

### The header
A datagram is these 20 bytes, and then one shard. The numbers are big-endian.

| Offset | Bytes | Field |
|-:|-:|-|
| 0 | 2 | 0x5A01, which is "Z" and version 1 |
| 2 | 1 | k |
| 3 | 1 | m |
| 4 | 4 | The stream number |
| 8 | 8 | The number of the block's first packet, at most 2^62 |
| 16 | 1 | 0 for a packet. For a parity, the number of packets in its block, from 1 to k |
| 17 | 1 | The shard's position among the block's packets, or among its parities, from 0 |
| 18 | 2 | The shard's length |

A block that's flushed at c packets has the parities of the code c + m.

### The receiver's memory
Between calls, a receiver holds **at most `window + k - 1` shards**, each of at most `limit - 20` bytes, whatever it's sent.

**Allow `(window + k) * (4 * limit + 12 * m + 250)` bytes, and 3 MB more** for remembered schedules. That's 4.6 MB in all for 10 + 4 with a limit of 1,472 and a window of 256, and 17.4 GB at the very largest settings. It's for the peak, during calls as well as between them, and however the packets' sizes change.

The figure rests on the proved count of shards, and on measuring what each one costs:
- The allocator rounds a shard up, by as much as half. One of 1,361 bytes takes 2,048.
- When sizes change, shards that are freed leave gaps that longer ones can't use.
- The packets that a call returns are copies, and one call can return a whole window. The figure has room for one call's events. Any that your player keeps longer are extra.
- A repair needs room for about three more blocks, and `12 * m + 250` is bookkeeping.

Together those came to about three limits for each packet, in the worst runs that a search could find. The fourth is a margin. test/memory.sh checks the figure against the peak resident memory of a whole process, in over 170 runs. **That's with Stet's own allocator, on x86-64 Linux.** With another, such as the malloc of a host in another language, measure it again.

### What a forged datagram can do
**Nothing here is authenticated, and there's no checksum.** The stream number only keeps streams apart. If strangers can send to your player, authenticate each datagram before you call `receive`. One forged or corrupted datagram with a possible header can:
- have any bytes handed over as a packet that hasn't arrived yet, or make a repair give wrong packets
- make a block prove damaged, so that its missing packets stay missing
- get the real datagrams that it contradicts refused, since the first to arrive stays
- end the stream for that receiver, by naming a packet far ahead. Everything a window behind that one is reported lost, and the real datagrams are then too late. `far_behind` then rises, and only a new receiver recovers.

It can't crash the player, break the memory bound, or make it hear of a packet twice or out of order. A run can be 2^62 packets long, so don't loop over one.

## One block at a time
With a transport of your own, you can use the code directly.

```stet
import fec/zigzag { Code, Decoder, Shard }

fn main() {
  code = Code.new(sources: 3, parities: 2)
  packets: List<List<u8>> = [copy "Four!".bytes, copy "Dot ball.".bytes, copy "Out!".bytes]
  parities = code.encode(packets)

  // The packets are shards 0 to 2, and the parities are 3 and 4. Shards 0 and 2 get lost.
  var decoder = Decoder.new()
  restored = decoder.decode(code, [
    Shard { index: 4, bytes: parities[1] },
    Shard { index: 1, bytes: packets[1] },
    Shard { index: 3, bytes: parities[0] },
  ])

  for packet in restored { Console.print(packet.utf8_lossy()) }
}
```

demo/main.stet takes shards one at a time, as a player would. Build it with `stet build demo/main.stet -o tmp/demo`.

| Call | What it does |
|-|-|
| `Code.new(sources, parities)` | Chooses k and m. |
| `code.encode(packets)` | Returns the m parities. The packets are sent unchanged. |
| `code.max_overhang()` | The most bytes by which a parity is longer than the longest packet. |
| `Decoder.new(max_schedules: 256)` | Makes a decoder. Keep it for the whole stream, since it remembers the schedules of recent loss patterns. |
| `decoder.decode(code, shards)` | Returns all the packets. It fails with `:too_few(n)` if it needs n more shards. |
| `Block.new(code)`, `block.add(index, bytes)` | Collects shards as they arrive. |
| `block.needed()`, `block.shard(index)` | Says how many more are needed, and returns one that's here. |
| `decoder.repair(edit block)` | Puts the missing packets in the block, or fails as `decode` does. |

Your transport has to carry each shard's block and index, and drop damaged shards, as UDP's checksum does. **There's no checksum here.** The decoder fails with `:damaged` if the parities that it uses are the wrong size for the longest packet, but other damage gives wrong packets. That often includes a packet that was cut short, so make your receive buffer large enough for a parity, and deliver each shard at its exact length.

Both ends have to use the same code. If k and m come from the network, limit them before you make a `Block` or call `decode`. A block takes 24 bytes for each shard, even one that hasn't arrived, which is 3 GB for the largest code.

## The format
A word is 8 bytes. A packet's *frame* is its length, as a little-endian word, and then its bytes. Parities 0, 1, 2, 3, 4… have the *slopes* 0, 1, −1, 2, −2…, and a parity is the XOR of all the frames, padded with zeros to one length, and each slid that many words further than the one before.

    slope 0     a0 a1 a2 a3          slope 1     a0 a1 a2 a3
              ^ b0 b1 b2 b3                    ^    b0 b1 b2 b3

If both packets are lost, `a0` is exposed on the right. That uncovers `b0` on the left, which uncovers `a1` on the right, and so on. schedule.stet works out that order for any loss, and unzip.stet follows it.

A parity is `8 * (1 + |slope| * (k - 1))` bytes longer than the longest packet. So **the overhang is at most `8 * (1 + (m / 2) * (k - 1))` bytes**, where `m / 2` rounds down. It grows with both k and m, so leave room for it in your datagrams. With packets of 1,316 bytes, the parities of 10 + 4 fit in the 1,472 bytes that UDP usually has room for, and some of those of 20 + 5 and 32 + 8 don't.

## The speed of a block
bench/blocks.stet sends a million blocks of 10 + 4, 20 + 5 and 32 + 8 video packets across a link that loses one shard in ten, in bursts. These are its times for an average block, on one core of an Intel Xeon server. Receiving includes collecting the shards, reading every packet and freeing the block. **It hasn't been timed on a phone.**

| Vectors | Encode | Receive |
|-|-:|-:|
| AVX-512 | 1.5 µs | 1.8 µs |
| AVX2 | 2.2 µs | 2.0 µs |

The whole benchmark runs in under 600 KB. Between blocks, a decoder holds its schedules and a workspace of at most 64 KiB.

bench/main.stet times single calls. These are with AVX-512, and packets of 1,316 bytes.

| k + m | Most overhang | Encode | Repair 1 loss | Repair m losses |
|-|-:|-:|-:|-:|
| 10 + 4 | 152 bytes | 0.8 µs | 0.5 µs | 1.7 µs |
| 32 + 8 | 1,000 bytes | 3.4 µs | 1.1 µs | 7.4 µs |

Most of the work is sliding packets into parities, or out of them again. quad.stet does that for four packets and the first eight parities at once. Further parities, and blocks of fewer than four packets or of very short ones, go a packet at a time through mix.stet, which is slower.

## What's proved
These hold for every code and every input. They're about the optimized code that runs, and not a model of it.

For single blocks:
- **Any k different intact shards give back the packets,** byte for byte and at their lengths, in any order and with any repeats. So intact shards are never called damaged. That's proved for `repair`, for `decode`, and in proved.stet for `encode` followed by `decode`.
- `encode` returns m parities whenever it's given k packets. They're exactly the ones in "The format", which format.stet states for the proofs, and none is longer than the longest packet by more than the bound.
- A shard that arrived is never rewritten, by `add` or by `repair`, and `decode` returns each packet that arrived as it was. A failed `add` or `repair` leaves the block unchanged.
- `add` and `decode` refuse a shard exactly when its index is outside the code, or it's a repeat with other bytes. The failure says which, and has that shard's index.
- `repair` fails with `:too_few(n)` exactly when it has n fewer different shards than k, and so does `decode` if it refuses none of them. `needed` gives the same n.
- **What a decoder did before never affects a repair.** Any two decoders repair a block to the same bytes or fail in the same way, even if its shards are damaged. `decode` gives the same packets or failure as `repair` does for a block of the same shards. So neither a remembered schedule nor the old bytes in the workspace can show in a packet.
- `repair` rebuilds the missing packets and nothing else, from the lowest parities that arrived. Each of those parities' sizes says how long the block's longest packet is. The repair fails with `:damaged` exactly when they disagree with each other, or with the packets once they're rebuilt.
- **No shard can make a call panic or run forever,** whatever its index or bytes, unless k times its size is over 2^46 bytes, which is 70 terabytes. Nor can any packets that are given to `encode`.
- A repair only works out a schedule if the decoder doesn't remember one for that loss, and the decoder then remembers it. `decoder.schedules_built` counts those times. A decoder never holds more than `max_schedules` schedules.
- Between blocks, a decoder's workspace is at most 64 KiB, after a failed repair as well as a good one.

For a stream's settings, and its sender:
- `Sender.new` and `Receiver.new` accept exactly the settings that "A stream" allows.
- `send` refuses exactly the packets that are longer than `max_packet_size()`, and then changes nothing.
- `set_limit` refuses a limit exactly when one of the three reasons in "Changing the limit" applies. **A refused change leaves the sender exactly as it was,** and an accepted one changes only the limit. No other call changes the limit.
- `starting_limit()` is always the limit that the sender was made with, and the present limit is never above it.
- **No datagram is over the limit that the sender has when it returns it.**
- `send` and `flush` return exactly the datagrams that "A stream" describes, with the parities of "The format". Packets are numbered without gaps.

For a receiver, whatever bytes arrive:
- **The player hears of each packet at most once, in order and with none skipped.** A refusal changes nothing.
- `receive` gives up on a missing packet exactly when it learns of one that's a window or more ahead. `stop_waiting` hands over or gives up on every packet up to the highest that it knows of, and no others.
- **A datagram whose block begins inside one that's finished with is refused, or returns nothing and changes only `far_behind`.** That holds for good, and as far as the datagrams that were taken showed the finished block to reach.
- **`far_behind` is the exact count.** It starts at 0. A datagram that isn't refused adds one if it's far behind, up to 2^63 − 1, and otherwise sets it to 0. Nothing else changes it.
- **No datagram can make the receiver panic or run forever.** Between calls it holds at most `window + k - 1` shards, in at most as many blocks, and none is longer than `limit - 20` bytes.

For the intact datagrams of one sender, and a receiver with the settings that it started with, under any loss, repeats, order and changes of limit:
- **Each packet that's handed over is exactly as it was sent.**
- **A packet is only reported lost if neither it nor enough of its block has arrived by then.** Otherwise it's handed over as soon as the earlier ones have been heard of.
- None of those datagrams is refused.

A receiver may also accept a datagram that's forged, damaged, or from a restarted sender with the same stream number. Those last three rules then only hold for the blocks that don't overlap the one in its header. If it names a packet far ahead, the receiver gives up on the real packets before they arrive.

### Where the proofs stop
- Running out of memory isn't covered, and nor is how long a call takes. Nothing limits a shard's size, so your transport has to.
- Three panics remain, each proved to need a vast number. `repair` and `decode` can panic if k times a shard's size is over 2^46 bytes. They and `receive` can once a decoder has worked out 2^56 schedules. `send` and `flush` can after nearly 2^62 packets.
- The stream's claims are about single calls, and each call keeps true what the next one needs. sent.stet defines what they assume of a datagram, and proved.stet shows that a sender's meet that.
- The receiver's bound is proved in shards. The figure in bytes is only tested.
- The 64 KiB is the size of the workspace's two lists. It leaves out their spare capacity, the allocator's rounding, and the remembered schedules. A schedule for a large loss takes about 60 bytes for each lost packet.
- Damage that leaves the sizes and lengths possible gives wrong packets.
- What a block holds is stated in terms of `block.shard`, so its two lines are part of the claims. The standard library's claims, such as those of its LRU cache and sorted map, are assumed.

`stet add` reports some guards and calls of `panic`. They stay in the program as checks at run time, and its count ignores the claims, which rule out all but the three above. A release of your program proves some of the package's claims again, which takes about 30 seconds on four cores.

The lemmas are in proofs/. puzzle.stet defines what unzipping makes of any block, and proofs/puzzle.stet shows that for intact shards it's the packets that were sent.

## What's only tested
- That the same loss is recognized in a block of any size, that a decoder only forgets a schedule when it's full, and that it forgets the one that it has gone longest without seeing.
- That neighbouring losses make one run, whose cost doesn't grow with its length, and that a stream's schedules are reused.
- That `receive` refuses a datagram that's cut, padded, or from another stream or code. That's only proved of the function that it calls to read the header.
- Which reason a refused datagram or change of limit gets, which datagrams contradict each other, that repeats are ignored, that a block is finished with as soon as it's known to have no packets left, and that a damaged block isn't tried again.
- That a receiver stays within the bytes that "The receiver's memory" says to allow.
- The words of each failure, and the numbers in `InvalidCode`, `WrongPacketCount`, `InvalidSettings`, `LimitRefused` and `PacketTooLong`.
- That format.stet means what "The format" says. The encoder is compared with parities that were worked by hand, and with a plain version.

The tests also check the proved rules on real runs. They try every set of shards of every code up to 6 + 6. They compare the encoder and the decoder with plain versions, on generated blocks up to 80 + 14, and on junk and wrong sizes up to 80 + 80. test/large.stet adds 16 MiB packets, a million packets, 256 losses at once, and one huge packet among tiny ones. Streams are compared with a plain receiver, under generated loss, repeats, delays, flushes and changes of limit, and are given forged datagrams, including ones that begin inside each finished block. A sender whose limit changes is compared, byte for byte, with one whose limit doesn't. test/stream.stet adds the largest codes, limit and window. test/import.sh runs the examples above from another project, and checks that each one's sender has another stream number when it's run again.
