# zigzag

This package rebuilds the packets that a network loses, so that nothing has to be sent again. It's for streams such as live video, played on cheap phones with little processor time to spare.

A sender adds m *parities* to each block of k packets. Packets and parities are both called *shards*, and any k of a block's shards give back all its packets, at their original lengths. Each parity is the XOR of the packets, slid by different offsets. That leaves a few words exposed at the ends, and the decoder unzips the lost packets from there, with no multiplication of data and no lookup table. The price is that a parity is a little longer than the longest packet, and that excess is its *overhang*.

Add it to a project with `stet add PATH/TO/THIS/FOLDER fec/zigzag`.

## Carrying a stream
A `Sender` turns packets into datagrams, and a `Receiver` turns those that arrive back into packets, in order. Neither uses the network or a clock, so moving the datagrams is up to you.

Both ends need the same *code*, which is the choice of k and m. They also need the same stream number and the same *limit*, which is the most bytes in a datagram. The receiver has a *window* too, which is how many packets further the stream may get before a missing one is reported lost.

```stet
import fec/zigzag { Code, Event, Receiver, Sender }

fn play(events: [Event]) {
  for event in events {
    match event {
      :packet(packet) => Console.print("{packet.number}: {packet.bytes.utf8_lossy()}")
      :lost(run) => Console.print("lost {run.first} to {run.last}")
    }
  }
}

fn main() {
  code = Code.new(sources: 3, parities: 2)

  // Pick a fresh number every time that the sender starts, and tell the player what it is.
  stream = u32(Random.below(1 << 32))
  var sender = Sender.new(code, stream, limit: 1472), datagrams = List<List<u8>>()
  for ball in ["Four!", "Dot ball.", "Six!", "Wide.", "Out!"] { datagrams += sender.send(ball) }
  datagrams += sender.flush()

  // Two of the first block's five datagrams get lost, and three of the second's four.
  var receiver = Receiver.new(code, stream, limit: 1472, window: 256)
  for i in [2, 0, 6, 4] {
    events = receiver.receive(datagrams[i]) catch reason {
      Log.line("refused: {reason}")
      continue
    }

    play(events)
  }

  play(receiver.stop_waiting())
}
```

That prints:

```
0: Four!
1: Dot ball.
2: Six!
lost 3 to 3
4: Out!
```

There are four things to know before you copy it.
- **Never start a sender with a fixed stream number.** A new sender counts its packets from 0 again, so only that number tells its datagrams from the last run's. If it's the same, a receiver can mix the two runs in a repair, and hand over a packet that neither sent. Tell the player the number along with the code and the limit, and have it make a new receiver whenever the number changes.
- **Flush when the stream pauses or ends,** or its last packets have no protection.
- **A viewer who joins in mid-stream hears no packet for a whole window,** because a new receiver waits for the packets that were sent before it joined. To start sooner, call `stop_waiting` once the first datagram has been received.
- **Nothing is authenticated, and there's no checksum.** If strangers can send to your player, authenticate each datagram before you call `receive`. [Forged and corrupted datagrams](#forged-and-corrupted-datagrams) says what one can do.

## What's proved
These rules hold for every code and every input. They're proved of the optimized code that runs, and not of a model of it. The calls that they name are described [below](#streams-in-detail).

Suppose that a receiver gets only the intact datagrams of one sender, and has the settings that the sender started with. Then these hold under any loss, repeats, order and changes of limit:
- **Each packet that's handed over is exactly as it was sent.**
- **A packet is only reported lost if neither it nor enough of its block has arrived by then.** Otherwise it's handed over as soon as the earlier ones have been heard of.
- None of the datagrams is refused.

If the receiver also accepts a datagram that's forged, damaged or from a restarted sender, those three only hold for the blocks that don't overlap the one in its header.

These hold for a receiver, whatever bytes arrive:
- **The player hears of each packet at most once, in order and with none skipped.** A refused datagram changes nothing.
- **No datagram can make the receiver panic or run forever.** Between calls it holds at most `window + k - 1` shards, in at most as many blocks, and none is longer than `limit - 20` bytes.
- `receive` and `stop_waiting` give up on exactly the missing packets that their descriptions say, and `far_behind` is the exact count.
- A datagram whose block begins inside one that the receiver has finished with is refused, or returns nothing and changes only `far_behind`. That holds for good, and as far as the datagrams that were taken showed the finished block to reach.

These hold for a sender, and for a stream's settings:
- **No datagram is over the limit that the sender has when it returns it.**
- `send` and `flush` return exactly the datagrams that are described below, and packets are numbered without gaps.
- `Sender.new`, `Receiver.new`, `send` and `set_limit` refuse exactly what their descriptions rule out, and a refusal leaves the sender as it was.
- `set_limit` changes only the limit, and no other call changes it. `starting_limit()` is always the limit that the sender was made with, and the present limit is never above it.

These hold for a single block:
- **Any k different intact shards give back the packets,** byte for byte and at their lengths, in any order and with any repeats. That's proved for `repair`, for `decode`, and for `encode` followed by `decode`.
- Given k packets, `encode` returns exactly the m parities of [the format](#the-format), and **none overhangs by more than its bound.**
- **A shard that arrived is never rewritten,** and `decode` returns each packet that arrived as it was. A failed `add` or `repair` leaves the block unchanged.
- **With n too few different shards, the failure is `:too_few(n)`,** unless `decode` refuses one of them first. It's never that otherwise, and `needed` gives the same n.
- `add` and `decode` refuse a shard exactly when its index is outside the code, or it's a repeat with other bytes. The failure says which, and has that shard's index.
- `repair` rebuilds the missing packets and nothing else, from the lowest parities that arrived. Each of those parities' sizes says how long the block's longest packet is. The repair fails with `:damaged` exactly when they disagree with each other, or with the packets once they're rebuilt.
- **What a decoder did before never affects a repair.** Any two decoders repair a block to the same bytes or fail in the same way, even if its shards are damaged, and `decode` agrees with `repair`.
- A decoder only works out a *schedule*, which is the order to unzip a loss in, if it doesn't remember one for that loss. It then remembers it, and counts it in `schedules_built`. Between blocks it holds at most `max_schedules` of them, and a workspace of at most 64 KiB, even after a failed repair.
- **No shard, whatever its index or bytes, can make a call panic or run forever,** unless it's as vast as the next list says. Nor can any packets that are given to `encode`.

The proofs have these limits:
- **Three panics remain,** and each is proved to need a vast number. `repair` and `decode` can panic if k times a shard's size is over 2^46 bytes, which is 70 terabytes. They and `receive` can once a decoder has worked out 2^56 schedules. `send` and `flush` can after nearly 2^62 packets.
- They don't cover running out of memory, or how long a call takes.
- The 64 KiB is the size of the workspace's two lists. It leaves out their spare capacity, the allocator's rounding, and the schedules, which for a large loss take about 60 bytes for each lost packet.
- The stream's claims are about single calls, and each call keeps true what the next one needs. sent.stet defines what they assume of a datagram, and proved.stet shows that a sender's meet that.
- What a block holds is stated in terms of `block.shard`, so its two lines are part of the claims. The standard library's claims, such as those of its LRU cache and sorted map, are assumed.

`stet add` reports some guards and calls of `panic`. They stay in the program as checks at run time, and its count ignores the claims, which rule out all but those three. A release of your program proves some of the claims again, which takes about 30 seconds on four cores.

## What's only tested
- A receiver stays within [the bytes that you should allow](#the-receivers-memory).
- `receive` refuses a datagram that's cut, padded, or from another stream or code. That's only proved of the function that it calls to read the header.
- Repeats are ignored, datagrams that contradict each other are refused, a block is finished with as soon as it's known to have no packets left, and a damaged block isn't tried again.
- Neighbouring losses that one call gives up on make one run, whose cost doesn't grow with its length.
- The same loss is recognized in a block of any size, so a stream's schedules are reused. A decoder only forgets a schedule when it's full, and then forgets the one that it has gone longest without seeing.
- A refused datagram, setting or change of limit gets the right reason. Each failure has the right words, and `InvalidCode`, `WrongPacketCount`, `InvalidSettings`, `LimitRefused` and `PacketTooLong` have the right numbers.
- format.stet, which states the format for the proofs, means what this page says.

The tests also check the proved rules on real runs. They try every set of shards of every code up to 6 + 6. They compare the encoder with parities that were worked by hand, and the encoder, decoder and receiver with plain versions, on generated blocks, junk and bad links. They also give the receiver forged datagrams, and compare a sender whose limit changes with one whose limit doesn't.

## Streams in detail
| Call | What it does |
|-|-|
| `Sender.new(code, stream, limit)` | It takes a code of up to 255 shards, a 32-bit stream number, and a limit of up to 65,507. The limit needs room for the header, the code's overhang and a one-byte packet. |
| `sender.max_packet_size()` | It returns the present limit, less the 20-byte header and the code's overhang. |
| `sender.send(packet)` | It returns the packet's datagram, and after a block's kth packet its m parities too. A packet that's longer than `max_packet_size()` fails with `PacketTooLong`, and takes no number. |
| `sender.flush()` | It closes a block early, and returns its m parities. A block of c packets has the parities of the code c + m. |
| `Receiver.new(code, stream, limit, window)` | It takes the settings that the sender started with, and a window of k to 65,536 packets. |
| `receiver.receive(datagram)` | It returns the packets, and the runs of losses, that now come next. Once it knows that packet n was sent, it gives up on missing packets up to n − window. An exact repeat, or a datagram too late to help, returns nothing. |
| `receiver.stop_waiting()` | It hands over or gives up on every packet up to the highest that's known to have been sent. Call it at a deadline or at the end. The stream can go on. |

The receiver learns that a packet was sent from a datagram that *shows* it, unless it refuses or ignores that datagram. A packet's datagram shows that packet, and a parity shows its block's last. **A run of losses can be 2^62 packets long, so don't loop over one.**

`receive` refuses a datagram as `:over_limit`, `:cut`, `:padded`, `:other_stream(n)`, `:other_code`, `:bad_header` or `:conflicting`. Catch the failure and carry on.

### Changing the limit
When the path changes, call `sender.set_limit`. The limit can go down, and up again as far as the starting one, so start with the largest that you may want. `sender.limit` says what it is now. The receiver isn't told, and keeps the starting limit.

**Give a viewer who joins `sender.starting_limit()`, and not `sender.limit`.** A receiver that's made with a lowered limit works at first, and then refuses the longer datagrams once the limit goes back up.

```stet
import fec/zigzag { Code, Sender }

fn main() {
  code = Code.new(sources: 8, parities: 4)
  stream = u32(Random.below(1 << 32))
  var sender = Sender.new(code, stream, limit: 1472)
  var datagrams = sender.send(List.filled(1332, 0))

  // That packet's parities would be over the new limit, so its block has to be closed first.
  sender.set_limit(1232) catch :open_block_needs(_) {
    datagrams += sender.flush()
    sender.set_limit(1232)
  }

  Console.print("{datagrams.size} datagrams so far")
  Console.print("limit {sender.limit}, longest packet {sender.max_packet_size()}")
  Console.print("a viewer who joins needs {sender.starting_limit()}")
}
```

That prints `5 datagrams so far`, `limit 1232, longest packet 1092`, and `a viewer who joins needs 1472`.

A change takes effect at once. It gives no datagrams and doesn't close the block, and changing to the present limit does nothing. A refusal is the first of these `LimitRefused` that applies:

| Reason | When | n is |
|-|-|-|
| `:above_start(n)` | The limit is above the starting one. | The starting limit |
| `:too_low(n)` | It has no room for a one-byte packet. | The least limit that has |
| `:open_block_needs(n)` | The open block has a packet that's too long for it, so the parities still to come could be over it. A code with no parities never gets this. | The least limit that the block allows |

After `:open_block_needs`, flush and try again, or try again once the block has filled. Either way, that block's parities go out under the old limit, so a path that has already shrunk may drop them.

### Forged and corrupted datagrams
The stream number only keeps streams apart. One forged or corrupted datagram with a possible header can:
- have any bytes handed over as a packet that hasn't arrived yet, or make a repair give wrong packets
- make a block prove damaged, so that its missing packets stay missing
- get the real datagrams that it contradicts refused, since the first to arrive stays
- end the stream for that receiver, by naming a packet far ahead, which takes only one flipped bit.

The receiver can't tell that last one from a long outage. It reports everything a window behind that packet as lost, and then returns nothing for the real datagrams. **Only a new receiver recovers,** and `receiver.far_behind` is the sign to make one.

A datagram is *far behind* if the packet that it shows is a window or more below the highest that's known to have been sent. `far_behind` starts at 0, and counts such datagrams in a row, up to 2^63 − 1. Any other datagram sets it back to 0. A refused datagram leaves it alone, and so does `stop_waiting`.

```stet
import fec/zigzag { Code, Event, Receiver, Sender }

// More datagrams than the link is likely to deliver a window late, one after another.
const patience = 9

fn play(events: [Event]) {
  for event in events {
    if event is :packet(packet) { Console.print(packet.bytes.utf8_lossy()) }
  }
}

fn main() {
  code = Code.new(sources: 3, parities: 2)
  stream = u32(Random.below(1 << 32))
  var sender = Sender.new(code, stream, limit: 100), datagrams = List<List<u8>>()
  for ball in 0..9 { datagrams += sender.send("ball {ball}") }

  // The first datagram now names packet 16,777,216.
  datagrams[0][12] ^= 1

  var receiver = Receiver.new(code, stream, limit: 100, window: 6)
  for datagram in datagrams {
    events = receiver.receive(datagram) catch _ { continue }
    play(events)
    if receiver.far_behind >= patience {
      Console.print("starting again")
      receiver = Receiver.new(code, stream, limit: 100, window: 6)
    }
  }

  play(receiver.stop_waiting())
}
```

That prints `starting again`, and then balls 6, 7 and 8.

- **Delayed datagrams count too,** and so do late repeats, even ones that help a repair. So a healthy stream can raise the count for a while. Wait for more than your link would delay together.
- **The new receiver may report packets that the old one already has,** as packets or as lost, since it starts from packet 0. If your player mustn't play one twice, it has to skip those that it has played. Don't go by the old receiver's losses, which reach up to the corrupted number.

### The receiver's memory
**Allow `(window + k) * (4 * limit + 12 * m + 250)` bytes, and 3 MB more** for remembered schedules. That's 4.6 MB in all for 10 + 4 with a limit of 1,472 and a window of 256, and 17.4 GB at the very largest settings. It's for the peak, during calls as well as between them, whatever the receiver is sent.

The packets that a call returns are copies. The figure has room for one call's events, and any that your player keeps longer are extra.

**It was measured with Stet's own allocator, on x86-64 Linux,** and test/memory.sh says what it's made of. With another allocator, such as the malloc of a host in another language, measure it again.

## One block at a time
With a transport of your own, you can use the code directly.

```stet
import fec/zigzag { Code, Decoder, Shard }

fn main() {
  code = Code.new(sources: 3, parities: 2)
  packets: List<List<u8>> = [copy "Four!".bytes, copy "Dot ball.".bytes, copy "Out!".bytes]
  parities = code.encode(packets)

  // The packets are shards 0 to 2, and the parities are 3 and 4. Shards 0 and 2 get lost.
  var decoder = Decoder.new()
  restored = decoder.decode(code, [
    Shard { index: 4, bytes: parities[1] },
    Shard { index: 1, bytes: packets[1] },
    Shard { index: 3, bytes: parities[0] },
  ])

  for packet in restored { Console.print(packet.utf8_lossy()) }
}
```

That prints `Four!`, `Dot ball.` and `Out!`.

| Call | What it does |
|-|-|
| `Code.new(sources, parities)` | It chooses k and m. |
| `code.encode(packets)` | It returns the m parities. The packets are sent unchanged. |
| `code.max_overhang()` | It returns the most bytes by which a parity is longer than the longest packet. |
| `Decoder.new(max_schedules: 256)` | It makes a decoder. Keep it for the whole stream, so that it can reuse its schedules. |
| `decoder.decode(code, shards)` | It returns all the packets. |
| `Block.new(code)`, `block.add(index, bytes)` | These collect shards as they arrive. |
| `block.needed()`, `block.shard(index)` | These say how many more are needed, and return one that's here. |
| `decoder.repair(edit block)` | It puts the missing packets in the block, or fails as `decode` does. |

- **Your transport has to drop damaged shards,** as UDP's checksum does, since there's no checksum here either. It also has to carry each shard's block and index. The decoder notices if a parity that it uses is the wrong size, even one that's only padded with zeros. But damage that leaves the sizes and lengths possible gives wrong packets. That often includes a packet that was cut short, so make your receive buffer large enough for a parity, and deliver each shard at its exact length.
- **Both ends have to use the same code.** If k and m come from the network, limit them before you make a `Block` or call `decode`. A block takes 24 bytes for each shard, even one that hasn't arrived, which is 3 GB for the largest code.
- **Nothing here limits a shard's size,** so your transport has to.

## The format
A word is 8 bytes. A packet's *frame* is its length, as a little-endian word, and then its bytes. Parities 0, 1, 2, 3, 4… have the *slopes* 0, 1, −1, 2, −2…, and a parity is the XOR of all the frames, padded with zeros to one length, and each slid that many words further than the one before.

    slope 0     a0 a1 a2 a3          slope 1     a0 a1 a2 a3
              ^ b0 b1 b2 b3                    ^    b0 b1 b2 b3

If both packets are lost, `a0` is exposed on the right. That uncovers `b0` on the left, which uncovers `a1` on the right, and so on.

A parity is `8 * (1 + |slope| * (k - 1))` bytes longer than the longest packet. So **the overhang is at most `8 * (1 + (m / 2) * (k - 1))` bytes**, where `m / 2` rounds down. It grows with both k and m, so leave room for it in your datagrams. With packets of 1,316 bytes, the parities of 10 + 4 fit in the 1,472 bytes that UDP usually has room for, and some of those of 20 + 5 and 32 + 8 don't.

A stream's datagram is these 20 bytes, and then one shard. The numbers are big-endian.

| Offset | Bytes | Field |
|-:|-:|-|
| 0 | 2 | 0x5A01, which is "Z" and version 1 |
| 2 | 1 | k |
| 3 | 1 | m |
| 4 | 4 | The stream number |
| 8 | 8 | The number of the block's first packet, at most 2^62 |
| 16 | 1 | 0 for a packet. For a parity, the number of packets in its block, from 1 to k |
| 17 | 1 | The shard's position among the block's packets, or among its parities, from 0 |
| 18 | 2 | The shard's length |

## Speed
These times are from bench/stream.stet, which carries the longest packets that a limit of 1,472 allows across a link that loses one datagram in ten. They include parities and repairs, on one core of an Intel Xeon server with AVX-512. With AVX2, sending took up to 30% longer, and receiving up to 10%. **The package hasn't been timed on a phone.**

| k + m | Longest packet | Send a packet | Receive a packet |
|-|-:|-:|-:|
| 8 + 4 | 1,332 bytes | 190 ns | 290 ns |
| 10 + 4 | 1,300 bytes | 190 ns | 280 ns |
| 20 + 5 | 1,140 bytes | 170 ns | 250 ns |
| 32 + 8 | 452 bytes | 120 ns | 210 ns |

Parities after the eighth are slower, and so are blocks of fewer than four packets or of very short ones.

**A repair's time grows with the square of the losses, times the longest packet.** At 256 + 256, with one packet of 1 MiB and every packet lost, a repair took 26 seconds. A `Sender` can't make such a block, but a transport of your own can.

## Where things are
- **The code** is in this folder, and each file begins by saying what it's for. zigzag.stet lists the public names. For streams, start at sender.stet and receiver.stet, and for blocks at encode.stet and decoder.stet.
- **The claims** are on the functions that they're about, or in proved.stet if they span several calls. Their lemmas are in proofs/. `stet prove` checks them.
- **The tests** are in tests/, and beside a module for its private parts. The scripts in test/ run the largest blocks and streams, and check this page's examples and memory figure. `stet test --scripts` runs them all.
- **The benchmarks** are in bench/. stream.stet times a stream, and memory.stet measures a receiver. blocks.stet and main.stet time single blocks, and have their results at the top. Build one with `stet build bench/stream.stet -o tmp/stream`.
- **demo/main.stet** takes a block's shards one at a time, as a player would.
- **NOTES.md** has the rules that must always hold, and the finer ones that this page leaves out.
