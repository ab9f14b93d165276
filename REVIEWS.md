# Reviews

## 2027-01-09, of 2d8703d
One small bug, in the receiver's stated memory. Intact shards never gave a wrong or needlessly lost packet, and nothing panicked.

### Bug: a receiver can take more memory than README.md says to allow
- **Input:** the code 10 + 1, with a limit of 1,400 and a window of 65,536. Send the longest packets, of 1,372 bytes. Drop the first block, and give the receiver every later packet's datagram until the window is full, so that they all wait.
- **Right answer:** at most 134.9 MB. README.md says to allow `(window + k) * (1.25 * limit + 12 * m + 250)` bytes, which is 131.9 MB, and 3 MB for schedules.
- **What it did:** the process peaked at 139.7 to 141.5 MB in three runs, though no call returned a packet. With a tiny window it takes 0.4 MB.
- **Elsewhere:** the worst seen was 1 + 1 with a limit of 1,389, at 144 to 146 MB against 133.9. With a limit of 1,388 it took 99 MB. 1 + 1 is over for limits from 1,389 to about 1,500, including the usual 1,472, and so is 3 + 2 at 1,420. The codes 8 + 4, 10 + 4 and 32 + 8 were never over.

### For the owner to decide
README.md or NOTES.md names each of these gaps. Each was tried, and could hurt a user. The streams are 3 + 2 unless they say otherwise.
1. **Lowering the limit is usually refused in a stream of full packets.** At 8 + 4 with packets of 1,332 bytes, going from 1,472 to 1,232 is refused at seven of a block's eight positions, though the ticket says "at any point". The flush that's advised gives parities of 1,360 to 1,456 bytes. A path of 1,232 drops them all, so a packet lost from that block stays lost. This is NOTES.md's open question.
2. **One flipped bit can end a stream for good.** With the lowest bit of byte 12 flipped in packet 0's datagram, the receiver reports packets 0 to 16,777,210 lost. It then returns nothing for each real datagram, even after `stop_waiting`. It refuses none of them, so the player gets no sign that it needs a new receiver.
3. **A sender that restarts with the same stream number gives wrong packets, with no refusal.** The first sender's packet 0, and then the second's packet 1 and first parity, handed over `@yd}.` as packet 2, which neither had sent. If the receiver is further on, the new sender's packets are silently ignored. README.md says to choose a new number, but its examples use a constant.
4. **An empty `Block` of the largest code takes 3.2 GB,** so a caller that takes k and m from the network has to limit them.

The owner has already settled these two, which behave as described:
- With no checksum, one flipped bit in a parity gave `Gour!` for `Four!`, and a packet cut by a byte gave `Out!` for the lost `Out!!`.
- A parity with a bad length word left its block's missing packet lost, though an intact parity came next.

### What was tried
All of it ran in a separate program that imported the package.
- About 100,000 generated streams against a new model, with codes of up to 255 shards, loss, repeats, delays, flushes and `stop_waiting`. The limit changed throughout, to each boundary and to the least and greatest Int. Packets included empty ones, zeros, and copies of earlier datagrams.
- 40,000 blocks of up to 70 + 70, from shuffled, repeated and too few shards. 7,411 parities matched a Python version written from README.md. These blocks and the streams passed on the default, `--no-avx512` and `--min` builds.
- Every flipped bit and every cut of each datagram of a small stream, at every place in it. Events stayed in order.
- Times for lopsided codes, from 1 + 1,000,000 to 100,000 + 16, and for 64 MiB packets. The slowest was 1.2 s, to encode 1,000 + 1,000.
- Peak memory with full windows, for about 2,000 mixes of code, limit and arrivals.
- README.md's examples, bench/carry.stet, and an importer's release. Nothing ran on a phone or on ARM.

## 2027-01-09, of 708d4b3
Two small bugs: one needs a corrupted datagram, and the other is in the stated memory again. Intact shards never gave a wrong or needlessly lost packet, and nothing panicked.

### Bug 1: a datagram that overlaps a finished block is taken, if that block lost nothing
- **Input:** the code 3 + 2, with a limit of 100 and a window of 6. Send `ball 0` to `ball 8`. Give the receiver packets 0, 1 and 2, and their two parities. Next give it packet 4's datagram with the lowest bit of byte 15 flipped, so that its block begins at 2 and not 3. Then give it the other ten datagrams, intact and in order, and stop waiting.
- **Right answer:** the flipped datagram is ignored, and packets 3 to 8 come out as sent. NOTES.md says "A datagram for a block that begins before the end of one that's finished with is ignored", and packets 0 to 2 had all been handed over. That's just what happens if packet 1 is dropped, so that the first block needs a repair.
- **What it did:** it handed over `ball 4` as packet 3, refused all five real datagrams of the second block as `:conflicting`, and reported packets 4 and 5 lost.
- **How much it matters:** README.md warns that a corrupted datagram can do such harm. But NOTES.md rules this one out, and the rule fails on a link that loses nothing.

### Bug 2: a receiver takes more memory than README.md says to allow, if the packets' size changes
- **Input:** the code 8 + 4, with a limit of 4,096 and a window of 16,384. Send 32,768 packets of each of 989, 1,978, 2,967 and 3,956 bytes, in that order, as when a video's quality rises. Drop every sixteenth block whole, starting with the first, so that the window stays full.
- **Right answer:** at most 91.8 MB, which is README.md's formula and its 3 MB for schedules.
- **What it did:** the process grew by 101.3 MB in each of three runs, though no call returned more than 121 packets. With 3,956 bytes throughout, it grew by 64.9 MB.
- **Elsewhere:** the worst seen was a quarter over, at 86.7 MB against 69.4. That was with a limit of 3,000, and sizes that rose in 100 even steps. 10 + 4 goes over too. No run with a limit of 1,472 did.
- **Beside the last review's bug:** that one is still open, and needs no change of size. This one reaches the codes that it found were never over, and goes past the "nearly a tenth" that README.md now admits to. So try a fix on both inputs.

### For the owner to decide
The last review's four gaps still stand. These are named in README.md too, and each could hurt a user.
1. **With packets of one size, a parity from the wrong block can go unnoticed.** At 10 + 4 with 1,316 bytes and one loss, another block's first parity made `decode` return a wrong packet in 1,000 tries of 1,000. It did so even with the three other right parities there. Another block's second parity did in 111, and was `:damaged` in the rest. This follows from the settled choices of no checksum and the lowest parities alone, and only touches callers with a transport of their own.
2. **A viewer who is given `sender.limit` may work at first, and then get nothing.** At 10 + 4, a receiver made with the present limit of 1,232 played every packet until the sender went back to 1,472. It then refused all 140 datagrams of the next 100 full packets as `:over_limit`. README.md says to use the starting limit, but a sender has no call that returns it.
3. **A repair's time grows with the square of the losses, times the longest packet.** At 256 + 256, with one packet of 1 MiB, the rest of 20 bytes and all of them lost, encoding took 0.2 s and the repair took 26 s. With every packet of 1 MiB it took 28 s. A stream can't have such blocks.

### What was tried
All of it ran in separate programs that imported the package, and was aimed at what README.md lists as only tested.
- 40,000 generated streams, about three quarters of them with forged, cut, padded or flipped datagrams, against a Python model. It compared every event and every reason for a refusal, in 2.6 million calls, on the default and `--dev` builds. Bug 1 showed in 704 streams, and never without a forgery. With that one rule loosened, the model matched every call.
- 16,000 decodes against a plain list of remembered losses, with room for 1 to 2^63 − 1, indexes on both sides of 64, changing codes, and damaged or too few shards. `schedules_built` always matched.
- Memory in about 170 long runs, most with rising, falling or random packet sizes.
- Times for many losses at once, the steepest parities alone, and sizes on both sides of 64 KiB.
- A wrong code or index at one end, and a viewer who joins late.
- A wrapper built as a library for Android, iOS, Wasm and Python. Only the Python one was run, from four threads. Nothing ran on a phone or on ARM.
