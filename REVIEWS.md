# Reviews

## 2027-01-09, of 2d8703d
One small bug, in the receiver's stated memory. Intact shards never gave a wrong or needlessly lost packet, and nothing panicked.

### Bug: a receiver can take more memory than README.md says to allow
- **Input:** the code 10 + 1, with a limit of 1,400 and a window of 65,536. Send the longest packets, of 1,372 bytes. Drop the first block, and give the receiver every later packet's datagram until the window is full, so that they all wait.
- **Right answer:** at most 134.9 MB. README.md says to allow `(window + k) * (1.25 * limit + 12 * m + 250)` bytes, which is 131.9 MB, and 3 MB for schedules.
- **What it did:** the process peaked at 139.7 to 141.5 MB in three runs, though no call returned a packet. With a tiny window it takes 0.4 MB.
- **Elsewhere:** the worst seen was 1 + 1 with a limit of 1,389, at 144 to 146 MB against 133.9. With a limit of 1,388 it took 99 MB. 1 + 1 is over for limits from 1,389 to about 1,500, including the usual 1,472, and so is 3 + 2 at 1,420. The codes 8 + 4, 10 + 4 and 32 + 8 were never over.

### For the owner to decide
README.md or NOTES.md names each of these gaps. Each was tried, and could hurt a user. The streams are 3 + 2 unless they say otherwise.
1. **Lowering the limit is usually refused in a stream of full packets.** At 8 + 4 with packets of 1,332 bytes, going from 1,472 to 1,232 is refused at seven of a block's eight positions, though the ticket says "at any point". The flush that's advised gives parities of 1,360 to 1,456 bytes. A path of 1,232 drops them all, so a packet lost from that block stays lost. This is NOTES.md's open question.
2. **One flipped bit can end a stream for good.** With the lowest bit of byte 12 flipped in packet 0's datagram, the receiver reports packets 0 to 16,777,210 lost. It then returns nothing for each real datagram, even after `stop_waiting`. It refuses none of them, so the player gets no sign that it needs a new receiver.
3. **A sender that restarts with the same stream number gives wrong packets, with no refusal.** The first sender's packet 0, and then the second's packet 1 and first parity, handed over `@yd}.` as packet 2, which neither had sent. If the receiver is further on, the new sender's packets are silently ignored. README.md says to choose a new number, but its examples use a constant.
4. **An empty `Block` of the largest code takes 3.2 GB,** so a caller that takes k and m from the network has to limit them.

The owner has already settled these two, which behave as described:
- With no checksum, one flipped bit in a parity gave `Gour!` for `Four!`, and a packet cut by a byte gave `Out!` for the lost `Out!!`.
- A parity with a bad length word left its block's missing packet lost, though an intact parity came next.

### What was tried
All of it ran in a separate program that imported the package.
- About 100,000 generated streams against a new model, with codes of up to 255 shards, loss, repeats, delays, flushes and `stop_waiting`. The limit changed throughout, to each boundary and to the least and greatest Int. Packets included empty ones, zeros, and copies of earlier datagrams.
- 40,000 blocks of up to 70 + 70, from shuffled, repeated and too few shards. 7,411 parities matched a Python version written from README.md. These blocks and the streams passed on the default, `--no-avx512` and `--min` builds.
- Every flipped bit and every cut of each datagram of a small stream, at every place in it. Events stayed in order.
- Times for lopsided codes, from 1 + 1,000,000 to 100,000 + 16, and for 64 MiB packets. The slowest was 1.2 s, to encode 1,000 + 1,000.
- Peak memory with full windows, for about 2,000 mixes of code, limit and arrivals.
- README.md's examples, bench/carry.stet, and an importer's release. Nothing ran on a phone or on ARM.
