# Notes

## Open questions
None.

## Rules that must always hold
1. Any k different shards of a block of k packets give me all my packets back, byte for byte and at their original lengths.
2. No parity is longer than my longest packet by more than the stated bound.
3. A packet that arrived is never rewritten.
4. If I have too few shards, I'm told exactly how many more I need. A shard that arrives twice counts once.
5. A schedule that was remembered gives the same packets as a new one, whatever was decoded before.
6. Nothing that arrives from the network can crash my player, and a call that fails changes none of my shards.
7. Whatever is lost, repeated or reordered, my player hears of each packet at most once, in order and with none skipped: exactly as sent, or as lost. It's never lost if it, or enough of its block, arrived before it was given up.
8. No datagram that I send is over my limit, as it is at that moment.
9. No datagram can crash my player, or grow the receiver's memory past a bound that its settings give.
10. However often I change the limit, my player carries on with the same receiver, which never refuses an intact datagram of mine, and repairs as much as it would have.
11. A change that's refused leaves my sender exactly as it was.
12. If every datagram that I give my receiver is far behind, it says so, with the exact count.
13. A datagram whose block begins inside one that's finished with never changes what my player hears.
14. My receiver stays within the memory that README.md says to allow.

## Other rules
- The owner has settled these: a word is 8 bytes, the overhang bound is README.md's, there's no checksum or re-encoding, a repair uses the lowest parities alone, no code is taken from the network, a parity of the wrong size is damage and not a contradiction, a damaged block isn't tried again, and a lower limit is refused while the open block has a packet that's too long for it.
- A code has 1 to 2^26 sources and 0 to 2^26 parities. The upper limit keeps the overhang within a Size. Packets may have any length, including 0.
- An exact repeat of a shard is ignored. A repeat with other bytes is refused as `:conflicting`, and the first stays. An index outside the code is refused as `:no_such_shard`. Either one makes `decode` fail.
- Fewer than k shards are always too few, even where the packets are so short that a search could recover them.
- With parities to spare, the decoder uses those with the lowest indexes, and doesn't look at the others. If no packet is lost, it looks at none.
- A parity that's in use has to be exactly the size that it was sent at. One that's padded with zeros is `:damaged`.
- `repair` rebuilds lost packets, and not lost parities.
- A full decoder forgets the loss pattern that it has gone longest without seeing.
- A decoder's workspace keeps the bytes of the last packets that it rebuilt, until they're overwritten or the decoder is dropped. No call returns them.

### Streams
- A stream's code has at most 255 shards, its limit is at most 65,507 bytes and has room for a one-byte packet, and its window is from k to 65,536. A packet may be as long as the limit, less the 20-byte header and the overhang bound, even if the code has no parities.
- A sender's limit can change to any that has room for a one-byte packet and isn't above the starting limit. It takes effect at once, gives no datagrams and doesn't close the block. The receiver keeps the starting limit.
- A change is also refused if the open block has a packet that the new limit wouldn't allow, unless the code has no parities. That's so even if the block's parities would fit were it flushed now, since it may still fill. A limit that has no room for a packet gets that reason first.
- Packets are numbered from 0. A block ends at its kth packet or at a flush, and then gives its m parities. A block of c packets is encoded as c + m, so any c of its datagrams restore it.
- The receiver repairs a block as soon as it has enough shards, and hands over each packet as soon as all the earlier ones have been handed over or reported lost.
- A packet's datagram shows that packet, and a parity shows its block's last. Showing packet n gives up on missing packets up to n − window, and stopping waiting gives up on all that have been shown. Neighbours that one call gives up on make one run.
- A datagram that isn't refused is far behind or not by the packet that it shows alone, even if it's a repeat, is ignored, or helps a repair. The count of them stops at 2^63 − 1, since going further would break rule 9.
- A packet that was reported lost is never handed over, but its datagram still helps to repair the rest of its block.
- A datagram contradicts what's held if it has other bytes for a shard that's held or rebuilt, or if it disagrees about where a block begins or ends. The first to arrive stays. A refusal changes nothing.
- A packet that's longer than the starting limit allows, or a parity that's too long or too short for any such packets, has a header that no sender would write, even if it's within the limit.
- A datagram for a block that begins before the end of one that's finished with is ignored, unless it contradicts one that's held. That end is as far as the block was known to reach when it was finished with, however that came about. A datagram that comes later doesn't move it, or an ignored one could break rule 13.
- A block's packets are held until the receiver knows that the block has none left to hand over. Its parities are held until it's complete or proves damaged. After that they're too late to help, so one is ignored even if it differs from the first.
