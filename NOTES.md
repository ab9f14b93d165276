# Notes

## Open questions
None.

## Rules that must always hold
1. Any k different shards of a block of k packets give me all my packets back, byte for byte and at their original lengths.
2. No parity is longer than my longest packet by more than the stated bound.
3. A packet that arrived is never rewritten.
4. If I have too few shards, I'm told exactly how many more I need. A shard that arrives twice counts once.
5. A schedule that was remembered gives the same packets as a new one, whatever was decoded before.
6. Nothing that arrives from the network can crash my player.
7. Whatever arrives, my receiver stays within the memory that README.md says to allow for its settings.
8. A call that fails changes none of my shards, and a refused datagram or change of limit leaves my receiver or sender exactly as it was.
9. Whatever is lost, repeated or reordered, my player hears of each packet at most once, in order and with none skipped: exactly as sent, or as lost. It's never lost if it, or enough of its block, arrived before it was given up.
10. No datagram that I send is over my limit, as it is at that moment.
11. However often I change the limit, my player carries on with the same receiver, which never refuses an intact datagram of mine, and repairs as much as it would have.
12. If every datagram that I give my receiver is far behind, it says so, with the exact count.
13. A datagram whose block begins inside one that's finished with never changes what my player hears.

## Other rules
### Blocks
- A code has 1 to 2^26 sources and 0 to 2^26 parities. The upper limit keeps the overhang within a Size. Packets may have any length, including 0.
- A `Block`, or `decode`, ignores an exact repeat of a shard. A repeat with other bytes is `:conflicting`, and the first stays. An index outside the code is `:no_such_shard`.
- A repair doesn't look at the parities that it has no need of, and doesn't encode its packets again to check them. If no packet is lost, it looks at no parity.
- A decoder's workspace keeps the bytes of the last packets that it rebuilt, until they're overwritten or the decoder is dropped. No call returns them.

### Streams
- A receiver never takes its code from the network.
- Settings with several faults get the first of `:too_many_shards`, `:limit_too_high`, `:limit_too_low` and `:bad_window`.
- A packet has to leave room for the overhang bound even if the code has no parities.
- The open block holds the limit up even if its parities would fit were it flushed now, since it may still fill.
- A datagram with several faults gets the first that's found, in this order: it's over the limit, it's shorter than a header, its first two bytes are wrong, its stream is, its code is, its length is, the rest of its header is, or it contradicts what's held.
- A packet that's longer than the starting limit allows, or a parity that's too long or too short for any such packets, is `:bad_header`, even if its datagram is within the limit.
- A datagram contradicts what's held if it has other bytes for a shard that's held or rebuilt, or if it disagrees about where a block begins or ends. A parity whose size doesn't suit the rest of its block is damage, and not a contradiction.
- A packet that was reported lost is never handed over, but its datagram still helps to repair the rest of its block.
- A block's packets are held until the receiver knows that the block has none left to hand over, and it's then finished with. Its parities are held until it's complete or proves damaged. After that they're too late to help, so one is ignored even if it differs from the first.
- A datagram for a block that begins before the end of one that's finished with is ignored, unless it contradicts one that's held. That end is as far as the block was known to reach when it was finished with, however that came about. A datagram that comes later doesn't move it, or an ignored one could break rule 13.
