# Notes

## Open questions
- **How large is a word?** SPEC.md doesn't say. It's 8 bytes here, which a 64-bit phone XORs in one step. A smaller word would shrink the overhang in proportion, and take that many more steps to unzip. SPEC.md speaks of "a few extra bytes", but the overhang reaches 152 bytes for 10 + 4, 312 for 20 + 5 and 1,000 for 32 + 8. With video packets of 1,316 bytes, the last two don't fit in a usual datagram.
- **What is "the stated bound"?** SPEC.md states none, so the package does: with k packets and m parities, no parity is more than `8 * (1 + (m / 2) * (k - 1))` bytes longer than the block's longest packet, where `m / 2` rounds down.
- **How much damage should the decoder notice?** SPEC.md speaks only of lost shards, so it checks only sizes. Where most packets are full length, one that arrives cut short nearly always gives a wrong packet and no failure. Checking that the rebuilt packets give the same parities again would catch nearly all of those, for about the cost of encoding. Flipped bits would take a spare parity, or a checksum, which changes the format.
- **Should a bad parity be skipped when there are others?** The decoder uses the lowest parities, so one that's the wrong size makes the block `:damaged` even if k intact shards are there too, and higher parities never help. It could try the others, at the cost of more work on a damaged block.
- **May k and m come from the network?** The package takes it that they don't, or that the caller limits them. A block of the largest code takes 3 GB before any shard has arrived, which would break rule 6. The alternative is a much lower limit in `Code.new`.

## Rules that must always hold
1. Any k different shards of a block of k packets give me all my packets back, byte for byte and at their original lengths.
2. No parity is longer than my longest packet by more than the stated bound.
3. A packet that arrived is never rewritten.
4. If I have too few shards, I'm told exactly how many more I need. A shard that arrives twice counts once.
5. A schedule that was remembered gives the same packets as a new one, whatever was decoded before.
6. Nothing that arrives from the network can crash my player, and a call that fails changes none of my shards.

## Other rules
- A code has 1 to 2^26 sources and 0 to 2^26 parities. The upper limit keeps the overhang within a Size. Packets may have any length, including 0.
- An exact repeat of a shard is ignored. A repeat with other bytes is refused as `:conflicting`, and the first stays. An index outside the code is refused as `:no_such_shard`. Either one makes `decode` fail.
- Fewer than k shards are always too few, even where the packets are so short that a search could recover them.
- With parities to spare, the decoder uses those with the lowest indexes, and doesn't look at the others. If no packet is lost, it looks at none.
- A parity that's in use has to be exactly the size that it was sent at. One that's padded with zeros is `:damaged`.
- `repair` rebuilds lost packets, and not lost parities.
- A full decoder forgets the loss pattern that it has gone longest without seeing.
- A decoder's workspace keeps the bytes of the last packets that it rebuilt, until they're overwritten or the decoder is dropped. No call returns them.
