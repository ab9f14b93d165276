# Notes

## Open questions
- **How large is a word?** SPEC.md doesn't say. It's 8 bytes here, which a 64-bit phone XORs in one step. A smaller word would shrink the overhang in proportion, and take that many more steps to unzip.
- **What is "the stated bound"?** SPEC.md states none, so the package does: with k packets and m parities, no parity is more than `8 * (1 + (m / 2) * (k - 1))` bytes longer than the block's longest packet, where `m / 2` rounds down.

## Rules that must always hold
1. Any k different shards of a block of k packets give me all my packets back, byte for byte and at their original lengths.
2. No parity is longer than my longest packet by more than the stated bound.
3. A packet that arrived is never rewritten.
4. If I have too few shards, I'm told exactly how many more I need. A shard that arrives twice counts once.
5. A schedule that was remembered gives the same packets as a new one, whatever was decoded before.
6. Nothing that arrives from the network can crash my player, and a call that fails changes none of my shards.

## Other rules
- A code has 1 to 2^26 sources and 0 to 2^26 parities. The upper limit keeps the overhang within a Size. Packets may have any length, including 0.
- An exact repeat of a shard is ignored. A repeat with other bytes is refused as `:conflicting`, and the first stays. An index outside the code is refused as `:no_such_shard`. Either one makes `decode` fail.
- Fewer than k shards are always too few, even where the packets are so short that a search could recover them.
- With parities to spare, the decoder uses those with the lowest indexes, and doesn't look at the others. If no packet is lost, it looks at none.
- `repair` rebuilds lost packets, and not lost parities.
- A full decoder forgets the loss pattern that it has gone longest without seeing.
- A decoder's workspace keeps the bytes of the last packets that it rebuilt, until they're overwritten or the decoder is dropped. No call returns them.
