// Lemmas about the blocks that a receiver holds.

part of backlog

// Each block, and each shard, takes up at least one packet's number.
pub proof fn is_bounded(backlog: Backlog, end: Int) {
  require backlog.ends_by(end) and backlog.oldest <= end
  claim backlog.is_at_most(end - backlog.oldest)

  if backlog.count_blocks() > 0 { first_are_bounded(backlog, backlog.count_blocks()) }
}

proof fn first_are_bounded(backlog: Backlog, count: Int) {
  require 1 <= count <= backlog.count_blocks()

  spec entries = backlog.blocks.entries()
  spec numbers = end_of(entries[count - 1]) - backlog.oldest
  claim count <= numbers
  claim entries[..count].sum(entry => entry.value.extent()) <= numbers
  claim entries[..count].sum(entry => entry.value.shards_here()) <= numbers

  prove entries[count - 1].value.shards_here() <= entries[count - 1].value.extent()
  if count > 1 {
    first_are_bounded(backlog, count - 1)
    prove entries[count - 2].key < entries[count - 1].key
    prove end_of(entries[count - 2]) <= entries[count - 1].key
  }
}
