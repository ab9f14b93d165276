// Lemmas about the blocks that a receiver holds.

part of backlog

// Each block, and each shard, takes up at least one packet's number.
pub proof fn is_bounded(backlog: Backlog, end: Int) {
  require backlog.ends_by(end) and backlog.finished_before <= end
  claim backlog.is_at_most(end - backlog.finished_before)

  if backlog.count_blocks() > 0 { first_are_bounded(backlog, backlog.count_blocks()) }
}

proof fn first_are_bounded(backlog: Backlog, count: Int) {
  require 1 <= count <= backlog.count_blocks()

  spec entries = backlog.blocks.entries()
  spec numbers = end_of(entries[count - 1]) - backlog.finished_before
  claim count <= numbers
  claim entries[..count].sum(entry => entry.value.extent()) <= numbers
  claim entries[..count].sum(entry => entry.value.shards_here()) <= numbers

  prove entries[count - 1].value.shards_here() <= entries[count - 1].value.extent()
  if count > 1 {
    first_are_bounded(backlog, count - 1)
    prove entries[count - 2].key < entries[count - 1].key
    prove end_of(entries[count - 2]) <= entries[count - 1].key
  }
}

pub proof fn has_its_packets(backlog: Backlog, sent: Sent, number: Int) {
  require backlog.follows(sent) and backlog.finished_before <= sent.first
  require sent.is_owed(backlog.settings.code, number)
  claim backlog.has(number)

  prove every entry in backlog.blocks.entries() {
    if entry.key == sent.first { backlog.has(number) }
  } by {
    has_what_is_owed(entry.value, backlog.settings, sent, number)
  }
}

pub proof fn holds_what_was_sent(backlog: Backlog, sent: Sent, number: Int, bytes: [u8]) {
  require backlog.follows(sent) and backlog.holds(number, bytes)
  claim sent.agrees(number, bytes)
}

pub proof fn accepts_what_was_sent(backlog: Backlog, sent: Sent, header: Header, shard: [u8]) {
  require backlog.follows(sent) and header.first == sent.first and sent.allows(header, shard)
  claim not backlog.contradicts(header, shard)

  prove every entry in backlog.blocks.entries() { not clashes(entry, header, shard) } by {
    if entry.key == sent.first { is_not_contradicted(entry.value, sent, header, shard) }
  }
}
