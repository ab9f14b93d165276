// Lemmas about what a receiver holds of one block.

part of held

pub proof fn has_what_is_owed(held: Held, settings: Settings, sent: Sent, number: Int) {
  require held.is_valid(settings) and held.follows(sent) and sent.is_owed(settings.code, number)
  claim number - sent.first < held.extent() and held.packet(number - sent.first) is not none

  // A block that's collecting has too few shards, so with enough it's open, and they're all
  // packets.
  if held.stage != :tried and not sent.arrived.has(number - sent.first) {
    slots = held.packets + held.parities
    counts_arrivals(slots, sent.arrived, sent.packets.size + settings.code.parities)
  }
}

proof fn counts_arrivals(slots: [List<u8>?], arrived: [Int], end: Int) {
  require end >= 0 and every index in arrived { is_full(slots, index) }
  claim range_list(0, end).count(index => arrived.has(index))
    <= slots[..min(end, slots.size)].count(slot => slot is not none)

  if end > 0 { counts_arrivals(slots, arrived, end - 1) }
}

pub proof fn is_not_contradicted(held: Held, sent: Sent, header: Header, shard: [u8]) {
  require held.follows(sent) and header.first == sent.first and sent.allows(header, shard)
  claim not held.contradicts(header, shard)

  if header.count > 0 and bytes_at(held.parities, header.index) is some(bytes) {
    parity_is_unique(sent.packets, header.index, bytes, shard)
  }
}
