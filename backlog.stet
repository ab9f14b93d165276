// The blocks that may still have packets to hand over. They're kept in order, so that crossing a
// gap between two of them takes one step, however many packets were lost there.

part proofs/backlog

import sorted { Entry, SortedMap }
import ./datagram { Header }
import ./decoder { Decoder, count_is_full }
import ./held { Held, has_what_is_owed, is_not_contradicted }
import ./rows { out_of_memory }
import ./sent { Sent }
import ./settings { Settings, max_shards, max_window }

// Each block's key is the number of its first packet.
pub type Backlog {
  pub readonly settings: Settings,
  blocks: SortedMap<Int, Held>,
  // Every block that begins before this packet is finished with, even one that was never heard of.
  pub readonly finished_before: Int = 0,
}
  claim @blocks.is_valid() and @finished_before >= 0
  claim every entry in @blocks.entries() {
    @finished_before <= entry.key <= 1 << 62
      and entry.value.is_valid(@settings)
      and entry.value.extent() >= 1
  }

  // No packet is in two blocks.
  claim every one in @blocks.entries() {
    every other in @blocks.entries() { other.key <= one.key or end_of(one) <= other.key }
  }

  // Dropping a block never makes room for another inside it.
  claim every method {
    every first: Int {
      if (old self).rules_out(first) { @rules_out(first) }
    }
  }

pub fn Backlog.new(settings: Settings) -> Backlog { Backlog { settings, blocks: SortedMap.new() } }

pub fn Backlog.count_blocks(self) -> Int { @blocks.size }

// One more than the number of the last packet that a block is known to have.
inline fn known_end(entry: Entry<Int, Held>) -> Int { entry.key + entry.value.extent() }

// Blocks don't overlap, so this is the only one that can have the packet with this number.
fn Backlog.latest_block(self, number: Int) -> read Entry<Int, Held>? {
  claim never panics
  claim if result is some(latest) { latest.key <= number and @blocks.entries().has(latest) }

  claim every entry in @blocks.entries() {
    entry.key > number or (result is some(latest) and entry.key <= latest.key)
  }

  var entries = @blocks.iter().at_most(number).descending()
  entries.next()
}

pub fn Backlog.packet(self, number: Int) -> [u8]? {
  claim never panics
  claim (result is not none) == @has(number)
  claim if result is some(bytes) { @holds(number, bytes) }

  entry = try @latest_block(number)
  entry.value.packet(number - entry.key)
}

// Returns the number of the first packet in `start..end` that's here, or else `end`.
pub fn Backlog.find_packet(self, start: Int, end: Int) -> Int {
  require start <= end
  claim never panics
  claim start <= result <= end and (result == end or @has(result))
  claim every number in start..result { not @has(number) }

  from = @latest_block(start)?.key else start
  for entry in @blocks.iter().at_least(from) {
    invariant every other in @blocks.entries() {
      _rest.entries().has(other) or lacks(other, start, end)
    }

    if entry.key >= end { break }
    for number in max(start, entry.key)..min(end, known_end(entry)) {
      invariant lacks(entry, start, number)

      if entry.value.packet(number - entry.key) is not none { return number }
    }
  }

  end
}

// Whether a datagram disagrees with its own block, or puts a packet in two blocks.
pub fn Backlog.contradicts(self, header: Header, shard: [u8]) -> Bool {
  claim never panics
  claim result == any entry in @blocks.entries() { clashes(entry, header, shard) }

  entry = @latest_block(header.end() - 1) else return false
  if entry.key == header.first { return entry.value.contradicts(header, shard) }
  known_end(entry) > header.first
}

pub fn Backlog.is_too_late(self, header: Header) -> Bool { header.first < @finished_before }

pub fn Backlog.add(edit self, edit decoder: Decoder, header: Header, shard: [u8]) {
  proved require @count_blocks() < max_window + max_shards
  proved require not @contradicts(header, shard) and not @is_too_late(header)
  proved require header.fits(@settings, shard.size) and shard.size <= @settings.max_shard()
  claim never panics except [out_of_memory, count_is_full]
  claim out_of_memory never called
  claim before count_is_full() { old decoder.schedules_built == 1 << 56 }
  claim @settings == old @settings and @finished_before == old @finished_before
  claim every end: Int {
    if (old self).ends_by(end) { @ends_by(max(end, header.end())) }
  }

  claim every first in header.first + 1..header.end() { @rules_out(first) }

  claim every sent: Sent {
    if (old self).follows(sent) and sent.allows(header, shard) { @follows(sent.after(header)) }
  }

  if not @blocks.has(header.first) { begin_block(edit @blocks, header.first) }
  edit held = @blocks.get(header.first) else panic("the block has been begun")
  held.add(edit decoder, @settings, header, shard)

  // The other blocks are as they were, and this one has only grown into a gap between them.
  spec grown = held
  prove every entry in (old self).blocks.entries() {
    entry.key == header.first
      or end_of(entry) <= header.first
      or header.first + grown.extent() <= entry.key
  }

  prove every entry in @blocks.entries() {
    if entry.key == header.first {
      identical(entry.value, grown)
    } else {
      (old self).blocks.entries().has(entry)
    }
  }
}

// This is a function of its own so that the prover can see that the map never fills up.
fn begin_block(edit blocks: SortedMap<Int, Held>, first: Int) {
  require blocks.size < max_window + max_shards
  proved require blocks.is_valid()
  claim never panics

  _ = blocks.put(first, Held.new())
}

// Finishes with the blocks that can't have packet `next` or a later one, and drops them.
pub fn Backlog.forget_before(edit self, next: Int) {
  require next >= 0
  claim never panics
  claim terminates
  claim @settings == old @settings
  claim max(old @finished_before, next - @settings.code.sources + 1)
    <= @finished_before
    <= max(old @finished_before, next)
  claim every entry in @blocks.entries() { (old self).blocks.entries().has(entry) }
  claim every entry in (old self).blocks.entries() {
    entry.key < @finished_before or @blocks.entries().has(entry)
  }

  claim every sent: Sent {
    if (old self).follows(sent) {
      @follows(sent)
        and (@finished_before <= max(old @finished_before, sent.first) or sent.end() <= next)
    }
  }

  boundary = @end_of_finished(next)
  while @blocks.first() is some(entry) and entry.key < boundary { _ = @blocks.pop_first() }
  @finished_before = boundary
}

// Where the finished blocks end, once the player has heard of every packet before `next`. That's
// past all that's known of each of them, so that no other block can begin inside one.
inline fn Backlog.end_of_finished(self, next: Int) -> Int {
  // The first way to finish is to begin k or more packets back, since no block is longer than k.
  // That needs no datagram of the block, but one that's held may be known to reach further.
  by_distance = max(@finished_before, next - @settings.code.sources + 1)
  latest = @latest_block(next) else return by_distance
  if latest.key < by_distance { return max(by_distance, known_end(latest)) }

  // The second is for a parity to have said where the block ends, and for the player to be there.
  if latest.value.is_closed() and known_end(latest) <= next { return known_end(latest) }

  // The latest block may have more to hand over, but all the earlier ones end by its start.
  latest.key
}

// The claims are written in terms of these definitions.

spec fn end_of(entry: Entry<Int, Held>) -> Int { entry.key + entry.value.extent() }

spec fn lacks(entry: Entry<Int, Held>, start: Int, end: Int) -> Bool {
  every number in start..end {
    not (entry.key <= number < end_of(entry)) or entry.value.packet(number - entry.key) is none
  }
}

spec fn clashes(entry: Entry<Int, Held>, header: Header, shard: [u8]) -> Bool {
  if entry.key == header.first { return entry.value.contradicts(header, shard) }
  entry.key < header.end() and header.first < end_of(entry)
}

// Whether the packet with this number has arrived or been rebuilt, and hasn't been dropped.
pub spec fn Backlog.has(self, number: Int) -> Bool {
  any entry in @blocks.entries() {
    entry.key <= number < end_of(entry) and entry.value.packet(number - entry.key) is not none
  }
}

pub spec fn Backlog.holds(self, number: Int, bytes: [u8]) -> Bool {
  any entry in @blocks.entries() {
    entry.key <= number < end_of(entry) and entry.value.packet(number - entry.key) == some(bytes)
  }
}

// Whether a block that began at this number would be too late, or would begin inside one that's
// held.
pub spec fn Backlog.rules_out(self, first: Int) -> Bool {
  first < @finished_before or any entry in @blocks.entries() { entry.key < first < end_of(entry) }
}

// Whether it has what has arrived of this block, unless it's finished with it, and has nothing else
// in the block's place.
pub spec fn Backlog.follows(self, sent: Sent) -> Bool {
  sent.is_within_limits()
    and 1 <= sent.packets.size <= @settings.code.sources
    and (every entry in @blocks.entries() {
      if entry.key == sent.first {
        entry.value.follows(sent)
      } else {
        end_of(entry) <= sent.first or entry.key >= sent.end()
      }
    })
    and (sent.first < @finished_before
      or sent.arrived.is_empty()
      or any entry in @blocks.entries() { entry.key == sent.first })
}

// Whether no block is known to have a packet with this number or a higher one.
pub spec fn Backlog.ends_by(self, end: Int) -> Bool {
  every entry in @blocks.entries() { end_of(entry) <= end }
}

// Whether it has at most this many blocks, this many packets' slots and this many shards.
pub spec fn Backlog.is_at_most(self, count: Int) -> Bool {
  @count_blocks() <= count
    and @blocks.entries().sum(entry => entry.value.extent()) <= count
    and @blocks.entries().sum(entry => entry.value.shards_here()) <= count
}
