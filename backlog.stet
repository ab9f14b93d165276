// The blocks that may still have packets to hand over. They're kept in order, so that crossing a
// gap between two of them takes one step, however many packets were lost there.

import sorted { Entry, SortedMap }
import ./code { Code }
import ./datagram { Header }
import ./decoder { Decoder }
import ./held { Held }

// Each block's key is the number of its first packet. Every block that begins before `oldest` is
// finished with.
pub type Backlog { code: Code, blocks: SortedMap<Int, Held>, oldest: Int = 0 }

pub fn Backlog.new(code: Code) -> Backlog { Backlog { code, blocks: SortedMap.new() } }

// Blocks don't overlap, so this is the only one that can have the packet with this number.
fn Backlog.latest_block(self, number: Int) -> read Entry<Int, Held>? {
  var entries = @blocks.iter().at_most(number).descending()
  entries.next()
}

pub fn Backlog.packet(self, number: Int) -> [u8]? {
  entry = try @latest_block(number)
  entry.value.packet(number - entry.key)
}

// Returns the number of the first packet in `start..end` that's here, or else `end`.
pub fn Backlog.find_packet(self, start: Int, end: Int) -> Int {
  for entry in @blocks.iter().at_least(@latest_block(start)?.key else start) {
    if entry.key >= end { break }
    for number in max(start, entry.key)..min(end, entry.key + entry.value.extent()) {
      if entry.value.packet(number - entry.key) is not none { return number }
    }
  }

  end
}

// Whether a datagram disagrees with its own block, or puts a packet in two blocks.
pub fn Backlog.contradicts(self, header: Header, shard: [u8]) -> Bool {
  entry = @latest_block(header.end() - 1) else return false
  if entry.key == header.first { return entry.value.contradicts(header, shard) }
  entry.key + entry.value.extent() > header.first
}

pub fn Backlog.is_too_late(self, header: Header) -> Bool { header.first < @oldest }

pub fn Backlog.add(edit self, edit decoder: Decoder, header: Header, shard: [u8]) {
  edit held = @blocks.get_or_insert(header.first, Held.new())
  held.add(@code, header, shard)
  held.repair_if_ready(edit decoder, @code)
}

// Drops the blocks that can't have a packet with this number or a higher one.
pub fn Backlog.forget_before(edit self, next: Int) {
  @oldest = max(@oldest, next - @code.sources + 1)
  if @latest_block(next) is some(entry) {
    end = entry.key + entry.value.extent()
    @oldest = max(@oldest, if entry.value.is_closed() and end <= next { end } else { entry.key })
  }

  while @blocks.first() is some(entry) and entry.key < @oldest { _ = @blocks.pop_first() }
}
