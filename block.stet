// The shards of one block that a receiver has so far. Only `add` changes them, and it only fills
// gaps, so no other code can rewrite a packet that arrived.

part proofs/block

import ./ascending { ascends }
import ./code { Code }
import ./format { is_shard, parity_size }

pub type Block { pub readonly code: Code, slots: List<List<u8>?>, held: Size }
  where slots.size == code.sources + code.parities
  claim @held == @slots.count(slot => slot is not none)

// Each case has the shard's index.
pub type Rejected = no_such_shard(Int) | conflicting(Int)

pub Rejected is Shown {
  fn text(self) -> Text {
    match self {
      :no_such_shard(index) => "the code has no shard {index}"
      :conflicting(index) => "shard {index} is already here, with other bytes"
    }
  }
}

pub fn Block.new(code: Code) -> Block {
  claim never panics
  claim result.code == code and result.needed() == code.sources
  claim every index: Int { result.shard(index) is none }

  Block { code, slots: List.filled(code.shards(), none), held: 0 }
}

// Makes a block of shards that were collected elsewhere, with a slot for each index.
internal fn Block.of_slots(code: Code, take slots: List<List<u8>?>) -> Block {
  require slots.size == code.sources + code.parities
  claim result.code == code and result.slots == old slots

  held = slots.count(slot => slot is not none)
  Block { code, slots, held }
}

internal fn Block.into_slots(take self) -> List<List<u8>?> {
  claim result == old @slots

  take @slots
}

// Keeps a shard, without copying it. Networks repeat packets, so an exact repeat is ignored. One
// that differs is refused, since one of the two is damaged or belongs to another block.
pub fn Block.add(edit self, index: Int, take bytes: List<u8>) fails Rejected {
  claim never panics
  claim terminates
  claim @keeps_all_of(old self)
  claim if not (0 <= index < @code.sources + @code.parities) {
    fails :no_such_shard(named) and named == index
  } else if (old self).shard(index) is some(earlier) and earlier != old bytes {
    fails :conflicting(named) and named == index
  } else {
    succeeds
  }

  claim if succeeds { @shard(index) is some(kept) and kept == old bytes }
  claim if fails { identical(self, old self) }
  claim every other: Int { other == index or @shard(other) == (old self).shard(other) }

  if not (0 <= index < @slots.size) { fail :no_such_shard(index) }
  if @slots[index] is some(earlier) {
    if earlier != bytes { fail :conflicting(index) }
    return
  }

  @slots[index] = bytes
  @held += 1
}

// Returns a shard if it's here, so a packet can be played before its block is complete.
pub fn Block.shard(self, index: Int) -> read List<u8>? {
  claim never panics

  slot = try @slots.get(index)
  try slot
}

internal inline fn Block.has(self, index: Size) -> Bool {
  require index < @code.sources + @code.parities

  @slots[index] is not none
}

// Returns a shard's bytes, or no bytes if it's missing.
internal inline fn Block.bytes_of(self, index: Size) -> [u8] {
  require index < @code.sources + @code.parities

  if @slots[index] is some(bytes) { bytes[..] } else { [] }
}

// How many more shards it takes to have all the packets. Any that aren't here yet will do.
pub fn Block.needed(self) -> Size {
  claim never panics
  claim result == max(0, @code.sources - @shards_here())

  max(0, @code.sources - @held)
}

// Moves the packets out of a block that has them all.
internal fn Block.into_packets(take self) -> List<List<u8>> {
  proved require every source in 0..@code.sources { @shard(source) is not none }
  claim result.size == old @code.sources
  claim every source, packet in result { (old self).shard(source) == some(packet) }

  var slots = take @slots, packets = List<List<u8>>()
  slots.truncate(@code.sources)
  packets.reserve_exact(slots.size)
  for slot in take slots { packets.push(slot else panic("the block has been repaired")) }
  packets
}

// The claims are written in terms of these definitions.

pub spec fn Block.shards_here(self) -> Int { @slots.count(slot => slot is not none) }

// Whether every shard of the earlier block is still here, byte for byte.
pub spec fn Block.keeps_all_of(self, earlier: Block) -> Bool {
  @code == earlier.code
    and every index, slot in earlier.slots { slot is none or @slots[index] == slot }
}

// Whether no shard is longer than this.
pub spec fn Block.is_within(self, size: Int) -> Bool {
  every index in 0..@code.shards() { @contents(index).size <= size }
}

// Whether every shard that's here is intact, and was sent for these packets.
pub spec fn Block.is_from(self, packets: [List<u8>]) -> Bool {
  packets.size == @code.sources and every index in 0..@code.shards() {
    @shard(index) is none or is_shard(packets, index, @contents(index))
  }
}

pub spec fn Block.has_all(self, packets: [List<u8>]) -> Bool {
  every source, packet in packets { @shard(source) == some(packet) }
}

// Whether a sender of the block's packets would have made this parity the size that it is here.
pub spec fn Block.has_size_right(self, parity: Int) -> Bool {
  @contents(@code.sources + parity).size == parity_size(@packets_here(), parity)
}

// The indexes of the missing packets, in order.
pub spec fn Block.lost(self) -> [Int] { @missing(@code.sources) }

// The numbers of the parities that are here, in order. The first parity is number 0.
pub spec fn Block.parities_here(self) -> [Int] { @arrived(@code.parities) }

// Those of the first `count` packets that are missing.
pub spec fn Block.missing(self, count: Int) -> [Int] {
  require 0 <= count <= @code.sources
  claim ascends(result) and result.size <= count
  claim every source in result { 0 <= source < count and @shard(source) is none }
  claim every source in 0..count { @shard(source) is not none or result.has(source) }

  if count == 0 { return [] }
  @missing(count - 1) + if @shard(count - 1) is none { [count - 1] } else { [] }
}

// Those of the first `count` parities that are here.
pub spec fn Block.arrived(self, count: Int) -> [Int] {
  require 0 <= count <= @code.parities
  claim ascends(result)
  claim every parity in result {
    0 <= parity < count and @shard(@code.sources + parity) is not none
  }

  claim every parity in 0..count { @shard(@code.sources + parity) is none or result.has(parity) }

  if count == 0 { return [] }
  @arrived(count - 1) + if @shard(@code.sources + count - 1) is none { [] } else { [count - 1] }
}

// The packets, with no bytes in place of each one that's missing.
pub spec fn Block.packets_here(self) -> [[u8]] {
  opaque

  claim result.size == @code.sources
  claim every source, packet in result { packet == @contents(source) }

  range_list(0, @code.sources).map(source => @contents(source))
}

// A shard's bytes, or no bytes if it's missing.
pub spec fn Block.contents(self, index: Int) -> [u8] {
  if 0 <= index < @slots.size and @slots[index] is some(bytes) { bytes } else { [] }
}
