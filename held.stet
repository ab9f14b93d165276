// What a receiver holds of one block. A Block can't do this job, since its code is fixed, and a
// flush may have ended the block at any packet.

part proofs/held

import ./block { Block, repair_adds_nothing_longer }
import ./datagram { Header }
import ./decoder { Decoder, count_is_full }
import ./format { is_parity, parity_is_unique }
import ./rows { out_of_memory }
import ./sent { Sent }
import ./settings { Settings }

type Slots = List<List<u8>?>

// A block is open until a parity says how many packets it has. Then it collects shards until it has
// that many, and gets one try at a repair, after which parities are no more use to it.
type Stage = open | collecting | tried

// `packets` has a slot for each packet that the block is known to have. `parities` only has slots
// while the block is collecting.
pub type Held { stage: Stage = :open, packets: Slots = [], parities: Slots = [] }

pub fn Held.new() -> Held { Held {} }

// How many packets the block is known to have.
pub fn Held.extent(self) -> Size { @packets.size }

// Whether it's known to have no more than that.
pub fn Held.is_closed(self) -> Bool { @stage != :open }

pub fn Held.packet(self, index: Int) -> [u8]? { bytes_at(@packets, index) }

fn bytes_at(slots: [List<u8>?], index: Int) -> [u8]? {
  slot = try slots.get(index)
  try slot
}

// Whether a datagram of this block disagrees about its end, or about a shard's bytes.
pub fn Held.contradicts(self, header: Header, shard: [u8]) -> Bool {
  if @is_closed() and header.extent() > @extent() { return true }
  if header.is_parity() and header.extent() < @extent() { return true }

  earlier = bytes_at(if header.is_parity() { @parities } else { @packets }, header.index)
  earlier is some(bytes) and bytes != shard
}

// Keeps a shard that doesn't contradict the others, if it's new and may be of use.
pub fn Held.add(edit self, edit decoder: Decoder, settings: Settings, header: Header, shard: [u8]) {
  proved require @is_valid(settings) and not @contradicts(header, shard)
  proved require header.fits(settings, shard.size) and shard.size <= settings.max_shard()
  claim never panics except [out_of_memory, count_is_full]
  claim out_of_memory never called
  claim before count_is_full() { old decoder.schedules_built == 1 << 56 }
  claim @is_valid(settings) and @extent() == max((old self).extent(), header.extent())
  claim every sent: Sent {
    if (old self).follows(sent) and header.first == sent.first and sent.allows(header, shard) {
      @follows(sent.after(header))
    }
  }

  @keep(settings, header, shard)
  if @stage == :collecting and @shards_here() >= @extent() { @repair(edit decoder, settings) }
}

fn Held.keep(edit self, settings: Settings, header: Header, shard: [u8]) {
  proved require @is_valid(settings) and not @contradicts(header, shard)
  proved require header.fits(settings, shard.size) and shard.size <= settings.max_shard()
  claim never panics
  claim @is_within(settings) and @extent() == max((old self).extent(), header.extent())
  claim every sent: Sent {
    if (old self).follows(sent) and header.first == sent.first and sent.allows(header, shard) {
      @follows(sent.after(header))
    }
  }

  @packets.grow_to(header.extent(), none)
  if not header.is_parity() {
    fill(edit @packets[header.index], shard)
  } else if @stage != :tried {
    @stage = :collecting
    @parities.grow_to(settings.code.parities, none)
    fill(edit @parities[header.index], shard)
  }
}

fn fill(edit slot: List<u8>?, shard: [u8]) {
  if slot is none { slot = copy shard }
}

fn Held.repair(edit self, edit decoder: Decoder, settings: Settings) {
  proved require @is_within(settings) and @stage == :collecting and @shards_here() >= @extent() >= 1
  claim never panics except [out_of_memory, count_is_full]
  claim out_of_memory never called
  claim before count_is_full() { old decoder.schedules_built == 1 << 56 }
  claim @is_valid(settings) and @extent() == (old self).extent()
  claim every sent: Sent {
    if (old self).follows(sent) { @follows(sent) }
  }

  count = @extent()
  var slots = replace(edit @packets, [])
  slots.append(replace(edit @parities, []))
  var block = Block.of_slots(settings.code.shortened(count), slots)
  spec arrived = block

  // The decoder's claims take over from here.
  prove arrived.is_within(settings.max_shard())
  prove every sent: Sent {
    if (old self).follows(sent) { arrived.is_from(sent.packets) }
  }

  // A damaged block's missing packets stay missing. Nothing says which shard is bad, so trying
  // again with more of them could rebuild wrong packets.
  {
    decoder.repair(edit block)
    proof repair_adds_nothing_longer(arrived, block, settings.max_shard())
  } catch e {
    if e is :too_few(_) { panic("the shards have been counted") }
  }

  // Intact shards are never called damaged.
  prove every sent: Sent {
    if (old self).follows(sent) { block.has_all(sent.packets) }
  }

  @stage = :tried
  @packets = block.into_slots()
  @packets.truncate(count)
  @packets.shrink_to_fit()
}

pub fn Held.shards_here(self) -> Int {
  @packets.count(slot => slot is not none) + @parities.count(slot => slot is not none)
}

// The claims are written in terms of these definitions.

// Between calls, a block that has enough shards has had its repair.
pub spec fn Held.is_valid(self, settings: Settings) -> Bool {
  @is_within(settings) and (@stage != :collecting or @shards_here() < @extent())
}

// Whether it has only what was sent, and has either all that has arrived or all the packets.
pub spec fn Held.follows(self, sent: Sent) -> Bool {
  count = sent.packets.size
  sent.is_within_limits()
    and @packets.size <= count
    and (@stage == :open or @packets.size == count)
    and (every index, slot in @packets {
      if slot is some(bytes) { bytes == sent.packets[index] }
    })
    and (every index, slot in @parities {
      if slot is some(bytes) { is_parity(sent.packets, index, bytes) }
    })
    and if @stage == :tried {
      every slot in @packets { slot is not none }
    } else {
      every index in sent.arrived {
        if index < count { is_full(@packets, index) } else { is_full(@parities, index - count) }
      }
    }
}

spec fn is_full(slots: [List<u8>?], index: Int) -> Bool {
  0 <= index < slots.size and slots[index] is not none
}

// It has no more slots than the code has shards, and each shard would fit in a datagram.
pub spec fn Held.is_within(self, settings: Settings) -> Bool {
  @packets.size <= settings.code.sources
    and @parities.size == (if @stage == :collecting { settings.code.parities } else { 0 })
    and are_at_most(@packets, settings.max_shard())
    and are_at_most(@parities, settings.max_shard())
}

spec fn are_at_most(slots: [List<u8>?], size: Int) -> Bool {
  every slot in slots {
    if slot is some(bytes) { bytes.size <= size }
  }
}
