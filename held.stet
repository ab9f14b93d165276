// What a receiver holds of one block. A Block can't do this job, since its code is fixed, and a
// flush may have ended the block at any packet.

import ./block { Block }
import ./code { Code }
import ./datagram { Header }
import ./decoder { Decoder }

type Slots = List<List<u8>?>

// A block is open until a parity says how many packets it has. Then it collects shards until it has
// that many, and gets one try at a repair, after which parities are no more use to it.
type Stage = open | collecting | tried

// `packets` has a slot for each packet that the block is known to have. `parities` only has slots
// while the block is collecting.
pub type Held { stage: Stage = :open, packets: Slots = [], parities: Slots = [] }

pub fn Held.new() -> Held { Held {} }

// How many packets the block is known to have.
pub fn Held.extent(self) -> Size { @packets.size }

// Whether it's known to have no more than that.
pub fn Held.is_closed(self) -> Bool { @stage != :open }

pub fn Held.packet(self, index: Int) -> [u8]? { bytes_at(@packets, index) }

fn bytes_at(slots: [List<u8>?], index: Int) -> [u8]? {
  slot = try slots.get(index)
  try slot
}

// Whether a datagram of this block disagrees about its end, or about a shard's bytes.
pub fn Held.contradicts(self, header: Header, shard: [u8]) -> Bool {
  if @is_closed() and header.extent() > @extent() { return true }
  if header.is_parity() and header.extent() < @extent() { return true }

  earlier = bytes_at(if header.is_parity() { @parities } else { @packets }, header.index)
  earlier is some(bytes) and bytes != shard
}

// Keeps a shard that doesn't contradict the others, if it's new and may be of use.
pub fn Held.add(edit self, code: Code, header: Header, shard: [u8]) {
  @packets.grow_to(header.extent(), none)
  if not header.is_parity() {
    fill(edit @packets[header.index], shard)
  } else if @stage != :tried {
    @stage = :collecting
    @parities.grow_to(code.parities, none)
    fill(edit @parities[header.index], shard)
  }
}

fn fill(edit slot: List<u8>?, shard: [u8]) {
  if slot is none { slot = copy shard }
}

pub fn Held.repair_if_ready(edit self, edit decoder: Decoder, code: Code) {
  count = @extent()
  if @stage != :collecting or count_full(@packets) + count_full(@parities) < count { return }

  var slots = replace(edit @packets, [])
  slots.append(replace(edit @parities, []))
  var block = Block.of_slots(code.shortened(count), slots)

  // A damaged block's missing packets stay missing. Nothing says which shard is bad, so trying
  // again with more of them could rebuild wrong packets.
  decoder.repair(edit block) catch e {
    if e is :too_few(_) { panic("the shards have been counted") }
  }

  @stage = :tried
  @packets = block.into_slots()
  @packets.truncate(count)
  @packets.shrink_to_fit()
}

fn count_full(slots: [List<u8>?]) -> Int { slots.count(slot => slot is not none) }
