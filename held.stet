// What a receiver holds of one block. A Block can't do this job, since its code is fixed, and a
// flush may have ended the block at any packet.

import ./datagram { Header }

type Slots = List<List<u8>?>

// `packets` has a slot for each packet that the block is known to have. `is_closed` means that a
// parity has said that there are no more.
pub type Held { packets: Slots = [], pub readonly is_closed: Bool = false }

pub fn Held.new() -> Held { Held {} }

// How many packets the block is known to have.
pub fn Held.extent(self) -> Size { @packets.size }

pub fn Held.packet(self, index: Int) -> [u8]? {
  slot = try @packets.get(index)
  try slot
}

// Whether a datagram of this block disagrees about its end, or about a shard's bytes.
pub fn Held.contradicts(self, header: Header, shard: [u8]) -> Bool {
  if @is_closed and header.extent() > @extent() { return true }
  if header.is_parity() { return header.extent() < @extent() }
  @packet(header.index) is some(packet) and packet != shard
}

// Keeps a shard that doesn't contradict the others.
pub fn Held.add(edit self, header: Header, shard: [u8]) {
  @packets.grow_to(header.extent(), none)
  if header.is_parity() {
    @is_closed = true
  } else if @packets[header.index] is none {
    @packets[header.index] = copy shard
  }
}
