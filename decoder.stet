// The receiver's side.

import lru { Lru }
import ./block { Block, Rejected }
import ./code { Code, Count, word_size }
import ./mix { mix_frame, read_frame }
import ./schedule { Lane, Pattern, Schedule }
import ./unzip { Rows }

// Keep one for a whole stream, so that it can reuse its schedules. It works with any code.
pub type Decoder {
  schedules: Lru<Pattern, Schedule>,
  // How many repairs had to work out their schedule.
  pub readonly schedules_built: Size = 0,
}

// A packet or a parity, with its number in the block.
pub data Shard { index: Int, bytes: List<u8> }

pub type MaxSchedules = Int where it >= 1

// `too_few` has the number of shards that are still needed. `damaged` means that the shards' sizes,
// or the lengths that they give, show that they aren't all intact and from one block. There's no
// checksum, so other damage gives wrong packets.
pub type Unrecoverable = too_few(Size) | damaged

pub Unrecoverable is Shown {
  fn text(self) -> Text {
    match self {
      :too_few(more) => "the block needs {more.with_noun("more shard", "more shards")}"
      :damaged => "the shards are damaged, or aren't all from one block"
    }
  }
}

// The decoder remembers the schedules of the loss patterns that it has seen most recently.
pub fn Decoder.new(max_schedules: MaxSchedules = 256) -> Decoder {
  Decoder { schedules: Lru.new(max_entries: max_schedules, max_weight: 0) }
}

// Returns all of a block's packets, in order, from the shards that arrived, in any order. To take
// shards one at a time, use a Block and `repair`.
pub fn Decoder.decode(edit self, code: Code, take shards: List<Shard>) -> List<List<u8>>
    fails Rejected | Unrecoverable {
  var block = Block.new(code)
  for shard in take shards { block.add(shard.index, shard.bytes) }
  @repair(edit block)
  block.into_packets()
}

// Rebuilds a block's missing packets, so that block.shard(i) has each of them. After a failure the
// block is as it was, so more shards can be added.
pub fn Decoder.repair(edit self, edit block: Block) fails Unrecoverable {
  if block.needed() > 0 { fail :too_few(block.needed()) }
  pattern = pattern_of(block)
  if pattern.lost.is_empty() { return }

  packets = rebuild(block, @schedule_for(pattern))
  for i, packet in take packets {
    block.add(pattern.lost[i], packet) catch _ { panic("a lost packet's place is empty") }
  }
}

fn Decoder.schedule_for(edit self, pattern: Pattern) -> edit Schedule {
  if @schedules.find_index(pattern) is some(index) { return @schedules.value(index) }

  @schedules_built += 1
  _ = @schedules.put(pattern, Schedule.new(pattern), weight: 0)
  @schedules.lookup(pattern) else panic("an entry that weighs nothing is always stored")
}

// If there are parities to spare, this picks the first, which have the gentlest slopes.
fn pattern_of(block: Block) -> Pattern {
  require block.needed() == 0

  var lost = List<Count>(), parities = List<Count>()
  for source in 0..block.code.sources {
    if block.shard(source) is none { lost.push(source) }
  }

  for parity in 0..block.code.parities {
    if parities.size == lost.size { break }
    if block.shard(block.code.sources + parity) is not none { parities.push(parity) }
  }

  Pattern { lost, parities }
}

// Returns the lost packets, in order.
fn rebuild(block: Block, schedule: Schedule) -> List<List<u8>> fails Unrecoverable {
  frame_size = word_size + longest_packet(block, schedule.lanes)
  var rows = Rows.new(schedule, frame_size)
  for i, lane in schedule.lanes { isolate_lost(block, lane, edit rows.frame(schedule, i)) }
  rows.unzip(schedule)

  List.filled_by(schedule.lanes.size, i => {
    packet = read_frame(rows.frame(schedule, i)[..frame_size]) else fail Unrecoverable.damaged
    copy packet
  })
}

// Returns the length of the block's longest packet, which each parity's size gives away.
fn longest_packet(block: Block, lanes: [Lane]) -> Size fails Unrecoverable {
  require not lanes.is_empty()

  longest = Size.of(size_without_overhang(block, lanes[0])) else fail :damaged
  if lanes.any(lane => size_without_overhang(block, lane) != longest) { fail :damaged }
  for source in 0..block.code.sources {
    if block.shard(source) is some(packet) and packet.size > longest { fail :damaged }
  }

  longest
}

fn size_without_overhang(block: Block, lane: Lane) -> Int {
  parity_of(block, lane).size - block.code.overhang(lane.parity)
}

// Fills a row of zeros with the stretch of the lane's parity that its packet lies in, and takes out
// the packets that arrived. What's left is a mix of lost packets alone.
simd fn isolate_lost(block: Block, lane: Lane, edit row: [u8]) {
  start = block.code.offset(lane.parity, lane.source)

  // A row is whole words, and a parity may stop short of that.
  stretch = parity_of(block, lane)[start..].first_items(row.size)
  row[..stretch.size].copy_from(stretch)

  for source in 0..block.code.sources {
    if block.shard(source) is some(packet) {
      mix_frame(edit row, packet, block.code.offset(lane.parity, source) - start)
    }
  }
}

fn parity_of(block: Block, lane: Lane) -> [u8] {
  block.shard(block.code.sources + lane.parity) else panic("a lane's parity has arrived")
}
