// Rebuilds a block's lost packets from its other shards, and remembers the schedules for doing so.

import lru { Lru }
import ./block { Block, Rejected, counts_by_index }
import ./code { Code, word_size }
import ./format { is_shard }
import ./isolate { has_parity, isolate_lost, longest_by, parity_of, sizes_fit }
import ./loss { Loss }
import ./mix { read_frame }
import ./puzzle {
  Puzzle, answer_fits_its_parities, answer_has_its_packets, intact_block_is_solved, is_for,
}
import ./rows { Rows, is_vast, out_of_memory }
import ./schedule { Lane, Schedule }
import ./unzip { row_has_packet, unzip }

// Keep one for a whole stream, so that it can reuse its schedules. It works with any code.
pub type Decoder {
  schedules: Lru<Loss, Schedule>,
  rows: Rows,
  // How many repairs had to work out their schedule.
  pub readonly schedules_built: Size = 0,
}
  claim lru.is_well_formed(@schedules) and @schedules.max_weight == 0
  // It never holds more schedules than it was made for.
  claim lru.is_within_limits(@schedules)
  claim every method { @schedules.max_entries == old @schedules.max_entries }
  claim every entry in @schedules.entries {
    entry.key.is_valid() and identical(entry.value, Schedule.new(entry.key.pattern()))
  }
  claim every entry in @schedules.entries { covers(entry.value, entry.key) }
  // Between blocks, the workspace is at most 64 KiB, however the last repair ended.
  claim @rows.bytes.size + 8 * @rows.starts.size <= 64 << 10

// A packet or a parity, with its number in the block.
pub data Shard { index: Int, bytes: List<u8> }

pub type MaxSchedules = Int where it >= 1

// `too_few` has the number of shards that are still needed. `damaged` means that the shards' sizes,
// or the lengths that they give, show that they aren't all intact and from one block. There's no
// checksum, so other damage gives wrong packets.
pub type Unrecoverable = too_few(Size) | damaged

pub Unrecoverable is Shown {
  fn text(self) -> Text {
    match self {
      :too_few(more) => "the block needs {more.with_noun("more shard", "more shards")}"
      :damaged => "the shards are damaged, or aren't all from one block"
    }
  }
}

// The decoder remembers the schedules of the loss patterns that it has seen most recently.
pub fn Decoder.new(max_schedules: MaxSchedules = 256) -> Decoder {
  claim never panics
  claim result.schedules.max_entries == max_schedules and result.schedules_built == 0

  Decoder { schedules: Lru.new(max_entries: max_schedules, max_weight: 0), rows: Rows.new() }
}

// Returns all of a block's packets, in order, from the shards that arrived, in any order. To take
// shards one at a time, use a Block and `repair`.
pub fn Decoder.decode(edit self, code: Code, take shards: List<Shard>) -> List<List<u8>>
    fails Rejected | Unrecoverable {
  claim never panics except [out_of_memory, count_is_full]
  claim before count_is_full() { old @schedules_built == 1 << 56 }
  claim before out_of_memory() {
    any shard in old shards { is_vast(code, shard.bytes.size) }
  }

  claim terminates
  claim if succeeds {
    result.size == code.sources and every shard in old shards {
      shard.index >= code.sources or (shard.index >= 0 and result[shard.index] == shard.bytes)
    }
  }

  claim fails Rejected == not are_acceptable(code, old shards)
  claim if fails Rejected(reason) { is_true_of(reason, code, old shards) }

  spec lacking = code.sources - count_different(code, old shards)
  claim if are_acceptable(code, old shards) {
    if lacking > 0 { fails :too_few(more) and more == lacking } else { never fails :too_few(_) }
  }

  // Enough intact shards give back the packets that were sent.
  claim every packets: List<List<u8>> {
    if lacking <= 0 and are_acceptable(code, old shards) and are_from(code, old shards, packets) {
      succeeds and result == packets
    }
  }

  // Even from damaged shards, it gives what `repair` makes of a block that has just those shards.
  claim every same: Block {
    if same.code == code and has_just(same, old shards) {
      if same.needed() > 0 {
        fails :too_few(more) and more == same.needed()
      } else if Loss.of(same) is some(loss) {
        puzzle = Puzzle.of(same, Schedule.new(loss.pattern()))
        if puzzle.has_answer() { succeeds and puzzle.gives(result) } else { fails :damaged }
      } else {
        succeeds and same.has_all(result)
      }
    }
  }

  var block = collect(code, shards)
  prove every same: Block {
    if same.code == code and has_just(same, old shards) { identical(same, block) }
  }

  prove every packets: List<List<u8>> {
    if are_from(code, old shards, packets) { block.is_from(packets) }
  }

  spec arrived = block
  @repair(edit block)
  spec repaired = block
  restored = block.into_packets()
  proof if Loss.of(arrived) is some(loss) {
    answer_has_its_packets(Puzzle.of(arrived, Schedule.new(loss.pattern())), repaired, restored)
  }

  restored
}

fn collect(code: Code, take shards: List<Shard>) -> Block fails Rejected {
  claim succeeds == are_acceptable(code, old shards)
  claim if fails Rejected(reason) { is_true_of(reason, code, old shards) }
  claim if succeeds { result.code == code and has_just(result, old shards) }
  claim if succeeds { result.shards_here() == count_different(code, old shards) }

  spec given = shards
  var block = Block.new(code)
  for at, shard in take shards {
    invariant block.code == code and has_just(block, given[..at])

    block.add(shard.index, shard.bytes)
  }

  proof {
    counts_by_index(block)
    count_same(
      range_list(0, code.shards()),
      index => block.shard(index) is not none,
      index => has_index(given, index),
    )
  }

  block
}

// Rebuilds a block's missing packets, so that block.shard(i) has each of them. After a failure the
// block is as it was, so more shards can be added.
pub fn Decoder.repair(edit self, edit block: Block) fails Unrecoverable {
  claim never panics except [out_of_memory, count_is_full]
  claim before count_is_full() { old @schedules_built == 1 << 56 }
  claim before out_of_memory() { has_vast_shard(old block) }
  claim terminates
  claim block.keeps_all_of(old block)
  claim if fails { identical(block, old block) }
  claim if succeeds {
    every source in 0..block.code.sources { block.shard(source) is not none }
  }

  spec lacking = old block.code.sources - (old block).shards_here()
  claim if lacking > 0 { fails :too_few(more) and more == lacking } else { never fails :too_few(_) }

  // Enough intact shards give back the packets that were sent.
  claim every packets: List<List<u8>> {
    if lacking <= 0 and (old block).is_from(packets) { succeeds and block.has_all(packets) }
  }

  // No packets come back that the sizes of the parities in use rule out.
  claim if succeeds {
    every parity in (old block).parities_here().first_items((old block).lost().size) {
      block.has_size_right(parity)
    }
  }

  // The answer depends on the block alone, and not on anything that the decoder holds.
  claim if lacking <= 0 {
    if Loss.of(old block) is some(loss) {
      puzzle = Puzzle.of(old block, Schedule.new(loss.pattern()))
      if puzzle.has_answer() { succeeds and puzzle.is_answer(block) } else { fails :damaged }
    } else {
      succeeds and identical(block, old block)
    }
  }

  // It only works out a schedule that it doesn't have, and then it keeps it.
  claim if lacking <= 0 and Loss.of(old block) is some(loss) {
    @knows(loss)
      and @schedules_built == old @schedules_built + if (old self).knows(loss) { 0 } else { 1 }
  } else {
    @schedules_built == old @schedules_built
  }

  if block.needed() > 0 { fail :too_few(block.needed()) }
  loss = Loss.of(block) else return
  entry = @remember(loss)
  rebuild(edit block, @schedules.entries[entry].value, edit @rows) catch e {
    @rows.free_if_large()
    fail e
  }

  @rows.free_if_large()
}

// Returns the index of the entry that has the loss's schedule.
fn Decoder.remember(edit self, loss: Loss) -> Size {
  proved require loss.is_valid()
  claim before count_is_full() { old @schedules_built == 1 << 56 }
  claim result < @schedules.entries.size
    and identical(@schedules.entries[result].value, Schedule.new(loss.pattern()))
  claim covers(@schedules.entries[result].value, loss)
  claim @knows(loss)
    and @schedules_built == old @schedules_built + if (old self).knows(loss) { 0 } else { 1 }

  if @schedules.find_index(loss) is some(entry) { return entry }

  @schedules_built = Size.of(@schedules_built + 1) else count_is_full()
  schedule = Schedule.new(loss.pattern())
  prove covers(schedule, loss)
  _ = @schedules.put(loss, schedule, weight: 0)
  @schedules.peek_index(loss) else panic("an entry that weighs nothing is always stored")
}

// This takes 2^56 schedules, which is two thousand years of one every microsecond.
pub fn count_is_full() -> never { panic("the count of schedules has overflowed") }

// Adds the lost packets to the block: all of them, or none.
fn rebuild(edit block: Block, schedule: Schedule, edit rows: Rows) fails Unrecoverable {
  proved require is_for(schedule, block)
  claim before out_of_memory() { has_vast_shard(old block) }
  spec puzzle = Puzzle.of(old block, schedule)
  claim if puzzle.has_answer() { succeeds and puzzle.is_answer(block) } else { fails :damaged }
  claim block.keeps_all_of(old block)
  claim if fails { identical(block, old block) }
  claim if succeeds {
    every lane in schedule.lanes { block.has_size_right(lane.parity) }
  }

  claim every packets: List<List<u8>> {
    if (old block).is_from(packets) { succeeds and block.has_all(packets) }
  }

  prove every packets: List<List<u8>> {
    if block.is_from(packets) {
      puzzle.has_answer()
        and every i, lane in schedule.lanes { puzzle.packet(i) == packets[lane.source] }
    }
  } by {
    intact_block_is_solved(block, schedule, packets)
  }

  longest = longest_packet(block, schedule.lanes)
  frame_size = word_size + longest
  isolate_lost(block, schedule, frame_size, edit rows)
  unzip(edit rows, schedule, proof_only(puzzle))

  // One of the packets has to be as long as the parities say, whether it arrived or was rebuilt.
  var has_longest = any source in 0..block.code.sources { block.bytes_of(source).size == longest }
  for i in 0..schedule.lanes.size {
    invariant every checked in 0..i { word_size + Int(puzzle.solved(checked, 0)) <= frame_size }
    invariant has_longest == puzzle.has_length(longest, i)

    proof row_has_packet(rows, puzzle, i, frame_size)

    packet = read_frame(rows.row(i)[..frame_size]) else fail :damaged
    if packet.size == longest { has_longest = true }
  }

  if not has_longest { fail :damaged }

  for i, lane in schedule.lanes {
    invariant block.keeps_all_of(old block)
    invariant every added in 0..i {
      block.shard(schedule.lanes[added].source) is some(packet) and packet == puzzle.packet(added)
    }

    invariant every index in 0..block.code.shards() {
      block.shard(index) == (old block).shard(index)
        or any added in 0..i { schedule.lanes[added].source == index }
    }

    proof row_has_packet(rows, puzzle, i, frame_size)

    packet = read_frame(rows.row(i)[..frame_size]) else panic("every frame has been checked")
    block.add(lane.source, copy packet) catch _ { panic("a lost packet's place is empty") }
  }

  proof answer_fits_its_parities(puzzle, block)
}

// Returns the length of the block's longest packet, which each parity's size gives away.
fn longest_packet(block: Block, lanes: [Lane]) -> Size fails Unrecoverable {
  require not lanes.is_empty()
  proved require every lane in lanes { has_parity(block, lane) }
  claim succeeds == sizes_fit(block, lanes, longest_by(block, lanes[0]))
  claim if succeeds { result == longest_by(block, lanes[0]) } else { fails :damaged }

  longest = Size.of(size_without_overhang(block, lanes[0])) else fail :damaged
  if lanes.any(lane => size_without_overhang(block, lane) != longest) { fail :damaged }
  for source in 0..block.code.sources {
    if block.shard(source) is some(packet) and packet.size > longest { fail :damaged }
  }

  longest
}

fn size_without_overhang(block: Block, lane: Lane) -> Int {
  proved require has_parity(block, lane)
  claim result == longest_by(block, lane)

  parity_of(block, lane).size - block.code.overhang(lane.parity)
}

// The claims are written in terms of these definitions.

spec fn Decoder.knows(self, loss: Loss) -> Bool { @schedules.peek_index(loss) is not none }

// Every index is one of the code's, and any repeat is exact.
pub spec fn are_acceptable(code: Code, shards: [Shard]) -> Bool {
  every shard in shards {
    0 <= shard.index < code.sources + code.parities
      and every other in shards { other.index != shard.index or other.bytes == shard.bytes }
  }
}

// Whether a refusal names one of the shards, and says what's wrong with it.
pub spec fn is_true_of(reason: Rejected, code: Code, shards: [Shard]) -> Bool {
  match reason {
    :no_such_shard(index) => has_index(shards, index) and not (0 <= index < code.shards())
    :conflicting(index) => any shard in shards {
      shard.index == index
        and any other in shards { other.index == index and other.bytes != shard.bytes }
    }
  }
}

// Whether every shard is intact, and was sent for these packets.
pub spec fn are_from(code: Code, shards: [Shard], packets: [List<u8>]) -> Bool {
  packets.size == code.sources
    and every shard in shards { is_shard(packets, shard.index, shard.bytes) }
}

// A shard that arrives twice counts once.
pub spec fn count_different(code: Code, shards: [Shard]) -> Int {
  range_list(0, code.sources + code.parities).count(index => has_index(shards, index))
}

pub spec fn has_index(shards: [Shard], index: Int) -> Bool {
  any shard in shards { shard.index == index }
}

spec fn has_vast_shard(block: Block) -> Bool {
  any index in 0..block.code.shards() { is_vast(block.code, block.contents(index).size) }
}

// Whether the block has these shards and no others.
pub spec fn has_just(block: Block, shards: [Shard]) -> Bool {
  (every shard in shards { block.shard(shard.index) == some(shard.bytes) })
    and every index in 0..block.code.shards() {
      block.shard(index) is none or has_index(shards, index)
    }
}

// Whether the schedule has a lane for each lost packet and no others, on the loss's parities.
spec fn covers(schedule: Schedule, loss: Loss) -> Bool {
  schedule.lanes.map(lane => lane.source) == loss.lost()
    and (every lane in schedule.lanes { loss.parities().has(lane.parity) })
    and every parity in loss.parities() {
      any lane in schedule.lanes { lane.parity == parity }
    }
}
