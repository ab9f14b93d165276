// Carries whole streams over bad links, and compares the receiver with a plain version that's
// written from the rules alone. That one never reads a datagram, and never forgets one.

import random
import zigzag { Code, Event, Packet, Receiver, Run, Sender }
import ./link { Datagram, Stream, moved_to }

// Sends blocks that have these numbers of packets. If the limit `varies`, it tries a new one after
// each packet.
fn send_blocks(
  edit rng: random.Rng,
  code: Code,
  limit: Int,
  counts: [Int],
  varies: Bool = false,
) -> Stream {
  var stream = Stream { code, sender: Sender.new(code, stream: 7, limit) }
  for block, count in counts {
    for _ in 0..count {
      longest = stream.sender.max_packet_size()
      stream.send([rng.bytes([0, longest, rng.between(0, longest)][rng.below(3)])])
      if varies {
        wanted = rng.between(21 + code.max_overhang(), limit)
        stream.sender.set_limit(wanted) catch :open_block_needs(_) {}
      }
    }

    stream.flush()
    expect stream.sent.count(datagram => datagram.block == block) == count + code.parities
  }

  expect stream.sent.all(datagram => datagram.bytes.size <= limit)
  stream
}

type Plain {
  window: Int,
  arrived: Set<Int> = Set(),
  next: Int = 0,
  highest: Int = -1,
  far_behind: Int = 0,
}

fn Plain.receive(edit self, stream: Stream, which: Int) -> List<Event> {
  @arrived.add(which)
  block = stream.blocks[stream.sent[which].block]
  shown = stream.sent[which].own else (block.first + block.count - 1)
  @highest = max(@highest, shown)
  @far_behind = if @highest - shown >= @window { @far_behind + 1 } else { 0 }
  @hand_over(stream, @highest - @window)
}

fn Plain.is_here(self, stream: Stream, number: Int) -> Bool {
  block = stream.blocks.find_where(span => number < span.first + span.count) else return false
  @arrived.any(which => stream.sent[which].own == number)
    or @arrived.count(which => stream.sent[which].block == block) >= stream.blocks[block].count
}

fn Plain.hand_over(edit self, stream: Stream, given_up: Int) -> List<Event> {
  var events = List<Event>()
  loop {
    if @is_here(stream, @next) {
      events.push(:packet(Packet { number: @next, bytes: stream.packets[@next] }))
    } else if @next > given_up {
      return events
    } else if events.last() is some(:lost(run)) {
      events[events.size - 1] = :lost(Run { first: run.first, last: @next })
    } else {
      events.push(:lost(Run { first: @next, last: @next }))
    }

    @next += 1
  }
}

// Each step is a datagram's position in `stream.sent`, or none to stop waiting.
fn compare(code: Code, limit: Int, window: Int, stream: Stream, steps: [Int?]) {
  var receiver = Receiver.new(code, stream: 7, limit, window), plain = Plain { window }
  for step in steps + [none] {
    if step is some(which) {
      expect receiver.receive(stream.sent[which].bytes) == plain.receive(stream, which)
    } else {
      expect receiver.stop_waiting() == plain.hand_over(stream, plain.highest)
    }

    expect receiver.far_behind == plain.far_behind
  }
}

// Each datagram arrives up to three times, and up to `delay` places late.
fn any_steps(edit rng: random.Rng, datagrams: Size, delay: Size) -> List<Int?> {
  loss = rng.float() * 0.6
  var timed = List<(Int, Int?)>()
  for which in 0..datagrams {
    for _ in 0..if rng.below(5) == 0 { 3 } else { 1 } {
      if not rng.chance(loss) { timed.push((which + rng.between(0, delay), which)) }
    }

    if rng.below(20) == 0 { timed.push((which, none)) }
  }

  timed.sorted_by(((time, _)) => time).map(((_, step)) => step)
}

// About half of the blocks are flushed early.
fn any_counts(edit rng: random.Rng, code: Code, blocks: Size) -> List<Int> {
  List.filled_by(blocks, _ => if rng.below(2) == 0 {
    code.sources
  } else {
    rng.between(1, code.sources)
  })
}

fn compare_any_stream(edit rng: random.Rng, code: Code, blocks: Size, varies: Bool = false) {
  limit = 20 + code.max_overhang() + rng.between(1, 80)
  window = code.sources + rng.below(3 * code.sources)
  counts = any_counts(edit rng, code, blocks)
  stream = send_blocks(edit rng, code, limit, counts, varies)
  compare(code, limit, window, stream, any_steps(edit rng, stream.sent.size, rng.below(4 * window)))
}

test "generated streams match the plain version" (seed: Int) {
  var rng = random.new(seed)
  compare_any_stream(edit rng, Code.new(rng.between(1, 7), rng.between(0, 5)), blocks: 12)
}

test "generated streams whose limit keeps changing match the plain version" (seed: Int) {
  var rng = random.new(seed)
  code = Code.new(rng.between(1, 7), rng.between(0, 5))
  compare_any_stream(edit rng, code, blocks: 12, varies: true)
}

test "streams with the largest codes match the plain version" {
  var rng = random.new(each(0..3))
  (sources, parities) = each((255, 0), (254, 1), (200, 55), (128, 127), (1, 254))
  compare_any_stream(edit rng, Code.new(sources, parities), blocks: 2)
}

test "every four steps of a small stream match the plain version" {
  var rng = random.new(1)
  code = Code.new(3, 2)
  stream = send_blocks(edit rng, code, 50, each([2, 3], [3, 1], [1, 1, 2]))
  choices = stream.sent.size + 1
  for n in 0..choices.pow(4) {
    digits = List.filled_by(4, place => n / choices.pow(place) % choices)
    compare(code, 50, 3, stream, digits.map(digit => if digit == 0 { none } else { digit - 1 }))
  }
}

// Whether a block is known to have no packets left to hand over. Its end is known from its code,
// from one of its parities, or from a later block.
fn Plain.has_finished(self, stream: Stream, code: Code, block: Size) -> Bool {
  span = stream.blocks[block]
  @next >= span.first + code.sources or @arrived.any(which => {
    datagram = stream.sent[which]
    if datagram.block == block {
      datagram.own is none and @next >= span.first + span.count
    } else {
      datagram.block > block and @next >= stream.blocks[datagram.block].first
    }
  })
}

// After each step, the receiver gets a forgery for every number that a finished block was known to
// have. The plain version gets none.
test "datagrams that begin inside finished blocks never change what's heard" (seed: Int) {
  var rng = random.new(seed)
  code = Code.new(rng.between(1, 7), rng.between(0, 5))
  limit = 40 + code.max_overhang()
  window = code.sources + rng.below(3 * code.sources)
  counts = any_counts(edit rng, code, blocks: 8)
  stream = send_blocks(edit rng, code, limit, counts)

  var receiver = Receiver.new(code, stream: 7, limit, window), plain = Plain { window }
  var known_ends = stream.blocks.map(span => span.first)
  for step in any_steps(edit rng, stream.sent.size, rng.below(4 * window)) + [none] {
    if step is some(which) {
      Datagram { bytes, block, own } = copy stream.sent[which]
      if not plain.has_finished(stream, code, block) {
        last = own else (stream.blocks[block].first + counts[block] - 1)
        known_ends[block] = max(known_ends[block], last + 1)
      }

      expect receiver.receive(bytes) == plain.receive(stream, which)
    } else {
      expect receiver.stop_waiting() == plain.hand_over(stream, plain.highest)
    }

    for block, span in stream.blocks {
      if not plain.has_finished(stream, code, block) { continue }
      for first in span.first..known_ends[block] {
        forged = moved_to(first, stream.sent[rng.below(stream.sent.size)].bytes)
        events = receiver.receive(forged) catch :conflicting { continue }
        expect events.is_empty()
      }
    }
  }
}
