// Makes up streams and bad links, and compares the receiver with the plain version on them.

import random
import zigzag { Code, Receiver, Sender }
import ./link { Stream }
import ./plain_receiver { Plain }

// A stream, and the two receivers that it's given to.
pub data Trial { stream: Stream, receiver: Receiver, plain: Plain }

// A datagram's position in `stream.sent`, or none to stop waiting.
pub type Step = Int?

pub fn Trial.new(take stream: Stream, window: Int) -> Trial {
  receiver = Receiver.new(stream.code, stream: 7, stream.sender.starting_limit(), window)
  Trial { stream, receiver, plain: Plain { window } }
}

// Both receivers take the step, and have to return the same events.
pub fn Trial.compare_step(edit self, step: Step) {
  if step is some(which) {
    expect @receiver.receive(@stream.sent[which].bytes) == @plain.receive(@stream, which)
  } else {
    expect @receiver.stop_waiting() == @plain.stop_waiting(@stream)
  }
}

// Returns a new trial, and the steps of a bad link, the last of which is to stop waiting.
pub fn any_trial(
  edit rng: random.Rng,
  code: Code,
  blocks: Size,
  varies: Bool = false,
) -> (Trial, List<Step>) {
  limit = 20 + code.max_overhang() + rng.between(1, 80)
  window = code.sources + rng.below(3 * code.sources)
  counts = any_counts(edit rng, code, blocks)
  stream = send_blocks(edit rng, code, limit, counts, varies)
  steps = any_steps(edit rng, stream.sent.size, rng.below(4 * window))
  (Trial.new(stream, window), steps + [none])
}

pub fn any_small_code(edit rng: random.Rng) -> Code {
  Code.new(rng.between(1, 7), rng.between(0, 5))
}

// Sends blocks that have these numbers of packets. If the limit `varies`, it tries a new one after
// each packet.
pub fn send_blocks(
  edit rng: random.Rng,
  code: Code,
  limit: Int,
  counts: [Int],
  varies: Bool = false,
) -> Stream {
  var stream = Stream { code, sender: Sender.new(code, stream: 7, limit) }
  for block, count in counts {
    for _ in 0..count {
      longest = stream.sender.max_packet_size()
      stream.send([rng.bytes([0, longest, rng.between(0, longest)][rng.below(3)])])
      if varies {
        wanted = rng.between(21 + code.max_overhang(), limit)
        stream.sender.set_limit(wanted) catch :open_block_needs(_) {}
      }
    }

    stream.flush()
    expect stream.sent.count(datagram => datagram.block == block) == count + code.parities
  }

  expect stream.sent.all(datagram => datagram.bytes.size <= limit)
  stream
}

// Each datagram arrives up to three times, and up to `delay` places late.
fn any_steps(edit rng: random.Rng, datagrams: Size, delay: Size) -> List<Step> {
  loss = rng.float() * 0.6
  var timed = List<(Int, Step)>()
  for which in 0..datagrams {
    for _ in 0..if rng.below(5) == 0 { 3 } else { 1 } {
      if not rng.chance(loss) { timed.push((which + rng.between(0, delay), which)) }
    }

    if rng.below(20) == 0 { timed.push((which, none)) }
  }

  timed.sorted_by(((time, _)) => time).map(((_, step)) => step)
}

// About half of the blocks are flushed early.
fn any_counts(edit rng: random.Rng, code: Code, blocks: Size) -> List<Int> {
  List.filled_by(blocks, _ => if rng.below(2) == 0 {
    code.sources
  } else {
    rng.between(1, code.sources)
  })
}
