// Gives a receiver datagrams whose blocks begin inside one that it has finished with.

import random
import ./link { moved_to, new_receiver, send_balls }
import ./trial { any_small_code, any_trial }

test "a datagram that overlaps a block that lost nothing is ignored" {
  stream = send_balls()
  datagrams = stream.in_order()
  var receiver = new_receiver()
  for datagram in datagrams[..each(5, 3)] { _ = receiver.receive(datagram) }
  expect receiver.receive(moved_to(2, stream.datagrams()[4])).is_empty()
  expect stream.feed(edit receiver, datagrams[5..])
    == ["3", "4", "5", "", "", "6", "7", "8", "", ""]
}

test "a datagram that overlaps a block that was given up on is ignored" {
  stream = send_balls()
  var receiver = new_receiver()
  expect stream.feed_packets(edit receiver, [0, 1, 8]) == ["0", "1", "lost 2-2"]
  expect receiver.receive(moved_to(1, stream.datagrams()[5])).is_empty()
  expect stream.feed_packets(edit receiver, [3, 4, 5]) == ["3", "4", "5"]
}

// After each step, the receiver gets a forgery for every number that a finished block was known to
// have. The plain version gets none, so the two counts of what's far behind aren't compared.
test "datagrams that begin inside finished blocks never change what's heard" (seed: Int) {
  var rng = random.new(seed)
  code = any_small_code(edit rng)
  var (trial, steps) = any_trial(edit rng, code, blocks: 8)
  stream = copy trial.stream
  var known_ends = stream.blocks.map(span => span.first)
  for step in steps {
    if step is some(which) and not trial.plain.has_finished(stream, stream.sent[which].block) {
      block = stream.sent[which].block
      known_ends[block] = max(known_ends[block], stream.shown_by(which) + 1)
    }

    trial.compare_step(step)
    for block, span in stream.blocks {
      if not trial.plain.has_finished(stream, block) { continue }
      for first in span.first..known_ends[block] {
        forged = moved_to(first, stream.sent[rng.below(stream.sent.size)].bytes)
        events = trial.receiver.receive(forged) catch :conflicting { continue }
        expect events.is_empty()
      }
    }
  }
}
