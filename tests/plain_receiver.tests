// A plain version of the receiver, written from the rules alone. It never reads a datagram, and
// never forgets one.

import zigzag { Event, Packet, Run }
import ./link { Stream }

pub data Plain {
  window: Int,
  arrived: Set<Int> = Set(),
  next: Int = 0,
  highest: Int = -1,
  far_behind: Int = 0,
}

// `which` is a datagram's position in `stream.sent`.
pub fn Plain.receive(edit self, stream: Stream, which: Int) -> List<Event> {
  @arrived.add(which)
  shown = stream.shown_by(which)
  @highest = max(@highest, shown)
  @far_behind = if @highest - shown >= @window { @far_behind + 1 } else { 0 }
  @hand_over(stream, @highest - @window)
}

pub fn Plain.stop_waiting(edit self, stream: Stream) -> List<Event> { @hand_over(stream, @highest) }

fn Plain.is_here(self, stream: Stream, number: Int) -> Bool {
  block = stream.blocks.find_where(span => number < span.first + span.count) else return false
  @arrived.any(which => stream.sent[which].own == number)
    or @arrived.count(which => stream.sent[which].block == block) >= stream.blocks[block].count
}

fn Plain.hand_over(edit self, stream: Stream, given_up: Int) -> List<Event> {
  var events = List<Event>()
  loop {
    if @is_here(stream, @next) {
      events.push(:packet(Packet { number: @next, bytes: stream.packets[@next] }))
    } else if @next > given_up {
      return events
    } else if events.last() is some(:lost(run)) {
      events[events.size - 1] = :lost(Run { first: run.first, last: @next })
    } else {
      events.push(:lost(Run { first: @next, last: @next }))
    }

    @next += 1
  }
}

// Whether a block is known to have no packets left to hand over. Its end is known from its code,
// from one of its parities, or from a later block.
pub fn Plain.has_finished(self, stream: Stream, block: Size) -> Bool {
  span = stream.blocks[block]
  @next >= span.first + stream.code.sources or @arrived.any(which => {
    datagram = stream.sent[which]
    if datagram.block == block {
      datagram.own is none and @next >= span.first + span.count
    } else {
      datagram.block > block and @next >= stream.blocks[datagram.block].first
    }
  })
}
