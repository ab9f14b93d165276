// Turns datagrams, in any order, back into a stream of packets.

part proofs/receiver

import ./backlog {
  Backlog, accepts_what_was_sent, has_its_packets, holds_what_was_sent, is_bounded,
}
import ./code { Code }
import ./datagram { Header, Refused, is_datagram, max_end, read_header }
import ./decoder { Decoder, count_is_full }
import ./rows { out_of_memory }
import ./sent { Sent }
import ./settings { InvalidSettings, Settings, are_allowed, header_size, max_window }

pub type Receiver {
  window: Size,
  decoder: Decoder,
  backlog: Backlog,
  // The number of the first packet that the player hasn't heard of.
  next: Int = 0,
  // One more than the number of the highest packet that's known to have been sent.
  shown: Int = 0,
  // How many datagrams in a row have shown a packet that's a window or more below that one. If it
  // keeps rising, a corrupted number has probably taken the receiver past the real stream.
  pub readonly far_behind: Int = 0,
}
  claim @backlog.settings.code.sources <= @window <= 65_536
  claim every method {
    @window == old @window and @backlog.settings == old @backlog.settings
  }
  claim every method except [receive] { @far_behind == old @far_behind }
  claim 0 <= @next <= @shown <= max_end and @shown - @window <= @next
  claim @next - @backlog.settings.code.sources < @backlog.finished_before <= @next
  claim @backlog.ends_by(@shown)
  // No packet is kept waiting once all the earlier ones have been heard of.
  claim not @backlog.has(@next)
  // Where a block can't begin, it never can, however the one that's there is finished with.
  claim every method {
    every first: Int {
      if old @backlog.rules_out(first) { @backlog.rules_out(first) }
    }
  }

// What the player hears: a packet, or a run of packets that will never be handed over.
pub type Event = packet(Packet) | lost(Run)
pub data Packet { number: Int, bytes: List<u8> }

// It includes both ends.
pub data Run { first: Int, last: Int }

// The code, stream number and limit have to be those that the sender started with. Once packet n is
// known to have been sent, the receiver gives up on missing packets numbered n - window or lower.
pub fn Receiver.new(code: Code, stream: u32, limit: Int, window: Int) -> Receiver
    fails InvalidSettings {
  claim never panics
  claim succeeds == (are_allowed(code, limit) and code.sources <= window <= 65_536)
  claim if succeeds {
    result.backlog.settings == Settings.new(code, stream, limit)
      and result.window == window
      and result.next == 0
      and result.shown == 0
      and result.far_behind == 0
  }

  claim every sent: Sent {
    if succeeds
        and sent.is_within_limits()
        and sent.first >= 0
        and 1 <= sent.packets.size <= code.sources
        and sent.arrived.is_empty() {
      result.follows(sent)
    }
  }

  settings = Settings.new(code, stream, limit)
  if not (code.sources <= window <= max_window) { fail :bad_window(window) }

  Receiver { window, decoder: Decoder.new(), backlog: Backlog.new(settings) }
}

// Returns what the player can now hear, in order. A datagram that's refused changes nothing. An
// exact repeat, or one that's too late to help, only changes `far_behind`.
pub fn Receiver.receive(edit self, datagram: [u8]) -> List<Event> fails Refused {
  claim never panics except [out_of_memory, count_is_full]
  claim out_of_memory never called
  claim before count_is_full() { old @decoder.schedules_built == 1 << 56 }
  claim terminates
  claim if fails { identical(self, old self) }
  claim if succeeds { are_in_order(result, old @next, @next) }

  // It only gives up on packets that are a window behind one that has been shown.
  claim if succeeds { loses_only_before(result, @shown - @window) }
  claim every header: Header {
    if succeeds and is_datagram(datagram, @backlog.settings, header) {
      @shown
        == if header.first < old @backlog.finished_before {
          old @shown
        } else {
          max(old @shown, header.end())
        }
    }
  }

  // A datagram that's taken rules out any block that would begin inside what it shows of its own.
  // One whose block is ruled out gives no events, and changes nothing that later ones depend on.
  claim every header: Header {
    if succeeds and is_datagram(datagram, @backlog.settings, header) {
      if old @backlog.rules_out(header.first) {
        result.is_empty() and identical(self, Receiver { ..old self, far_behind: @far_behind })
      } else {
        every first in header.first + 1..header.end() { @backlog.rules_out(first) }
      }
    }
  }

  // It counts each datagram that's far behind, whether or not it has any use for it.
  claim every header: Header {
    if succeeds and is_datagram(datagram, @backlog.settings, header) {
      @far_behind
        == if (old self).is_far_behind(header) {
          min(old @far_behind + 1, (1 << 63) - 1)
        } else {
          0
        }
    }
  }

  // A block's own datagrams are never refused, and what the player hears of it is right.
  claim every sent: Sent {
    every header: Header {
      if (old self).follows(sent)
          and is_datagram(datagram, @backlog.settings, header)
          and sent.allows(header, datagram[20..]) {
        if succeeds {
          @follows(sent.after(header))
            and are_right(result, @backlog.settings.code, sent.after(header))
        } else {
          header.first != sent.first
        }
      }
    }
  }

  proof memory_is_bounded(self)

  header = read_header(@backlog.settings, datagram)
  shard = datagram[header_size..]
  prove every sent: Sent {
    if @follows(sent) and header.first == sent.first and sent.allows(header, shard) {
      not @backlog.contradicts(header, shard)
    }
  } by {
    accepts_what_was_sent(@backlog, sent, header, shard)
  }

  if @backlog.contradicts(header, shard) { fail :conflicting }

  is_before_window = header.end() <= window_start(@shown, @window)

  // No datagram may cause a panic, even after the centuries that it would take to fill the count.
  @far_behind = if is_before_window { @far_behind.saturating_add(1) } else { 0 }
  if @backlog.is_too_late(header) { return [] }

  @backlog.add(edit @decoder, header, shard)
  @shown = max(@shown, header.end())
  hand_over(edit @backlog, edit @next, window_start(@shown, @window))
}

// The lowest packet that's less than a window below the highest that's known to have been sent. The
// receiver gives up on a missing packet before this one, and a datagram that shows one is far
// behind.
inline fn window_start(shown: Int, window: Size) -> Int { shown - window }

// Gives up on every missing packet up to the highest that's known to have been sent. Call it at a
// deadline, or when the stream ends. The stream can go on afterwards.
pub fn Receiver.stop_waiting(edit self) -> List<Event> {
  claim never panics
  claim terminates
  claim are_in_order(result, old @next, @next) and @next == @shown == old @shown
  claim every sent: Sent {
    if (old self).follows(sent) {
      @follows(sent) and are_right(result, @backlog.settings.code, sent)
    }
  }

  hand_over(edit @backlog, edit @next, @shown)
}

// Moves on to the first missing packet that's still awaited, which is at `awaited` or later.
fn hand_over(edit backlog: Backlog, edit next: Int, awaited: Int) -> List<Event> {
  proved require 0 <= next <= max_end and awaited <= max_end
  claim never panics
  claim terminates
  claim are_in_order(result, old next, next)
  claim next >= max(old next, awaited) and not backlog.has(next)
  claim backlog.settings == old backlog.settings
  claim next - backlog.settings.code.sources
    < backlog.finished_before
    <= max(old backlog.finished_before, next)
  claim every end: Int {
    if (old backlog).ends_by(end) {
      backlog.ends_by(end) and next <= max(end, max(old next, awaited))
    }
  }

  claim every first: Int {
    if (old backlog).rules_out(first) { backlog.rules_out(first) }
  }

  claim loses_only_before(result, awaited)
  claim every sent: Sent {
    if follows(old backlog, old next, sent) {
      follows(backlog, next, sent) and are_right(result, backlog.settings.code, sent)
    }
  }

  var events = List<Event>()
  loop {
    invariant are_in_order(events, old next, next) and old next <= next <= max_end

    // Each event so far says what the backlog has, or lacks.
    invariant every event in events { event.start() >= old next and is_true_of(event, backlog) }
    decreases max_end - next

    if backlog.packet(next) is some(bytes) {
      events.push(:packet(Packet { number: next, bytes }))
      next += 1
    } else if next < awaited {
      end = backlog.find_packet(next + 1, awaited)
      events.push(:lost(Run { first: next, last: end - 1 }))
      next = end
    } else {
      break
    }
  }

  prove every sent: Sent {
    if follows(backlog, old next, sent) { are_right(events, backlog.settings.code, sent) }
  } by {
    true_events_are_right(events, backlog, old next, sent)
  }

  backlog.forget_before(next)
  events
}

// Whatever it has been given, a receiver holds fewer shards than its window and one more block have
// packets. Backlog's claims add that each of them would fit in a datagram.
pub proof fn memory_is_bounded(receiver: Receiver) {
  claim receiver.backlog.is_at_most(receiver.window + receiver.backlog.settings.code.sources - 1)

  is_bounded(receiver.backlog, receiver.shown)
}

// A packet that's owed is never kept waiting once all the earlier ones have been heard of.
pub proof fn hands_over_at_once(receiver: Receiver, sent: Sent) {
  require receiver.follows(sent)
  claim not sent.is_owed(receiver.backlog.settings.code, receiver.next)

  if sent.is_owed(receiver.backlog.settings.code, receiver.next) {
    has_its_packets(receiver.backlog, sent, receiver.next)
  }
}

// The claims are written in terms of these definitions.

// An event is about the packets in `start()..end()`.
pub spec fn Event.start(self) -> Int {
  match self {
    :packet(packet) => packet.number
    :lost(run) => run.first
  }
}

pub spec fn Event.end(self) -> Int {
  match self {
    :packet(packet) => packet.number + 1
    :lost(run) => run.last + 1
  }
}

// Whether the packet that a datagram shows is a window or more below the highest that's known.
spec fn Receiver.is_far_behind(self, header: Header) -> Bool {
  packet = header.first + if header.count > 0 { header.count - 1 } else { header.index }
  highest = @shown - 1
  highest - packet >= @window
}

// Whether the events tell of each packet in `start..end` once, in order, and of no others.
pub spec fn are_in_order(events: [Event], start: Int, end: Int) -> Bool {
  end == (if events.is_empty() { start } else { events[events.size - 1].end() })
    and every i, event in events {
      event.start() == (if i == 0 { start } else { events[i - 1].end() })
        and event.start() < event.end()
    }
}

pub spec fn loses_only_before(events: [Event], awaited: Int) -> Bool {
  every event in events {
    if event is :lost(run) { run.last < awaited }
  }
}

// Whether each of this block's packets is handed over as it was sent, and is only reported lost if
// neither it nor enough of the block has arrived.
internal spec fn Event.is_right(self, code: Code, sent: Sent) -> Bool {
  match self {
    :packet(packet) => sent.agrees(packet.number, packet.bytes)
    :lost(run) => every number in run.first..run.last + 1 { not sent.is_owed(code, number) }
  }
}

pub spec fn are_right(events: [Event], code: Code, sent: Sent) -> Bool {
  every event in events { event.is_right(code, sent) }
}

// Whether the receiver has kept track of this block. That's so from the start, and stays so as long
// as the block allows each datagram that's accepted.
internal spec fn Receiver.follows(self, sent: Sent) -> Bool { follows(@backlog, @next, sent) }

spec fn follows(backlog: Backlog, next: Int, sent: Sent) -> Bool {
  backlog.follows(sent) and (backlog.finished_before <= sent.first or sent.end() <= next)
}
