// Turns datagrams, in any order, back into a stream of packets.

import ./backlog { Backlog }
import ./code { Code }
import ./datagram { Refused, read_header }
import ./decoder { Decoder }
import ./settings { InvalidSettings, Settings, header_size, max_window }

pub type Receiver {
  settings: Settings,
  window: Size,
  decoder: Decoder,
  backlog: Backlog,
  // The number of the first packet that the player hasn't heard of.
  next: Int = 0,
  // One more than the number of the highest packet that's known to have been sent.
  shown: Int = 0,
}

// What the player hears: a packet, or a run of packets that will never be handed over.
pub type Event = packet(Packet) | lost(Run)
pub data Packet { number: Int, bytes: List<u8> }

// It includes both ends.
pub data Run { first: Int, last: Int }

// The code, stream number and limit have to be the sender's. Once packet n is known to have been
// sent, the receiver gives up on missing packets numbered n - window or lower.
pub fn Receiver.new(code: Code, stream: u32, limit: Int, window: Int) -> Receiver
    fails InvalidSettings {
  settings = Settings.new(code, stream, limit)
  if not (code.sources <= window <= max_window) { fail :bad_window(window) }

  Receiver { settings, window, decoder: Decoder.new(), backlog: Backlog.new(code) }
}

// Returns what the player can now hear, in order. A datagram that's refused changes nothing, and
// nor does an exact repeat, or one that's too late to help.
pub fn Receiver.receive(edit self, datagram: [u8]) -> List<Event> fails Refused {
  header = read_header(@settings, datagram)
  shard = datagram[header_size..]
  if @backlog.contradicts(header, shard) { fail :conflicting }
  if @backlog.is_too_late(header) { return [] }

  @backlog.add(edit @decoder, header, shard)
  @shown = max(@shown, header.end())
  hand_over(edit @backlog, edit @next, @shown - @window)
}

// Gives up on every missing packet up to the highest that's known to have been sent. Call it at a
// deadline, or when the stream ends. The stream can go on afterwards.
pub fn Receiver.stop_waiting(edit self) -> List<Event> {
  hand_over(edit @backlog, edit @next, @shown)
}

// Moves on to the first missing packet that's still awaited, which is at `awaited` or later.
fn hand_over(edit backlog: Backlog, edit next: Int, awaited: Int) -> List<Event> {
  var events = List<Event>()
  loop {
    if backlog.packet(next) is some(bytes) {
      events.push(:packet(Packet { number: next, bytes }))
      next += 1
    } else if next < awaited {
      end = backlog.find_packet(next + 1, awaited)
      events.push(:lost(Run { first: next, last: end - 1 }))
      next = end
    } else {
      break
    }
  }

  backlog.forget_before(next)
  events
}
