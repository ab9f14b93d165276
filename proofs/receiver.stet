// Lemmas about what a receiver hands over.

part of receiver

spec fn is_true_of(event: Event, backlog: Backlog) -> Bool {
  match event {
    :packet(packet) => backlog.holds(packet.number, packet.bytes)
    :lost(run) => every number in run.first..run.last + 1 { not backlog.has(number) }
  }
}

proof fn true_events_are_right(events: [Event], backlog: Backlog, next: Int, sent: Sent) {
  require follows(backlog, next, sent)
  require every event in events { event.start() >= next and is_true_of(event, backlog) }
  claim are_right(events, backlog.settings.code, sent)

  prove every event in events { event.is_right(backlog.settings.code, sent) } by {
    match event {
      :packet(packet) => holds_what_was_sent(backlog, sent, packet.number, packet.bytes)
      :lost(run) => {
        prove every number in run.first..run.last + 1 {
          not sent.is_owed(backlog.settings.code, number)
        } by {
          if sent.is_owed(backlog.settings.code, number) { has_its_packets(backlog, sent, number) }
        }
      }
    }
  }
}
