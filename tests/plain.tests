// A slow and obvious version of the code, which shares nothing with the package.

fn slope_of(parity: Int) -> Int {
  var slope = 0
  for _ in 0..parity {
    slope = if slope > 0 { -slope } else { 1 - slope }
  }

  slope
}

// How many bytes a parity slides a packet, compared with the packet that it slides least.
fn slide(sources: Int, parity: Int, source: Int) -> Int {
  slope = slope_of(parity)
  8 * (slope * source - min(0, slope * (sources - 1)))
}

pub fn encode(packets: [List<u8>], parities: Int) -> List<List<u8>> {
  frames = packets.map(packet => concat([u64(packet.size).le_bytes(), packet]))
  longest = frames.map(frame => frame.size).max() else 0
  List.filled_by(parities, parity => {
    var bytes = List<u8>()
    for source, frame in frames {
      start = slide(packets.size, parity, source)
      bytes.grow_to(start + longest, 0)
      for i, byte in frame { bytes[start + i] ^= byte }
    }

    bytes
  })
}

// Takes each shard that arrived as its index and its bytes. It looks for a byte of a parity that
// has just one unknown byte in it, until there are no more. Returns none if that leaves a gap.
pub fn decode(sources: Int, shards: [(Int, List<u8>)]) -> List<List<u8>>? {
  room = 8 + (shards.map(((_, bytes)) => bytes.size).max() else 0)
  var frames = List.filled(sources, List<u8?>.filled(room, none))
  for (index, bytes) in shards {
    if index < sources { frames[index] = known_frame(bytes, room) }
  }

  var is_stuck = false
  while not is_stuck {
    is_stuck = true
    for (index, bytes) in shards {
      if index < sources { continue }
      slides = List.filled_by(sources, source => slide(sources, index - sources, source))
      for at in 0..room + (slides.max() else 0) {
        if solve(edit frames, slides, at, bytes.get(at) else 0) { is_stuck = false }
      }
    }
  }

  if frames.any(frame => frame.has(none)) { return none }
  frames.map(frame => {
    bytes = frame.filter_map(byte => byte)
    copy bytes[8..8 + Int(bytes.load_le64(0))]
  })
}

// Says exactly what the package makes of enough shards, even damaged ones. It returns none for
// `:damaged`. The first lost packet is read from the parity with the highest slope, and so on, and
// each only from the words that its own frame lies on.
pub fn repair(sources: Int, shards: [List<u8>?]) -> List<List<u8>>? {
  indexes = List.filled_by(shards.size, i => i)
  lost = indexes.filter(i => i < sources and shards[i] is none)
  if lost.is_empty() { return shards[..sources].filter_map(packet => packet) }

  spare = indexes.filter(i => i >= sources and shards[i] is not none)
  used = spare[..lost.size].sorted_by(i => -slope_of(i - sources))
  parities = used.filter_map(i => shards[i])
  slides = used.map(i => List.filled_by(sources, source => slide(sources, i - sources, source)))
  sizes = List.filled_by(used.size, i => parities[i].size - 8 - (slides[i].max() else 0))
  longest = sizes[0]
  if longest < 0 or sizes.any(size => size != longest) { return none }
  if shards[..sources].any(slot => slot is some(packet) and packet.size > longest) { return none }

  room = (8 + longest).round_up(8)
  var frames = shards[..sources].map(slot => match slot {
    some(packet) => known_frame(packet, room)
    none => List<u8?>.filled(room, none)
  })

  var done = List.filled(lost.size, 0)
  while done.any(count => count < room) {
    for i, source in lost {
      if done[i] == room { continue }
      at = slides[i][source] + done[i]
      _ = solve(edit frames, slides[i], at, parities[i].get(at) else 0)
      if frames[source][done[i]] is not none { done[i] += 1 }
    }
  }

  var packets = List<List<u8>>()
  for frame in frames {
    bytes = frame.filter_map(byte => byte)
    if bytes.load_le64(0) > u64(longest) { return none }
    packets.push(copy bytes[8..8 + Int(bytes.load_le64(0))])
  }

  if packets.any(packet => packet.size == longest) { packets } else { none }
}

fn known_frame(packet: [u8], room: Int) -> List<u8?> {
  frame = concat([u64(packet.size).le_bytes(), packet])
  List.filled_by(room, i => some(frame.get(i) else 0))
}

// Returns whether the parity's byte at this position gave a new byte of a frame.
fn solve(edit frames: [List<u8?>], slides: [Int], at: Int, parity_byte: u8) -> Bool {
  var rest = parity_byte, unknown: Int? = none
  for source, frame in frames {
    match frame.get(at - slides[source]) else continue {
      some(byte) => rest ^= byte
      none if unknown is none => unknown = source
      none => return false
    }
  }

  source = unknown else return false
  frames[source][at - slides[source]] = rest
  true
}
