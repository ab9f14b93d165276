// A slow and obvious version of the code, which shares nothing with the package.

// How many bytes a parity slides a packet, compared with the packet that it slides least.
fn slide(sources: Int, parity: Int, source: Int) -> Int {
  var slope = 0
  for _ in 0..parity {
    slope = if slope > 0 { -slope } else { 1 - slope }
  }

  8 * (slope * source - min(0, slope * (sources - 1)))
}

pub fn encode(packets: [List<u8>], parities: Int) -> List<List<u8>> {
  frames = packets.map(packet => concat([u64(packet.size).le_bytes(), packet]))
  longest = frames.map(frame => frame.size).max() else 0
  List.filled_by(parities, parity => {
    var bytes = List<u8>()
    for source, frame in frames {
      start = slide(packets.size, parity, source)
      bytes.grow_to(start + longest, 0)
      for i, byte in frame { bytes[start + i] ^= byte }
    }

    bytes
  })
}
