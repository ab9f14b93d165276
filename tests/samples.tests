// Blocks of packets for the tests.

import random

// Generated lists are short, so the tests generate lengths, and fill the packets from a seed.
pub type Length = Int where 0 <= it <= 200
pub type Lengths = List<Length> where 1 <= it.size <= 16
pub type Parities = Int where 0 <= it <= 12

pub fn packets_of(lengths: [Int], seed: Int = 1) -> List<List<u8>> {
  var rng = random.new(seed)
  lengths.map(length => List.filled_by(length, _ => u8(rng.below(256))))
}
