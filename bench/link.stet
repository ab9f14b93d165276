// The lossy link that the benchmarks send across. It loses one datagram in ten, in bursts, and the
// same ones in every run.

import random

// Bursts average 2.5 datagrams, so starting one at every 23.5th chance loses one in ten.
const burst_chance = 1.0 / 23.5

pub type Link { rng: random.Rng, burst_left: Size = 0 }

pub fn Link.new() -> Link { Link { rng: random.new(2) } }

// Whether the next datagram gets through.
pub fn Link.delivers(edit self) -> Bool {
  if @burst_left == 0 and @rng.chance(burst_chance) { @burst_left = @rng.between(1, 4) }
  if @burst_left == 0 { return true }
  @burst_left -= 1
  false
}
