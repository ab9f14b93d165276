// The shape of a code: how far each parity slides each packet, and what that costs.
//
// Each parity has a slope, and slides each packet that many words further than the packet before.
// No two parities have the same slope, which is what lets any of them stand in for any packets.

part encode

import ./format { slide, slope, spread }

pub const word_size = 8

// This is the largest power of two at which every parity's overhang is still a Size.
pub const max_count = 1 << 26

pub type Count = Int where 0 <= it <= max_count
pub type Slope = Int where -max_count / 2 <= it <= max_count / 2

// How many source packets a block has, and how many parities protect them.
pub type Code { pub readonly sources: Count, pub readonly parities: Count } where sources >= 1

pub data InvalidCode { sources: Int, parities: Int }

pub InvalidCode is Shown {
  fn text(self) -> Text {
    "a code needs 1 to {max_count} sources and 0 to {max_count} parities, "
      + "not {@sources} and {@parities}"
  }
}

pub fn Code.new(sources: Int, parities: Int) -> Code fails InvalidCode {
  claim never panics
  claim succeeds == (1 <= sources <= max_count and 0 <= parities <= max_count)
  claim if succeeds { result.sources == sources and result.parities == parities }

  if not (1 <= sources <= max_count and 0 <= parities <= max_count) {
    fail InvalidCode { sources, parities }
  }

  Code { sources, parities }
}

// The code of a block that was closed early, after this many packets.
internal fn Code.shortened(self, sources: Count) -> Code {
  require 1 <= sources <= @sources

  Code { sources, parities: @parities }
}

// The number of shards in a block. The sources are numbered from 0, and the parities follow them.
pub fn Code.shards(self) -> Size {
  claim result == @sources + @parities

  @sources + @parities
}

// The most bytes by which any parity is longer than its block's longest packet.
pub fn Code.max_overhang(self) -> Size {
  claim never panics
  claim result == 8 * (1 + (@parities / 2) * (@sources - 1))

  if @parities == 0 { word_size } else { @overhang(@parities - 1) }
}

// The bytes by which this parity is longer than its block's longest packet: one word for the
// packets' lengths, and then the furthest that it slides a packet.
internal fn Code.overhang(self, parity: Count) -> Size {
  claim result == 8 + 8 * spread(@sources, parity)

  word_size * (1 + slope_of(parity).abs() * (@sources - 1))
}

// No parity of a block, even a short one, overhangs by more than the whole code's bound.
pub proof fn overhang_is_bounded(code: Code, sources: Int, parity: Int) {
  require 1 <= sources <= code.sources and 0 <= parity < code.parities
  claim 8 <= 8 + 8 * spread(sources, parity) <= code.max_overhang()
}

// The offset in bytes at which a packet starts in a parity. A parity whose slope is negative starts
// with the last packet.
internal fn Code.offset(self, parity: Count, source: Count) -> Size {
  require source < @sources
  claim result + word_size <= @overhang(parity)
  claim result == 8 * slide(@sources, parity, source)

  step = slope_of(parity)
  word_size * step * if step >= 0 { source } else { source - (@sources - 1) }
}

// The slopes are 0, 1, -1, 2, -2… Going both ways halves the overhang of 0, 1, 2, 3, 4…
pub fn slope_of(parity: Count) -> Slope {
  claim result == slope(parity)

  if parity % 2 == 1 { (parity + 1) / 2 } else { -(parity / 2) }
}

pub proof fn slopes_differ(a: Count, b: Count) {
  require a != b
  claim slope_of(a) != slope_of(b)
}
